// Sorts the imposed counts into the chains that are drawn, with the controlling one first.
must only panic explicitly

import ./judgment { CountId, Judgment }
import ./lengths { total_length }
import ./longest_chain { Group, follows, is_group, is_whole, leads, served_length }
import ./term { Total }
import ./timeline { Stage, Timeline }

part proofs/chains

// A concurrent group as it's drawn: the count whose term is counted, and then the others.
pub data Block { lead: CountId, others: List<CountId> }

// Where a chain branches off from an earlier one, and the total as far as that.
pub data Fork { chain: Size, lead: CountId, total: Total }

// Chains are numbered from 1.
pub data Chain { number: Size, fork: Fork?, blocks: List<Block>, total: Total }

// The number of the chain that each stage has been drawn in.
type Drawn = Map<Size, Size>

pub spec fn Block.counts(self) -> [CountId] { [@lead] + @others }

pub spec fn Block.times_drawn(self, id: CountId) -> Int { Int(@lead == id) + @others.count_of(id) }

pub spec fn Chain.times_drawn(self, id: CountId) -> Int {
  @blocks.sum(block => block.times_drawn(id))
}

// True if the block has just the counts of one whole concurrent group, led by its longest term.
pub spec fn Block.is_real(self, case: Judgment) -> Bool {
  any group: Group {
    is_group(case, group)
      and is_whole(case, group)
      and leads(case, @lead, group)
      and every id: CountId { group.has(id) == @counts().has(id) }
  }
}

// True if each block is consecutive to the one before, and their leads' terms add up to the total.
pub spec fn Chain.is_real(self, case: Judgment) -> Bool {
  start = if @fork is some(fork) { total_length(fork.total) } else { 0 }
  (every block in @blocks { block.is_real(case) })
    and (every i in 1..@blocks.size { follows(case, @blocks[i].counts(), @blocks[i - 1].counts()) })
    and total_length(@total) == start + @blocks.sum(block => served_length(case, block.lead))
}

pub fn of(case: Judgment, times: Timeline) -> List<Chain> {
  proved require times.has_stages_of(case) and times.has_every_end()
  claim every index, chain in result { chain.number == index + 1 and chain.is_real(case) }

  // The first chain is drawn in full, and its total is the controlling term.
  claim if result.first() is some(first) {
    first.fork is none and first.blocks.size > 0 and times.controlling == first.total
  } else {
    times.controlling is none
  }

  // Each imposed count is drawn once, and no other is.
  claim every id: CountId {
    result.sum(chain => chain.times_drawn(id)) == Int(judgment.is_imposed(case.counts, id))
  }

  blocks = blocks_of(case, times)
  var all = List<Chain>(), drawn: Drawn = Map()
  for index, last in times.chain_ends {
    invariant all.size == index
    invariant every at, chain in all { chain.number == at + 1 and chain.is_real(case) }
    invariant if all.first() is some(first) {
      first.fork is none and first.blocks.size > 0 and times.controlling == first.total
    } else {
      every stage: Size { not drawn.has(stage) }
    }

    invariant every i in 0..index { drawn.has(times.chain_ends[i]) }
    invariant has_all_earlier(times.stages, drawn)
    invariant every id: CountId {
      all.sum(chain => chain.times_drawn(id))
        == Int(times.stage_of.get(id) is some(stage) and drawn.has(stage))
    }

    number = index + 1
    (start, path) = path_to(times.stages, last, drawn)
    fork = start.map(at => Fork {
      chain: drawn[at],
      lead: times.stages[at].lead,
      total: times.stages[at].end,
    })

    all.push(Chain {
      number,
      fork,
      blocks: path.map(at => blocks[at]),
      total: times.stages[last].end,
    })

    proof path_is_a_chain(case, times, start, path, all[index].blocks)
    proof path_adds_up(case, times, start, path, all[index].blocks)
    mark(edit drawn, path, number)
  }

  prove every stage in 0..times.stages.size { drawn.has(stage) } by {
    no_stage_is_missed(case, times, drawn, stage)
  }

  // The proof is unsteady without this.
  prove every id: CountId {
    (times.stage_of.get(id) is some(stage) and drawn.has(stage))
      == judgment.is_imposed(case.counts, id)
  } by {
    is_staged_if_imposed(case, times, id)
  }

  all
}

fn mark(edit drawn: Drawn, path: [Size], number: Size) {
  claim every stage: Size {
    drawn.has(stage) == ((old drawn).has(stage) or path.has(stage))
  }

  for stage in path { drawn[stage] = number }
}

// Goes back from `last` as far as a stage that's been drawn. Returns that one, if there is one, and
// the stages after it.
fn path_to(stages: [Stage], last: Size, drawn: Drawn) -> (Size?, List<Size>) {
  proved require last < stages.size
  proved require every index, stage in stages {
    if stage.previous is some(previous) { previous < index }
  }

  claim is_path(stages, result.0, result.1) and end_of(result.0, result.1) == last
  claim if result.0 is some(start) { start < stages.size and drawn.has(start) }
  claim every stage in result.1 { not drawn.has(stage) }

  var path = List<Size>(), next: Size? = last
  while next is some(stage) and not drawn.has(stage) {
    invariant every at in path { at < stages.size and not drawn.has(at) }
    invariant every i in 1..path.size { stages[path[i - 1]].previous == path[i] }
    invariant if path.is_empty() {
      next == last
    } else {
      path[0] == last and next == stages[path[path.size - 1]].previous
    }

    path.push(stage)
    next = stages[stage].previous
  }

  (next, path.reversed())
}

// Returns a block for each stage, with the longest terms first. Those that are equal are in the
// order they were entered.
fn blocks_of(case: Judgment, times: Timeline) -> List<Block> {
  proved require times.has_stages_of(case)
  claim result.size == times.stages.size
  claim every stage, block in result { draws(times, stage, block) }

  var blocks = times.stages.map(stage => Block { lead: stage.lead, others: [] })
  for index, id in case.order {
    invariant blocks.size == times.stages.size
    invariant every stage, block in blocks {
      is_filled_from(times, stage, block, case.order[..index])
    }

    if times.stage_of.get(id) is some(stage) and id != blocks[stage].lead {
      blocks[stage].others.push(id)
    }
  }

  blocks.map(block => longest_first(case, block))
}

fn longest_first(case: Judgment, block: Block) -> Block {
  claim result.lead == block.lead
  claim every id: CountId { result.others.count_of(id) == block.others.count_of(id) }

  Block { ..block, others: block.others.sorted_by(id => case.served_term(id).rank()) }
}
