// Sorts the imposed counts into the chains that are drawn, with the controlling one first.
import ./judgment { CountId, Judgment }
import ./term { Total }
import ./timeline { Stage, Timeline }

// A concurrent group as it's drawn: the count whose term is counted, and then the others.
pub data Block { lead: CountId, others: List<CountId> }

// Where a chain branches off from an earlier one, and the total as far as that.
pub data Fork { chain: Size, lead: CountId, total: Total }

// Chains are numbered from 1.
pub data Chain { number: Size, fork: Fork?, blocks: List<Block>, total: Total }

// The number of the chain that each stage has been drawn in.
type Drawn = Map<Size, Size>

pub fn of(case: Judgment, times: Timeline) -> List<Chain> {
  blocks = blocks_of(case, times)
  var all = List<Chain>(), drawn: Drawn = Map()
  for index, last in times.chain_ends {
    number = index + 1
    (start, path) = path_to(times.stages, last, drawn)
    fork = start.map(at => Fork {
      chain: drawn[at],
      lead: times.stages[at].lead,
      total: times.stages[at].end,
    })

    all.push(Chain {
      number,
      fork,
      blocks: path.map(at => blocks[at]),
      total: times.stages[last].end,
    })

    for stage in path { drawn[stage] = number }
  }

  all
}

// Goes back from `last` as far as a stage that's been drawn. Returns that one, if there is one, and
// the stages after it.
fn path_to(stages: [Stage], last: Size, drawn: Drawn) -> (Size?, List<Size>) {
  var path = List<Size>(), next: Size? = last
  while next is some(stage) and not drawn.has(stage) {
    path.push(stage)
    next = stages[stage].previous
  }

  (next, path.reversed())
}

// Returns a block for each stage, with the longest terms first. Those that are equal are in the
// order they were entered.
fn blocks_of(case: Judgment, times: Timeline) -> List<Block> {
  var blocks = times.stages.map(stage => Block { lead: stage.lead, others: [] })
  for id in case.order {
    if times.stage_of.get(id) is some(stage) and id != blocks[stage].lead {
      blocks[stage].others.push(id)
    }
  }

  for edit block in blocks {
    block.others.sort_by_int(id => -case.imposed_term(id).twelfths())
  }

  blocks
}
