// Why the lines draw just the counts of the chains, each in its place.
part of diagram

spec fn are_count_lines(case: Judgment, all: [Line]) -> Bool {
  every line in all { line.shows_its_count(case) and not line.is_heading() }
}

spec fn draws_block(case: Judgment, all: [Line], block: Block) -> Bool {
  are_count_lines(case, all)
    and marks(all) == marks_for(block)
    and every id: CountId { all.count(line => line.count == id) == block.times_drawn(id) }
}

spec fn draws_blocks(case: Judgment, all: [Line], blocks: [Block]) -> Bool {
  are_count_lines(case, all)
    and marks(all) == blocks.flat_map(block => marks_for(block))
    and every id: CountId {
      all.count(line => line.count == id) == blocks.sum(block => block.times_drawn(id))
    }
}

// The lines before `end` are this chain's, under the heading that says that it controls.
spec fn begins_with(all: [Line], chain: Chain, end: Int) -> Bool {
  1 <= end <= all.size
    and all[0].text == "Chain 1 controls: " + chain.total.describe_with_days_spec()
    and marks(all[1..end]) == chain.blocks.flat_map(block => marks_for(block))
    and (end == all.size or all[end].is_heading())
}

spec fn draws_chain(case: Judgment, all: [Line], chain: Chain) -> Bool {
  all.size > 0
    and all[0].is_heading()
    and (every index, line in all {
      line.shows_its_count(case)
        and (line.kind is :controlling_heading) == (index == 0 and chain.number == 1)
    })
    and (every id: CountId { all.count(line => line.count == id) == chain.times_drawn(id) })
    and if chain.number == 1 and chain.fork is none { begins_with(all, chain, all.size) }
}

spec fn draws_chains(case: Judgment, all: [Line], drawn: [Chain]) -> Bool {
  (every index, line in all {
    line.shows_its_count(case) and (line.kind is :controlling_heading) == (index == 0)
  })
    and (every id: CountId {
      all.count(line => line.count == id) == drawn.sum(chain => chain.times_drawn(id))
    })
    and if drawn.size == 0 {
      all.size == 0
    } else {
      any end in 1..=all.size { begins_with(all, drawn[0], end) }
    }
}

proof fn one_more_chain(case: Judgment, all: [Line], drawn: [Chain], more: [Line], chain: Chain) {
  require draws_chains(case, all, drawn) and draws_chain(case, more, chain)
  require chain.number == drawn.size + 1 and (drawn.size > 0 or chain.fork is none)
  claim draws_chains(case, all + more, drawn + [chain])

  if drawn.size == 0 { prove begins_with(all + more, chain, more.size) }
}

spec fn draws_not_imposed(case: Judgment, all: [Line]) -> Bool {
  (all.size == 0 or all[0].is_heading())
    and (every line in all {
      line.shows_its_count(case) and line.kind is not :controlling_heading
    })
    and every id: CountId {
      all.count(line => line.count == id)
        == Int(case.counts.has(id) and not judgment.is_imposed(case.counts, id))
    }
}
