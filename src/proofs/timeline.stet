// Why the stage that ends last gives the length of the longest chain.
part of timeline

// No count's term but life is longer than this, which is why no sum overflows.
const greatest_length = 1 << 45

spec fn are_served_before(case: Judgment, group: [CountId], earlier: [CountId]) -> Bool {
  (every other in earlier {
    any count in group {
      case.links.has(Link { count, relation: :consecutive, other })
    }
  })
    and every count in group {
      every other: CountId {
        if case.links.has(Link { count, relation: :consecutive, other }) { earlier.has(other) }
      }
    }
}

// The stage is a group, and begins as soon as the stage before it ends.
spec fn stage_is_sound(case: Judgment, stages: [Stage], index: Int) -> Bool {
  if not 0 <= index < stages.size { return false }
  stage = stages[index]
  is_group(case, stage.members)
    and leads(case, stage.lead, stage.members)
    and rest_length(stage.end) <= (index + 1) * greatest_length
    and stage.end.lives <= index + 1
    and if stage.previous is some(previous) {
      previous < index
        and follows(case, stage.members, stages[previous].members)
        and total_length(stage.end)
          == total_length(stages[previous].end) + served_length(case, stage.lead)
    } else {
      total_length(stage.end) == served_length(case, stage.lead)
    }
}

// The count is in its stage, which doesn't begin until all that the count waits for has ended.
spec fn count_is_placed(case: Judgment, timeline: Timeline, count: CountId) -> Bool {
  index = timeline.stage_of.get(count) else return false
  stage = timeline.stages.get(index) else return false
  stage.members.has(count) and every other: CountId {
    if case.links.has(Link { count, relation: :consecutive, other }) {
      timeline.stage_of.get(other) is some(earlier)
        and earlier < index
        and total_length(timeline.stages[earlier].end) + served_length(case, stage.lead)
          <= total_length(stage.end)
    }
  }
}

spec fn is_sound(case: Judgment, timeline: Timeline) -> Bool {
  (every index in 0..timeline.stages.size { stage_is_sound(case, timeline.stages, index) })
    and (every index in 0..timeline.stages.size {
      every id in timeline.stages[index].members {
        timeline.stage_of.get(id) is some(at) and at == index
      }
    })
    and (every id: CountId {
      if timeline.stage_of.has(id) { count_is_placed(case, timeline, id) }
    })
    and every count: CountId {
      every other: CountId {
        if case.links.has(Link { count, relation: :concurrent, other }) {
          timeline.stage_of.get(count) == timeline.stage_of.get(other)
        }
      }
    }
}

proof fn group_shares_a_stage(case: Judgment, timeline: Timeline, group: [CountId]) {
  require is_sound(case, timeline) and is_group(case, group)
  claim every id in group { timeline.stage_of.get(id) == timeline.stage_of.get(group[0]) }

  if group.size > 1 {
    group_shares_a_stage(case, timeline, group[..group.size - 1])
  }
}

spec fn leads_up_to(case: Judgment, chain: [Group], stages: [Stage], index: Int) -> Bool {
  0 <= index < stages.size
    and 0 < chain.size <= index + 1
    and is_chain(case, chain)
    and chain[chain.size - 1] == stages[index].members
    and chain_length(case, chain) == total_length(stages[index].end)
}

proof fn chain_is_real(case: Judgment, timeline: Timeline, index: Size) {
  require is_sound(case, timeline) and index < timeline.stages.size
  claim any chain: List<Group> { leads_up_to(case, chain, timeline.stages, index) }
  decreases index

  spec stage = timeline.stages[index]
  if stage.previous is some(previous) {
    chain_is_real(case, timeline, previous)
    prove every chain: List<Group> {
      if leads_up_to(case, chain, timeline.stages, previous) {
        any longer: List<Group> { leads_up_to(case, longer, timeline.stages, index) }
      }
    } by {
      prove leads_up_to(case, chain + [stage.members], timeline.stages, index)
    }
  } else {
    prove leads_up_to(case, [stage.members], timeline.stages, index)
  }
}

spec fn places_every_count(case: Judgment, timeline: Timeline) -> Bool {
  every id: CountId {
    if judgment.is_imposed(case.counts, id) { timeline.stage_of.has(id) }
  }
}

proof fn chain_fits(case: Judgment, timeline: Timeline, chain: [Group]) {
  require is_sound(case, timeline) and places_every_count(case, timeline)
  require is_chain(case, chain) and chain.size > 0
  claim every id in chain[chain.size - 1] {
    chain_length(case, chain) <= total_length(timeline.stages[timeline.stage_of[id]].end)
  }

  spec last = chain[chain.size - 1]
  spec before = chain[..chain.size - 1]
  group_shares_a_stage(case, timeline, last)
  spec index = timeline.stage_of[last[0]]
  spec stage = timeline.stages[index]
  prove every id in last { stage.members.has(id) }
  prove group_length(case, last) <= served_length(case, stage.lead)
  if chain.size > 1 {
    chain_fits(case, timeline, before)
    prove follows(case, last, chain[chain.size - 2])
  }
}

proof fn no_chain_is_longer(case: Judgment, timeline: Timeline, limit: Int) {
  require is_sound(case, timeline) and places_every_count(case, timeline)
  require limit >= 0 and every stage in timeline.stages { total_length(stage.end) <= limit }
  claim every chain: List<Group> {
    if is_chain(case, chain) { chain_length(case, chain) <= limit }
  }

  claim every id: CountId {
    if judgment.is_imposed(case.counts, id) { served_length(case, id) <= limit }
  }

  prove every chain: List<Group> {
    if is_chain(case, chain) { chain_length(case, chain) <= limit }
  } by {
    if chain.size > 0 { chain_fits(case, timeline, chain) }
  }
}

pub spec fn is_continued(stages: [Stage], index: Int) -> Bool {
  any later in 0..stages.size {
    stages[later].previous is some(previous) and previous == index
  }
}

spec fn is_outlasted(stages: [Stage], index: Int, last: Int) -> Bool {
  0 <= index <= last < stages.size
    and not is_continued(stages, last)
    and total_length(stages[index].end) <= total_length(stages[last].end)
}

// A stage never ends before the one that it goes on from, so following a chain to its end loses
// nothing. That's why the longest chain can be looked for among the chains' ends alone.
proof fn leads_to_an_end(case: Judgment, timeline: Timeline, index: Int) {
  require is_sound(case, timeline) and 0 <= index < timeline.stages.size
  claim any last in 0..timeline.stages.size { is_outlasted(timeline.stages, index, last) }
  decreases timeline.stages.size - index

  spec stages = timeline.stages
  prove every later in 0..stages.size {
    if stages[later].previous is some(previous) and previous == index {
      any last in 0..stages.size { is_outlasted(stages, index, last) }
    }
  } by {
    if stages[later].previous is some(previous) and previous == index {
      leads_to_an_end(case, timeline, later)
    }
  }
}

proof fn every_stage_leads_to_an_end(case: Judgment, timeline: Timeline) {
  require is_sound(case, timeline)
  claim every index in 0..timeline.stages.size {
    any last in 0..timeline.stages.size { is_outlasted(timeline.stages, index, last) }
  } by {
    leads_to_an_end(case, timeline, index)
  }
}
