// Works out when each group of concurrent counts ends, and so the controlling term. A count's term
// here is the time that's served on it. longest_chain.stet says what the answer has to be.
must only panic explicitly

import ./judgment { CountId, Judgment }
import ./lengths { rest_length, total_length }
import ./links { Link }
import ./longest_chain {
  Group, chain_length, follows, group_length, has_partners, is_chain, is_group, is_longest,
  is_whole, leads, served_length,
}
import ./term { Total }

part proofs/timeline

// A group's place in time.
pub data Stage {
  members: Group,
  // The member whose term is counted. It's the longest, and of those that tie, the first entered.
  lead: CountId,
  // Of the stages that this one is consecutive to, the one that ends last.
  previous: Size?,
  // The total of the longest chain that ends with this stage.
  end: Total,
}

pub data Timeline {
  // Each stage comes after those that it's consecutive to.
  stages: List<Stage> = [],
  stage_of: Map<CountId, Size> = Map(),
  // The stages that no chain goes on from, with the latest to end first.
  chain_ends: List<Size> = [],
  // The total of the first of those chains, or none if no sentence is imposed. Chains that tie may
  // be worded differently, so it matters which.
  controlling: Total? = none,
}

// Each count's position in the order they were entered.
type Positions = Map<CountId, Size>

// True if each imposed count is in just one stage, and the stages are whole groups in real chains.
pub spec fn Timeline.has_stages_of(self, case: Judgment) -> Bool {
  (every id: CountId {
    if @stage_of.get(id) is some(index) {
      index < @stages.size
    } else {
      not judgment.is_imposed(case.counts, id)
    }
  })
    and every index in 0..@stages.size {
      stage_is_sound(case, @stages, index)
        and is_whole(case, @stages[index].members)
        and every id: CountId {
          @stages[index].members.has(id) == (@stage_of.get(id) is some(at) and at == index)
        }
    }
}

// True if no chain's end is left out, and the first gives the controlling term.
pub spec fn Timeline.has_every_end(self) -> Bool {
  (every last in @chain_ends { last < @stages.size })
    and (every index in 0..@stages.size { is_continued(@stages, index) or @chain_ends.has(index) })
    and if @chain_ends.first() is some(last) {
      @controlling == @stages[last].end
    } else {
      @controlling is none
    }
}

pub fn Timeline.of(case: Judgment) -> Timeline {
  // The controlling term's years, months and days come to a chain's length, and no chain is longer.
  claim if result.controlling is some(total) { is_longest(case, total) }

  // Nobody is let off a sentence, or given a term when none was imposed.
  claim every id: CountId {
    if judgment.is_imposed(case.counts, id) {
      result.controlling is some(total) and served_length(case, id) <= total_length(total)
    }
  }

  claim if result.controlling is not none {
    any id: CountId { judgment.is_imposed(case.counts, id) }
  }

  claim result.has_stages_of(case)
  claim result.has_every_end()

  var timeline = place_all(case)
  timeline.chain_ends = chain_ends(timeline.stages)
  proof every_stage_leads_to_an_end(case, timeline)
  stage = timeline.chain_ends.first() else return timeline
  end = timeline.stages[stage].end
  proof no_chain_is_longer(case, timeline, total_length(end))
  timeline.controlling = end
  proof chain_is_real(case, timeline, stage)
  timeline
}

fn chain_ends(stages: [Stage]) -> List<Size> {
  claim every index in result { index < stages.size }
  claim every index in 0..stages.size {
    is_continued(stages, index)
      or result.size > 0 and total_length(stages[index].end) <= total_length(stages[result[0]].end)
  }

  claim every index in 0..stages.size { is_continued(stages, index) or result.has(index) }

  latest_first(stages, not_continued(stages))
}

fn latest_first(stages: [Stage], take indexes: List<Size>) -> List<Size> {
  proved require every index in indexes { index < stages.size }
  claim every index: Size { result.has(index) == (old indexes).has(index) }
  claim every index in result {
    total_length(stages[index].end) <= total_length(stages[result[0]].end)
  }

  indexes.sorted_by(index => stages[index].end.rank())
}

fn not_continued(stages: [Stage]) -> List<Size> {
  claim every index in result { index < stages.size }
  claim every index in 0..stages.size { is_continued(stages, index) or result.has(index) }

  continued = Set.of(stages.filter_map(stage => stage.previous))
  var ends = List<Size>()
  for index in 0..stages.size {
    if not continued.has(index) { ends.push(index) }
  }

  ends
}

fn place_all(case: Judgment) -> Timeline {
  claim is_sound(case, result) and places_every_count(case, result) and result.controlling is none

  var positions: Positions = Map()
  for index, id in case.order { positions[id] = index }

  var timeline = Timeline {}
  for index, id in case.order {
    invariant every done in case.order[..index] {
      if judgment.is_imposed(case.counts, done) { timeline.stage_of.has(done) }
    }

    if case.count(id).sentence is :imposed(_) { timeline.place_with_earlier(case, positions, id) }
  }

  timeline
}

// Places a count's group, after placing every group that it waits for. It keeps a stack of its own
// so that a chain can be any length, and it ends because a judgment has no cycles.
fn Timeline.place_with_earlier(edit self, case: Judgment, positions: Positions, first: CountId) {
  proved require is_sound(case, self) and judgment.is_imposed(case.counts, first)
  claim is_sound(case, self) and @stage_of.has(first)
  claim every id: CountId {
    if (old @stage_of).has(id) { @stage_of.has(id) }
  }

  var pending: List<CountId> = [first]
  while pending.last() is some(id) {
    // A stage is placed only after all that it waits for, so its end never has to change.
    invariant is_sound(case, self)
    invariant every each in pending { judgment.is_imposed(case.counts, each) }
    invariant if pending.is_empty() { @stage_of.has(first) } else { pending[0] == first }

    if @stage_of.has(id) {
      _ = pending.pop()
      continue
    }

    members = group_of(case, id)
    earlier = served_before(case, members)
    waiting = earlier.filter(other => not @stage_of.has(other))
    if waiting.is_empty() {
      proof group_shares_a_stage(case, self, members)
      @place(case, members, lead_of(case, positions, members), earlier)
    } else {
      pending.extend(waiting)
    }
  }
}

fn Timeline.place(edit self, case: Judgment, members: Group, lead: CountId, earlier: [CountId]) {
  proved require is_sound(case, self) and is_group(case, members) and is_whole(case, members)
  proved require leads(case, lead, members)
  proved require every id in members { not @stage_of.has(id) }
  proved require are_served_before(case, members, earlier)
  proved require every id in earlier { @stage_of.has(id) }
  claim is_sound(case, self)
  claim every id: CountId {
    @stage_of.has(id) == ((old @stage_of).has(id) or members.has(id))
  }

  previous = @last_to_end(earlier)
  start = if previous is some(stage) { @stages[stage].end } else { Total {} }
  stage = Stage { members, lead, previous, end: start.plus(case.served_term(lead)) }
  @record(stage)
  prove every index in 0..@stages.size - 1 { stage_is_sound(case, @stages, index) }

  prove stage_is_sound(case, @stages, @stages.size - 1)
  prove every id: CountId {
    if @stage_of.has(id) { count_is_placed(case, self, id) }
  }
}

fn Timeline.record(edit self, stage: Stage) {
  claim @stages == old @stages + [stage]
  claim every id: CountId {
    @stage_of.get(id)
      == if stage.members.has(id) { some(old @stages.size) } else { (old @stage_of).get(id) }
  }

  for id in stage.members { @stage_of[id] = @stages.size }
  @stages.push(stage)
}

// Of the stages that these counts are in, returns the one that ends last.
fn Timeline.last_to_end(self, ids: [CountId]) -> Size? {
  proved require every id in ids { @stage_of.has(id) and @stage_of[id] < @stages.size }
  claim (result is none) == ids.is_empty()
  claim if result is some(stage) {
    stage < @stages.size and (any id in ids { @stage_of[id] == stage }) and every id in ids {
      total_length(@stages[@stage_of[id]].end) <= total_length(@stages[stage].end)
    }
  }

  @stage_of[try ids.min_by(id => @stages[@stage_of[id]].end.rank())]
}

fn group_of(case: Judgment, first: CountId) -> Group {
  proved require judgment.is_imposed(case.counts, first)
  claim is_group(case, result) and is_whole(case, result) and result[0] == first

  var members: Group = [first], seen = Set.of([first]), done = 0
  while done < members.size {
    partners = case.links.concurrent_with(members[done])
    for index, id in partners {
      invariant is_group(case, members)
      invariant every each: CountId { seen.has(each) == members.has(each) }
      invariant every i in 0..done { has_partners(case, members, members[i]) }
      invariant every i in 0..index { members.has(partners[i]) }

      if seen.add(id) { members.push(id) }
    }

    done += 1
  }

  members
}

fn served_before(case: Judgment, members: Group) -> List<CountId> {
  claim are_served_before(case, members, result)

  members.flat_map(id => case.links.served_before(id))
}

fn lead_of(case: Judgment, positions: Positions, members: Group) -> CountId {
  proved require is_group(case, members)
  claim leads(case, result, members)

  members.min_by(id => {
    position = positions.get(id) else panic("every count has a position")
    (case.served_term(id).rank(), position)
  }) else panic("a group has a member")
}
