// Works out when each group of concurrent counts ends, and so the controlling term. A count's term
// here is the time that's served on it, without any that's suspended.
must only panic explicitly

import ./judgment { CountId, Judgment }
import ./links { Link }
import ./term { Term, Total }

part proofs/timeline

// Counts that concurrent links join, directly or through others. A count alone is a group too.
pub type Group = List<CountId>

// A group's place in time.
pub data Stage {
  members: Group,
  // The member whose term is counted. It's the longest, and of those that tie, the first entered.
  lead: CountId,
  // Of the stages that this one is consecutive to, the one that ends last.
  previous: Size?,
  // The total of the longest chain that ends with this stage.
  end: Total,
}

pub data Timeline {
  // Each stage comes after those that it's consecutive to.
  stages: List<Stage> = [],
  stage_of: Map<CountId, Size> = Map(),
  // The stages that no chain goes on from, with the latest to end first.
  chain_ends: List<Size> = [],
  // The total of the first of those chains, or none if no sentence is imposed. Chains that tie may
  // be worded differently, so it matters which.
  controlling: Total? = none,
}

// Each count's position in the order they were entered.
type Positions = Map<CountId, Size>

// True if these are imposed counts, and each after the first is concurrent with an earlier one.
pub spec fn is_group(case: Judgment, group: [CountId]) -> Bool {
  group.size > 0
    and (every id in group { judgment.is_imposed(case.counts, id) })
    and every i in 1..group.size {
      any j in 0..i {
        case.links.has(Link { count: group[j], relation: :concurrent, other: group[i] })
      }
    }
}

pub spec fn follows(case: Judgment, later: [CountId], earlier: [CountId]) -> Bool {
  any count in later {
    any other in earlier {
      case.links.has(Link { count, relation: :consecutive, other })
    }
  }
}

pub spec fn is_chain(case: Judgment, chain: [Group]) -> Bool {
  (every group in chain { is_group(case, group) })
    and every i in 1..chain.size { follows(case, chain[i], chain[i - 1]) }
}

// Lengths are in twelfths of a day, at 365 days to the year and a twelfth of a year to the month.
pub spec fn period_length(years: Int, months: Int, days: Int) -> Int {
  12 * 365 * years + 365 * months + 12 * days
}

// Life counts as more than the years, months and days of any total can come to. So of two lengths,
// the greater has more life terms, or else as many and a longer rest. The code never uses this.
pub spec fn life_length() -> Int { 1 << 128 }

pub spec fn rest_length(total: Total) -> Int {
  period_length(total.years, total.months, total.days)
}

pub spec fn total_length(total: Total) -> Int { total.lives * life_length() + rest_length(total) }

pub proof fn life_outlasts_any_years(a: Total, b: Total) {
  claim (total_length(a) < total_length(b))
    == (a.lives < b.lives or a.lives == b.lives and rest_length(a) < rest_length(b))
}

pub spec fn term_length(given: Term) -> Int {
  :fixed(length) = given else return life_length()
  period_length(length.years, length.months, length.days)
}

pub spec fn served_length(case: Judgment, id: CountId) -> Int {
  if case.counts.get(id) is some(count) and count.sentence is :imposed(penalty) {
    term_length(if penalty.part_to_serve is some(served) { :fixed(served) } else { penalty.term })
  } else {
    0
  }
}

pub spec fn group_length(case: Judgment, group: [CountId]) -> Int {
  claim every id in group { served_length(case, id) <= result }
  claim if group.is_empty() {
    result == 0
  } else {
    any id in group { served_length(case, id) == result }
  }

  last = group.last() else return 0
  max(group_length(case, group[..group.size - 1]), served_length(case, last))
}

pub spec fn chain_length(case: Judgment, chain: [Group]) -> Int {
  chain.sum(group => group_length(case, group))
}

// True if the total is the length of a chain, and no chain is longer.
pub spec fn is_longest(case: Judgment, total: Total) -> Bool {
  (any chain: List<Group> {
    is_chain(case, chain) and chain_length(case, chain) == total_length(total)
  })
    and every chain: List<Group> {
      if is_chain(case, chain) { chain_length(case, chain) <= total_length(total) }
    }
}

// True if each imposed count is in just one stage, and the stages are whole groups in real chains.
pub spec fn Timeline.has_stages_of(self, case: Judgment) -> Bool {
  (every id: CountId {
    if @stage_of.get(id) is some(index) {
      index < @stages.size
    } else {
      not judgment.is_imposed(case.counts, id)
    }
  })
    and every index in 0..@stages.size {
      stage_is_sound(case, @stages, index)
        and is_whole(case, @stages[index].members)
        and every id: CountId {
          @stages[index].members.has(id) == (@stage_of.get(id) is some(at) and at == index)
        }
    }
}

// True if no chain's end is left out, and the first gives the controlling term.
pub spec fn Timeline.has_every_end(self) -> Bool {
  (every last in @chain_ends { last < @stages.size })
    and (every index in 0..@stages.size { is_continued(@stages, index) or @chain_ends.has(index) })
    and if @chain_ends.first() is some(last) {
      @controlling == @stages[last].end
    } else {
      @controlling is none
    }
}

pub fn Timeline.of(case: Judgment) -> Timeline {
  // The controlling term's years, months and days come to a chain's length, and no chain is longer.
  claim if result.controlling is some(total) { is_longest(case, total) }

  // Nobody is let off a sentence, or given a term when none was imposed.
  claim every id: CountId {
    if judgment.is_imposed(case.counts, id) {
      result.controlling is some(total) and served_length(case, id) <= total_length(total)
    }
  }

  claim if result.controlling is not none {
    any id: CountId { judgment.is_imposed(case.counts, id) }
  }

  claim result.has_stages_of(case)
  claim result.has_every_end()

  var timeline = place_all(case)
  timeline.chain_ends = chain_ends(timeline.stages)
  proof every_stage_leads_to_an_end(case, timeline)
  stage = timeline.chain_ends.first() else return timeline
  end = timeline.stages[stage].end
  proof no_chain_is_longer(case, timeline, total_length(end))
  timeline.controlling = end
  proof chain_is_real(case, timeline, stage)
  timeline
}

fn chain_ends(stages: [Stage]) -> List<Size> {
  claim every index in result { index < stages.size }
  claim every index in 0..stages.size {
    is_continued(stages, index)
      or result.size > 0 and total_length(stages[index].end) <= total_length(stages[result[0]].end)
  }

  claim every index in 0..stages.size { is_continued(stages, index) or result.has(index) }

  latest_first(stages, not_continued(stages))
}

fn latest_first(stages: [Stage], take indexes: List<Size>) -> List<Size> {
  proved require every index in indexes { index < stages.size }
  claim every index: Size { result.has(index) == (old indexes).has(index) }
  claim every index in result {
    total_length(stages[index].end) <= total_length(stages[result[0]].end)
  }

  indexes.sorted_by(index => stages[index].end.rank())
}

fn not_continued(stages: [Stage]) -> List<Size> {
  claim every index in result { index < stages.size }
  claim every index in 0..stages.size { is_continued(stages, index) or result.has(index) }

  continued = Set.of(stages.filter_map(stage => stage.previous))
  var ends = List<Size>()
  for index in 0..stages.size {
    if not continued.has(index) { ends.push(index) }
  }

  ends
}

fn place_all(case: Judgment) -> Timeline {
  claim is_sound(case, result) and is_complete(case, result) and result.controlling is none

  var positions: Positions = Map()
  for index, id in case.order { positions[id] = index }

  var timeline = Timeline {}
  for index, id in case.order {
    invariant every done in case.order[..index] {
      if judgment.is_imposed(case.counts, done) { timeline.stage_of.has(done) }
    }

    if case.count(id).sentence is :imposed(_) { timeline.place_with_earlier(case, positions, id) }
  }

  timeline
}

// Places a count's group, after placing every group that it waits for. It keeps a stack of its own
// so that a chain can be any length, and it ends because a judgment has no loops.
fn Timeline.place_with_earlier(edit self, case: Judgment, positions: Positions, first: CountId) {
  proved require is_sound(case, self) and judgment.is_imposed(case.counts, first)
  claim is_sound(case, self) and @stage_of.has(first)
  claim every id: CountId {
    if (old @stage_of).has(id) { @stage_of.has(id) }
  }

  var pending: List<CountId> = [first]
  while pending.last() is some(id) {
    // A stage is placed only after all that it waits for, so its end never has to change.
    invariant is_sound(case, self)
    invariant every each in pending { judgment.is_imposed(case.counts, each) }
    invariant if pending.is_empty() { @stage_of.has(first) } else { pending[0] == first }

    if @stage_of.has(id) {
      _ = pending.pop()
      continue
    }

    members = group_of(case, id)
    earlier = served_before(case, members)
    waiting = earlier.filter(other => not @stage_of.has(other))
    if waiting.is_empty() {
      proof group_shares_a_stage(case, self, members)
      @place(case, members, lead_of(case, positions, members), earlier)
    } else {
      pending.extend(waiting)
    }
  }
}

fn Timeline.place(edit self, case: Judgment, members: Group, lead: CountId, earlier: [CountId]) {
  proved require is_sound(case, self) and is_group(case, members) and is_whole(case, members)
  proved require leads(case, lead, members)
  proved require every id in members { not @stage_of.has(id) }
  proved require are_served_before(case, members, earlier)
  proved require every id in earlier { @stage_of.has(id) }
  claim is_sound(case, self)
  claim every id: CountId {
    @stage_of.has(id) == ((old @stage_of).has(id) or members.has(id))
  }

  previous = @last_to_end(earlier)
  start = if previous is some(stage) { @stages[stage].end } else { Total {} }
  stage = Stage { members, lead, previous, end: start.plus(case.served_term(lead)) }
  @record(stage)
  prove every index in 0..@stages.size - 1 { stage_is_sound(case, @stages, index) }

  prove stage_is_sound(case, @stages, @stages.size - 1)
  prove every id: CountId {
    if @stage_of.has(id) { count_is_placed(case, self, id) }
  }
}

fn Timeline.record(edit self, stage: Stage) {
  claim @stages == old @stages + [stage]
  claim every id: CountId {
    @stage_of.get(id)
      == if stage.members.has(id) { some(old @stages.size) } else { (old @stage_of).get(id) }
  }

  for id in stage.members { @stage_of[id] = @stages.size }
  @stages.push(stage)
}

// Of the stages that these counts are in, returns the one that ends last.
fn Timeline.last_to_end(self, ids: [CountId]) -> Size? {
  proved require every id in ids { @stage_of.has(id) and @stage_of[id] < @stages.size }
  claim (result is none) == ids.is_empty()
  claim if result is some(stage) {
    stage < @stages.size and (any id in ids { @stage_of[id] == stage }) and every id in ids {
      total_length(@stages[@stage_of[id]].end) <= total_length(@stages[stage].end)
    }
  }

  @stage_of[try ids.min_by(id => @stages[@stage_of[id]].end.rank())]
}

fn group_of(case: Judgment, first: CountId) -> Group {
  proved require judgment.is_imposed(case.counts, first)
  claim is_group(case, result) and is_whole(case, result) and result[0] == first

  var members: Group = [first], seen = Set.of([first]), done = 0
  while done < members.size {
    partners = case.links.concurrent_with(members[done])
    for index, id in partners {
      invariant is_group(case, members)
      invariant every each: CountId { seen.has(each) == members.has(each) }
      invariant every i in 0..done { has_partners(case, members, members[i]) }
      invariant every i in 0..index { members.has(partners[i]) }

      if seen.add(id) { members.push(id) }
    }

    done += 1
  }

  members
}

fn served_before(case: Judgment, members: Group) -> List<CountId> {
  claim are_served_before(case, members, result)

  members.flat_map(id => case.links.served_before(id))
}

fn lead_of(case: Judgment, positions: Positions, members: Group) -> CountId {
  proved require is_group(case, members)
  claim leads(case, result, members)

  members.min_by(id => {
    position = positions.get(id) else panic("every count has a position")
    (case.served_term(id).rank(), position)
  }) else panic("a group has a member")
}
