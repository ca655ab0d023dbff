// Compares the judgment and its controlling term with a slow model that's written from SPEC.md. The
// model calls none of the program's code.
import ./diagram
import ./judgment { Count, CountId, Judgment }
import ./links { Link }
import ./term { Term }
import ./timeline { Timeline }

// There are few counts, so that random links often meet.
const slots = 6

type Slot = Size where it < slots
data Length { years: u8, months: u8, days: u8 }
data Tie { count: Slot, is_consecutive: Bool, other: Slot }
type Step = enter(Slot, Length?) | remove(Slot) | link(List<Tie>) | unlink(Tie)

// `terms` has each count's days, or none if it isn't imposed.
data Model { terms: Map<Slot, Int?> = Map(), ties: List<Tie> = [] }

fn is_same(a: Tie, b: Tie) -> Bool {
  a == b or not a.is_consecutive and b == Tie { ..a, count: a.other, other: a.count }
}

// Gives the members of each concurrent group the same label.
fn Model.labels(self) -> List<Int> {
  var labels = List.filled_by(slots, slot => Int(slot))
  for _ in 0..slots {
    for tie in @ties.filter(each => not each.is_consecutive) {
      lower = min(labels[tie.count], labels[tie.other])
      (labels[tie.count], labels[tie.other]) = (lower, lower)
    }
  }

  labels
}

// Tries every chain that goes on from `chain`, and returns the most days, or none for a cycle.
fn Model.longest(self, labels: [Int], chain: List<Int>) -> Int? {
  group = chain[chain.size - 1]
  var own = 0, rest = 0
  for slot, days in @terms {
    if labels[slot] == group { own = max(own, days else 0) }
  }

  for tie in @ties.filter(each => each.is_consecutive and labels[each.other] == group) {
    if chain.has(labels[tie.count]) { return none }
    rest = max(rest, try @longest(labels, chain + [labels[tie.count]]))
  }

  own + rest
}

fn Model.controlling(self) -> Int? {
  labels = @labels()
  var most = 0
  for label in labels { most = max(most, try @longest(labels, [label])) }
  most
}

fn Model.allows(self, tie: Tie) -> Bool {
  tie.count != tie.other
    and @terms[tie.count] is not none
    and @terms[tie.other] is not none
    and not @ties.any(each => is_same(each, tie))
    and Model { ..self, ties: @ties + [tie] }.controlling() is not none
}

// The model and the real judgment, which take each step together.
data Both {
  model: Model = Model {},
  case: Judgment = Judgment.new(),
  ids: Map<Slot, CountId> = Map(),
}

fn Both.link_for(self, tie: Tie) -> Link? {
  Link {
    count: try @ids.get(tie.count),
    relation: if tie.is_consecutive { :consecutive } else { :concurrent },
    other: try @ids.get(tie.other),
  }
}

fn Both.enter(edit self, slot: Slot, length: Length?) {
  count = Count {
    name: "Count {slot}",
    sentence: if length is some(Length { years, months, days }) {
      :imposed(Term { years, months, days })
    } else {
      :not_imposed
    },
  }

  if @ids.get(slot) is some(id) {
    if length is none and @model.ties.any(tie => tie.count == slot or tie.other == slot) {
      expect @case.amend(id, count) fails :still_linked
      return
    }

    @case.amend(id, count)
  } else {
    @ids[slot] = @case.add(count)
  }

  @model.terms[slot] = length.map(it => 365 * Int(it.years) + 30 * Int(it.months) + it.days)
}

fn Both.link(edit self, tie: Tie) {
  link = @link_for(tie) else return
  if @model.allows(tie) {
    @case.link(link)
    @model.ties.push(tie)
  } else {
    expect @case.link(link) fails _
  }
}

fn Both.apply(edit self, step: Step) {
  match step {
    :enter(slot, length) => @enter(slot, length)
    :remove(slot) => {
      @case.remove(@ids.swap_remove(slot) else return)
      _ = @model.terms.swap_remove(slot)
      @model.ties.retain(tie => tie.count != slot and tie.other != slot)
    }
    :link(ties) => for tie in ties.first_items(6) { @link(tie) }
    :unlink(tie) => {
      @case.unlink(@link_for(tie) else return)
      @model.ties.retain(each => not is_same(each, tie))
    }
  }
}

// Each count is drawn once, and the lines of the chain that's said to control add up to the term.
fn check_chains(both: Both, lines: [diagram.Line]) {
  for slot, _ in both.model.terms {
    expect lines.count(line => line.text.ends_with("Count {slot}") and not line.text.contains("○"))
      == 1
  }

  var added = 0, is_controlling = false
  for line in lines {
    if line.kind is :controlling_heading | :heading {
      is_controlling = line.kind is :controlling_heading
    }

    if is_controlling and line.added is some(days) { added += Int(days) }
  }

  expect added == both.model.controlling()
}

test "any entries, links and removals agree with the model" (
  first: [Length; slots],
  steps: List<Step>,
) {
  var both = Both {}
  for slot, length in first { both.enter(slot, length) }
  for step in steps {
    both.apply(step)

    listed = both.case.link_list()
    expect listed.size == both.model.ties.size
    expect both.model.ties.all(tie => both.link_for(tie) is some(link) and listed.has(link))

    times = Timeline.of(both.case)
    found = times.controlling
    if both.model.terms.any((_, days) => days is not none) {
      expect found is some(days) and Int(days) == both.model.controlling()
    } else {
      expect found is none
    }

    check_chains(both, diagram.lines(both.case, times))
  }
}
