// Compares the judgment and its controlling term with a slow model that's written from SPEC.md and
// NOTES.md. The model calls none of the program's code.
import ./diagram
import ./judgment { Count, CountId, Judgment }
import ./links { Link }
import ./term { Term }
import ./timeline { Timeline }

// There are few counts, so that random links often meet.
const slots = 6

type Slot = Size where it < slots
data Length { years: u8, months: u8, days: u8 }
data Tie { count: Slot, is_consecutive: Bool, other: Slot }
type Step = enter(Slot, Length?) | remove(Slot) | link(List<Tie>) | unlink(Tie)

// A term or a total, as a reader of the summary would add it up.
data Tally { years: Int = 0, months: Int = 0, days: Int = 0 }

// A year is 365 days and a month is a twelfth of that, so twelfths of a day are exact.
fn Tally.twelfths(self) -> Int { 12 * 365 * @years + 365 * @months + 12 * @days }

// Adds words such as "2 years, 1 month".
fn Tally.add(edit self, words: Str) {
  for piece in words.split_text(", ") {
    [digits, unit] = piece.words().list() else panic("{words} isn't a term")
    number = digits.replace(",", "").to_int() else panic("{words} isn't a term")
    match unit.trim_suffix("s") {
      "year" => @years += number
      "month" => @months += number
      "day" => @days += number
      else => panic("{words} isn't a term")
    }
  }

  while @months >= 12 { (@years, @months) = (@years + 1, @months - 12) }
}

fn counted(number: Int, unit: Str) -> Text {
  if number == 1 { "1 {unit}" } else { "{number.with_commas()} {unit}s" }
}

fn Tally.words(self) -> Text {
  parts = [(@years, "year"), (@months, "month"), (@days, "day")].filter(part => part.0 > 0)
  if parts.is_empty() { "0 days" } else { parts.map(part => counted(part.0, part.1)).join(", ") }
}

fn Tally.words_and_days(self) -> Text {
  if @years + @months == 0 { @words() } else { "{@words()} ({counted(@twelfths() / 12, "day")})" }
}

// `terms` has each count's length in twelfths of a day, or none if it isn't imposed.
data Model { terms: Map<Slot, Int?> = Map(), ties: List<Tie> = [] }

fn is_same(a: Tie, b: Tie) -> Bool {
  a == b or not a.is_consecutive and b == Tie { ..a, count: a.other, other: a.count }
}

// Gives the members of each concurrent group the same label.
fn Model.labels(self) -> List<Int> {
  var labels = List.filled_by(slots, slot => Int(slot))
  for _ in 0..slots {
    for tie in @ties.filter(each => not each.is_consecutive) {
      lower = min(labels[tie.count], labels[tie.other])
      (labels[tie.count], labels[tie.other]) = (lower, lower)
    }
  }

  labels
}

// Tries every chain that goes on from `chain`, and returns the longest, or none for a cycle.
fn Model.longest(self, labels: [Int], chain: List<Int>) -> Int? {
  group = chain[chain.size - 1]
  var own = 0, rest = 0
  for slot, length in @terms {
    if labels[slot] == group { own = max(own, length else 0) }
  }

  for tie in @ties.filter(each => each.is_consecutive and labels[each.other] == group) {
    if chain.has(labels[tie.count]) { return none }
    rest = max(rest, try @longest(labels, chain + [labels[tie.count]]))
  }

  own + rest
}

fn Model.controlling(self) -> Int? {
  labels = @labels()
  var most = 0
  for label in labels { most = max(most, try @longest(labels, [label])) }
  most
}

fn Model.allows(self, tie: Tie) -> Bool {
  tie.count != tie.other
    and @terms[tie.count] is not none
    and @terms[tie.other] is not none
    and not @ties.any(each => is_same(each, tie))
    and Model { ..self, ties: @ties + [tie] }.controlling() is not none
}

// The model and the real judgment, which take each step together.
data Both {
  model: Model = Model {},
  case: Judgment = Judgment.new(),
  ids: Map<Slot, CountId> = Map(),
}

fn Both.link_for(self, tie: Tie) -> Link? {
  Link {
    count: try @ids.get(tie.count),
    relation: if tie.is_consecutive { :consecutive } else { :concurrent },
    other: try @ids.get(tie.other),
  }
}

fn Both.enter(edit self, slot: Slot, length: Length?) {
  count = Count {
    name: "Count {slot}",
    sentence: if length is some(Length { years, months, days }) {
      :imposed(Term { years, months, days })
    } else {
      :not_imposed
    },
  }

  if @ids.get(slot) is some(id) {
    if length is none and @model.ties.any(tie => tie.count == slot or tie.other == slot) {
      expect @case.amend(id, count) fails :still_linked
      return
    }

    @case.amend(id, count)
  } else {
    @ids[slot] = @case.add(count)
  }

  @model.terms[slot] =
    length.map(it => Tally { years: it.years, months: it.months, days: it.days }.twelfths())
}

fn Both.link(edit self, tie: Tie) {
  link = @link_for(tie) else return
  if @model.allows(tie) {
    @case.link(link)
    @model.ties.push(tie)
  } else {
    expect @case.link(link) fails _
  }
}

fn Both.apply(edit self, step: Step) {
  match step {
    :enter(slot, length) => @enter(slot, length)
    :remove(slot) => {
      @case.remove(@ids.swap_remove(slot) else return)
      _ = @model.terms.swap_remove(slot)
      @model.ties.retain(tie => tie.count != slot and tie.other != slot)
    }
    :link(ties) => for tie in ties.first_items(6) { @link(tie) }
    :unlink(tie) => {
      @case.unlink(@link_for(tie) else return)
      @model.ties.retain(each => not is_same(each, tie))
    }
  }
}

// Adds up each chain from the terms that are drawn in it, and returns its heading and its total.
// A line where a chain branches off has to give what was added up as far as that count.
fn add_up_chains(lines: [diagram.Line]) -> List<(Text, Tally)> {
  var chains = List<(Text, Tally)>(), forks = Map<Text, Text>()
  for line in lines {
    if line.text.starts_with("Chain") { chains.push((line.text, Tally {})) }
    if line.kind is not :counted { continue }

    number = chains.size
    edit chain = chains[number - 1]
    chain.1.add(line.term)
    if line.text.strip_prefix("  ● ") is some(name) {
      forks["  ○ chain {number} through {name.trim_prefix("then ")}"] = chain.1.words()
    } else {
      expect line.term == forks[line.text]
    }
  }

  chains
}

// Each count is drawn once, each total is the sum of its lines, and the first is the longest.
fn check_chains(both: Both) {
  times = Timeline.of(both.case)
  lines = diagram.lines(both.case, times)
  for slot, _ in both.model.terms {
    expect lines.count(line => line.text.ends_with("Count {slot}") and not line.text.contains("○"))
      == 1
  }

  chains = add_up_chains(lines)
  for index, (heading, total) in chains {
    title = if index == 0 { "Chain 1 controls" } else { "Chain {index + 1}" }
    expect heading == "{title}: {total.words_and_days()}"
  }

  if both.model.terms.any((_, length) => length is not none) {
    expect lines[0].kind is :controlling_heading
    expect chains[0].1.twelfths() == both.model.controlling()
    expect diagram.headline(times) == "Controlling term: {chains[0].1.words_and_days()}"
  } else {
    expect times.controlling is none and chains.is_empty()
  }
}

test "any entries, links and removals agree with the model" (
  first: [Length; slots],
  steps: List<Step>,
) {
  var both = Both {}
  for slot, length in first { both.enter(slot, length) }
  for step in steps {
    both.apply(step)

    listed = both.case.link_list()
    expect listed.size == both.model.ties.size
    expect both.model.ties.all(tie => both.link_for(tie) is some(link) and listed.has(link))
    check_chains(both)
  }
}

// Random lengths seldom tie. These do, in different words, or else differ by part of a day.
const close_lengths: List<Length> = [
  Length { years: 0, months: 0, days: 0 },
  Length { years: 0, months: 0, days: 30 },
  Length { years: 0, months: 1, days: 0 },
  Length { years: 0, months: 6, days: 0 },
  Length { years: 0, months: 0, days: 110 },
  Length { years: 0, months: 0, days: 255 },
  Length { years: 0, months: 12, days: 0 },
  Length { years: 1, months: 0, days: 0 },
]

test "chains that tie, or nearly do, agree with the model" (choices: [u8; slots], ties: List<Tie>) {
  var both = Both {}
  for slot, choice in choices { both.enter(slot, close_lengths[choice % close_lengths.size]) }
  for tie in ties {
    both.link(tie)
    check_chains(both)
  }
}
