// A slow model of a judgment and its controlling term, written from SPEC.md and NOTES.md. It calls
// none of the program's code.

// There are few counts, so that random links often meet.
pub const slots = 6

pub type Slot = Size where it < slots
pub data Length { years: u8, months: u8, days: u8 }
pub data Tie { count: Slot, is_consecutive: Bool, other: Slot }

// A term or a total, as a reader of the summary would add it up.
pub data Tally { years: Int = 0, months: Int = 0, days: Int = 0 }

// A year is 365 days and a month is a twelfth of that, so twelfths of a day are exact.
pub fn Tally.twelfths(self) -> Int { 12 * 365 * @years + 365 * @months + 12 * @days }

// Adds words such as "2 years, 1 month".
pub fn Tally.add(edit self, words: Str) {
  for piece in words.split_text(", ") {
    [digits, unit] = piece.words().list() else panic("{words} isn't a term")
    number = digits.replace(",", "").to_int() else panic("{words} isn't a term")
    match unit.trim_suffix("s") {
      "year" => @years += number
      "month" => @months += number
      "day" => @days += number
      else => panic("{words} isn't a term")
    }
  }

  while @months >= 12 { (@years, @months) = (@years + 1, @months - 12) }
}

fn counted(number: Int, unit: Str) -> Text {
  if number == 1 { "1 {unit}" } else { "{number.with_commas()} {unit}s" }
}

pub fn Tally.words(self) -> Text {
  parts = [(@years, "year"), (@months, "month"), (@days, "day")].filter(part => part.0 > 0)
  if parts.is_empty() { "0 days" } else { parts.map(part => counted(part.0, part.1)).join(", ") }
}

pub fn Tally.words_and_days(self) -> Text {
  if @years + @months == 0 { @words() } else { "{@words()} ({counted(@twelfths() / 12, "day")})" }
}

// `terms` has each count's length in twelfths of a day, or none if it isn't imposed.
pub data Model { terms: Map<Slot, Int?> = Map(), ties: List<Tie> = [] }

pub fn is_same(a: Tie, b: Tie) -> Bool {
  a == b or not a.is_consecutive and b == Tie { ..a, count: a.other, other: a.count }
}

// Gives the members of each concurrent group the same label.
pub fn Model.labels(self) -> List<Int> {
  var labels = List.filled_by(slots, slot => Int(slot))
  for _ in 0..slots {
    for tie in @ties.filter(each => not each.is_consecutive) {
      lower = min(labels[tie.count], labels[tie.other])
      (labels[tie.count], labels[tie.other]) = (lower, lower)
    }
  }

  labels
}

// Tries every chain that goes on from `chain`, and returns the longest, or none for a cycle.
fn Model.longest(self, labels: [Int], chain: List<Int>) -> Int? {
  group = chain[chain.size - 1]
  var own = 0, rest = 0
  for slot, length in @terms {
    if labels[slot] == group { own = max(own, length else 0) }
  }

  for tie in @ties.filter(each => each.is_consecutive and labels[each.other] == group) {
    if chain.has(labels[tie.count]) { return none }
    rest = max(rest, try @longest(labels, chain + [labels[tie.count]]))
  }

  own + rest
}

pub fn Model.controlling(self) -> Int? {
  labels = @labels()
  var most = 0
  for label in labels { most = max(most, try @longest(labels, [label])) }
  most
}

pub fn Model.allows(self, tie: Tie) -> Bool {
  tie.count != tie.other
    and @terms[tie.count] is not none
    and @terms[tie.other] is not none
    and not @ties.any(each => is_same(each, tie))
    and Model { ..self, ties: @ties + [tie] }.controlling() is not none
}

// Random lengths seldom tie. These do, in different words, or else differ by part of a day.
pub const close_lengths: List<Length> = [
  Length { years: 0, months: 0, days: 0 },
  Length { years: 0, months: 0, days: 30 },
  Length { years: 0, months: 1, days: 0 },
  Length { years: 0, months: 6, days: 0 },
  Length { years: 0, months: 0, days: 110 },
  Length { years: 0, months: 0, days: 255 },
  Length { years: 0, months: 12, days: 0 },
  Length { years: 1, months: 0, days: 0 },
]
