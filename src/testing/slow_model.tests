// A slow model of a judgment and its controlling term, written from SPEC.md and NOTES.md. It calls
// none of the program's code.

// There are few counts, so that random links often meet.
pub const slots = 6

pub type Slot = Size where it < slots
pub data Length { years: u8, months: u8, days: u8 }
pub data Tie { count: Slot, is_consecutive: Bool, other: Slot }

// A term or a total, as a reader of the summary would add it up.
pub data Tally { lives: Int = 0, years: Int = 0, months: Int = 0, days: Int = 0 }

// A year is 365 days and a month is a twelfth of that, so twelfths of a day are exact.
pub fn Tally.twelfths(self) -> Int { 12 * 365 * @years + 365 * @months + 12 * @days }

// How many life terms there are, and then the rest in twelfths of a day. They compare in that
// order.
pub type Span = (Int, Int)

pub fn Tally.span(self) -> Span { (@lives, @twelfths()) }

pub fn sum(a: Span, b: Span) -> Span { (a.0 + b.0, a.1 + b.1) }

pub fn longer(a: Span, b: Span) -> Span {
  if a < b { b } else { a }
}

// Adds words such as "2 years, 1 month" or "life plus 3 days".
pub fn Tally.add(edit self, words: Str) {
  for piece in words.replace(" plus ", ", ").replace("life terms", "life").split_text(", ") {
    [digits, unit] = (if piece == "life" { "1 life" } else { piece }).words().list()
      else panic("{words} isn't a term")
    number = digits.replace(",", "").to_int() else panic("{words} isn't a term")
    match unit.trim_suffix("s") {
      "life" => @lives += number
      "year" => @years += number
      "month" => @months += number
      "day" => @days += number
      else => panic("{words} isn't a term")
    }
  }

  while @months >= 12 { (@years, @months) = (@years + 1, @months - 12) }
}

pub fn counted(number: Int, unit: Str) -> Text {
  if number == 1 { "1 {unit}" } else { "{number.with_commas()} {unit}s" }
}

pub fn Tally.words(self) -> Text {
  parts = [(@years, "year"), (@months, "month"), (@days, "day")].filter(part => part.0 > 0)
  rest = parts.map(part => counted(part.0, part.1)).join(", ")
  if @lives == 0 {
    return if parts.is_empty() { "0 days" } else { rest }
  }

  lives = if @lives == 1 { "life" } else { "{@lives} life terms" }
  if parts.is_empty() { lives } else { "{lives} plus {rest}" }
}

pub fn Tally.words_and_days(self) -> Text {
  if @lives > 0 or @years + @months == 0 {
    @words()
  } else {
    "{@words()} ({counted(@twelfths() / 12, "day")})"
  }
}

pub fn Length.tally(self) -> Tally { Tally { years: @years, months: @months, days: @days } }

// What the judge said of a count that's imposed. It has no length if it's for life.
pub data Imposed { length: Length?, to_serve: Length? = none }

pub fn Imposed.whole(self) -> Tally { @length?.tally() else Tally { lives: 1 } }

pub fn Imposed.served(self) -> Tally { @to_serve?.tally() else @whole() }

pub fn Imposed.is_allowed(self) -> Bool { @to_serve is none or @served().span() < @whole().span() }

// A count that isn't imposed has none.
pub type Terms = Map<Slot, Span?>

// `terms` has each count's time to serve.
pub data Model { terms: Terms = Map(), ties: List<Tie> = [] }

pub fn is_same(a: Tie, b: Tie) -> Bool {
  a == b or not a.is_consecutive and b == Tie { ..a, count: a.other, other: a.count }
}

// Gives the members of each concurrent group the same label.
pub fn Model.labels(self) -> List<Int> {
  var labels = List.filled_by(slots, slot => Int(slot))
  for _ in 0..slots {
    for tie in @ties.filter(each => not each.is_consecutive) {
      lower = min(labels[tie.count], labels[tie.other])
      (labels[tie.count], labels[tie.other]) = (lower, lower)
    }
  }

  labels
}

// Tries every chain that goes on from `chain`, and returns the longest, or none for a cycle.
fn Model.longest(self, labels: [Int], chain: List<Int>) -> Span? {
  group = chain[chain.size - 1]
  var own: Span = (0, 0), rest: Span = (0, 0)
  for slot, length in @terms {
    if labels[slot] == group { own = longer(own, length else (0, 0)) }
  }

  for tie in @ties.filter(each => each.is_consecutive and labels[each.other] == group) {
    if chain.has(labels[tie.count]) { return none }
    rest = longer(rest, try @longest(labels, chain + [labels[tie.count]]))
  }

  sum(own, rest)
}

pub fn Model.controlling(self) -> Span? {
  labels = @labels()
  var most: Span = (0, 0)
  for label in labels { most = longer(most, try @longest(labels, [label])) }
  most
}

pub fn Model.allows(self, tie: Tie) -> Bool {
  tie.count != tie.other
    and @terms[tie.count] is not none
    and @terms[tie.other] is not none
    and not @ties.any(each => is_same(each, tie))
    and Model { ..self, ties: @ties + [tie] }.controlling() is not none
}

// Returns the ties that make the other counts concurrent with `target`, trying them in this order.
// `in_full` has each count's term with nothing suspended.
pub fn Model.group_ties(self, target: Slot, order: [Slot], in_full: Terms) -> List<Tie> {
  var made = List<Tie>()
  for count in order {
    tie = Tie { count, is_consecutive: false, other: target }
    if not Model { ..self, ties: @ties + made }.allows(tie) { continue }
    adds_time = [@terms, in_full].any(terms => {
      Model { terms, ties: @ties + made + [tie] }.controlling()
        != Model { terms, ties: @ties }.controlling()
    })

    if not adds_time { made.push(tie) }
  }

  made
}

// Random lengths seldom tie. These do, in different words, or else differ by part of a day.
pub const close_lengths: List<Length> = [
  Length { years: 0, months: 0, days: 0 },
  Length { years: 0, months: 0, days: 30 },
  Length { years: 0, months: 1, days: 0 },
  Length { years: 0, months: 6, days: 0 },
  Length { years: 0, months: 0, days: 110 },
  Length { years: 0, months: 0, days: 255 },
  Length { years: 0, months: 12, days: 0 },
  Length { years: 1, months: 0, days: 0 },
]

pub type DrawnLength = close(u8) | other(Length)

fn DrawnLength.length(self) -> Length {
  match self {
    :close(index) => close_lengths[index % close_lengths.size]
    :other(given) => given
  }
}

// A random sentence. A suspended one with no length is for life.
pub type DrawnSentence =
  | close(u8)
  | other(Length)
  | life
  | suspended(length: DrawnLength?, to_serve: DrawnLength)
  | not_imposed

// The part to serve may be too long.
pub fn DrawnSentence.as_typed(self) -> Imposed? {
  match self {
    :close(index) => Imposed { length: DrawnLength.close(index).length() }
    :other(length) => Imposed { length }
    :life => Imposed { length: none }
    :suspended(length, to_serve) => Imposed {
      length: length?.length(),
      to_serve: to_serve.length(),
    }
    :not_imposed => none
  }
}

// A part to serve that's too long is left out.
pub fn DrawnSentence.as_allowed(self) -> Imposed? {
  @as_typed().map(it => if it.is_allowed() { it } else { Imposed { length: it.length } })
}
