import ./testing/samples { judgment_of, names_of, pasted, years }

// Returns the names that are offered for what's typed, with the best first.
fn offered(names: [Text], typed: Str) -> List<Text> { offered_in(entered(names), typed) }

fn offered_in(case: Judgment, typed: Str) -> List<Text> {
  names_of(case, Picker { relation: :consecutive, typed }.matches(case))
}

fn entered(names: [Text]) -> Judgment { judgment_of(names.map(name => years(name, 1))) }

test "a count's own number finds it, ahead of a statute that has that number" {
  names: List<Text> = ["Count 1 Theft (PC 487(d)(2))", "Count 2 Assault (PC 245(a)(1))"]
  expect offered(names, "2") == [names[1], names[0]]
  expect offered(names, "487") == [names[0]]
}

test "a Roman numeral finds its own count, ahead of one whose numeral only contains it" {
  names: List<Text> = [
    "Count I Kidnapping",
    "Count II Arson",
    "Count III Theft",
    "Count IV Fraud",
    "Count V Robbery",
    "Count VI Arson",
  ]
  (typed, index) = each(("count i", 0), ("II", 1), ("v", 4), ("count v", 4))
  expect offered(names, typed)[0] == names[index]
}

test "a whole name finds its count, ahead of one that has the same words" {
  names: List<Text> = each(
    ["Theft of Smith from Jones", "Theft of Jones from Smith"],
    ["Count I Possession, Schedule II", "Count II Possession, Schedule II"],
  )
  for name in names {
    expect offered(names, name)[0] == name and offered(names, name.lower_ascii())[0] == name
  }
}

test "a whole name is compared as it is when a name is refused for being taken" {
  names: List<Text> = ["Theft at café", "Theft at cafe", "Arson on Hauptstraße"]
  expect offered(names, " THEFT AT CAFE\u{301} ")[0] == names[0]
  expect offered(names, " THEFT AT CAFE ")[0] == names[1]
  expect offered(names, "ARSON ON HAUPTSTRASSE") == [names[2]]
}

test "typing more of a name after its number keeps that count on top" {
  names: List<Text> = [
    "Count 1 Robbery 2nd degree",
    "Count 2 Robbery 2nd degree",
    "Count 3 Firearm",
  ]
  typed = each("count 2 robbery", "2 rob", "count 2 r")
  expect offered(names, typed) == [names[1], names[0]]
  expect offered(names, "2nd degree") == [names[0], names[1]]
}

test "a Roman numeral and a word find that count" {
  names: List<Text> = ["Count I Possession, Schedule II", "Count II Possession, Schedule II"]
  expect offered(names, "ii pos")[0] == names[1]
}

test "a number doesn't find its count if the words after it don't match" {
  names: List<Text> = ["Count 1 Fraud 18 USC 1343", "Count 18 Arson"]
  expect offered(names, "18") == [names[1], names[0]]
  expect offered(names, "18 usc") == [names[0]]
}

test "of the counts that share a number, the best match for the words after it comes first" {
  names: List<Text> = ["Count 1 Robbery 2nd", "Count 2 Reckless motorboating", "02. Robbery"]
  expect offered(names, "count 2") == [names[1], names[2], names[0]]
  expect offered(names, each("count 2 rob", "2 rob")) == [names[2], names[1], names[0]]
  expect offered(names, "2: rob") == [names[2], names[1]]
}

test "words after a number are ranked as they are without it" {
  names: List<Text> = ["1 cafe", "1 CAFÉ ("]
  words = each("CAFÉ", "cafe")
  expect offered(names, "count 1 {words}") == offered(names, words)
}

test "what follows a shared number tells its counts apart, punctuation included" {
  names: List<Text> = [
    "Count 1.2 Theft 1st",
    "Count 1.1 Theft 1st",
    "Count 2(b) Assault",
    "Count 2(a) Assault",
  ]
  expect offered(names, "1.1")[0] == names[1] and offered(names, "count 2(a")[0] == names[3]
}

test "a count's own number ends at a full stop" {
  names: List<Text> = ["Count 1.10 Theft", "Count 1.1 Aggravated robbery"]
  expect offered(names, "1.1") == names
}

test "a straight apostrophe doesn't find a curly one" {
  names: List<Text> = ["Assault on O’Brien", "Assault on O'Brien"]
  expect offered(names, "o'brien") == [names[1]] and offered(names, "obrien").size == 2
}

test "a docket number that begins a name is its own number" {
  names: List<Text> = ["Count 1 Theft, 2:26-cr-456", "2:26-cr-456 Count 3 Fraud"]
  expect offered(names, "Count 2") == [names[1], names[0]]
}

test "a number that no count has may find another count" {
  names: List<Text> = ["Count 1 Robbery 2nd degree", "Count 3 Arson"]
  expect offered(names, "count 2") == [names[0]]
}

test "any label finds a count by its number, whichever label its name has" {
  label = each("Ct. ", "Count #", "Count No. ", "#")
  names: List<Text> = ["{label}1 Robbery 2nd degree", "{label}2 Assault 1st degree"]
  for typed in ["2", "ct 2", "Ct. 2", "count 2", "#2", "count no. 2 ass"] {
    expect offered(names, typed).first() == names[1]
  }
}

test "a name that holds what's typed comes first, though the number isn't its own" {
  names: List<Text> = ["Robbery 2nd degree (Count 1)", "Robbery 2nd degree (Count 2)"]
  expect offered(names, each("count 2", "2")) == [names[1], names[0]]
}

test "whole words in a row are found whatever their case, accents and punctuation" {
  names: List<Text> = ["Arson: cafe", "Cafe arsonist", "Attempt on CAFÉ, arson"]
  expect offered(names, each("cafe arson", "Café  ARSON"))[0] == names[2]
}

test "a number after a section sign or a dash is a whole number" {
  mark = each("§", "§\u{a0}", "–")
  names: List<Text> = ["Robbery PC 2110", "Robbery PC {mark}211"]
  expect offered(names, "rob 211") == [names[1], names[0]]
}

test "an accent in a search doesn't favor a poor match that has it" {
  names: List<Text> = ["Assault of a man, unknown, in Cañon plaza", "Assault on Munoz"]
  expect offered(names, each("muno", "muño")) == [names[1], names[0]]
}

test "a name that was pasted with a ligature is found by its letters" {
  names: List<Text> = ["Filing a false report", "Possession of a ﬁrearm"]
  expect offered(names, "fire") == [names[1], names[0]]
}

test "a name matches whatever its case, where the capital is two letters" {
  names: List<Text> = [each("Arson on Hauptstraße", "ARSON ON HAUPTSTRASSE")]
  expect offered(names, each("straße", "STRASSE")) == names
}

test "an invisible character doesn't hide a count's own number" {
  names: List<Text> = ["Count 1 Robbery 2nd degree", "\u{200b}Count 2 Robbery 2nd degree"]
  expect offered(names, each("count 2", "2 rob")) == [names[1], names[0]]
}

// Names are built from these pieces, so the test knows each one's number without reading it.
const numbers: List<Text> = ["1", "2", "12", "I", "II", "IV", "V", "vi", "XL"]

const labels: List<Text> = [
  "Count ",
  "COUNT  ",
  "count\u{a0}",
  "Count No ",
  "Count No. ",
  "Count no.",
  "Count #",
  "Count# ",
  "Ct ",
  "Ct. ",
  "CT.",
  "Ct No ",
  "Ct. No. ",
  "Ct.No.",
  "Ct #",
  "Ct. #",
  "#",
  "# ",
]

const not_labels: List<Text> = [
  "Recount ", "Counts ", "Count. ", "Cts. ", "Act ", "No. ", "Count Nos. ", "Ct. No. #", "##",
]

const endings: List<Text> = [" ", ": ", ".", "(a) ", "—", "nd ", "é "]
const offenses: List<Text> = ["Theft", "PC 487(d)(#)", "#nd degree", "as in count #", "#", "x/#"]

type Beginning = label(u8) | not_label(u8) | bare

data Drawn { beginning: Beginning, number: u8, rest: (u8, u8, u8)? }
data Named { name: Text, number: Text? }

fn one_of(choices: [Text], choice: u8) -> Text { choices[choice % choices.size] }

fn Drawn.named(self) -> Named {
  number = one_of(numbers, @number)
  var name = match @beginning {
    :label(choice) => one_of(labels, choice) + number
    :not_label(choice) => one_of(not_labels, choice) + number
    :bare => number
  }

  var is_own = @beginning is :label(_) or name[0].is_digit()
  if @rest is some((ending, offense, other)) {
    name += one_of(endings, ending) + one_of(offenses, offense).replace("#", one_of(numbers, other))
    if one_of(endings, ending) is "nd " | "é " { is_own = false }
  }

  Named { name, number: if is_own { number } else { none } }
}

fn is_same_name(name: Str, other: Str) -> Bool {
  unicode.equals_no_case(unicode.words(name).join(" "), unicode.words(other).join(" "))
}

fn counts_of(drawn: [Drawn]) -> List<Named> {
  var counts = List<Named>()
  for count in drawn.map(it => it.named()) {
    if not counts.any(other => is_same_name(other.name, count.name)) { counts.push(count) }
  }

  counts
}

test "a number offers its own counts first, whatever else the names hold" (drawn: List<Drawn>) {
  counts = counts_of(drawn)
  names = counts.map(count => count.name)
  case = entered(names)
  for number in counts.filter_map(count => count.number) {
    owners = counts.filter(count => count.number == number).map(count => count.name)
    spellings: List<Text> = [
      number.lower_ascii(),
      "count {number}",
      " COUNT  {number.upper_ascii()} ",
    ]
    for typed in spellings + labels.map(label => label + number) {
      whole = names.filter(name => is_same_name(name, typed))
      first = whole + owners.filter(name => not whole.has(name))
      found = offered_in(case, typed)
      expect found.first_items(first.size) == first

      // No other match is lost, and no count is offered twice.
      query = fuzzy.query(unicode.words(typed).join(" ").lower_ascii())
      expect found.sorted()
        == names.filter(name => first.has(name) or query.score(name) is not none).sorted()
    }
  }
}

test "a number and words of its name offer no other number ahead" (drawn: List<Drawn>, label: u8) {
  counts = counts_of(drawn.first_items(8))
  case = entered(counts.map(count => count.name))
  for count in counts {
    number = count.number else continue
    words = unicode.words(count.name)
    for more in words.map(word => "{word}") + [words.reversed().join(" ")] {
      for typed in ["", "count ", one_of(labels, label)].map(start => "{start}{number} {more}") {
        found = offered_in(case, typed)
        expect found.has(count.name)
        for name in found {
          if name == count.name { break }
          expect counts.has(Named { name, number }) or is_same_name(name, typed)
        }
      }
    }
  }
}

test "other searches go by the letters and numbers anywhere in the names" {
  names: List<Text> = ["Count 10 Theft 2nd degree", "Count II Arson", "Count Civil", "Civil suit"]
  expect offered(names, "") == names and offered(names, "count").size == 3
  expect offered(names, "2") == [names[0]] and offered(names, "x") == []
  expect offered(names, "civil") == [names[3], names[2]]
  expect offered(names, "ii ars") == [names[1]] and offered(names, "count 10 arson") == []
}

test "only a whole name comes ahead of the counts that have the number" {
  names: List<Text> = [
    "Count 1 Theft 2", "2 Arson", "Count 02 Fraud", "Count 2", "Count V Riot", "V",
  ]
  expect offered(names, "count 2") == ["Count 2", "2 Arson", "Count 02 Fraud", "Count 1 Theft 2"]
  expect offered(names, "v") == ["V", "Count V Riot"]
}

// With so few words, drawn names often have the same ones, in another order or spelling.
const vocabulary: List<Text> = [
  "Count", "1", "2", "2nd", "II", "Rob", "Robbery", "café", "cafe", "Straße", "(a)", "firearm",
]

fn phrase_of(choices: [u8]) -> Text {
  choices.first_items(4).map(choice => one_of(vocabulary, choice)).join(" ")
}

// Returns the names that a judgment accepts, if they're entered in this order.
fn accepted(names: [Text]) -> List<Text> {
  var case = Judgment.new()
  for name in names {
    _ = case.add(years(name, 1)) catch _ { continue }
  }

  names_of(case, case.order)
}

test "a whole name offers its count first, whatever the other names are" (drawn: List<List<u8>>) {
  names = accepted(drawn.flat_map(words => [phrase_of(words), phrase_of(words.reversed())]))
  case = entered(names)
  for name in names {
    for typed in [name, unicode.upper(name), " {unicode.nfd(unicode.lower(name))} "] {
      expect offered_in(case, typed).first() == name
    }
  }
}

// Returns text that reads the same, with other spaces, invisible characters and ligatures.
fn respelled(text: Str, choices: [u8]) -> Text {
  if choices.sum(choice => Int(choice)) % 2 == 0 { return pasted(text.replace("ß", "ss"), choices) }
  pasted(text.replace("fi", "ﬁ"), choices)
}

test "a search offers the same counts, however it and the names are spelled" (
  drawn: [[u8; 3]; 6],
  in_names: [u8; 24],
  in_search: [u8; 24],
) {
  names = accepted(drawn[..].map(words => phrase_of(words)))
  (case, other_case) = (entered(names), entered(names.map(name => respelled(name, in_names))))
  for name in names {
    for size in 1..=name.size {
      for typed in [name.first_bytes(size), name.last_bytes(size)] {
        expect offered_in(other_case, respelled(typed, in_search))
          == offered_in(case, typed).map(found => respelled(found, in_names))
      }
    }
  }
}

test "a letter after the number finds its count, though another has it in a statute" {
  names: List<Text> = [
    "Count 1 Firearm",
    "Count 2(a) Robbery, § 211(a)",
    "Count 2(b) Theft, § 484(a)",
  ]
  expect offered(names, each("2(a", "2(a)", "Count 2(a)")) == [names[1], names[2]]
}

test "two counts whose statutes have each other's letters are told apart" {
  names: List<Text> = [
    "Count 2(a) Possession, 21 USC 841(b)",
    "Count 2(b) Possession with intent, 21 USC 841(a)",
  ]
  expect offered(names, each("2(b)", "Count 2(b) Possession")) == [names[1], names[0]]
}

test "a search that begins with a docket number finds the name that begins the same" {
  names: List<Text> = ["2:26-cr-456 Count 1 Fraud", "2:26-cr-456 Count 2 Theft"]
  expect offered(names, "2:26-cr-456 Count 2")[0] == names[1]
}

// What may follow a count's number, as a name has it, as a clerk might type it, and as it's
// compared.
table Piece | written: Str | typed: Str | bare: Str {
  a         | "(a)"        | " (A)"     | "(a)"
  b         | " (B)"       | "(b)"      | "(b)"
  open      | "(a"         | "( a"      | "(a"
  point     | ".1"         | ". 1"      | ".1"
  dash      | "-b"         | " - b"     | "-b"
  statute   | ", § 211"    | ",§211"    | ",§211"
  cafe      | " CAFÉ"      | " cafe"    | "cafe"
  accented  | " cafe"      | " Café"    | "cafe"
  street    | " Straße"    | " STRASSE" | "strasse"
}

type Pieces = List<Piece> where it.size <= 4

fn bare_of(pieces: [Piece]) -> Text { pieces.map(piece => piece.bare).join("") }

test "the counts that go on from a number as the search does come first" (
  drawn: [Pieces; 4],
  label: u8,
) {
  // Each is also entered backward, so that another name has all of its letters.
  var rests = Map<Text, Text>()
  for pieces in drawn[..].flat_map(it => [copy it[..], it.reversed()]) {
    rests["Count 2" + pieces.map(piece => piece.written).join("")] = bare_of(pieces)
  }

  names = accepted(rests.keys())
  case = entered(names)
  for pieces in drawn {
    for end in 0..=pieces.size {
      typed = one_of(labels, label) + "2" + pieces[..end].map(piece => piece.typed).join("")
      first = names.filter(name => rests[name].starts_with(bare_of(pieces[..end])))
      expect offered_in(case, typed).first_items(first.size).sorted() == first.sorted()
    }
  }
}
