// Tries each rule about the order of the matches on random names and searches.
import unicode
import extra/fuzzy
import ./judgment { Judgment }
import ./testing/samples { names_of, pasted, years }
import ./testing/searches { entered, offered_in }

// Names are built from these pieces, so the test knows each one's number without reading it.
const numbers: List<Text> = ["1", "2", "12", "I", "II", "IV", "V", "vi", "XL"]

const labels: List<Text> = [
  "Count ",
  "COUNT  ",
  "count\u{a0}",
  "Count No ",
  "Count No. ",
  "Count no.",
  "Count #",
  "Count# ",
  "Ct ",
  "Ct. ",
  "CT.",
  "Ct No ",
  "Ct. No. ",
  "Ct.No.",
  "Ct #",
  "Ct. #",
  "#",
  "# ",
]

const not_labels: List<Text> = [
  "Recount ", "Counts ", "Count. ", "Cts. ", "Act ", "No. ", "Count Nos. ", "Ct. No. #", "##",
]

const endings: List<Text> = [" ", ": ", ".", "(a) ", "—", "nd ", "é "]
const offenses: List<Text> = ["Theft", "PC 487(d)(#)", "#nd degree", "as in count #", "#", "x/#"]

type Beginning = label(u8) | not_label(u8) | bare

data NameParts { beginning: Beginning, number: u8, rest: (u8, u8, u8)? }
data Named { name: Text, number: Text? }

fn one_of(choices: [Text], choice: u8) -> Text { choices[choice % choices.size] }

fn NameParts.named(self) -> Named {
  number = one_of(numbers, @number)
  var name = match @beginning {
    :label(choice) => one_of(labels, choice) + number
    :not_label(choice) => one_of(not_labels, choice) + number
    :bare => number
  }

  var is_own = @beginning is :label(_) or name[0].is_digit()
  if @rest is some((ending, offense, other)) {
    name += one_of(endings, ending) + one_of(offenses, offense).replace("#", one_of(numbers, other))
    if one_of(endings, ending) is "nd " | "é " { is_own = false }
  }

  Named { name, number: if is_own { number } else { none } }
}

fn is_same_name(name: Str, other: Str) -> Bool {
  unicode.equals_no_case(unicode.words(name).join(" "), unicode.words(other).join(" "))
}

fn counts_of(drawn: [NameParts]) -> List<Named> {
  var counts = List<Named>()
  for count in drawn.map(it => it.named()) {
    if not counts.any(other => is_same_name(other.name, count.name)) { counts.push(count) }
  }

  counts
}

test "a number offers its own counts first, whatever else the names hold" (drawn: List<NameParts>) {
  counts = counts_of(drawn)
  names = counts.map(count => count.name)
  case = entered(names)
  for number in counts.filter_map(count => count.number) {
    owners = counts.filter(count => count.number == number).map(count => count.name)
    spellings: List<Text> = [
      number.lower_ascii(),
      "count {number}",
      " COUNT  {number.upper_ascii()} ",
    ]
    for typed in spellings + labels.map(label => label + number) {
      whole = names.filter(name => is_same_name(name, typed))
      first = whole + owners.filter(name => not whole.has(name))
      found = offered_in(case, typed)
      expect found.first_items(first.size) == first

      // No other match is lost, and no count is offered twice.
      query = fuzzy.query(unicode.words(typed).join(" ").lower_ascii())
      expect found.sorted()
        == names.filter(name => first.has(name) or query.score(name) is not none).sorted()
    }
  }
}

test "a number and words of its name offer no other number ahead" (
  drawn: List<NameParts>,
  label: u8,
) {
  counts = counts_of(drawn.first_items(8))
  case = entered(counts.map(count => count.name))
  for count in counts {
    number = count.number else continue
    words = unicode.words(count.name)
    for more in words.map(word => "{word}") + [words.reversed().join(" ")] {
      for typed in ["", "count ", one_of(labels, label)].map(start => "{start}{number} {more}") {
        found = offered_in(case, typed)
        expect found.has(count.name)
        for name in found {
          if name == count.name { break }
          expect counts.has(Named { name, number }) or is_same_name(name, typed)
        }
      }
    }
  }
}

// With so few words, drawn names often have the same ones, in another order or spelling.
const vocabulary: List<Text> = [
  "Count", "1", "2", "2nd", "II", "Rob", "Robbery", "café", "cafe", "Straße", "(a)", "firearm",
]

fn phrase_of(choices: [u8]) -> Text {
  choices.first_items(4).map(choice => one_of(vocabulary, choice)).join(" ")
}

// Returns the names that a judgment accepts, if they're entered in this order.
fn accepted(names: [Text]) -> List<Text> {
  var case = Judgment.new()
  for name in names {
    _ = case.add(years(name, 1)) catch _ { continue }
  }

  names_of(case, case.order)
}

test "a whole name offers its count first, whatever the other names are" (drawn: List<List<u8>>) {
  names = accepted(drawn.flat_map(words => [phrase_of(words), phrase_of(words.reversed())]))
  case = entered(names)
  for name in names {
    for typed in [name, unicode.upper(name), " {unicode.nfd(unicode.lower(name))} "] {
      expect offered_in(case, typed).first() == name
    }
  }
}

// Returns text that reads the same, with other spaces, invisible characters and ligatures.
fn respelled(text: Str, choices: [u8]) -> Text {
  if choices.sum(choice => Int(choice)) % 2 == 0 { return pasted(text.replace("ß", "ss"), choices) }
  pasted(text.replace("fi", "ﬁ"), choices)
}

test "a search offers the same counts, however it and the names are spelled" (
  drawn: [[u8; 3]; 6],
  in_names: [u8; 24],
  in_search: [u8; 24],
) {
  names = accepted(drawn[..].map(words => phrase_of(words)))
  (case, other_case) = (entered(names), entered(names.map(name => respelled(name, in_names))))
  for name in names {
    for size in 1..=name.size {
      for typed in [name.first_bytes(size), name.last_bytes(size)] {
        expect offered_in(other_case, respelled(typed, in_search))
          == offered_in(case, typed).map(found => respelled(found, in_names))
      }
    }
  }
}

// What may follow a count's number, as a name has it, as a clerk might type it, and as it's
// compared.
table Piece | written: Str | typed: Str | bare: Str {
  a         | "(a)"        | " (A)"     | "(a)"
  b         | " (B)"       | "(b)"      | "(b)"
  open      | "(a"         | "( a"      | "(a"
  point     | ".1"         | ". 1"      | ".1"
  dash      | "-b"         | " - b"     | "-b"
  statute   | ", § 211"    | ",§211"    | ",§211"
  cafe      | " CAFÉ"      | " cafe"    | "cafe"
  accented  | " cafe"      | " Café"    | "cafe"
  street    | " Straße"    | " STRASSE" | "strasse"
}

type Pieces = List<Piece> where it.size <= 4

fn bare_of(pieces: [Piece]) -> Text { pieces.map(piece => piece.bare).join("") }

test "the counts that go on from a number as the search does come first" (
  drawn: [Pieces; 4],
  label: u8,
) {
  // Each is also entered backward, so that another name has all of its letters.
  var rests = Map<Text, Text>()
  for pieces in drawn[..].flat_map(it => [copy it[..], it.reversed()]) {
    rests["Count 2" + pieces.map(piece => piece.written).join("")] = bare_of(pieces)
  }

  names = accepted(rests.keys())
  case = entered(names)
  for pieces in drawn {
    for end in 0..=pieces.size {
      typed = one_of(labels, label) + "2" + pieces[..end].map(piece => piece.typed).join("")
      first = names.filter(name => rests[name].starts_with(bare_of(pieces[..end])))
      expect offered_in(case, typed).first_items(first.size).sorted() == first.sorted()
    }
  }
}
