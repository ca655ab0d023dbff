// Compares the order of the matches with a slow model of the rule in README.md. Names and searches
// are built from words, so the model never has to read them.
import unicode
import extra/fuzzy
import ./testing/searches { entered, offered_in }

// With so few words, drawn names often share some.
table Word | written: Str | plain: Str | digits: Str | is_number: Bool {
  count    | "Count"      | "count"    | ""          | false
  one      | "1"          | "1"        | "1"         | true
  two      | "2"          | "2"        | "2"         | true
  twelve   | "12"         | "12"       | "12"        | true
  second   | "2nd"        | "2nd"      | "2"         | false
  numeral  | "II"         | "ii"       | ""          | true
  rob      | "rob"        | "rob"      | ""          | false
  robbery  | "Robbery"    | "robbery"  | ""          | false
  cafe     | "cafe"       | "cafe"     | ""          | false
  accented | "CAFÉ"       | "cafe"     | ""          | false
}

table Gap | written: Str {
  space   | " "
  comma   | ", "
  bracket | " ("
  section | " §"
  dash    | "–"
}

type Name = List<(Word, Gap)> where 1 <= it.size <= 5
type Names = List<Name> where it.size <= 8

fn words_of(name: Name) -> List<Word> { name.map(((word, _)) => word) }

fn text_of(name: Name) -> Text {
  name.map(((word, gap)) => word.written + gap.written).join("").trim()
}

fn spelled(words: [Word]) -> Text { words.map(word => word.written).join(" ") }

fn own_number(name: Name) -> Word? {
  match name[..] {
    [(:count, :space), (word, _), ..] if word.is_number => word
    [(word, _), ..] if word.is_number and word != :numeral => word
    else => none
  }
}

// Returns the names that match by their letters, in the order that holds within each place.
fn best_guess(names: [Name], typed: [Word]) -> List<Name> {
  query = fuzzy.query(unicode.lower(spelled(typed)))
  found = query.best_match_indexes(names.map(text_of), names.size).map(index => names[index])
  found.sorted_by(name => typed.any(word => {
    word.digits != "" and not words_of(name).any(other => other.digits == word.digits)
  }))
}

fn holds_in_a_row(name: Name, typed: [Word]) -> Bool {
  plain = words_of(name).map(word => word.plain)
  for start in 0..name.size {
    if plain[start..].starts_with(typed.map(word => word.plain)) { return true }
  }

  false
}

// True if the name goes on from its own number with these words, whatever the spaces.
fn goes_on_with(name: Name, typed: [Word]) -> Bool {
  numbered = if name[0].0 == :count { name[1..] } else { name[..] }
  text = numbered.map(((word, gap)) => word.plain + gap.written.trim()).join("")
  text.trim_prefix(numbered[0].0.plain).starts_with(typed.map(word => word.plain).join(""))
}

fn expected(names: [Name], typed: [Word]) -> List<Text> {
  var places = names.filter(name => unicode.equals_no_case(text_of(name), spelled(typed)))
  unlabeled = if typed.first() == :count { typed[1..] } else { typed }
  if unlabeled.first() is some(number) and number.is_number {
    owners = best_guess(names.filter(name => own_number(name) == number), unlabeled[1..])
    places += owners.filter(name => goes_on_with(name, unlabeled[1..])) + owners
  }

  places += best_guess(names, typed).filter(name => holds_in_a_row(name, typed))
  places += best_guess(names, typed)

  var order = List<Text>()
  for name in places { order.push_unique(text_of(name)) }
  order
}

test "each count is offered once, in the first place that fits it" (drawn: Names) {
  // Each name is also entered backward, so that another name has all of its words.
  var names = List<Name>()
  for name in drawn {
    names.push_unique(name)
    names.push_unique(name.reversed())
  }

  case = entered(names.map(text_of))
  for words in names.map(words_of) {
    for end in 0..=words.size {
      for typed in [words[..end], words[end..]] {
        expect offered_in(case, spelled(typed)) == expected(names, typed)
      }
    }
  }
}
