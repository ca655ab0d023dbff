// Reads a count's own number, from its name or from what the clerk types to find it. A number is
// returned as text, in lower case and without leading zeros, so digits never equal a Roman numeral.
import unicode
import ./words

// The number that begins a name or a search, and all that comes after it.
pub data Numbered { number: Text, rest: Text }

// The ways to write each decimal place of a Roman numeral. None is the start of a later one.
const roman_places: List<Text> = [
  "mmm mm m",
  "cm cd dccc dcc dc d ccc cc c",
  "xc xl lxxx lxx lx l xxx xx x",
  "ix iv viii vii vi v iii ii i",
]

// Returns the digits or Roman numeral after a label that begins the name, or else the digits that
// begin it.
pub fn of_name(name: Str) -> Numbered? {
  // A name is read by its key, so that all spellings of it have the same number and rest.
  key = unicode.name_key(name)
  labeled = after_label(key)
  (word, rest) = words.split_first(labeled else key)
  number = if labeled is none { parse_digits(word) } else { parse(word) }
  Numbered { number: try number, rest }
}

// Returns the number that begins the search, with or without a label, or run on as in "count2".
pub fn of_search(typed: Str) -> Numbered? {
  // Labels and numerals are ASCII, and the picker ignores case and accents when it matches the
  // rest, so a search needs no key. A key would also join Korean letters that are typed apart,
  // which changes the order of some matches.
  text = unicode.trim(typed).lower_ascii()
  (word, rest) = words.split_first(after_label(text) else text.trim_prefix("count"))
  Numbered { number: try parse(word), rest }
}

// A label is "count" or "ct", which "no" or "#" may follow, or else "#" alone.
fn after_label(text: Str) -> Str? {
  rest = after_word(text, "count") else after_abbreviation(text, "ct") else return after_hash(text)
  after_abbreviation(rest, "no") else after_hash(rest) else rest
}

fn after_word(text: Str, word: Str) -> Str? {
  (first, rest) = words.split_first(text)
  if first == word { unicode.trim(rest) } else { none }
}

fn after_abbreviation(text: Str, word: Str) -> Str? {
  unicode.trim(text.strip_prefix("{word}.") else try after_word(text, word))
}

fn after_hash(text: Str) -> Str? { unicode.trim(try text.strip_prefix("#")) }

fn parse(word: Str) -> Text? { parse_digits(word) else parse_roman(word) }

fn parse_digits(word: Str) -> Text? {
  if word.is_empty() or not word.bytes.all(byte => byte.is_digit()) { return none }
  var digits = word
  while digits.size > 1 and digits.strip_prefix("0") is some(rest) { digits = rest }
  digits
}

// The letters have to be in a numeral's order, so that a word such as "civil" isn't taken for one.
fn parse_roman(word: Str) -> Text? {
  var rest = word
  for place in roman_places {
    if place.words().first_where(form => rest.starts_with(form)) is some(form) {
      rest = rest.trim_prefix(form)
    }
  }

  if rest.is_empty() and not word.is_empty() { word } else { none }
}
