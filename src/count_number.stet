// Reads a count's own number, from its name or from what the clerk types to find it. A number is
// returned as text, in lower case and without leading zeros, so digits never equal a Roman numeral.
import unicode

// The ways to write each decimal place of a Roman numeral. None is the start of a later one.
const roman_places: List<Text> = [
  "mmm mm m",
  "cm cd dccc dcc dc d ccc cc c",
  "xc xl lxxx lxx lx l xxx xx x",
  "ix iv viii vii vi v iii ii i",
]

// Returns the digits or Roman numeral after the word "Count" that begins the name, or else the
// digits that begin it.
pub fn of_name(name: Str) -> Text? {
  key = unicode.name_key(name)
  (first, rest) = split_word(key)
  if first == "count" { parse(split_word(unicode.trim(rest)).0) } else { parse_digits(first) }
}

// Returns the number if that's all that was typed, with or without "count" before it.
pub fn of_search(typed: Str) -> Text? {
  key = unicode.name_key(typed)
  parse(unicode.trim(key.trim_prefix("count")))
}

fn split_word(text: Str) -> (Str, Str) {
  unicode.split_prefix_where(
    text,
    char => not (char.is_space() or unicode.is_punctuation_or_symbol(char)),
  )
}

fn parse(word: Str) -> Text? { parse_digits(word) else parse_roman(word) }

fn parse_digits(word: Str) -> Text? {
  if word.is_empty() or not word.bytes.all(byte => byte.is_digit()) { return none }
  var digits = word
  while digits.size > 1 and digits.strip_prefix("0") is some(rest) { digits = rest }
  digits
}

// The letters have to be in a numeral's order, so that a word such as "civil" isn't taken for one.
fn parse_roman(word: Str) -> Text? {
  var rest = word
  for place in roman_places {
    if place.words().first_where(form => rest.starts_with(form)) is some(form) {
      rest = rest.trim_prefix(form)
    }
  }

  if rest.is_empty() and not word.is_empty() { word } else { none }
}
