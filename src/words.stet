// What counts as a word, in a count's name and in a search for it.
import text_search
import unicode

// True if the text has only spaces and invisible characters.
pub fn is_blank(text: Str) -> Bool {
  text.chars.all(char => char.is_space() or unicode.is_default_ignorable(char))
}

// Two names have the same key if they read the same, whatever their case.
pub fn name_key(name: Str) -> Text { unicode.name_key(as_read(name)) }

// Returns the spelling that a search goes by, in which "ﬁ" is "fi" and "ß" is "ss". Capitals in
// ASCII are kept, since a match scores higher where one begins a word, as in "McNeil".
pub fn searchable(text: Str) -> Text {
  var spelled = ""
  for char in as_read(text).chars {
    if Int(char) < 128 { spelled.push_char(char) } else { spelled.add(unicode.fold_full("{char}")) }
  }

  spelled
}

// Returns the text without its invisible characters, and with one plain space between words.
fn as_read(text: Str) -> Text {
  unicode.words(unicode.split_where(text, unicode.is_default_ignorable).join("")).join(" ")
}

// Returns the word that begins the text, which may be empty, and then the rest.
pub fn split_first(text: Str) -> (Str, Str) {
  unicode.split_prefix_where(text, char => not is_separator(char))
}

// Returns the text without the spaces and punctuation that begin it.
pub fn skip_separators(text: Str) -> Str { unicode.split_prefix_where(text, is_separator).1 }

// Returns the words without case or accents, and with one space before and after each. So one
// result contains another just when it has all of that one's words in a row.
pub fn plain(text: Str) -> Text {
  var spaced = " "
  for word in unicode.split_where(text_search.fold(text), is_separator) {
    if not word.is_empty() { spaced.add("{word} ") }
  }

  spaced
}

// Returns the text without case, accents or spaces.
pub fn unspaced(text: Str) -> Text { unicode.words(text_search.fold(text)).join("") }

fn is_separator(char: Char) -> Bool { char.is_space() or unicode.is_punctuation_or_symbol(char) }
