// Reads the lists, the chains and the keys that the main screen shows.
import ../testing/desk { Desk, desk_after }
import ../testing/keyboard { clear_field, down }
import ../testing/spacing { without_spaces }
import ../testing/typed_counts { unnumbered_counts }

test "the screen states the lengths of a year and a month" {
  expect desk_after([""]).shows("A year is 365 days and a month is exactly one twelfth of a year.")
}

test "a name stays in the list beside the longest term and part to serve" {
  most = "4294967295"
  desk = desk_after(["aZ\t{most}\t{most}\t{most}\t\t{most}\t{most}\t4294967294\r"])
  expect desk.shows("│ Z {most}y {most}m 4294967294d") and desk.shows("of {most}y {most}m")
}

test "a link is removed by itself, or along with its count" {
  keys = unnumbered_counts + "sfire\rrob\r"
  unlinked = desk_after([keys, "\try"])
  expect unlinked.shows("No links yet") and unlinked.shows("Firearm 3y")
  expect desk_after([keys, "r"]).shows("Remove Firearm and its 1 link?")
  expect desk_after([keys, "ry"]).shows("No links yet")
}

test "the chains and the controlling term follow each change" {
  keys = unnumbered_counts + "sfire\rass\r"
  expect desk_after([unnumbered_counts]).shows("Controlling term: 5 years (1,825 days)")
  expect desk_after([keys]).shows("Controlling term: 5 years, 6 months (2,007 days)")
  expect desk_after([keys]).shows("● then Firearm 3 years")
  expect desk_after([keys, "cass\rrob\r"]).shows("Controlling term: 8 years (2,920 days)")
  expect desk_after([keys, "e\t0\r"]).shows("Controlling term: 32 years, 6 months (11,862 days)")
  expect desk_after([keys, "ry"]).shows("Controlling term: 5 years (1,825 days)")
}

test "t is offered with all the other keys, and saves a credit" {
  expect desk_after([unnumbered_counts]).screen.lines().last_items(2) == [
    "e edit  r remove  g group  a add  c concurrent  s consecutive  t credit  p print",
    "q quit",
  ]
  desk = desk_after([unnumbered_counts, "t 025 \r"])
  expect desk.shows("Credit for time served: 25 days") and desk.shows("Left to serve: 1,800 days")
}

const long_words: List<Text> = ["of", "with", "deadly", "officer", "§1343(a)", "界界界"]

type LongName = [u8; 11]

// Returns a name of up to 100 columns, which ends in a word that no other name has.
fn long_name(words: LongName, last: Str) -> Text {
  words[..].map(choice => long_words[choice % long_words.size]).join(" ") + " {last}"
}

test "a name is shown whole wherever it's selected" (first: LongName, second: LongName, extra: u8) {
  (smith, jones) = (long_name(first, "Smith"), long_name(second, "Jones"))
  var desk = Desk.sized(80 + extra % 60, 30)

  // Each step has its keys, the words that are then selected, and what's drawn beside those.
  steps: List<(Text, Text, Text)> = [
    ("a{smith}\t100\t11\t364\r", smith, "100y 11m 364d"),
    ("a{jones}\t1\r", jones, "1y"),
    ("s{down}", smith, "100 years, 11 months, 364 days"),
    (down, jones, "1 year"),
    ("\rjones", jones, "✗ the same count"),
    ("{clear_field}smith", smith, "100 years, 11 months, 364 days"),
    ("\r\t", "{jones} is consecutive to {smith}", "•"),
  ]
  for (keys, words, beside) in steps {
    desk.press(keys)
    expect without_spaces(desk.selection.replace(beside, "")) == without_spaces(words)
  }
}
