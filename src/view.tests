import ./testing/desk { Desk, desk_after }
import ./testing/keyboard { backspace, clear_field, ctrl_c, down, escape, shift_tab, up }
import ./testing/spacing { without_spaces }
import ./testing/typed_counts { unnumbered_counts }

test "the screen states the lengths of a year and a month" {
  expect desk_after([""]).shows("A year is 365 days and a month is exactly one twelfth of a year.")
}

test "counts are entered with a term, or as not imposed" {
  desk = desk_after([unnumbered_counts, "aTrespass\t\t\t\t \r"])
  expect desk.shows("Robbery 5 years") and desk.shows("Assault 2 years, 6 months")
  expect desk.shows("Trespass not imposed")
}

test "a count that's refused stays in the form, to be corrected" {
  expect desk_after(["aTheft\tx\r"]).shows("Years must be a whole number")
  expect desk_after(["aTheft\tx\r", clear_field, "4\r"]).shows("Theft 4 years")
}

test "e edits the selected count, and Esc leaves it as it was" {
  expect desk_after([unnumbered_counts, up, "e\t\t\t15\r"])
    .shows("Assault 2 years, 6 months, 15 days")
  expect desk_after([unnumbered_counts, "e II", escape]).shows("Firearm 3 years")
}

test "the part to serve comes after Not imposed, which hides it" {
  keys = "aBurglary\t10\t\t\t\t3"
  expect desk_after([keys]).shows("Part to serve")
  expect desk_after([keys, "\r"]).shows("Burglary 3y of 10y")
  expect desk_after([keys, "\r"]).shows("With nothing suspended: 10 years (3,650 days)")
  expect desk_after([keys, "\t2\t1\r"]).shows("Burglary 3y 2m 1d of 10y")

  hidden = desk_after([keys, "{shift_tab} "])
  expect not hidden.shows("Part to serve") and not hidden.shows("Years")
  expect desk_after([keys, "0{shift_tab} \r"]).shows("Burglary not imposed")
}

test "Tab passes over the part to serve until there's a term" {
  marked = "aTrespass{shift_tab} \r"
  expect desk_after([marked]).shows("Trespass not imposed")
  expect desk_after([marked, "e\t \t\t5\r"]).shows("Trespass 5y")
  expect desk_after([marked, "e\t \t\t5\t\t\t\t2\r"]).shows("Trespass 2y of 5y")
}

test "the cursor stays in the part to serve when it and the term have been cleared" {
  back = shift_tab.repeat(4)
  keys = "aCount 1\t10\t\t\t\t3\r" + "e\t{clear_field}\t\t\t\t{backspace}4{back}12\r"
  expect desk_after([keys]).shows("│ Count 1 4y of 12y │")
}

test "a name stays in the list beside the longest term and part to serve" {
  most = "4294967295"
  desk = desk_after(["aZ\t{most}\t{most}\t{most}\t\t{most}\t{most}\t4294967294\r"])
  expect desk.shows("│ Z {most}y {most}m 4294967294d") and desk.shows("of {most}y {most}m")
}

test "a linked count can't be marked as not imposed" {
  desk = desk_after([unnumbered_counts, "sfire\rrob\r", "e\t\t\t\t \r"])
  expect desk.shows("Remove its links first")
}

test "a link is removed by itself, or along with its count" {
  keys = unnumbered_counts + "sfire\rrob\r"
  unlinked = desk_after([keys, "\try"])
  expect unlinked.shows("No links yet") and unlinked.shows("Firearm 3y")
  expect desk_after([keys, "r"]).shows("Remove Firearm and its 1 link?")
  expect desk_after([keys, "ry"]).shows("No links yet")
}

test "the chains and the controlling term follow each change" {
  keys = unnumbered_counts + "sfire\rass\r"
  expect desk_after([unnumbered_counts]).shows("Controlling term: 5 years (1,825 days)")
  expect desk_after([keys]).shows("Controlling term: 5 years, 6 months (2,007 days)")
  expect desk_after([keys]).shows("● then Firearm 3 years")
  expect desk_after([keys, "cass\rrob\r"]).shows("Controlling term: 8 years (2,920 days)")
  expect desk_after([keys, "e\t0\r"]).shows("Controlling term: 32 years, 6 months (11,862 days)")
  expect desk_after([keys, "ry"]).shows("Controlling term: 5 years (1,825 days)")
}

test "t is offered with all the other keys, and saves a credit" {
  expect desk_after([unnumbered_counts]).screen.lines().last_items(2) == [
    "e edit  r remove  g group  a add  c concurrent  s consecutive  t credit  p print",
    "q quit",
  ]
  desk = desk_after([unnumbered_counts, "t 025 \r"])
  expect desk.shows("Credit for time served: 25 days") and desk.shows("Left to serve: 1,800 days")
}

const long_words: List<Text> = ["of", "with", "deadly", "officer", "§1343(a)", "界界界"]

type LongName = [u8; 11]

// Returns a name of up to 100 columns, which ends in a word that no other name has.
fn long_name(words: LongName, last: Str) -> Text {
  words[..].map(choice => long_words[choice % long_words.size]).join(" ") + " {last}"
}

test "a name is shown whole wherever it's selected" (first: LongName, second: LongName, extra: u8) {
  (smith, jones) = (long_name(first, "Smith"), long_name(second, "Jones"))
  var desk = Desk.sized(80 + extra % 60, 30)

  // Each step has its keys, the words that are then selected, and what's drawn beside those.
  steps: List<(Text, Text, Text)> = [
    ("a{smith}\t100\t11\t364\r", smith, "100y 11m 364d"),
    ("a{jones}\t1\r", jones, "1y"),
    ("s{down}", smith, "100 years, 11 months, 364 days"),
    (down, jones, "1 year"),
    ("\rjones", jones, "✗ the same count"),
    ("{clear_field}smith", smith, "100 years, 11 months, 364 days"),
    ("\r\t", "{jones} is consecutive to {smith}", "•"),
  ]
  for (keys, words, beside) in steps {
    desk.press(keys)
    expect without_spaces(desk.selection.replace(beside, "")) == without_spaces(words)
  }
}

// Whole actions are mixed with single keys, since random keys alone would rarely make a link.
const moves: List<Text> = [
  "aA\t1\r",
  "aB\t\t2\r",
  "aÇ 界\t\t\t3\r",
  "aD\t\t\t\t \r",
  "sa\rb\r",
  "sb\rc\r",
  "ca\rc\r",
  "aE\tlife\r",
  "aF\t9\t\t\t\t2\r",
  "t400\r",
  "ry",
  "gy",
  "g",
  "t",
  "a",
  "c",
  "s",
  "e",
  "r",
  "p",
  "q",
  "y",
  "1",
  " ",
  "\t",
  "\r",
  up,
  down,
  escape,
  clear_field,
  ctrl_c,
]

test "no keys cause a panic, on a screen of any size" (choices: List<u8>, columns: u8, rows: u8) {
  var desk = Desk.sized(columns % 100 + 1, rows % 30 + 1)
  desk.press(unnumbered_counts)
  for choice in choices.first_items(40) {
    desk.press(moves[choice % moves.size])
    if desk.session.has_quit() { return }
  }
}
