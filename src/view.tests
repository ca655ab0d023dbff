import ./testing/desk { Desk, desk_after }
import ./testing/keyboard { backspace, clear_field, click, ctrl_c, down, escape, shift_tab, up }
import ./testing/spacing { squeezed, without_spaces }
import ./testing/typed_counts { linked_fraud_counts, robbery_counts, unnumbered_counts }

const prompt = "Type part of a name, or press Down."

test "the screen states the lengths of a year and a month" {
  expect desk_after([""]).shows("A year is 365 days and a month is exactly one twelfth of a year.")
}

test "counts are entered with a term, or as not imposed" {
  desk = desk_after([unnumbered_counts, "aTrespass\t\t\t\t \r"])
  expect desk.shows("Robbery 5 years") and desk.shows("Assault 2 years, 6 months")
  expect desk.shows("Trespass not imposed")
}

test "a count that's refused stays in the form, to be corrected" {
  expect desk_after(["aTheft\tx\r"]).shows("Years must be a whole number")
  expect desk_after(["aTheft\tx\r", clear_field, "4\r"]).shows("Theft 4 years")
}

test "e edits the selected count, and Esc leaves it as it was" {
  expect desk_after([unnumbered_counts, up, "e\t\t\t15\r"])
    .shows("Assault 2 years, 6 months, 15 days")
  expect desk_after([unnumbered_counts, "e II", escape]).shows("Firearm 3 years")
}

test "the part to serve comes after Not imposed, which hides it" {
  keys = "aBurglary\t10\t\t\t\t3"
  expect desk_after([keys]).shows("Part to serve")
  expect desk_after([keys, "\r"]).shows("Burglary 3y of 10y")
  expect desk_after([keys, "\r"]).shows("With nothing suspended: 10 years (3,650 days)")
  expect desk_after([keys, "\t2\t1\r"]).shows("Burglary 3y 2m 1d of 10y")

  hidden = desk_after([keys, "{shift_tab} "])
  expect not hidden.shows("Part to serve") and not hidden.shows("Years")
  expect desk_after([keys, "0{shift_tab} \r"]).shows("Burglary not imposed")
}

test "Tab passes over the part to serve until there's a term" {
  marked = "aTrespass{shift_tab} \r"
  expect desk_after([marked]).shows("Trespass not imposed")
  expect desk_after([marked, "e\t \t\t5\r"]).shows("Trespass 5y")
  expect desk_after([marked, "e\t \t\t5\t\t\t\t2\r"]).shows("Trespass 2y of 5y")
}

test "the cursor stays in the part to serve when it and the term have been cleared" {
  back = shift_tab.repeat(4)
  keys = "aCount 1\t10\t\t\t\t3\r" + "e\t{clear_field}\t\t\t\t{backspace}4{back}12\r"
  expect desk_after([keys]).shows("│ Count 1 4y of 12y │")
}

test "a name stays in the list beside the longest term and part to serve" {
  most = "4294967295"
  desk = desk_after(["aZ\t{most}\t{most}\t{most}\t\t{most}\t{most}\t4294967294\r"])
  expect desk.shows("│ Z {most}y {most}m 4294967294d") and desk.shows("of {most}y {most}m")
}

test "r removes the selected count, but only after y" {
  expect not desk_after([unnumbered_counts, "ry"]).shows("Firearm")
  expect desk_after([unnumbered_counts, "r", escape, "y"]).shows("Firearm")
  expect desk_after([unnumbered_counts, "ryryry"]).shows("No counts yet")
}

test "counts are linked by parts of their names, in either case" {
  desk = desk_after([unnumbered_counts, "sfrm\rROB\r", "cault\rrby\r"])
  expect desk.shows("Firearm is consecutive to Robbery")
  expect desk.shows("Assault is concurrent with Robbery")
}

test "the arrows choose among the matches, and typing goes back to the best" {
  keys = unnumbered_counts + "s" + down.repeat(3)
  expect desk_after([keys, "\r"]).shows("Firearm is consecutive to which")
  expect desk_after([keys, "a\r"]).shows("Assault is consecutive to which")
}

test "a doubled Enter doesn't pick the second count" {
  keys = robbery_counts + "s3\r\r" + each("", " \r")
  desk = desk_after([keys])
  expect desk.shows("Count 3 Firearm is consecutive to which count?") and desk.shows(prompt)

  preview = desk_after([keys, escape, "p"])
  expect preview.shows("Controlling term: 10 years (3,650 days)") and not preview.shows("Links")
}

test "Enter doesn't pick the first count until Down has selected it" {
  keys = robbery_counts + "c\r"
  expect desk_after([keys]).shows("Which count is concurrent with another?")

  preview = desk_after([keys, "{down}\r{down}{down}\r", "p"])
  expect preview.shows("Count 1 Robbery is concurrent with Count 2 Assault.")
  expect preview.screen.count(" is concurrent with ") == 1
}

test "deleting the whole search leaves no count selected" {
  keys = robbery_counts + "s3\r2{backspace}\r"
  expect desk_after([keys, escape]).shows("No links yet")

  preview = desk_after([keys, "1\r", "p"])
  expect preview.shows("Count 3 Firearm is consecutive to Count 1 Robbery.")
  expect preview.shows("Controlling term: 15 years (5,475 days)")
}

// Returns the screen's rows from the picker's search on, which leaves out the list of counts above.
fn picker_rows(desk: Desk) -> List<Text> {
  (desk.screen.cut_text("Find").1 else "").replace("│", " │ ").lines().map(row => "{row}")
}

test "the counts are listed from the top while none is selected" {
  counts = List.filled_by(20, n => "aTheft {n}\t1\r").join("")
  desk = desk_after([counts, "s" + down.repeat(20), each("\r", "t" + backspace)])
  expect desk.shows(prompt)
    and picker_rows(desk).any(row => squeezed(row).contains("│ Theft 0 1 year"))
}

test "a click selects a count, even the first" {
  (row, name) = each((8, "Count 1 Robbery"), (9, "Count 2 Assault"))
  desk = desk_after([robbery_counts, "s", click(10, row), "\r"])
  expect desk.shows("{name} is consecutive to which count?")
}

test "a whole name picks that count, and not a longer one that begins the same" {
  desk = desk_after(["aCount 10\t1\raCount 1\t1\raCount 11\t1\r", "scount 1\r"])
  expect desk.shows("Count 1 is consecutive to which")
}

test "a number picks the count that has it, ahead of one whose number only contains it" {
  counts = "aCount 10 Theft\t1\raCount 1: Armed robbery\t1\raCount 21 Arson\t1\r"
  desk = desk_after([counts, each("s1\r", "scount 1\r", "sc1\r")])
  expect desk.shows("Count 1: Armed robbery is consecutive to which")
}

test "a count that's found by its number but can't be linked is refused, and no other is picked" {
  counts = "aCount 1 Robbery 2nd degree\t10\raCount 2 Assault 1st degree\t\t\t\t \raCount 3\t5\r"
  keys = counts + each("s", "scount 3\r") + "count 2"
  expect desk_after([keys]).shows("Count 2 Assault 1st degree ✗ not imposed")
  expect desk_after([keys, "\r"]).shows("Refused. Count 2 Assault 1st degree has no imposed")
}

test "a count that's found by its number and a word but can't be linked is refused" {
  counts = "aCount 1 Robbery 2nd degree\t10\raCount 2 Robbery 2nd degree\t\t\t\t \r"
  keys = counts + "aCount 3 Firearm\t5\r" + "s3\r2 rob"
  expect desk_after([keys]).shows("Count 2 Robbery 2nd degree ✗ not imposed")
  expect desk_after([keys, "\r"]).shows("Refused. Count 2 Robbery 2nd degree has no imposed")
  expect desk_after([keys, "\r", escape]).shows("No links yet")
}

test "counts whose names differ only at the end can be told apart in the picker" {
  offense = "Aggravated assault with a deadly weapon on a peace officer"
  desk = desk_after(["a{offense} (Smith)\t10\ra{offense} (Jones)\t3\r", "sagg"])
  dialog = desk.screen.cut_text("Find").1 else ""
  matches = dialog.cut_text("Enter picks").0
  expect matches.contains("(Smith)") and matches.contains("(Jones)")
}

test "Enter picks nothing when no count matches" {
  desk = desk_after([each("", unnumbered_counts), "szzz\r"])
  expect desk.shows("No count matches.") and desk.shows("Which count is consecutive")
}

test "a link that would make a cycle is flagged, and then refused with the reason" {
  keys = unnumbered_counts + "sfire\rass\rcass\rrob\rsrob\r"
  flagged = desk_after([keys])
  expect flagged.shows("Firearm ✗ makes a cycle") and flagged.shows("Robbery ✗ the same count")

  refused = desk_after([keys, "fire\r"])
  expect refused.shows("Refused. Robbery would run consecutive to itself.")
  expect refused.shows("consecutive to Firearm, which is consecutive to Assault, which is")
  expect not desk_after([keys, "fire\r", escape]).shows("Robbery is consecutive")
}

// Returns the reason that the picker shows, on one line. The dialog's text is in columns 6 to 73.
fn refusal_on(desk: Desk) -> Text {
  rows = desk.screen.lines().map(row => {
    row.pad_end(80).char_list()[6..74].map(char => "{char}").join("")
  })

  dialog = rows.map(row => row.trim()).join(" ")
  (dialog.cut_text("Refused. ").1 else "").cut_text(" ──").0
}

test "a concurrent link that would make a cycle is refused with advice" {
  keys = robbery_counts + "s2\r1\rc3\r2\r"
  expect desk_after([keys]).shows("Controlling term: 15 years (5,475 days)")
  expect refusal_on(desk_after([keys, "c3\r1\r"]))
    == "Count 3 Firearm would run consecutive to itself. It would be concurrent with "
      + "Count 2 Assault, which is consecutive to Count 1 Robbery, which is concurrent with "
      + "Count 3 Firearm. If a count runs alongside a whole chain, leave it with no links."

  unlinked = desk_after([keys, "c3\r1\r", escape, "\try"])
  expect unlinked.shows("Controlling term: 10 years (3,650 days)")
}

test "the advice is in view after a long chain" {
  counts = List.filled_by(9, n => "aCount {n + 1} Aggravated assault with a deadly weapon\t1\r")
  links = List.filled_by(8, n => "s{n + 2}\r{n + 1}\r")
  desk = desk_after([counts.join(""), links.join(""), "c9\r1\r"])
  expect refusal_on(desk).ends_with("leave it with no links.")
}

test "no other refusal has that advice" {
  keys = robbery_counts + "s2\r1\rc3\r2\r"
  expect refusal_on(desk_after([robbery_counts, "s2\r1\rs1\r2\r"]))
    == "Count 1 Robbery would run consecutive to itself. It would be consecutive to "
      + "Count 2 Assault, which is consecutive to Count 1 Robbery."

  expect refusal_on(desk_after([keys, "s3\r2\r"])).ends_with("concurrent with Count 3 Firearm.")
  expect refusal_on(desk_after([keys, "c3\r2\r"])) == "That link has already been made."
  expect refusal_on(desk_after([keys, "c3\r3\r"])) == "A count can't be linked to itself."
}

test "a count that isn't imposed is flagged and refused, at either end of a link" {
  keys = unnumbered_counts + "aTrespass\t\t\t\t \r" + each("s", "c", "srob\r", "crob\r")
  expect desk_after([keys]).shows("Trespass ✗ not imposed")
  expect desk_after([keys, "tres\r"]).shows("Refused. Trespass has no imposed sentence.")
  expect not desk_after([keys, "tres\r", clear_field]).shows("Refused")
}

test "a linked count can't be marked as not imposed" {
  desk = desk_after([unnumbered_counts, "sfire\rrob\r", "e\t\t\t\t \r"])
  expect desk.shows("Remove its links first")
}

test "a link is removed by itself, or along with its count" {
  keys = unnumbered_counts + "sfire\rrob\r"
  unlinked = desk_after([keys, "\try"])
  expect unlinked.shows("No links yet") and unlinked.shows("Firearm 3y")
  expect desk_after([keys, "r"]).shows("Remove Firearm and its 1 link?")
  expect desk_after([keys, "ry"]).shows("No links yet")
}

test "the chains and the controlling term follow each change" {
  keys = unnumbered_counts + "sfire\rass\r"
  expect desk_after([unnumbered_counts]).shows("Controlling term: 5 years (1,825 days)")
  expect desk_after([keys]).shows("Controlling term: 5 years, 6 months (2,007 days)")
  expect desk_after([keys]).shows("● then Firearm 3 years")
  expect desk_after([keys, "cass\rrob\r"]).shows("Controlling term: 8 years (2,920 days)")
  expect desk_after([keys, "e\t0\r"]).shows("Controlling term: 32 years, 6 months (11,862 days)")
  expect desk_after([keys, "ry"]).shows("Controlling term: 5 years (1,825 days)")
}

test "t is offered with all the other keys, and saves a credit" {
  expect desk_after([unnumbered_counts]).screen.lines().last_items(2) == [
    "e edit  r remove  g group  a add  c concurrent  s consecutive  t credit  p print",
    "q quit",
  ]
  desk = desk_after([unnumbered_counts, "t 025 \r"])
  expect desk.shows("Credit for time served: 25 days") and desk.shows("Left to serve: 1,800 days")
}

test "p shows the summary before it's printed" {
  desk = desk_after([unnumbered_counts, "p"])
  expect desk.shows("SENTENCE SUMMARY") and desk.shows("● Robbery 5 years │")
}

test "one long name leaves each other term beside its name in the preview" {
  name = "Count 4 Possession of a controlled substance with intent to distribute within "
    + "1,000 feet of a school zone"
  desk = desk_after([linked_fraud_counts, "a{name}\t10\rp"])
  expect desk.shows("● Count 1 Fraud 5 years ┃") and desk.shows("● Count 2 Theft 3 years ┃")
  expect desk.shows("● then Count 3 Forgery 18 months ┃")
}

test "q asks before the counts are lost" {
  expect desk_after([unnumbered_counts, "q"]).shows("Quit without printing the summary?")
  expect desk_after([unnumbered_counts, "q", escape, "e"]).shows("Edit the count")
}

const long_words: List<Text> = ["of", "with", "deadly", "officer", "§1343(a)", "界界界"]

type LongName = [u8; 11]

// Returns a name of up to 100 columns, which ends in a word that no other name has.
fn long_name(words: LongName, last: Str) -> Text {
  words[..].map(choice => long_words[choice % long_words.size]).join(" ") + " {last}"
}

test "a name is shown whole wherever it's selected" (first: LongName, second: LongName, extra: u8) {
  (smith, jones) = (long_name(first, "Smith"), long_name(second, "Jones"))
  var desk = Desk.sized(80 + extra % 60, 30)

  // Each step has its keys, the words that are then selected, and what's drawn beside those.
  steps: List<(Text, Text, Text)> = [
    ("a{smith}\t100\t11\t364\r", smith, "100y 11m 364d"),
    ("a{jones}\t1\r", jones, "1y"),
    ("s{down}", smith, "100 years, 11 months, 364 days"),
    (down, jones, "1 year"),
    ("\rjones", jones, "✗ the same count"),
    ("{clear_field}smith", smith, "100 years, 11 months, 364 days"),
    ("\r\t", "{jones} is consecutive to {smith}", "•"),
  ]
  for (keys, words, beside) in steps {
    desk.press(keys)
    expect without_spaces(desk.selection.replace(beside, "")) == without_spaces(words)
  }
}

// Whole actions are mixed with single keys, since random keys alone would rarely make a link.
const moves: List<Text> = [
  "aA\t1\r",
  "aB\t\t2\r",
  "aÇ 界\t\t\t3\r",
  "aD\t\t\t\t \r",
  "sa\rb\r",
  "sb\rc\r",
  "ca\rc\r",
  "aE\tlife\r",
  "aF\t9\t\t\t\t2\r",
  "t400\r",
  "ry",
  "gy",
  "g",
  "t",
  "a",
  "c",
  "s",
  "e",
  "r",
  "p",
  "q",
  "y",
  "1",
  " ",
  "\t",
  "\r",
  up,
  down,
  escape,
  clear_field,
  ctrl_c,
]

test "no keys cause a panic, on a screen of any size" (choices: List<u8>, columns: u8, rows: u8) {
  var desk = Desk.sized(columns % 100 + 1, rows % 30 + 1)
  desk.press(unnumbered_counts)
  for choice in choices.first_items(40) {
    desk.press(moves[choice % moves.size])
    if desk.session.has_quit() { return }
  }
}
