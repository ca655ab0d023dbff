// Types g into judgments, on a screen of 24 rows and 80 columns.
import ../testing/desk { Desk, desk_after }
import ../testing/keyboard { clear_field, ctrl_c, down, end, escape, home, shift_tab, to_serve }
import ../testing/typed_counts { fraud_counts }

const no_link = "There's no link to make"

// Returns the summary's sentences under "Links".
fn Desk.links(self) -> List<Text> {
  printed = @printed()
  section = printed.cut_text("\nLinks\n").1 else return []
  section.cut_text("\n\n").0.lines().map(line => "{line.trim()}")
}

// Presses g, and expects this question and no change until y. The same count stays selected.
fn Desk.group(edit self, name: Str, links: Str) {
  before = @printed()
  @press("g")
  expect @shows("concurrent with {name}?") and @shows("This makes {links}.")
  expect @printed() == before
  @press("y")
  expect not @has_dialog() and @selection.starts_with("{name} ")
}

// Presses g, and expects it to say why there's no link to make. Only Esc closes that.
fn Desk.expect_no_link(edit self, reason: Str = no_link) {
  before = @printed()
  @press("gy\r")
  expect @shows(no_link) and @shows(reason)
  @press(escape)
  expect not @has_dialog() and @printed() == before
}

const one_group = """
  SENTENCE SUMMARY

  Controlling term: 5 years (1,825 days)

  Chain 1 controls: 5 years (1,825 days)
    ● Count 1 Fraud               5 years
    │   with Count 2 Theft      (3 years)
    │   with Count 3 Forgery  (18 months)

  Links

  """

test "g and y make the other counts concurrent with the selected one" {
  var desk = desk_after([fraud_counts + home])
  desk.group("Count 1 Fraud", "2 links")
  expect desk.printed().starts_with(one_group)
  expect desk.links() == [
    "Count 2 Theft is concurrent with Count 1 Fraud.",
    "Count 3 Forgery is concurrent with Count 1 Fraud.",
  ]
}

test "Esc and Ctrl-C make no link, and nor does g outside the Counts panel" {
  var desk = desk_after([fraud_counts + "g"])
  desk.press(escape)
  desk.press("g" + ctrl_c)
  expect desk.shows("Quit without printing")
  desk.press(escape)
  desk.press("\tgy")
  expect not desk.has_dialog()
  expect desk.printed().count("\nChain ") == 3 and not desk.printed().contains("Links")

  desk.press("c1\r2\r")
  while desk.session.focused_name() != "links" { desk.press("\t") }
  desk.press("gy")
  expect not desk.has_dialog() and not desk.shows("group") and desk.links().size == 1
}

test "the selected count comes second in each link, and the longest still leads" {
  var desk = desk_after([fraud_counts])
  desk.group("Count 3 Forgery", "2 links")
  expect desk.printed().starts_with(one_group)
  expect desk.links() == [
    "Count 1 Fraud is concurrent with Count 3 Forgery.",
    "Count 2 Theft is concurrent with Count 3 Forgery.",
  ]
}

test "a count that has the link keeps it as it was" {
  var desk = desk_after([fraud_counts + "c1\r2\r" + home])
  desk.group("Count 1 Fraud", "1 link")
  expect desk.links() == [
    "Count 1 Fraud is concurrent with Count 2 Theft.",
    "Count 3 Forgery is concurrent with Count 1 Fraud.",
  ]
  desk.expect_no_link()
}

test "a later count isn't linked, and the links go with their count" {
  var desk = desk_after([fraud_counts + home + "gyaCount 4 Firearm\t2\r"])
  expect desk.printed().contains("\nChain 2: 2 years (730 days)\n  ● Count 4 Firearm ")
  desk.press("s4\r3\r")
  expect desk.shows("Controlling term: 7 years (2,555 days)")
  desk.press(home + "ry")
  expect desk.links() == ["Count 4 Firearm is consecutive to Count 3 Forgery."]
  expect desk.shows("Controlling term: 3 years, 6 months (1,277 days)")
  expect desk.printed().contains("\nChain 2: 3 years (1,095 days)\n  ● Count 2 Theft ")
}

test "life, suspended time and credit are kept" {
  var desk = desk_after(["aCount 1 Murder\tlife{to_serve}30\raCount 2 Robbery\t40\r"])
  desk.press("aCount 3 Assault\t2{to_serve}\t\t0\rt400\r" + home)
  desk.group("Count 1 Murder", "2 links")
  expect desk.links().size == 2 and desk.printed().count("\nChain ") == 1
  expect desk.printed().contains("""
    Controlling term: 40 years (14,600 days)
    With nothing suspended: life
    Credit for time served: 400 days
    Left to serve: 14,200 days

    Chain 1 controls: 40 years (14,600 days)
      ● Count 2 Robbery
    """)
}

const offers: List<Text> = [
  "e edit", "r remove", "g group", "a add", "c concurrent", "s consecutive", "t credit", "p print",
  "q quit",
]

test "g does nothing with no counts, and with one it's offered but has no link to make" {
  var desk = desk_after(["g"])
  expect desk.screen == desk_after([""]).screen

  // Suspended time and credit put the most lines above the keys.
  desk.press(each("aFraud\t5\r", "aFraud\t5{to_serve}1\rt9\r"))
  rows = desk.screen.lines().last_items(2).join("\n")
  for offer in offers { expect rows.contains(offer) }
  desk.expect_no_link()
}

test "g on 20 counts prints what 19 links by c do" {
  counts = List.filled_by(20, n => "aCount {n + 1} Fraud\t\t{n + 21}\r").join("")
  by_hand = desk_after([counts + List.filled_by(19, n => "c{n + 2}\r1\r").join("")])
  var desk = desk_after([counts + home])
  desk.group("Count 1 Fraud", "19 links")
  expect desk.shows("Controlling term: 3 years, 4 months (1,216 days)")
  expect desk.printed() == by_hand.printed()
}

test "the selected count stays in view when the keys take a second line" {
  counts = List.filled_by(20, n => "aCount {n + 1} Fraud\t1\r").join("")
  var desk = desk_after([counts + each("", "t9\r", "e\t{to_serve}0\r")])
  desk.group("Count 20 Fraud", "19 links")
  desk.press("\t")
  desk.press(shift_tab)
  expect desk.selection.starts_with("Count 20 Fraud ")
}

test "the question names the counts that can't be linked, and doesn't count their links" {
  var desk = desk_after([fraud_counts + "aCount 4 Arson\t\t\t\t \rs3\r1\r" + home + "g"])
  expect desk.shows("2 counts can't be linked")
  expect desk.shows("Count 3 Forgery ✗ makes a cycle") and desk.shows("Count 4 Arson ✗ not imposed")
  desk.press(escape)
  desk.group("Count 1 Fraud", "1 link")
  expect desk.links() == [
    "Count 2 Theft is concurrent with Count 1 Fraud.",
    "Count 3 Forgery is consecutive to Count 1 Fraud.",
  ]
  desk.expect_no_link("Count 3 Forgery ✗ makes a cycle")
  desk.press(end)
  desk.expect_no_link("It has no imposed sentence.")
}

test "two links that would make a cycle together count as one" {
  // Count 1 is cut to 1 year, so that neither link would add time.
  var desk = desk_after([fraud_counts + "s3\r2\r{home}e\t{clear_field}1\rg"])
  expect desk.shows("Count 3 Forgery ✗ makes a cycle")
  desk.press(escape)
  desk.group("Count 1 Fraud", "1 link")
  expect desk.links() == [
    "Count 2 Theft is concurrent with Count 1 Fraud.",
    "Count 3 Forgery is consecutive to Count 2 Theft.",
  ]
  expect desk.shows("Controlling term: 4 years, 6 months (1,642 days)")
}

test "the question and its keys stay in view while the counts that can't be linked scroll" {
  var desk =
    desk_after([List.filled_by(30, n => "aX {n}\t\t\t\t \r").join("") + fraud_counts + "g"])
  for (keys, row) in [("", "X 0 ✗"), (end, "X 29 ✗")] {
    desk.press(keys)
    expect desk.shows(row) and desk.shows("This makes 2 links.") and desk.has_dialog()
  }
}

const robbery = "aCount 2 Robbery\t10\r"
const firearm = "aCount 3 Firearm\t5\r"

test "g leaves out the counts that would lengthen the term, but c still links them" {
  chain = each(robbery + firearm, firearm + robbery)
  var desk = desk_after(["aCount 1 Murder\t25\r{chain}aCount 4 Theft\t2\rs3\r2\r{home}g"])
  expect desk.shows("Count 2 Robbery ✗ lengthens the term")
  expect desk.shows("Count 3 Firearm ✗ lengthens the term")
  desk.press(escape)
  desk.group("Count 1 Murder", "1 link")
  expect desk.shows("Controlling term: 25 years (9,125 days)")
  expect desk.links() == [
    "Count 3 Firearm is consecutive to Count 2 Robbery.",
    "Count 4 Theft is concurrent with Count 1 Murder.",
  ]
  desk.expect_no_link()
  desk.press("c2\r1\r")
  expect desk.shows("Controlling term: 30 years (10,950 days)")
}

test "one question gives both reasons for leaving a count out" {
  var desk = desk_after([
    "aCount 1 Fraud\t1\raCount 2 Theft\t2\raCount 3 Arson\t4\raCount 4 Murder\t10\r",
    "s2\r1\r{home}g",
  ])
  expect desk.shows("This makes 1 link.") and desk.shows("Count 2 Theft ✗ makes a cycle")
  expect desk.shows("Count 4 Murder ✗ lengthens the term")
  desk.press("y")
  expect desk.printed().split_text("\n\n").get(2) == """
    Chain 1 controls: 10 years (3,650 days)
      ● Count 4 Murder        10 years
    Chain 2: 6 years (2,190 days)
      ● Count 3 Arson          4 years
      │   with Count 1 Fraud  (1 year)
      ● then Count 2 Theft     2 years
    """
}

const seven_years = "aCount 1 Robbery\t5\raCount 2 Assault\t2\rs2\r1\r"

test "a count joins the selected one's chain only where it adds no time" {
  var desk = desk_after([seven_years + "aCount 3 Firearm\t10\r"])
  for row in 0..3 {
    desk.press(home + down.repeat(row))
    desk.expect_no_link("✗ lengthens the term")
  }

  desk.press("e\t{clear_field}5\r" + home + down)
  desk.expect_no_link("Count 3 Firearm ✗ lengthens the term")
  desk.press(home)
  desk.group("Count 1 Robbery", "1 link")
  expect desk.shows("Controlling term: 7 years (2,555 days)")
}

test "g doesn't lengthen the term with nothing suspended" {
  var desk = desk_after([seven_years + "aCount 3 Firearm\t10{to_serve}1\r" + home])
  desk.expect_no_link("Count 3 Firearm ✗ lengthens the term")
  expect desk.shows("Controlling term: 7 years (2,555 days)")
  expect desk.shows("With nothing suspended: 10 years (3,650 days)")
}
