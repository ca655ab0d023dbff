// Types judgments with suspended time, life terms and credit, on a screen of 24 rows and 80
// columns.
import ../testing/desk { Desk, desk_after }
import ../testing/keyboard { clear_field, escape, to_serve, up }
import ../testing/spacing { squeezed }
import ../testing/typed_counts { unnumbered_counts }

// Returns the headline and the lines under it, which the screen has to have too.
fn Desk.headlines(self) -> List<Text> {
  printed = @printed()
  paragraph = printed.split_text("\n\n").list()[1]
  rows = @screen.lines().map(row => row.trim()).join("\n")
  expect not @has_dialog() and rows.contains("╯\n{paragraph}\nA year is 365 days")
  paragraph.lines().map(line => "{line}")
}

fn Desk.save_credit(edit self, days: Str) { @press("t{clear_field}{days}\r") }

// Expects the dialog to stay open with this reason, and then closes it.
fn Desk.expect_refusal(edit self, keys: Str, reason: Str) {
  before = @printed()
  @press(keys)
  expect @has_dialog() and @screen.contains(reason)
  @press(escape)
  expect not @has_dialog() and @printed() == before
}

fn Desk.mentions_suspension(self) -> Bool {
  words = @printed().lower_ascii()
  words.contains("suspen") or words.contains("to serve")
}

test "a count with less to serve gives up the lead of its group" {
  var desk =
    desk_after(["aCount 1 Burglary\t10{to_serve}3\raCount 2 Theft\t5\raCount 3 Firearm\t2\r"])
  desk.press("c2\r1\rs3\r1\rt143\r")
  expect desk.headlines().size == 4
  expect desk.screen.contains("3y of 10y") and desk.screen.contains("t credit  p print\nq quit")
  expect desk.printed().starts_with("""
    SENTENCE SUMMARY

    Controlling term: 7 years (2,555 days)
    With nothing suspended: 12 years (4,380 days)
    Credit for time served: 143 days
    Left to serve: 2,412 days

    Chain 1 controls: 7 years (2,555 days)
      ● Count 2 Theft              5 years
      │   with Count 1 Burglary  (3 years)
      ● then Count 3 Firearm       2 years

    Suspended
      Count 1 Burglary: 10 years imposed; 3 years to serve.

    Links
      Count 2 Theft is concurrent with Count 1 Burglary.
      Count 3 Firearm is consecutive to Count 1 Burglary.

    """)
}

test "another chain controls, and credit can cover all of it" {
  var desk = desk_after([
    "aCount 1 Fraud\t10{to_serve}1\raCount 2 Theft\t2\raCount 3 Forgery\t\t18\rs3\r2\r",
  ])
  expect desk.headlines() == [
    "Controlling term: 3 years, 6 months (1,277 days)",
    "With nothing suspended: 10 years (3,650 days)",
  ]
  expect desk.printed().contains("controls: 3 years, 6 months (1,277 days)\n  ● Count 2 Theft ")
  expect desk.printed().contains("\nChain 2: 1 year (365 days)\n  ● Count 1 Fraud ")
  for (credit, left) in [("1276", "1 day"), ("1277", "0 days"), ("4294967295", "0 days")] {
    desk.save_credit(credit)
    expect desk.headlines()[3] == "Left to serve: {left}"
  }
}

test "a wholly suspended count is imposed, and can be linked" {
  var desk =
    desk_after(["aCount 1 Robbery\t5\raCount 2 Assault\t2{to_serve}\t\t0\raCount 3 Firearm\t3\r"])
  desk.press("s2\r1\rs3\r2\r")
  expect desk.headlines()
    == ["Controlling term: 8 years (2,920 days)", "With nothing suspended: 10 years (3,650 days)"]
  expect desk.printed().lines().any(row => squeezed(row) == "● then Count 2 Assault 0 days")
  expect desk.printed().contains("\n  Count 2 Assault: 2 years imposed; 0 days to serve.\n")

  desk.press("{up}ry")
  expect desk.headlines() == ["Controlling term: 5 years (1,825 days)"]
  expect not desk.mentions_suspension()
}

const too_long = "The part to serve must be less than the term"

test "a part to serve that isn't less than the term is refused" {
  var desk = Desk {}
  for typed in ["\t12", "\t\t365", "2"] {
    desk.expect_refusal("aA\t1{to_serve}{typed}\r", too_long)
  }

  desk.expect_refusal("aB\t\t1{to_serve}\t31\r", too_long)
  desk.press("aA\t1{to_serve}\t\t364\raB\t\t1{to_serve}\t30\r")
  expect desk.screen.contains("364d of 1y") and desk.screen.contains("30d of 1m")
}

test "the form opens with the part to serve, which can be blanked but not outgrow the term" {
  var desk = desk_after(["aBurglary\t10{to_serve}3\re"])
  expect desk.screen.contains("Years   10 ") and desk.screen.contains("Years   3 ")
  desk.expect_refusal("\t{clear_field}3\r", too_long)

  desk.press("e\t{to_serve}{clear_field}\r")
  expect desk.headlines() == ["Controlling term: 10 years (3,650 days)"]
  expect not desk.mentions_suspension()
}

test "life outlasts any years, and concurrent life terms count as one" {
  var desk =
    desk_after(["aCount 1 Murder\tLife\raCount 2 Robbery\t4294967295\raCount 3 Firearm\t10\r"])
  expect desk.headlines() == ["Controlling term: life"]
  desk.press("c2\r1\rs3\r2\r")
  expect desk.headlines() == ["Controlling term: life plus 10 years"]
  desk.press("aCount 4 Murder\tlife\rs4\r3\r")
  expect desk.headlines() == ["Controlling term: 2 life terms plus 10 years"]
  desk.press("aCount 5 Murder\tLIFE\rc5\r4\r")
  expect desk.headlines() == ["Controlling term: 2 life terms plus 10 years"]
  desk.save_credit("400")
  expect desk.headlines()[1..] == ["Credit for time served: 400 days"]
  expect not desk.printed().contains("Left to serve")
}

test "a life term can have a part to serve" {
  var desk = desk_after(["aCount 1 Murder\tlife{to_serve}30\raCount 2 Firearm\t5\rs2\r1\rt400\r"])
  expect desk.headlines() == [
    "Controlling term: 35 years (12,775 days)",
    "With nothing suspended: life plus 5 years",
    "Credit for time served: 400 days",
    "Left to serve: 12,375 days",
  ]
  expect desk.printed().contains("\n  Count 1 Murder: life imposed; 30 years to serve.\n")

  desk.expect_refusal("aA\tlife\t6\r", "Months and Days must be blank for a life term.")
  desk.expect_refusal("aA\t25 to life\r", "Years must be a whole number")
  desk.expect_refusal("aA\tlife{to_serve}life\r", "The part to serve can't be life.")
}

test "the credit is a whole number of days, which outlasts the sentence" {
  var desk = desk_after(["aTheft\t\t\t90\rt1\r"])
  expect desk.headlines()
    == ["Controlling term: 90 days", "Credit for time served: 1 day", "Left to serve: 89 days"]

  desk.press("t")
  expect desk.screen.contains("Days    1 ")
  desk.press(escape)
  desk.expect_refusal("t{clear_field}-3\r", "Days must be a whole number")
  desk.expect_refusal("t{clear_field}1.5\r", "Days must be a whole number")
  desk.expect_refusal("t{clear_field}4294967296\r", "Days can't be more than 4,294,967,295.")

  desk.press("e\t\t\t\t \r")
  expect desk.headlines()
    == ["No controlling term: no sentence is imposed.", "Credit for time served: 1 day"]
  desk.save_credit("0")
  expect desk.headlines() == ["No controlling term: no sentence is imposed."]
}

test "a credit can come before any count, and stays when the last is removed" {
  desk = desk_after(["t30\r", "aCount 1 Theft\t1\r", "ry"])
  expect desk.headlines()
    == ["No controlling term: no sentence is imposed.", "Credit for time served: 30 days"]
  expect not desk.printed().contains("Left to serve")
}

test "the picker shows a whole life term, and the summary goes by its part to serve" {
  var desk = desk_after(["aCount 1 Murder\tlife{to_serve}30\r", "t400\r", "s"])
  expect desk.shows("│ Count 1 Murder life │")
  desk.press(escape)
  expect desk.headlines() == [
    "Controlling term: 30 years (10,950 days)",
    "With nothing suspended: life",
    "Credit for time served: 400 days",
    "Left to serve: 10,550 days",
  ]

  printed = desk.printed()
  explained = printed.split_text("\n\n").list().last_items(3).map(it => it.cut_text(" is ").0)
  expect explained == ["Where a term", "Life", "Credit"]
}

test "a summary says nothing of suspended time, life or credit if the judgment has none" {
  var desk = desk_after([unnumbered_counts + "cass\rrob\rsfire\rass\r"])
  desk.press(each("", "t30\rt{clear_field}\r"))
  expect desk.printed() == """
    SENTENCE SUMMARY

    Controlling term: 8 years (2,920 days)

    Chain 1 controls: 8 years (2,920 days)
      ● Robbery                     5 years
      │   with Assault  (2 years, 6 months)
      ● then Firearm                3 years

    Links
      Assault is concurrent with Robbery.
      Firearm is consecutive to Assault.

    A year is 365 days and a month is exactly one twelfth of a year.
    Terms are added and compared exactly, parts of a day included. In a total,
    every 12 months become a year, and days stay days. The days in parentheses
    after a total are its exact length, with any part of a day dropped.
    Concurrent counts add only their longest term, and the others are shown in
    parentheses. Chains run at the same time as each other, so the longest one
    controls.

    """
}
