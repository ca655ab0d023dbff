// Adds and edits counts in their dialog. How the fields are read is tested in count_form.tests.
import ../testing/desk { desk_after }
import ../testing/keyboard { clear_field, escape, shift_tab, up }
import ../testing/typed_counts { unnumbered_counts }

test "counts are entered with a term, or as not imposed" {
  desk = desk_after([unnumbered_counts, "aTrespass\t\t\t\t \r"])
  expect desk.shows("Robbery 5 years") and desk.shows("Assault 2 years, 6 months")
  expect desk.shows("Trespass not imposed")
}

test "a count that's refused stays in the form, to be corrected" {
  expect desk_after(["aTheft\tx\r"]).shows("Years must be a whole number")
  expect desk_after(["aTheft\tx\r", clear_field, "4\r"]).shows("Theft 4 years")
}

test "the form says what's missing, the term first" {
  expect desk_after(["a\r"]).shows("Enter the term, or mark the count as not imposed.")
  expect desk_after(["a\r", "\t5\r"]).shows("Enter the count's name.")
}

test "the form refuses a name that differs from another only in case and spaces" {
  desk = desk_after(["aCount 1 Theft\t1\r", "aCOUNT 1  theft\t2\r"])
  expect desk.shows("Another count has that name. Add the count's number to tell them")
  expect desk.shows("│ apart. │") and desk.app.judgment.order.size == 1
}

test "e edits the selected count, and Esc leaves it as it was" {
  expect desk_after([unnumbered_counts, up, "e\t\t\t15\r"])
    .shows("Assault 2 years, 6 months, 15 days")
  expect desk_after([unnumbered_counts, "e II", escape]).shows("Firearm 3 years")
}

test "a linked count can't be marked as not imposed" {
  desk = desk_after([unnumbered_counts, "sfire\rrob\r", "e\t\t\t\t \r"])
  expect desk.shows("Remove its links first")
}

test "the part to serve comes after Not imposed, which hides it" {
  keys = "aBurglary\t10\t\t\t\t3"
  expect desk_after([keys]).shows("Part to serve")
  expect desk_after([keys, "\r"]).shows("Burglary 3y of 10y")
  expect desk_after([keys, "\r"]).shows("With nothing suspended: 10 years (3,650 days)")
  expect desk_after([keys, "\t2\t1\r"]).shows("Burglary 3y 2m 1d of 10y")

  hidden = desk_after([keys, "{shift_tab} "])
  expect not hidden.shows("Part to serve") and not hidden.shows("Years")
  expect desk_after([keys, "0{shift_tab} \r"]).shows("Burglary not imposed")
}

test "Tab passes over the part to serve until there's a term" {
  marked = "aTrespass{shift_tab} \r"
  expect desk_after([marked]).shows("Trespass not imposed")
  expect desk_after([marked, "e\t \t\t5\r"]).shows("Trespass 5y")
  expect desk_after([marked, "e\t \t\t5\t\t\t\t2\r"]).shows("Trespass 2y of 5y")
}
