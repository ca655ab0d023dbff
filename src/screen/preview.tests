// Presses p, and reads the summary on the screen before it's printed.
import ../testing/desk { desk_after }
import ../testing/keyboard { down, up }
import ../testing/typed_counts { linked_fraud_counts, unnumbered_counts }

test "p shows the summary before it's printed" {
  desk = desk_after([unnumbered_counts, "p"])
  expect desk.shows("SENTENCE SUMMARY") and desk.shows("● Robbery 5 years │")
}

test "one long name leaves each other term beside its name in the preview" {
  name = "Count 4 Possession of a controlled substance with intent to distribute within "
    + "1,000 feet of a school zone"
  desk = desk_after([linked_fraud_counts, "a{name}\t10\rp"])
  expect desk.shows("● Count 1 Fraud 5 years ┃") and desk.shows("● Count 2 Theft 3 years ┃")
  expect desk.shows("● then Count 3 Forgery 18 months ┃")
}

test "y prints after the summary has been scrolled" {
  desk = desk_after([linked_fraud_counts + "p{down}{up}y"])
  expect desk.app.outcome is some(:print)
}
