// Picks links that can't stand, and reads how they're flagged and refused.
import ../testing/desk { Desk, desk_after }
import ../testing/keyboard { clear_field, escape }
import ../testing/typed_counts { robbery_counts, unnumbered_counts }

test "a count that isn't imposed is flagged and refused, at either end of a link" {
  keys = unnumbered_counts + "aTrespass\t\t\t\t \r" + each("s", "c", "srob\r", "crob\r")
  expect desk_after([keys]).shows("Trespass ✗ not imposed")
  expect desk_after([keys, "tres\r"]).shows("Refused. Trespass has no imposed sentence.")
  expect not desk_after([keys, "tres\r", clear_field]).shows("Refused")
}

test "a count that's found by its number but can't be linked is refused, and no other is picked" {
  counts = "aCount 1 Robbery 2nd degree\t10\raCount 2 Assault 1st degree\t\t\t\t \raCount 3\t5\r"
  keys = counts + each("s", "scount 3\r") + "count 2"
  expect desk_after([keys]).shows("Count 2 Assault 1st degree ✗ not imposed")
  expect desk_after([keys, "\r"]).shows("Refused. Count 2 Assault 1st degree has no imposed")
}

test "a count that's found by its number and a word but can't be linked is refused" {
  counts = "aCount 1 Robbery 2nd degree\t10\raCount 2 Robbery 2nd degree\t\t\t\t \r"
  keys = counts + "aCount 3 Firearm\t5\r" + "s3\r2 rob"
  expect desk_after([keys]).shows("Count 2 Robbery 2nd degree ✗ not imposed")
  expect desk_after([keys, "\r"]).shows("Refused. Count 2 Robbery 2nd degree has no imposed")
  expect desk_after([keys, "\r", escape]).shows("No links yet")
}

test "a link that would make a cycle is flagged, and then refused with the reason" {
  keys = unnumbered_counts + "sfire\rass\rcass\rrob\rsrob\r"
  flagged = desk_after([keys])
  expect flagged.shows("Firearm ✗ makes a cycle") and flagged.shows("Robbery ✗ the same count")

  refused = desk_after([keys, "fire\r"])
  expect refused.shows("Refused. Robbery would run consecutive to itself.")
  expect refused.shows("consecutive to Firearm, which is consecutive to Assault, which is")
  expect not desk_after([keys, "fire\r", escape]).shows("Robbery is consecutive")
}

// Returns the reason that the picker shows, on one line. The dialog's text is in columns 6 to 73.
fn refusal_on(desk: Desk) -> Text {
  rows = desk.screen.lines().map(row => {
    row.pad_end(80).char_list()[6..74].map(char => "{char}").join("")
  })

  dialog = rows.map(row => row.trim()).join(" ")
  (dialog.cut_text("Refused. ").1 else "").cut_text(" ──").0
}

test "a concurrent link that would make a cycle is refused with advice" {
  keys = robbery_counts + "s2\r1\rc3\r2\r"
  expect desk_after([keys]).shows("Controlling term: 15 years (5,475 days)")
  expect refusal_on(desk_after([keys, "c3\r1\r"]))
    == "Count 3 Firearm would run consecutive to itself. It would be concurrent with "
      + "Count 2 Assault, which is consecutive to Count 1 Robbery, which is concurrent with "
      + "Count 3 Firearm. If a count runs alongside a whole chain, leave it with no links."

  unlinked = desk_after([keys, "c3\r1\r", escape, "\try"])
  expect unlinked.shows("Controlling term: 10 years (3,650 days)")
}

test "the advice is in view after a long chain" {
  counts = List.filled_by(9, n => "aCount {n + 1} Aggravated assault with a deadly weapon\t1\r")
  links = List.filled_by(8, n => "s{n + 2}\r{n + 1}\r")
  desk = desk_after([counts.join(""), links.join(""), "c9\r1\r"])
  expect refusal_on(desk).ends_with("leave it with no links.")
}

test "no other refusal has that advice" {
  keys = robbery_counts + "s2\r1\rc3\r2\r"
  expect refusal_on(desk_after([robbery_counts, "s2\r1\rs1\r2\r"]))
    == "Count 1 Robbery would run consecutive to itself. It would be consecutive to "
      + "Count 2 Assault, which is consecutive to Count 1 Robbery."

  expect refusal_on(desk_after([keys, "s3\r2\r"])).ends_with("concurrent with Count 3 Firearm.")
  expect refusal_on(desk_after([keys, "c3\r2\r"])) == "That link has already been made."
  expect refusal_on(desk_after([keys, "c3\r3\r"])) == "A count can't be linked to itself."
}
