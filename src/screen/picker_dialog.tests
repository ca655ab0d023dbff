// Picks the counts of a link, by searching, by the arrows and by the mouse. The order of the
// matches is tested in picker.tests.
import ../wording
import ../testing/desk { Desk, desk_after }
import ../testing/keyboard { backspace, clear_field, click, down, escape, right, up }
import ../testing/spacing { squeezed }
import ../testing/typed_counts { robbery_counts, unnumbered_counts }

const prompt = "Type part of a name, or press Down."

test "counts are linked by parts of their names, in either case" {
  desk = desk_after([unnumbered_counts, "sfrm\rROB\r", "cault\rrby\r"])
  expect desk.shows("Firearm is consecutive to Robbery")
  expect desk.shows("Assault is concurrent with Robbery")
}

test "the arrows choose among the matches, and typing goes back to the best" {
  keys = unnumbered_counts + "s" + down.repeat(3)
  expect desk_after([keys, "\r"]).shows("Firearm is consecutive to which")
  expect desk_after([keys, "a\r"]).shows("Assault is consecutive to which")
}

test "a doubled Enter doesn't pick the second count" {
  keys = robbery_counts + "s3\r\r" + each("", " \r")
  desk = desk_after([keys])
  expect desk.shows("Count 3 Firearm is consecutive to which count?") and desk.shows(prompt)

  preview = desk_after([keys, escape, "p"])
  expect preview.shows("Controlling term: 10 years (3,650 days)") and not preview.shows("Links")
}

test "Enter doesn't pick the first count until Down has selected it" {
  keys = robbery_counts + "c\r"
  expect desk_after([keys]).shows("Which count is concurrent with another?")

  preview = desk_after([keys, "{down}\r{down}{down}\r", "p"])
  expect preview.shows("Count 1 Robbery is concurrent with Count 2 Assault.")
  expect preview.screen.count(" is concurrent with ") == 1
}

test "deleting the whole search leaves no count selected" {
  keys = robbery_counts + "s3\r2{backspace}\r"
  expect desk_after([keys, escape]).shows("No links yet")

  preview = desk_after([keys, "1\r", "p"])
  expect preview.shows("Count 3 Firearm is consecutive to Count 1 Robbery.")
  expect preview.shows("Controlling term: 15 years (5,475 days)")
}

// Returns the screen's rows from the picker's search on, which leaves out the list of counts above.
fn picker_rows(desk: Desk) -> List<Text> {
  (desk.screen.cut_text("Find").1 else "").replace("│", " │ ").lines().map(row => "{row}")
}

test "the counts are listed from the top while none is selected" {
  counts = List.filled_by(20, n => "aTheft {n}\t1\r").join("")
  desk = desk_after([counts, "s" + down.repeat(20), each("\r", "t" + backspace)])
  expect desk.shows(prompt)
    and picker_rows(desk).any(row => squeezed(row).contains("│ Theft 0 1 year"))
}

test "a click selects a count, even the first" {
  (row, name) = each((8, "Count 1 Robbery"), (9, "Count 2 Assault"))
  desk = desk_after([robbery_counts, "s", click(10, row), "\r"])
  expect desk.shows("{name} is consecutive to which count?")
}

test "a whole name picks that count, and not a longer one that begins the same" {
  desk = desk_after(["aCount 10\t1\raCount 1\t1\raCount 11\t1\r", "scount 1\r"])
  expect desk.shows("Count 1 is consecutive to which")
}

test "a number picks the count that has it, ahead of one whose number only contains it" {
  counts = "aCount 10 Theft\t1\raCount 1: Armed robbery\t1\raCount 21 Arson\t1\r"
  desk = desk_after([counts, each("s1\r", "scount 1\r", "sc1\r")])
  expect desk.shows("Count 1: Armed robbery is consecutive to which")
}

test "counts whose names differ only at the end can be told apart in the picker" {
  offense = "Aggravated assault with a deadly weapon on a peace officer"
  desk = desk_after(["a{offense} (Smith)\t10\ra{offense} (Jones)\t3\r", "sagg"])
  dialog = desk.screen.cut_text("Find").1 else ""
  matches = dialog.cut_text("Enter picks").0
  expect matches.contains("(Smith)") and matches.contains("(Jones)")
}

test "Enter picks nothing when no count matches" {
  desk = desk_after([each("", unnumbered_counts), "szzz\r"])
  expect desk.shows("No count matches.") and desk.shows("Which count is consecutive")
}

const names: List<Text> = ["Count 1 Robbery", "Count 2 Assault", "Count 3 Firearm"]

table Press | keys: Str {
  enter     | "\r"
  down      | down
  up        | up
  tab       | "\t"
  right     | right
  backspace | backspace
  clear     | clear_field
  space     | " "
  no_break  | "\u{a0}"
  invisible | "\u{200b}"
  letter    | "r"
  digit     | "2"
}

// What the clerk has done since the picker asked for a count.
type Choice { search: List<Press> = [], has_pressed_down: Bool = false }

fn Choice.follow(edit self, press: Press) {
  var search = copy @search
  match press {
    :enter | :up | :tab | :right => {}
    :down => @has_pressed_down = true
    :backspace => _ = search.pop()
    :clear => search.clear()
    :space | :no_break | :invisible | :letter | :digit => search.push(press)
  }

  if search != @search { self = Choice { search } }
}

fn Choice.is_made(self) -> Bool {
  @has_pressed_down or @search.any(press => press is :letter | :digit)
}

test "a link joins only counts that were searched for or selected" (presses: List<Press>) {
  (key, phrase) = each(("c", "concurrent with"), ("s", "consecutive to"))
  var desk = Desk {}, choice = Choice {}, picked = List<Text>()
  desk.press(robbery_counts + key)
  for press in presses {
    selected = names.first_where(name => desk.selection.contains(name))
    expect (selected is not none)
      == (choice.is_made() and not desk.screen.contains("No count match"))
    expect desk.screen.contains(prompt) == not choice.is_made()

    desk.press(press.keys)
    choice.follow(press)
    if press is :enter and selected is some(name) and not picked.has(name) {
      picked.push(name)
      choice = Choice {}
    }

    links =
      desk.app.judgment.link_list().map(link => wording.link_sentence(desk.app.judgment, link))
    if picked is [first, second] {
      expect links == ["{first} is {phrase} {second}"]
      return
    }

    expect links.is_empty()
    expect desk.screen.contains(
      if picked is [first] { "{first} is {phrase} which count?" } else { "Which count is {phrase}" }
    )
  }
}
