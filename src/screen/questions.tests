// Answers the questions of r, g, p, q and Ctrl-C, with and without stray characters. What g asks is
// tested in group_key.tests.
import ../testing/desk { Desk, desk_after }
import ../testing/keyboard {
  backspace, ctrl_c, ctrl_l, down, end, escape, home, page_down, page_up, spelled_escape, up,
  wheel_down, wheel_up,
}
import ../testing/typed_counts { linked_fraud_counts, unnumbered_counts }

const go_back = "Press Esc to go back."

test "r removes the selected count, but only after y" {
  expect not desk_after([unnumbered_counts, "ry"]).shows("Firearm")
  expect desk_after([unnumbered_counts, "r", escape, "y"]).shows("Firearm")
  expect desk_after([unnumbered_counts, "ryryry"]).shows("No counts yet")
}

test "q asks before the counts are lost" {
  expect desk_after([unnumbered_counts, "q"]).shows("Quit without printing the summary?")
  expect desk_after([unnumbered_counts, "q", escape, "e"]).shows("Edit the count")
}

test "a stray character takes y from a question's keys, until it's asked again" {
  var desk = desk_after(["aCount 1 Fraud\t5\raCount 2 Theft\t3\rs2\r1\r", "\tr"])
  expect desk.shows("Remove this link? Count 2 Theft is consecutive to Count 1 Fraud.")
  expect desk.hints() == "y removes it   Esc cancels"
  desk.press("Yy")
  expect desk.app.judgment.link_list().size == 1
  expect desk.shows(go_back) and desk.hints() == "Esc cancels"

  desk.press(escape)
  desk.press("r\r\t{backspace}y")
  expect desk.shows("No links yet") and desk.shows("Controlling term: 5 years (1,825 days)")
  desk.press("p")
  expect desk.hints() == "Up and Down scroll   y prints and quits   Esc cancels"
  desk.press("x")
  expect desk.hints() == "Up and Down scroll   Esc cancels"
}

test "with nothing to group, y isn't offered and isn't stray" {
  var desk = desk_after(["aCount 1 Fraud\t5\r", "g"])
  expect desk.shows("Nothing to group") and desk.hints() == "Esc cancels"
  before = copy desk.screen
  desk.press("y")
  expect desk.screen == before and not desk.shows(go_back)
  desk.press("x")
  expect desk.shows(go_back)
}

test "a count that's typed without a changes nothing, and leaves its question open" {
  (name, question) = each(
    ("Forgery", "Remove Count 3 Forgery and its 1 link?"),
    ("Burglary", "Remove Count 3 Forgery and its 1 link?"),
    ("Bribery", "Remove Count 3 Forgery and its 1 link?"),
    ("Aggravated battery", "There's no link to make to Count 3 Forgery."),
    ("perjury", "Print this summary?"),
    ("Liquor delivery", "Quit without printing the summary?"),
  )
  var desk = desk_after([linked_fraud_counts])
  before = desk.printed()
  desk.press("{name}\t2\r")
  expect desk.printed() == before and not desk.session.has_quit()
  expect desk.screen.contains(question) and desk.screen.contains(go_back)
  desk.press(escape)
  desk.press("py")
  expect desk.app.outcome is some(:print) and desk.printed() == before
}

test "a y that's meant for p removes nothing, if Esc and p arrive together" {
  var desk = desk_after([linked_fraud_counts + "r{escape}py"])
  expect desk.app.judgment.order.size == 3 and desk.screen.contains(go_back)
  desk.press(escape)
  desk.press("ry")
  expect desk.app.judgment.order.size == 2 and not desk.screen.contains("Forgery")
}

// The keys that ask each question, and how it offers y.
const questions: List<(Text, Text)> = [
  ("r", "y removes it"),
  ("\tr", "y removes it"),
  ("{home}g", "y links them"),
  ("p", "y prints and quits"),
  ("q", "y quits"),
  (ctrl_c, "y quits"),
]

// True if a question has been answered since `before`.
fn Desk.has_acted(self, before: Desk) -> Bool {
  @session.has_quit() or @printed() != before.printed()
}

// Each of these reaches a question without being a character.
const other_keys: List<Text> = [
  up,
  down,
  page_up,
  page_down,
  home,
  end,
  wheel_up,
  wheel_down,
  "\t",
  "\r",
  backspace,
  ctrl_l,
]

type Stroke = other_key(u8) | ascii(u8) | any(Char) | with_alt(Char) | paste
type Strokes = List<Stroke> where it.size <= 5

test "y answers a question just if no other character has been typed there" (strokes: Strokes) {
  for (keys, offer) in questions {
    var desk = Desk {}, is_stray = false
    desk.press(linked_fraud_counts + keys)
    before = copy desk
    for stroke in strokes {
      if stroke is not :other_key(_) { is_stray = true }
      then = if is_stray { "y" } else { "" }
      match stroke {
        :other_key(choice) => desk.press(other_keys[choice % other_keys.size] + then)
        :ascii(choice) => desk.press("{Char(' ' + choice % 95)}".replace("y", "Y") + then)
        :any(char) => desk.send(:key(:char(if char == 'y' { 'ÿ' } else { char }), :plain), then)
        :with_alt(char) => desk.send(:key(:char(char), :alt), then)
        :paste => desk.send(:paste("Forgery"), then)
      }

      expect not desk.has_acted(before)
      expect desk.screen.contains(go_back) == is_stray
      expect desk.screen.contains(offer) == not is_stray
    }

    // Asking again starts afresh. The focus is in the right panel already.
    if is_stray { desk.press(spelled_escape + keys.trim_prefix("\t")) }
    desk.press("y")
    expect desk.has_acted(before)
  }
}

test "after a stray character, Ctrl-C asks afresh or else quits" {
  (keys, offer) = each(questions)
  var desk = desk_after([linked_fraud_counts + keys + "x{ctrl_c}"])
  if offer == "y quits" {
    expect desk.app.outcome is some(:interrupt)
  } else {
    expect desk.screen.contains("y quits") and not desk.screen.contains(go_back)
    desk.press("y")
    expect desk.app.outcome is some(:discard)
  }
}
