// Tries keys that a clerk could press by mistake, and expects none of them to do harm.
import extra/tui { Key, Mods }
import ../testing/desk { Desk }
import ../testing/keyboard {
  backspace, ctrl_c, ctrl_l, down, end, escape, home, page_down, page_up, spelled_escape, up,
  wheel_down, wheel_up,
}
import ../testing/typed_counts { linked_fraud_counts, robbery_counts }

const named_keys: List<Key> = [
  :enter,
  :tab,
  :backspace,
  :escape,
  :up,
  :down,
  :left,
  :right,
  :home,
  :end,
  :page_up,
  :page_down,
  :insert,
  :delete,
  :function(1),
  :function(4),
]

// These reach the main screen with each panel focused, and each stage of the dialogs for counts,
// links and credit, refusals included.
const openings: List<Text> = [
  "", "\t", "\t\t", "aTheft", "a\r", "e\t\t\t\t", "e\t\t\t\t\t99\r", "c", "s1", "s1\r", "s1\r2\r",
  "g", "gyg", "r", "\tr", "t", "tx\r",
]

fn desk_at(opening: Str) -> Desk {
  var desk = Desk {}
  desk.press(robbery_counts + "s2\r1\r" + opening)
  desk
}

test "once there's a count, no single key ends the program" {
  set_time_limit(120s)
  before = desk_at(each(openings))
  for key in named_keys + List.filled_by(95, n => Key.char(Char(u8(' ' + n)))) {
    for mods in Mods.all {
      var desk = copy before
      desk.send(:key(key, mods))
      expect not desk.session.has_quit()
    }
  }
}

test "Ctrl-C changes nothing but the open dialog, and a second one always gets out" {
  var desk = desk_at(each(openings + ["p"]))
  before = desk.printed()
  desk.press(ctrl_c)
  expect not desk.session.has_quit() and desk.printed() == before
  expect desk.screen.contains("Quit without printing") and desk.screen.count("Esc cancels") == 1
  desk.press(ctrl_c)
  expect desk.session.has_quit() and desk.app.outcome is some(:interrupt)
}

test "Ctrl-C and then Esc leave the screen and the focus as Esc alone would" {
  var desk = desk_at(each(openings + ["p", "\ta", "\ts1\r"])), other = copy desk
  desk.press(ctrl_c)
  desk.press(escape)
  other.press(escape)
  expect desk.screen == other.screen and desk.selection == other.selection
  expect desk.session.focused_name() == other.session.focused_name()
}

const go_back = "Press Esc to go back."

test "a count that's typed without a changes nothing, and leaves its question open" {
  (name, question) = each(
    ("Forgery", "Remove Count 3 Forgery and its 1 link?"),
    ("Burglary", "Remove Count 3 Forgery and its 1 link?"),
    ("Bribery", "Remove Count 3 Forgery and its 1 link?"),
    ("Aggravated battery", "There's no link to make to Count 3 Forgery."),
    ("perjury", "Print this summary?"),
    ("Liquor delivery", "Quit without printing the summary?"),
  )
  var desk = Desk {}
  desk.press(linked_fraud_counts)
  before = desk.printed()
  desk.press("{name}\t2\r")
  expect desk.printed() == before and not desk.session.has_quit()
  expect desk.screen.contains(question) and desk.screen.contains(go_back)
  desk.press(escape)
  desk.press("py")
  expect desk.app.outcome is some(:print) and desk.printed() == before
}

test "a y that's meant for p removes nothing, if Esc and p arrive together" {
  var desk = Desk {}
  desk.press(linked_fraud_counts + "r{escape}py")
  expect desk.app.judgment.order.size == 3 and desk.screen.contains(go_back)
  desk.press(escape)
  desk.press("ry")
  expect desk.app.judgment.order.size == 2 and not desk.screen.contains("Forgery")
}

test "y prints after the summary has been scrolled" {
  var desk = Desk {}
  desk.press(linked_fraud_counts + "p{down}{up}y")
  expect desk.app.outcome is some(:print)
}

// The keys that ask each question, and how it offers y.
const questions: List<(Text, Text)> = [
  ("r", "y removes it"),
  ("\tr", "y removes it"),
  ("{home}g", "y links them"),
  ("p", "y prints and quits"),
  ("q", "y quits"),
  (ctrl_c, "y quits"),
]

// True if a question has been answered since `before`.
fn Desk.has_acted(self, before: Desk) -> Bool {
  @session.has_quit() or @printed() != before.printed()
}

// Each of these reaches a question without being a character.
const other_keys: List<Text> = [
  up,
  down,
  page_up,
  page_down,
  home,
  end,
  wheel_up,
  wheel_down,
  "\t",
  "\r",
  backspace,
  ctrl_l,
]

type Stroke = other_key(u8) | ascii(u8) | any(Char) | with_alt(Char) | paste
type Strokes = List<Stroke> where it.size <= 5

test "y answers a question just if no other character has been typed there" (strokes: Strokes) {
  for (keys, offer) in questions {
    var desk = Desk {}, is_stray = false
    desk.press(linked_fraud_counts + keys)
    before = copy desk
    for stroke in strokes {
      if stroke is not :other_key(_) { is_stray = true }
      then = if is_stray { "y" } else { "" }
      match stroke {
        :other_key(choice) => desk.press(other_keys[choice % other_keys.size] + then)
        :ascii(choice) => desk.press("{Char(' ' + choice % 95)}".replace("y", "Y") + then)
        :any(char) => desk.send(:key(:char(if char == 'y' { 'ÿ' } else { char }), :plain), then)
        :with_alt(char) => desk.send(:key(:char(char), :alt), then)
        :paste => desk.send(:paste("Forgery"), then)
      }

      expect not desk.has_acted(before)
      expect desk.screen.contains(go_back) == is_stray
      expect desk.screen.contains(offer) == not is_stray
    }

    // Asking again starts afresh. The focus is in the right panel already.
    if is_stray { desk.press(spelled_escape + keys.trim_prefix("\t")) }
    desk.press("y")
    expect desk.has_acted(before)
  }
}

test "after a stray character, Ctrl-C asks afresh or else quits" {
  (keys, offer) = each(questions)
  var desk = Desk {}
  desk.press(linked_fraud_counts + keys + "x{ctrl_c}")
  if offer == "y quits" {
    expect desk.app.outcome is some(:interrupt)
  } else {
    expect desk.screen.contains("y quits") and not desk.screen.contains(go_back)
    desk.press("y")
    expect desk.app.outcome is some(:discard)
  }
}
