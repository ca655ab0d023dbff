// Tries keys that a clerk could press by mistake, and expects none of them to do harm.
import extra/tui { Key, Mods }
import ../testing/desk { Desk }
import ../testing/keyboard { ctrl_c, escape }
import ../testing/typed_counts { robbery_counts }

const named_keys: List<Key> = [
  :enter,
  :tab,
  :backspace,
  :escape,
  :up,
  :down,
  :left,
  :right,
  :home,
  :end,
  :page_up,
  :page_down,
  :insert,
  :delete,
  :function(1),
  :function(4),
]

// These reach the main screen with each panel focused, and each stage of the dialogs for counts,
// links and credit, refusals included.
const openings: List<Text> = [
  "", "\t", "\t\t", "aTheft", "a\r", "e\t\t\t\t", "e\t\t\t\t\t99\r", "c", "s1", "s1\r", "s1\r2\r",
  "g", "gyg", "r", "\tr", "t", "tx\r",
]

fn desk_at(opening: Str) -> Desk {
  var desk = Desk {}
  desk.press(robbery_counts + "s2\r1\r" + opening)
  desk
}

test "once there's a count, no single key ends the program" {
  set_time_limit(120s)
  before = desk_at(each(openings))
  for key in named_keys + List.filled_by(95, n => Key.char(Char(u8(' ' + n)))) {
    for mods in Mods.all {
      var desk = copy before
      desk.send(:key(key, mods))
      expect not desk.session.has_quit()
    }
  }
}

test "Ctrl-C changes nothing but the open dialog, and a second one always gets out" {
  var desk = desk_at(each(openings + ["p"]))
  before = desk.printed()
  desk.press(ctrl_c)
  expect not desk.session.has_quit() and desk.printed() == before
  expect desk.screen.contains("Quit without printing") and desk.screen.count("Esc cancels") == 1
  desk.press(ctrl_c)
  expect desk.session.has_quit() and desk.app.outcome is some(:interrupt)
}

test "Ctrl-C and then Esc leave the screen and the focus as Esc alone would" {
  var desk = desk_at(each(openings + ["p", "\ta", "\ts1\r"])), other = copy desk
  desk.press(ctrl_c)
  desk.press(escape)
  other.press(escape)
  expect desk.screen == other.screen and desk.selection == other.selection
  expect desk.session.focused_name() == other.session.focused_name()
}
