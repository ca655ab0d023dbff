// Presses any key on any screen, and expects none to end the program by itself or to cause a panic.
import extra/tui { Key, Mods }
import ../testing/desk { Desk, desk_after }
import ../testing/keyboard { clear_field, ctrl_c, down, escape, up }
import ../testing/typed_counts { robbery_counts, unnumbered_counts }

const named_keys: List<Key> = [
  :enter,
  :tab,
  :backspace,
  :escape,
  :up,
  :down,
  :left,
  :right,
  :home,
  :end,
  :page_up,
  :page_down,
  :insert,
  :delete,
  :function(1),
  :function(4),
]

// These reach the main screen with each panel focused, and each stage of the dialogs for counts,
// links and credit, refusals included.
const openings: List<Text> = [
  "", "\t", "\t\t", "aTheft", "a\r", "e\t\t\t\t", "e\t\t\t\t\t99\r", "c", "s1", "s1\r", "s1\r2\r",
  "g", "gyg", "r", "\tr", "t", "tx\r",
]

fn desk_at(opening: Str) -> Desk { desk_after([robbery_counts + "s2\r1\r" + opening]) }

test "once there's a count, no single key ends the program" {
  set_time_limit(120s)
  before = desk_at(each(openings))
  for key in named_keys + List.filled_by(95, n => Key.char(Char(u8(' ' + n)))) {
    for mods in Mods.all {
      var desk = copy before
      desk.send(:key(key, mods))
      expect not desk.session.has_quit()
    }
  }
}

test "Ctrl-C changes nothing but the open dialog, and a second one always gets out" {
  var desk = desk_at(each(openings + ["p"]))
  before = desk.printed()
  desk.press(ctrl_c)
  expect not desk.session.has_quit() and desk.printed() == before
  expect desk.screen.contains("Quit without printing") and desk.screen.count("Esc cancels") == 1
  desk.press(ctrl_c)
  expect desk.session.has_quit() and desk.app.outcome is some(:interrupt)
}

test "Ctrl-C and then Esc leave the screen and the focus as Esc alone would" {
  var desk = desk_at(each(openings + ["p", "\ta", "\ts1\r"])), other = copy desk
  desk.press(ctrl_c)
  desk.press(escape)
  other.press(escape)
  expect desk.screen == other.screen and desk.selection == other.selection
  expect desk.session.focused_name() == other.session.focused_name()
}

// Whole actions are mixed with single keys, since random keys alone would rarely make a link.
const moves: List<Text> = [
  "aA\t1\r",
  "aB\t\t2\r",
  "aÇ 界\t\t\t3\r",
  "aD\t\t\t\t \r",
  "sa\rb\r",
  "sb\rc\r",
  "ca\rc\r",
  "aE\tlife\r",
  "aF\t9\t\t\t\t2\r",
  "t400\r",
  "ry",
  "gy",
  "g",
  "t",
  "a",
  "c",
  "s",
  "e",
  "r",
  "p",
  "q",
  "y",
  "1",
  " ",
  "\t",
  "\r",
  up,
  down,
  escape,
  clear_field,
  ctrl_c,
]

test "no keys cause a panic, on a screen of any size" (choices: List<u8>, columns: u8, rows: u8) {
  var desk = Desk.sized(columns % 100 + 1, rows % 30 + 1)
  desk.press(unnumbered_counts)
  for choice in choices.first_items(40) {
    desk.press(moves[choice % moves.size])
    if desk.session.has_quit() { return }
  }
}
