// Tries keys that a clerk could press by mistake, and expects none of them to do harm.
import extra/term_ui as ui
import ./app { App }
import ./view
import ./wording

const names: List<Text> = ["Count 1 Robbery", "Count 2 Assault", "Count 3 Firearm"]
const three_counts = "aCount 1 Robbery\t5\raCount 2 Assault\t2\raCount 3 Firearm\t10\r"

type Desk {
  app: App = App {},
  session: ui.Session = ui.Session.new((80, 24)),
  screen: Text = "",
  selection: Text = "",
}

fn Desk.press(edit self, keys: Str) {
  @session.send_keys(keys)
  frame = @session.render((edit provider) => with ui.View = edit provider { view.show(edit @app) })
  (@screen, @selection) = (frame.text(), ui.highlighted_text(frame))
}

table Press | keys: Str {
  enter     | "\r"
  down      | "\x1b[B"
  up        | "\x1b[A"
  tab       | "\t"
  right     | "\x1b[C"
  backspace | "\x7f"
  clear     | "\x15"
  space     | " "
  no_break  | "\u{a0}"
  invisible | "\u{200b}"
  letter    | "r"
  digit     | "2"
}

// What the clerk has done since the picker asked for a count.
type Choice { search: List<Press> = [], has_pressed_down: Bool = false }

fn Choice.follow(edit self, press: Press) {
  var search = copy @search
  match press {
    :enter | :up | :tab | :right => {}
    :down => @has_pressed_down = true
    :backspace => _ = search.pop()
    :clear => search.clear()
    :space | :no_break | :invisible | :letter | :digit => search.push(press)
  }

  if search != @search { self = Choice { search } }
}

fn Choice.is_made(self) -> Bool {
  @has_pressed_down or @search.any(press => press is :letter | :digit)
}

test "a link joins only counts that were searched for or selected" (presses: List<Press>) {
  (key, phrase) = each(("c", "concurrent with"), ("s", "consecutive to"))
  var desk = Desk {}, choice = Choice {}, picked = List<Text>()
  desk.press(three_counts + key)
  for press in presses {
    selected = names.first_where(name => desk.selection.contains(name))
    expect (selected is not none)
      == (choice.is_made() and not desk.screen.contains("No count match"))
    expect desk.screen.contains("Type part of a name, or press Down.") == not choice.is_made()

    desk.press(press.keys)
    choice.follow(press)
    if press is :enter and selected is some(name) and not picked.has(name) {
      picked.push(name)
      choice = Choice {}
    }

    links =
      desk.app.judgment.link_list().map(link => wording.link_sentence(desk.app.judgment, link))
    if picked is [first, second] {
      expect links == ["{first} is {phrase} {second}"]
      return
    }

    expect links.is_empty()
    expect desk.screen.contains(
      if picked is [first] { "{first} is {phrase} which count?" } else { "Which count is {phrase}" }
    )
  }
}
