// Types into the program's view with no terminal, and reads back what it shows.
import extra/term_ui as ui
import extra/tui { Event }
import ../app { App }
import ../summary
import ../view
import ./spacing { squeezed }

pub data Desk {
  app: App = App {},
  session: ui.Session = ui.Session.new((80, 24)),
  // Every key that `press` has been given.
  typed: Text = "",
  screen: Text = "",
  // The highlighted text, with one space between its words.
  selection: Text = "",
}

pub fn Desk.sized(columns: Int, rows: Int) -> Desk {
  Desk { session: ui.Session.new((columns, rows)) }
}

// Returns a new desk of 24 rows and 80 columns, after each group of keys has been pressed in turn.
pub fn desk_after(groups: [Str]) -> Desk {
  var desk = Desk {}
  for keys in groups { desk.press(keys) }
  desk
}

// The keys arrive together, and the screen is drawn after the last.
pub fn Desk.press(edit self, keys: Str) {
  @typed += keys
  @session.send_keys(keys)
  frame = @session.render((edit provider) => with ui.View = edit provider { view.show(edit @app) })
  (@screen, @selection) = (frame.text(), squeezed(ui.highlighted_text(frame)))
}

// The event arrives together with any `keys` that follow it.
pub fn Desk.send(edit self, event: Event, keys: Str = "") {
  @session.send_event(event)
  @press(keys)
}

// True if some row has these words one after another, however they're spaced.
pub fn Desk.shows(self, words: Str) -> Bool {
  @screen.replace("│", " │ ").lines().any(row => squeezed(row).contains(words))
}

pub fn Desk.has_dialog(self) -> Bool { @screen.contains("Esc cancels") }

// Returns the last row of the open dialog, which offers its keys. Any spaces that begin it are
// kept.
pub fn Desk.hints(self) -> Text {
  row = @screen.split_text("│").first_where(it => it.contains("Esc cancels"))
  (row else panic("no dialog is open")).trim_prefix(" ").trim_end()
}

// Returns the summary that would be printed now.
pub fn Desk.printed(self) -> Text { summary.of(@app.judgment) }
