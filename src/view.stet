// What the screen shows, and what each key does.
import extra/term_ui as ui
import ./app { App }
import ./term

// This runs again after every key, so the state may only change inside a handler.
pub fn show(edit _app: App) {
  ui.panel("Counts", height: :fill, () => ui.text("No counts yet."))
  ui.label(term.describe_lengths(), style: ui.theme().muted)
  if ui.is_pressed(:char('q'), help: "quit") { ui.quit() }
  ui.key_help()
}
