// The box that every dialog is drawn in, and the keys that close it.
import extra/term_ui as ui

pub type Answer = undecided | confirmed | canceled | interrupted

// Draws a dialog that Esc cancels. `content` returns true when the clerk confirms it.
// The keys are spelled out in `hints`, since `key_help` leaves out those that an input takes.
pub fn show(title: Str, hints: [Str], fills_screen: Bool = false, content: fn() -> Bool) -> Answer {
  width: ui.Length = if fills_screen { :percent(100) } else { :fixed(72) }
  height: ui.Length = if fills_screen { :percent(100) } else { :fit }
  var answer = Answer.undecided
  ui.dialog(title, title, width: width, height: height, () => {
    if content() { answer = :confirmed }
    if ui.is_pressed(:escape) { answer = :canceled }

    // An open dialog hides the main screen's Ctrl-C, and one that isn't handled ends the program.
    if ui.is_pressed(:char('c'), mods: :ctrl) { answer = :interrupted }
    ui.separator()
    ui.label((hints + ["Esc cancels"]).join("   "), style: ui.theme().muted)
  })

  answer
}
