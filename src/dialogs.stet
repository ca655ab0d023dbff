// The dialogs that open over the main screen, and their keys.
import extra/term_ui as ui
import ./app { App }
import ./count_form { CountForm }

const dialog_width: ui.Length = :fixed(72)

type Answer = undecided | confirmed | canceled

pub fn show(edit app: App) {
  edit dialog = app.dialog else return
  answer = match edit dialog {
    :count_form(form) => count_dialog(edit form)
    :remove_count(id) => ask("removes it", "Remove \"{app.judgment.count(id).name}\"?")
  }

  match answer {
    :undecided => {}
    :confirmed => app.confirm()
    :canceled => app.dialog = none
  }
}

// Draws a dialog that Esc cancels. `content` returns true when the clerk confirms it.
// The keys are spelled out in `hint`, since `key_help` leaves out those that an input takes.
fn dialog_box(title: Str, hint: Str, content: fn() -> Bool) -> Answer {
  var answer = Answer.undecided
  ui.dialog(title, title, width: dialog_width, () => {
    if content() { answer = :confirmed }
    if ui.is_pressed(:escape) { answer = :canceled }
    ui.separator()
    ui.label("{hint}   Esc cancels", style: ui.theme().muted)
  })

  answer
}

fn ask(action: Str, question: Str) -> Answer {
  dialog_box("Are you sure?", "y {action}", () => {
    ui.text(question)
    ui.is_pressed(:char('y'))
  })
}

fn count_dialog(edit form: CountForm) -> Answer {
  title = if form.amending is none { "Add a count" } else { "Edit the count" }
  dialog_box(title, "Tab goes to the next field   Enter saves", () => {
    var is_submitted = field("Name", edit form.name, placeholder: "such as Count 1 Robbery")
    if not form.is_not_imposed {
      if field("Years", edit form.years) { is_submitted = true }
      if field("Months", edit form.months) { is_submitted = true }
      if field("Days", edit form.days) { is_submitted = true }
    }

    ui.checkbox("not imposed", "Not imposed (Space marks it)", edit form.is_not_imposed)
    if form.problem is some(problem) { ui.text(problem, style: ui.theme().error) }
    ui.is_pressed(:enter) or is_submitted
  })
}

// Returns true at Enter.
fn field(title: Str, edit value: Text, placeholder: Str = "") -> Bool {
  var is_submitted = false
  ui.row(() => {
    ui.label(title, width: :fixed(8))
    is_submitted = ui.text_input(title, edit value, placeholder: placeholder)
  })

  is_submitted
}
