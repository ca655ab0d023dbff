// The dialogs that open over the main screen, and their keys. The questions are in questions.stet.
import extra/term_ui as ui
import ./app { App }
import ./count_form { CountForm }
import ./credit_form { CreditForm }
import ./dialog_box { Answer }
import ./judgment { CountId, Judgment }
import ./picker { Picker }
import ./questions
import ./term_fields { TermFields }
import ./wording

const match_rows = 8

// The three fields of a term, which the part to serve has too.
table TermField | title: Str {
  years         | "Years"
  months        | "Months"
  days          | "Days"
}

pub fn show(edit app: App) {
  edit dialog = app.dialog else return
  answer = match edit dialog {
    :count_form(form) => count_dialog(edit form)
    :credit_form(form) => credit_dialog(edit form)
    :picker(picker) => picker_dialog(edit picker, app.judgment)
    :question(question) => questions.show(edit question, app.judgment)
  }

  match answer {
    :undecided => {}
    :confirmed => app.confirm()
    :canceled => app.dialog = none
    :interrupted => app.interrupt()
  }
}

fn count_dialog(edit form: CountForm) -> Answer {
  title = if form.amending is none { "Add a count" } else { "Edit the count" }
  dialog_box.show(title, ["Tab goes to the next field", "Enter saves"], () => {
    var is_submitted = field("Name", edit form.name, placeholder: "such as Count 1 Robbery")
    if not form.is_not_imposed and term_inputs(edit form.term, years_hint: "a number, or life") {
      is_submitted = true
    }

    ui.checkbox("not imposed", "Not imposed (Space marks it)", edit form.is_not_imposed)
    if not form.is_not_imposed and part_to_serve_inputs(edit form) { is_submitted = true }
    if form.problem is some(problem) { ui.text(problem, style: ui.theme().error) }
    ui.is_pressed(:enter) or is_submitted
  })
}

// Returns true at Enter. Until there's a term the fields are only drawn, so that Tab and Shift-Tab
// go straight between "Not imposed" and the name for a clerk who's marking or unmarking it.
fn part_to_serve_inputs(edit form: CountForm) -> Bool {
  ui.label("Part to serve, if the rest is suspended")

  suffix = " to serve"

  // Fields that were dimmed under the cursor would send it to another.
  has_cursor = TermField.all.any(it => ui.has_focus(input_name(it.title, suffix)))
  if form.term.is_blank() and form.to_serve.is_blank() and not has_cursor {
    ui.text(TermField.all.map(it => it.title).join("\n"), style: ui.theme().muted)
    return false
  }

  term_inputs(edit form.to_serve, suffix)
}

// Returns true at Enter.
fn term_inputs(edit typed: TermFields, suffix: Str = "", years_hint: Str = "") -> Bool {
  var is_submitted = field(TermField.years.title, edit typed.years, suffix, placeholder: years_hint)
  if field(TermField.months.title, edit typed.months, suffix) { is_submitted = true }
  if field(TermField.days.title, edit typed.days, suffix) { is_submitted = true }
  is_submitted
}

fn credit_dialog(edit form: CreditForm) -> Answer {
  dialog_box.show("Credit for time served", ["Enter saves"], () => {
    ui.text("This is for the whole judgment. Blank or 0 means none.")
    is_submitted = field("Days", edit form.days)
    if form.problem is some(problem) { ui.text(problem, style: ui.theme().error) }
    is_submitted
  })
}

fn picker_dialog(edit picker: Picker, case: Judgment) -> Answer {
  title = "Make a {picker.relation.name} link"
  dialog_box.show(title, ["Up and Down select", "Enter picks"], () => {
    ui.text(
      if picker.first is some(id) {
        "{case.count(id).name} is {picker.relation.phrase} which count?"
      } else {
        "Which count is {picker.relation.phrase} another?"
      }
    )

    var typed = copy picker.typed
    is_picked = field("Find", edit typed, placeholder: "type parts of its name")
    picker.search(typed)
    match_list(edit picker, case)
    if picker.refused is some(refusal) {
      reason = wording.full_reason(case, picker.relation, refusal)
      ui.text("Refused. {reason}", style: ui.theme().error)
    } else {
      // The row is kept when it's empty, so that the list doesn't move under the mouse.
      ui.label(
        if picker.selected_row() is none { "Type part of a name, or press Down." } else { "" }
      )
    }

    is_picked
  })
}

fn match_list(edit picker: Picker, case: Judgment) {
  matches = picker.matches(case)

  // A refusal can be long, so it gets the rows that the matches don't need.
  height: ui.Length = if picker.refused is none { :fixed(match_rows) } else { :at_most(match_rows) }
  if matches.is_empty() {
    return ui.column(height: height, () => ui.label("No count matches."))
  }

  // A list keeps its scroll position under its name, so each pick and search starts at the top.
  name = "{if picker.first is none { "first" } else { "second" }} matches for {picker.typed}"
  if picker.selected_row() is some(selected) {
    row = ui.list(name, matches.size, selected, takes_focus: false, height: height, index => {
      match_row(picker, case, matches[index])
    })

    return picker.select(row)
  }

  // A `list` always highlights a row, so until one is selected the counts go in one that doesn't.
  ui.scroll_list(name, matches.size, takes_focus: false, height: height, index => {
    match_row(picker, case, matches[index])
    if ui.is_clicked() { picker.select(index) }
  })

  if ui.is_pressed(:down) { picker.select(0) }
}

fn match_row(picker: Picker, case: Judgment, id: CountId) {
  count = case.count(id)
  ui.row(gap: 1, () => {
    ui.text(count.name, width: :fill)
    if picker.flag(case, id) is some(refusal) {
      ui.label("✗ {wording.short_reason(refusal)}", style: ui.theme().error)
    } else {
      ui.label(count.sentence.describe())
    }
  })
}

// Returns true at Enter.
fn field(title: Str, edit value: Text, suffix: Str = "", placeholder: Str = "") -> Bool {
  var is_submitted = false
  ui.row(() => {
    ui.label(title, width: :fixed(8))
    is_submitted = ui.text_input(input_name(title, suffix), edit value, placeholder: placeholder)
  })

  is_submitted
}

// The focus goes by this name. The suffix isn't shown, and tells apart two fields with one title.
fn input_name(title: Str, suffix: Str) -> Text { "{title}{suffix}" }
