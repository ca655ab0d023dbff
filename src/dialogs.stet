// The dialogs that open over the main screen, and their keys.
import extra/term_ui as ui
import extra/tui { Event }
import ./app { App, Question }
import ./count_form { CountForm }
import ./credit_form { CreditForm }
import ./grouping { Grouping }
import ./judgment { CountId, Judgment }
import ./picker { Picker }
import ./summary
import ./term_fields { TermFields }
import ./wording

const match_rows = 8
const left_out_rows = 8
const quit_warning = "Quit without printing the summary? The counts and links will be lost."

type Answer = undecided | confirmed | canceled | interrupted

pub fn show(edit app: App) {
  edit dialog = app.dialog else return
  answer = match edit dialog {
    :count_form(form) => count_dialog(edit form)
    :credit_form(form) => credit_dialog(edit form)
    :picker(picker) => picker_dialog(edit picker, app.judgment)
    :question(question) => question_dialog(edit question, app.judgment)
  }

  match answer {
    :undecided => {}
    :confirmed => app.confirm()
    :canceled => app.dialog = none
    :interrupted => app.interrupt()
  }
}

// Draws a dialog that Esc cancels. `content` returns true when the clerk confirms it.
// The keys are spelled out in `hint`, since `key_help` leaves out those that an input takes.
fn dialog_box(
  title: Str,
  hint: Str,
  width: ui.Length = :fixed(72),
  height: ui.Length = :fit,
  content: fn() -> Bool,
) -> Answer {
  var answer = Answer.undecided
  ui.dialog(title, title, width: width, height: height, () => {
    if content() { answer = :confirmed }
    if ui.is_pressed(:escape) { answer = :canceled }

    // An open dialog hides the main screen's Ctrl-C, and one that isn't handled ends the program.
    if ui.is_pressed(:char('c'), mods: :ctrl) { answer = :interrupted }
    ui.separator()
    ui.label("{hint.trim_end()}   Esc cancels".trim_start(), style: ui.theme().muted)
  })

  answer
}

fn question_dialog(edit question: Question, case: Judgment) -> Answer {
  ui.intercept_keys(event => {
    if not is_stray(event) { return false }
    question.is_spoiled = true
    true
  })

  match question.action {
    :group(asked) => group_dialog(question, asked, case)
    :remove_count(id) => ask(question, "removes it", removal_question(case, id))
    :remove_link(link) => {
      ask(question, "removes it", "Remove this link? {wording.link_sentence(case, link)}.")
    }
    :print => print_dialog(question, case)
    :discard => ask(question, "quits", quit_warning)
  }
}

// True for any character but y. A key that comes right after Esc arrives with Alt, so that counts
// even for y or Ctrl-C.
fn is_stray(event: Event) -> Bool {
  match event {
    :key(:char('y'), :plain) => false
    :key(:char(_), mods) => mods.has_alt or not mods.has_ctrl
    :paste(_) => true
    else => false
  }
}

fn y_hint(question: Question, effect: Str) -> Text {
  if question.is_spoiled { "" } else { "y {effect}" }
}

fn go_back_notice(question: Question) {
  if question.is_spoiled { ui.text("Press Esc to go back.", style: ui.theme().error) }
}

fn ask(question: Question, effect: Str, words: Str) -> Answer {
  dialog_box("Are you sure?", y_hint(question, effect), () => {
    ui.text(words)
    go_back_notice(question)
    ui.is_pressed(:char('y'))
  })
}

fn removal_question(case: Judgment, id: CountId) -> Text {
  name = case.count(id).name
  links = case.links.neighbors(id).size
  if links == 0 { "Remove {name}?" } else { "Remove {name} and its {links.with_noun("link")}?" }
}

fn count_dialog(edit form: CountForm) -> Answer {
  title = if form.amending is none { "Add a count" } else { "Edit the count" }
  dialog_box(title, "Tab goes to the next field   Enter saves", () => {
    var is_submitted = field("Name", edit form.name, placeholder: "such as Count 1 Robbery")
    if not form.is_not_imposed and term_inputs(edit form.term, years_hint: "a number, or life") {
      is_submitted = true
    }

    ui.checkbox("not imposed", "Not imposed (Space marks it)", edit form.is_not_imposed)
    if not form.is_not_imposed and part_to_serve_inputs(edit form) { is_submitted = true }
    if form.problem is some(problem) { ui.text(problem, style: ui.theme().error) }
    ui.is_pressed(:enter) or is_submitted
  })
}

// Returns true at Enter. Until there's a term the fields are only drawn, so that Tab and Shift-Tab
// go straight between "Not imposed" and the name for a clerk who's marking or unmarking it.
fn part_to_serve_inputs(edit form: CountForm) -> Bool {
  ui.label("Part to serve, if the rest is suspended")

  // Fields that were dimmed under the cursor would send it to another.
  has_cursor = ["Years", "Months", "Days"].any(title => ui.has_focus("{title} to serve"))
  if form.term.is_blank() and form.to_serve.is_blank() and not has_cursor {
    ui.text("Years\nMonths\nDays", style: ui.theme().muted)
    return false
  }

  term_inputs(edit form.to_serve, suffix: " to serve")
}

// Returns true at Enter.
fn term_inputs(edit typed: TermFields, suffix: Str = "", years_hint: Str = "") -> Bool {
  var is_submitted = field("Years", edit typed.years, suffix, placeholder: years_hint)
  if field("Months", edit typed.months, suffix) { is_submitted = true }
  if field("Days", edit typed.days, suffix) { is_submitted = true }
  is_submitted
}

fn credit_dialog(edit form: CreditForm) -> Answer {
  dialog_box("Credit for time served", "Enter saves", () => {
    ui.text("This is for the whole judgment. Blank or 0 means none.")
    is_submitted = field("Days", edit form.days)
    if form.problem is some(problem) { ui.text(problem, style: ui.theme().error) }
    is_submitted
  })
}

fn picker_dialog(edit picker: Picker, case: Judgment) -> Answer {
  dialog_box("Make a {picker.relation.name} link", "Up and Down select   Enter picks", () => {
    ui.text(
      if picker.first is some(id) {
        "{case.count(id).name} is {picker.relation.phrase} which count?"
      } else {
        "Which count is {picker.relation.phrase} another?"
      }
    )

    var typed = copy picker.typed
    is_picked = field("Find", edit typed, placeholder: "type parts of its name")
    picker.search(typed)
    match_list(edit picker, case)
    if picker.refused is some(refusal) {
      reason = wording.full_reason(case, picker.relation, refusal)
      ui.text("Refused. {reason}", style: ui.theme().error)
    } else {
      // The row is kept when it's empty, so that the list doesn't move under the mouse.
      ui.label(
        if picker.selected_row() is none { "Type part of a name, or press Down." } else { "" }
      )
    }

    is_picked
  })
}

fn match_list(edit picker: Picker, case: Judgment) {
  matches = picker.matches(case)

  // A refusal can be long, so it gets the rows that the matches don't need.
  height: ui.Length = if picker.refused is none { :fixed(match_rows) } else { :at_most(match_rows) }
  if matches.is_empty() {
    return ui.column(height: height, () => ui.label("No count matches."))
  }

  // A list keeps its scroll position under its name, so each pick and search starts at the top.
  name = "{if picker.first is none { "first" } else { "second" }} matches for {picker.typed}"
  if picker.selected_row() is some(selected) {
    row = ui.list(name, matches.size, selected, takes_focus: false, height: height, index => {
      match_row(picker, case, matches[index])
    })

    return picker.select(row)
  }

  // A `list` always highlights a row, so until one is selected the counts go in one that doesn't.
  ui.scroll_list(name, matches.size, takes_focus: false, height: height, index => {
    match_row(picker, case, matches[index])
    if ui.is_clicked() { picker.select(index) }
  })

  if ui.is_pressed(:down) { picker.select(0) }
}

fn match_row(picker: Picker, case: Judgment, id: CountId) {
  count = case.count(id)
  ui.row(gap: 1, () => {
    ui.text(count.name, width: :fill)
    if picker.flag(case, id) is some(refusal) {
      ui.label("✗ {wording.short_reason(refusal)}", style: ui.theme().error)
    } else {
      ui.label(count.sentence.describe())
    }
  })
}

fn group_dialog(question: Question, asked: Grouping, case: Judgment) -> Answer {
  name = case.count(asked.target).name
  if asked.made.is_empty() {
    return dialog_box("Nothing to group", "", () => {
      ui.text("There's no link to make to {name}.")
      left_out_list(asked, case)
      go_back_notice(question)
      false
    })
  }

  dialog_box("Are you sure?", y_hint(question, "links them"), () => {
    ui.text("Make the other counts concurrent with {name}?")
    ui.text("This makes {asked.made.size.with_noun("link")}.")
    left_out_list(asked, case)
    go_back_notice(question)
    ui.is_pressed(:char('y'))
  })
}

fn left_out_list(asked: Grouping, case: Judgment) {
  if case.count(asked.target).sentence is :not_imposed {
    return ui.text("It has no imposed sentence.", style: ui.theme().error)
  }

  if asked.left_out.is_empty() { return }
  ui.text("{asked.left_out.size.with_noun("count")} can't be linked:", style: ui.theme().error)
  ui.scroll_list("left out", asked.left_out.size, height: :at_most(left_out_rows), index => {
    (id, obstacle) = asked.left_out[index]
    ui.row(gap: 1, () => {
      ui.text(case.count(id).name, width: :fill)
      ui.label("✗ {wording.left_out_reason(obstacle)}", style: ui.theme().error)
    })
  })
}

fn print_dialog(question: Question, case: Judgment) -> Answer {
  hint = "Up and Down scroll   {y_hint(question, "prints and quits")}"
  dialog_box("Print this summary?", hint, width: :percent(100), height: :percent(100), () => {
    lines = summary.of(case).lines().map(line => "{line}")
    ui.scroll_list("summary", lines.size, index => ui.text(lines[index]))
    go_back_notice(question)
    ui.is_pressed(:char('y'))
  })
}

// Returns true at Enter. The input's name is its title and then `suffix`, which isn't shown.
fn field(title: Str, edit value: Text, suffix: Str = "", placeholder: Str = "") -> Bool {
  var is_submitted = false
  ui.row(() => {
    ui.label(title, width: :fixed(8))
    is_submitted = ui.text_input("{title}{suffix}", edit value, placeholder: placeholder)
  })

  is_submitted
}
