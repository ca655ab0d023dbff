// The questions that y answers. They differ only in their words.
import extra/term_ui as ui
import extra/tui { Event }
import ./app { Action, Question }
import ./dialog_box { Answer }
import ./grouping { Grouping }
import ./judgment { CountId, Judgment }
import ./summary
import ./wording

const left_out_rows = 8

data Layout {
  title: Str = "Are you sure?",
  // How y is offered, or none if there's nothing for it to do.
  y_hint: Str?,
  // True for the summary, which fills the screen and scrolls.
  is_preview: Bool = false,
}

pub fn show(edit question: Question, case: Judgment) -> Answer {
  ui.intercept_keys(event => {
    if not is_stray(event) { return false }
    question.has_stray_character = true
    true
  })

  layout = layout_for(question.action)
  var hints = List<Str>()
  if layout.is_preview { hints.push("Up and Down scroll") }
  if layout.y_hint is some(hint) and not question.has_stray_character { hints.push(hint) }
  dialog_box.show(layout.title, hints, fills_screen: layout.is_preview, () => {
    show_words(question.action, case)
    if question.has_stray_character { ui.text("Press Esc to go back.", style: ui.theme().error) }
    layout.y_hint is not none and ui.is_pressed(:char('y'))
  })
}

// True for any character but y. A key that comes right after Esc arrives with Alt, so that counts
// even for y or Ctrl-C.
fn is_stray(event: Event) -> Bool {
  match event {
    :key(:char('y'), :plain) => false
    :key(:char(_), mods) => mods.has_alt or not mods.has_ctrl
    :paste(_) => true
    else => false
  }
}

fn layout_for(action: Action) -> Layout {
  match action {
    :group(asked) if asked.made.is_empty() => Layout { title: "Nothing to group", y_hint: none }
    :group(_) => Layout { y_hint: "y links them" }
    :remove_count(_) | :remove_link(_) => Layout { y_hint: "y removes it" }
    :print => Layout {
      title: "Print this summary?",
      y_hint: "y prints and quits",
      is_preview: true,
    }
    :discard => Layout { y_hint: "y quits" }
  }
}

fn show_words(action: Action, case: Judgment) {
  match action {
    :group(asked) => group_question(asked, case)
    :remove_count(id) => ui.text(removal_question(case, id))
    :remove_link(link) => ui.text("Remove this link? {wording.link_sentence(case, link)}.")
    :print => summary_preview(case)
    :discard => ui.text("Quit without printing the summary? The counts and links will be lost.")
  }
}

fn group_question(asked: Grouping, case: Judgment) {
  name = case.count(asked.target).name
  if asked.made.is_empty() {
    ui.text("There's no link to make to {name}.")
  } else {
    ui.text("Make the other counts concurrent with {name}?")
    ui.text("This makes {asked.made.size.with_noun("link")}.")
  }

  left_out_list(asked, case)
}

fn left_out_list(asked: Grouping, case: Judgment) {
  if case.count(asked.target).sentence is :not_imposed {
    return ui.text("It has no imposed sentence.", style: ui.theme().error)
  }

  if asked.left_out.is_empty() { return }
  ui.text("{asked.left_out.size.with_noun("count")} can't be linked:", style: ui.theme().error)
  ui.scroll_list("left out", asked.left_out.size, height: :at_most(left_out_rows), index => {
    (id, obstacle) = asked.left_out[index]
    ui.row(gap: 1, () => {
      ui.text(case.count(id).name, width: :fill)
      ui.label("✗ {wording.left_out_reason(obstacle)}", style: ui.theme().error)
    })
  })
}

fn removal_question(case: Judgment, id: CountId) -> Text {
  name = case.count(id).name
  links = case.links.neighbors(id).size
  if links == 0 { "Remove {name}?" } else { "Remove {name} and its {links.with_noun("link")}?" }
}

fn summary_preview(case: Judgment) {
  lines = summary.of(case).lines().map(line => "{line}")
  ui.scroll_list("summary", lines.size, index => ui.text(lines[index]))
}
