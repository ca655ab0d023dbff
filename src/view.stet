// The main screen, and what each key does there.
import extra/term_ui as ui
import extra/tui { Style }
import ./adjustments
import ./app { App }
import ./diagram { Line, LineKind }
import ./dialogs
import ./term
import ./timeline { Timeline }
import ./wording

// The columns that the longest term takes in the list. With a part to serve it can take more, and
// then wraps so as not to push its name out of sight.
const widest_term = 35

// This runs again after every key, so the state may only change inside a handler.
pub fn show(edit app: App) {
  times = Timeline.of(app.judgment)
  ui.row(height: :fill, () => {
    count_panel(edit app)
    link_panel(edit app)
  })

  chain_panel(diagram.lines(app.judgment, times))
  ui.text(diagram.headline(times), style: line_style(:controlling_heading))
  for line in adjustments.lines(app.judgment, times) { ui.text(line) }
  ui.label(term.describe_lengths(), style: ui.theme().muted)
  if ui.is_pressed(:char('a'), help: "add") { app.start_adding() }
  if ui.is_pressed(:char('c'), help: "concurrent") { app.start_linking(:concurrent) }
  if ui.is_pressed(:char('s'), help: "consecutive") { app.start_linking(:consecutive) }
  if ui.is_pressed(:char('t'), help: "credit") { app.start_crediting() }
  if ui.is_pressed(:char('p'), help: "print") { app.open_question(:print) }
  if ui.is_pressed(:char('q'), help: "quit") { app.quit() }
  if ui.is_pressed(:char('c'), mods: :ctrl) { app.interrupt() }
  if app.dialog is none { ui.key_help() } else { ui.label("") }
  dialogs.show(edit app)
  if app.outcome is not none { ui.quit() }
}

fn count_panel(edit app: App) {
  ui.panel("Counts", width: :fill, () => {
    order = app.judgment.order
    if order.is_empty() { ui.text("No counts yet. Press a to add one.") }

    // The list is drawn even when it's empty, so that it starts with the focus and keeps it.
    app.count_row = ui.list("counts", order.size, app.count_row, row => {
      count = app.judgment.count(order[row])
      ui.row(gap: 1, () => {
        ui.text(count.name, width: :fill)
        ui.text(count.sentence.abbreviate(), align: :right, width: :at_most(widest_term))
      })
    })

    id = app.selected_count() else return
    if ui.is_pressed(:char('e'), help: "edit") { app.start_amending(id) }
    if ui.is_pressed(:char('r'), help: "remove") { app.start_removing_count() }
    if ui.is_pressed(:char('g'), help: "group") { app.start_grouping() }
  })
}

fn link_panel(edit app: App) {
  ui.panel("Links", width: :fill, () => {
    links = app.judgment.link_list()
    if links.is_empty() { return ui.text("No links yet. Press c or s.") }

    app.link_row = ui.list("links", links.size, app.link_row, row => {
      ui.row(gap: 1, () => {
        ui.label("•")
        ui.text(wording.link_sentence(app.judgment, links[row]), width: :fill)
      })
    })

    if ui.is_pressed(:char('r'), help: "remove") { app.start_removing_link() }
  })
}

fn chain_panel(lines: [Line]) {
  ui.panel("Chains", height: :fill, () => ui.scroll_list("chains", lines.size, index => {
    line = lines[index]
    ui.row(gap: 1, () => {
      ui.text(line.text, style: line_style(line.kind), width: :fill)
      ui.label(line.term, style: line_style(line.kind))
    })
  }))
}

table line_style(kind: LineKind) -> Style {
  :controlling_heading => Style { color: :green, bold: true }
  :heading             => Style { bold: true }
  :counted             => Style {}
  :uncounted           => Style { dim: true }
}
