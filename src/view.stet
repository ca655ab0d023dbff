// The main screen, and what each key does there.
import extra/term_ui as ui
import ./app { App }
import ./dialogs
import ./term
import ./wording

// This runs again after every key, so the state may only change inside a handler.
pub fn show(edit app: App) {
  count_panel(edit app)
  link_panel(edit app)
  ui.label(term.describe_lengths(), style: ui.theme().muted)
  if ui.is_pressed(:char('a'), help: "add") { app.start_adding() }
  if ui.is_pressed(:char('c'), help: "concurrent") { app.start_linking(:concurrent) }
  if ui.is_pressed(:char('s'), help: "consecutive") { app.start_linking(:consecutive) }
  if ui.is_pressed(:char('q'), help: "quit") { ui.quit() }
  if app.dialog is none { ui.key_help() } else { ui.label("") }
  dialogs.show(edit app)
}

fn count_panel(edit app: App) {
  ui.panel("Counts", width: :fill, height: :fill, () => {
    order = app.judgment.order
    if order.is_empty() { return ui.text("No counts yet. Press a to add one.") }

    app.count_row = ui.list("counts", order.size, app.count_row, row => {
      count = app.judgment.count(order[row])
      ui.row(gap: 1, () => {
        ui.label(count.name, width: :fill)
        ui.label(count.sentence.describe())
      })
    })

    id = app.selected_count() else return
    if ui.is_pressed(:char('e'), help: "edit") { app.start_amending(id) }
    if ui.is_pressed(:char('r'), help: "remove") { app.dialog = :remove_count(id) }
  })
}

fn link_panel(edit app: App) {
  ui.panel("Links", height: :percent(30), () => {
    links = app.judgment.link_list()
    if links.is_empty() { return ui.text("No links yet. Press c or s to make one.") }

    app.link_row = ui.list("links", links.size, app.link_row, row => {
      ui.text(wording.link_sentence(app.judgment, links[row]))
    })

    if ui.is_pressed(:char('r'), help: "remove") { app.dialog = :remove_link(links[app.link_row]) }
  })
}
