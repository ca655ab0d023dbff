// A Session runs the view with no terminal.

test "the screen states the lengths of a year and a month" {
  var app = App {}, session = ui.Session.new((80, 24))
  frame = session.render((edit provider) => with ui.View = edit provider { show(edit app) })
  expect frame.text().contains("A year is 365 days and a month is 30 days.")
}
