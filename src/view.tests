// A Session runs the view with no terminal.

const up = "\x1b[A"
const escape = "\x1b"
const clear_field = "\x15"

const three_counts = "aRobbery\t5\raAssault\t2\t6\raFirearm\t3\r"

// Returns the text on the screen after each group of keys has been typed in turn.
fn screen_after(groups: [Str]) -> Text {
  var app = App {}, session = ui.Session.new((80, 24)), screen = ""
  for keys in groups {
    session.send_keys(keys)
    screen =
      session.render((edit provider) => with ui.View = edit provider { show(edit app) }).text()
  }

  screen
}

// True if some line has these words one after another, however they're spaced.
fn shows(screen: Str, words: Str) -> Bool {
  screen.replace("│", " │ ").lines().any(line => line.words().list().join(" ").contains(words))
}

test "the screen states the lengths of a year and a month" {
  expect shows(screen_after([""]), "A year is 365 days and a month is 30 days.")
}

test "counts are entered with a term, or as not imposed" {
  screen = screen_after([three_counts, "aTrespass\t\t\t\t \r"])
  expect shows(screen, "Robbery 5 years") and shows(screen, "Assault 2 years, 6 months")
  expect shows(screen, "Trespass not imposed")
}

test "a count that's refused stays in the form, to be corrected" {
  expect shows(screen_after(["aTheft\tx\r"]), "Years must be a whole number")
  expect shows(screen_after(["aTheft\tx\r", clear_field, "4\r"]), "Theft 4 years")
}

test "e edits the selected count, and Esc leaves it as it was" {
  expect shows(
    screen_after([three_counts, up, "e\t\t\t15\r"]),
    "Assault 2 years, 6 months, 15 days",
  )
  expect shows(screen_after([three_counts, "e II", escape]), "Firearm 3 years")
}

test "r removes the selected count, but only after y" {
  expect not shows(screen_after([three_counts, "ry"]), "Firearm")
  expect shows(screen_after([three_counts, "r", escape, "y"]), "Firearm")
  expect shows(screen_after([three_counts, "ryryry"]), "No counts yet")
}
