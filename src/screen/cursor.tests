// Moves about the form for a count, typing and deleting, and follows where the cursor should be.
import extra/term_ui as ui
import ../app { App }
import ../term_fields { TermFields }
import ../view

// In the order that Tab goes through them.
type Field =
  | name
  | years
  | months
  | days
  | not_imposed
  | years_to_serve
  | months_to_serve
  | days_to_serve

table Move  | keys: Str | step: Int {
  tab       | "\t"      | 1
  shift_tab | "\x1b[Z"  | -1
  down      | "\x1b[B"  | 1
  up        | "\x1b[A"  | -1
}

table Press | keys: Str {
  clear     | "\x15"
  digit     | "4"
  backspace | "\x7f"
  space     | " "
}

// What the clerk has typed in each field, and which they last moved to.
type Sheet { texts: List<Text>, is_not_imposed: Bool = false, cursor: Field = :name }

fn is_to_serve(field: Field) -> Bool { Int(field) > Int(Field.not_imposed) }

fn Sheet.can_enter(self, field: Field) -> Bool {
  if field is :name | :not_imposed { return true }
  if @is_not_imposed { return false }
  not is_to_serve(field) or is_to_serve(@cursor) or @texts[1..].any(text => not text.is_blank())
}

fn Sheet.move(edit self, step: Int) {
  var next = @cursor
  loop {
    next = Field.all[(Int(next) + step).floor_mod(Field.all.size)]
    if @can_enter(next) { break }
  }

  @cursor = next
}

fn Sheet.follow(edit self, press: Press) {
  if @cursor is :not_imposed {
    if press is :space { @is_not_imposed = not @is_not_imposed }
    return
  }

  edit text = @texts[Int(@cursor)]
  match press {
    :digit | :space => text += press.keys
    :backspace => _ = text.pop()
    :clear => text.clear()
  }
}

// A step presses the same key in several fields, since single keys would seldom clear them all.
data Step { move: Move, press: Press, times: u8 }

test "what's typed goes into the field that the clerk last moved to" (steps: [Step; 6]) {
  var app = App {}, session = ui.Session.new(each((80, 24), (30, 6)))
  var sheet = Sheet { texts: ["A", "2", "", "", "", "1", "", ""] }
  session.send_keys("aA\t2\t\t\t\t1\re")
  for step in steps {
    for _ in 0..=step.times % 8 {
      session.send_keys(step.move.keys + step.press.keys)
      sheet.move(step.move.step)
      sheet.follow(step.press)
    }

    _ = session.render((edit provider) => with ui.View = edit provider { view.show(edit app) })
    some(:count_form(form)) = app.dialog else panic("the form was closed")
    expect form.is_not_imposed == sheet.is_not_imposed
    expect sheet.texts == [form.name] + texts_of(form.term) + [""] + texts_of(form.to_serve)
  }
}

fn texts_of(typed: TermFields) -> List<Text> { [typed.years, typed.months, typed.days] }
