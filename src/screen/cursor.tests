// Moves about the form for a count, typing and deleting, and follows where the cursor should be.
import ../term_fields { TermFields }
import ../testing/desk { Desk, desk_after }
import ../testing/keyboard { backspace, clear_field, down, shift_tab, up }

test "the cursor stays in the part to serve when it and the term have been cleared" {
  back = shift_tab.repeat(4)
  keys = "aCount 1\t10\t\t\t\t3\r" + "e\t{clear_field}\t\t\t\t{backspace}4{back}12\r"
  expect desk_after([keys]).shows("│ Count 1 4y of 12y │")
}

// In the order that Tab goes through them.
type Field =
  | name
  | years
  | months
  | days
  | not_imposed
  | years_to_serve
  | months_to_serve
  | days_to_serve

table Move  | keys: Str | step: Int {
  tab       | "\t"      | 1
  shift_tab | shift_tab | -1
  down      | down      | 1
  up        | up        | -1
}

table Press | keys: Str {
  clear     | clear_field
  digit     | "4"
  backspace | backspace
  space     | " "
}

// What the clerk has typed in each field, and which they last moved to.
type Sheet { texts: List<Text>, is_not_imposed: Bool = false, cursor: Field = :name }

fn is_to_serve(field: Field) -> Bool { Int(field) > Int(Field.not_imposed) }

fn Sheet.can_enter(self, field: Field) -> Bool {
  if field is :name | :not_imposed { return true }
  if @is_not_imposed { return false }
  not is_to_serve(field) or is_to_serve(@cursor) or @texts[1..].any(text => not text.is_blank())
}

fn Sheet.move(edit self, step: Int) {
  var next = @cursor
  loop {
    next = Field.all[(Int(next) + step).floor_mod(Field.all.size)]
    if @can_enter(next) { break }
  }

  @cursor = next
}

fn Sheet.follow(edit self, press: Press) {
  if @cursor is :not_imposed {
    if press is :space { @is_not_imposed = not @is_not_imposed }
    return
  }

  edit text = @texts[Int(@cursor)]
  match press {
    :digit | :space => text += press.keys
    :backspace => _ = text.pop()
    :clear => text.clear()
  }
}

// A step presses the same key in several fields, since single keys would seldom clear them all.
data Step { move: Move, press: Press, times: u8 }

test "what's typed goes into the field that the clerk last moved to" (steps: [Step; 6]) {
  (columns, rows) = each((80, 24), (30, 6))
  var desk = Desk.sized(columns, rows)
  var sheet = Sheet { texts: ["A", "2", "", "", "", "1", "", ""] }
  var keys = "aA\t2\t\t\t\t1\re"
  for step in steps {
    for _ in 0..=step.times % 8 {
      keys += step.move.keys + step.press.keys
      sheet.move(step.move.step)
      sheet.follow(step.press)
    }

    desk.press(keys)
    keys.clear()
    some(:count_form(form)) = desk.app.dialog else panic("the form was closed")
    expect form.is_not_imposed == sheet.is_not_imposed
    expect sheet.texts == [form.name] + texts_of(form.term) + [""] + texts_of(form.to_serve)
  }
}

fn texts_of(typed: TermFields) -> List<Text> { [typed.years, typed.months, typed.days] }
