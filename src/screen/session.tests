// Draws whole sessions of keys, with edits, removals, refusals and second thoughts, and compares
// the summary with what was typed.
import sockets { FakeSignals }
import system { FakeEnv, FakeLog, FakeStdin, FakeStdout }
import unicode
import unix { FakeTerminal }
import ../main as program
import ../testing/desk { Desk }
import ../testing/docket { Docket, Entry }
import ../testing/keyboard { clear_field, down, home, spelled_escape }
import ../testing/slow_model { DrawnSentence, Length, Slot, Tie, counted, slots }
import ../testing/spacing { squeezed }
import ../testing/summary_reader { check_summary }

with Env = FakeEnv.new(),
  Log = FakeLog.new(),
  Signals = FakeSignals.new(),
  Stdin = FakeStdin { input: [], stays_open: true },
  Stdout, Console = FakeStdout.new(),
  Terminal = FakeTerminal.new()

// A search could mix these up. The last is blank, and the one before it is another's in capitals.
const names: List<Text> = [
  "Count 1 Robbery 2nd degree",
  "Count 2 Robbery 2nd degree",
  "Count 12 Robbery",
  "Robbery",
  "Théft 界",
  "2",
  "Arson",
  "ROBBERY",
  " ",
]

data Form { name: u8, sentence: DrawnSentence }

// A count is found by typing its whole name, or by going down the list of all the counts.
data Pick { row: u8, is_by_name: Bool }
data Picks { first: Pick, is_consecutive: Bool, second: Pick }

type Action =
  | add(Form)
  | amend(row: u8, Form)
  | link(Picks)
  | group(row: u8)
  | remove_count(row: u8)
  | remove_link(row: u8)
  | credit(days: u16?)
  | look_at_summary
  | nearly_quit

// What the clerk does at the end of a dialog.
type Ending = confirm | cancel

// Types into the view, and keeps a docket of what that should have entered.
type Clerk {
  // The screen is large enough that nothing wraps or scrolls.
  desk: Desk = Desk.sized(160, 44),
  docket: Docket = Docket {},
}

// Presses the key that confirms a dialog, or else Esc, and returns whether that made the change.
fn Clerk.finish(edit self, ending: Ending, key: Str, is_allowed: Bool = true) -> Bool {
  if ending is :confirm {
    @desk.press(key)
    expect @desk.has_dialog() == not is_allowed
    if is_allowed { return true }
  }

  @desk.press(spelled_escape)
  false
}

fn Clerk.select(edit self, list: Str, row: Int) {
  for _ in 0..2 {
    if @desk.session.focused_name() != list { @desk.press("\t") }
  }

  @desk.press(home + down.repeat(row))
}

// Goes through the next three fields, and leaves them blank if there's no length.
fn keys_for(length: Length?) -> Text {
  Length { years, months, days } = length else return "\t{clear_field}".repeat(3)
  [years, months, days].map(amount => "\t{clear_field}{amount}").join("")
}

// Fills in the open form, which has the fields of a term if `has_term`. The part to serve is
// visited only if there is one, or it `has_part` already.
fn Clerk.fill_in(edit self, slot: Slot, form: Form, has_term: Bool, has_part: Bool) -> Entry {
  name = names[form.name % names.size]
  sentence = form.sentence.as_typed()
  var keys = if has_term { "" } else { "\t \t" }
  keys += "{clear_field}{name} "
  if sentence is some(given) {
    keys += if given.length is none {
      "\t{clear_field}life\t{clear_field}\t{clear_field}"
    } else {
      keys_for(given.length)
    }

    if has_part or given.to_serve is not none { keys += "\t" + keys_for(given.to_serve) }
  } else {
    keys += "\t\t\t\t "
  }

  @desk.press(keys)
  Entry { slot, name, sentence }
}

fn Clerk.may_save(self, entry: Entry) -> Bool {
  others = @docket.entries.filter(other => other.slot != entry.slot)
  not entry.name.is_blank()
    and not others.any(other => unicode.equals_no_case(other.name, entry.name))
    and (entry.sentence?.is_allowed() else true)
    and (entry.sentence is not none or @docket.ties_of(entry.slot).is_empty())
}

fn Clerk.add(edit self, form: Form, ending: Ending) {
  all_slots = List.filled_by(slots, slot => Slot(slot))
  slot = all_slots.first_where(free => not @docket.entries.any(it => it.slot == free)) else return
  @desk.press("a")
  entry = @fill_in(slot, form, has_term: true, has_part: false)
  if @finish(ending, "\r", @may_save(entry)) { @docket.enter(entry) }
}

fn Clerk.amend(edit self, row: Int, form: Form, ending: Ending) {
  before = @docket.entries[row]
  @select("counts", row)
  @desk.press("e")
  has_part = before.sentence is some(given) and given.to_serve is not none
  entry = @fill_in(before.slot, form, has_term: before.sentence is not none, has_part: has_part)
  if @finish(ending, "\r", @may_save(entry)) { @docket.enter(entry) }
}

// Selects a count in the picker, and expects a flag on it just if it can't be picked.
fn Clerk.find(edit self, pick: Pick, is_allowed: Bool) {
  row = pick.row % @docket.entries.size
  name = @docket.entries[row].name
  @desk.press(if pick.is_by_name { unicode.lower(name) } else { down.repeat(row + 1) })
  expect @desk.selection.starts_with("{name} ")
  expect @desk.selection.contains("✗") == not is_allowed
}

fn Clerk.link(edit self, picks: Picks, ending: Ending) {
  first = @docket.entries[picks.first.row % @docket.entries.size]
  second = @docket.entries[picks.second.row % @docket.entries.size]
  @desk.press(if picks.is_consecutive { "s" } else { "c" })
  @find(picks.first, is_allowed: first.sentence is not none)
  @desk.press("\r")
  expect @desk.screen.contains("Refused.") == (first.sentence is none)
  if first.sentence is none { return @desk.press(spelled_escape) }

  tie = Tie { count: first.slot, is_consecutive: picks.is_consecutive, other: second.slot }
  is_allowed = @docket.model().allows(tie)
  @find(picks.second, is_allowed)
  if @finish(ending, "\r", is_allowed) { @docket.ties.push(tie) }
}

fn Clerk.group(edit self, row: Int, ending: Ending) {
  target = @docket.entries[row]
  ties = @docket.group_ties(target.slot)
  @select("counts", row)
  @desk.press("g")
  expect @desk.screen.contains(
    if ties.is_empty() {
      "There's no link to make to {target.name}."
    } else {
      "This makes {counted(ties.size, "link")}."
    }
  )

  // Each other count is either linked by then, or flagged.
  linked = @docket.ties_of(target.slot).count(tie => not tie.is_consecutive) + ties.size
  if target.sentence is not none {
    expect @desk.screen.count("✗") == @docket.entries.size - 1 - linked
  }

  if @finish(ending, "y", is_allowed: not ties.is_empty()) { @docket.ties += ties }
  expect @desk.selection.starts_with("{target.name} ")
}

fn Clerk.remove_count(edit self, row: Int, ending: Ending) {
  entry = @docket.entries[row]
  links = @docket.ties_of(entry.slot).size
  @select("counts", row)
  expect @desk.selection.starts_with("{entry.name} ")
  @desk.press("r")
  expect @desk.screen.contains(
    if links == 0 { "Remove {entry.name}?" } else { "Remove {entry.name} and its {links} link" }
  )
  if @finish(ending, "y") { @docket.remove(entry.slot) }
}

// No rule gives the order of the links, so the clerk reads which one is selected.
fn Clerk.remove_link(edit self, row: Int, ending: Ending) {
  @select("links", row)
  selected = @docket.ties.filter(tie => @desk.selection == "• {@docket.sentence(tie)}")
  expect selected.size == 1
  @desk.press("r")
  if @finish(ending, "y") { @docket.ties.retain(tie => tie != selected[0]) }
}

fn Clerk.credit(edit self, days: u16?, ending: Ending) {
  @desk.press("t{clear_field}{days.map(it => "{it}") else ""}")
  if @finish(ending, "\r") { @docket.credit = days else 0 }
}

fn Clerk.act(edit self, action: Action, ending: Ending) {
  (counts, links) = (@docket.entries.size, @docket.ties.size)
  match action {
    :add(form) => @add(form, ending)
    :amend(row, form) => if counts > 0 { @amend(row % counts, form, ending) }
    :link(picks) => if counts > 0 { @link(picks, ending) }
    :group(row) => if counts > 0 { @group(row % counts, ending) }
    :remove_count(row) => if counts > 0 { @remove_count(row % counts, ending) }
    :remove_link(row) => if links > 0 { @remove_link(row % links, ending) }
    :credit(days) => @credit(days, ending)
    :look_at_summary => @desk.press("p" + spelled_escape)
    :nearly_quit => if counts > 0 { @desk.press("q" + spelled_escape) }
  }

  printed = @desk.printed()
  check_summary(@docket, printed)
  expect not @desk.has_dialog() and not @desk.session.has_quit()
  @check_screen(printed)
}

// Expects the screen to have the summary's headlines, its chains in order, and each link once.
fn Clerk.check_screen(self, printed: Str) {
  rows = @desk.screen.lines().map(row => squeezed(row))
  sections = printed.split_text("\n\n").list()
  expect rows.join("\n").contains("\n{sections[1]}\nA year is")
  if not @docket.entries.is_empty() {
    chains = sections[2].lines().map(row => "│{squeezed(row)}│".replace(" ", ""))
    expect @desk.screen.replace(" ", "").contains(chains.join("\n"))
  }

  expect @desk.screen.count("•") == @docket.ties.size
  for tie in @docket.ties { expect @desk.screen.contains("• {@docket.sentence(tie)} ") }
}

type Steps = List<(Action, u8)> where it.size <= 16

// The session begins with some counts and links, so that the steps have something to change.
test "the summary that's printed has just what was typed" (
  sentences: [DrawnSentence; 5],
  links: [Picks; 6],
  steps: Steps,
) {
  run_as_written()  // If a key were lost, the summary would rightly differ.
  var clerk = Clerk {}
  for name, sentence in sentences { clerk.act(:add(Form { name: u8(name), sentence }), :confirm) }
  for picks in links { clerk.act(:link(picks), :confirm) }
  for (action, luck) in steps {
    clerk.act(action, if luck % 5 == 4 { :cancel } else { :confirm })
  }

  // The real program gets the same keys, all at once.
  Stdin.after(1s, clerk.desk.typed + "py")
  expect program.main() == 0
  expect Stdout.out.ends_with(clerk.desk.printed())
}
