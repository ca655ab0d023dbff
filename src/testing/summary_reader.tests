// Checks a printed summary against a docket, line by line. Like the slow model, it calls none of
// the program's code.
import ./docket { Docket, Entry }
import ./slow_model { Span, Tally, counted, longer, sum }
import ./spacing { squeezed }

fn Entry.tally(self) -> Tally { @sentence?.served() else Tally {} }

fn Docket.suspended(self) -> List<Entry> {
  @entries.filter(entry => entry.sentence is some(given) and given.to_serve is not none)
}

fn longest_first(length: Tally) -> (Int, Int) { (-length.lives, -length.twelfths()) }

// Returns the entry's concurrent group, with the longest term first, and ties as they were entered.
fn Docket.group(self, entry: Entry) -> List<Entry> {
  labels = @model().labels()
  @entries
    .filter(other => labels[other.slot] == labels[entry.slot])
    .sorted_by(other => longest_first(other.tally()))
}

// Returns the counts that a member of the entry's group is consecutive to.
fn Docket.waits_for(self, entry: Entry) -> List<Entry> {
  members = @group(entry).map(member => member.slot)
  @ties.filter(tie => tie.is_consecutive and members.has(tie.count)).map(tie => @entry(tie.other))
}

// Returns when the entry's group ends.
fn Docket.end(self, entry: Entry) -> Span {
  var start: Span = (0, 0)
  for earlier in @waits_for(entry) { start = longer(start, @end(earlier)) }
  sum(start, @group(entry)[0].tally().span())
}

// The last group that a chain has reached, and the sum of the terms that it has counted.
data Progress { lead: Entry? = none, total: Tally = Tally {} }

data Reader {
  // The rows that are still to be read, without the spaces that line them up.
  rows: Deque<Text>,
  drawn: List<Entry> = [],
  // The row by which a later chain would branch off at each group that's been read.
  forks: Map<Text, Progress> = Map(),
}

fn Reader.expect_row(edit self, row: Str) { expect @rows.pop_front() == squeezed(row) }

// Reads the next group of a chain, or returns false if there isn't one.
fn Reader.read_group(edit self, docket: Docket, number: Int, edit chain: Progress) -> Bool {
  if not @rows[0].starts_with("●") { return false }

  mark = if chain.lead is none { "●" } else { "● then" }
  row = @rows[0]
  named = docket.entries.filter(entry => row == "{mark} {entry.name} {entry.tally().words()}")
  expect named.size == 1
  _ = @rows.pop_front()
  lead = named[0]
  group = docket.group(lead)
  expect group[0] == lead
  for member in group[1..] {
    @expect_row("│ with {member.name} ({member.tally().words()})")
  }

  @drawn += group

  // It's drawn after a group that it follows, if there are any, and none of them ends later.
  earlier = docket.waits_for(lead).map(entry => docket.group(entry)[0])
  expect if chain.lead is some(previous) { earlier.has(previous) } else { earlier.is_empty() }
  chain.lead = lead
  chain.total.add(lead.tally().words())
  expect chain.total.span() == docket.end(lead)

  @forks["○ chain {number} through {lead.name} {chain.total.words()}"] = chain
  true
}

// Reads a chain, and returns the sum of its terms.
fn Reader.read_chain(edit self, docket: Docket, number: Int) -> Tally {
  heading = @rows.pop_front()
  var chain = Progress {}
  if @forks.get(@rows[0]) is some(fork) {
    chain = copy fork
    _ = @rows.pop_front()
  }

  expect @read_group(docket, number, edit chain)
  while @read_group(docket, number, edit chain) {}

  title = if number == 1 { "Chain 1 controls" } else { "Chain {number}" }
  expect heading == "{title}: {chain.total.words_and_days()}"
  chain.total
}

// Reads the chains and the counts that aren't imposed, and returns the first chain's total.
fn Reader.read_counts(edit self, docket: Docket) -> Tally? {
  var totals = List<Tally>()
  while @rows[0].starts_with("Chain") { totals.push(@read_chain(docket, totals.size + 1)) }
  expect totals.map(total => longest_first(total)).is_sorted()
  expect @drawn.sorted_by(entry => entry.slot)
    == docket.entries.filter(entry => entry.sentence is not none).sorted_by(entry => entry.slot)

  not_imposed = docket.entries.filter(entry => entry.sentence is none)
  if not not_imposed.is_empty() { @expect_row("Not imposed") }
  for entry in not_imposed { @expect_row("- {entry.name}") }
  if not docket.entries.is_empty() { @expect_row("") }
  totals.first()
}

// Reads the lines under the headline, and the blank one after them.
fn Reader.read_adjustments(edit self, docket: Docket) {
  (lives, twelfths) = docket.model().controlling() else panic("a docket has no cycle")
  if not docket.suspended().is_empty() {
    var total = Tally {}
    total.add(@rows[0].trim_prefix("With nothing suspended: ").cut_text(" (").0)
    @expect_row("With nothing suspended: {total.words_and_days()}")
    expect total.span() == docket.model_in_full().controlling()
    expect (lives, twelfths) <= total.span()
  }

  if docket.credit > 0 {
    @expect_row("Credit for time served: {counted(docket.credit, "day")}")
    if lives == 0 and docket.entries.any(entry => entry.sentence is not none) {
      @expect_row("Left to serve: {counted(max(twelfths / 12 - docket.credit, 0), "day")}")
    }
  }

  @expect_row("")
}

fn Reader.read_suspended(edit self, docket: Docket) {
  if docket.suspended().is_empty() { return }
  @expect_row("Suspended")
  for entry in docket.suspended() {
    given = entry.sentence else panic("a suspended count is imposed")
    @expect_row("{entry.name}: {given.whole().words()} imposed; {given.served().words()} to serve.")
  }

  @expect_row("")
}

// Expects suspended time, life and credit each to be explained just if it's used.
fn Reader.read_closing(edit self, docket: Docket) {
  @expect_row("A year is 365 days and a month is exactly one twelfth of a year.")
  words = @rows.map(row => row.lower_ascii()).join(" ")
  expect words.contains("suspended") == not docket.suspended().is_empty()
  expect words.contains("life")
    == docket.entries.any(entry => entry.sentence is some(given) and given.length is none)
  expect words.contains("credit") == (docket.credit > 0)
}

fn Reader.read_links(edit self, docket: Docket) {
  if docket.ties.is_empty() { return }
  @expect_row("Links")
  listed = docket.ties.filter_map(_ => @rows.pop_front())
  expect listed.sorted() == docket.ties.map(tie => "{docket.sentence(tie)}.").sorted()
  @expect_row("")
}

// Expects the summary to give all that's on the docket, and nothing else.
pub fn check_summary(docket: Docket, summary: Str) {
  var reader = Reader { rows: Deque() }
  for row in summary.lines() { reader.rows.push_back(squeezed(row)) }
  reader.expect_row("SENTENCE SUMMARY")
  reader.expect_row("")
  headline = reader.rows.pop_front()
  reader.read_adjustments(docket)
  if reader.read_counts(docket) is some(total) {
    expect total.span() == docket.model().controlling()
    expect headline == "Controlling term: {total.words_and_days()}"
  } else {
    expect headline == "No controlling term: no sentence is imposed."
  }

  reader.read_suspended(docket)
  reader.read_links(docket)
  reader.read_closing(docket)
}
