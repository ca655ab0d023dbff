import ./judgment { Count }
import ./links { Link }
import ./term { Period }
import ./testing/docket { Docket, Entry }
import ./testing/samples {
  days, from_model, imposed, judgment_of, life, link_of, linked, months, not_imposed, serving,
  years,
}
import ./testing/slow_model { DrawnSentence, Imposed, Tie, slots }
import ./testing/spacing { squeezed }
import ./testing/summary_reader { check_summary }

// Returns the summary's lines, without the spaces that line them up.
fn printed(counts: [Count], links: [Str] = []) -> List<Text> {
  of(linked(counts, links)).lines().map(line => squeezed(line))
}

test "the summary gives the term, the chains, the links and how they were added" {
  counts = [
    years("Robbery", 5),
    years("Assault", 2),
    not_imposed("Trespass"),
    years("Firearm", 3),
    years("Théft", 1),
  ]
  expect of(linked(counts, ["Assault with Robbery", "Firearm after Assault"])) == """
    SENTENCE SUMMARY

    Controlling term: 8 years (2,920 days)

    Chain 1 controls: 8 years (2,920 days)
      ● Robbery           5 years
      │   with Assault  (2 years)
      ● then Firearm      3 years
    Chain 2: 1 year (365 days)
      ● Théft              1 year
    Not imposed
      - Trespass

    Links
      Assault is concurrent with Robbery.
      Firearm is consecutive to Assault.

    A year is 365 days and a month is exactly one twelfth of a year.
    Terms are added and compared exactly, parts of a day included. In a total,
    every 12 months become a year, and days stay days. The days in parentheses
    after a total are its exact length, with any part of a day dropped.
    Concurrent counts add only their longest term, and the others are shown in
    parentheses. Chains run at the same time as each other, so the longest one
    controls.

    """
}

test "a summary with no counts has no empty sections" {
  expect of(judgment_of([]))
    .starts_with("SENTENCE SUMMARY\n\nNo controlling term: no sentence is imposed.\n\nA year is")
}

test "months add up to years, and each count keeps its wording" {
  lines = printed([months("A", 120), months("B", 60)], ["B after A"])
  expect lines[2] == "Controlling term: 15 years (5,475 days)"
  expect lines[5..7] == ["● A 120 months", "● then B 60 months"]
}

test "twelve months are a year, even if they come from two counts" {
  length = Period { years: 2, months: 6 }
  expect printed([imposed("A", length), imposed("B", length)], ["B after A"])[2]
    == "Controlling term: 5 years (1,825 days)"
}

test "concurrent terms are compared with a month as a twelfth of a year" {
  lines = printed([years("A", 10), months("B", 121)], ["A with B"])
  expect lines[2] == "Controlling term: 10 years, 1 month (3,680 days)"
  expect lines[5..7] == ["● B 121 months", "│ with A (10 years)"]
  expect printed([days("A", 364), months("B", 12)], ["A with B"])[2]
    == "Controlling term: 1 year (365 days)"
}

test "part of a day decides which term leads" {
  lines = printed([days("A", 30), months("B", 1)], ["A with B"])
  expect lines[2] == "Controlling term: 1 month (30 days)"
  expect lines[5..7] == ["● B 1 month", "│ with A (30 days)"]
}

test "a lone count's total has its days in parentheses only if it has years or months" {
  expect printed([months("A", 18)])[2] == "Controlling term: 1 year, 6 months (547 days)"
  expect printed([days("A", 364)])[2] == "Controlling term: 364 days"
  expect printed([days("A", 0)])[2] == "Controlling term: 0 days"
}

test "days never become months or years" {
  expect printed([years("A", 10), days("B", 200), days("C", 200)], ["B after A", "C after B"])[2]
    == "Controlling term: 10 years, 400 days (4,050 days)"
}

test "life terms are drawn and added, and explained at the end" {
  counts = [life("A"), life("B"), months("C", 18), years("D", 1)]
  lines = printed(counts, ["B with A", "C after B", "D after A"])
  expect lines[2..11] == [
    "Controlling term: life plus 1 year, 6 months",
    "",
    "Chain 1 controls: life plus 1 year, 6 months",
    "● A life",
    "│ with B (life)",
    "● then C 18 months",
    "Chain 2: life plus 1 year",
    "○ chain 1 through A life",
    "● then D 1 year",
  ]
  expect lines.last_items(5) == [
    "controls.",
    "",
    "Life is longer than any number of years. Chains are compared by how many",
    "life terms they count, and then by the rest. Concurrent life terms count",
    "as one.",
  ]
}

test "the term with nothing suspended may come from another chain" {
  lines = printed([serving(years("A", 10), 1), years("B", 2), months("C", 18)], ["C after B"])
  expect lines[2..5] == [
    "Controlling term: 3 years, 6 months (1,277 days)",
    "With nothing suspended: 10 years (3,650 days)",
    "",
  ]
}

test "the term with nothing suspended is given even if it's the same" {
  expect printed([serving(years("A", 2), 1), years("B", 5)])[3]
    == "With nothing suspended: 5 years (1,825 days)"
}

test "suspended counts are listed as they were entered, and explained at the end" {
  counts = [serving(years("B", 2), 0), not_imposed("C"), serving(years("A", 9), 1)]
  lines = printed(counts, ["B after A"])
  expect lines[8..16] == [
    "Not imposed",
    "- C",
    "",
    "Suspended",
    "B: 2 years imposed; 0 days to serve.",
    "A: 9 years imposed; 1 year to serve.",
    "",
    "Links",
  ]
  expect lines.last_items(3).join(" ")
    == "Where a term is suspended, in whole or in part, the chains count only its part to serve. "
      + "The term with nothing suspended is the one that would control if every term were served "
      + "in full. It may come from another chain."
}

test "credit is explained at the end, and with life, why no days are given" {
  var case = judgment_of([years("A", 1)])
  case.set_credit(5)
  expect of(case).ends_with("whole days once, and never leaves less\nthan 0 days.\n")
  _ = case.add(life("B"))
  expect of(case).ends_with(
    "0 days.\nThe days that remain aren't given if the controlling term has a life term.\n"
  )
}

test "one long name has the other rows padded to 72 columns, and no further" {
  name = "Count 4 Possession of a controlled substance with intent to distribute within "
    + "1,000 feet of a school zone"
  var case = judgment_of([
    years("Count 1 Fraud", 5),
    years("Count 2 Theft", 3),
    months("Count 3 Forgery", 18),
    years(name, 10),
  ])
  case.link(Link { count: case.order[2], relation: :consecutive, other: case.order[0] })
  expect of(case).split_text("\n\n").get(2) == """
    Chain 1 controls: 10 years (3,650 days)
      ● {name}  10 years
    Chain 2: 6 years, 6 months (2,372 days)
      ● Count 1 Fraud                                                5 years
      ● then Count 3 Forgery                                       18 months
    Chain 3: 3 years (1,095 days)
      ● Count 2 Theft                                                3 years
    """
}

// Names of different widths, and some that a row of the summary could begin with.
const names: List<Text> = ["A", "Théft", "界界", "Links", "with", "Chain"]

fn link_words(tie: Tie) -> Text {
  "{names[tie.count]} {if tie.is_consecutive { "after" } else { "with" }} {names[tie.other]}"
}

test "a reader finds each count and link once, in real chains" (
  drawn: [DrawnSentence; slots],
  ties: List<Tie>,
  credit: u16?,
) {
  var entered = Docket { credit: credit else 0 }, counts = List<Count>(), links = List<Text>()
  for slot, choice in drawn {
    entered.entries.push(Entry { slot, name: names[slot], sentence: choice.as_allowed() })
    counts.push(from_model(names[slot], choice.as_allowed()))
  }

  for tie in ties.first_items(20) {
    if not entered.model().allows(tie) { continue }
    entered.ties.push(tie)
    links.push(link_words(tie))
    var case = linked(counts, links.map(link => link[..]))
    case.set_credit(credit else 0)
    check_summary(entered, of(case))
  }
}

// Chains that tie may be worded differently, so the length alone isn't enough.
test "the term with nothing suspended is worded as the headline would be" (
  drawn: [DrawnSentence; slots],
  ties: List<Tie>,
) {
  var case = judgment_of([serving(months("Z", 12), 0)]), in_full = judgment_of([months("Z", 12)])
  for slot, choice in drawn {
    sentence = choice.as_allowed()
    _ = case.add(from_model(names[slot], sentence))
    _ = in_full.add(from_model(names[slot], sentence.map(it => Imposed { length: it.length })))
  }

  for tie in ties.first_items(20) {
    case.link(link_of(case, link_words(tie))) catch _ { continue }
    in_full.link(link_of(in_full, link_words(tie)))
  }

  expect of(case).lines()[3]
    == of(in_full).lines()[2].replace("Controlling term", "With nothing suspended")
}

// Expects the counts to line up as a table's rows would, if that fits in 72 columns. Otherwise each
// row ends at column 72, or else is no wider than it has to be.
fn check_columns(case: Judgment) {
  lines = diagram.lines(case, Timeline.of(case)).filter(line => not line.is_heading())
  columns = unicode.format_table(lines.map(line => [line.text, line.term]), [:left, :right])
  summary = of(case)
  if columns.lines().all(row => unicode.display_width(row) <= 72) {
    for row in columns.lines() { expect summary.contains("\n{row}\n") }
    return
  }

  for line in lines {
    var gap = if line.term.is_empty() { "" } else { "  " }
    while gap != "" and unicode.display_width(line.text + gap + line.term) < 72 { gap += " " }
    expect summary.contains("\n{line.text}{gap}{line.term}\n")
  }
}

test "the counts line up within 72 columns, whatever their names" (entered: List<Count>) {
  var case = linked([years("界 👩‍⚖️", 1), days("e\u{301}", 1000)], [])
  for count in entered {
    _ = case.add(count) catch _ { continue }
  }

  check_columns(case)
}

test "a name of any length makes no other row wider than 72 columns" (
  sentences: [DrawnSentence; 2],
) {
  other = from_model("Fraud", sentences[0].as_allowed())
  for length in 0..80 {
    long = from_model("界" + "x".repeat(length), sentences[1].as_allowed())
    check_columns(judgment_of([other, long]))
  }
}
