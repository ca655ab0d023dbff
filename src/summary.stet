// The sentence summary that's printed.
import unicode
import ./diagram { Line }
import ./judgment { Judgment }
import ./term
import ./timeline { Timeline }
import ./wording

const method = """
  Terms are added and compared exactly, parts of a day included. In a total,
  every 12 months become a year, and days stay days. The days in parentheses
  after a total are its exact length, with any part of a day dropped.
  Concurrent counts add only their longest term, and the others are shown in
  parentheses. Chains run at the same time as each other, so the longest one
  controls.
  """

pub fn of(case: Judgment) -> Text {
  times = Timeline.of(case)
  sections = [
    "SENTENCE SUMMARY",
    diagram.headline(times),
    chain_section(diagram.lines(case, times)),
    link_section(case),
    "{term.describe_lengths()}\n{method}",
  ]
  sections.filter(section => not section.is_empty()).join("\n\n") + "\n"
}

// The counts line up in columns, which the headings stay out of so as not to widen them.
fn chain_section(lines: [Line]) -> Text {
  columns = unicode.format_table(lines.map(cells), [:left, :right])
  var rows = List<Text>()
  for index, row in columns.lines() {
    rows.push(if lines[index].is_heading() { lines[index].text } else { row })
  }

  rows.join("\n")
}

fn cells(line: Line) -> List<Text> {
  if line.is_heading() { [""] } else { [line.text, line.term] }
}

fn link_section(case: Judgment) -> Text {
  sentences = case.link_list().map(link => "  {wording.link_sentence(case, link)}.")
  if sentences.is_empty() { "" } else { "Links\n{sentences.join("\n")}" }
}
