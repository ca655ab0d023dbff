// The sentence summary that's printed.
import unicode
import ./diagram { Line }
import ./judgment { CountId, Judgment }
import ./term { Total }
import ./timeline { Timeline }
import ./wording

const method = """
  Terms are added and compared exactly, parts of a day included. In a total,
  every 12 months become a year, and days stay days. The days in parentheses
  after a total are its exact length, with any part of a day dropped.
  Concurrent counts add only their longest term, and the others are shown in
  parentheses. Chains run at the same time as each other, so the longest one
  controls.
  """

pub fn of(case: Judgment) -> Text {
  // The headline gives the length of the longest chain.
  claim if any id: CountId { judgment.is_imposed(case.counts, id) } {
    any total: Total {
      timeline.is_longest(case, total)
        and result.starts_with(
          "SENTENCE SUMMARY\n\nControlling term: " + total.words_and_days() + "\n"
        )
    }
  } else {
    result.starts_with("SENTENCE SUMMARY\n\nNo controlling term: no sentence is imposed.\n")
  }

  times = Timeline.of(case)
  opening = "SENTENCE SUMMARY\n\n{diagram.headline(times)}\n"
  sections = [
    chain_section(diagram.lines(case, times)),
    link_section(case),
    "{term.describe_lengths()}\n{method}",
  ]
  opening
    + sections.filter(section => not section.is_empty()).map(section => "\n{section}\n").join("")
}

// The counts line up in columns, which the headings stay out of so as not to widen them.
fn chain_section(lines: [Line]) -> Text {
  columns = unicode.format_table(lines.map(cells), [:left, :right])
  var rows = List<Text>()
  for index, row in columns.lines() {
    rows.push(if lines[index].is_heading() { lines[index].text } else { row })
  }

  rows.join("\n")
}

fn cells(line: Line) -> List<Text> {
  if line.is_heading() { [""] } else { [line.text, line.term] }
}

fn link_section(case: Judgment) -> Text {
  sentences = case.link_list().map(link => "  {wording.link_sentence(case, link)}.")
  if sentences.is_empty() { "" } else { "Links\n{sentences.join("\n")}" }
}
