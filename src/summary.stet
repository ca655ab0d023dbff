// The sentence summary that's printed.
must only panic explicitly

import unicode
import ./adjustments
import ./diagram { Line }
import ./judgment { CountId, Judgment }
import ./longest_chain
import ./term { Total }
import ./timeline { Timeline }
import ./wording

// No row is padded beyond this many columns.
const padded_columns = 72

// The fewest spaces between a row's text and its term.
const least_gap = 2

const method = """
  Terms are added and compared exactly, parts of a day included. In a total,
  every 12 months become a year, and days stay days. The days in parentheses
  after a total are its exact length, with any part of a day dropped.
  Concurrent counts add only their longest term, and the others are shown in
  parentheses. Chains run at the same time as each other, so the longest one
  controls.
  """

const suspension_method = """
  Where a term is suspended, in whole or in part, the chains count only its
  part to serve. The term with nothing suspended is the one that would
  control if every term were served in full. It may come from another chain.
  """

const life_method = """
  Life is longer than any number of years. Chains are compared by how many
  life terms they count, and then by the rest. Concurrent life terms count
  as one.
  """

const credit_method = """
  Credit is for the whole judgment, and changes no chain and no other total.
  It comes off the controlling term's whole days once, and never leaves less
  than 0 days.
  """

const credit_with_life =
  "The days that remain aren't given if the controlling term has a life term."

pub fn of(case: Judgment) -> Text {
  // The headline gives the length of the longest chain.
  claim if any id: CountId { judgment.is_imposed(case.counts, id) } {
    any total: Total {
      longest_chain.is_longest(case, total)
        and result.starts_with(
          "SENTENCE SUMMARY\n\nControlling term: " + total.describe_with_days_spec() + "\n"
        )
    }
  } else {
    result.starts_with("SENTENCE SUMMARY\n\nNo controlling term: no sentence is imposed.\n")
  }

  // Below it are only the very lines and links that the screen has, the suspended counts and the
  // closing words.
  spec shown = Timeline.of(case)
  claim result
    == "SENTENCE SUMMARY\n\n"
      + diagram.headline(shown)
      + "\n"
      + as_rows(adjustments.lines(case, shown))
      + chain_section(diagram.lines(case, shown))
      + suspended_section(case)
      + link_section(case)
      + closing(case)

  times = Timeline.of(case)
  opening = "SENTENCE SUMMARY\n\n{diagram.headline(times)}\n"
  opening
    + as_rows(adjustments.lines(case, times))
    + chain_section(diagram.lines(case, times))
    + suspended_section(case)
    + link_section(case)
    + closing(case)
}

fn as_rows(lines: [Text]) -> Text {
  claim result == lines.flat_map(line => line + "\n")

  var rows = ""
  for line in lines { rows += "{line}\n" }
  rows
}

// The counts line up in columns, which the headings stay out of so as not to widen them.
fn chain_section(lines: [Line]) -> Text {
  claim if lines.size == 0 {
    result == ""
  } else {
    any rows: List<Text> {
      rows.size == lines.size
        and (every index, line in lines { is_row_for(rows[index], line) })
        and result == "\n" + rows.join("\n") + "\n"
    }
  }

  counts = lines.filter(line => not line.is_heading())
  text_width = counts.map(line => unicode.display_width(line.text)).max() else 0
  term_width = counts.map(line => unicode.display_width(line.term)).max() else 0
  width = min(text_width + least_gap + term_width, padded_columns)
  rows = lines.map(line => row_for(line, width))
  if rows.is_empty() { "" } else { "\n{rows.join("\n")}\n" }
}

// A row is the line's text and its term, with only spaces between them.
spec fn is_row_for(row: [u8], line: Line) -> Bool {
  if line.term.size == 0 { return row == line.text }
  gap = row.size - line.text.size - line.term.size
  gap >= 2 and row == line.text + repeated_byte(' ', gap) + line.term
}

// A row that needs more than `width` stays whole.
fn row_for(line: Line, width: Size) -> Text {
  claim is_row_for(result, line)

  if line.term.is_empty() { return line.text }
  room = width - unicode.display_width(line.text) - unicode.display_width(line.term)
  "{line.text}{" ".repeat(max(room, least_gap))}{line.term}"
}

fn suspended_section(case: Judgment) -> Text {
  spec listed = case.suspended()
  claim if listed.size == 0 {
    result == ""
  } else {
    result
      == "\nSuspended\n"
        + listed.flat_map(id => "  " + wording.suspension_sentence_spec(case, id) + ".\n")
  }

  ids = case.suspended()
  if ids.is_empty() { return "" }
  var section = "\nSuspended\n"
  for id in ids { section += "  {wording.suspension_sentence(case, id)}.\n" }
  section
}

fn link_section(case: Judgment) -> Text {
  spec listed = case.link_list()
  claim if listed.size == 0 {
    result == ""
  } else {
    result
      == "\nLinks\n"
        + listed.flat_map(link => "  " + wording.link_sentence_spec(case, link) + ".\n")
  }

  links = case.link_list()
  if links.is_empty() { return "" }
  var section = "\nLinks\n"
  for link in links { section += "  {wording.link_sentence(case, link)}.\n" }
  section
}

fn closing(case: Judgment) -> Text {
  var words = "\n{term.describe_lengths()}\n{method}\n"
  if not case.suspended().is_empty() { words += "\n{suspension_method}\n" }
  if case.has_life_term() { words += "\n{life_method}\n" }
  if case.credit > 0 { words += "\n{credit_method}\n" }
  if case.credit > 0 and case.has_life_term() { words += "{credit_with_life}\n" }
  words
}
