// The lines under the controlling term, on the screen and in the summary.
must only panic explicitly

import ./judgment { Judgment }
import ./term { Amount, Total, with_unit }
import ./timeline { Timeline }

pub fn lines(case: Judgment, times: Timeline) -> List<Text> {
  suspension_lines(case) + credit_lines(case.credit, times.controlling)
}

fn suspension_lines(case: Judgment) -> List<Text> {
  total = with_nothing_suspended(case) else return []
  ["With nothing suspended: {total.describe_with_days()}"]
}

fn credit_lines(credit: Amount, controlling: Total?) -> List<Text> {
  if credit == 0 { return [] }
  given = "Credit for time served: {with_unit(credit, "day")}"
  days = controlling?.whole_days() else return [given]
  [given, "Left to serve: {with_unit(max(days - credit, 0), "day")}"]
}

// Returns none if nothing is suspended as it is.
fn with_nothing_suspended(case: Judgment) -> Total? {
  if case.suspended().is_empty() { none } else { Timeline.of(case.in_full()).controlling }
}
