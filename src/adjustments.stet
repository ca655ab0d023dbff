// The lines under the controlling term, on the screen and in the summary.
must only panic explicitly

import ./judgment { Judgment }
import ./term { Total }
import ./timeline { Timeline }

pub fn lines(case: Judgment) -> List<Text> {
  total = with_nothing_suspended(case) else return []
  ["With nothing suspended: {total.describe_with_days()}"]
}

// Returns none if nothing is suspended as it is.
fn with_nothing_suspended(case: Judgment) -> Total? {
  if case.suspended().is_empty() { none } else { Timeline.of(case.in_full()).controlling }
}
