// The lines under the controlling term, on the screen and in the summary.
must only panic explicitly

import ./judgment { CountId, Judgment }
import ./lengths { total_length }
import ./longest_chain { is_longest_in_full }
import ./term { Amount, Total, with_unit, with_unit_spec }
import ./timeline { Timeline }
import ./totals

pub fn lines(case: Judgment, times: Timeline) -> List<Text> {
  spec has_suspended = any id: CountId { judgment.is_suspended(case.counts, id) }
  claim if has_suspended {
    result.size > 0
      and is_nothing_suspended_line(result[0], case)
      and are_credit_lines(result[1..], case.credit, times.controlling)
  } else {
    are_credit_lines(result, case.credit, times.controlling)
  }

  credit = credit_lines(case.credit, times.controlling)
  if case.suspended().is_empty() { return credit }
  [nothing_suspended_line(case)] + credit
}

spec fn is_nothing_suspended_line(line: [u8], case: Judgment) -> Bool {
  any total: Total {
    is_longest_in_full(case, total)
      and line == "With nothing suspended: " + total.describe_with_days_spec()
  }
}

// The credit comes off the whole days once, unless there's a life term or no term at all.
spec fn are_credit_lines(all: [Text], credit: Amount, controlling: Total?) -> Bool {
  if credit == 0 { return all.size == 0 }
  if all.size == 0 or all[0] != "Credit for time served: " + with_unit_spec(credit, "day") {
    return false
  }

  total = controlling else return all.size == 1
  if total.lives > 0 { return all.size == 1 }
  left = max(total_length(total) / 12 - credit, 0)
  all.size == 2 and all[1] == "Left to serve: " + with_unit_spec(left, "day")
}

fn nothing_suspended_line(case: Judgment) -> Text {
  claim is_nothing_suspended_line(result, case)

  "With nothing suspended: {totals.with_nothing_suspended(case).describe_with_days()}"
}

fn credit_lines(credit: Amount, controlling: Total?) -> List<Text> {
  claim are_credit_lines(result, credit, controlling)

  if credit == 0 { return [] }
  given = "Credit for time served: {with_unit(credit, "day")}"
  days = controlling?.whole_days() else return [given]
  [given, "Left to serve: {with_unit(days_left(days, credit), "day")}"]
}

fn days_left(days: i128, credit: Amount) -> i128 {
  proved require days >= 0

  // Credit never adds time, or takes off more than was served or than there is.
  claim 0 <= result <= days and days - result <= credit

  max(days - credit, 0)
}
