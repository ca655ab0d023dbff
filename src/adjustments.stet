// The lines under the controlling term, on the screen and in the summary.
must only panic explicitly

import ./judgment { CountId, Judgment }
import ./lengths { total_length }
import ./longest_chain { is_longest_in_full }
import ./term { Amount, Total, number_of, with_unit }
import ./timeline { Timeline }
import ./totals

pub fn lines(case: Judgment, times: Timeline) -> List<Text> {
  spec has_suspended = any id: CountId { judgment.is_suspended(case.counts, id) }
  claim if has_suspended {
    result.size > 0
      and gives_term_in_full(result[0], case)
      and give_credit(result[1..], case.credit, times.controlling)
  } else {
    give_credit(result, case.credit, times.controlling)
  }

  credit = credit_lines(case.credit, times.controlling)
  if case.suspended().is_empty() { return credit }
  [term_in_full_line(case)] + credit
}

spec fn gives_term_in_full(line: [u8], case: Judgment) -> Bool {
  any total: Total {
    is_longest_in_full(case, total) and line == "With nothing suspended: " + total.words_and_days()
  }
}

// The credit comes off the whole days once, unless there's a life term or no term at all.
spec fn give_credit(all: [Text], credit: Amount, controlling: Total?) -> Bool {
  if credit == 0 { return all.size == 0 }
  if all.size == 0 or all[0] != "Credit for time served: " + number_of(credit, "day") {
    return false
  }

  total = controlling else return all.size == 1
  if total.lives > 0 { return all.size == 1 }
  left = max(total_length(total) / 12 - credit, 0)
  all.size == 2 and all[1] == "Left to serve: " + number_of(left, "day")
}

fn term_in_full_line(case: Judgment) -> Text {
  claim gives_term_in_full(result, case)

  "With nothing suspended: {totals.with_nothing_suspended(case).describe_with_days()}"
}

fn credit_lines(credit: Amount, controlling: Total?) -> List<Text> {
  claim give_credit(result, credit, controlling)

  if credit == 0 { return [] }
  given = "Credit for time served: {with_unit(credit, "day")}"
  days = controlling?.whole_days() else return [given]
  [given, "Left to serve: {with_unit(days_left(days, credit), "day")}"]
}

fn days_left(days: i128, credit: Amount) -> i128 {
  proved require days >= 0

  // Credit never adds time, or takes off more than was served or than there is.
  claim 0 <= result <= days and days - result <= credit

  max(days - credit, 0)
}
