// The form in which the clerk enters the credit for time served.
import ./amount_field { amount_in, blank_if_zero, is_amount, parse_amount }
import ./judgment { Judgment }

pub data CreditForm { days: Text = "", problem: Text? = none }

pub fn CreditForm.of(case: Judgment) -> CreditForm {
  CreditForm { days: blank_if_zero(case.credit) }
}

// Gives the judgment this credit and returns true, or else says in `problem` why it can't.
pub fn CreditForm.submit(edit self, edit case: Judgment) -> Bool {
  claim result == is_amount(old @days) and @days == old @days
  claim if result {
    @was_saved(old case, case)
  } else {
    identical(case, old case) and @problem is not none
  }

  days = parse_amount(@days, "Days") catch problem {
    @problem = problem.explain()
    return false
  }

  case.set_credit(days)
  true
}

// True if the credit is now what's in the form, and nothing else has changed.
pub spec fn CreditForm.was_saved(self, before: Judgment, after: Judgment) -> Bool {
  amount_in(@days) == Int(after.credit) and after.has_credited(before)
}
