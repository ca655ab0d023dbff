// Reads the whole number in one field, such as a term's years or the days of credit. Blank is 0.
import ./term { Amount }

pub type AmountProblem = not_a_number(title: Text) | too_large(title: Text)

pub spec fn is_amount(typed: Str) -> Bool {
  (every byte in typed.trim() { '0' <= byte <= '9' })
    and amount_in(typed) is some(amount)
    and amount <= 4_294_967_295
}

pub spec fn amount_in(typed: Str) -> Int? {
  if typed.trim().size == 0 { 0 } else { parsed_int(typed.trim()) }
}

pub fn parse_amount(typed: Str, title: Str) -> Amount {
  claim succeeds == is_amount(typed)
  claim if succeeds { amount_in(typed) == Int(result) }

  digits = typed.trim()
  if digits.is_empty() { return 0 }
  if not digits.bytes.all(byte => byte.is_digit()) { fail AmountProblem.not_a_number(title) }
  number = digits.to_int() else fail AmountProblem.too_large(title)
  Amount.of(number) else fail AmountProblem.too_large(title)
}

pub fn blank_if_zero(amount: Amount) -> Text {
  if amount == 0 { "" } else { "{amount}" }
}

pub fn AmountProblem.explain(self) -> Text {
  match self {
    :not_a_number(title) => "{title} must be a whole number, in digits alone."
    :too_large(title) => "{title} can't be more than {Int(Amount.max_value()).with_commas()}."
  }
}
