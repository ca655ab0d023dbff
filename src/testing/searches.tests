// Searches for counts by their names, as the picker does.
import ../judgment { Judgment }
import ../picker { Picker }
import ./samples { judgment_of, names_of, years }

// Returns the names that are offered for what's typed, with the best first.
pub fn offered(names: [Text], typed: Str) -> List<Text> { offered_in(entered(names), typed) }

pub fn offered_in(case: Judgment, typed: Str) -> List<Text> {
  names_of(case, Picker { relation: :consecutive, typed }.matches(case))
}

pub fn entered(names: [Text]) -> Judgment { judgment_of(names.map(name => years(name, 1))) }
