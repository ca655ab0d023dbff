// Makes the other counts concurrent with one, as far as the rules for links allow.
must only panic explicitly

import ./judgment { CountId, Judgment, LinkRefusal }
import ./links { Link }

pub data Grouping {
  // The count that the others are made concurrent with.
  target: CountId,
  made: List<Link> = [],
  // The other counts that still have no such link, and why.
  left_out: List<(CountId, LinkRefusal)> = [],
}

// Two links that could each stand alone may make a cycle together. So they're made one at a time,
// in the order that the counts were entered.
pub fn group(edit case: Judgment, target: CountId) -> Grouping {
  var done = Grouping { target }
  for count in copy case.order {
    link = Link { count, relation: :concurrent, other: target }
    case.link(link) catch refusal {
      if refusal is :not_imposed(_) | :loops_back(_) { done.left_out.push((count, refusal)) }
      continue
    }

    done.made.push(link)
  }

  done
}

// Returns what `group` would do.
pub fn preview(case: Judgment, target: CountId) -> Grouping {
  var trial = copy case
  group(edit trial, target)
}
