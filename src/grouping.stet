// Makes the other counts concurrent with one, as far as the rules for links allow.
must only panic explicitly

import ./judgment { CountId, Judgment, LinkRefusal, is_imposed }
import ./links { Link }
import ./timeline { Group, chain_length, is_chain }

part proofs/grouping

pub data Grouping {
  // The count that the others are made concurrent with.
  target: CountId,
  made: List<Link> = [],
  // The other counts that still have no such link, and why.
  left_out: List<(CountId, LinkRefusal)> = [],
}

// Two links that could each stand alone may make a cycle together. So they're made one at a time,
// in the order that the counts were entered.
pub fn group(edit case: Judgment, target: CountId) -> Grouping {
  claim result.target == target and result.was_made(old case, case)
  claim is_complete(case, target)

  // A judge who makes the other counts concurrent adds no time.
  claim not adds_time(old case, case)

  // Where nothing is consecutive, no imposed count is missed.
  claim if every link: Link { link.relation is :concurrent or not case.links.has(link) } {
    every count: CountId {
      if count != target and is_imposed(case.counts, count) and is_imposed(case.counts, target) {
        case.links.has(link_to(target, count))
      }
    }
  }

  var done = Grouping { target }
  order = copy case.order
  for index, count in order {
    // So far, only the links in `made` are new.
    invariant done.target == target and done.was_made(old case, case)

    // A new link never undoes a cycle, so one that was refused needn't be tried again.
    invariant every i in 0..index { case.rules_out(link_to(target, order[i])) }

    link = link_to(target, count)
    spec earlier = case
    case.link(link) catch refusal {
      if refusal is :not_imposed(_) | :loops_back(_) { done.left_out.push((count, refusal)) }
      continue
    }

    spec so_far = done
    done.made.push(link)
    proof one_more_is_made(old case, earlier, case, so_far, link, done)
  }

  done
}

fn link_to(target: CountId, count: CountId) -> Link {
  Link { count, relation: :concurrent, other: target }
}

// Returns what `group` would do.
pub fn preview(case: Judgment, target: CountId) -> Grouping {
  claim result.target == target

  var trial = copy case
  group(edit trial, target)
}

// True if `made` is the links that are new since `before`, each once and with the target second.
// Nothing else has changed, and every older link is still the way round that it was entered.
pub spec fn Grouping.was_made(self, before: Judgment, after: Judgment) -> Bool {
  identical(after.counts, before.counts)
    and after.order == before.order
    and after.credit == before.credit
    and @made.all_distinct(link => link)
    and (every link in @made {
      link.relation is :concurrent and link.other == @target and not before.links.has(link)
    })
    and every link: Link {
      after.links.was_entered(link) == (before.links.was_entered(link) or @made.has(link))
    }
}

// True if the links of `after` lengthen the controlling term of `before`, or its term with nothing
// suspended.
pub spec fn adds_time(before: Judgment, after: Judgment) -> Bool {
  has_longer_chain(after, before)
    or any full: Judgment { full.is_in_full(before) and has_longer_chain(after, full) }
}

// True if the links of `linked` make a chain of `case`'s terms that's longer than any it has.
spec fn has_longer_chain(linked: Judgment, case: Judgment) -> Bool {
  any chain: List<Group> {
    is_chain(linked, chain) and every other: List<Group> {
      if is_chain(case, other) { chain_length(case, other) < chain_length(case, chain) }
    }
  }
}

// True if no count is left that could be made concurrent with the target.
pub spec fn is_complete(case: Judgment, target: CountId) -> Bool {
  every count: CountId {
    case.rules_out(Link { count, relation: :concurrent, other: target })
  }
}
