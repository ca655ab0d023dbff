// Makes the other counts concurrent with one, as far as the links can stand and add no time.
must only panic explicitly

import ./cycles
import ./judgment { CountId, Judgment, LinkRefusal, is_imposed }
import ./links { Link }
import ./longest_chain {
  Group, chain_length, group_length, is_chain, is_longest, is_longest_in_full, served_length,
}
import ./term { Total }
import ./totals

part proofs/grouping

// Why a count gets no link.
pub type Obstacle = refused(LinkRefusal) | adds_time

pub data Grouping {
  // The count that the others are made concurrent with.
  target: CountId,
  made: List<Link> = [],
  // The other counts that still have no such link, and why.
  left_out: List<(CountId, Obstacle)> = [],
}

// A judgment's totals from before the first link, which no link may lengthen.
data Limits { controlling: Total, with_nothing_suspended: Total }

// Two links that could each be made alone may make a cycle or add time together. So they're made
// one at a time, in the order that the counts were entered.
pub fn group(edit case: Judgment, target: CountId) -> Grouping {
  claim result.target == target and result.was_made(old case, case)
  claim misses_no_link(old case, case, target)

  // A judge who makes the other counts concurrent adds no time.
  claim not adds_time(old case, case)

  // Where nothing is consecutive, no imposed count is missed.
  claim if is_all_concurrent(case) {
    every count: CountId {
      if count != target and is_imposed(case.counts, count) and is_imposed(case.counts, target) {
        case.links.has(link_to(target, count))
      }
    }
  }

  var done = Grouping { target }
  limits = Limits.of(case)
  proof no_link_adds_no_time(case)
  order = copy case.order
  for index, count in order {
    // So far, only the links in `made` are new.
    invariant done.target == target and done.was_made(old case, case)

    // The links so far keep within the limits.
    invariant not adds_time(old case, case)

    // A new link never undoes a cycle or shortens a chain, so no count needs a second try.
    invariant every i in 0..index { is_settled(old case, case, link_to(target, order[i])) }
    invariant if is_all_concurrent(old case) {
      every i in 0..index { case.rules_out(link_to(target, order[i])) }
    }

    link = link_to(target, count)
    var trial = copy case
    trial.link(link) catch refusal {
      if refusal is :not_imposed(_) | :makes_cycle(_) {
        done.left_out.push((count, :refused(refusal)))
      }

      continue
    }

    if limits.are_exceeded_by(trial) {
      proof more_links_still_add_time(old case, case, link, trial)
      proof only_a_chain_adds_time(old case, trial)
      done.left_out.push((count, :adds_time))
      continue
    }

    spec so_far = done
    done.made.push(link)
    proof one_more_is_made(old case, case, trial, so_far, link, done)
    case = trial
  }

  proof only_a_chain_makes_a_cycle(old case, case, done)
  done
}

fn Limits.of(case: Judgment) -> Limits {
  claim result.are_of(case)

  Limits {
    controlling: totals.controlling(case),
    with_nothing_suspended: totals.with_nothing_suspended(case),
  }
}

fn Limits.are_exceeded_by(self, trial: Judgment) -> Bool {
  claim every before: Judgment {
    if @are_of(before) and identical(trial.counts, before.counts) {
      result == adds_time(before, trial)
    }
  }

  controlling = totals.controlling(trial)
  proof controlling_term_tells(self, trial, controlling)
  if controlling.is_longer_than(@controlling) { return true }

  with_nothing_suspended = totals.with_nothing_suspended(trial)
  proof term_with_nothing_suspended_tells(self, trial, with_nothing_suspended)
  with_nothing_suspended.is_longer_than(@with_nothing_suspended)
}

fn link_to(target: CountId, count: CountId) -> Link {
  Link { count, relation: :concurrent, other: target }
}

// Returns what `group` would do.
pub fn preview(case: Judgment, target: CountId) -> Grouping {
  claim result.target == target

  var trial = copy case
  group(edit trial, target)
}

// True if `made` is the links that are new since `before`, each once and with the target second.
// Nothing else has changed, and every older link is still the way round that it was entered.
pub spec fn Grouping.was_made(self, before: Judgment, after: Judgment) -> Bool {
  identical(after.counts, before.counts)
    and after.order == before.order
    and after.credit == before.credit
    and @made.all_distinct(link => link)
    and (every link in @made {
      link.relation is :concurrent and link.other == @target and not before.links.has(link)
    })
    and every link: Link {
      after.links.was_entered(link) == (before.links.was_entered(link) or @made.has(link))
    }
}

// True if no link is consecutive.
spec fn is_all_concurrent(case: Judgment) -> Bool {
  every link: Link { link.relation is :concurrent or not case.links.has(link) }
}

// True if the links of `after` lengthen the controlling term of `before`, or its term with nothing
// suspended.
pub spec fn adds_time(before: Judgment, after: Judgment) -> Bool {
  has_longer_chain(after, before) or has_longer_chain_in_full(after, before)
}

// True if the links of `linked` make a chain of `case`'s terms that's longer than any it has.
spec fn has_longer_chain(linked: Judgment, case: Judgment) -> Bool {
  any chain: List<Group> {
    is_chain(linked, chain) and every other: List<Group> {
      if is_chain(case, other) { chain_length(case, other) < chain_length(case, chain) }
    }
  }
}

// The same, with each of `case`'s terms served in full.
spec fn has_longer_chain_in_full(linked: Judgment, case: Judgment) -> Bool {
  any in_full: Judgment {
    in_full.is_in_full(case) and has_longer_chain(linked, in_full)
  }
}

// True if no count is left that could be made concurrent with the target, and add no time to what
// there was `before`.
pub spec fn misses_no_link(before: Judgment, after: Judgment, target: CountId) -> Bool {
  every count: CountId {
    is_settled(before, after, Link { count, relation: :concurrent, other: target })
  }
}

// True if the link is in `after` already, can't stand there, or would add time.
spec fn is_settled(before: Judgment, after: Judgment, link: Link) -> Bool {
  after.rules_out(link) or every linked: Judgment {
    if has_all_and(linked, after, link) { adds_time(before, linked) }
  }
}

// True if `linked` has the counts and links of `case`, and this link too.
spec fn has_all_and(linked: Judgment, case: Judgment, link: Link) -> Bool {
  identical(linked.counts, case.counts) and every each: Link {
    if case.links.has(each) or link.means(each) { linked.links.has(each) }
  }
}
