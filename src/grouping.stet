// Makes the other counts concurrent with one, as far as the links can stand and add no time.
must only panic explicitly

import ./judgment { CountId, Judgment, LinkRefusal, is_imposed }
import ./lengths { total_length }
import ./links { Link }
import ./longest_chain { Group, chain_length, group_length, is_chain, is_longest, served_length }
import ./term { Total }
import ./timeline { Timeline }

part proofs/grouping

// Why a count gets no link.
pub type Obstacle = refused(LinkRefusal) | adds_time

pub data Grouping {
  // The count that the others are made concurrent with.
  target: CountId,
  made: List<Link> = [],
  // The other counts that still have no such link, and why.
  left_out: List<(CountId, Obstacle)> = [],
}

// Two links that could each be made alone may make a cycle or add time together. So they're made
// one at a time, in the order that the counts were entered.
pub fn group(edit case: Judgment, target: CountId) -> Grouping {
  claim result.target == target and result.was_made(old case, case)
  claim is_complete(old case, case, target)

  // A judge who makes the other counts concurrent adds no time.
  claim not adds_time(old case, case)

  // Where nothing is consecutive, no imposed count is missed.
  claim if every link: Link { link.relation is :concurrent or not case.links.has(link) } {
    every count: CountId {
      if count != target and is_imposed(case.counts, count) and is_imposed(case.counts, target) {
        case.links.has(link_to(target, count))
      }
    }
  }

  var done = Grouping { target }
  full = case.in_full()
  (served, in_full) = (controlling(case), controlling(full))
  proof no_link_adds_no_time(case)
  order = copy case.order
  for index, count in order {
    // So far, only the links in `made` are new.
    invariant done.target == target and done.was_made(old case, case)

    // The totals from before the first link are still the ones to keep within.
    invariant not adds_time(old case, case)

    // A new link never undoes a cycle or shortens a chain, so no count needs a second try.
    invariant every i in 0..index { is_settled(old case, case, link_to(target, order[i])) }
    invariant if is_all_concurrent(old case) {
      every i in 0..index { case.rules_out(link_to(target, order[i])) }
    }

    link = link_to(target, count)
    var trial = copy case
    trial.link(link) catch refusal {
      if refusal is :not_imposed(_) | :loops_back(_) {
        done.left_out.push((count, :refused(refusal)))
      }

      continue
    }

    full_trial = trial.in_full()
    proof totals_tell_if_time_is_added(old case, full, served, in_full, trial, full_trial)
    if outlasts(trial, served) or outlasts(full_trial, in_full) {
      proof more_links_still_add_time(old case, case, link, trial)
      proof only_a_chain_adds_time(old case, trial)
      done.left_out.push((count, :adds_time))
      continue
    }

    spec so_far = done
    done.made.push(link)
    proof one_more_is_made(old case, case, trial, so_far, link, done)
    case = trial
  }

  done
}

// With no imposed sentence, there's no time to serve.
fn controlling(case: Judgment) -> Total {
  claim is_longest(case, result)

  Timeline.of(case).controlling else Total {}
}

fn outlasts(case: Judgment, limit: Total) -> Bool {
  claim result == has_chain_over(case, limit)

  controlling(case).rank() < limit.rank()
}

fn link_to(target: CountId, count: CountId) -> Link {
  Link { count, relation: :concurrent, other: target }
}

// Returns what `group` would do.
pub fn preview(case: Judgment, target: CountId) -> Grouping {
  claim result.target == target

  var trial = copy case
  group(edit trial, target)
}

// True if `made` is the links that are new since `before`, each once and with the target second.
// Nothing else has changed, and every older link is still the way round that it was entered.
pub spec fn Grouping.was_made(self, before: Judgment, after: Judgment) -> Bool {
  identical(after.counts, before.counts)
    and after.order == before.order
    and after.credit == before.credit
    and @made.all_distinct(link => link)
    and (every link in @made {
      link.relation is :concurrent and link.other == @target and not before.links.has(link)
    })
    and every link: Link {
      after.links.was_entered(link) == (before.links.was_entered(link) or @made.has(link))
    }
}

// True if the links of `after` lengthen the controlling term of `before`, or its term with nothing
// suspended.
pub spec fn adds_time(before: Judgment, after: Judgment) -> Bool {
  has_longer_chain(after, before)
    or any full: Judgment { full.is_in_full(before) and has_longer_chain(after, full) }
}

// True if the links of `linked` make a chain of `case`'s terms that's longer than any it has.
spec fn has_longer_chain(linked: Judgment, case: Judgment) -> Bool {
  any chain: List<Group> {
    is_chain(linked, chain) and every other: List<Group> {
      if is_chain(case, other) { chain_length(case, other) < chain_length(case, chain) }
    }
  }
}

// True if no count is left that could be made concurrent with the target, and add no time to what
// there was `before`.
pub spec fn is_complete(before: Judgment, after: Judgment, target: CountId) -> Bool {
  every count: CountId {
    is_settled(before, after, Link { count, relation: :concurrent, other: target })
  }
}

// True if the link is in `after` already, can't stand there, or would add time.
spec fn is_settled(before: Judgment, after: Judgment, link: Link) -> Bool {
  after.rules_out(link) or every linked: Judgment {
    if has_all_and(linked, after, link) { adds_time(before, linked) }
  }
}

// True if `linked` has the counts and links of `case`, and this link too.
spec fn has_all_and(linked: Judgment, case: Judgment, link: Link) -> Bool {
  identical(linked.counts, case.counts) and every each: Link {
    if case.links.has(each) or link.means(each) { linked.links.has(each) }
  }
}
