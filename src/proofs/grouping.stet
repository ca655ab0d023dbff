// Why one pass over the counts changes nothing but the links that it lists, adds no time, and
// misses no link.
part of grouping

proof fn one_more_is_made(
  start: Judgment,
  before: Judgment,
  after: Judgment,
  so_far: Grouping,
  link: Link,
  done: Grouping,
) {
  require so_far.was_made(start, before)
  require after.has_linked(before, link) and not before.links.has(link)
  require link.relation is :concurrent and link.other == so_far.target
  require done.target == so_far.target and done.made == so_far.made + [link]
  claim done.was_made(start, after)

  turned = Link { ..link, count: link.other, other: link.count }
  prove not before.links.was_entered(link) and not before.links.was_entered(turned)
  prove not start.links.was_entered(link) and not start.links.was_entered(turned)
  prove not so_far.made.has(link)
}

spec fn Limits.are_of(self, case: Judgment) -> Bool {
  is_longest(case, @controlling) and is_longest_in_full(case, @with_nothing_suspended)
}

spec fn have_same_terms(a: Judgment, b: Judgment) -> Bool {
  every id: CountId { served_length(a, id) == served_length(b, id) }
}

proof fn chains_are_kept(fewer: Judgment, more: Judgment) {
  require every id: CountId { is_imposed(fewer.counts, id) == is_imposed(more.counts, id) }
  require every link: Link {
    if fewer.links.has(link) { more.links.has(link) }
  }

  claim every chain: List<Group> {
    if is_chain(fewer, chain) { is_chain(more, chain) }
  }
}

proof fn chains_are_the_same_in_full(case: Judgment, in_full: Judgment) {
  require in_full.is_in_full(case)
  claim every chain: List<Group> { is_chain(case, chain) == is_chain(in_full, chain) }
}

proof fn no_link_adds_no_time(case: Judgment) {
  claim not adds_time(case, case)

  prove every in_full: Judgment {
    if in_full.is_in_full(case) { not has_longer_chain(case, in_full) }
  } by {
    chains_are_the_same_in_full(case, in_full)
  }
}

proof fn longest_is_shared(case: Judgment, in_full: Judgment, total: Total) {
  require in_full.is_in_full(case) and is_longest_in_full(case, total)
  claim is_longest(in_full, total)

  prove every other: Judgment {
    if other.is_in_full(case) and is_longest(other, total) { is_longest(in_full, total) }
  } by {
    chains_are_the_same_in_full(case, in_full)
    chains_are_the_same_in_full(case, other)
    prove have_same_terms(other, in_full)
  }
}

proof fn controlling_term_tells(limits: Limits, after: Judgment, total: Total) {
  require is_longest(after, total)
  claim every before: Judgment {
    if limits.are_of(before) and identical(after.counts, before.counts) {
      has_longer_chain(after, before) == total.is_longer_than(limits.controlling)
    }
  }
}

proof fn total_in_full_tells(before: Judgment, limit: Total, after: Judgment, total: Total) {
  require is_longest(before, limit) and is_longest_in_full(after, total)
  require every in_full: Judgment {
    if in_full.is_in_full(after) { have_same_terms(before, in_full) }
  }

  claim has_longer_chain(after, before) == total.is_longer_than(limit)

  prove every in_full: Judgment {
    if in_full.is_in_full(after) and is_longest(in_full, total) {
      has_longer_chain(after, before) == total.is_longer_than(limit)
    }
  } by {
    chains_are_the_same_in_full(after, in_full)
  }
}

proof fn term_with_nothing_suspended_tells(limits: Limits, after: Judgment, total: Total) {
  require is_longest_in_full(after, total)
  claim every before: Judgment {
    if limits.are_of(before) and identical(after.counts, before.counts) {
      has_longer_chain_in_full(after, before) == total.is_longer_than(limits.with_nothing_suspended)
    }
  } by {
    spec limit = limits.with_nothing_suspended
    prove every in_full: Judgment {
      if in_full.is_in_full(before) {
        has_longer_chain(after, in_full) == total.is_longer_than(limit)
      }
    } by {
      longest_is_shared(before, in_full, limit)
      total_in_full_tells(in_full, limit, after, total)
    }
  }
}

proof fn more_links_still_add_time(before: Judgment, case: Judgment, link: Link, trial: Judgment) {
  require trial.has_linked(case, link) and adds_time(before, trial)
  claim every linked: Judgment {
    if has_all_and(linked, case, link) { adds_time(before, linked) }
  } by {
    chains_are_kept(trial, linked)
  }
}

// With nothing consecutive, a chain is one group, which is as long as one of its counts alone.
proof fn group_is_no_longer(linked: Judgment, case: Judgment) {
  require is_all_concurrent(linked)
  require every id: CountId { is_imposed(linked.counts, id) == is_imposed(case.counts, id) }
  claim not has_longer_chain(linked, case)

  prove every chain: List<Group> {
    if is_chain(linked, chain) {
      any other: List<Group> {
        is_chain(case, other) and chain_length(case, chain) <= chain_length(case, other)
      }
    }
  } by {
    if chain.size > 0 {
      prove chain_length(case, chain) == group_length(case, chain[0])
      prove every id in chain[0] {
        is_chain(case, [[id]]) and chain_length(case, [[id]]) == served_length(case, id)
      }
    }
  }
}

proof fn only_a_chain_adds_time(before: Judgment, after: Judgment) {
  require identical(after.counts, before.counts) and adds_time(before, after)
  claim not is_all_concurrent(after)

  if is_all_concurrent(after) {
    group_is_no_longer(after, before)
    prove every in_full: Judgment {
      if in_full.is_in_full(before) { not has_longer_chain(after, in_full) }
    } by {
      group_is_no_longer(after, in_full)
    }
  }
}

// With nothing consecutive, two imposed counts can only be ruled out by having their link already.
proof fn only_a_chain_makes_a_cycle(before: Judgment, after: Judgment, done: Grouping) {
  require done.was_made(before, after)
  claim if is_all_concurrent(after) { is_all_concurrent(before) }
  claim every link: Link {
    if is_all_concurrent(after) and link.relation is :concurrent {
      every steps: List<Link> { not cycles.would_be_cycle(after.links, link, steps) }
    }
  }
}
