// Why one pass over the counts changes nothing but the links that it lists, adds no time, and
// misses no link.
part of grouping

proof fn one_more_is_made(
  start: Judgment,
  before: Judgment,
  after: Judgment,
  so_far: Grouping,
  link: Link,
  done: Grouping,
) {
  require so_far.was_made(start, before)
  require after.has_linked(before, link) and not before.links.has(link)
  require link.relation is :concurrent and link.other == so_far.target
  require done.target == so_far.target and done.made == so_far.made + [link]
  claim done.was_made(start, after)

  turned = Link { ..link, count: link.other, other: link.count }
  prove not before.links.was_entered(link) and not before.links.was_entered(turned)
  prove not start.links.was_entered(link) and not start.links.was_entered(turned)
  prove not so_far.made.has(link)
}

spec fn has_chain_over(case: Judgment, limit: Total) -> Bool {
  any chain: List<Group> {
    is_chain(case, chain) and chain_length(case, chain) > total_length(limit)
  }
}

spec fn is_all_concurrent(case: Judgment) -> Bool {
  every link: Link { link.relation is :concurrent or not case.links.has(link) }
}

spec fn have_same_terms(a: Judgment, b: Judgment) -> Bool {
  every id: CountId { served_length(a, id) == served_length(b, id) }
}

proof fn chains_are_kept(fewer: Judgment, more: Judgment) {
  require every id: CountId { is_imposed(fewer.counts, id) == is_imposed(more.counts, id) }
  require every link: Link {
    if fewer.links.has(link) { more.links.has(link) }
  }

  claim every chain: List<Group> {
    if is_chain(fewer, chain) { is_chain(more, chain) }
  }
}

proof fn chains_are_the_same_in_full(case: Judgment, full: Judgment) {
  require full.is_in_full(case)
  claim every chain: List<Group> { is_chain(case, chain) == is_chain(full, chain) }
}

proof fn no_link_adds_no_time(case: Judgment) {
  claim not adds_time(case, case)

  prove every full: Judgment {
    if full.is_in_full(case) { not has_longer_chain(case, full) }
  } by {
    chains_are_the_same_in_full(case, full)
  }
}

proof fn total_tells_if_longer(case: Judgment, total: Total, linked: Judgment, after: Judgment) {
  require is_longest(case, total) and have_same_terms(case, after)
  require every chain: List<Group> { is_chain(linked, chain) == is_chain(after, chain) }
  claim has_longer_chain(linked, case) == has_chain_over(after, total)
}

proof fn longest_is_shared(given: Judgment, a: Judgment, b: Judgment, total: Total) {
  require a.is_in_full(given) and b.is_in_full(given) and is_longest(a, total)
  claim is_longest(b, total)

  chains_are_the_same_in_full(given, a)
  chains_are_the_same_in_full(given, b)
  prove have_same_terms(a, b)
}

proof fn totals_tell_if_time_is_added(
  before: Judgment,
  full_before: Judgment,
  served: Total,
  in_full: Total,
  after: Judgment,
  full_after: Judgment,
) {
  require identical(after.counts, before.counts)
  require full_before.is_in_full(before) and full_after.is_in_full(after)
  require is_longest(before, served) and is_longest(full_before, in_full)
  claim adds_time(before, after)
    == (has_chain_over(after, served) or has_chain_over(full_after, in_full))

  chains_are_the_same_in_full(after, full_after)
  prove every full: Judgment {
    if full.is_in_full(before) {
      has_longer_chain(after, full) == has_chain_over(full_after, in_full)
    }
  } by {
    longest_is_shared(before, full_before, full, in_full)
    total_tells_if_longer(full, in_full, after, full_after)
  }
}

proof fn more_links_still_add_time(before: Judgment, case: Judgment, link: Link, trial: Judgment) {
  require trial.has_linked(case, link) and adds_time(before, trial)
  claim every linked: Judgment {
    if has_all_and(linked, case, link) { adds_time(before, linked) }
  } by {
    chains_are_kept(trial, linked)
  }
}

// With nothing consecutive, a chain is one group, which is as long as one of its counts alone.
proof fn group_is_no_longer(linked: Judgment, case: Judgment) {
  require is_all_concurrent(linked)
  require every id: CountId { is_imposed(linked.counts, id) == is_imposed(case.counts, id) }
  claim not has_longer_chain(linked, case)

  prove every chain: List<Group> {
    if is_chain(linked, chain) {
      any other: List<Group> {
        is_chain(case, other) and chain_length(case, chain) <= chain_length(case, other)
      }
    }
  } by {
    if chain.size > 0 {
      prove chain_length(case, chain) == group_length(case, chain[0])
      prove every id in chain[0] {
        is_chain(case, [[id]]) and chain_length(case, [[id]]) == served_length(case, id)
      }
    }
  }
}

proof fn only_a_chain_adds_time(before: Judgment, after: Judgment) {
  require identical(after.counts, before.counts) and adds_time(before, after)
  claim not is_all_concurrent(after)

  if is_all_concurrent(after) {
    group_is_no_longer(after, before)
    prove every full: Judgment {
      if full.is_in_full(before) { not has_longer_chain(after, full) }
    } by {
      group_is_no_longer(after, full)
    }
  }
}
