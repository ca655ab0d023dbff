// What a group, a chain and the longest chain mean, to be read beside SPEC.md. The claims about the
// controlling term are stated in these words. timeline.stet has the code that works it out.
must only panic explicitly

import ./judgment { CountId, Judgment }
import ./lengths { term_length, total_length }
import ./links { Link }
import ./term { Total }

// Counts that concurrent links join, directly or through others. A count alone is a group too.
pub type Group = List<CountId>

// True if these are imposed counts, and each after the first is concurrent with an earlier one.
pub spec fn is_group(case: Judgment, group: [CountId]) -> Bool {
  group.size > 0
    and (every id in group { judgment.is_imposed(case.counts, id) })
    and every i in 1..group.size {
      any j in 0..i {
        case.links.has(Link { count: group[j], relation: :concurrent, other: group[i] })
      }
    }
}

// True if the group leaves out no count that's concurrent with one of its own.
pub spec fn is_whole(case: Judgment, group: [CountId]) -> Bool {
  every id in group { has_partners(case, group, id) }
}

pub spec fn has_partners(case: Judgment, group: [CountId], count: CountId) -> Bool {
  every other: CountId {
    if case.links.has(Link { count, relation: :concurrent, other }) { group.has(other) }
  }
}

// True if a count of `later` is consecutive to one of `earlier`.
pub spec fn follows(case: Judgment, later: [CountId], earlier: [CountId]) -> Bool {
  any count in later {
    any other in earlier {
      case.links.has(Link { count, relation: :consecutive, other })
    }
  }
}

// True if these are groups, and each is consecutive to the one before it.
pub spec fn is_chain(case: Judgment, chain: [Group]) -> Bool {
  (every group in chain { is_group(case, group) })
    and every i in 1..chain.size { follows(case, chain[i], chain[i - 1]) }
}

// A count adds the time that's served on it, without any that's suspended.
pub spec fn served_length(case: Judgment, id: CountId) -> Int {
  if case.counts.get(id) is some(count) and count.sentence is :imposed(penalty) {
    term_length(if penalty.part_to_serve is some(served) { :fixed(served) } else { penalty.term })
  } else {
    0
  }
}

// A group of concurrent counts contributes its longest term.
pub spec fn group_length(case: Judgment, group: [CountId]) -> Int {
  claim every id in group { served_length(case, id) <= result }
  claim if group.is_empty() {
    result == 0
  } else {
    any id in group { served_length(case, id) == result }
  }

  last = group.last() else return 0
  max(group_length(case, group[..group.size - 1]), served_length(case, last))
}

// True if `lead` has the group's longest term.
pub spec fn leads(case: Judgment, lead: CountId, group: [CountId]) -> Bool {
  group.has(lead) and served_length(case, lead) == group_length(case, group)
}

// Consecutive terms are added.
pub spec fn chain_length(case: Judgment, chain: [Group]) -> Int {
  chain.sum(group => group_length(case, group))
}

// True if the total is the length of a chain, and no chain is longer.
pub spec fn is_longest(case: Judgment, total: Total) -> Bool {
  (any chain: List<Group> {
    is_chain(case, chain) and chain_length(case, chain) == total_length(total)
  })
    and every chain: List<Group> {
      if is_chain(case, chain) { chain_length(case, chain) <= total_length(total) }
    }
}

// True if the total is the length of the longest chain when every term is served in full.
pub spec fn is_longest_in_full(case: Judgment, total: Total) -> Bool {
  any in_full: Judgment { in_full.is_in_full(case) and is_longest(in_full, total) }
}
