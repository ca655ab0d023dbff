// Why the term with nothing suspended is at least the controlling term.
part of adjustments

proof fn chain_is_no_shorter(case: Judgment, full: Judgment, chain: [Group]) {
  require full.is_in_full(case)
  claim chain_length(case, chain) <= chain_length(full, chain)

  prove every id: CountId { served_length(case, id) <= served_length(full, id) }

  if chain.size > 0 { chain_is_no_shorter(case, full, chain[..chain.size - 1]) }
}

proof fn no_chain_is_shorter_in_full(case: Judgment, full: Judgment) {
  require full.is_in_full(case)
  claim every chain: List<Group> {
    if is_chain(case, chain) {
      is_chain(full, chain) and chain_length(case, chain) <= chain_length(full, chain)
    }
  } by {
    chain_is_no_shorter(case, full, chain)
  }
}
