// Why the term with nothing suspended is at least the controlling term.
part of totals

proof fn chain_is_no_shorter(case: Judgment, in_full: Judgment, chain: [Group]) {
  require in_full.is_in_full(case)
  claim chain_length(case, chain) <= chain_length(in_full, chain)

  prove every id: CountId { served_length(case, id) <= served_length(in_full, id) }

  if chain.size > 0 { chain_is_no_shorter(case, in_full, chain[..chain.size - 1]) }
}

proof fn no_chain_is_shorter_in_full(case: Judgment, in_full: Judgment) {
  require in_full.is_in_full(case)
  claim every chain: List<Group> {
    if is_chain(case, chain) {
      is_chain(in_full, chain) and chain_length(case, chain) <= chain_length(in_full, chain)
    }
  } by {
    chain_is_no_shorter(case, in_full, chain)
  }
}
