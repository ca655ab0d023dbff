// A judgment's two totals, for code that doesn't draw its chains. With no imposed sentence, both
// are 0 days.
must only panic explicitly

import ./judgment { CountId, Judgment }
import ./lengths { total_length }
import ./longest_chain {
  Group, chain_length, is_chain, is_longest, is_longest_in_full, served_length,
}
import ./term { Total }
import ./timeline { Timeline }

part proofs/totals

pub fn controlling(case: Judgment) -> Total {
  claim is_longest(case, result)

  Timeline.of(case).controlling else Total {}
}

// Returns the term that would control if every term were served in full.
pub fn with_nothing_suspended(case: Judgment) -> Total {
  claim is_longest_in_full(case, result)

  // Suspending time never lengthens a sentence.
  claim every served: Total {
    if is_longest(case, served) { total_length(served) <= total_length(result) }
  }

  in_full = case.in_full()
  proof no_chain_is_shorter_in_full(case, in_full)
  controlling(in_full)
}
