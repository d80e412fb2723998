part of picking

// The figures are the run's, and it was only ever lengthened while it wasn't enough.
spec fn is_tally(
  run: [Letter],
  count: Int,
  allowance: Int,
  widening: Int,
  widen_by: Width,
) -> Bool {
  count == run.count(letter => letter.allowance > 0)
    and allowance == run.sum(letter => letter.allowance)
    and 0 <= count <= allowance <= count * length.longest
    and count <= length.longest
    and (run.size == 0 or not is_enough(run[1..], widening, widen_by))
}

// What each word's picked letters may gain.
pub spec fn are_allowances(allowances: [Int], firsts: [Size], words: [Word]) -> Bool {
  allowances.size == words.size and firsts.size == words.size and every at, word in words {
    allowances[at] == letters_from(firsts[at], word).sum(letter => letter.allowance)
  }
}

pub proof fn allowances_add_up(allowances: [Int], firsts: [Size], words: [Word]) {
  require are_allowances(allowances, firsts, words)
  claim allowances.sum() == run_from(firsts, words).sum(letter => letter.allowance)
  decreases words.size

  if words.size > 0 { allowances_add_up(allowances[1..], firsts[1..], words[1..]) }
}

proof fn whole_line_holds_all(firsts: [Size], words: [Word]) {
  require firsts.size == words.size
  claim if every first in firsts { first == 0 } {
    run_from(firsts, words).sum(letter => letter.allowance) == words.sum(word => allowance_of(word))
  }

  decreases words.size

  if words.size > 0 { whole_line_holds_all(firsts[1..], words[1..]) }
}
