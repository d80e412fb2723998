// Picks the letters that take a line's widening.
//
// They're always the last ones on the line, so a word only needs the place where its own begin. Its
// picked letters are those from there on that may widen.
part proofs/picking

import ./length { Length }
import ./passage { Word, allowance_of }
import ./rules { Letter, Width }

pub fn count_from(first: Size, word: Word) -> Int {
  word.letters[first..].count(letter => letter.allowance > 0)
}

pub fn allowance_from(first: Size, word: Word) -> Int {
  word.letters[first..].sum(letter => letter.allowance)
}

pub spec fn letters_from(first: Size, word: Word) -> [Letter] {
  word.letters[min(first, word.letters.size)..]
}

// Each word's letters from its place in `firsts`, in reading order.
pub spec fn run_from(firsts: [Size], words: [Word]) -> [Letter] {
  decreases words.size

  if words.size == 0 or firsts.size == 0 { return [] }
  letters_from(firsts[0], words[0]) + run_from(firsts[1..], words[1..])
}

// As many of these letters may widen as are wanted, and they can hold the widening.
pub spec fn is_enough(run: [Letter], widening: Int, widen_by: Width) -> Bool {
  run.count(letter => letter.allowance > 0) >= max(widening / widen_by, 1)
    and run.sum(letter => letter.allowance) >= widening
}

// The pick is the shortest run of letters at the line's end that's enough, or else the whole line.
pub spec fn is_right_pick(firsts: [Size], words: [Word], widening: Int, widen_by: Width?) -> Bool {
  if firsts.size != words.size { return false }
  is_whole_line = every first in firsts { first == 0 }
  per_letter = widen_by else return is_whole_line
  run = run_from(firsts, words)
  (every at in 1..words.size {
    firsts[at] == 0 or firsts[at - 1] == words[at - 1].letters.size
  })
    and (is_whole_line or is_enough(run, widening, per_letter))
    and (run.size == 0 or not is_enough(run[1..], widening, per_letter))
}

// The picked letters can take this widening within their limits.
pub spec fn can_hold(firsts: [Size], words: [Word], widening: Int) -> Bool {
  firsts.size == words.size
    and (every at, first in firsts { first <= words[at].letters.size })
    and widening <= run_from(firsts, words).sum(letter => letter.allowance)
}

// Where each word's picked letters begin. With no `widen_by`, they're all picked.
pub fn first_picked(words: [Word], widening: Length, widen_by: Width?) -> List<Size> {
  proved require widening <= words.sum(word => allowance_of(word))
  claim is_right_pick(result, words, widening, widen_by)
  claim can_hold(result, words, widening)

  var firsts: List<Size> = List.filled(words.size, 0)
  proof whole_line_holds_all(firsts, words)
  per_letter = widen_by else return firsts
  wanted = max(widening / per_letter, 1)
  var count = 0, allowance = 0
  spec var run: [Letter] = []
  for at, word in reverse words {
    invariant firsts.size == words.size and run == run_from(firsts[at..], words[at..])
    invariant every done, first in firsts { first <= words[done].letters.size }
    invariant is_tally(run, count, allowance, widening, per_letter)
    invariant is_enough(run, widening, per_letter) or every first in firsts { first == 0 }

    // Nothing is picked in a word until all of the next one is.
    invariant every done in at + 1..words.size {
      firsts[done] == 0 or firsts[done - 1] == words[done - 1].letters.size
    }

    spec later = run
    var first = word.letters.size

    // No letter may pass its limit, so more are picked than are wanted if those can't hold it all.
    while first > 0 and (count < wanted or allowance < widening) {
      invariant 0 <= first <= word.letters.size and run == word.letters[first..] + later
      invariant is_tally(run, count, allowance, widening, per_letter)
      invariant if is_enough(later, widening, per_letter) { first == word.letters.size }

      first -= 1
      letter = word.letters[first]
      if letter.allowance > 0 { count += 1 }
      allowance += letter.allowance
      spec run = [letter] + run
    }

    firsts[at] = first
  }

  // A pick that still isn't enough is the whole line, which can hold the widening.
  proof whole_line_holds_all(firsts, words)
  firsts
}
