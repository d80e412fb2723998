// Picks the letters that take a line's widening.
//
// They're always the last ones on the line, so a word only needs the place where its own begin. Its
// picked letters are those from there on that may widen.
import ./length { Length }
import ./passage { Word }
import ./rules { Width }

pub fn count_from(first: Size, word: Word) -> Int {
  word.letters[first..].count(letter => letter.allowance > 0)
}

pub fn allowance_from(first: Size, word: Word) -> Int {
  word.letters[first..].sum(letter => letter.allowance)
}

// Where each word's picked letters begin. With no `widen_by`, they're all picked.
pub fn first_picked(words: [Word], widening: Length, widen_by: Width?) -> List<Size> {
  per_letter = widen_by else return List.filled(words.size, 0)
  wanted = max(widening / per_letter, 1)
  var firsts: List<Size> = words.map(word => word.letters.size)
  var count = 0, allowance = 0
  for word_at, word in reverse words {
    for at, letter in reverse word.letters {
      // No letter may pass its limit, so more are picked than are wanted if those can't hold it
      // all.
      if count >= wanted and allowance >= widening { return firsts }
      firsts[word_at] = at
      if letter.allowance > 0 { count += 1 }
      allowance += letter.allowance
    }
  }

  firsts
}
