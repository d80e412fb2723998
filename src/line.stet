// Fits given words into one line: how wide each blank is, and how far each letter is widened.
import ./length { Length }
import ./passage { Word, allowance_of, width_of }
import ./rules { Rules }

pub type WrittenWord {
  pub readonly word: Word,
  pub readonly blank_before: Int,    // a space, a gap, or 0 at the start of a line
  pub readonly widening: List<Int>,  // for each letter
}
  // No letter is ever squeezed or widened past its limit, which is 0 unless it may widen.
  claim @widening.size == @word.letters.size
  claim every at, extra in @widening { 0 <= extra <= @word.letters[at].allowance }

pub data Line { words: List<WrittenWord>, blank_after: Int }

pub fn Line.widening(self) -> Int { @words.sum(written => written.widening.sum()) }
pub fn Line.allowance(self) -> Int { @words.sum(written => written.word.allowance()) }

// What a ruler would show, from the line's first blank to its last.
spec fn measured_width(line: Line) -> Int {
  line.words.sum(written => measured_word(written)) + line.blank_after
}

spec fn measured_word(written: WrittenWord) -> Int {
  written.blank_before + written.word.letters.sum(letter => letter.width) + written.widening.sum()
}

// An ordinary space is never stretched, and a gap inside a line is one that the tradition allows.
spec fn is_right_blank(blank: Int, before: Word, rules: Rules) -> Bool {
  gap = before.gap_after else return blank == rules.space
  any form in gap.forms { form is :inside(least) and blank >= least }
}

pub spec fn is_well_written(line: Line, rules: Rules) -> Bool {
  measured_width(line) == rules.column.width
    and line.blank_after >= 0
    and every at in 1..line.words.size {
      is_right_blank(line.words[at].blank_before, line.words[at - 1].word, rules)
    }
}

// The least blank between this word and the next on one line. It's 0 if they can't share one.
pub spec fn least_blank(word: Word, rules: Rules) -> Int {
  claim result >= 0

  gap = word.gap_after else return rules.space
  if gap.forms.first() is some(:inside(least)) { least } else { 0 }
}

// The words that have another after them on their line.
pub spec fn all_but_last(words: [Word]) -> [Word] { words[..max(words.size - 1, 0)] }

// What's left of a line if nothing is widened, and each blank is as small as it may be.
pub spec fn spare_room(words: [Word], indent: Int, rules: Rules) -> Int {
  rules.column.width
    - indent
    - words.sum(word => width_of(word))
    - all_but_last(words).sum(word => least_blank(word, rules))
}

// What the letters have to gain in all. It's nothing if a blank can take the spare room.
pub spec fn widening_needed(words: [Word], indent: Int, tail: Length?, rules: Rules) -> Int {
  has_gap = indent > 0 or any word in all_but_last(words) { word.gap_after is not none }
  if has_gap or tail is not none { 0 } else { spare_room(words, indent, rules) }
}

pub spec fn can_write(words: [Word], indent: Int, tail: Length?, rules: Rules) -> Bool {
  (every word in all_but_last(words) { least_blank(word, rules) > 0 })
    and spare_room(words, indent, rules) >= (tail else 0)
    and widening_needed(words, indent, tail, rules) <= words.sum(word => allowance_of(word))
}

pub spec fn widening_of(line: Line) -> Int { line.words.sum(written => written.widening.sum()) }

// Divides `total` in proportion to the weights, losing nothing to rounding.
fn share(total: Length, weights: [Int]) -> List<Int> {
  proved require every weight in weights { weight >= 0 }
  proved require total == 0 or weights.sum() > 0
  claim result.size == weights.size and result.sum() == total
  claim every at, part in result { part >= 0 and (part == 0 or weights[at] > 0) }
  claim if total <= weights.sum() {
    every at, part in result { part <= weights[at] }
  }

  if total == 0 { return List.filled(weights.size, 0) }
  whole = weights.sum()
  var parts = List<Int>(), carry: i128 = 0
  for at, weight in weights {
    invariant 0 <= carry < whole and parts.sum() * whole + carry == total * weights[..at].sum()

    due = i128(total) * weight + carry
    parts.push(Int(due / whole))
    carry = due % whole
  }

  parts
}

// Every letter that may widen takes the same fraction of its allowance.
fn widen(word: Word, blank_before: Int, extra: Length) -> WrittenWord {
  proved require 0 <= extra <= word.letters.sum(letter => letter.allowance)
  claim result.word == word and result.blank_before == blank_before
  claim result.widening.sum() == extra

  allowances: List<Int> = word.letters.map(letter => Int(letter.allowance))
  WrittenWord { word, blank_before, widening: share(extra, allowances) }
}

// The least blank between this word and the next on one line. It's none if they can't share one.
fn least_blank_after(word: Word, rules: Rules) -> Length? {
  claim if result is some(blank) { is_right_blank(blank, word, rules) and blank > 0 }
  claim (result else 0) == least_blank(word, rules)

  gap = word.gap_after else return rules.space
  for form in gap.forms {
    if form is :inside(width) { return width }
  }

  none
}

// Writes the words across the column, or returns none if they can't be made to fit it.
//
// The line begins with a gap of at least `indent`, unless that's 0. If it has a `tail`, it ends
// with a blank of at least that. Spare room goes to the tail, or else to the gaps, and letters are
// widened only if the line has neither.
pub fn write(words: [Word], indent: Length, tail: Length?, rules: Rules) -> Line? {
  claim if words.size > 0 {
    (result is not none) == can_write(words, indent, tail, rules)
  }

  claim if result is some(line) { line.words.map(written => written.word) == words }
  claim if result is some(line) { is_well_written(line, rules) }
  claim if result is some(line) {
    if tail is some(least) { line.blank_after >= least } else { line.blank_after == 0 }
  }

  claim if result is some(line) and words.size > 0 {
    widening_of(line) == widening_needed(words, indent, tail, rules)
      and (tail is none or line.blank_after == spare_room(words, indent, rules))
  }

  claim if result is some(line) and line.words.first() is some(first) {
    if indent == 0 { first.blank_before == 0 } else { first.blank_before >= indent }
  }

  var blanks = List<Int>(), is_gap = List<Int>()
  for at in 0..words.size {
    invariant blanks.size == at and is_gap.size == at
    invariant if at > 0 { blanks[0] == indent and (indent > 0 or is_gap[0] == 0) }
    invariant if at > 0 {
      blanks.sum() == indent + words[..at - 1].sum(word => least_blank(word, rules))
        and (every word in words[..at - 1] { least_blank(word, rules) > 0 })
        and (is_gap.sum() > 0)
          == (indent > 0 or any word in words[..at - 1] { word.gap_after is not none })
    }

    invariant every done in 1..at {
      is_right_blank(blanks[done], words[done - 1], rules)
        and (words[done - 1].gap_after is not none or is_gap[done] == 0)
    }

    blanks.push(if at == 0 { indent } else { try least_blank_after(words[at - 1], rules) })
    has_gap = if at == 0 { indent > 0 } else { words[at - 1].gap_after is not none }
    is_gap.push(if has_gap { 1 } else { 0 })
  }

  least_width = blanks.sum() + words.sum(word => word.width()) + (tail else 0)
  prove if words.size > 0 {
    rules.column.width - least_width == spare_room(words, indent, rules) - (tail else 0)
  }

  spare = try Length.of(rules.column.width - least_width)
  for_tail = if tail is none { 0 } else { spare }
  for_gaps = if is_gap.sum() > 0 { spare - for_tail } else { 0 }
  for_letters = spare - for_tail - for_gaps
  allowances = words.map(word => word.allowance())
  prove allowances.sum() == words.sum(word => allowance_of(word))
  prove if words.size > 0 { for_letters == widening_needed(words, indent, tail, rules) }
  if for_letters > allowances.sum() { return none }

  gap_extras = share(for_gaps, is_gap)
  word_extras = share(for_letters, allowances)
  var written = List<WrittenWord>()
  for at, word in words {
    invariant every done, each in written { each.blank_before == blanks[done] + gap_extras[done] }
    invariant written.sum(each => each.widening.sum()) == word_extras[..at].sum()
    invariant written.sum(each => measured_word(each))
      == blanks[..at].sum()
        + gap_extras[..at].sum()
        + words[..at].sum(each => width_of(each))
        + word_extras[..at].sum()

    written.push(widen(word, blanks[at] + gap_extras[at], word_extras[at]))
  }

  Line { words: written, blank_after: (tail else 0) + for_tail }
}
