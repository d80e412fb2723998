// Fits given words into one line: how wide each blank is, and how far each letter is widened.
part proofs/line

import ./length { Length }
import ./passage { Word, allowance_of, width_of }
import ./picking
import ./rules { GapSize, Rules, Width }

pub type WrittenWord {
  pub readonly word: Word,
  pub readonly blank_before: Int,    // a space, a gap, or 0 at the start of a line
  pub readonly widening: List<Int>,  // for each letter
  first_picked: Size,                // where the letters that share the line's widening begin
}
  // No letter is ever squeezed or widened past its limit, which is 0 unless it may widen.
  claim @widening.size == @word.letters.size
  claim every at, extra in @widening { 0 <= extra <= @word.letters[at].allowance }

  // The letters that aren't picked keep their usual width.
  claim @first_picked <= @word.letters.size
  claim every at, extra in @widening { at >= @first_picked or extra == 0 }

pub data Line { words: List<WrittenWord>, blank_after: Int }

// The blank before a word, until the line's spare room is divided. It may gain up to `growth`.
type Blank { least: Length, growth: Length }

// What the blank at a line's end, its gaps and its letters each take of its spare room.
type Portions { tail: Length, gaps: Length, letters: Length }

pub fn Line.widening(self) -> Int { @words.sum(written => written.widening.sum()) }

pub fn Line.picked_count(self) -> Int {
  @words.sum(written => picking.count_from(written.first_picked, written.word))
}

pub fn Line.picked_allowance(self) -> Int {
  @words.sum(written => picking.allowance_from(written.first_picked, written.word))
}

// What a ruler would show, from the line's first blank to its last.
spec fn measured_width(line: Line) -> Int {
  line.words.sum(written => measured_word(written)) + line.blank_after
}

spec fn measured_word(written: WrittenWord) -> Int {
  written.blank_before + written.word.letters.sum(letter => letter.width) + written.widening.sum()
}

// An ordinary space is never stretched, and a gap inside a line is one that the tradition allows.
spec fn is_right_blank(blank: Int, before: Word, is_widened: Bool, rules: Rules) -> Bool {
  gap = before.gap_after else return blank == rules.space
  any form in gap.forms { form is :inside(size) and size.allows(blank, is_widened) }
}

spec fn is_rightly_picked(line: Line, rules: Rules) -> Bool {
  firsts = line.words.map(written => written.first_picked)
  words = line.words.map(written => written.word)
  picking.is_right_pick(firsts, words, widening_of(line), rules.widen_by)
}

pub spec fn is_well_written(line: Line, width: Width, rules: Rules) -> Bool {
  measured_width(line) == width
    and line.blank_after >= 0
    and is_rightly_picked(line, rules)
    and every at in 1..line.words.size {
      is_right_blank(line.words[at].blank_before, line.words[at - 1].word, line.is_widened(), rules)
    }
}

// The least blank between this word and the next on one line. It's 0 if they can't share one.
pub spec fn least_blank(word: Word, rules: Rules) -> Int {
  claim result >= 0

  gap = word.gap_after else return rules.space
  if gap.forms.first() is some(:inside(size)) { size.least } else { 0 }
}

// How much that blank may gain. It's 0 for an ordinary space.
pub spec fn growth_after(word: Word) -> Int {
  claim result >= 0

  gap = word.gap_after else return 0
  if gap.forms.first() is some(:inside(size)) { size.growth() } else { 0 }
}

pub spec fn least_indent(indent: GapSize?) -> Int { indent?.least else 0 }
pub spec fn indent_growth(indent: GapSize?) -> Int { indent?.growth() else 0 }

// The words that have another after them on their line.
pub spec fn all_but_last(words: [Word]) -> [Word] { words[..max(words.size - 1, 0)] }

// What's left of a line if nothing is widened, and each blank is as small as it may be.
pub spec fn spare_room(words: [Word], indent: GapSize?, width: Width, rules: Rules) -> Int {
  width
    - least_indent(indent)
    - words.sum(word => width_of(word))
    - all_but_last(words).sum(word => least_blank(word, rules))
}

// What the letters have to gain in all. It's the spare room that no blank can take.
pub spec fn widening_needed(
  words: [Word],
  indent: GapSize?,
  tail: Length?,
  width: Width,
  rules: Rules,
) -> Int {
  growth = indent_growth(indent) + all_but_last(words).sum(word => growth_after(word))
  if tail is not none { 0 } else { max(spare_room(words, indent, width, rules) - growth, 0) }
}

pub spec fn can_write(
  words: [Word],
  indent: GapSize?,
  tail: Length?,
  width: Width,
  rules: Rules,
) -> Bool {
  (every word in all_but_last(words) { least_blank(word, rules) > 0 })
    and spare_room(words, indent, width, rules) >= (tail else 0)
    and widening_needed(words, indent, tail, width, rules) <= words.sum(word => allowance_of(word))
}

pub spec fn widening_of(line: Line) -> Int { line.words.sum(written => written.widening.sum()) }
pub spec fn Line.is_widened(self) -> Bool { widening_of(self) > 0 }

// Divides `total` in proportion to the weights, losing nothing to rounding.
fn share(total: Length, weights: [Int]) -> List<Int> {
  proved require every weight in weights { weight >= 0 }
  proved require total == 0 or weights.sum() > 0
  claim result.size == weights.size and result.sum() == total
  claim every at, part in result { part >= 0 and (part == 0 or weights[at] > 0) }
  claim if total <= weights.sum() {
    every at, part in result { part <= weights[at] }
  }

  if total == 0 { return List.filled(weights.size, 0) }
  whole = weights.sum()
  var parts = List<Int>(), carry: i128 = 0
  for at, weight in weights {
    invariant 0 <= carry < whole and parts.sum() * whole + carry == total * weights[..at].sum()

    due = i128(total) * weight + carry
    parts.push(Int(due / whole))
    carry = due % whole
  }

  parts
}

// Divides `total` equally, except that a part stops at its limit while the others go on.
fn share_equally(total: Length, limits: [Int]) -> List<Int> {
  proved require every limit in limits { limit >= 0 }
  proved require total <= limits.sum()
  claim result.size == limits.size and result.sum() == total
  claim every at, part in result { 0 <= part <= limits[at] }
  claim if total == limits.sum() { result == limits }

  // A part that could still grow is at most a hundredth behind any other.
  claim every at, part in result {
    part == limits[at] or every other in result { other <= part + 1 }
  }

  // Each part rises to this level or to its limit, until there's too little left to go round.
  var level = 0, left = total
  loop {
    invariant 0 <= level <= total and left == total - filled_to(level, limits)

    proof fills_to_level(level, limits)
    growing = limits.count(limit => limit > level)
    if left == 0 or left < growing { break }
    proof rising(level, left / growing, limits)
    level += left / growing
    left = total - limits.sum(limit => min(limit, level))
  }

  remainders = share(left, limits.map(limit => if limit > level { 1 } else { 0 }))
  var parts = List<Int>()
  for at, limit in limits {
    invariant parts.sum() == filled_to(level, limits[..at]) + remainders[..at].sum()

    parts.push(min(limit, level) + remainders[at])
  }

  parts
}

// Divides a line's widening in proportion to what each word's picked letters may gain.
fn share_among_words(widening: Length, firsts: [Size], words: [Word]) -> List<Int> {
  proved require picking.can_hold(firsts, words, widening)
  claim result.size == words.size and result.sum() == widening
  claim every at, extra in result {
    0 <= extra <= words[at].letters[firsts[at]..].sum(letter => letter.allowance)
  }

  var allowances = List<Int>()
  for at, word in words {
    invariant picking.are_allowances(allowances, firsts[..at], words[..at])

    allowances.push(picking.allowance_from(firsts[at], word))
  }

  proof picking.allowances_add_up(allowances, firsts, words)
  share(widening, allowances)
}

// Every picked letter takes the same fraction of its allowance.
fn widen(word: Word, blank_before: Int, first_picked: Size, extra: Length) -> WrittenWord {
  proved require first_picked <= word.letters.size
  proved require 0 <= extra <= word.letters[first_picked..].sum(letter => letter.allowance)
  claim result.word == word and result.blank_before == blank_before
  claim result.first_picked == first_picked and result.widening.sum() == extra

  var allowances: List<Int> = List.filled(first_picked, 0)
  for letter in word.letters[first_picked..] { allowances.push(letter.allowance) }
  WrittenWord { word, blank_before, widening: share(extra, allowances), first_picked }
}

// The sizes that the blank after this word may have. It's none if the next word can't share its
// line.
fn size_after(word: Word, rules: Rules) -> GapSize? {
  claim if result is some(size) { is_right_blank(size.least, word, false, rules) }
  claim (result?.least else 0) == least_blank(word, rules)
  claim (result?.growth() else 0) == growth_after(word)

  gap = word.gap_after else return GapSize { least: rules.space, largest: rules.space }
  if gap.forms.first() is some(:inside(size)) { size } else { none }
}

// The blank before each word, or none if two of them can't share a line.
fn blanks_before(words: [Word], indent: GapSize?, rules: Rules) -> List<Blank>? {
  claim (result is not none) == every word in all_but_last(words) { least_blank(word, rules) > 0 }
  claim if result is some(blanks) { are_blanks_of(blanks, words, indent, rules) }

  var blanks = List<Blank>()
  for at in 0..words.size {
    invariant every word in all_but_last(words[..at]) { least_blank(word, rules) > 0 }
    invariant are_blanks_of(blanks, words[..at], indent, rules)

    size = if at == 0 { indent } else { some(try size_after(words[at - 1], rules)) }
    blanks.push(Blank { least: size?.least else 0, growth: size?.growth() else 0 })
  }

  blanks
}

// What's left of the width with each blank at its least size, or none if the words don't fit.
fn room_left(words: [Word], blanks: [Blank], least_tail: Length, width: Width) -> Length? {
  least_width: i128 =
    blanks.sum(blank => blank.least) + words.sum(word => word.width()) + least_tail
  Length.of(width - least_width)
}

// A tail takes all the spare room. Otherwise the gaps take what they can, and the letters the rest.
fn divide(spare: Length, has_tail: Bool, blanks: [Blank]) -> Portions {
  if has_tail { return Portions { tail: spare, gaps: 0, letters: 0 } }
  gaps = min(spare, blanks.sum(blank => blank.growth))
  Portions { tail: 0, gaps, letters: spare - gaps }
}

// How wide each blank is once they've shared `extra`.
fn grow(blanks: [Blank], extra: Length) -> List<Int> {
  proved require extra <= blanks.sum(blank => blank.growth)
  claim result.size == blanks.size and result.sum() == blanks.sum(blank => blank.least) + extra
  claim every at, blank in blanks { blank.least <= result[at] <= blank.least + blank.growth }
  claim if extra == blanks.sum(blank => blank.growth) {
    every at, blank in blanks { result[at] == blank.least + blank.growth }
  }

  extras = share_equally(extra, blanks.map(blank => Int(blank.growth)))
  var widths = List<Int>()
  for at, blank in blanks {
    invariant widths.sum() == blanks[..at].sum(each => each.least) + extras[..at].sum()

    widths.push(blank.least + extras[at])
  }

  widths
}

// Puts each word after its blank, and shares `widening` among the picked letters.
fn write_words(
  words: [Word],
  blanks: [Int],
  widening: Length,
  widen_by: Width?,
) -> List<WrittenWord> {
  proved require blanks.size == words.size and widening <= words.sum(word => allowance_of(word))
  claim result.map(each => each.word) == words and result.map(each => each.blank_before) == blanks
  claim result.sum(each => each.widening.sum()) == widening
  claim result.sum(each => measured_word(each))
    == blanks.sum() + words.sum(word => width_of(word)) + widening
  claim picking.is_right_pick(result.map(each => each.first_picked), words, widening, widen_by)

  firsts = picking.first_picked(words, widening, widen_by)
  extras = share_among_words(widening, firsts, words)
  var written = List<WrittenWord>()
  for at, word in words {
    invariant written.map(each => each.blank_before) == blanks[..at]
    invariant written.map(each => each.first_picked) == firsts[..at]
    invariant written.sum(each => each.widening.sum()) == extras[..at].sum()
    invariant written.sum(each => measured_word(each))
      == blanks[..at].sum() + words[..at].sum(each => width_of(each)) + extras[..at].sum()

    written.push(widen(word, blanks[at], firsts[at], extras[at]))
  }

  written
}

// Whether the words fit on a line of this width, if it has no indent and may end short.
pub fn fits(words: [Word], width: Width, rules: Rules) -> Bool {
  claim result == can_write(words, none, 0, width, rules)

  blanks = blanks_before(words, none, rules) else return false
  room_left(words, blanks, 0, width) is not none
}

// Writes the words across a column of this width, or returns none if they can't be made to fit it.
//
// The line begins with a gap if it has an `indent`. If it has a `tail`, it ends with a blank of at
// least that. Otherwise it has to reach the edge.
pub fn write(words: [Word], indent: GapSize?, tail: Length?, width: Width, rules: Rules) -> Line? {
  claim if words.size > 0 {
    (result is not none) == can_write(words, indent, tail, width, rules)
  }

  claim if result is some(line) { line.words.map(written => written.word) == words }
  claim if result is some(line) { is_well_written(line, width, rules) }
  claim if result is some(line) {
    if tail is some(least) { line.blank_after >= least } else { line.blank_after == 0 }
  }

  claim if result is some(line) and words.size > 0 {
    widening_of(line) == widening_needed(words, indent, tail, width, rules)
      and (tail is none or line.blank_after == spare_room(words, indent, width, rules))
  }

  claim if result is some(line) and line.words.first() is some(first) {
    if indent is some(size) {
      size.allows(first.blank_before, line.is_widened())
    } else {
      first.blank_before == 0
    }
  }

  blanks = try blanks_before(words, indent, rules)
  spare = try room_left(words, blanks, tail else 0, width)
  portions = divide(spare, tail is not none, blanks)
  if portions.letters > words.sum(word => word.allowance()) { return none }

  grown = grow(blanks, portions.gaps)
  prove every at in 1..words.size {
    is_right_blank(grown[at], words[at - 1], portions.letters > 0, rules)
  }

  written = write_words(words, grown, portions.letters, rules.widen_by)
  Line { words: written, blank_after: (tail else 0) + portions.tail }
}
