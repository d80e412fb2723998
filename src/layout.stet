// What counts as a layout of the passage, and what it costs. Only claims use this.
import ./breaks { Break, Ending, Start }
import ./line
import ./passage { Word, width_of }
import ./rules { Count, Form, Gap, GapSize, Rules, Width }

// Whether a gap could take this form, if `spare` is left of the line before it.
pub spec fn has_room(form: Form, spare: Int, next: Word) -> Bool {
  match form {
    :inside(size) => not next.is_head() and spare >= size.least + width_of(next)
    :line_end(least) => spare >= least
    :indent(_) | :blank_lines(_) => true
  }
}

// The form that the gap has to take there.
pub spec fn first_with_room(gap: Gap, spare: Int, next: Word) -> Form? {
  at = gap.forms.find_where(form => has_room(form, spare, next)) else return none
  gap.forms[at]
}

// The indent that a gap before this word may have.
pub spec fn indent_at(word: Int, words: [Word]) -> GapSize? {
  if not (0 < word <= words.size) { return none }
  gap = words[word - 1].gap_after else return none
  at = gap.forms.find_where(form => form is :indent(_)) else return none
  if gap.forms[at] is :indent(size) { size } else { none }
}

// How a line has to end if it stops before the word at `end`. It's none if it can't stop there.
pub spec fn ending_before(end: Int, spare: Int, words: [Word]) -> Ending? {
  if not (0 < end < words.size) { return :last }
  gap = words[end - 1].gap_after else return :flush
  form = first_with_room(gap, spare, words[end]) else return none
  if form is :inside(_) { none } else { :gap(form) }
}

// Whether this is how the line would have to end if the waived head after it were kept.
pub spec fn ends_for_waived_head(choice: Break, spare: Int, words: [Word]) -> Bool {
  0 < choice.end < words.size
    and words[choice.end].head is :waived
    and words[choice.end - 1].gap_after is some(gap)
    and choice.ending is :gap(form)
    and form == first_with_room(gap, spare, Word { ..words[choice.end], head: :required })
}

// An indent or blank lines need no room, so a gap that has one of them never strands a line. The
// line can end there, or else the next word can really follow on it.
pub proof fn gap_leaves_a_way_on(end: Int, spare: Int, words: [Word]) {
  require 0 < end < words.size
  require words[end - 1].gap_after is some(gap)
    and any form in gap.forms { form is :indent(_) | :blank_lines(_) }
  claim ending_before(end, spare, words) is not none
    or (spare > width_of(words[end]) and not words[end].is_head())
}

// 1 if a line that has this ending and last word uses a fallback, and otherwise 0.
pub spec fn fallbacks(ending: Ending, last: Word) -> Int {
  if ending is :gap(form) and last.gap_after is some(gap) and gap.forms.first() != form {
    1
  } else {
    0
  }
}

// The line can be written, has no head after its first word, ends as it must and has the right
// cost.
pub spec fn is_line(choice: Break, words: [Word], rules: Rules) -> Bool {
  if not (choice.start.word < choice.end <= words.size) { return false }
  held = words[choice.start.word..choice.end]
  indent = choice.start.indent
  widening = line.widening_needed(held, indent, choice.ending.tail(), choice.width, rules)
  spare = line.spare_room(held, indent, choice.width, rules)
  narrowing = rules.column.width - choice.width
  line.can_write(held, indent, choice.ending.tail(), choice.width, rules)
    and (every at in choice.start.word + 1..choice.end { not words[at].is_head() })
    and (choice.ending == ending_before(choice.end, spare, words)
      or ends_for_waived_head(choice, spare, words))
    and choice.cost.narrowed
      == (if narrowing > 0 and not rules.column.narrows_freely { 1 } else { 0 })
    and choice.cost.fallbacks == fallbacks(choice.ending, words[choice.end - 1])
    and choice.cost.unevenness == widening * widening + narrowing * narrowing
}

// How many ruled lines this takes, with the blank ones after it.
pub spec fn height(choice: Break) -> Int {
  claim result >= 1

  if choice.ending is :gap(:blank_lines(count)) { 1 + count } else { 1 }
}

// A head opens a column, and so may any word that has the custom's letter.
pub spec fn may_start(word: Word, lines_above: Int, rules: Rules) -> Bool {
  if lines_above % rules.column.lines != 0 { return not word.is_head() }
  rules.opening_letter is none or word.is_head() or lines_above == 0 or word.has_opening_letter
}

// The blank lines after this one are in the same column.
pub spec fn stays_in_column(choice: Break, lines_above: Int, column_lines: Count) -> Bool {
  lines_above % column_lines + height(choice) <= column_lines
}

// A width may only change from one column to the next, and then by no more than the step.
pub spec fn may_follow(width: Width, width_above: Width, lines_above: Int, rules: Rules) -> Bool {
  width == width_above
    or (lines_above % rules.column.lines == 0 and rules.column.is_within_step(width_above, width))
}

// The plan writes all the rest of the passage from `start`, below this many lines.
pub spec fn finishes(
  plan: [Break],
  start: Start,
  lines_above: Int,
  words: [Word],
  rules: Rules,
) -> Bool {
  decreases plan.size

  if plan.size == 0 {
    return start.word == words.size
      and start.indent is none
      and (not rules.must_end_on_last_line or lines_above % rules.column.lines == 0)
  }

  first = plan[0]
  first.start == start
    and is_line(first, words, rules)
    and rules.column.has_width(first.width)
    and may_start(words[start.word], lines_above, rules)
    and stays_in_column(first, lines_above, rules.column.lines)
    and (plan.size == 1
      or may_follow(plan[1].width, first.width, lines_above + height(first), rules))
    and finishes(plan[1..], first.next_start(), lines_above + height(first), words, rules)
}

pub spec fn length(plan: [Break]) -> Int { plan.sum(choice => height(choice)) }

pub spec fn is_layout(plan: [Break], words: [Word], rules: Rules) -> Bool {
  finishes(plan, Start { word: 0 }, 0, words, rules)
}

pub spec fn fits(plan: [Break], words: [Word], rules: Rules, most_columns: Int) -> Bool {
  is_layout(plan, words, rules) and length(plan) <= most_columns * rules.column.lines
}

// How many narrowed columns count against a plan that's below this many lines.
pub spec fn narrowed(plan: [Break], lines_above: Int, column_lines: Count) -> Int {
  decreases plan.size

  first = plan.first() else return 0
  (if lines_above % column_lines == 0 { first.cost.narrowed } else { 0 })
    + narrowed(plan[1..], lines_above + height(first), column_lines)
}

// What decides between two layouts. Less is better, and each item only breaks the ties before it.
pub spec fn rank(plan: [Break], rules: Rules) -> (Int, Int, Int, Int) {
  (
    narrowed(plan, 0, rules.column.lines),
    plan.sum(choice => choice.cost.fallbacks),
    plan.sum(choice => choice.cost.unevenness),
    length(plan),
  )
}
