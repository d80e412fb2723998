// What counts as a layout of the passage, and what it costs. Only claims use this.
import ./breaks { Break, Ending }
import ./line
import ./passage { Word, width_of }
import ./rules { Form, Gap, Rules }

// Whether a gap could take this form, if `spare` is left of the line before it.
pub spec fn has_room(form: Form, spare: Int, next: Word) -> Bool {
  match form {
    :inside(least) => spare >= least + width_of(next)
    :line_end(least) => spare >= least
    :indent(_) | :blank_lines(_) => true
  }
}

// The form that the gap has to take there.
pub spec fn first_with_room(gap: Gap, spare: Int, next: Word) -> Form? {
  at = gap.forms.find_where(form => has_room(form, spare, next)) else return none
  gap.forms[at]
}

// How a line has to end if it stops before the word at `end`. It's none if it can't stop there.
pub spec fn ending_before(end: Int, spare: Int, words: [Word]) -> Ending? {
  if not (0 < end < words.size) { return :last }
  gap = words[end - 1].gap_after else return :flush
  form = first_with_room(gap, spare, words[end]) else return none
  if form is :inside(_) { none } else { :gap(form) }
}

// 1 if a line that has this ending and last word uses a fallback, and otherwise 0.
pub spec fn fallbacks(ending: Ending, last: Word) -> Int {
  if ending is :gap(form) and last.gap_after is some(gap) and gap.forms.first() != form {
    1
  } else {
    0
  }
}

// The line can be written, has no head after its first word, ends as it must and has the right
// cost.
pub spec fn is_line(choice: Break, words: [Word], rules: Rules) -> Bool {
  if not (choice.start.word < choice.end <= words.size) { return false }
  held = words[choice.start.word..choice.end]
  indent = choice.start.indent
  widening = line.widening_needed(held, indent, choice.ending.tail(), rules)
  line.can_write(held, indent, choice.ending.tail(), rules)
    and (every at in choice.start.word + 1..choice.end { not words[at].is_head })
    and choice.ending == ending_before(choice.end, line.spare_room(held, indent, rules), words)
    and choice.cost.fallbacks == fallbacks(choice.ending, words[choice.end - 1])
    and choice.cost.unevenness == widening * widening
}
