// Finds the requirement to name when there's no layout.
//
// Requirements are added back in turn: lines and gaps, each head in order, the opening letter, the
// ending and the step between widths. The first that leaves no layout is named. The layouts that
// are found on the way are never shown.
import ./breaks { Start }
import ./length
import ./line
import ./passage { Word }
import ./rules { Column, Gap, Letter, Rules }
import ./search { DeadEnd, NoPlan }
import ./sheets

// Each `word` is a place in the passage, from 0.
pub type Refusal =
  | too_wide(word: Int)
  | unfillable(stuck: DeadEnd)
  | gap_after(word: Int, gap: Gap)                        // There's no room for the gap.
  | gap_before_line(word: Int, gap: Gap, stuck: DeadEnd)  // It leaves a line that can't be filled.
  | head(word: Int)
  | opening_letter(word: Int, letter: Text)
  | ending
  | width_step
  | parchment(columns: Int)

// Where the search gets stuck, or none if there's a layout on enough parchment.
fn dead_end(words: [Word], rules: Rules) -> DeadEnd? {
  _ = search.best_plan(words, rules, 0) catch no_plan {
    return if no_plan is :stuck(stuck) { stuck } else { none }
  }

  none
}

// Just dropping a head could lose a layout, since it lets the gap before it fall back. Waiving it
// keeps every layout that there is with the head, and every one that there is without it.
fn waive_heads_from(first: Int, words: [Word]) -> List<Word> {
  var eased = copy words
  for at in first..eased.size {
    if words[at].is_head() { eased[at].head = :waived }
  }

  eased
}

fn has_layout(words: [Word], rules: Rules) -> Bool { dead_end(words, rules) is none }

// The first word that can't be written, even if the text were to end with it. No line starts after
// `furthest`, so it's within a line of there.
fn first_unwritable(furthest: Int, words: [Word], rules: Rules) -> Int {
  var within_reach = List<Int>()
  for at in furthest..words.size {
    if not line.fits(words[furthest..at + 1], rules.column.width, rules) { break }
    within_reach.push(at)
  }

  furthest + within_reach.partition_point(at => has_layout(words[..at + 1], rules))
}

// Whether the section after a gap could be written alone, from the top of a column, if the gap
// might have any form and size. Its first line could then hold any words that fit, either flush or
// after the least indent.
fn could_other_form_help(gap_at: Int, words: [Word], rules: Rules) -> Bool {
  rest = words[gap_at + 1..]
  section = rest[..(rest.find_where(word => word.gap_after is not none) else rest.size - 1) + 1]

  // A passage can't begin with a gap, but a thin letter with no limit fills a line the same way.
  any_indent = Letter { text: "", width: 1, allowance: length.longest }
  indented = Word { ..section[0], letters: [any_indent] + section[0].letters }
  has_layout(section, rules) or has_layout([indented] + section[1..], rules)
}

// No line that starts at the dead end leads anywhere. The last gap before the word that can't be
// written is at fault if it has no room, or if it's what leaves a line that can't be filled.
fn blame_line(stuck: DeadEnd, words: [Word], rules: Rules) -> Refusal {
  stop = first_unwritable(stuck.start.word, words, rules)
  gap_at =
    words[..stop].find_last_where(word => word.gap_after is not none) else return :unfillable(stuck)
  gap = words[gap_at].gap_after else panic("this word has a gap")

  // If the word can start a line flush, the gap had room, and it's the column that's too narrow.
  if gap_at + 1 == stop and stuck.start != Start { word: stop } { return :gap_after(gap_at, gap) }
  if could_other_form_help(gap_at, words, rules) {
    :gap_before_line(gap_at, gap, stuck)
  } else {
    :unfillable(stuck)
  }
}

// Keeping a waived head only rules layouts out, so the first that leaves none can be found by
// halving.
fn blame_head(words: [Word], rules: Rules) -> Int {
  var heads = List<Int>()
  for at, word in words {
    if word.is_head() { heads.push(at) }
  }

  heads[heads.partition_point(at => has_layout(waive_heads_from(at + 1, words), rules))]
}

pub fn diagnose(no_plan: NoPlan, words: [Word], rules: Rules) -> Refusal {
  if no_plan is :too_long(columns) { return :parchment(columns) }
  if words.find_where(word => word.width() > rules.column.width) is some(at) {
    return :too_wide(at)
  }

  any_step = Rules { ..rules, column: Column { ..rules.column, width_step: none } }
  free_ending = Rules { ..any_step, must_end_on_last_line: false }
  no_customs = Rules { ..free_ending, opening_letter: none }
  headless = waive_heads_from(0, words)
  if dead_end(headless, no_customs) is some(stuck) {
    return blame_line(stuck, headless, no_customs)
  }

  if not has_layout(words, no_customs) { return :head(blame_head(words, no_customs)) }
  if rules.opening_letter is some(letter) and dead_end(words, free_ending) is some(stuck) {
    return :opening_letter(stuck.start.word, letter)
  }

  if rules.column.width_step is not none and has_layout(words, any_step) {
    :width_step
  } else {
    :ending
  }
}

fn place(at: Int, words: [Word]) -> Text {
  "'{words[at].text()}' (word {at + 1}, on line {words[at].source_line} of the text)"
}

fn unfillable_line(stuck: DeadEnd, words: [Word], rules: Rules) -> Text {
  first = place(stuck.start.word, words)
  reason = "no line can be filled within the letters' limits, starting at {first}"
  if stuck.widest == rules.column.width { return reason }
  "{reason}, in a column narrowed to {length.show(stuck.widest)}"
}

pub fn Refusal.message(self, words: [Word], rules: Rules) -> Text {
  match self {
    :too_wide(at) =>
      "{place(at, words)} is {length.show(words[at].width())} mm wide, which is more than a column"
    :unfillable(stuck) => unfillable_line(stuck, words, rules)
    :gap_after(at, gap) =>
      "the gap \{{gap.name}} after {place(at, words)} can't be met: there's no room for "
        + gap.forms.map(form => form.word()).join(" or ")
    :gap_before_line(at, gap, stuck) => "the gap \{{gap.name}} after {place(at, words)} can't be met: once it's written as you allow, "
      + unfillable_line(stuck, words, rules)
    :head(at) =>
      "the column opening at {place(at, words)} can't be met, along with the gaps and earlier heads"
    :opening_letter(at, letter) => "columns-begin-with {letter} can't be met: no layout that keeps it gets past {place(at, words)}"
    :ending => "end-on-last-line can't be met: no layout ends on the last line of a column"
    :width_step =>
      "width-step can't be met: every layout has two neighboring columns that differ by more"
    :parchment(columns) => "there isn't enough parchment: the shortest layout has {columns.with_noun("column", "columns")}, "
      + "and the sheets hold {sheets.capacity(rules)}"
  }
}
