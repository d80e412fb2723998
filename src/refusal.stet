// Finds the requirement to name when there's no layout.
//
// Requirements are added back in turn: lines and gaps, each head in order, the opening letter and
// the ending. The first that leaves no layout is named. The layouts that are found on the way are
// never shown.
import ./breaks { Start }
import ./length
import ./line
import ./passage { Word }
import ./rules { Gap, Rules }
import ./search { NoPlan }
import ./sheets

// Each `word` is a place in the passage, from 0.
pub type Refusal =
  | too_wide(word: Int)
  | unfillable(word: Int)
  | gap_after(word: Int, gap: Gap)
  | head(word: Int)
  | opening_letter(word: Int, letter: Text)
  | ending
  | parchment(columns: Int)

// Where the search gets stuck, or none if there's a layout on enough parchment.
fn dead_end(words: [Word], rules: Rules) -> Start? {
  _ = search.best_plan(words, rules, 0) catch no_plan {
    return if no_plan is :stuck(start) { start } else { none }
  }

  none
}

fn without_heads_from(first: Int, words: [Word]) -> List<Word> {
  var kept = copy words
  for at in first..kept.size { kept[at].is_head = false }
  kept
}

// No line from `start` leads anywhere. A gap is at fault if the longest line stops at it, or if
// it's an indent that leaves no room for a word.
fn blame_line(start: Start, words: [Word], rules: Rules) -> Refusal {
  var end = start.word
  while end < words.size
      and line.write(words[start.word..end + 1], start.indent, 0, rules) is not none {
    end += 1
  }

  gap = words[end - 1].gap_after else return :unfillable(start.word)
  :gap_after(end - 1, gap)
}

// Each head only rules layouts out, so the first that leaves none can be found by halving.
fn blame_head(words: [Word], rules: Rules) -> Int {
  var heads = List<Int>()
  for at, word in words {
    if word.is_head { heads.push(at) }
  }

  heads[heads.partition_point(at => dead_end(without_heads_from(at + 1, words), rules) is none)]
}

pub fn diagnose(no_plan: NoPlan, words: [Word], rules: Rules) -> Refusal {
  if no_plan is :too_long(columns) { return :parchment(columns) }
  if words.find_where(word => word.width() > rules.column.width) is some(at) {
    return :too_wide(at)
  }

  free_ending = Rules { ..rules, must_end_on_last_line: false }
  no_customs = Rules { ..free_ending, opening_letter: none }
  if dead_end(without_heads_from(0, words), no_customs) is some(start) {
    return blame_line(start, words, rules)
  }

  if dead_end(words, no_customs) is not none { return :head(blame_head(words, no_customs)) }
  if rules.opening_letter is some(letter) and dead_end(words, free_ending) is some(start) {
    return :opening_letter(start.word, letter)
  }

  :ending
}

fn place(at: Int, words: [Word]) -> Text {
  "'{words[at].text()}' (word {at + 1}, on line {words[at].source_line} of the text)"
}

pub fn Refusal.message(self, words: [Word], rules: Rules) -> Text {
  match self {
    :too_wide(at) =>
      "{place(at, words)} is {length.show(words[at].width())} mm wide, which is more than a column"
    :unfillable(at) =>
      "no line can be filled within the letters' limits, starting at {place(at, words)}"
    :gap_after(at, gap) =>
      "the gap \{{gap.name}} after {place(at, words)} can't be met: there's no room for "
        + gap.forms.map(form => form.word()).join(" or ")
    :head(at) =>
      "the column opening at {place(at, words)} can't be met, along with the gaps and earlier heads"
    :opening_letter(at, letter) => "columns-begin-with {letter} can't be met: no layout that keeps it gets past {place(at, words)}"
    :ending => "end-on-last-line can't be met: no layout ends on the last line of a column"
    :parchment(columns) => "there isn't enough parchment: the shortest layout has {columns.with_noun("column", "columns")}, "
      + "and the sheets hold {sheets.capacity(rules)}"
  }
}
