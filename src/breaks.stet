// The places where a line may end, given where it starts, and what each choice costs.
part proofs/breaks

import ./layout
import ./length { Length }
import ./line
import ./passage { Word, allowance_of, width_of }
import ./rules { Count, Form, Gap, GapSize, Rules, Width }

// A line starts at a word, after a gap if it has an `indent`.
pub data Start { word: Size, indent: GapSize? = none }

pub type Ending =
  | flush      // at the column's edge
  | gap(Form)  // at a section gap, in any form but `inside`
  | last       // at the end of the text

// Less is better. Fewer narrowed columns come first, then fewer fallback forms, and then evenness.
// Squaring each line's widening makes two slightly loose lines cheaper than one very loose one.
// What a line lacks of the usual width is squared and added too.
pub data Cost { narrowed: Int = 0, fallbacks: Int = 0, unevenness: i128 = 0 }

pub Cost is Ordered

pub fn Cost.plus(self, other: Cost) -> Cost {
  Cost {
    narrowed: @narrowed + other.narrowed,
    fallbacks: @fallbacks + other.fallbacks,
    unevenness: @unevenness + other.unevenness,
  }
}

// A line that holds the words from `start` up to, but not including, `end`. Its `width` is that of
// its column.
pub data Break { start: Start, width: Width, end: Size, ending: Ending, cost: Cost }

pub fn Break.next_start(self) -> Start {
  Start { word: @end, indent: if @ending is :gap(:indent(size)) { size } else { none } }
}

// What the line adds to a layout's cost. A narrowed column is counted once, at its first line.
pub fn Break.cost_below(self, lines_above: Int, column_lines: Count) -> Cost {
  if @cost.narrowed == 0 or lines_above % column_lines == 0 { return @cost }
  Cost { ..@cost, narrowed: 0 }
}

pub fn Break.blank_lines(self) -> Int {
  if @ending is :gap(:blank_lines(count)) { count } else { 0 }
}

// The least blank at the line's end, or none if it has to reach the edge.
pub fn Ending.tail(self) -> Length? {
  match self {
    :flush => none
    :gap(:line_end(width)) => width
    :gap(:inside(_) | :indent(_) | :blank_lines(_)) | :last => 0
  }
}

// The indent that a line can have if it starts at this word, if there's such a gap before it.
pub fn indent_at(word: Int, words: [Word]) -> GapSize? {
  claim result == layout.indent_at(word, words)

  if word == 0 { return none }
  gap = try words[word - 1].gap_after
  if gap.forms.first_where(form => form is :indent(_)) is some(:indent(size)) { size } else { none }
}

// The gap's size inside the line, if `spare` is room enough for both it and the next word.
fn size_inside(gap: Gap, spare: Int, next: Word) -> GapSize? {
  claim layout.first_with_room(gap, spare, next)
    == if result is some(size) { :inside(size) } else { form_at_end(gap, spare) }

  some(:inside(size)) = gap.forms.first() else return none
  if not next.is_head() and spare >= size.least + next.width() { size } else { none }
}

// The form that the gap takes if the line ends at it, with `spare` left: the first that has room.
fn form_at_end(gap: Gap, spare: Int) -> Form? {
  gap.forms.first_where(form => match form {
    :inside(_) => false
    :line_end(width) => spare >= width
    :indent(_) | :blank_lines(_) => true
  })
}

// No line is missing that has this start and width, and ends by `end`.
pub spec fn has_every_line(
  found: [Break],
  start: Start,
  width: Width,
  end: Int,
  words: [Word],
  rules: Rules,
) -> Bool {
  every choice: Break {
    if choice.start == start
        and choice.width == width
        and choice.end <= end
        and layout.is_line(choice, words, rules) {
      found.has(choice)
    }
  }
}

// Lists every line of this width that can be written from `start`. None of them runs on past a
// column's head.
pub fn lines_from(start: Start, width: Width, words: [Word], rules: Rules) -> List<Break> {
  claim every choice in result {
    choice.start == start and choice.width == width and layout.is_line(choice, words, rules)
  }

  claim has_every_line(result, start, width, words.size, words, rules)

  narrowing: i128 = rules.column.width - width
  is_counted = narrowing > 0 and not rules.column.narrows_freely
  least = Cost { narrowed: Int(is_counted), unevenness: narrowing * narrowing }
  var found = List<Break>(), spare = width - (start.indent?.least else 0)
  var allowance = 0, gap_growth: Int = start.indent?.growth() else 0
  for at in start.word..words.size {
    invariant every choice in found {
      choice.start == start and choice.width == width and layout.is_line(choice, words, rules)
    }

    invariant has_every_line(found, start, width, at, words, rules)
    invariant if start.word <= at <= words.size {
      is_running(start, width, at, spare, allowance, gap_growth, words, rules)
    }

    proof longer_lines_need_room(start, width, at, words, rules)
    word = words[at]
    spare -= word.width()
    allowance += word.allowance()
    if spare < 0 or (word.is_head() and at > start.word) { break }

    end = at + 1
    if end == words.size {
      found.push(Break { start, width, end, ending: :last, cost: least })
    } else if word.gap_after is some(gap) {
      next = words[end]
      inside = size_inside(gap, spare, next)

      // A gap ends the line if it can't be inside it. Before a waived head it may do either, since
      // that word stands for both a head and an ordinary word.
      may_end = inside is none or next.head is :waived
      if may_end and form_at_end(gap, spare) is some(form) {
        cost = Cost { ..least, fallbacks: if form == gap.forms[0] { 0 } else { 1 } }
        found.push(Break { start, width, end, ending: :gap(form), cost })
      }

      size = inside else break
      gap_growth += size.growth()
      spare -= size.least
    } else {
      widening: i128 = max(spare - gap_growth, 0)
      if widening <= allowance {
        cost = Cost { ..least, unevenness: least.unevenness + widening * widening }
        found.push(Break { start, width, end, ending: :flush, cost })
      }

      spare -= rules.space
    }
  }

  found
}
