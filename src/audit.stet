// What it means for a draft to keep its fixed points, gaps and widths. It goes only by what would
// be on the parchment, and shares no code with the search. It's for claims, and `draft.make` is
// proved to meet it.
import ./draft { Row }
import ./line { WrittenWord }
import ./passage { Word, width_of }
import ./rules { Column, Form, Gap, Rules }

// What's blank between the last word of one line and the next word.
pub spec data Interval { rest_of_line: Int, whole_lines: Int, indent: Int }

spec fn has_form(interval: Interval, form: Form, is_widened: Bool) -> Bool {
  match form {
    :inside(_) => false
    :line_end(least) =>
      interval.rest_of_line >= least and interval.whole_lines == 0 and interval.indent == 0
    :indent(size) => interval.whole_lines == 0 and size.allows(interval.indent, is_widened)
    :blank_lines(count) => interval.whole_lines == count and interval.indent == 0
  }
}

spec fn had_room_for(rest_of_line: Int, form: Form, next: Word) -> Bool {
  match form {
    :inside(size) => not next.is_head() and rest_of_line >= size.least + width_of(next)
    :line_end(least) => rest_of_line >= least
    :indent(_) | :blank_lines(_) => true
  }
}

pub spec fn is_allowed(interval: Interval, gap: Gap?, next: Word, is_widened: Bool) -> Bool {
  required = gap else return interval == Interval { rest_of_line: 0, whole_lines: 0, indent: 0 }
  at = required.forms.find_where(form => had_room_for(interval.rest_of_line, form, next))
    else return false
  has_form(interval, required.forms[at], is_widened)
}

pub spec fn is_blank(row: Row) -> Bool { row.line.words.size == 0 }

// Whether the blank before a line's first word is right, given the rows above it and whether the
// line is widened. Gaps inside a line are covered by `line.is_well_written`.
pub spec fn keeps_gap(above: [Row], first: WrittenWord, is_widened: Bool) -> Bool {
  at = above.find_last_where(row => not is_blank(row))
    else return above.size == 0 and first.blank_before == 0
  before = above[at].line
  last = before.words.last() else return false
  interval = Interval {
    rest_of_line: before.blank_after,
    whole_lines: above.size - at - 1,
    indent: first.blank_before,
  }

  is_allowed(interval, last.word.gap_after, first.word, is_widened)
}

spec fn may_open_later_column(first: Word, rules: Rules) -> Bool {
  rules.opening_letter is none or first.is_head() or first.has_opening_letter
}

pub spec fn keeps_openings(row: Row, number: Int, rules: Rules) -> Bool {
  is_top = number % rules.column.lines == 0
  words = row.line.words
  (every at, written in words { not written.word.is_head() or (is_top and at == 0) })
    and if is_top {
      words.size > 0 and (number == 0 or may_open_later_column(words[0].word, rules))
    }
}

pub spec fn keeps_each_row(rows: [Row], rules: Rules) -> Bool {
  every number, row in rows {
    keeps_openings(row, number, rules)
      and (is_blank(row) or keeps_gap(rows[..number], row.line.words[0], row.line.is_widened()))
  }
}

pub spec fn keeps_traditions(rows: [Row], rules: Rules) -> Bool {
  keeps_each_row(rows, rules)
    and (rows.size == 0 or not is_blank(rows[rows.size - 1]))
    and (not rules.must_end_on_last_line or rows.size % rules.column.lines == 0)
}

pub spec fn is_listed(row: Row, column: Column) -> Bool {
  row.width <= column.width and (row.width == column.width or column.narrow_widths.has(row.width))
}

// A row has the width of the one above it, or is within the step of that if it opens a column.
pub spec fn keeps_step(row: Row, number: Int, above: Row, column: Column) -> Bool {
  if number % column.lines != 0 { return row.width == above.width }
  step = column.width_step else return true
  -step <= row.width - above.width <= step
}

pub spec fn keeps_widths(rows: [Row], column: Column) -> Bool {
  (every row in rows { is_listed(row, column) })
    and every number in 1..rows.size { keeps_step(rows[number], number, rows[number - 1], column) }
}
