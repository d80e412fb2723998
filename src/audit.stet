// A second look at each draft's fixed points and gaps before it's shown. It goes only by what would
// be on the parchment, and shares no code with the search.
import ./draft { Row }
import ./line { WrittenWord }
import ./rules { Form, Gap, Rules }

// What's blank between the last word of one line and the next word.
data Interval { rest_of_line: Int, whole_lines: Int, indent: Int }

fn has_form(interval: Interval, form: Form) -> Bool {
  match form {
    :inside(_) => false
    :line_end(least) =>
      interval.rest_of_line >= least and interval.whole_lines == 0 and interval.indent == 0
    :indent(least) => interval.whole_lines == 0 and interval.indent >= least
    :blank_lines(count) => interval.whole_lines == count and interval.indent == 0
  }
}

fn had_room_for(interval: Interval, form: Form, next: WrittenWord) -> Bool {
  match form {
    :inside(least) => interval.rest_of_line >= least + next.word.width()
    :line_end(least) => interval.rest_of_line >= least
    :indent(_) | :blank_lines(_) => true
  }
}

fn is_allowed(interval: Interval, gap: Gap?, next: WrittenWord) -> Bool {
  required = gap else return interval == Interval { rest_of_line: 0, whole_lines: 0, indent: 0 }
  form = required.forms.first_where(each => had_room_for(interval, each, next)) else return false
  has_form(interval, form)
}

// Gaps inside a line aren't checked here, since `line.write` is proved to keep them.
fn keeps_gaps(rows: [Row]) -> Bool {
  var gap: Gap? = none, rest_of_line = 0, whole_lines = 0
  for row in rows {
    words = row.line.words
    if words.is_empty() {
      whole_lines += 1
      continue
    }

    interval = Interval { rest_of_line, whole_lines, indent: words[0].blank_before }
    if not is_allowed(interval, gap, words[0]) { return false }
    gap = words[words.size - 1].word.gap_after
    rest_of_line = row.line.blank_after
    whole_lines = 0
  }

  whole_lines == 0
}

fn may_open_later_column(first: WrittenWord, rules: Rules) -> Bool {
  letter = rules.opening_letter else return true
  first.word.is_head or first.word.letters[0].text == letter
}

fn keeps_openings(rows: [Row], rules: Rules) -> Bool {
  for number, row in rows {
    is_top = number % rules.column.lines == 0
    for at, written in row.line.words {
      if written.word.is_head and not (is_top and at == 0) { return false }
    }

    if is_top {
      first = row.line.words.first() else return false
      if number > 0 and not may_open_later_column(first, rules) { return false }
    }
  }

  true
}

pub fn keeps_traditions(rows: [Row], rules: Rules) -> Bool {
  ends_well = not rules.must_end_on_last_line or rows.size % rules.column.lines == 0
  ends_well and keeps_openings(rows, rules) and keeps_gaps(rows)
}
