part of draft

spec fn is_right_so_far(rows: [Row], words: [Word], rules: Rules) -> Bool {
  words_in(rows) == words
    and (every row in rows { line.is_well_written(row.line, row.width, rules) })
    and audit.keeps_each_row(rows, rules)
}

// The rows hold the words before `start`, and leave the right blank for a line that starts there.
spec fn is_ready_for(rows: [Row], start: Start, words: [Word], rules: Rules) -> Bool {
  if start.word > words.size or not is_right_so_far(rows, words[..start.word], rules) {
    return false
  }

  if start.word == words.size {
    return rows.size == 0 or not audit.is_blank(rows[rows.size - 1])
  }

  every first: WrittenWord {
    every is_widened: Bool {
      if begins(first, is_widened, start, words[start.word]) {
        audit.keeps_gap(rows, first, is_widened)
      }
    }
  }
}

spec fn begins(first: WrittenWord, is_widened: Bool, start: Start, word: Word) -> Bool {
  first.word == word
    and if start.indent is some(size) {
      size.allows(first.blank_before, is_widened)
    } else {
      first.blank_before == 0
    }
}

proof fn keeps_one_more(rows: [Row], row: Row, rules: Rules) {
  require audit.keeps_each_row(rows, rules), audit.keeps_openings(row, rows.size, rules)
  require audit.is_blank(row) or audit.keeps_gap(rows, row.line.words[0], row.line.is_widened())
  claim audit.keeps_each_row(rows + [row], rules)
}

// The row at `at` was written from `choice`, and only its blank lines follow it.
proof fn leaves_right_gap(rows: [Row], at: Int, choice: Break, words: [Word], rules: Rules) {
  require layout.is_line(choice, words, rules), is_right_so_far(rows, words[..choice.end], rules)
  require waives_no_head(words)
  require 0 <= at and rows.size == at + layout.height(choice)
  require every later in at + 1..rows.size { audit.is_blank(rows[later]) }
  require rows[at].line.words.last() is some(last) and last.word == words[choice.end - 1]
  require rows[at].line.blank_after
    == if choice.ending is :flush {
      0
    } else {
      line.spare_room(
        words[choice.start.word..choice.end],
        choice.start.indent,
        choice.width,
        rules,
      )
    }

  claim is_ready_for(rows, choice.next_start(), words, rules)
}

spec fn may_add_width(rows: [Row], width: Width, rules: Rules) -> Bool {
  rules.column.has_width(width)
    and if rows.last() is some(above) { layout.may_follow(width, above.width, rows.size, rules) }
}

proof fn counts_every_narrowed_row(rows: [Row], rules: Rules) {
  require audit.keeps_widths(rows, rules.column)
  claim narrowed_columns(rows, rules) >= 0
  claim narrowed_columns(rows, rules) > 0 or every row in rows { row.width == rules.column.width }
  decreases rows.size

  if rows.size > 0 { counts_every_narrowed_row(rows[..rows.size - 1], rules) }
}

proof fn usual_widths_count_for_nothing(
  plan: [Break],
  start: Start,
  lines_above: Int,
  words: [Word],
  rules: Rules,
) {
  require layout.finishes(plan, start, lines_above, words, rules)
  require every choice in plan { choice.width == rules.column.width }
  claim layout.narrowed(plan, lines_above, rules.column.lines) == 0
  decreases plan.size

  if plan.first() is some(first) {
    usual_widths_count_for_nothing(
      plan[1..],
      first.next_start(),
      lines_above + layout.height(first),
      words,
      rules,
    )
  }
}
