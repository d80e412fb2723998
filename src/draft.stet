// The finished layout: every line of the scroll, and the sheets that hold its columns.
part proofs/draft

import ./audit
import ./breaks { Break, Ending, Start }
import ./layout
import ./line { Line, WrittenWord }
import ./passage { Word }
import ./rules { Rules, Width }
import ./search
import ./sheets { Sheet }

// A ruled line of the scroll. One that's left blank for a gap has no words.
pub data Row { line: Line, width: Width, ending: Ending }

// The rows fill one column after another, and the columns one sheet after another.
pub data Draft { rows: List<Row>, sheets: List<Sheet> }

spec fn words_in(rows: [Row]) -> [Word] {
  rows.flat_map(row => row.line.words.map(written => written.word))
}

spec fn fallbacks_on(row: Row) -> Int {
  last = row.line.words.last() else return 0
  layout.fallbacks(row.ending, last.word)
}

spec fn unevenness_of(row: Row, rules: Rules) -> Int {
  if audit.is_blank(row) { return 0 }
  narrowing = rules.column.width - row.width
  line.widening_of(row.line) * line.widening_of(row.line) + narrowing * narrowing
}

// How many of the columns are narrower than usual.
spec fn narrowed_columns(rows: [Row], rules: Rules) -> Int {
  last = rows.last() else return 0
  above = rows[..rows.size - 1]
  opens_column = above.size % rules.column.lines == 0
  narrowed_columns(above, rules)
    + if opens_column and last.width < rules.column.width { 1 } else { 0 }
}

// The same as `layout.rank`, but going by how the columns were really ruled and the letters
// widened.
spec fn rank(rows: [Row], rules: Rules) -> (Int, Int, Int, Int) {
  (
    if rules.column.narrows_freely { 0 } else { narrowed_columns(rows, rules) },
    rows.sum(row => fallbacks_on(row)),
    rows.sum(row => unevenness_of(row, rules)),
    rows.size,
  )
}

// The gap before a waived head may fall back though it has room inside the line, which no draft may
// do. So a refusal can search such words, but they're never written out.
spec fn waives_no_head(words: [Word]) -> Bool {
  every word in words { word.head is not :waived }
}

// Adds one line of the plan, and any blank lines after it.
fn add_rows(edit rows: List<Row>, choice: Break, words: [Word], rules: Rules) {
  proved require waives_no_head(words)
  proved require is_ready_for(rows, choice.start, words, rules)
    and layout.is_line(choice, words, rules)
  proved require layout.may_start(words[choice.start.word], rows.size, rules)
  proved require layout.stays_in_column(choice, rows.size, rules.column.lines)
  proved require audit.keeps_widths(rows, rules.column) and may_add_width(rows, choice.width, rules)
  claim audit.keeps_widths(rows, rules.column) and rows.last()?.width == choice.width
  claim is_ready_for(rows, choice.next_start(), words, rules)
  claim rows.size == old rows.size + layout.height(choice)
  claim rank(rows, rules).0
    == rank(old rows, rules).0
      + if old rows.size % rules.column.lines == 0 { choice.cost.narrowed } else { 0 }
  claim rank(rows, rules).1 == rank(old rows, rules).1 + choice.cost.fallbacks
  claim rank(rows, rules).2 == rank(old rows, rules).2 + choice.cost.unevenness

  held = words[choice.start.word..choice.end]
  prove held.size > 0
    and line.can_write(held, choice.start.indent, choice.ending.tail(), choice.width, rules)
  written = line.write(held, choice.start.indent, choice.ending.tail(), choice.width, rules)
    else panic("the search only chooses lines that can be written")
  row = Row { line: written, width: choice.width, ending: choice.ending }
  prove every at, each in row.line.words { each.word == words[choice.start.word + at] }
  prove audit.keeps_openings(row, rows.size, rules)
  prove audit.keeps_gap(rows, row.line.words[0], row.line.is_widened())
  proof keeps_one_more(rows, row, rules)
  rows.push(row)
  spec with_words = rows

  blank = Row { ..row, line: Line { words: [], blank_after: choice.width } }
  for done in 0..choice.blank_lines() {
    invariant rows.size == with_words.size + done and rows[..with_words.size] == with_words
    invariant every at in with_words.size..rows.size { audit.is_blank(rows[at]) }
    invariant rank(rows, rules).1 == rank(with_words, rules).1
      and rank(rows, rules).2 == rank(with_words, rules).2
    invariant narrowed_columns(rows, rules) == narrowed_columns(with_words, rules)
    invariant audit.keeps_widths(rows, rules.column) and rows.last()?.width == choice.width
    invariant is_right_so_far(rows, words[..choice.end], rules)

    prove rows.size % rules.column.lines == old rows.size % rules.column.lines + 1 + done
    proof keeps_one_more(rows, blank, rules)
    rows.push(blank)
  }

  proof leaves_right_gap(rows, old rows.size, choice, words, rules)
}

fn write_rows(plan: [Break], words: [Word], rules: Rules) -> List<Row> {
  proved require waives_no_head(words) and layout.is_layout(plan, words, rules)
  claim words_in(result) == words
  claim every row in result { line.is_well_written(row.line, row.width, rules) }
  claim audit.keeps_traditions(result, rules) and audit.keeps_widths(result, rules.column)
  claim rank(result, rules) == layout.rank(plan, rules)

  var rows = List<Row>()
  spec var start = Start { word: 0 }
  for at, choice in plan {
    invariant is_ready_for(rows, start, words, rules) and rows.size == layout.length(plan[..at])
    invariant rank(rows, rules).0 + layout.narrowed(plan[at..], rows.size, rules.column.lines)
      == layout.rank(plan, rules).0
    invariant rank(rows, rules).1 == layout.rank(plan[..at], rules).1
      and rank(rows, rules).2 == layout.rank(plan[..at], rules).2
    invariant audit.keeps_widths(rows, rules.column)
      and (at >= plan.size or may_add_width(rows, plan[at].width, rules))
    invariant layout.finishes(plan[at..], start, rows.size, words, rules)

    add_rows(edit rows, choice, words, rules)
    spec start = choice.next_start()
  }

  rows
}

spec fn is_on_sheets(plan: [Break], used: [Sheet], words: [Word], rules: Rules) -> Bool {
  layout.is_layout(plan, words, rules)
    and sheets.is_grouping(used, layout.length(plan).ceil_div(rules.column.lines), rules)
}

pub fn make(words: [Word], rules: Rules) -> Draft {
  proved require waives_no_head(words)
  claim if succeeds { words_in(result.rows) == words }
  claim if succeeds {
    every row in result.rows { line.is_well_written(row.line, row.width, rules) }
  }

  claim if succeeds { audit.keeps_traditions(result.rows, rules) }
  claim if succeeds { audit.keeps_widths(result.rows, rules.column) }
  claim if succeeds {
    sheets.is_grouping(result.sheets, result.rows.size.ceil_div(rules.column.lines), rules)
  }

  claim if succeeds {
    sheets.is_in_order(result.sheets, result.rows.size.ceil_div(rules.column.lines), rules)
  }

  // If any layout can be put on the sheets in any way, there's a draft, and it's no worse.
  claim every other: List<Break> {
    every used: List<Sheet> {
      if is_on_sheets(other, used, words, rules) {
        succeeds and rank(result.rows, rules) <= layout.rank(other, rules)
      }
    }
  }

  // Unless it may be done freely, no column is narrowed if some layout does without.
  claim every other: List<Break> {
    every used: List<Sheet> {
      if is_on_sheets(other, used, words, rules)
          and not rules.column.narrows_freely
          and every choice in other { choice.width == rules.column.width } {
        succeeds and every row in result.rows { row.width == rules.column.width }
      }
    }
  }

  // The plan can always be traced back, written out and put on the sheets. These functions are left
  // out for their arithmetic, which could only overflow on a text that's too large for memory.
  claim never panics except [
    prelude.Slice.sum,
    breaks.Cost.plus,
    breaks.lines_from,
    breaks.size_inside,
    search.Search.try_line,
    search.best_plan,
    sheets.capacity,
    states.States.reach,
  ]

  most_columns = sheets.capacity(rules)
  prove every other: List<Break> {
    every used: List<Sheet> {
      if is_on_sheets(other, used, words, rules) { layout.fits(other, words, rules, most_columns) }
    }
  } by {
    sheets.no_grouping_holds_more(used, layout.length(other).ceil_div(rules.column.lines), rules)
  }

  plan = search.best_plan(words, rules, most_columns)
  rows = write_rows(plan, words, rules)
  proof counts_every_narrowed_row(rows, rules)
  prove every other: List<Break> {
    if layout.is_layout(other, words, rules)
        and every choice in other { choice.width == rules.column.width } {
      layout.narrowed(other, 0, rules.column.lines) == 0
    }
  } by {
    usual_widths_count_for_nothing(other, Start { word: 0 }, 0, words, rules)
  }

  used = sheets.group(rows.size.ceil_div(rules.column.lines), rules)
    else panic("the search stays within the parchment")
  Draft { rows, sheets: used }
}
