// The finished layout: every line of the scroll, and the sheets that hold its columns.
import ./audit
import ./breaks { Break, Ending }
import ./line { Line }
import ./passage { Word }
import ./rules { Rules }
import ./search
import ./sheets { Sheet }

// A ruled line of the scroll. One that's left blank for a gap has no words.
pub data Row { line: Line, ending: Ending }

// The rows fill one column after another, and the columns one sheet after another.
pub data Draft { rows: List<Row>, sheets: List<Sheet> }

spec fn words_in(rows: [Row]) -> [Word] {
  rows.flat_map(row => row.line.words.map(written => written.word))
}

fn write_rows(plan: [Break], words: [Word], rules: Rules) -> List<Row> {
  claim words_in(result) == words
  claim every row in result { line.is_well_written(row.line, rules) }

  var rows = List<Row>(), done: Size = 0
  for choice in plan {
    invariant done <= words.size and words_in(rows) == words[..done]

    written = line.write(words[done..choice.end], choice.start.indent, choice.ending.tail(), rules)
      else panic("the search only chooses lines that can be written")
    rows.push(Row { line: written, ending: choice.ending })
    done = choice.end

    blank = Line { words: [], blank_after: rules.column.width }
    for _ in 0..choice.blank_lines() { rows.push(Row { line: blank, ending: choice.ending }) }
  }

  if done != words.size { panic("a plan goes on to the last word") }
  rows
}

pub fn make(words: [Word], rules: Rules) -> Draft {
  claim if succeeds { words_in(result.rows) == words }
  claim if succeeds {
    every row in result.rows { line.is_well_written(row.line, rules) }
  }

  claim if succeeds { audit.keeps_traditions(result.rows, rules) }
  claim if succeeds {
    sheets.is_grouping(result.sheets, result.rows.size.ceil_div(rules.column.lines), rules)
  }

  plan = search.best_plan(words, rules, sheets.capacity(rules))
  rows = write_rows(plan, words, rules)
  if not audit.keeps_traditions(rows, rules) { panic("the search keeps the fixed points and gaps") }
  used = sheets.group(rows.size.ceil_div(rules.column.lines), rules)
    else panic("the search stays within the parchment")
  Draft { rows, sheets: used }
}
