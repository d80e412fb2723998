// The draft as a guide for the scribe to read.
import unicode
import ./draft { Draft, Row }
import ./length
import ./line { Line }
import ./rules { Form, Gap, Rules, Width }
import ./sheets { Sheet }

const key = """
  Lengths are in millimeters, and [9.00] is a blank of that width. "widen" is what a line's
  letters gain in all, and "share" is how much of its allowance each of them uses.
  """

// The line's widening, if its letters have to fill it. A line whose gaps take all its spare room
// says nothing about how tight the writing is.
fn looseness(row: Row) -> Int? {
  words = row.line.words
  if row.ending != :flush { return none }
  widening = row.line.widening()
  has_gap = words[0].blank_before > 0 or words.any(written => written.word.gap_after is not none)
  if has_gap and widening == 0 { none } else { widening }
}

fn gap_note(gap: Gap, is_used: fn(Form) -> Bool) -> Text {
  at = gap.forms.find_where(is_used) else panic("a gap is written in one of its forms")
  "\{{gap.name}} {gap.forms[at].word()}{if at > 0 { " (fallback)" } else { "" }}"
}

// The heads and gaps on a line.
fn fixed_point_notes(row: Row) -> List<Text> {
  var notes = List<Text>()
  for at, written in row.line.words {
    if written.word.is_head() { notes.push("head") }
    gap = written.word.gap_after else continue
    is_last = at == row.line.words.size - 1
    notes.push(gap_note(gap, form => if is_last {
      row.ending == :gap(form)
    } else {
      form is :inside(_)
    }))
  }

  notes
}

fn blank(width: Int) -> Text { "[{length.show(width)}]" }

// These are the blocks that Unicode keeps for scripts that are written from right to left.
fn is_right_to_left(c: Char) -> Bool {
  c is '\u{590}'..='\u{8ff}' | '\u{fb1d}'..='\u{fdff}' | '\u{fe70}'..='\u{fefc}'
    | '\u{10800}'..='\u{10fff}' | '\u{1e800}'..='\u{1efff}'
}

fn line_text(line: Line) -> Text {
  var parts = List<Text>()
  for at, written in line.words {
    follows_gap = if at == 0 {
      written.blank_before > 0
    } else {
      line.words[at - 1].word.gap_after is not none
    }

    if follows_gap { parts.push(blank(written.blank_before)) }
    parts.push(written.word.text())
  }

  if line.blank_after > 0 { parts.push(blank(line.blank_after)) }
  text = parts.join(" ")

  // Without a direction mark, a right-to-left line's indent would be shown at its far end.
  starts_on_right = text.char_list().any(c => is_right_to_left(c))
  if starts_on_right and line.words[0].blank_before > 0 { "\u{200f}{text}" } else { text }
}

// Rounds to the nearest whole percent.
fn percent(part: Int, whole: Int) -> Text { "{(100 * part + whole / 2) / whole}%" }

// A line for each widened letter.
fn letter_details(line: Line) -> Text {
  var text = ""
  for word_at, written in line.words {
    for at, extra in written.widening {
      if extra == 0 { continue }
      letter = written.word.letters[at]
      widths = "from {length.show(letter.width)} to {length.show(letter.width + extra)}"
      text.add("        word {word_at + 1}, letter {at + 1} ({letter.text}) {widths}\n")
    }
  }

  text
}

// What the table says beside a line.
type Entry { widen: Text, share: Text, notes: List<Text> }

// `least` and `most` are the looseness of the tightest and loosest lines in the row's column.
fn entry_for(row: Row, least: Int?, most: Int?, rules: Rules) -> Entry {
  var notes = fixed_point_notes(row)
  widening = looseness(row) else return Entry { widen: "", share: "", notes }
  if widening > 0 and rules.widen_by is not none { notes.push("last {row.line.picked_count()}") }
  if least != most and widening == least { notes.push("tightest") }
  if least != most and widening == most { notes.push("loosest") }
  share = if widening > 0 { percent(widening, row.line.picked_allowance()) } else { "" }
  Entry { widen: length.show(widening), share, notes }
}

fn column_entries(rows: [Row], rules: Rules) -> List<Entry> {
  widenings = rows.filter_map(row => looseness(row))
  least = widenings.min()
  most = widenings.max()
  rows.map(row => entry_for(row, least, most, rules))
}

fn column_text(rows: [Row], rules: Rules, shows_letters: Bool) -> Text {
  var cells: List<List<Text>> = [["line", "widen", "share", "notes", "|"]]
  for at, entry in column_entries(rows, rules) {
    cells.push(["{at + 1}", entry.widen, entry.share, entry.notes.join(", "), "|"])
  }

  // The text is added afterward, since the table would drop its direction marks.
  table_text = unicode.format_table(cells, [:right, :right, :right])
  starts = table_text.lines()
  var text = "{starts[0]} text\n"
  for at, row in rows {
    text.add("{starts[at + 1]} {line_text(row.line)}\n")
    if shows_letters { text.add(letter_details(row.line)) }
  }

  text
}

// Says where the first line with this widening is, and how many others tie with it.
fn extreme(label: Str, widening: Int, rows: [Row], column_lines: Int) -> Text {
  at = rows.find_where(row => looseness(row) == widening) else panic("some line has this widening")
  ties = rows.count(row => looseness(row) == widening) - 1
  others = if ties > 0 { " (and {ties.with_noun("other line", "other lines")})" } else { "" }
  place = "column {at / column_lines + 1}, line {at % column_lines + 1}"
  "{label}: {place}{others}, widened by {length.show(widening)}.\n"
}

fn summary(draft: Draft, widths: [Width], rules: Rules) -> Text {
  rows = draft.rows
  column_lines = rules.column.lines
  counts = [
    rows
      .sum(row => row.line.words.sum(each => each.word.letters.size))
      .with_noun("letter", "letters"),
    rows.sum(row => row.line.words.size).with_noun("word", "words"),
    rows.size.with_noun("line", "lines"),
    widths.size.with_noun("column", "columns"),
    draft.sheets.size.with_noun("sheet", "sheets"),
  ]

  var text = "Draft for review: {counts.join(", ")}.\n"
  narrowed = widths.count(width => width < rules.column.width)
  if narrowed > 0 {
    text.add("Narrowed: {narrowed.with_noun("column", "columns")}.\n")
  }

  widenings = rows.filter_map(row => looseness(row))
  if widenings.min() is some(least) { text.add(extreme("Tightest", least, rows, column_lines)) }
  if widenings.max() is some(most) { text.add(extreme("Loosest", most, rows, column_lines)) }
  "{text}{key}\n"
}

fn column_heading(number: Int, width: Width, rules: Rules) -> Text {
  narrowing = if width < rules.column.width { ", narrowed to {length.show(width)}" } else { "" }
  "Column {number}{narrowing}"
}

// `widths` are those of the sheet's own columns.
fn sheet_heading(number: Int, sheet: Sheet, widths: [Width], rules: Rules) -> Text {
  width = length.show(rules.parchment.sheets[sheet.index])
  spare = length.show(sheet.spare_width(widths, rules))
  "Sheet {number} is number {sheet.index + 1} in your list, {width} wide. "
    + "It has {sheet.columns.with_noun("column", "columns")}, with {spare} to spare."
}

pub fn text(draft: Draft, rules: Rules, shows_letters: Bool = false) -> Text {
  lines = rules.column.lines
  widths = draft.rows.chunks(lines).map(rows => rows[0].width)
  var guide = summary(draft, widths, rules), first = 0
  for at, sheet in draft.sheets {
    end = first + sheet.columns
    guide.add("\n{sheet_heading(at + 1, sheet, widths[first..end], rules)}\n")
    for column in first..end {
      rows = draft.rows[column * lines..].first_items(lines)
      heading = column_heading(column + 1, widths[column], rules)
      guide.add("\n{heading}\n{column_text(rows, rules, shows_letters)}")
    }

    first = end
  }

  guide
}
