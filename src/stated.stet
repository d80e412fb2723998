// What a rules file says, as README.md's tables describe it. Only claims use this.
import ./length { Length }
import ./rules { Form, Gap, GapSize, Letter, Rules, Width }
import ./source { Line }

// The lines that begin with a setting's name.
pub spec fn given(lines: [Line], setting: Str) -> [Line] {
  lines.filter(line => line.words.size > 0 and line.words[0] == setting)
}

pub spec fn is_length(given: [Line], value: Int) -> Bool {
  given is [line] and line.words is [_, text] and length.read(text) is some(read) and read == value
}

pub spec fn is_optional_length(given: [Line], value: Length?) -> Bool {
  if value is some(read) { is_length(given, read) } else { given.size == 0 }
}

// The widths are just those in the texts, in any order.
pub spec fn are_widths(texts: [Text], widths: [Width]) -> Bool {
  texts.size == widths.size
    and (every text in texts {
      any width in widths { length.read(text) == width }
    })
    and (every width in widths {
      any text in texts { length.read(text) == width }
    })
}

pub spec fn are_narrow_widths(given: [Line], widths: [Width]) -> Bool {
  if widths.size == 0 { return given.size == 0 }
  given is [line] and line.words.size > 0 and are_widths(line.words[1..], widths)
}

pub spec fn is_count(given: [Line], value: Int) -> Bool {
  given is [line] and line.words is [_, text] and text.to_int() == value
}

pub spec fn is_range(given: [Line], fewest: Int, most: Int) -> Bool {
  given is [line]
    and line.words is [_, low, "to", high]
    and low.to_int() == fewest
    and high.to_int() == most
}

pub spec fn is_optional(given: [Line], value: Text?) -> Bool {
  text = value else return given.size == 0
  given is [line] and line.words is [_, word] and word == text
}

pub spec fn are_names(given: [Line], names: [Text]) -> Bool {
  given.size == names.size
    and every at, name in names { given[at].words is [_, word] and word == name }
}

pub spec fn is_letter(line: Line, name: Str, letter: Letter) -> Bool {
  match line.words {
    [_, text, width] =>
      text == name and length.read(width) == letter.width and letter.allowance == 0
    [_, text, width, "to", widest] => text == name
      and length.read(width) == letter.width
      and length.read(widest) is some(limit)
      and limit == letter.width + letter.allowance
    else => false
  }
}

// Each line gives one letter, and there are no others.
pub spec fn are_letters(given: [Line], letters: Map<Text, Letter>) -> Bool {
  entries = letters.entry_list()
  given.size == entries.size
    and every at, entry in entries { is_letter(given[at], entry.key, entry.value) }
}

pub spec fn is_sized(line: Line, form: Str, size: GapSize) -> Bool {
  match line.words {
    [_, _, word, least] =>
      word == form and length.read(least) == size.least and size.largest is none
    [_, _, word, least, "to", largest] => word == form
      and length.read(least) == size.least
      and size.largest is some(limit)
      and length.read(largest) == limit
    else => false
  }
}

pub spec fn is_form(line: Line, form: Form) -> Bool {
  match form {
    :inside(size) => is_sized(line, "inside", size)
    :line_end(width) => line.words is [_, _, "line-end", text] and length.read(text) == width
    :indent(size) => is_sized(line, "indent", size)
    :blank_lines(count) => line.words is [_, _, "blank-lines", text] and text.to_int() == count
  }
}

pub spec fn is_gap(given: [Line], name: Text, gap: Gap?) -> Bool {
  own = given.filter(line => line.words.size > 1 and line.words[1] == name)
  found = gap else return own.size == 0
  own.size == found.forms.size and every at, form in found.forms { is_form(own[at], form) }
}

// Each gap has the forms on its own lines, in their order.
pub spec fn are_gaps(given: [Line], gaps: Map<Text, Gap>) -> Bool {
  every name: Text { is_gap(given, name, gaps.get(name)) }
}

pub spec fn sheets_on(line: Line) -> [Int] {
  match line.words {
    [_, width] => [Int(length.read(width) else 0)]
    [_, width, "x", count] =>
      range_list(0, count.to_int() else 0).map(_ => Int(length.read(width) else 0))
    else => []
  }
}

pub spec fn are_sheets(given: [Line], widths: [Width]) -> Bool {
  given.flat_map(line => sheets_on(line)) == widths.map(width => Int(width))
}

pub spec fn is_stated_by(rules: Rules, lines: [Line]) -> Bool {
  parchment = rules.parchment
  is_length(given(lines, "column-width"), rules.column.width)
    and is_count(given(lines, "column-lines"), rules.column.lines)
    and are_narrow_widths(given(lines, "narrow-widths"), rules.column.narrow_widths)
    and is_optional_length(given(lines, "width-step"), rules.column.width_step)
    and (given(lines, "narrow-freely").size > 0) == rules.column.narrows_freely
    and is_length(given(lines, "space"), rules.space)
    and are_letters(given(lines, "letter"), rules.letters)
    and are_names(given(lines, "unstretched"), rules.unstretched)
    and is_optional_length(given(lines, "widen-by"), rules.widen_by)
    and are_gaps(given(lines, "gap"), rules.gaps)
    and is_optional(given(lines, "columns-begin-with"), rules.opening_letter)
    and (given(lines, "end-on-last-line").size > 0) == rules.must_end_on_last_line
    and are_sheets(given(lines, "sheet"), parchment.sheets)
    and is_length(given(lines, "margin"), parchment.margin)
    and is_length(given(lines, "gutter"), parchment.gutter)
    and is_range(
      given(lines, "columns-per-sheet"),
      parchment.fewest_columns,
      parchment.most_columns,
    )
}
