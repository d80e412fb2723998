// Reads the scribe's rules, which have one setting on each line. README.md lists the settings.
part proofs/rules_file

import unicode
import ./length { Length }
import ./rules { Column, Count, Form, Gap, GapSize, Letter, NarrowWidths, Parchment, Rules, Width }
import ./source { Mistake }
import ./stated

table Setting    | word: Str            | usage: Str                 | may_repeat: Bool {
  column_width   | "column-width"       | "MM"                       | false
  column_lines   | "column-lines"       | "COUNT"                    | false
  narrow_widths  | "narrow-widths"      | "one to six widths, in MM" | false
  width_step     | "width-step"         | "MM"                       | false
  narrow_freely  | "narrow-freely"      | "nothing"                  | false
  space          | "space"              | "MM"                       | false
  letter         | "letter"             | "LETTER MM [to MM]"        | true
  unstretched    | "unstretched"        | "WORD"                     | true
  widen_by       | "widen-by"           | "MM"                       | false
  gap            | "gap"                | "NAME inside|indent MM [to MM], NAME line-end MM, or NAME blank-lines COUNT" | true
  opening_letter | "columns-begin-with" | "LETTER"                   | false
  ending         | "end-on-last-line"   | "nothing"                  | false
  sheet          | "sheet"              | "MM [x COUNT]"             | true
  margin         | "margin"             | "MM"                       | false
  gutter         | "gutter"             | "MM"                       | false
  sheet_columns  | "columns-per-sheet"  | "COUNT to COUNT"           | false
}

// What's wrong with the line that's being read.
type Problem { message: Text }

// The settings that have been read so far.
type Reader {
  seen: List<Setting> = [],
  column_width: Width? = none,
  column_lines: Count? = none,
  narrow_widths: NarrowWidths = [],
  width_step: Length? = none,
  space: Width? = none,
  letters: Map<Text, Letter> = Map(),
  unstretched: List<Text> = [],
  widen_by: Width? = none,
  gaps: Map<Text, Gap> = Map(),
  opening_letter: Text? = none,
  sheets: List<Width> = [],
  margin: Length? = none,
  gutter: Length? = none,
  sheet_columns: (Count, Count)? = none,
}

fn read_length(text: Str) -> Length {
  length.read(text) else fail Problem {
    message: "'{text}' isn't millimeters from 0 to 100000, with at most two decimal places",
  }
}

fn read_width(text: Str) -> Width {
  Width.of(read_length(text)) else fail Problem { message: "this width can't be 0" }
}

// Returns the widths from widest to narrowest, so that their order in the file never breaks a tie.
fn read_narrow_widths(texts: [Text]) -> List<Width> {
  claim if succeeds { stated.are_widths(texts, result) }

  var widths = List<Width>()
  for at, text in texts {
    invariant stated.are_widths(texts[..at], widths)

    width = read_width(text)
    if widths.has(width) {
      fail Problem { message: "the width {text} is already listed" }
    }

    widths.push(width)
  }

  widths.sorted().reversed()
}

fn read_size(least: Str, largest: Str? = none) -> GapSize {
  smallest = read_width(least)
  widest = read_width(largest else return GapSize { least: smallest })
  if widest < smallest {
    fail Problem { message: "the gap's largest size is below its least" }
  }

  GapSize { least: smallest, largest: widest }
}

fn read_count(text: Str) -> Count {
  if text.to_int() is some(number) and Count.of(number) is some(count) { return count }
  fail Problem { message: "'{text}' isn't a whole number from 1 to 1000" }
}

fn Reader.add_letter(edit self, text: Str, width: Width, widest: Width) {
  if unicode.grapheme_count(text) != 1 { fail Problem { message: "'{text}' isn't one letter" } }
  for sign in ["#", "\{"] {
    if text.starts_with(sign) {
      fail Problem { message: "'{sign}' has another use in the text" }
    }
  }

  if @letters.has(text) { fail Problem { message: "'{text}' is already measured" } }
  allowance = Length.of(widest - width)
    else fail Problem { message: "the limit for '{text}' is less than its width" }
  @letters[text] = Letter { text, width, allowance }
}

// A gap's forms go from the one that needs the most of its line to those that need none of it,
// since a fallback after one of those could never be used.
fn rank(form: Form) -> Int {
  match form {
    :inside(_) => 0
    :line_end(_) => 1
    :indent(_) | :blank_lines(_) => 2
  }
}

fn Reader.add_form(edit self, name: Str, form: Form) {
  if name == "head" {
    fail Problem { message: "\{head} marks a column's head, and not a gap" }
  }

  edit gap = @gaps.get_or_insert(name, Gap { name, forms: [] })
  if gap.forms.last() is some(before) and rank(before) >= rank(form) {
    fail Problem { message: "{form.word()} can't be a fallback for {before.word()}" }
  }

  gap.forms.push(form)
}

fn Reader.set_sheet_columns(edit self, fewest: Count, most: Count) {
  if fewest > most { fail Problem { message: "{fewest} is more than {most}" } }
  @sheet_columns = (fewest, most)
}

fn Reader.read_line(edit self, line: source.Line, earlier: ProofOnly<List<source.Line>>) {
  proved require @has_read(earlier)
  claim if succeeds { @has_read(earlier + [line]) }

  words = line.words
  setting = Setting.all.first_where(each => each.word == words[0])
    else fail Problem { message: "there's no setting called '{words[0]}'" }
  if @seen.has(setting) and not setting.may_repeat {
    fail Problem { message: "{setting.word} is already set" }
  }

  @seen.push_unique(setting)
  match (setting, words[1..]) {
    (:column_width, [width]) => @column_width = read_width(width)
    (:column_lines, [count]) => @column_lines = read_count(count)
    (:narrow_widths, widths) if 1 <= widths.size <= 6 => @narrow_widths = read_narrow_widths(widths)
    (:width_step, [step]) => @width_step = read_length(step)
    (:space, [width]) => @space = read_width(width)
    (:letter, [text, width]) => @add_letter(text, read_width(width), read_width(width))
    (:letter, [text, width, "to", widest]) =>
      @add_letter(text, read_width(width), read_width(widest))
    (:unstretched, [word]) => @unstretched.push(word)
    (:widen_by, [width]) => @widen_by = read_width(width)
    (:gap, [name, "inside", least]) => @add_form(name, :inside(read_size(least)))
    (:gap, [name, "inside", least, "to", largest]) =>
      @add_form(name, :inside(read_size(least, largest)))
    (:gap, [name, "line-end", width]) => @add_form(name, :line_end(read_width(width)))
    (:gap, [name, "indent", least]) => @add_form(name, :indent(read_size(least)))
    (:gap, [name, "indent", least, "to", largest]) =>
      @add_form(name, :indent(read_size(least, largest)))
    (:gap, [name, "blank-lines", count]) => @add_form(name, :blank_lines(read_count(count)))
    (:opening_letter, [text]) => @opening_letter = text
    (:ending | :narrow_freely, []) => {}
    (:sheet, [width]) => @sheets.push(read_width(width))
    (:sheet, [width, "x", count]) => @sheets.grow_by(read_count(count), read_width(width))
    (:margin, [width]) => @margin = read_length(width)
    (:gutter, [width]) => @gutter = read_length(width)
    (:sheet_columns, [fewest, "to", most]) =>
      @set_sheet_columns(read_count(fewest), read_count(most))
    else => fail Problem { message: "{setting.word} takes {setting.usage}" }
  }
}

fn missing(setting: Setting) -> Mistake {
  Mistake { line: none, message: "a setting is missing: {setting.word} {setting.usage}" }
}

// A misspelled name would protect no word, and nothing in the draft would show that.
fn Reader.check_measured(self, setting: Setting, text: Str) {
  for letter in unicode.graphemes(text) {
    if not @letters.has(letter) {
      fail Mistake { line: none, message: "{setting.word} has '{letter}', which isn't measured" }
    }
  }
}

fn Reader.finish(self) -> Rules {
  width = @column_width else fail missing(:column_width)
  if @narrow_widths.first() is some(widest) and widest >= width {
    fail Mistake {
      line: none,
      message: "narrow-widths has {length.show(widest)}, which isn't below column-width",
    }
  }

  column = Column {
    width,
    lines: @column_lines else fail missing(:column_lines),
    narrow_widths: @narrow_widths,
    width_step: @width_step,
    narrows_freely: @seen.has(:narrow_freely),
  }

  if @sheets.is_empty() { fail missing(:sheet) }
  (fewest_columns, most_columns) = @sheet_columns else fail missing(:sheet_columns)
  for word in @unstretched { @check_measured(:unstretched, word) }
  if @opening_letter is some(letter) and not @letters.has(letter) {
    fail Mistake { line: none, message: "columns-begin-with takes one measured letter" }
  }

  Rules {
    column,
    space: @space else fail missing(:space),
    letters: @letters,
    unstretched: @unstretched,
    widen_by: @widen_by,
    gaps: @gaps,
    opening_letter: @opening_letter,
    must_end_on_last_line: @seen.has(:ending),
    parchment: Parchment {
      sheets: @sheets,
      margin: @margin else fail missing(:margin),
      gutter: @gutter else fail missing(:gutter),
      fewest_columns,
      most_columns,
    },
  }
}

pub fn read(file: Str) -> Rules {
  claim if succeeds { stated.is_stated_by(result, source.lines(file)) }

  lines = source.lines(file)
  var reader = Reader {}
  for at, line in lines {
    invariant reader.has_read(lines[..at])

    reader.read_line(line, proof_only(lines[..at])) catch problem {
      fail Mistake { line: line.number, message: problem.message }
    }
  }

  reader.finish()
}
