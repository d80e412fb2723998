// Small rules that the tests share. Every letter and space is 1 mm wide, so a line of text in a
// test is as wide as it looks. `w` may widen by 1 mm and `W` by 3 mm.
import ./passage { Word }
import ./rules { Rules }
import ./rules_file

const alphabet = """
  space 1
  letter a 1
  letter b 1
  letter v 1
  letter w 1 to 2
  letter W 1 to 4
  """

pub const plenty_of_parchment = "sheet 1000 x 9\nmargin 2\ngutter 1\ncolumns-per-sheet 1 to 8"

pub fn rules_text(
  width: Int,
  lines: Int,
  more: Str = "",
  parchment: Str = plenty_of_parchment,
) -> Text {
  "column-width {width}\ncolumn-lines {lines}\n{alphabet}\n{more}\n{parchment}"
}

pub fn rules_of(file: Str) -> Rules {
  rules_file.read(file) catch e { panic("{e.message}") }
}

pub fn small_rules(
  width: Int,
  lines: Int,
  more: Str = "",
  parchment: Str = plenty_of_parchment,
) -> Rules {
  rules_of(rules_text(width, lines, more, parchment))
}

pub fn words_of(text: Str, rules: Rules) -> List<Word> {
  passage.read(text, rules) catch e { panic("{e.message}") }
}
