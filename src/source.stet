// What the rules file and the text file have in common: words on numbered lines, and comments.
import unicode

// A mistake in a file. It has no line if something is missing from the file as a whole.
pub data Mistake { line: Int?, message: Text }

// A line that has at least one word.
pub data Line { number: Int, words: List<Text> }

// Editors add direction marks to Hebrew text unasked, and a byte-order mark to a file.
fn is_editor_mark(c: Char) -> Bool {
  c is '\u{200e}' | '\u{200f}' | '\u{202a}'..='\u{202e}' | '\u{2066}'..='\u{2069}' | '\u{feff}'
}

// Splits a file into words. Blank lines, and lines that begin with #, are left out.
pub fn lines(file: Str) -> List<Line> {
  var visible = ""
  for c in file.chars {
    if not is_editor_mark(c) { visible.push_char(c) }
  }

  var found = List<Line>()
  for index, line in visible.lines() {
    words = unicode.words(line)
    if words.first() is some(first) and not first.starts_with("#") {
      found.push(Line { number: index + 1, words: words.map(word => Text(word)) })
    }
  }

  found
}

expect lines("\u{feff}a  b\r\n\n # note\n\u{200f}אב\u{a0}ג #")
  == [Line { number: 1, words: ["a", "b"] }, Line { number: 4, words: ["אב", "ג", "#"] }]
