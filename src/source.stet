// What the rules file and the text file have in common: words on numbered lines, and comments.

// A mistake in a file. It has no line if something is missing from the file as a whole.
pub data Mistake { line: Int?, message: Text }

// A line that has at least one word.
pub data Line { number: Int, words: List<Text> }

// Editors add direction marks to Hebrew text unasked, and a byte-order mark to a file.
fn is_editor_mark(c: Char) -> Bool {
  c is '\u{61c}' | '\u{200e}' | '\u{200f}' | '\u{202a}'..='\u{202e}' | '\u{2066}'..='\u{2069}'
    | '\u{feff}'
}

// Whatever an editor shows as a new line has to end a comment, or the words below would be lost.
fn is_line_end(c: Char) -> Bool { c is '\n'..='\r' | '\u{85}' | '\u{2028}' | '\u{2029}' }

// A line's words are the runs of characters between its spaces. Each is given as code points.
spec fn runs(line: [Char]) -> [[Int]] {
  line.split_where(c => c.is_space()).filter(run => run.size > 0).map(run => code_points(run))
}

spec fn code_points(chars: [Char]) -> [Int] { chars.map(c => Int(u32(c))) }

spec fn is_blank_or_comment(line: [Char]) -> Bool {
  first = line.find_where(c => not c.is_space()) else return true
  line[first] == '#'
}

// The words on each line of a file, apart from the lines that are blank or begin with #.
spec fn words_by_line(file: Str) -> [[[Int]]] {
  visible = file.chars.remaining().filter(c => not is_editor_mark(c))
  visible
    .split_where(c => is_line_end(c))
    .filter(line => not is_blank_or_comment(line))
    .map(line => runs(line))
}

spec fn spelled(words: [Text]) -> [[Int]] { words.map(word => utf8_chars(word)) }

fn split_words(line: [Char]) -> List<Text> {
  claim spelled(result) == runs(line)
  claim every word in result { word.size > 0 }

  line.split_where(c => c.is_space()).filter(run => run.size > 0).map(run => Text.from_chars(run))
}

// Splits a file into words. Blank lines, and lines that begin with #, are left out.
pub fn lines(file: Str) -> List<Line> {
  claim result.map(line => spelled(line.words)) == words_by_line(file)
  claim every line in result {
    every word in line.words { word.size > 0 }
  }

  visible = file.char_list().filter(c => not is_editor_mark(c))
  parts = visible.split_where(c => is_line_end(c))
  var found = List<Line>(), number = 1, end = -1
  for at, part in parts {
    invariant found.map(line => spelled(line.words))
      == parts[..at].filter(line => not is_blank_or_comment(line)).map(line => runs(line))

    if part.first_where(c => not c.is_space()) is some(first) and first != '#' {
      found.push(Line { number, words: split_words(part) })
    }

    // CR LF counts as one line's end.
    end += part.size + 1
    if not (visible.get(end) == '\r' and visible.get(end + 1) == '\n') { number += 1 }
  }

  found
}

// Splitting a line into words loses nothing but its spaces.
pub proof fn runs_keep_the_letters(line: [Char]) {
  claim runs(line).flat_map(run => run) == code_points(line.filter(c => not c.is_space()))
  decreases line.size

  if line.find_where(c => c.is_space()) is some(end) {
    runs_keep_the_letters(line[end + 1..])
    prove line == line[..end] + [line[end]] + line[end + 1..]
    filter_all(line[..end], c => not c.is_space())
    prove runs(line)
      == (if end > 0 { [code_points(line[..end])] } else { [] }) + runs(line[end + 1..])
  } else {
    filter_all(line, c => not c.is_space())
  }
}

expect lines("\u{feff}a  b\r\n\n # note\n\u{200f}אב\u{a0}ג #")
  == [Line { number: 1, words: ["a", "b"] }, Line { number: 4, words: ["אב", "ג", "#"] }]

test "any kind of line ending ends a comment" {
  ending = each("\n", "\r\n", "\r", "\u{b}", "\u{c}", "\u{85}", "\u{2028}", "\u{2029}")
  expect lines("# note{ending}a{ending}{ending}b")
    == [Line { number: 2, words: ["a"] }, Line { number: 4, words: ["b"] }]
}

expect lines("\u{61c}# note\na\u{61c}b") == [Line { number: 2, words: ["ab"] }]
