// The text to be written: words of measured letters, with its section gaps and column heads.
import unicode
import ./rules { Gap, Letter, Rules }
import ./source { Mistake }

pub data Word {
  letters: List<Letter>,
  source_line: Int,  // where it is in the text file
  is_head: Bool = false,
  gap_after: Gap? = none,
}

pub fn Word.text(self) -> Text { @letters.map(letter => letter.text).join("") }
pub fn Word.width(self) -> Int { @letters.sum(letter => letter.width) }
pub fn Word.allowance(self) -> Int { @letters.sum(letter => letter.allowance) }

// The code points help with vowel points and other marks that are hard to see.
fn unmeasured(letter: Str, word: Str) -> Text {
  codes = letter.char_list().map(c => "U+{Int(c).hex(4).upper_ascii()}").join(" ")
  "the rules give no width for '{letter}' ({codes}), in '{word}'"
}

fn measure(word: Str, line: Int, rules: Rules) -> List<Letter> {
  is_unstretched = rules.unstretched.any(name => word.contains(name))
  var letters = List<Letter>()
  for text in unicode.graphemes(word) {
    letter = rules.letters.get(text) else fail Mistake { line, message: unmeasured(text, word) }
    letters.push(Letter { ..letter, allowance: if is_unstretched { 0 } else { letter.allowance } })
  }

  letters
}

fn marker_name(token: Str) -> Str? { (try token.strip_prefix("\{")).strip_suffix("}") }

fn misplaced_gap(name: Str, line: Int) -> Mistake {
  Mistake { line, message: "the gap \{{name}} has to be between two words" }
}

fn misplaced_head(line: Int) -> Mistake {
  Mistake { line, message: "\{head} has to come just before a word" }
}

// Reads the text file. `{head}` marks the next word as a column's head, and any other name in
// braces is a section gap.
pub fn read(file: Str, rules: Rules) -> List<Word> {
  claim if succeeds {
    result.size > 0 and result[result.size - 1].gap_after is none
  }

  var words = List<Word>(), is_head = false, marker_line = 0
  for line in source.lines(file) {
    for token in line.words {
      name = marker_name(token) else {
        letters = measure(token, line.number, rules)
        words.push(Word { letters, source_line: line.number, is_head })
        is_head = false
        continue
      }

      if is_head { fail misplaced_head(marker_line) }
      marker_line = line.number
      if name == "head" {
        is_head = true
        continue
      }

      gap = rules.gaps.get(name)
        else fail Mistake { line: line.number, message: "the rules have no gap called {token}" }
      edit before = words.last() else fail misplaced_gap(name, line.number)
      if before.gap_after is not none { fail misplaced_gap(name, line.number) }
      before.gap_after = gap
    }
  }

  if is_head { fail misplaced_head(marker_line) }
  last = words.last() else fail Mistake { line: none, message: "there are no words to write" }
  if last.gap_after is some(gap) { fail misplaced_gap(gap.name, marker_line) }
  words
}
