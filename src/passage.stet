// The text to be written: words of measured letters, with its section gaps and column heads.
import unicode
import ./names { Spelling }
import ./rules { Gap, Letter, Rules }
import ./source { Mistake }

// Whether a word has to open a column.
//
// A text's own heads are all `required`. Only a refusal waives one, to see whether it's at fault.
// The word then needn't open a column, but a gap before it may still fall back as if it did.
pub type Head = no | required | waived

pub data Word {
  letters: List<Letter>,
  source_line: Int,          // where it is in the text file
  has_opening_letter: Bool,  // It begins with the custom's letter, however that's typed.
  head: Head = :no,
  gap_after: Gap? = none,
} where letters.size > 0

pub fn Word.is_head(self) -> Bool { @head is :required }

pub fn Word.text(self) -> Text { @letters.map(letter => letter.text).join("") }

pub spec fn width_of(word: Word) -> Int {
  claim result >= 0

  word.letters.sum(letter => letter.width)
}

pub spec fn allowance_of(word: Word) -> Int {
  claim result >= 0

  word.letters.sum(letter => letter.allowance)
}

pub fn Word.width(self) -> Int {
  claim result == width_of(self)

  @letters.sum(letter => letter.width)
}

pub fn Word.allowance(self) -> Int {
  claim result == allowance_of(self)

  @letters.sum(letter => letter.allowance)
}

// The code points help with vowel points and other marks that are hard to see.
fn unmeasured(letter: Str, word: Str) -> Text {
  codes = letter.char_list().map(c => "U+{Int(c).hex(4).upper_ascii()}").join(" ")
  "the rules give no width for '{letter}' ({codes}), in '{word}'"
}

spec fn spelling(letters: [Letter]) -> [u8] { letters.flat_map(letter => letter.text.bytes) }

// Each letter has the width and the allowance that the rules give it, except that nothing may widen
// in a word that contains an unstretched name.
pub spec fn is_measured(letters: [Letter], rules: Rules) -> Bool {
  word = spelling(letters).utf8() else return false
  if word.size > Size.max_items() { return false }  // No real text is that long.
  is_unstretched = any name in rules.unstretched {
    names.is_in(names.spell(name), names.spell(word))
  }

  every letter in letters {
    rules.letters.get(letter.text) is some(listed)
      and letter.width == listed.width
      and letter.allowance == if is_unstretched { 0 } else { listed.allowance }
  }
}

spec fn begins_with_opening_letter(letters: [Letter], rules: Rules) -> Bool {
  letter = rules.opening_letter else return false
  word = spelling(letters).utf8() else return false
  word.size <= Size.max_items() and names.is_at(0, names.spell(letter), names.spell(word))
}

fn measure(word: Str, seen: Spelling, line: Int, rules: Rules) -> List<Letter> {
  proved require seen == names.spell(word)
  claim if succeeds {
    spelling(result) == word.bytes and is_measured(result, rules)
  }

  is_unstretched = rules.unstretched.any(name => seen.contains(names.spell(name)))
  var letters = List<Letter>(), rest = word
  while not rest.is_empty() {
    invariant spelling(letters) + rest.bytes == word.bytes
    invariant every letter in letters {
      rules.letters.get(letter.text) is some(listed)
        and letter.width == listed.width
        and letter.allowance == if is_unstretched { 0 } else { listed.allowance }
    }

    text = unicode.first_graphemes(rest, 1)
    listed = rules.letters.get(text) else fail Mistake { line, message: unmeasured(text, word) }
    allowance = if is_unstretched { 0 } else { listed.allowance }
    letters.push(Letter { text, width: listed.width, allowance })
    rest = rest[text.size..]
  }

  letters
}

fn marker_name(token: Str) -> Str? { (try token.strip_prefix("\{")).strip_suffix("}") }

fn misplaced_gap(name: Str, line: Int) -> Mistake {
  Mistake { line, message: "the gap \{{name}} has to be between two words" }
}

fn misplaced_head(line: Int) -> Mistake {
  Mistake { line, message: "\{head} has to come just before a word" }
}

spec fn head_marker(is_head: Bool) -> [[u8]] {
  if is_head { ["\{head}".bytes] } else { [] }
}

// How a word stands in the text file, with the markers for its head and its gap.
spec fn tokens_of(word: Word) -> [[u8]] {
  gap: [[u8]] = if word.gap_after is some(gap) { ["\{{gap.name}}".bytes] } else { [] }
  head_marker(word.is_head()) + [spelling(word.letters)] + gap
}

spec fn tokens_on(line: source.Line) -> [[u8]] { line.words.map(token => token.bytes) }

spec fn is_as_ruled(word: Word, rules: Rules) -> Bool {
  letters = spelling(word.letters)
  is_marker = letters.starts_with("\{") and letters.ends_with("}")
  not is_marker
    and word.head is not :waived
    and is_measured(word.letters, rules)
    and word.has_opening_letter == begins_with_opening_letter(word.letters, rules)
    and if word.gap_after is some(gap) {
      gap.name != "head" and rules.gaps.get(gap.name) is some(listed) and gap.forms == listed.forms
    }
}

// The words, written out again with their markers, are exactly those of the file's lines.
pub spec fn is_reading_of(words: [Word], lines: [source.Line], rules: Rules) -> Bool {
  words.flat_map(word => tokens_of(word)) == lines.flat_map(line => tokens_on(line))
    and every word in words { is_as_ruled(word, rules) }
}

proof fn gap_adds_its_marker(earlier: [Word], words: [Word], token: Str) {
  require earlier.last() is some(was)
    and was.gap_after is none
    and words.last() is some(now)
    and now.letters == was.letters
    and now.head == was.head
    and now.gap_after is some(gap)
    and token.bytes == "\{{gap.name}}".bytes
  require words[..words.size - 1] == earlier[..earlier.size - 1]
  claim words.flat_map(word => tokens_of(word))
    == earlier.flat_map(word => tokens_of(word)) + [token.bytes]
}

// Reads the text file. `{head}` marks the next word as a column's head, and any other name in
// braces is a section gap.
pub fn read(file: Str, rules: Rules) -> List<Word> {
  claim if succeeds {
    result.size > 0 and result[result.size - 1].gap_after is none
  }

  claim if succeeds { is_reading_of(result, source.lines(file), rules) }

  lines = source.lines(file)
  opening = rules.opening_letter.map(letter => names.spell(letter))
  var words = List<Word>(), is_head = false, marker_line = 0
  for line_at, line in lines {
    invariant every word in words { is_as_ruled(word, rules) }
    invariant words.flat_map(word => tokens_of(word)) + head_marker(is_head)
      == lines[..line_at].flat_map(each => tokens_on(each))

    for at, token in line.words {
      invariant every word in words { is_as_ruled(word, rules) }
      invariant words.flat_map(word => tokens_of(word)) + head_marker(is_head)
        == lines[..line_at].flat_map(each => tokens_on(each)) + tokens_on(line)[..at]

      // These steps follow the one token that's added, which makes the proof much quicker.
      spec earlier = words
      prove tokens_on(line)[..at + 1] == tokens_on(line)[..at] + [token.bytes]
      name = marker_name(token) else {
        seen = names.spell(token)
        letters = measure(token, seen, line.number, rules)
        has_opening_letter = opening is some(letter) and seen.starts_with(letter)
        head: Head = if is_head { :required } else { :no }
        words.push(Word { letters, source_line: line.number, has_opening_letter, head })
        prove words.flat_map(word => tokens_of(word))
          == earlier.flat_map(word => tokens_of(word)) + head_marker(is_head) + [token.bytes]
        is_head = false
        continue
      }

      if is_head { fail misplaced_head(marker_line) }
      marker_line = line.number
      if name == "head" {
        is_head = true
        continue
      }

      gap = rules.gaps.get(name)
        else fail Mistake { line: line.number, message: "the rules have no gap called {token}" }
      edit before = words.last() else fail misplaced_gap(name, line.number)
      if before.gap_after is not none { fail misplaced_gap(name, line.number) }
      before.gap_after = Gap { name, forms: gap.forms }
      proof gap_adds_its_marker(earlier, words, token)
    }
  }

  if is_head { fail misplaced_head(marker_line) }
  last = words.last() else fail Mistake { line: none, message: "there are no words to write" }
  if last.gap_after is some(gap) { fail misplaced_gap(gap.name, marker_line) }
  words
}
