import ./draft
import ./fixtures { plenty_of_parchment, rules_text, small_rules, words_of }
import ./rules_file

fn sample_rules() -> Rules {
  small_rules(10, 2, "gap s inside 3\nunstretched wb\nletter נ 1\nletter נ\u{5c4} 2")
}

test "reads words, gaps and heads" {
  words = read("# a comment\nab aW \{s}\n\n\{head} b a", sample_rules())
  expect words.map(word => word.text()) == ["ab", "aW", "b", "a"]
  expect words.map(word => word.source_line) == [2, 2, 4, 4]
  expect words.map(word => word.is_head) == [false, false, true, false]
  expect words.map(word => word.gap_after?.name else "") == ["", "s", "", ""]
  expect words[1].width() == 200 and words[1].allowance() == 300
}

test "nothing widens in a word that contains an unstretched name" {
  expect read("wb Wwba bw", sample_rules()).map(word => word.allowance()) == [0, 0, 100]
}

test "a name is still unstretched if one of its letters has a mark" {
  letters = "letter ש 1\nletter ש\u{5c1} 1\nletter ד 1 to 2\nletter י 1"
  rules = small_rules(10, 2, "{letters}\nunstretched שדי")
  expect read("שדי ש\u{5c1}די ש\u{5c1}ד", rules).map(word => word.allowance()) == [0, 0, 100]
}

type Alphabet = hebrew | yiddish | latin | capitals

// Ways of typing letters, each with what a reader sees: its letters, and the marks on each.
table Typed           | alphabet: Alphabet | text: Str         | seen: Str {
  alef                | :hebrew            | "א"               | "alef"
  wide_alef           | :hebrew            | "\u{fb21}"        | "alef"
  lamed               | :hebrew            | "ל"               | "lamed"
  dotted_lamed        | :hebrew            | "ל\u{5c4}"        | "lamed+dot"
  alef_lamed          | :hebrew            | "\u{fb4f}"        | "alef lamed"
  shin                | :hebrew            | "ש"               | "shin"
  right_shin          | :hebrew            | "ש\u{5c1}"        | "shin+right"
  composed_right_shin | :hebrew            | "\u{fb2a}"        | "shin+right"
  left_shin           | :hebrew            | "ש\u{5c2}"        | "shin+left"
  dagesh_then_right   | :hebrew            | "ש\u{5bc}\u{5c1}" | "shin+dagesh+right"
  right_then_dagesh   | :hebrew            | "ש\u{5c1}\u{5bc}" | "shin+dagesh+right"
  vav                 | :yiddish           | "ו"               | "vav"
  dotted_vav          | :yiddish           | "ו\u{5c4}"        | "vav+dot"
  yod                 | :yiddish           | "י"               | "yod"
  pointed_yod         | :yiddish           | "י\u{5b7}"        | "yod+patah"
  vav_vav             | :yiddish           | "\u{5f0}"         | "vav vav"
  dotted_vav_vav      | :yiddish           | "\u{5f0}\u{5c4}"  | "vav vav+dot"
  vav_yod             | :yiddish           | "\u{5f1}"         | "vav yod"
  yod_yod             | :yiddish           | "\u{5f2}"         | "yod yod"
  composed_yod_yod    | :yiddish           | "\u{fb1f}"        | "yod yod+patah"
  a                   | :latin             | "a"               | "a"
  e                   | :latin             | "e"               | "e"
  long_e              | :latin             | "\u{113}"         | "e+macron"
  o                   | :latin             | "o"               | "o"
  ae                  | :latin             | "æ"               | "a e"
  long_ae             | :latin             | "\u{1e3}"         | "a e+macron"
  oe                  | :latin             | "œ"               | "o e"
  long_oe             | :latin             | "œ\u{304}"        | "o e+macron"
  capital_a           | :capitals          | "A"               | "A"
  capital_e           | :capitals          | "E"               | "E"
  capital_o           | :capitals          | "O"               | "O"
  capital_ae          | :capitals          | "Æ"               | "A E"
  long_capital_ae     | :capitals          | "\u{1e2}"         | "A E+macron"
  capital_oe          | :capitals          | "Œ"               | "O E"
}

fn Alphabet.ways(self) -> List<Typed> { Typed.all.filter(typed => typed.alphabet == self) }

// Every letter of the alphabet may widen by 1 mm.
fn rules_measuring(alphabet: Alphabet, setting: Str) -> Rules {
  letters = alphabet.ways().map(typed => "letter {typed.text} 1 to 2\n").join("")
  rules_file.read(
    "column-width 10\ncolumn-lines 1\nspace 1\n{letters}{setting}\n{plenty_of_parchment}"
  )
}

fn typed_text(typed: [Typed]) -> Text { typed.map(each => each.text).join("") }

fn as_seen(typed: [Typed]) -> List<Set<Text>> {
  typed.flat_map(
    each => each.seen.words().map(letter => Set.of(letter.split('+').map(part => Text(part))))
  )
}

test "a word is unstretched just if a reader would see the name in it, with all its marks" {
  alphabet = each(Alphabet.all)
  ways = alphabet.ways()
  name = [each(ways), each(ways)]
  rules = rules_measuring(alphabet, "unstretched {typed_text(name)}")
  wanted = as_seen(name)
  for first in ways {
    for second in ways {
      for third in ways {
        word = [first, second, third]
        seen = as_seen(word)
        var has_name = false
        for start in 0..seen.size - wanted.size + 1 {
          var matched = 0
          for at, parts in wanted {
            if seen[start + at].has_all(parts) { matched += 1 }
          }

          if matched == wanted.size { has_name = true }
        }

        allowance = read(typed_text(word), rules)[0].allowance()
        expect (word, allowance) == (word, if has_name { 0 } else { 300 })
      }
    }
  }
}

fn is_drafted(text: Str, rules: Rules) -> Bool {
  _ = draft.make(words_of(text, rules), rules) catch _ { return false }
  true
}

test "a word may open a column just if a reader would see the custom's letter at its start" {
  alphabet = each(Alphabet.all)
  ways = alphabet.ways()
  letter = each(ways)
  rules = rules_measuring(alphabet, "columns-begin-with {letter.text}\ngap p line-end 1")
  wanted = as_seen([letter])
  var words = List<List<Typed>>()
  for first in ways {
    words.push([first])
    for second in ways { words.push([first, second]) }
  }

  for word in words {
    seen = as_seen(word)
    var begins_with_it = seen.size >= wanted.size
    for at, parts in wanted { begins_with_it = begins_with_it and seen[at].has_all(parts) }

    // A column has one line, so the word has to open the second.
    text = "{letter.text} \{p} {typed_text(word)}"
    expect (word, is_drafted(text, rules)) == (word, begins_with_it)
  }
}

test "a dotted letter is one letter, with a width of its own" {
  expect read("ננ\u{5c4}", sample_rules())[0].letters.map(letter => letter.width) == [100, 200]
}

fn complaint(file: Str) -> Text {
  _ = read(file, sample_rules()) catch mistake { return "{mistake.line else 0}: {mistake.message}" }
  "accepted"
}

test "nothing in the text is silently dropped" {
  expect complaint("a\nazb") == "2: the rules give no width for 'z' (U+007A), in 'azb'"
  expect complaint("נ\u{5b8}")
    == "1: the rules give no width for 'נ\u{5b8}' (U+05E0 U+05B8), in 'נ\u{5b8}'"
  expect complaint("a \{p} b") == "1: the rules have no gap called \{p}"
  expect complaint("# only a comment") == "0: there are no words to write"
}

test "any letter that can be measured is read as that letter, wherever it stands" {
  letter = "{Char(u8(each(33..127)))}{each("", "\u{5c4}", "\u{fe0f}\u{20e3}", "\u{200d}")}"
  rules = rules_file.read(rules_text(10, 2, "letter {letter} 1")) catch _ { return }
  words = read("{letter}a {letter}\n{letter}\n a{letter} {letter}a{letter}", rules)
  expect words.map(word => word.text())
    == ["{letter}a", letter, letter, "a{letter}", "{letter}a{letter}"]
}

test "a marker needs its words" {
  expect complaint(each("\n\{s} a", "a\n\{s}", "a \{s}\n\{s} b"))
    == "2: the gap \{s} has to be between two words"
}

test "a head needs its word" {
  expect complaint(each("a\n\{head}", "a\n\{head}\n\{s} b", "\n\{head} \{head} b"))
    == "2: \{head} has to come just before a word"
}

table Token | text: Str {
  short     | "a"
  long      | "abW"
  dotted    | "נ\u{5c4}נ"
}

test "the words that are read are the words of the file" (
  first: Token,
  rest: List<(Token, Bool, Bool, Bool)>,
) {
  var file = Text(first.text), expected: List<(Text, Bool)> = [(first.text, false)]
  for (token, has_gap, is_head, is_new_line) in rest {
    if has_gap { file.add(" \{s}") }
    if is_head { file.add(" \{head}") }
    file.add(if is_new_line { "\r\n" } else { " \t" })
    file.add(token.text)
    expected.push((token.text, is_head))
  }

  words = read(file, sample_rules())
  expect words.map(word => (word.text(), word.is_head)) == expected
  for index, (_, has_gap, _, _) in rest { expect (words[index].gap_after is not none) == has_gap }
}
