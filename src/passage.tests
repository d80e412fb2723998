import ./fixtures { rules_text, small_rules }
import ./rules_file

// The fixtures' rules, with a gap, an unstretched name and a letter that may be dotted.
fn reading_rules() -> Rules {
  small_rules(10, 2, "gap s inside 3\nunstretched wb\nletter נ 1\nletter נ\u{5c4} 2")
}

test "reads words, gaps and heads" {
  words = read("# a comment\nab aW \{s}\n\n\{head} b a", reading_rules())
  expect words.map(word => word.text()) == ["ab", "aW", "b", "a"]
  expect words.map(word => word.source_line) == [2, 2, 4, 4]
  expect words.map(word => word.is_head()) == [false, false, true, false]
  expect words.map(word => word.gap_after?.name else "") == ["", "s", "", ""]
  expect words[1].width() == 200 and words[1].allowance() == 300
}

test "nothing widens in a word that contains an unstretched name" {
  expect read("wb Wwba bw", reading_rules()).map(word => word.allowance()) == [0, 0, 100]
}

test "a dotted letter is one letter, with a width of its own" {
  expect read("ננ\u{5c4}", reading_rules())[0].letters.map(letter => letter.width) == [100, 200]
}

fn complaint(file: Str) -> Text {
  _ = read(file, reading_rules()) catch mistake {
    return "{mistake.line else 0}: {mistake.message}"
  }

  "accepted"
}

test "nothing in the text is silently dropped" {
  expect complaint("a\nazb") == "2: the rules give no width for 'z' (U+007A), in 'azb'"
  expect complaint("נ\u{5b8}")
    == "1: the rules give no width for 'נ\u{5b8}' (U+05E0 U+05B8), in 'נ\u{5b8}'"
  expect complaint("a \{p} b") == "1: the rules have no gap called \{p}"
  expect complaint("# only a comment") == "0: there are no words to write"
}

test "any letter that can be measured is read as that letter, wherever it stands" {
  letter = "{Char(u8(each(33..127)))}{each("", "\u{5c4}", "\u{fe0f}\u{20e3}", "\u{200d}")}"
  rules = rules_file.read(rules_text(10, 2, "letter {letter} 1")) catch _ { return }
  words = read("{letter}a {letter}\n{letter}\n a{letter} {letter}a{letter}", rules)
  expect words.map(word => word.text())
    == ["{letter}a", letter, letter, "a{letter}", "{letter}a{letter}"]
}

test "a marker needs its words" {
  expect complaint(each("\n\{s} a", "a\n\{s}", "a \{s}\n\{s} b"))
    == "2: the gap \{s} has to be between two words"
}

test "a head needs its word" {
  expect complaint(each("a\n\{head}", "a\n\{head}\n\{s} b", "\n\{head} \{head} b"))
    == "2: \{head} has to come just before a word"
}

table Token | text: Str {
  short     | "a"
  long      | "abW"
  dotted    | "נ\u{5c4}נ"
}

test "the words that are read are the words of the file" (
  first: Token,
  rest: List<(Token, Bool, Bool, Bool)>,
) {
  var file = Text(first.text), expected: List<(Text, Bool)> = [(first.text, false)]
  for (token, has_gap, is_head, is_new_line) in rest {
    if has_gap { file.add(" \{s}") }
    if is_head { file.add(" \{head}") }
    file.add(if is_new_line { "\r\n" } else { " \t" })
    file.add(token.text)
    expected.push((token.text, is_head))
  }

  words = read(file, reading_rules())
  expect words.map(word => (word.text(), word.is_head())) == expected
  for index, (_, has_gap, _, _) in rest { expect (words[index].gap_after is not none) == has_gap }
}
