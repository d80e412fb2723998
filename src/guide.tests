import unicode
import ./fixtures { small_rules, words_of }

fn guide_for(passage: Str, rules: Rules) -> Text {
  text(draft.make(words_of(passage, rules), rules), rules)
}

test "shows sheets, columns, gaps and the tightest and loosest lines" {
  gaps = "gap s inside 2\ngap s indent 2\ngap p line-end 3\ngap p blank-lines 1"
  parchment = "sheet 5\nsheet 18\nsheet 20\nmargin 2\ngutter 1\ncolumns-per-sheet 2 to 8"
  passage = """
    aaaW aaaaW aaaaaa aaaaaa
    \{head} a \{s} b aaaa \{s} bbb aa \{p}
    aaaa \{p} b
    """
  expect guide_for(passage, small_rules(6, 4, gaps, parchment)) == """
    Draft for review: 37 letters, 11 words, 11 lines, 3 columns, 2 sheets.
    Tightest: column 1, line 3 (and 1 other line), widened by 0.00.
    Loosest: column 1, line 1, widened by 2.00.
    {key}

    Sheet 1 is number 2 in your list, 18.00 wide. It has 2 columns, with 1.00 to spare.

    Column 1
    line  widen  share  notes     | text
       1   2.00    67%  loosest   | aaaW
       2   1.00    33%            | aaaaW
       3   0.00         tightest  | aaaaaa
       4   0.00         tightest  | aaaaaa

    Column 2
    line  widen  share  notes                  | text
       1                head, \{s} inside       | a [4.00] b
       2                \{s} indent (fallback)  | aaaa [2.00]
       3                                       | [3.00] bbb
       4                \{p} line-end           | aa [4.00]

    Sheet 2 is number 3 in your list, 20.00 wide. It has 1 column, with 10.00 to spare.

    Column 3
    line  widen  share  notes                       | text
       1                \{p} blank-lines (fallback)  | aaaa [2.00]
       2                                            | [6.00]
       3                                            | b [5.00]

    """
}

test "each sheet's spare room goes by its own columns, and the last column may be narrowed" {
  parchment = "sheet 15 x 2\nmargin 2\ngutter 1\ncolumns-per-sheet 1 to 8"
  rules = small_rules(5, 1, "narrow-widths 4 3\nwidth-step 1", parchment)
  guide = guide_for("aaaaa aaaa aaa bb", rules)
  expect guide.lines()[1] == "Narrowed: 3 columns." and guide.ends_with("| bb [2.00]\n")
  expect guide.lines().filter(line => line.starts_with("Sheet") or line.starts_with("Column")) == [
    "Sheet 1 is number 1 in your list, 15.00 wide. It has 2 columns, with 1.00 to spare.",
    "Column 1",
    "Column 2, narrowed to 4.00",
    "Sheet 2 is number 2 in your list, 15.00 wide. It has 2 columns, with 3.00 to spare.",
    "Column 3, narrowed to 3.00",
    "Column 4, narrowed to 4.00",
  ]
}

test "a column whose full lines are all alike has no marks" {
  guide = guide_for("aW aW a", small_rules(3, 9))
  expect not guide.contains("tightest") and not guide.contains("loosest")
  expect guide.contains("Loosest: column 1, line 1 (and 1 other line), widened by 1.00.")
}

test "a passage with no full line has no tightest or loosest" {
  expect guide_for("a", small_rules(3, 9))
    .starts_with("Draft for review: 1 letter, 1 word, 1 line, 1 column, 1 sheet.\nLengths")
}

test "a Hebrew line's indent is kept on its right" {
  guide = guide_for("אא \{s} אא", small_rules(3, 9, "letter א 1\ngap s indent 1"))
  expect guide.ends_with("| אא [1.00]\n   2                            | \u{200f}[1.00] אא\n")
}

test "a Samaritan line's indent is kept on its right" {
  guide = guide_for(
    "\u{800}\u{800} \{s} \u{800}\u{800}",
    small_rules(3, 9, "letter \u{800} 1\ngap s indent 1"),
  )
  expect guide.ends_with("| \u{200f}[1.00] \u{800}\u{800}\n")
}

// Whether the indent is set to the right, on a line that has just this letter.
fn has_indent_on_right(letter: Char) -> Bool {
  rules = small_rules(3, 9, "letter {letter} 1\ngap s indent 2")
  guide_for("{letter} \{s} {letter}", rules).ends_with("| \u{200f}[2.00] {letter}\n")
}

fn letters_of(script: Str) -> List<Char> {
  var letters = List<Char>()
  for range in (unicode.property_ranges(script) else panic("Unicode has this script")).chunks(2) {
    for code in range[0]..=range[1] {
      if Char.of(u32(code)) is some(c) and unicode.is_letter(c) { letters.push(c) }
    }
  }

  letters
}

test "an indent is on the right for every letter of a script that's written from the right" {
  script =
    each("Hebrew", "Samaritan", "Phoenician", "Imperial_Aramaic", "Syriac", "Mandaic", "Arabic")
  for letter in letters_of(script) {
    expect (letter, has_indent_on_right(letter)) == (letter, true)
  }
}

test "an indent is on the left for every letter of a script that's written from the left" {
  script = each("Greek", "Coptic", "Cyrillic", "Armenian", "Ethiopic", "Gothic", "Tibetan")
  for letter in letters_of(script) {
    expect (letter, has_indent_on_right(letter)) == (letter, false)
  }
}
