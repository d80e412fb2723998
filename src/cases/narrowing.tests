// Runs the whole command on narrowed columns.
import server/scenarios
import /src/fixtures { rules_text }
import /src/main { bad_input, key, one_sheet, printed, refused, scribe }

// The columns are usually 12 mm wide, and may be narrowed to 10 or 8.
fn narrowing_rules(more: Str, lines: Int = 2, sheet: Int = 120) -> Text {
  """
    column-width 12
    column-lines {lines}
    space 1
    letter a 1 to 2
    letter b 2
    sheet {sheet}
    margin 2
    gutter 3
    columns-per-sheet 1 to 6
    narrow-widths 10 8
    {more}
    """
}

test "a column is narrowed to bring a word to the head of the next" with scenarios {
  guide = """
    Draft for review: 19 letters, 9 words, 4 lines, 2 columns, 1 sheet.
    Narrowed: 1 column.
    Tightest: column 1, line 1, widened by 1.00.
    Loosest: column 1, line 2 (and 1 other line), widened by 3.00.
    {key}

    Sheet 1 is number 1 in your list, 120.00 wide. It has 2 columns, with 93.00 to spare.

    Column 1, narrowed to 8.00
    line  widen  share  notes     | text
       1   1.00    50%  tightest  | ab ab
       2   3.00    75%  loosest   | aaa a

    Column 2
    line  widen  share  notes  | text
       1   3.00   100%  head   | ba aa b
       2                       | baa aba [3.00]

    """
  expect scribe(narrowing_rules(""), "ab ab aaa a \{head} ba aa b baa aba") == printed(guide)
}

test "no column is narrowed just for evenness" with scenarios {
  rules = narrowing_rules("end-on-last-line")
  guide = """
    Draft for review: 20 letters, 9 words, 4 lines, 2 columns, 1 sheet.
    Tightest: column 1, line 2, widened by 1.00.
    Loosest: column 1, line 1 (and 1 other line), widened by 4.00.
    {key}

    Sheet 1 is number 1 in your list, 120.00 wide. It has 2 columns, with 89.00 to spare.

    Column 1
    line  widen  share  notes     | text
       1   4.00    80%  loosest   | baa aaa
       2   1.00    33%  tightest  | aab ab b

    Column 2
    line  widen  share  notes  | text
       1   4.00   100%         | aab a a
       2                       | aaa [9.00]

    """
  expect scribe(rules, "baa aaa aab ab b aab a a aaa") == printed(guide)
}

test "narrow-freely narrows a column for evenness" with scenarios {
  rules = narrowing_rules("end-on-last-line\nnarrow-freely")
  guide = """
    Draft for review: 20 letters, 9 words, 4 lines, 2 columns, 1 sheet.
    Narrowed: 1 column.
    Tightest: column 2, line 1, widened by 1.00.
    Loosest: column 1, line 1 (and 1 other line), widened by 2.00.
    {key}

    Sheet 1 is number 1 in your list, 120.00 wide. It has 2 columns, with 91.00 to spare.

    Column 1, narrowed to 10.00
    line  widen  share  notes  | text
       1   2.00    40%         | baa aaa
       2   2.00    67%         | aab ab

    Column 2
    line  widen  share  notes  | text
       1   1.00    25%         | b aab a a
       2                       | aaa [9.00]

    """
  expect scribe(rules, "baa aaa aab ab b aab a a aaa") == printed(guide)
}

test "columns widen again by no more than the step" with scenarios {
  rules = narrowing_rules("width-step 2")
  guide = """
    Draft for review: 28 letters, 12 words, 5 lines, 3 columns, 1 sheet.
    Narrowed: 2 columns.
    Tightest: column 1, line 1 (and 3 other lines), widened by 0.00.
    Loosest: column 1, line 1 (and 3 other lines), widened by 0.00.
    {key}

    Sheet 1 is number 1 in your list, 120.00 wide. It has 3 columns, with 80.00 to spare.

    Column 1, narrowed to 8.00
    line  widen  share  notes  | text
       1   0.00                | aaa aab
       2   0.00                | a bbb

    Column 2, narrowed to 10.00
    line  widen  share  notes  | text
       1   0.00                | baa aaa a
       2   0.00                | abb bb

    Column 3
    line  widen  share  notes  | text
       1                head   | a aa baa [3.00]

    """
  expect scribe(rules, "aaa aab a bbb baa aaa a abb bb \{head} a aa baa") == printed(guide)
}

test "gaps and blank lines go by the width of their own column" with scenarios {
  rules = narrowing_rules(
    "gap p line-end 3\ngap p blank-lines 1\ngap s inside 3 to 4\ngap s indent 3 to 4",
    lines: 3,
  )
  guide = """
    Draft for review: 23 letters, 10 words, 6 lines, 2 columns, 1 sheet.
    Narrowed: 1 column.
    Tightest: column 1, line 1, widened by 1.00.
    Loosest: column 2, line 2, widened by 2.00.
    {key}

    Sheet 1 is number 1 in your list, 120.00 wide. It has 2 columns, with 91.00 to spare.

    Column 1, narrowed to 10.00
    line  widen  share  notes                       | text
       1   1.00    25%                              | bba aaa
       2                \{p} blank-lines (fallback)  | a ba aa [2.00]
       3                                            | [10.00]

    Column 2
    line  widen  share  notes                        | text
       1                head, \{s} indent (fallback)  | bab a [5.00]
       2   2.00    40%                               | [4.00] aaa aa
       3                                             | bab [7.00]

    """
  expect scribe(rules, "bba aaa a ba aa \{p} \{head} bab a \{s} aaa aa bab") == printed(guide)
}

test "the step is named if it's all that stands in the way" with scenarios {
  expect scribe(narrowing_rules("width-step 1"), "aba ba aaa b \{head} aa aba b aa ba") == refused(
    "width-step can't be met: every layout has two neighboring columns that differ by more"
  )
}

test "a sheet holds no more columns for their being narrowed" with scenarios {
  expect scribe(narrowing_rules("", sheet: 30), "ab ab aaa a \{head} ba aa b baa aba") == refused(
    "there isn't enough parchment: the shortest layout has 2 columns, and the sheets hold 1"
  )
}

test "a line that can only start in a narrowed column is said to be in one" with scenarios {
  rules = """
    column-width 10
    column-lines 5
    space 1
    letter a 3 to 8
    letter b 3
    {one_sheet}
    narrow-widths 8
    """
  expect scribe(rules, "a bbb") == refused(
    "no line can be filled within the letters' limits, starting at 'bbb' (word 2, on line 1 of the text), in a column narrowed to 8.00"
  )
}

test "a line after a gap is given the widest column that it can start in" with scenarios {
  rules = """
    column-width 12
    column-lines 5
    space 1
    letter a 1 to 4
    letter b 2
    gap s inside 3 to 4
    gap s indent 3 to 4
    narrow-widths 8 10
    {one_sheet}
    """
  expect scribe(rules, "a \{s} b bbb bbb") == refused(
    "the gap \{s} after 'a' (word 1, on line 1 of the text) can't be met: once it's written as you allow, "
      + "no line can be filled within the letters' limits, starting at 'bbb' (word 3, on line 1 of the text), in a column narrowed to 10.00"
  )
}

test "a narrow width that isn't below the usual one is a mistake in the rules" with scenarios {
  expect scribe("narrow-widths 10 12\n{rules_text(12, 2)}", "ab ab aaa a \{head} ba aa b baa aba")
    == bad_input("rules: narrow-widths has 12.00, which isn't below column-width")
}
