// Runs the whole command on section gaps: their forms, their fallbacks and their largest sizes.
import server/scenarios
import /src/main { bad_input, key, one_sheet, printed, refused, scribe }

// The columns are 20 mm wide, and the gaps begin on line 7.
fn gap_rules(lines: Int, gaps: Str) -> Text {
  """
    column-width 20
    column-lines {lines}
    space 1
    letter a 2 to 5
    letter b 2
    letter c 1
    {gaps}
    sheet 200
    margin 5
    gutter 5
    columns-per-sheet 1 to 4
    """
}

const closed_gap = "gap s inside 4 to 6\ngap s indent 4 to 6"

test "a closed gap falls back before a head" with scenarios {
  rules = gap_rules(1, "gap s inside 4\ngap s indent 4")
  guide = """
    Draft for review: 4 letters, 2 words, 2 lines, 2 columns, 1 sheet.
    {key}

    Sheet 1 is number 1 in your list, 200.00 wide. It has 2 columns, with 145.00 to spare.

    Column 1
    line  widen  share  notes                  | text
       1                \{s} indent (fallback)  | aa [16.00]

    Column 2
    line  widen  share  notes  | text
       1                head   | [4.00] bb [12.00]

    """
  expect scribe(rules, "aa \{s} \{head} bb") == printed(guide)
}

test "no letter is widened to crowd the line before a head" with scenarios {
  rules = gap_rules(2, "gap s inside 4\ngap s line-end 4\ngap s indent 4")
  guide = """
    Draft for review: 14 letters, 5 words, 3 lines, 2 columns, 1 sheet.
    Tightest: column 1, line 1, widened by 3.00.
    Loosest: column 1, line 1, widened by 3.00.
    {key}

    Sheet 1 is number 1 in your list, 200.00 wide. It has 2 columns, with 145.00 to spare.

    Column 1
    line  widen  share  notes                    | text
       1   3.00    25%                           | aaaa bbbb
       2                \{s} line-end (fallback)  | aa [16.00]

    Column 2
    line  widen  share  notes             | text
       1                head, \{s} inside  | bb [4.00] ab [8.00]

    """
  expect scribe(rules, "aaaa bbbb aa \{s} \{head} bb \{s} ab") == printed(guide)
}

test "a head is named if the gap before it can only be inside a line" with scenarios {
  expect scribe(gap_rules(1, "gap s inside 4"), "aa \{s} \{head} bb") == refused(
    "the column opening at 'bb' (word 2, on line 1 of the text) can't be met, along with the gaps and earlier heads"
  )
}

test "a gap is named if its largest size leaves a line that can't be filled" with scenarios {
  first = "'bb' (word 1, on line 1 of the text)"
  expect scribe(gap_rules(4, closed_gap), "bb \{s} bb bbbbb") == refused(
    "the gap \{s} after {first} can't be met: once it's written as you allow, no line can be filled within the letters' limits, starting at {first}"
  )
}

test "a largest size below the least is a mistake in the rules" with scenarios {
  expect scribe(gap_rules(4, "gap s inside 6 to 4"), "aa \{s} bb")
    == bad_input("rules, line 7: the gap's largest size is below its least")
}

test "a line that's widened beside a gap shows its figures and marks" with scenarios {
  rules = gap_rules(4, closed_gap)
  guide = """
    Draft for review: 26 letters, 8 words, 4 lines, 1 column, 1 sheet.
    Tightest: column 1, line 2, widened by 1.00.
    Loosest: column 1, line 1, widened by 6.00.
    {key}

    Sheet 1 is number 1 in your list, 200.00 wide. It has 1 column, with 170.00 to spare.

    Column 1
    line  widen  share  notes                | text
       1   6.00   100%  \{s} inside, loosest  | aa [6.00] bb
       2   1.00     7%  tightest             | aaaaa bbbb
       3   3.00    50%  \{s} inside           | abb [6.00] abc
       4                \{s} inside           | aaaaa [4.00] bb [2.00]

    """
  expect scribe(rules, "aa \{s} bb aaaaa bbbb abb \{s} abc aaaaa \{s} bb") == printed(guide)
}

test "a line whose gaps take its spare room has no figures or marks" with scenarios {
  rules = gap_rules(4, "gap p indent 2 to 3\ngap s inside 2 to 10")
  guide = """
    Draft for review: 21 letters, 7 words, 5 lines, 2 columns, 1 sheet.
    Tightest: column 1, line 4, widened by 2.00.
    Loosest: column 1, line 4, widened by 2.00.
    {key}

    Sheet 1 is number 1 in your list, 200.00 wide. It has 2 columns, with 145.00 to spare.

    Column 1
    line  widen  share  notes       | text
       1                \{p} indent  | bb [16.00]
       2                \{s} inside  | [3.00] ab [9.00] bb
       3                \{p} indent  | bbbbb [10.00]
       4   2.00    33%  \{s} inside  | [3.00] aa [10.00] c

    Column 2
    line  widen  share  notes  | text
       1                       | bbbbbbb [6.00]

    """
  expect scribe(rules, "bb \{p} ab \{s} bb bbbbb \{p} aa \{s} c bbbbbbb") == printed(guide)
}

test "widening beside a gap counts toward evenness" with scenarios {
  rules = gap_rules(4, "gap s inside 4 to 5")
  guide = """
    Draft for review: 20 letters, 7 words, 3 lines, 1 column, 1 sheet.
    Tightest: column 1, line 1, widened by 2.00.
    Loosest: column 1, line 2, widened by 5.00.
    {key}

    Sheet 1 is number 1 in your list, 200.00 wide. It has 1 column, with 170.00 to spare.

    Column 1
    line  widen  share  notes                | text
       1   2.00    11%  tightest             | aaa bb aaa
       2   5.00    42%  \{s} inside, loosest  | c [5.00] aa aa
       3                                     | bbbbbbb [6.00]

    """
  expect scribe(rules, "aaa bb aaa c \{s} aa aa bbbbbbb") == printed(guide)
}

test "blank lines may end a column" with scenarios {
  rules = """
    column-width 8
    column-lines 3
    space 1
    letter a 1 to 3
    letter b 2
    gap book blank-lines 2
    {one_sheet}
    """
  guide = """
    Draft for review: 4 letters, 2 words, 4 lines, 2 columns, 1 sheet.
    {key}

    Sheet 1 is number 1 in your list, 120.00 wide. It has 2 columns, with 97.00 to spare.

    Column 1
    line  widen  share  notes               | text
       1                \{book} blank-lines  | ab [5.00]
       2                                    | [8.00]
       3                                    | [8.00]

    Column 2
    line  widen  share  notes  | text
       1                       | ba [5.00]

    """
  expect scribe(rules, "ab \{book} ba\n") == printed(guide)
}

test "a gap is named if there's no room for any of its forms" with scenarios {
  rules = """
    column-width 8
    column-lines 3
    space 1
    letter a 1 to 3
    letter b 2
    gap p inside 3
    gap p line-end 3
    {one_sheet}
    """
  expect scribe(rules, "bbb \{p} ab\n") == refused(
    "the gap \{p} after 'bbb' (word 1, on line 1 of the text) can't be met: there's no room for inside or line-end"
  )
}
