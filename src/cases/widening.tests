// Runs the whole command on `widen-by`, which picks the letters that are widened.
import server/scenarios
import /src/main { bad_input, key, one_sheet, printed, scribe }

// The columns are 20 mm wide, and the settings begin on line 1.
fn widening_rules(settings: Str) -> Text {
  """
    {settings}
    column-width 20
    column-lines 3
    space 1
    letter a 1 to 5
    letter b 2
    letter c 1 to 9
    {one_sheet}
    """
}

test "widen-by widens a line's last letters, and the notes count them" with scenarios {
  rules = widening_rules("widen-by 2")
  guide = """
    Draft for review: 30 letters, 9 words, 3 lines, 1 column, 1 sheet.
    Tightest: column 1, line 2, widened by 5.00.
    Loosest: column 1, line 1, widened by 6.00.
    {key}

    Sheet 1 is number 1 in your list, 120.00 wide. It has 1 column, with 96.00 to spare.

    Column 1
    line  widen  share  notes             | text
       1   6.00    50%  last 3, loosest   | baaa baaa aa
            word 2, letter 4 (a) from 1.00 to 3.00
            word 3, letter 1 (a) from 1.00 to 3.00
            word 3, letter 2 (a) from 1.00 to 3.00
       2   5.00    63%  last 2, tightest  | baab abaa aa
            word 3, letter 1 (a) from 1.00 to 3.50
            word 3, letter 2 (a) from 1.00 to 3.50
       3                                  | aabaa ab baa [5.00]

    """
  expect scribe(rules, "baaa baaa aa baab abaa aa aabaa ab baa", "--letters") == printed(guide)
}

test "the picked letters are counted without --letters too" with scenarios {
  rules = widening_rules("widen-by 2")
  guide = """
    Draft for review: 30 letters, 9 words, 3 lines, 1 column, 1 sheet.
    Tightest: column 1, line 2, widened by 5.00.
    Loosest: column 1, line 1, widened by 6.00.
    {key}

    Sheet 1 is number 1 in your list, 120.00 wide. It has 1 column, with 96.00 to spare.

    Column 1
    line  widen  share  notes             | text
       1   6.00    50%  last 3, loosest   | baaa baaa aa
       2   5.00    63%  last 2, tightest  | baab abaa aa
       3                                  | aabaa ab baa [5.00]

    """
  expect scribe(rules, "baaa baaa aa baab abaa aa aabaa ab baa") == printed(guide)
}

test "one letter takes a small widening, and a line with none has no count" with scenarios {
  rules = widening_rules("widen-by 2")
  guide = """
    Draft for review: 33 letters, 9 words, 3 lines, 1 column, 1 sheet.
    Tightest: column 1, line 1, widened by 0.00.
    Loosest: column 1, line 2, widened by 1.00.
    {key}

    Sheet 1 is number 1 in your list, 120.00 wide. It has 1 column, with 96.00 to spare.

    Column 1
    line  widen  share  notes            | text
       1   0.00         tightest         | ba bbbab bbb
       2   1.00    25%  last 1, loosest  | abbaa bbaa aaaa
            word 3, letter 4 (a) from 1.00 to 2.00
       3                                 | aa baab aaba [5.00]

    """
  expect scribe(rules, "ba bbbab bbb abbaa bbaa aaaa aa baab aaba", "--letters") == printed(guide)
}

test "every letter that may widen is picked if there are too few" with scenarios {
  rules = widening_rules("widen-by 0.5")
  guide = """
    Draft for review: 20 letters, 5 words, 2 lines, 1 column, 1 sheet.
    Tightest: column 1, line 1, widened by 3.00.
    Loosest: column 1, line 1, widened by 3.00.
    {key}

    Sheet 1 is number 1 in your list, 120.00 wide. It has 1 column, with 96.00 to spare.

    Column 1
    line  widen  share  notes   | text
       1   3.00    38%  last 2  | bbbb aabbb
            word 2, letter 1 (a) from 1.00 to 2.50
            word 2, letter 2 (a) from 1.00 to 2.50
       2                        | ababb bba aba [1.00]

    """
  expect scribe(rules, "bbbb aabbb ababb bba aba", "--letters") == printed(guide)
}

test "the picked letters share in proportion to their allowances" with scenarios {
  rules = widening_rules("widen-by 2.5")
  guide = """
    Draft for review: 22 letters, 6 words, 2 lines, 1 column, 1 sheet.
    Tightest: column 1, line 1, widened by 6.00.
    Loosest: column 1, line 1, widened by 6.00.
    {key}

    Sheet 1 is number 1 in your list, 120.00 wide. It has 1 column, with 96.00 to spare.

    Column 1
    line  widen  share  notes   | text
       1   6.00    50%  last 2  | aab ca bacac
            word 3, letter 4 (a) from 1.00 to 3.00
            word 3, letter 5 (c) from 1.00 to 5.00
       2                        | ccabc abca cca [4.00]

    """
  expect scribe(rules, "aab ca bacac ccabc abca cca", "--letters") == printed(guide)
}

test "no letter of an unstretched word is picked" with scenarios {
  rules = widening_rules("unstretched aba\nwiden-by 2")
  guide = """
    Draft for review: 22 letters, 6 words, 2 lines, 1 column, 1 sheet.
    Tightest: column 1, line 1, widened by 5.00.
    Loosest: column 1, line 1, widened by 5.00.
    {key}

    Sheet 1 is number 1 in your list, 120.00 wide. It has 1 column, with 96.00 to spare.

    Column 1
    line  widen  share  notes   | text
       1   5.00    63%  last 2  | aa abbaa aba
            word 2, letter 4 (a) from 1.00 to 3.50
            word 2, letter 5 (a) from 1.00 to 3.50
       2                        | aaba abaa abab [2.00]

    """
  expect scribe(rules, "aa abbaa aba aaba abaa abab", "--letters") == printed(guide)
}

test "the count comes after heads and gaps, in narrowed columns too" with scenarios {
  rules = widening_rules(
    "gap s inside 3 to 4\ngap s indent 3 to 4\nnarrow-widths 18\nnarrow-freely\nwiden-by 1"
  )
  guide = """
    Draft for review: 47 letters, 12 words, 6 lines, 2 columns, 1 sheet.
    Narrowed: 2 columns.
    Tightest: column 2, line 2, widened by 0.00.
    Loosest: column 1, line 2, widened by 10.00.
    {key}

    Sheet 1 is number 1 in your list, 120.00 wide. It has 2 columns, with 77.00 to spare.

    Column 1, narrowed to 18.00
    line  widen  share  notes             | text
       1   4.00    25%  last 4, tightest  | aabaa ababa
            word 1, letter 5 (a) from 1.00 to 2.00
            word 2, letter 1 (a) from 1.00 to 2.00
            word 2, letter 3 (a) from 1.00 to 2.00
            word 2, letter 5 (a) from 1.00 to 2.00
       2  10.00    50%  last 5, loosest   | aa abaa
            word 1, letter 1 (a) from 1.00 to 3.00
            word 1, letter 2 (a) from 1.00 to 3.00
            word 2, letter 1 (a) from 1.00 to 3.00
            word 2, letter 3 (a) from 1.00 to 3.00
            word 2, letter 4 (a) from 1.00 to 3.00
       3   9.00    56%  last 4            | ab abaa
            word 1, letter 1 (a) from 1.00 to 3.25
            word 2, letter 1 (a) from 1.00 to 3.25
            word 2, letter 3 (a) from 1.00 to 3.25
            word 2, letter 4 (a) from 1.00 to 3.25

    Column 2, narrowed to 18.00
    line  widen  share  notes                              | text
       1   2.00    25%  head, \{s} inside, last 2, loosest  | baba [4.00] aaaab
            word 2, letter 3 (a) from 1.00 to 2.00
            word 2, letter 4 (a) from 1.00 to 2.00
       2   0.00         tightest                           | baaab aba aaab
       3                                                   | aaba [13.00]

    """
  expect scribe(
    rules,
    "aabaa ababa aa abaa ab abaa \{head} baba \{s} aaaab baaab aba aaab aaba",
    "--letters",
  ) == printed(guide)
}

test "the count takes in the letters that are added to keep within the limits" with scenarios {
  rules = widening_rules("widen-by 5")
  guide = """
    Draft for review: 18 letters, 4 words, 2 lines, 1 column, 1 sheet.
    Tightest: column 1, line 1, widened by 6.00.
    Loosest: column 1, line 1, widened by 6.00.
    {key}

    Sheet 1 is number 1 in your list, 120.00 wide. It has 1 column, with 96.00 to spare.

    Column 1
    line  widen  share  notes   | text
       1   6.00    75%  last 2  | baaa baaa aa
            word 3, letter 1 (a) from 1.00 to 4.00
            word 3, letter 2 (a) from 1.00 to 4.00
       2                        | aaaaaaaa [12.00]

    """
  expect scribe(rules, "baaa baaa aa aaaaaaaa", "--letters") == printed(guide)
}

test "widen-by 0 is a mistake in the rules" with scenarios {
  expect scribe(widening_rules("widen-by 0"), "baaa baaa aa baab abaa aa aabaa ab baa")
    == bad_input("rules, line 1: this width can't be 0")
}

test "letters are added to the pick until they can just hold the widening" with scenarios {
  rules = """
    column-width 16
    column-lines 3
    space 1
    letter a 1 to 3
    letter b 2
    widen-by 4
    {one_sheet}
    """
  guide = """
    Draft for review: 13 letters, 3 words, 2 lines, 1 column, 1 sheet.
    Tightest: column 1, line 1, widened by 6.00.
    Loosest: column 1, line 1, widened by 6.00.
    {key}

    Sheet 1 is number 1 in your list, 120.00 wide. It has 1 column, with 100.00 to spare.

    Column 1
    line  widen  share  notes   | text
       1   6.00   100%  last 3  | baa baaa
            word 2, letter 2 (a) from 1.00 to 3.00
            word 2, letter 3 (a) from 1.00 to 3.00
            word 2, letter 4 (a) from 1.00 to 3.00
       2                        | bbbbbb [4.00]

    """
  expect scribe(rules, "baa baaa bbbbbb\n", "--letters") == printed(guide)
}
