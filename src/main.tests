// These tests run the real main on a simulated machine.
import server/scenarios { CommandResult, run_command, write_file }
import ./fixtures { rules_text }

fn with_tool(scene: fn()) { scenarios.run(main, autostart: false, scene) }

// Runs the command once, on files called "rules" and "text" that have these contents.
fn scribe(rules: Str, text: Str, options: Str = "") -> CommandResult {
  var ran: CommandResult? = none
  with_tool(() => {
    write_file("rules", rules)
    write_file("text", text)
    ran = run_command("rules text {options}")
  })

  ran else panic("the scene was played")
}

fn printed(guide: Str) -> CommandResult { CommandResult { exit_code: 0, stdout: guide } }

fn refused(reason: Str) -> CommandResult {
  CommandResult { exit_code: 1, stderr: "scribe: no draft: {reason}\n" }
}

fn bad_input(message: Str) -> CommandResult {
  CommandResult { exit_code: 2, stderr: "scribe: {message}\n" }
}

const one_sheet = "sheet 120\nmargin 2\ngutter 3\ncolumns-per-sheet 1 to 4"

// This is written out again, so that it checks the guide's own.
const key = """
  Lengths are in millimeters, and [9.00] is a blank of that width. "widen" is what a line's
  letters gain in all, and "share" is how much of its allowance each of them uses.
  """

test "a file that can't be used is named" with scenarios {
  with_tool(() => {
    expect run_command("rules text") == bad_input("rules: no such file or folder")
    write_file("rules", "\nspace 0")
    expect run_command("rules text") == bad_input("rules, line 2: this width can't be 0")
    write_file("rules", "")
    expect run_command("rules text") == bad_input("rules: a setting is missing: column-width MM")
    write_file("rules", rules_text(10, 2))
    write_file("text", "a \{s} b")
    expect run_command("rules text") == bad_input("text, line 1: the rules have no gap called \{s}")
  })
}

test "a guide is printed, or else a refusal and no guide" with scenarios {
  drafted = scribe(rules_text(3, 2), "aaa aW \{head} b")
  expect drafted.exit_code == 0 and drafted.stderr == ""
  expect drafted.stdout.ends_with("head   | b [2.00]\n")

  expect scribe(rules_text(3, 2), "aaa \{head} b") == refused(
    "the column opening at 'b' (word 2, on line 1 of the text) can't be met, along with the gaps and earlier heads"
  )
}

test "--letters gives the width of each widened letter" with scenarios {
  details = """
    | aw Wb
            word 1, letter 2 (w) from 1.00 to 1.50
            word 2, letter 1 (W) from 1.00 to 2.50
       2
    """
  expect scribe(rules_text(7, 2), "aw Wb aaa", "--letters").stdout.contains(details)
  expect not scribe(rules_text(7, 2), "aw Wb aaa").stdout.contains("word 1")
}

// The columns are 20 mm wide, and the gaps begin on line 7.
fn gap_rules(lines: Int, gaps: Str) -> Text {
  """
    column-width 20
    column-lines {lines}
    space 1
    letter a 2 to 5
    letter b 2
    letter c 1
    {gaps}
    sheet 200
    margin 5
    gutter 5
    columns-per-sheet 1 to 4
    """
}

test "a closed gap falls back before a head" with scenarios {
  rules = gap_rules(1, "gap s inside 4\ngap s indent 4")
  guide = """
    Draft for review: 4 letters, 2 words, 2 lines, 2 columns, 1 sheet.
    {key}

    Sheet 1 is number 1 in your list, 200.00 wide. It has 2 columns, with 145.00 to spare.

    Column 1
    line  widen  share  notes                  | text
       1                \{s} indent (fallback)  | aa [16.00]

    Column 2
    line  widen  share  notes  | text
       1                head   | [4.00] bb [12.00]

    """
  expect scribe(rules, "aa \{s} \{head} bb") == printed(guide)
}

test "no letter is widened to crowd the line before a head" with scenarios {
  rules = gap_rules(2, "gap s inside 4\ngap s line-end 4\ngap s indent 4")
  guide = """
    Draft for review: 14 letters, 5 words, 3 lines, 2 columns, 1 sheet.
    Tightest: column 1, line 1, widened by 3.00.
    Loosest: column 1, line 1, widened by 3.00.
    {key}

    Sheet 1 is number 1 in your list, 200.00 wide. It has 2 columns, with 145.00 to spare.

    Column 1
    line  widen  share  notes                    | text
       1   3.00    25%                           | aaaa bbbb
       2                \{s} line-end (fallback)  | aa [16.00]

    Column 2
    line  widen  share  notes             | text
       1                head, \{s} inside  | bb [4.00] ab [8.00]

    """
  expect scribe(rules, "aaaa bbbb aa \{s} \{head} bb \{s} ab") == printed(guide)
}

test "a head is named if the gap before it can only be inside a line" with scenarios {
  expect scribe(gap_rules(1, "gap s inside 4"), "aa \{s} \{head} bb") == refused(
    "the column opening at 'bb' (word 2, on line 1 of the text) can't be met, along with the gaps and earlier heads"
  )
}

const closed_gap = "gap s inside 4 to 6\ngap s indent 4 to 6"

test "a gap is named if its largest size leaves a line that can't be filled" with scenarios {
  first = "'bb' (word 1, on line 1 of the text)"
  expect scribe(gap_rules(4, closed_gap), "bb \{s} bb bbbbb") == refused(
    "the gap \{s} after {first} can't be met: once it's written as you allow, no line can be filled within the letters' limits, starting at {first}"
  )
}

test "a largest size below the least is a mistake in the rules" with scenarios {
  expect scribe(gap_rules(4, "gap s inside 6 to 4"), "aa \{s} bb")
    == bad_input("rules, line 7: the gap's largest size is below its least")
}

test "a line that's widened beside a gap shows its figures and marks" with scenarios {
  rules = gap_rules(4, closed_gap)
  guide = """
    Draft for review: 26 letters, 8 words, 4 lines, 1 column, 1 sheet.
    Tightest: column 1, line 2, widened by 1.00.
    Loosest: column 1, line 1, widened by 6.00.
    {key}

    Sheet 1 is number 1 in your list, 200.00 wide. It has 1 column, with 170.00 to spare.

    Column 1
    line  widen  share  notes                | text
       1   6.00   100%  \{s} inside, loosest  | aa [6.00] bb
       2   1.00     7%  tightest             | aaaaa bbbb
       3   3.00    50%  \{s} inside           | abb [6.00] abc
       4                \{s} inside           | aaaaa [4.00] bb [2.00]

    """
  expect scribe(rules, "aa \{s} bb aaaaa bbbb abb \{s} abc aaaaa \{s} bb") == printed(guide)
}

test "a line whose gaps take its spare room has no figures or marks" with scenarios {
  rules = gap_rules(4, "gap p indent 2 to 3\ngap s inside 2 to 10")
  guide = """
    Draft for review: 21 letters, 7 words, 5 lines, 2 columns, 1 sheet.
    Tightest: column 1, line 4, widened by 2.00.
    Loosest: column 1, line 4, widened by 2.00.
    {key}

    Sheet 1 is number 1 in your list, 200.00 wide. It has 2 columns, with 145.00 to spare.

    Column 1
    line  widen  share  notes       | text
       1                \{p} indent  | bb [16.00]
       2                \{s} inside  | [3.00] ab [9.00] bb
       3                \{p} indent  | bbbbb [10.00]
       4   2.00    33%  \{s} inside  | [3.00] aa [10.00] c

    Column 2
    line  widen  share  notes  | text
       1                       | bbbbbbb [6.00]

    """
  expect scribe(rules, "bb \{p} ab \{s} bb bbbbb \{p} aa \{s} c bbbbbbb") == printed(guide)
}

test "widening beside a gap counts toward evenness" with scenarios {
  rules = gap_rules(4, "gap s inside 4 to 5")
  guide = """
    Draft for review: 20 letters, 7 words, 3 lines, 1 column, 1 sheet.
    Tightest: column 1, line 1, widened by 2.00.
    Loosest: column 1, line 2, widened by 5.00.
    {key}

    Sheet 1 is number 1 in your list, 200.00 wide. It has 1 column, with 170.00 to spare.

    Column 1
    line  widen  share  notes                | text
       1   2.00    11%  tightest             | aaa bb aaa
       2   5.00    42%  \{s} inside, loosest  | c [5.00] aa aa
       3                                     | bbbbbbb [6.00]

    """
  expect scribe(rules, "aaa bb aaa c \{s} aa aa bbbbbbb") == printed(guide)
}

// The columns are usually 12 mm wide, and may be narrowed to 10 or 8.
fn narrowing_rules(more: Str, lines: Int = 2, sheet: Int = 120) -> Text {
  """
    column-width 12
    column-lines {lines}
    space 1
    letter a 1 to 2
    letter b 2
    sheet {sheet}
    margin 2
    gutter 3
    columns-per-sheet 1 to 6
    narrow-widths 10 8
    {more}
    """
}

test "a column is narrowed to bring a word to the head of the next" with scenarios {
  guide = """
    Draft for review: 19 letters, 9 words, 4 lines, 2 columns, 1 sheet.
    Narrowed: 1 column.
    Tightest: column 1, line 1, widened by 1.00.
    Loosest: column 1, line 2 (and 1 other line), widened by 3.00.
    {key}

    Sheet 1 is number 1 in your list, 120.00 wide. It has 2 columns, with 93.00 to spare.

    Column 1, narrowed to 8.00
    line  widen  share  notes     | text
       1   1.00    50%  tightest  | ab ab
       2   3.00    75%  loosest   | aaa a

    Column 2
    line  widen  share  notes  | text
       1   3.00   100%  head   | ba aa b
       2                       | baa aba [3.00]

    """
  expect scribe(narrowing_rules(""), "ab ab aaa a \{head} ba aa b baa aba") == printed(guide)
}

test "no column is narrowed just for evenness" with scenarios {
  rules = narrowing_rules("end-on-last-line")
  guide = """
    Draft for review: 20 letters, 9 words, 4 lines, 2 columns, 1 sheet.
    Tightest: column 1, line 2, widened by 1.00.
    Loosest: column 1, line 1 (and 1 other line), widened by 4.00.
    {key}

    Sheet 1 is number 1 in your list, 120.00 wide. It has 2 columns, with 89.00 to spare.

    Column 1
    line  widen  share  notes     | text
       1   4.00    80%  loosest   | baa aaa
       2   1.00    33%  tightest  | aab ab b

    Column 2
    line  widen  share  notes  | text
       1   4.00   100%         | aab a a
       2                       | aaa [9.00]

    """
  expect scribe(rules, "baa aaa aab ab b aab a a aaa") == printed(guide)
}

test "narrow-freely narrows a column for evenness" with scenarios {
  rules = narrowing_rules("end-on-last-line\nnarrow-freely")
  guide = """
    Draft for review: 20 letters, 9 words, 4 lines, 2 columns, 1 sheet.
    Narrowed: 1 column.
    Tightest: column 2, line 1, widened by 1.00.
    Loosest: column 1, line 1 (and 1 other line), widened by 2.00.
    {key}

    Sheet 1 is number 1 in your list, 120.00 wide. It has 2 columns, with 91.00 to spare.

    Column 1, narrowed to 10.00
    line  widen  share  notes  | text
       1   2.00    40%         | baa aaa
       2   2.00    67%         | aab ab

    Column 2
    line  widen  share  notes  | text
       1   1.00    25%         | b aab a a
       2                       | aaa [9.00]

    """
  expect scribe(rules, "baa aaa aab ab b aab a a aaa") == printed(guide)
}

test "columns widen again by no more than the step" with scenarios {
  rules = narrowing_rules("width-step 2")
  guide = """
    Draft for review: 28 letters, 12 words, 5 lines, 3 columns, 1 sheet.
    Narrowed: 2 columns.
    Tightest: column 1, line 1 (and 3 other lines), widened by 0.00.
    Loosest: column 1, line 1 (and 3 other lines), widened by 0.00.
    {key}

    Sheet 1 is number 1 in your list, 120.00 wide. It has 3 columns, with 80.00 to spare.

    Column 1, narrowed to 8.00
    line  widen  share  notes  | text
       1   0.00                | aaa aab
       2   0.00                | a bbb

    Column 2, narrowed to 10.00
    line  widen  share  notes  | text
       1   0.00                | baa aaa a
       2   0.00                | abb bb

    Column 3
    line  widen  share  notes  | text
       1                head   | a aa baa [3.00]

    """
  expect scribe(rules, "aaa aab a bbb baa aaa a abb bb \{head} a aa baa") == printed(guide)
}

test "gaps and blank lines go by the width of their own column" with scenarios {
  rules = narrowing_rules(
    "gap p line-end 3\ngap p blank-lines 1\ngap s inside 3 to 4\ngap s indent 3 to 4",
    lines: 3,
  )
  guide = """
    Draft for review: 23 letters, 10 words, 6 lines, 2 columns, 1 sheet.
    Narrowed: 1 column.
    Tightest: column 1, line 1, widened by 1.00.
    Loosest: column 2, line 2, widened by 2.00.
    {key}

    Sheet 1 is number 1 in your list, 120.00 wide. It has 2 columns, with 91.00 to spare.

    Column 1, narrowed to 10.00
    line  widen  share  notes                       | text
       1   1.00    25%                              | bba aaa
       2                \{p} blank-lines (fallback)  | a ba aa [2.00]
       3                                            | [10.00]

    Column 2
    line  widen  share  notes                        | text
       1                head, \{s} indent (fallback)  | bab a [5.00]
       2   2.00    40%                               | [4.00] aaa aa
       3                                             | bab [7.00]

    """
  expect scribe(rules, "bba aaa a ba aa \{p} \{head} bab a \{s} aaa aa bab") == printed(guide)
}

test "the step is named if it's all that stands in the way" with scenarios {
  expect scribe(narrowing_rules("width-step 1"), "aba ba aaa b \{head} aa aba b aa ba") == refused(
    "width-step can't be met: every layout has two neighboring columns that differ by more"
  )
}

test "a sheet holds no more columns for their being narrowed" with scenarios {
  expect scribe(narrowing_rules("", sheet: 30), "ab ab aaa a \{head} ba aa b baa aba") == refused(
    "there isn't enough parchment: the shortest layout has 2 columns, and the sheets hold 1"
  )
}

test "a narrow width that isn't below the usual one is a mistake in the rules" with scenarios {
  expect scribe("narrow-widths 10 12\n{rules_text(12, 2)}", "ab ab aaa a \{head} ba aa b baa aba")
    == bad_input("rules: narrow-widths has 12.00, which isn't below column-width")
}

// The columns are 20 mm wide, and the settings begin on line 1.
fn widening_rules(settings: Str) -> Text {
  """
    {settings}
    column-width 20
    column-lines 3
    space 1
    letter a 1 to 5
    letter b 2
    letter c 1 to 9
    {one_sheet}
    """
}

test "widen-by widens a line's last letters, and the notes count them" with scenarios {
  rules = widening_rules("widen-by 2")
  guide = """
    Draft for review: 30 letters, 9 words, 3 lines, 1 column, 1 sheet.
    Tightest: column 1, line 2, widened by 5.00.
    Loosest: column 1, line 1, widened by 6.00.
    {key}

    Sheet 1 is number 1 in your list, 120.00 wide. It has 1 column, with 96.00 to spare.

    Column 1
    line  widen  share  notes             | text
       1   6.00    50%  last 3, loosest   | baaa baaa aa
            word 2, letter 4 (a) from 1.00 to 3.00
            word 3, letter 1 (a) from 1.00 to 3.00
            word 3, letter 2 (a) from 1.00 to 3.00
       2   5.00    63%  last 2, tightest  | baab abaa aa
            word 3, letter 1 (a) from 1.00 to 3.50
            word 3, letter 2 (a) from 1.00 to 3.50
       3                                  | aabaa ab baa [5.00]

    """
  expect scribe(rules, "baaa baaa aa baab abaa aa aabaa ab baa", "--letters") == printed(guide)
}

test "the picked letters are counted without --letters too" with scenarios {
  rules = widening_rules("widen-by 2")
  guide = """
    Draft for review: 30 letters, 9 words, 3 lines, 1 column, 1 sheet.
    Tightest: column 1, line 2, widened by 5.00.
    Loosest: column 1, line 1, widened by 6.00.
    {key}

    Sheet 1 is number 1 in your list, 120.00 wide. It has 1 column, with 96.00 to spare.

    Column 1
    line  widen  share  notes             | text
       1   6.00    50%  last 3, loosest   | baaa baaa aa
       2   5.00    63%  last 2, tightest  | baab abaa aa
       3                                  | aabaa ab baa [5.00]

    """
  expect scribe(rules, "baaa baaa aa baab abaa aa aabaa ab baa") == printed(guide)
}

test "one letter takes a small widening, and a line with none has no count" with scenarios {
  rules = widening_rules("widen-by 2")
  guide = """
    Draft for review: 33 letters, 9 words, 3 lines, 1 column, 1 sheet.
    Tightest: column 1, line 1, widened by 0.00.
    Loosest: column 1, line 2, widened by 1.00.
    {key}

    Sheet 1 is number 1 in your list, 120.00 wide. It has 1 column, with 96.00 to spare.

    Column 1
    line  widen  share  notes            | text
       1   0.00         tightest         | ba bbbab bbb
       2   1.00    25%  last 1, loosest  | abbaa bbaa aaaa
            word 3, letter 4 (a) from 1.00 to 2.00
       3                                 | aa baab aaba [5.00]

    """
  expect scribe(rules, "ba bbbab bbb abbaa bbaa aaaa aa baab aaba", "--letters") == printed(guide)
}

test "every letter that may widen is picked if there are too few" with scenarios {
  rules = widening_rules("widen-by 0.5")
  guide = """
    Draft for review: 20 letters, 5 words, 2 lines, 1 column, 1 sheet.
    Tightest: column 1, line 1, widened by 3.00.
    Loosest: column 1, line 1, widened by 3.00.
    {key}

    Sheet 1 is number 1 in your list, 120.00 wide. It has 1 column, with 96.00 to spare.

    Column 1
    line  widen  share  notes   | text
       1   3.00    38%  last 2  | bbbb aabbb
            word 2, letter 1 (a) from 1.00 to 2.50
            word 2, letter 2 (a) from 1.00 to 2.50
       2                        | ababb bba aba [1.00]

    """
  expect scribe(rules, "bbbb aabbb ababb bba aba", "--letters") == printed(guide)
}

test "the picked letters share in proportion to their allowances" with scenarios {
  rules = widening_rules("widen-by 2.5")
  guide = """
    Draft for review: 22 letters, 6 words, 2 lines, 1 column, 1 sheet.
    Tightest: column 1, line 1, widened by 6.00.
    Loosest: column 1, line 1, widened by 6.00.
    {key}

    Sheet 1 is number 1 in your list, 120.00 wide. It has 1 column, with 96.00 to spare.

    Column 1
    line  widen  share  notes   | text
       1   6.00    50%  last 2  | aab ca bacac
            word 3, letter 4 (a) from 1.00 to 3.00
            word 3, letter 5 (c) from 1.00 to 5.00
       2                        | ccabc abca cca [4.00]

    """
  expect scribe(rules, "aab ca bacac ccabc abca cca", "--letters") == printed(guide)
}

test "no letter of an unstretched word is picked" with scenarios {
  rules = widening_rules("unstretched aba\nwiden-by 2")
  guide = """
    Draft for review: 22 letters, 6 words, 2 lines, 1 column, 1 sheet.
    Tightest: column 1, line 1, widened by 5.00.
    Loosest: column 1, line 1, widened by 5.00.
    {key}

    Sheet 1 is number 1 in your list, 120.00 wide. It has 1 column, with 96.00 to spare.

    Column 1
    line  widen  share  notes   | text
       1   5.00    63%  last 2  | aa abbaa aba
            word 2, letter 4 (a) from 1.00 to 3.50
            word 2, letter 5 (a) from 1.00 to 3.50
       2                        | aaba abaa abab [2.00]

    """
  expect scribe(rules, "aa abbaa aba aaba abaa abab", "--letters") == printed(guide)
}

test "the count comes after heads and gaps, in narrowed columns too" with scenarios {
  rules = widening_rules(
    "gap s inside 3 to 4\ngap s indent 3 to 4\nnarrow-widths 18\nnarrow-freely\nwiden-by 1"
  )
  guide = """
    Draft for review: 47 letters, 12 words, 6 lines, 2 columns, 1 sheet.
    Narrowed: 2 columns.
    Tightest: column 2, line 2, widened by 0.00.
    Loosest: column 1, line 2, widened by 10.00.
    {key}

    Sheet 1 is number 1 in your list, 120.00 wide. It has 2 columns, with 77.00 to spare.

    Column 1, narrowed to 18.00
    line  widen  share  notes             | text
       1   4.00    25%  last 4, tightest  | aabaa ababa
            word 1, letter 5 (a) from 1.00 to 2.00
            word 2, letter 1 (a) from 1.00 to 2.00
            word 2, letter 3 (a) from 1.00 to 2.00
            word 2, letter 5 (a) from 1.00 to 2.00
       2  10.00    50%  last 5, loosest   | aa abaa
            word 1, letter 1 (a) from 1.00 to 3.00
            word 1, letter 2 (a) from 1.00 to 3.00
            word 2, letter 1 (a) from 1.00 to 3.00
            word 2, letter 3 (a) from 1.00 to 3.00
            word 2, letter 4 (a) from 1.00 to 3.00
       3   9.00    56%  last 4            | ab abaa
            word 1, letter 1 (a) from 1.00 to 3.25
            word 2, letter 1 (a) from 1.00 to 3.25
            word 2, letter 3 (a) from 1.00 to 3.25
            word 2, letter 4 (a) from 1.00 to 3.25

    Column 2, narrowed to 18.00
    line  widen  share  notes                              | text
       1   2.00    25%  head, \{s} inside, last 2, loosest  | baba [4.00] aaaab
            word 2, letter 3 (a) from 1.00 to 2.00
            word 2, letter 4 (a) from 1.00 to 2.00
       2   0.00         tightest                           | baaab aba aaab
       3                                                   | aaba [13.00]

    """
  expect scribe(
    rules,
    "aabaa ababa aa abaa ab abaa \{head} baba \{s} aaaab baaab aba aaab aaba",
    "--letters",
  ) == printed(guide)
}

test "the count takes in the letters that are added to keep within the limits" with scenarios {
  rules = widening_rules("widen-by 5")
  guide = """
    Draft for review: 18 letters, 4 words, 2 lines, 1 column, 1 sheet.
    Tightest: column 1, line 1, widened by 6.00.
    Loosest: column 1, line 1, widened by 6.00.
    {key}

    Sheet 1 is number 1 in your list, 120.00 wide. It has 1 column, with 96.00 to spare.

    Column 1
    line  widen  share  notes   | text
       1   6.00    75%  last 2  | baaa baaa aa
            word 3, letter 1 (a) from 1.00 to 4.00
            word 3, letter 2 (a) from 1.00 to 4.00
       2                        | aaaaaaaa [12.00]

    """
  expect scribe(rules, "baaa baaa aa aaaaaaaa", "--letters") == printed(guide)
}

test "widen-by 0 is a mistake in the rules" with scenarios {
  expect scribe(widening_rules("widen-by 0"), "baaa baaa aa baab abaa aa aabaa ab baa")
    == bad_input("rules, line 1: this width can't be 0")
}

test "a Name that's typed with a Yiddish ligature isn't widened" with scenarios {
  rules = """
    column-width 28
    column-lines 3
    space 1
    letter א 3
    letter ה 3 to 7
    letter ו 1
    letter י 1
    letter ל 3 to 7
    letter מ 3
    letter ר 3 to 7
    letter ױ 2
    letter ײ 2
    unstretched יהוה
    unstretched יי
    {one_sheet}
    """
  guide = """
    Draft for review: 13 letters, 4 words, 2 lines, 1 column, 1 sheet.
    Tightest: column 1, line 1, widened by 3.00.
    Loosest: column 1, line 1, widened by 3.00.
    {key}

    Sheet 1 is number 1 in your list, 120.00 wide. It has 1 column, with 88.00 to spare.

    Column 1
    line  widen  share  notes  | text
       1   3.00    75%         | ױהוה אמר לײ
            word 2, letter 3 (ר) from 3.00 to 6.00
       2                       | האמר [16.00]

    """
  expect scribe(rules, "ױהוה אמר לײ האמר", "--letters") == printed(guide)
}

test "a Latin ligature counts as two letters, in the word or in the name" with scenarios {
  rules = """
    column-width 24
    column-lines 3
    space 1
    letter a 1 to 5
    letter c 1 to 5
    letter e 1
    letter i 1
    letter l 1
    letter o 1
    letter æ 2
    letter œ 2
    unstretched coeli
    unstretched læ
    {one_sheet}
    """
  guide = """
    Draft for review: 24 letters, 5 words, 2 lines, 1 column, 1 sheet.
    Tightest: column 1, line 1, widened by 3.00.
    Loosest: column 1, line 1, widened by 3.00.
    {key}

    Sheet 1 is number 1 in your list, 120.00 wide. It has 1 column, with 92.00 to spare.

    Column 1
    line  widen  share  notes  | text
       1   3.00    75%         | cœli lae ælia coeli
            word 3, letter 4 (a) from 1.00 to 4.00
       2                       | cœlicola [15.00]

    """
  expect scribe(rules, "cœli lae ælia coeli cœlicola", "--letters") == printed(guide)
}

test "a line that can only start in a narrowed column is said to be in one" with scenarios {
  rules = """
    column-width 10
    column-lines 5
    space 1
    letter a 3 to 8
    letter b 3
    {one_sheet}
    narrow-widths 8
    """
  expect scribe(rules, "a bbb") == refused(
    "no line can be filled within the letters' limits, starting at 'bbb' (word 2, on line 1 of the text), in a column narrowed to 8.00"
  )
}

test "a line after a gap is given the widest column that it can start in" with scenarios {
  rules = """
    column-width 12
    column-lines 5
    space 1
    letter a 1 to 4
    letter b 2
    gap s inside 3 to 4
    gap s indent 3 to 4
    narrow-widths 8 10
    {one_sheet}
    """
  expect scribe(rules, "a \{s} b bbb bbb") == refused(
    "the gap \{s} after 'a' (word 1, on line 1 of the text) can't be met: once it's written as you allow, "
      + "no line can be filled within the letters' limits, starting at 'bbb' (word 3, on line 1 of the text), in a column narrowed to 10.00"
  )
}

test "a small sheet is used if it holds the whole text" with scenarios {
  rules = """
    column-width 10
    column-lines 1
    space 1
    letter a 4 to 5
    margin 2
    gutter 3
    columns-per-sheet 3 to 4
    sheet 30
    sheet 60
    """
  guide = """
    Draft for review: 4 letters, 2 words, 2 lines, 2 columns, 1 sheet.
    Tightest: column 1, line 1, widened by 2.00.
    Loosest: column 1, line 1, widened by 2.00.
    {key}

    Sheet 1 is number 1 in your list, 30.00 wide. It has 2 columns, with 3.00 to spare.

    Column 1
    line  widen  share  notes  | text
       1   2.00   100%         | aa

    Column 2
    line  widen  share  notes  | text
       1                       | aa [2.00]

    """
  expect scribe(rules, "aa aa") == printed(guide)
}

test "a sheet that was passed over is the last, ahead of later ones" with scenarios {
  rules = """
    column-width 10
    column-lines 1
    space 1
    letter a 4 to 5
    margin 2
    gutter 3
    columns-per-sheet 3 to 4
    sheet 15
    sheet 30
    sheet 28
    sheet 45
    sheet 60
    """
  guide = """
    Draft for review: 10 letters, 5 words, 5 lines, 5 columns, 2 sheets.
    Tightest: column 1, line 1 (and 3 other lines), widened by 2.00.
    Loosest: column 1, line 1 (and 3 other lines), widened by 2.00.
    {key}

    Sheet 1 is number 4 in your list, 45.00 wide. It has 3 columns, with 5.00 to spare.

    Column 1
    line  widen  share  notes  | text
       1   2.00   100%         | aa

    Column 2
    line  widen  share  notes  | text
       1   2.00   100%         | aa

    Column 3
    line  widen  share  notes  | text
       1   2.00   100%         | aa

    Sheet 2 is number 2 in your list, 30.00 wide. It has 2 columns, with 3.00 to spare.

    Column 4
    line  widen  share  notes  | text
       1   2.00   100%         | aa

    Column 5
    line  widen  share  notes  | text
       1                       | aa [2.00]

    """
  expect scribe(rules, "aa aa aa aa aa") == printed(guide)
}

test "a column may open with a marked or joined form of the custom's letter" with scenarios {
  rules = """
    column-width 10
    column-lines 1
    space 1
    letter a 4 to 5
    letter a\u{307} 4 to 5
    letter æ 5
    letter b 5
    columns-begin-with a
    {one_sheet}
    """
  guide = """
    Draft for review: 8 letters, 4 words, 4 lines, 4 columns, 1 sheet.
    Tightest: column 3, line 1, widened by 0.00.
    Loosest: column 1, line 1 (and 1 other line), widened by 1.00.
    {key}

    Sheet 1 is number 1 in your list, 120.00 wide. It has 4 columns, with 67.00 to spare.

    Column 1
    line  widen  share  notes  | text
       1   1.00   100%         | ba

    Column 2
    line  widen  share  notes  | text
       1   1.00   100%         | a\u{307}b

    Column 3
    line  widen  share  notes  | text
       1   0.00                | æb

    Column 4
    line  widen  share  notes  | text
       1                       | ab [1.00]

    """
  expect scribe(rules, "ba a\u{307}b æb ab") == printed(guide)
}
