// Runs the whole command on the choice of sheets.
import server/scenarios
import /src/main { key, printed, scribe }

test "a small sheet is used if it holds the whole text" with scenarios {
  rules = """
    column-width 10
    column-lines 1
    space 1
    letter a 4 to 5
    margin 2
    gutter 3
    columns-per-sheet 3 to 4
    sheet 30
    sheet 60
    """
  guide = """
    Draft for review: 4 letters, 2 words, 2 lines, 2 columns, 1 sheet.
    Tightest: column 1, line 1, widened by 2.00.
    Loosest: column 1, line 1, widened by 2.00.
    {key}

    Sheet 1 is number 1 in your list, 30.00 wide. It has 2 columns, with 3.00 to spare.

    Column 1
    line  widen  share  notes  | text
       1   2.00   100%         | aa

    Column 2
    line  widen  share  notes  | text
       1                       | aa [2.00]

    """
  expect scribe(rules, "aa aa") == printed(guide)
}

test "a sheet that was passed over is the last, ahead of later ones" with scenarios {
  rules = """
    column-width 10
    column-lines 1
    space 1
    letter a 4 to 5
    margin 2
    gutter 3
    columns-per-sheet 3 to 4
    sheet 15
    sheet 30
    sheet 28
    sheet 45
    sheet 60
    """
  guide = """
    Draft for review: 10 letters, 5 words, 5 lines, 5 columns, 2 sheets.
    Tightest: column 1, line 1 (and 3 other lines), widened by 2.00.
    Loosest: column 1, line 1 (and 3 other lines), widened by 2.00.
    {key}

    Sheet 1 is number 4 in your list, 45.00 wide. It has 3 columns, with 5.00 to spare.

    Column 1
    line  widen  share  notes  | text
       1   2.00   100%         | aa

    Column 2
    line  widen  share  notes  | text
       1   2.00   100%         | aa

    Column 3
    line  widen  share  notes  | text
       1   2.00   100%         | aa

    Sheet 2 is number 2 in your list, 30.00 wide. It has 2 columns, with 3.00 to spare.

    Column 4
    line  widen  share  notes  | text
       1   2.00   100%         | aa

    Column 5
    line  widen  share  notes  | text
       1                       | aa [2.00]

    """
  expect scribe(rules, "aa aa aa aa aa") == printed(guide)
}
