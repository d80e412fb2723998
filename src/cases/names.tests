// Runs the whole command on unstretched names and the letter that columns begin with.
import server/scenarios
import /src/main { key, one_sheet, printed, refused, scribe }

test "a Name that's typed with a Yiddish ligature isn't widened" with scenarios {
  rules = """
    column-width 28
    column-lines 3
    space 1
    letter א 3
    letter ה 3 to 7
    letter ו 1
    letter י 1
    letter ל 3 to 7
    letter מ 3
    letter ר 3 to 7
    letter ױ 2
    letter ײ 2
    unstretched יהוה
    unstretched יי
    {one_sheet}
    """
  guide = """
    Draft for review: 13 letters, 4 words, 2 lines, 1 column, 1 sheet.
    Tightest: column 1, line 1, widened by 3.00.
    Loosest: column 1, line 1, widened by 3.00.
    {key}

    Sheet 1 is number 1 in your list, 120.00 wide. It has 1 column, with 88.00 to spare.

    Column 1
    line  widen  share  notes  | text
       1   3.00    75%         | ױהוה אמר לײ
            word 2, letter 3 (ר) from 3.00 to 6.00
       2                       | האמר [16.00]

    """
  expect scribe(rules, "ױהוה אמר לײ האמר", "--letters") == printed(guide)
}

test "a Latin ligature counts as two letters, in the word or in the name" with scenarios {
  rules = """
    column-width 24
    column-lines 3
    space 1
    letter a 1 to 5
    letter c 1 to 5
    letter e 1
    letter i 1
    letter l 1
    letter o 1
    letter æ 2
    letter œ 2
    unstretched coeli
    unstretched læ
    {one_sheet}
    """
  guide = """
    Draft for review: 24 letters, 5 words, 2 lines, 1 column, 1 sheet.
    Tightest: column 1, line 1, widened by 3.00.
    Loosest: column 1, line 1, widened by 3.00.
    {key}

    Sheet 1 is number 1 in your list, 120.00 wide. It has 1 column, with 92.00 to spare.

    Column 1
    line  widen  share  notes  | text
       1   3.00    75%         | cœli lae ælia coeli
            word 3, letter 4 (a) from 1.00 to 4.00
       2                       | cœlicola [15.00]

    """
  expect scribe(rules, "cœli lae ælia coeli cœlicola", "--letters") == printed(guide)
}

test "a column may open with a marked or joined form of the custom's letter" with scenarios {
  rules = """
    column-width 10
    column-lines 1
    space 1
    letter a 4 to 5
    letter a\u{307} 4 to 5
    letter æ 5
    letter b 5
    columns-begin-with a
    {one_sheet}
    """
  guide = """
    Draft for review: 8 letters, 4 words, 4 lines, 4 columns, 1 sheet.
    Tightest: column 3, line 1, widened by 0.00.
    Loosest: column 1, line 1 (and 1 other line), widened by 1.00.
    {key}

    Sheet 1 is number 1 in your list, 120.00 wide. It has 4 columns, with 67.00 to spare.

    Column 1
    line  widen  share  notes  | text
       1   1.00   100%         | ba

    Column 2
    line  widen  share  notes  | text
       1   1.00   100%         | a\u{307}b

    Column 3
    line  widen  share  notes  | text
       1   0.00                | æb

    Column 4
    line  widen  share  notes  | text
       1                       | ab [1.00]

    """
  expect scribe(rules, "ba a\u{307}b æb ab") == printed(guide)
}

test "a mark on a ligature belongs to its last letter" with scenarios {
  rules = """
    column-width 12
    column-lines 3
    space 1
    letter a 1
    letter e 1
    letter ā 1
    letter ē 1
    letter ǣ 2
    letter b 2 to 6
    letter c 2 to 6
    unstretched baē
    unstretched cāe
    {one_sheet}
    """
  guide = """
    Draft for review: 8 letters, 3 words, 2 lines, 1 column, 1 sheet.
    Tightest: column 1, line 1, widened by 3.00.
    Loosest: column 1, line 1, widened by 3.00.
    {key}

    Sheet 1 is number 1 in your list, 120.00 wide. It has 1 column, with 104.00 to spare.

    Column 1
    line  widen  share  notes  | text
       1   3.00    75%         | bǣ cǣ
            word 2, letter 1 (c) from 2.00 to 5.00
       2                       | aaaa [8.00]

    """
  expect scribe(rules, "bǣ cǣ aaaa\n", "--letters") == printed(guide)
}

test "the custom's letter is named if a column can't begin with it" with scenarios {
  rules = """
    column-width 8
    column-lines 1
    space 1
    letter a 1 to 3
    letter b 2
    columns-begin-with a
    {one_sheet}
    """
  expect scribe(rules, "bbbb abbb bb\n") == refused(
    "columns-begin-with a can't be met: no layout that keeps it gets past 'abbb' (word 2, on line 1 of the text)"
  )
}
