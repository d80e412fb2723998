// These tests run the real main on a simulated machine. The ones here are about its files, options
// and exit codes. Those in cases/ share their helpers, and have a file for each subject.
import server/scenarios { CommandResult, run_command, write_file }
import ./fixtures { rules_text }

fn with_tool(scene: fn()) { scenarios.run(main, autostart: false, scene) }

// Runs the command once, on files called "rules" and "text" that have these contents.
pub fn scribe(rules: Str, text: Str, options: Str = "") -> CommandResult {
  var ran: CommandResult? = none
  with_tool(() => {
    write_file("rules", rules)
    write_file("text", text)
    ran = run_command("rules text {options}")
  })

  ran else panic("the scene was played")
}

pub fn printed(guide: Str) -> CommandResult { CommandResult { exit_code: 0, stdout: guide } }

pub fn refused(reason: Str) -> CommandResult {
  CommandResult { exit_code: 1, stderr: "scribe: no draft: {reason}\n" }
}

pub fn bad_input(message: Str) -> CommandResult {
  CommandResult { exit_code: 2, stderr: "scribe: {message}\n" }
}

pub const one_sheet = "sheet 120\nmargin 2\ngutter 3\ncolumns-per-sheet 1 to 4"

// This is written out again, so that it checks the guide's own.
pub const key = """
  Lengths are in millimeters, and [9.00] is a blank of that width. "widen" is what a line's
  letters gain in all, and "share" is how much of its allowance each of them uses.
  """

test "a file that can't be used is named" with scenarios {
  with_tool(() => {
    expect run_command("rules text") == bad_input("rules: no such file or folder")
    write_file("rules", "\nspace 0")
    expect run_command("rules text") == bad_input("rules, line 2: this width can't be 0")
    write_file("rules", "")
    expect run_command("rules text") == bad_input("rules: a setting is missing: column-width MM")
    write_file("rules", rules_text(10, 2))
    write_file("text", "a \{s} b")
    expect run_command("rules text") == bad_input("text, line 1: the rules have no gap called \{s}")
  })
}

test "a guide is printed, or else a refusal and no guide" with scenarios {
  drafted = scribe(rules_text(3, 2), "aaa aW \{head} b")
  expect drafted.exit_code == 0 and drafted.stderr == ""
  expect drafted.stdout.ends_with("head   | b [2.00]\n")

  expect scribe(rules_text(3, 2), "aaa \{head} b") == refused(
    "the column opening at 'b' (word 2, on line 1 of the text) can't be met, along with the gaps and earlier heads"
  )
}

test "--letters gives the width of each widened letter" with scenarios {
  details = """
    | aw Wb
            word 1, letter 2 (w) from 1.00 to 1.50
            word 2, letter 1 (W) from 1.00 to 2.50
       2
    """
  expect scribe(rules_text(7, 2), "aw Wb aaa", "--letters").stdout.contains(details)
  expect not scribe(rules_text(7, 2), "aw Wb aaa").stdout.contains("word 1")
}

test "an editor's invisible marks and line endings are ignored in a Hebrew text" with scenarios {
  rules = """
    column-width 12
    column-lines 3
    space 1
    letter א 3
    letter ב 3
    gap ס inside 4
    gap ס indent 4
    {one_sheet}
    """
  guide = """
    Draft for review: 4 letters, 2 words, 2 lines, 1 column, 1 sheet.
    {key}

    Sheet 1 is number 1 in your list, 120.00 wide. It has 1 column, with 104.00 to spare.

    Column 1
    line  widen  share  notes                  | text
       1                \{ס} indent (fallback)  | אב [6.00]
       2                                       | \u{200f}[4.00] בא [2.00]

    """
  expect scribe(rules, "\u{feff}# a note\r\nאב\u{200f} \{ס}\r\nבא\r\n") == printed(guide)
}

test "a word that's wider than a column is refused, with its line in the text" with scenarios {
  rules = """
    column-width 8
    column-lines 3
    space 1
    letter a 1 to 3
    letter b 2
    {one_sheet}
    """
  expect scribe(rules, "ab\nbbbbb\n") == refused(
    "'bbbbb' (word 2, on line 2 of the text) is 10.00 mm wide, which is more than a column"
  )
}

test "a letter that isn't measured is a mistake in the text" with scenarios {
  rules = """
    column-width 8
    column-lines 3
    space 1
    letter a 1 to 3
    letter b 2
    {one_sheet}
    """
  expect scribe(rules, "ab\naxb\n")
    == bad_input("text, line 2: the rules give no width for 'x' (U+0078), in 'axb'")
}
