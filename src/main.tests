// These tests run the real main on a simulated machine. The ones here are about its files, options
// and exit codes. Those in cases/ share their helpers, and have a file for each subject.
import server/scenarios { CommandResult, run_command, write_file }
import ./fixtures { rules_text }

fn with_tool(scene: fn()) { scenarios.run(main, autostart: false, scene) }

// Runs the command once, on files called "rules" and "text" that have these contents.
pub fn scribe(rules: Str, text: Str, options: Str = "") -> CommandResult {
  var ran: CommandResult? = none
  with_tool(() => {
    write_file("rules", rules)
    write_file("text", text)
    ran = run_command("rules text {options}")
  })

  ran else panic("the scene was played")
}

pub fn printed(guide: Str) -> CommandResult { CommandResult { exit_code: 0, stdout: guide } }

pub fn refused(reason: Str) -> CommandResult {
  CommandResult { exit_code: 1, stderr: "scribe: no draft: {reason}\n" }
}

pub fn bad_input(message: Str) -> CommandResult {
  CommandResult { exit_code: 2, stderr: "scribe: {message}\n" }
}

pub const one_sheet = "sheet 120\nmargin 2\ngutter 3\ncolumns-per-sheet 1 to 4"

// This is written out again, so that it checks the guide's own.
pub const key = """
  Lengths are in millimeters, and [9.00] is a blank of that width. "widen" is what a line's
  letters gain in all, and "share" is how much of its allowance each of them uses.
  """

test "a file that can't be used is named" with scenarios {
  with_tool(() => {
    expect run_command("rules text") == bad_input("rules: no such file or folder")
    write_file("rules", "\nspace 0")
    expect run_command("rules text") == bad_input("rules, line 2: this width can't be 0")
    write_file("rules", "")
    expect run_command("rules text") == bad_input("rules: a setting is missing: column-width MM")
    write_file("rules", rules_text(10, 2))
    write_file("text", "a \{s} b")
    expect run_command("rules text") == bad_input("text, line 1: the rules have no gap called \{s}")
  })
}

test "a guide is printed, or else a refusal and no guide" with scenarios {
  drafted = scribe(rules_text(3, 2), "aaa aW \{head} b")
  expect drafted.exit_code == 0 and drafted.stderr == ""
  expect drafted.stdout.ends_with("head   | b [2.00]\n")

  expect scribe(rules_text(3, 2), "aaa \{head} b") == refused(
    "the column opening at 'b' (word 2, on line 1 of the text) can't be met, along with the gaps and earlier heads"
  )
}

test "--letters gives the width of each widened letter" with scenarios {
  details = """
    | aw Wb
            word 1, letter 2 (w) from 1.00 to 1.50
            word 2, letter 1 (W) from 1.00 to 2.50
       2
    """
  expect scribe(rules_text(7, 2), "aw Wb aaa", "--letters").stdout.contains(details)
  expect not scribe(rules_text(7, 2), "aw Wb aaa").stdout.contains("word 1")
}
