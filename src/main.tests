// These tests run the real main on a simulated machine.
import server/scenarios { CommandResult, run_command, write_file }
import ./fixtures { rules_text }

fn with_tool(scene: fn()) { scenarios.run(main, autostart: false, scene) }

fn bad_input(message: Str) -> CommandResult {
  CommandResult { exit_code: 2, stderr: "scribe: {message}\n" }
}

test "a file that can't be used is named" with scenarios {
  with_tool(() => {
    expect run_command("rules text") == bad_input("rules: no such file or folder")
    write_file("rules", "\nspace 0")
    expect run_command("rules text") == bad_input("rules, line 2: this width can't be 0")
    write_file("rules", "")
    expect run_command("rules text") == bad_input("rules: a setting is missing: column-width MM")
    write_file("rules", rules_text(10, 2))
    write_file("text", "a \{s} b")
    expect run_command("rules text") == bad_input("text, line 1: the rules have no gap called \{s}")
  })
}

test "a guide is printed, or else a refusal and no guide" with scenarios {
  with_tool(() => {
    write_file("rules", rules_text(3, 2))
    write_file("text", "aaa aW \{head} b")
    drafted = run_command("rules text")
    expect drafted.exit_code == 0 and drafted.stderr == ""
    expect drafted.stdout.ends_with("head   | b [2.00]\n")

    write_file("text", "aaa \{head} b")
    reason = "can't be met, along with the gaps and earlier heads"
    expect run_command("rules text") == CommandResult {
      exit_code: 1,
      stderr: "scribe: no draft: the column opening at 'b' (word 2, on line 1 of the text) {reason}\n",
    }
  })
}

test "--letters gives the width of each widened letter" with scenarios {
  with_tool(() => {
    write_file("rules", rules_text(7, 2))
    write_file("text", "aw Wb aaa")
    details = """
      | aw Wb
              word 1, letter 2 (w) from 1.00 to 1.50
              word 2, letter 1 (W) from 1.00 to 2.50
         2
      """
    expect run_command("rules text --letters").stdout.contains(details)
    expect not run_command("rules text").stdout.contains("word 1")
  })
}
