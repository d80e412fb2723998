// scribe RULES TEXT [--letters]
//
// Reads the scribe's two files, and prints a guide to the layout. README.md describes them.
import cli
import io
import system
import ./draft
import ./guide
import ./passage
import ./refusal
import ./rules_file
import ./source { Mistake }

// Drafts the line and column breaks for a handwritten scroll.
data Options {
  rules: cli.File,  // your letter widths, traditions and parchment
  text: cli.File,   // the passage, with its section gaps and column heads marked
  letters: Bool,    // list each widened letter under its line
}

Options is cli.Cli { rules as "RULES", text as "TEXT" }

// Why a run ended without a whole guide.
type Failure { exit_code: u8, message: Text }

// Reads a file and parses it. A mistake is reported with the file's name.
fn load<T: Owned>(file: cli.File, parse: fn(Str) -> T fails Mistake) -> T {
  contents = io.read_text(file.path()) catch e {
    fail Failure { exit_code: 2, message: e.unquoted() }
  }

  parse(contents) catch mistake {
    place = if mistake.line is some(line) { "{file}, line {line}" } else { "{file}" }
    fail Failure { exit_code: 2, message: "{place}: {mistake.message}" }
  }
}

fn run(options: Options) {
  // A guide is only ever printed for a draft that keeps every rule.
  claim before io.with_stdout(_) { draft.make returned _ }

  // The draft is made from just what the two files were read as, and it's the one that's shown.
  claim before draft.make(_, made_rules) {
    any rules_file.read(_) returned read { identical(read, made_rules) }
  }

  claim before draft.make(made_words, made_rules) {
    any passage.read(_, measured_by) returned read {
      read == made_words and identical(measured_by, made_rules)
    }
  }

  claim before guide.text(shown, shown_rules, _) {
    any draft.make(_, made_rules) returned made {
      made == shown and identical(made_rules, shown_rules)
    }
  }

  rules = load(options.rules, rules_file.read)
  words = load(options.text, file => passage.read(file, rules))
  layout = draft.make(words, rules) catch no_plan {
    reason = refusal.diagnose(no_plan, words, rules).message(words, rules)
    fail Failure { exit_code: 1, message: "no draft: {reason}" }
  }

  io.with_stdout(add => add(guide.text(layout, rules, options.letters))) catch e {
    fail Failure { exit_code: 3, message: "the guide is incomplete: {e.text()}" }
  }
}

fn main() -> u8 {
  options = cli.read<Options>("scribe") catch e { return cli.report(e) }
  run(options) catch failure {
    return io.report(failure.exit_code, "scribe: {system.unquoted_line(failure.message)}")
  }

  0
}
