// scribe RULES TEXT
import cli
import io
import system
import ./passage
import ./rules_file
import ./source { Mistake }

// Checks a scribe's rules and text.
data Options { rules: cli.File, text: cli.File }

Options is cli.Cli { rules as "RULES", text as "TEXT" }

// Why a run ended without a whole guide.
type Failure { exit_code: u8, message: Text }

// Reads a file and parses it. A mistake is reported with the file's name.
fn load<T: Owned>(file: cli.File, parse: fn(Str) -> T fails Mistake) -> T {
  contents = io.read_text(file.path()) catch e {
    fail Failure { exit_code: 2, message: e.unquoted() }
  }

  parse(contents) catch mistake {
    place = if mistake.line is some(line) { "{file}, line {line}" } else { "{file}" }
    fail Failure { exit_code: 2, message: "{place}: {mistake.message}" }
  }
}

fn run(options: Options) {
  rules = load(options.rules, rules_file.read)
  _ = load(options.text, file => passage.read(file, rules))
}

fn main() -> u8 {
  options = cli.read<Options>("scribe") catch e { return cli.report(e) }
  run(options) catch failure {
    return io.report(failure.exit_code, "scribe: {system.unquoted_line(failure.message)}")
  }

  0
}
