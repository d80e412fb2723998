import ./fixtures { small_rules, words_of }
import ./line { Line }
import ./rules { GapSize, Width }

const gaps = "gap p line-end 3\ngap i indent 2\ngap k blank-lines 1\ngap s inside 1\n"

// Writes out 5 mm lines, with / between them, > for a 1 mm indent and - for a blank line.
fn rows_of(picture: Str, rules: Rules) -> List<Row> {
  var rows = List<Row>()
  for text in picture.split('/') {
    // The extra word lets a line end with a gap's marker.
    words = words_of(text.trim_chars(">").trim_chars("-") + " a", rules)
    indent = Width.of(100 * text.count(">")).map(least => GapSize { least })
    written = line.write(words[..words.size - 1], indent, 0, 500, rules) else panic("the line fits")
    rows.push(Row { line: written, width: 500, ending: :flush })
  }

  rows
}

spec fn passes(picture: Str) -> Bool { passes_with(picture, 2, "") }

spec fn passes_with(picture: Str, lines: Int, customs: Str) -> Bool {
  rules = rules_with(lines, customs)
  keeps_traditions(rows_of(picture, rules), rules)
}

fn rules_with(lines: Int, customs: Str) -> Rules { small_rules(5, lines, gaps + customs) }

test "with no gap, a line reaches the edge and the next follows at once" {
  claim passes("aaaaa/b")
  picture = each("aaaa/b", "aaaaa/>b", ">aaaa/b", "aaaaa/-/b", "aaaaa/-")
  claim not passes(picture)
}

test "a gap has to have one of its forms, at its full size" {
  claim passes("aa \{p}/b") and passes("a \{i}/>>b") and passes("aaaaa \{k}/-/b")
  claim not passes("aaa \{p}/b") and not passes("aa \{p}/>b") and not passes("aa \{p}/-/b")
  claim not passes("a \{i}/>b") and not passes("a \{i}/-/>>b")
  claim not passes("a \{k}/b")
    and not passes("a \{k}/-/>b")
    and not passes_with("a \{k}/-/-/b", 4, "")
  claim not passes("a \{s}/b")
}

test "a fallback is only for a line with no room for the usual form" {
  forms = "gap o line-end 3\ngap o blank-lines 1\ngap c inside 2\ngap c indent 1"
  claim passes_with("aaa \{o}/-/b", 3, forms) and not passes_with("aa \{o}/-/b", 3, forms)
  claim passes_with("aa \{c}/>bb", 3, forms) and not passes_with("aa \{c}/>b", 3, forms)
  claim passes_with("aa \{c}/>\{head} b", 1, forms) and not passes_with("aa \{c}/>b", 1, forms)
}

test "a head is the first word of a column" {
  claim passes("aaaaa/aaaaa/\{head} b")
  claim not passes("aaaaa/\{head} b") and not passes("aaaaa/aaaaa/a \{head} b")
}

test "a column doesn't open with a blank line" {
  claim not passes_with("a \{k}/-/b", 1, "")
}

test "the customs are checked when they're asked for" {
  claim passes_with("aaaaa/vaaaa/\{head} b", 1, "columns-begin-with v")
  claim not passes_with("aaaaa/av", 1, "columns-begin-with v")
  claim passes_with("aaaaa/b", 2, "end-on-last-line")
    and not passes_with("aaaaa/b", 3, "end-on-last-line")
}

// Blank rows of these widths, in millimeters.
fn ruled(widths: [Int]) -> List<Row> {
  widths.map(width => Row {
    line: Line { words: [], blank_after: 100 * width },
    width: 100 * width,
    ending: :flush,
  })
}

spec fn widths_pass(widths: [Int], settings: Str) -> Bool {
  keeps_widths(ruled(widths), rules_with(2, settings).column)
}

test "a column has one listed width, within the step of its neighbors'" {
  listed = "narrow-widths 4 2"
  claim widths_pass([2, 2, 5, 5, 4], listed) and not widths_pass([4, 4], "")
  claim not widths_pass([3, 3], listed) and not widths_pass([5, 5, 4, 5], listed)
  stepped = "narrow-widths 4 2\nwidth-step 2"
  claim widths_pass([2, 2, 4, 4, 5], stepped)
  claim not widths_pass([2, 2, 5], stepped) and not widths_pass([5, 5, 2], stepped)
}
