import ./fixtures { small_rules, words_of }
import ./line { Line }

const gaps = "gap p line-end 3\ngap i indent 2\ngap k blank-lines 1\ngap s inside 1\n"

// Audits a layout of 5 mm lines, with / between them, > for a 1 mm indent and - for a blank line.
fn passes(picture: Str, lines: Int = 2, customs: Str = "") -> Bool {
  rules = small_rules(5, lines, gaps + customs)
  var rows = List<Row>()
  for text in picture.split('/') {
    // The extra word lets a line end with a gap's marker.
    words = words_of(text.trim_chars(">").trim_chars("-") + " a", rules)
    written = line.write(words[..words.size - 1], 100 * text.count(">"), 0, rules)
      else panic("the line fits")
    rows.push(Row { line: written, ending: :flush })
  }

  keeps_traditions(rows, rules)
}

test "with no gap, a line reaches the edge and the next follows at once" {
  expect passes("aaaaa/b")
  expect not passes(each("aaaa/b", "aaaaa/>b", ">aaaa/b", "aaaaa/-/b", "aaaaa/-"))
}

test "a gap has to have one of its forms, at its full size" {
  expect passes("aa \{p}/b") and passes("a \{i}/>>b") and passes("aaaaa \{k}/-/b")
  expect not passes("aaa \{p}/b") and not passes("aa \{p}/>b") and not passes("aa \{p}/-/b")
  expect not passes("a \{i}/>b") and not passes("a \{i}/-/>>b")
  expect not passes("a \{k}/b") and not passes("a \{k}/-/>b") and not passes("a \{k}/-/-/b", 4)
  expect not passes("a \{s}/b")
}

test "a fallback is only for a line with no room for the usual form" {
  forms = "gap o line-end 3\ngap o blank-lines 1\ngap c inside 2\ngap c indent 1"
  expect passes("aaa \{o}/-/b", 3, forms) and not passes("aa \{o}/-/b", 3, forms)
  expect passes("aa \{c}/>bb", 3, forms) and not passes("aa \{c}/>b", 3, forms)
}

test "a head is the first word of a column" {
  expect passes("aaaaa/aaaaa/\{head} b")
  expect not passes("aaaaa/\{head} b") and not passes("aaaaa/aaaaa/a \{head} b")
}

test "a column doesn't open with a blank line" { expect not passes("a \{k}/-/b", lines: 1) }

test "the customs are checked when they're asked for" {
  expect passes("aaaaa/vaaaa/\{head} b", 1, "columns-begin-with v")
  expect not passes("aaaaa/av", 1, "columns-begin-with v")
  expect passes("aaaaa/b", 2, "end-on-last-line") and not passes("aaaaa/b", 3, "end-on-last-line")
}
