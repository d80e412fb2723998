import ./fixtures { rules_of, small_rules, words_of }
import ./model
import ./refusal

test "a draft has its rows and the sheets for them" {
  parchment = "sheet 15 x 2\nmargin 2\ngutter 1\ncolumns-per-sheet 1 to 8"
  rules = small_rules(5, 2, "gap k blank-lines 1", parchment)
  draft = make(words_of("a \{k} aW W aaaaa aaaaa b", rules), rules)
  expect draft.rows.map(row => row.line.words.size) == [1, 0, 2, 1, 1, 1]
  expect draft.rows.map(row => row.line.blank_after) == [400, 500, 0, 0, 0, 400]
  expect draft.sheets == [Sheet { index: 0, columns: 2 }, Sheet { index: 1, columns: 1 }]
}

test "every layout that's found can be written" {
  set_time_limit(120s)
  mix = each(model.mixes)
  for seed in 0..2000 {
    case = model.random_case(seed, mix)
    rules = rules_of(case.rules_file())
    draft = make(words_of(case.text_file(), rules), rules) catch _ {
      expect case.layouts().is_empty()
      continue
    }

    written = draft.rows.flat_map(row => row.line.words.map(each => each.word.text()))
    expect written == case.words.map(word => word.text)
  }
}

// The refusal, or all of the draft except which letters take each line's widening.
fn outline(text: Str, settings: Str) -> Text {
  rules = rules_of(settings)
  words = words_of(text, rules)
  draft = make(words, rules) catch no_plan {
    return refusal.diagnose(no_plan, words, rules).message(words, rules)
  }

  rows = draft.rows.map(row => {
    written = row.line.words.map(each => (each.blank_before, each.word.text()))
    "{written} {row.line.blank_after} {row.line.widening()} {row.width} {row.ending}"
  })

  "{rows} {draft.sheets}"
}

test "widen-by changes only which letters are widened" {
  set_time_limit(120s)
  mix = each(model.mixes)
  for seed in 0..1000 {
    case = model.random_case(seed, mix)
    usual = outline(case.text_file(), case.rules_file())
    for per_letter in ["0.01", "1", "100"] {
      expect outline(case.text_file(), "{case.rules_file()}\nwiden-by {per_letter}") == usual
    }
  }
}
