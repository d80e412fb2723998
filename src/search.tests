import ./fixtures { rules_of, small_rules, words_of }
import ./model

// Shows a plan with / between its lines, > for an indent and - for a blank line. A narrowed line
// with words begins with its width.
fn planned(text: Str, rules: Rules, most_columns: Int = 99) -> Text {
  words = words_of(text, rules)
  var lines = List<Text>()
  for line in best_plan(words, rules, most_columns) {
    indent = if line.start.indent is not none { ">" } else { "" }
    width = if line.width < rules.column.width { "{line.width / 100}:" } else { "" }
    lines.push(width + indent + words[line.start.word..line.end].map(word => word.text()).join(" "))
    lines.grow_by(line.blank_lines(), "-")
  }

  lines.join("/")
}

// Where the search gets stuck, or none if there's a layout.
fn stuck_at(text: Str, rules: Rules) -> Start? {
  _ = planned(text, rules) catch :stuck(stuck) { return stuck.start }
  none
}

test "a tight line is given up to spare the next one" {
  // Filling the first line would leave the second 4 mm short. This way each is 2 mm short.
  expect planned("WWW W W WWW WWWWWWW", small_rules(7, 9)) == "WWW W/W WWW/WWWWWWW"
}

test "earlier lines are loosened to bring a word to the head of a column" {
  expect planned("W W W W a", small_rules(5, 2)) == "W W W/W a"
  expect planned("W W W W \{head} a", small_rules(5, 2)) == "W W/W W/a"
  expect planned("W W W W W W \{head} a", small_rules(5, 3)) == "W W/W W/W W/a"
  expect stuck_at("W W W \{head} a", small_rules(5, 2)) == Start { word: 2 }
}

test "each column after the first opens with the custom's letter, or with a head" {
  rules = small_rules(5, 1, "columns-begin-with v")
  expect planned("W W v W W", rules) == "W W/v W W"
  expect planned("W W \{head} a W W", rules) == "W W/a W W"
  expect stuck_at("W W a W W", rules) == Start { word: 0 }
}

test "the text can be made to end on a column's last line" {
  expect planned("W W W W W W", small_rules(5, 3)) == "W W W/W W W"
  expect planned("W W W W W", small_rules(5, 3, "end-on-last-line")) == "W W/W W/W"
}

test "a fallback form is used only if the usual one can't be, however uneven that is" {
  rules = small_rules(5, 9, "gap p line-end 3\ngap p blank-lines 1")
  expect planned("W W a \{p} b", rules) == "W W/a/b"
  expect planned("a a a \{p} b", rules) == "a a a/-/b"
}

test "a fallback isn't used to reach a head when there's room for the usual form" {
  rules = small_rules(5, 2, "gap p line-end 3\ngap p blank-lines 1")
  expect planned("aaa \{p} \{head} b", rules) == "aaa/-/b"
  expect stuck_at("aa \{p} \{head} b", rules) == Start { word: 0 }
}

test "a gap can be an indent" {
  rules = small_rules(5, 9, "gap s inside 3\ngap s indent 3")
  expect planned("a \{s} b aa", rules) == "a b/aa"
  expect planned("aa \{s} b aa", rules) == "aa/>b/aa"
}

test "a largest size never lets a fallback in" {
  rules = small_rules(7, 9, "gap s inside 2 to 3\ngap s indent 1")
  expect planned("a \{s} W aaaaaaa", rules) == "a W/aaaaaaa"
  expect stuck_at("a \{s} b aaaaaaa", rules) == Start { word: 0 }
}

test "blank lines may end a column, but never open one" {
  text = "aaa aaa \{book} b"
  expect planned(text, small_rules(3, 4, "gap book blank-lines 2")) == "aaa/aaa/-/-/b"
  expect stuck_at(text, small_rules(3, 3, "gap book blank-lines 2")) == Start { word: 1 }
}

test "a less even layout is taken if the best one needs too much parchment" {
  rules = small_rules(5, 1, "gap p line-end 3\ngap p indent 1")
  text = "W W a \{p} b"
  expect planned(text, rules, most_columns: 3) == "W W/a/b"
  expect planned(text, rules, most_columns: 2) == "W W a/>b"
  expect planned(text, rules, most_columns: 1) fails NoPlan.too_long(2)
}

test "a column is narrowed only from need, unless it may be done freely" {
  expect planned("aW aaaaa", small_rules(5, 1, "narrow-widths 3")) == "aW/aaaaa"
  expect planned("aW aaaaa", small_rules(5, 1, "narrow-widths 3\nnarrow-freely")) == "3:aW/aaaaa"
  expect planned("aa aaaaa", small_rules(5, 1, "narrow-widths 2")) == "2:aa/aaaaa"
}

test "a fallback is preferred to a narrowed column, unless that may be done freely" {
  forms = "narrow-widths 3\ngap p line-end 2\ngap p indent 1"
  expect planned("a a a \{p} b", small_rules(5, 2, forms)) == "a a a/>b"
  expect planned("a a a \{p} b", small_rules(5, 2, "{forms}\nnarrow-freely")) == "3:a a/3:a/b"
}

test "a column keeps its width to its end, and the next is within the step" {
  text = "aaa aaa aaaaa"
  expect planned(text, small_rules(5, 2, "narrow-widths 3 4\nwidth-step 2")) == "3:aaa/3:aaa/aaaaa"
  expect planned(text, small_rules(5, 2, "narrow-widths 3 4\nwidth-step 1")) fails NoPlan.stuck(_)
  expect planned(text, small_rules(5, 3, "narrow-widths 3 4")) fails NoPlan.stuck(_)
  expect planned("aaa aaa a", small_rules(5, 1, "narrow-widths 3\nwidth-step 0"))
    == "3:aaa/3:aaa/3:a"
}

test "a tie goes the same way however the narrow widths are listed" {
  // The first two columns may be either way round, at the same cost.
  widths = each("1 3", "3 1")
  expect planned("a a a aaaaaaa", small_rules(7, 1, "narrow-widths {widths}"))
    == "1:a/3:a a/aaaaaaa"
}

// Compares the search with the model, and says which way the case went.
fn check_against_model(case: model.Case, most_columns: Int) -> Text {
  rules = rules_of(case.rules_file())
  layouts = case.layouts()
  shortest = layouts.map(tried => tried.columns).min() else {
    expect planned(case.text_file(), rules, most_columns) fails NoPlan.stuck(_)
    return "stuck"
  }

  fitting = layouts.filter(tried => tried.columns <= most_columns)
  best = fitting.map(tried => case.cost(tried)).min() else {
    _ = planned(case.text_file(), rules, most_columns) catch no_plan {
      expect no_plan == :too_long(shortest)
      return "too long"
    }

    panic("no layout fits")
  }

  picture = planned(case.text_file(), rules, most_columns)
  expect fitting.any(tried => { tried.picture == picture and case.cost(tried) == best })

  // Of two that are equally good, the shorter is chosen.
  expect fitting.all(tried => {
    case.cost(tried) != best or tried.picture.count("/") >= picture.count("/")
  })

  is_cramped = layouts.any(tried => case.cost(tried) < best)
  if is_cramped { "cramped" } else { "best" }
}

test "finds the best layout that the model does, and fails only if it has none" {
  set_time_limit(120s)
  mix = each(model.mixes)
  var outcomes = Map<Text, Int>()
  for seed in 0..6000 {
    outcomes.increment(check_against_model(model.random_case(seed, mix), 1 + seed % 5))
  }

  // Each way that a case can go has been tried.
  expect outcomes.size == 4
}
