import ./draft
import ./fixtures { small_rules, words_of }
import ./model { Case }
import ./rules_file

fn refusal_for(words: [Word], rules: Rules) -> Refusal? {
  _ = draft.make(words, rules) catch no_plan { return diagnose(no_plan, words, rules) }
  none
}

fn message_for(text: Str, rules: Rules) -> Text {
  words = words_of(text, rules)
  refusal_for(words, rules)?.message(words, rules) else "drafted"
}

test "names a word that's too wide, and a line that can't be filled" {
  expect message_for("aaaaa\nbbbbbb", small_rules(5, 2))
    == "'bbbbbb' (word 2, on line 2 of the text) is 6.00 mm wide, which is more than a column"
  expect message_for("aaaaa bbb aaa", small_rules(5, 2))
    == "no line can be filled within the letters' limits, starting at 'bbb' (word 2, on line 1 of the text)"
}

test "names the gap that has no room" {
  rules = small_rules(6, 2, "gap s inside 1\ngap s line-end 2")
  expect message_for("a \{s} a aaaaaa a \{s} bbb \{s} a", rules)
    == "the gap \{s} after 'bbb' (word 5, on line 1 of the text) can't be met: there's no room for inside or line-end"
}

test "names a gap that's too large for any line or column" {
  rules = small_rules(5, 2, "gap s {each("inside 4", "line-end 5", "indent 5", "blank-lines 2")}")
  expect message_for("a \{s} b", rules).starts_with("the gap \{s} after 'a' (word 1,")
}

test "names the first head that can't be met" {
  expect message_for("aaa aaa \{head} aaa aaa \{head} aaa \{head} bbb \{head} b", small_rules(3, 2))
    == "the column opening at 'bbb' (word 6, on line 1 of the text) can't be met, along with the gaps and earlier heads"
}

test "names a custom" {
  expect message_for("aaa vvv bbb aaa", small_rules(3, 1, "columns-begin-with v"))
    == "columns-begin-with v can't be met: no layout that keeps it gets past 'vvv' (word 2, on line 1 of the text)"
  expect message_for("aaa", small_rules(3, 2, "end-on-last-line"))
    == "end-on-last-line can't be met: no layout ends on the last line of a column"
}

test "says how much parchment is needed" {
  rules = small_rules(3, 1, parchment: "sheet 7\nmargin 0\ngutter 1\ncolumns-per-sheet 1 to 8")
  expect message_for("aaa aaa", rules) == "drafted"
  expect message_for("aaa aaa a", rules)
    == "there isn't enough parchment: the shortest layout has 3 columns, and the sheets hold 2"
}

// Whether the model has a layout with no customs, and only the heads before this word.
fn is_possible_before(word: Int, case: Case) -> Bool {
  var eased = Case { ..case, must_open_with_v: false, must_end_on_last_line: false }
  for at in word..eased.words.size { eased.words[at].is_head = false }
  not eased.layouts().is_empty()
}

test "the model agrees that the named requirement is the one at fault" {
  set_time_limit(120s)
  for seed in 0..3000 {
    case = model.random_case(seed)
    rules = rules_file.read(case.rules_file())
    refusal = refusal_for(words_of(case.text_file(), rules), rules) else continue
    expect case.layouts().is_empty()
    free_ending = Case { ..case, must_end_on_last_line: false }
    match refusal {
      :unfillable(_) => expect not is_possible_before(0, case)
      :gap_after(at, gap) => expect gap.name == "g{at}" and not is_possible_before(0, case)
      :head(at) => expect is_possible_before(at, case) and not is_possible_before(at + 1, case)
      :opening_letter(_, _) =>
        expect is_possible_before(case.words.size, case) and free_ending.layouts().is_empty()
      :ending => expect not free_ending.layouts().is_empty()
      :too_wide(_) | :parchment(_) => panic("the model's words and parchment always fit")
    }
  }
}
