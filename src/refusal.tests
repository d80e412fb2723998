import ./draft
import ./fixtures { rules_of, small_rules, words_of }
import ./model { Case, GapForm }

fn refusal_for(words: [Word], rules: Rules) -> Refusal? {
  _ = draft.make(words, rules) catch no_plan { return diagnose(no_plan, words, rules) }
  none
}

fn message_for(text: Str, rules: Rules) -> Text {
  words = words_of(text, rules)
  refusal_for(words, rules)?.message(words, rules) else "drafted"
}

test "names a word that's too wide, and a line that can't be filled" {
  expect message_for("aaaaa\nbbbbbb", small_rules(5, 2))
    == "'bbbbbb' (word 2, on line 2 of the text) is 6.00 mm wide, which is more than a column"
  expect message_for("aaaaa bbb aaa", small_rules(5, 2))
    == "no line can be filled within the letters' limits, starting at 'bbb' (word 2, on line 1 of the text)"
}

test "names the gap that has no room" {
  rules = small_rules(6, 2, "gap s inside 1\ngap s line-end 2")
  expect message_for("a \{s} a aaaaaa a \{s} bbb \{s} a", rules)
    == "the gap \{s} after 'bbb' (word 5, on line 1 of the text) can't be met: there's no room for inside or line-end"
}

test "names a gap that's too large for any line or column" {
  rules = small_rules(5, 2, "gap s {each("inside 4", "line-end 5", "indent 5", "blank-lines 2")}")
  expect message_for("a \{s} b", rules).starts_with("the gap \{s} after 'a' (word 1,")
}

fn rules_with_gap(inside: Int) -> Rules {
  rules_of("""
    column-width 10
    column-lines 5
    space 1
    letter a 1 to 2
    letter c 1
    gap s inside {inside}
    gap s line-end 1
    {fixtures.plenty_of_parchment}
    """)
}

test "names the gap that leaves a line that can't be filled" {
  expect message_for("aaaa \{s} ccc aaaaaaaa", rules_with_gap(inside: 3)) == "drafted"
  expect message_for("aaaa \{s} ccc aaaaaaaa", rules_with_gap(inside: 4))
    == "the gap \{s} after 'aaaa' (word 1, on line 1 of the text) can't be met: once it's written as you allow, "
      + "no line can be filled within the letters' limits, starting at 'ccc' (word 2, on line 1 of the text)"
}

test "doesn't name a gap if no other form of it would help" {
  expect message_for("aaaa \{s} aaaaaaaa ccc aaaaaaaa", rules_with_gap(inside: 4))
    == "no line can be filled within the letters' limits, starting at 'ccc' (word 3, on line 1 of the text)"
}

test "names the first head that can't be met" {
  expect message_for("aaa aaa \{head} aaa aaa \{head} aaa \{head} bbb \{head} b", small_rules(3, 2))
    == "the column opening at 'bbb' (word 6, on line 1 of the text) can't be met, along with the gaps and earlier heads"
}

// Without the head, `bb` would have to follow the gap on its line, and leave `aa` alone on the
// next.
const saved_by_head = "a \{s} \{head} bb aa aaaaaa"

test "doesn't name a gap or a line that a head lets through" {
  gaps = "gap s inside 3\ngap s indent 1"
  expect message_for(saved_by_head, small_rules(6, 1, gaps)) == "drafted"
  expect message_for(saved_by_head, small_rules(6, 2, gaps))
    .starts_with("the column opening at 'bb' (word 2,")
  expect message_for(saved_by_head, small_rules(6, 1, "{gaps}\ncolumns-begin-with v"))
    .starts_with("columns-begin-with v can't be met")
  expect message_for("{saved_by_head} bbb aaa", small_rules(6, 1, gaps))
    == "no line can be filled within the letters' limits, starting at 'bbb' (word 5, on line 1 of the text)"
}

test "names the head, and not a gap that could be written without it" {
  rules =
    small_rules(6, 1, "gap s inside 3\ngap s {each("line-end 6", "indent 6", "blank-lines 1")}")
  expect message_for("a \{s} \{head} b", rules).starts_with("the column opening at 'b' (word 2,")
}

test "names a custom" {
  expect message_for("aaa vvv bbb aaa", small_rules(3, 1, "columns-begin-with v"))
    == "columns-begin-with v can't be met: no layout that keeps it gets past 'vvv' (word 2, on line 1 of the text)"
  expect message_for("aaa", small_rules(3, 2, "end-on-last-line"))
    == "end-on-last-line can't be met: no layout ends on the last line of a column"
}

test "says how much parchment is needed" {
  rules = small_rules(3, 1, parchment: "sheet 7\nmargin 0\ngutter 1\ncolumns-per-sheet 1 to 8")
  expect message_for("aaa aaa", rules) == "drafted"
  expect message_for("aaa aaa a", rules)
    == "there isn't enough parchment: the shortest layout has 3 columns, and the sheets hold 2"
}

test "names the step only if there's a layout without it" {
  step = "narrow-widths 3\nwidth-step 1"
  expect message_for("aaa aaaaa", small_rules(5, 1, step))
    == "width-step can't be met: every layout has two neighboring columns that differ by more"
  expect message_for("aaa aaaaa", small_rules(5, 1, "{step}\ncolumns-begin-with v"))
    .starts_with("columns-begin-with v can't be met")
  expect message_for("aaa aaa aaaaa", small_rules(5, 2, "{step}\nend-on-last-line"))
    .starts_with("end-on-last-line can't be met")
}

test "the shortest layout keeps within the step" {
  parchment = "sheet 11\nmargin 0\ngutter 1\ncolumns-per-sheet 1 to 8"
  text = "aaa aaa a a a"
  expect message_for(text, small_rules(5, 1, "narrow-widths 3", parchment))
    .contains("the shortest layout has 3 columns")
  expect message_for(text, small_rules(5, 1, "narrow-widths 3\nwidth-step 1", parchment))
    .contains("the shortest layout has 4 columns")
}

test "a word that only a narrowed column can't hold isn't too wide, and the gap before it had room" {
  rules = small_rules(5, 3, "narrow-widths 3\ngap p line-end 1")
  line = "no line can be filled within the letters' limits, starting at 'bbbb'"
  expect message_for("aaa bbbb", rules).starts_with(line)
  expect message_for("aaa aa \{p} bbbb", rules).contains("once it's written as you allow, {line}")
  expect message_for("aaa aa \{p} bbbb bbbb b", rules).starts_with(line)
}

test "no narrowing is named if the line could start indented in a column of the usual width" {
  // The word can only start a line flush in a narrowed column, where the gap has room to end one.
  rules = small_rules(5, 5, "narrow-widths 3\ngap p line-end 2\ngap p indent 1")
  expect message_for("a a a \{p} bbbbb", rules)
    .ends_with("starting at 'bbbbb' (word 4, on line 1 of the text)")
}

test "a gap's section is tried from the top of a column, even when it's indented" {
  // Alone and indented, the first fills a narrowed column and goes on in one of the usual width.
  // The second could only be written from a column's last line.
  rules = small_rules(5, 2, "narrow-widths 3\ngap p line-end 1")
  expect message_for("a \{p} aa aaa aaaaa", rules).starts_with("the gap \{p} after 'a'")
  expect message_for("a \{p} aaaa aaa aaa a", rules).starts_with("no line can be filled")
}

fn Case.is_possible(self) -> Bool { not @layouts().is_empty() }

// The case with no customs, and only the heads before this word.
fn Case.with_heads_before(self, word: Int) -> Case {
  var eased = Case { ..self, must_open_with_v: false, must_end_on_last_line: false }
  for at in word..eased.words.size {
    eased.words[at].was_head = @words[at].is_head
    eased.words[at].is_head = false
  }

  eased
}

// Whether some other rule for the gap after this word would let the text reach the next gap. If
// columns may be narrowed, the section is tried alone from the top of one.
fn Case.has_better_form(self, gap_at: Int) -> Bool {
  var end = gap_at + 2
  while end < @words.size and @words[end - 1].gap.is_empty() { end += 1 }
  var changed = @cut_to(end)
  if not @narrow_widths.is_empty() {
    changed.words.remove_range(0, gap_at + 1)
    return changed.is_possible() or Case { ..changed, first_indent: 1 }.is_possible()
  }

  for kind in ["inside", "line-end", "indent", "blank-lines"] {
    for size in (if kind == "line-end" { 0 } else { 1 })..@width {
      changed.words[gap_at].gap = [GapForm { kind, size }]
      if changed.is_possible() { return true }
    }
  }

  false
}

// Lines that come after a gap are counted apart, to be sure that some are tried.
fn Case.line_at(self, start: Int) -> Text {
  "{if @words[..start].all(word => word.gap.is_empty()) { "line" } else { "line-past-gap" }} {start}"
}

// What to name in a case that has no heads or customs, and no layout.
fn Case.line_or_gap_at_fault(self) -> Text {
  var written = 1
  while @cut_to(written + 1).is_possible() { written += 1 }
  if not @words[written - 1].gap.is_empty() and not @stops_flush_at(written) {
    return "no-room g{written - 1} after {written - 1}"
  }

  widest = @widest_at_furthest()
  column = if widest < @width { ", in a column narrowed to {widest}.00" } else { "" }
  gap_at = @words[..written].find_last_where(word => not word.gap.is_empty())
  if gap_at is some(at) and @has_better_form(at) {
    return "gap g{at} after {at} leaves line {@furthest_start()}{column}"
  }

  "{@line_at(@furthest_start())}{column}"
}

// What the model would name, going by the order in NOTES.md.
fn Case.at_fault(self, most_columns: Int) -> Text {
  if @layouts().map(layout => layout.columns).min() is some(shortest) {
    return if shortest <= most_columns { "nothing" } else { "parchment {shortest}" }
  }

  if @step is not none {
    any_step = Case { ..self, step: none }
    return if any_step.is_possible() { "step" } else { any_step.at_fault(most_columns) }
  }

  if @words.find_where(word => word.text.size > @width) is some(at) { return "too-wide {at}" }
  bare = @with_heads_before(0)
  if not bare.is_possible() { return bare.line_or_gap_at_fault() }
  for at, word in @words {
    if word.is_head and not @with_heads_before(at + 1).is_possible() { return "head {at}" }
  }

  free_ending = Case { ..self, must_end_on_last_line: false }
  if free_ending.is_possible() { "ending" } else { "letter v {free_ending.furthest_start()}" }
}

fn named(case: Case, most_columns: Int) -> Text {
  parchment = "sheet 1000\nmargin 2\ngutter 1\ncolumns-per-sheet 1 to {most_columns}"
  rules = rules_of(case.rules_file(parchment))
  words = words_of(case.text_file(), rules)
  reason = refusal_for(words, rules) else return "nothing"

  // What the message says after the last word that it names.
  column = reason.message(words, rules).cut_last(')').1 else ""
  match reason {
    :too_wide(at) => "too-wide {at}"
    :unfillable(stuck) => "{case.line_at(stuck.start.word)}{column}"
    :gap_after(at, gap) => "no-room {gap.name} after {at}"
    :gap_before_line(at, gap, stuck) =>
      "gap {gap.name} after {at} leaves line {stuck.start.word}{column}"
    :head(at) => "head {at}"
    :opening_letter(at, letter) => "letter {letter} {at}"
    :ending => "ending"
    :width_step => "step"
    :parchment(columns) => "parchment {columns}"
  }
}

test "the requirement and the words that are named are the ones that the model finds at fault" {
  set_time_limit(120s)
  mix = each(model.mixes)
  var kinds = Map<Text, Int>(), narrowed = 0
  for seed in 0..4000 {
    // A few cases get a column that's narrower than some of their words.
    drawn = model.random_case(seed, mix)
    case = if seed < 3800 {
      drawn
    } else {
      Case { ..drawn, width: 2, narrow_widths: drawn.narrow_widths.filter(width => width < 2) }
    }

    most_columns = if seed < 3000 { 11 } else { 1 + seed % 4 }
    at_fault = case.at_fault(most_columns)
    expect (seed, named(case, most_columns)) == (seed, at_fault)
    kinds.increment(at_fault.cut(' ').0)
    if at_fault.contains("narrowed") { narrowed += 1 }
  }

  // Each kind of answer has been tried many times.
  expect kinds.size == 10 + Int(mix.narrows) and kinds.all((_, count) => count >= 10)
  expect (narrowed >= 10) == mix.narrows
}
