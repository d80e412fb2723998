part of breaks

// What `lines_from` knows as it comes to the word at `at`, with the blank before it taken off.
spec fn is_running(
  start: Start,
  width: Width,
  at: Int,
  spare: Int,
  allowance: Int,
  gap_growth: Int,
  words: [Word],
  rules: Rules,
) -> Bool {
  if not (start.word <= at < words.size) { return true }
  done = words[start.word..at]
  spare
      == width
        - line.least_indent(start.indent)
        - done.sum(word => width_of(word))
        - done.sum(word => line.least_blank(word, rules))
    and allowance == done.sum(word => allowance_of(word))
    and gap_growth == line.indent_growth(start.indent) + done.sum(word => line.growth_after(word))
    and (every word in done { line.least_blank(word, rules) > 0 })
    and every before in start.word + 1..at { not words[before].is_head() }
}

// A line can only go past the word at `at` if that fits, along with the next word and its blank.
proof fn longer_lines_need_room(start: Start, width: Width, at: Int, words: [Word], rules: Rules) {
  require start.word <= at < words.size

  spec spare = line.spare_room(words[start.word..at + 1], start.indent, width, rules)
  claim every choice: Break {
    if choice.start == start
        and choice.width == width
        and choice.end > at + 1
        and layout.is_line(choice, words, rules) {
      line.least_blank(words[at], rules) > 0
        and spare >= line.least_blank(words[at], rules) + width_of(words[at + 1])
    }
  } by {
    less_room(words[start.word..choice.end], at + 2 - start.word, start.indent, width, rules)
  }
}

proof fn less_room(words: [Word], count: Int, indent: GapSize?, width: Width, rules: Rules) {
  require 0 < count <= words.size
  claim line.spare_room(words, indent, width, rules)
    <= line.spare_room(words[..count], indent, width, rules)
}
