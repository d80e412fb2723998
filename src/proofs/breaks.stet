part of breaks

// What `lines_from` knows as it comes to the word at `at`, with the blank before it taken off.
spec fn is_running(
  start: Start,
  at: Int,
  spare: Int,
  allowance: Int,
  has_gap: Bool,
  words: [Word],
  rules: Rules,
) -> Bool {
  if not (start.word <= at < words.size) { return true }
  done = words[start.word..at]
  spare
      == rules.column.width
        - start.indent
        - done.sum(word => width_of(word))
        - done.sum(word => line.least_blank(word, rules))
    and allowance == done.sum(word => allowance_of(word))
    and has_gap == (start.indent > 0 or any word in done { word.gap_after is not none })
    and (every word in done { line.least_blank(word, rules) > 0 })
    and every before in start.word + 1..at { not words[before].is_head }
}
