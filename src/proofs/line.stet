part of line

// What the parts add up to once each has risen to this level or to its limit.
spec fn filled_to(level: Int, limits: [Int]) -> Int { limits.sum(limit => min(limit, level)) }

// Only the parts that are below their limits rise, and none by more than the step.
proof fn rising(level: Int, step: Int, limits: [Int]) {
  require level >= 0, step >= 0, every limit in limits { limit >= 0 }

  spec growing = limits.count(limit => limit > level)
  claim filled_to(level + step, limits) <= filled_to(level, limits) + step * growing

  decreases limits.size

  if limits.size > 0 { rising(level, step, limits[..limits.size - 1]) }
}

proof fn fills_to_level(level: Int, limits: [Int]) {
  require level >= 0, every limit in limits { limit >= 0 }
  claim if limits.count(limit => limit > level) > 0 {
    level <= filled_to(level, limits) < limits.sum()
  } else {
    filled_to(level, limits) == limits.sum()
  }

  decreases limits.size

  if limits.size > 0 { fills_to_level(level, limits[..limits.size - 1]) }
}

// The first blank is the indent, and each other is the one after the word before.
spec fn are_blanks_of(blanks: [Blank], words: [Word], indent: GapSize?, rules: Rules) -> Bool {
  if blanks.size != words.size { return false }
  first = blanks.first() else return true
  first.least == least_indent(indent)
    and first.growth == indent_growth(indent)
    and (every at in 1..blanks.size {
      blanks[at].least == least_blank(words[at - 1], rules)
        and blanks[at].growth == growth_after(words[at - 1])
    })
    and blanks.sum(blank => blank.least)
      == first.least + all_but_last(words).sum(word => least_blank(word, rules))
    and blanks.sum(blank => blank.growth)
      == first.growth + all_but_last(words).sum(word => growth_after(word))
}
