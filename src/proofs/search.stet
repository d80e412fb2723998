part of search

spec fn is_start(start: Start, words: [Word]) -> Bool {
  start.indent == 0 or start.indent == layout.indent_at(start.word, words)
}

spec fn is_candidate(line: Break, words: [Word], rules: Rules) -> Bool {
  layout.is_line(line, words, rules) and is_start(line.start, words)
}

proof fn next_start_is_start(line: Break, words: [Word], rules: Rules) {
  require layout.is_line(line, words, rules)
  claim is_start(line.next_start(), words)
  claim slot(line.start) < slot(line.next_start()) <= 2 * words.size
}

spec fn Search.has_costs_from(self, first: Int) -> Bool {
  every at, here in @states { at < first or here.has_costs() }
}

// If there's such a state, it's the passage's start, or it follows by one line from a settled one.
spec fn Search.is_reached(self, at: Int, lines: Int, settled: Int, rules: Rules) -> Bool {
  if not (0 <= at < @states.size) { return true }
  cost = @states[at].cost_at(lines) else return true
  if at == 0 { return lines == 0 and cost == Cost {} }
  id = @states[at].way_at(lines) else return false
  if id >= @candidates.size { return false }
  line = @candidates[id]
  above = lines - layout.height(line)
  slot(line.next_start()) == at
    and slot(line.start) < min(settled, at)
    and @states[slot(line.start)].cost_at(above) is some(earlier)
    and states.is_sum(cost, earlier, line.cost)
    and layout.stays_in_column(line, above, rules.column.lines)
}

// Every state was reached by keeping the rules. The first `settled` slots no longer change.
spec fn Search.is_sound(self, settled: Int, words: [Word], rules: Rules) -> Bool {
  @states.size == 2 * words.size + 1
    and 0 <= settled < @states.size
    and (every line in @candidates { is_candidate(line, words, rules) })
    and (every at in 0..@states.size {
      every lines: Int { @is_reached(at, lines, settled, rules) }
    })
    and (every at in 0..settled {
      every lines: Int {
        @states[at].cost_at(lines) is none or layout.may_start(words[at / 2], lines, rules)
      }
    })
}

proof fn skips_unused_slot(search: Search, at: Int, words: [Word], rules: Rules) {
  require search.is_sound(at, words, rules),
    at < 2 * words.size,
    at % 2 == 1,
    layout.indent_at(at / 2, words) == 0
  claim search.is_sound(at + 1, words, rules)

  prove every lines: Int { search.states[at].cost_at(lines) is none } by {
    prove search.is_reached(at, lines, at, rules)
    if search.states[at].cost_at(lines) is not none
        and search.states[at].way_at(lines) is some(id) {
      next_start_is_start(search.candidates[id], words, rules)
    }
  }
}
