// Why the search is right. Each state is reached by a line that keeps the rules (`is_sound`), so
// the way back from the end is a layout. No line is left untried and no state is dropped unless one
// as good remains (`has_lost_nothing`), so the search keeps up with any other layout (`keeps_up`).
part of search

spec fn is_start(start: Start, words: [Word]) -> Bool {
  start.indent is none or start.indent == layout.indent_at(start.word, words)
}

spec fn is_candidate(line: Break, words: [Word], rules: Rules) -> Bool {
  layout.is_line(line, words, rules) and is_start(line.start, words)
}

proof fn next_start_is_start(line: Break, words: [Word], rules: Rules) {
  require layout.is_line(line, words, rules)
  claim is_start(line.next_start(), words)
  claim slot(line.start) < slot(line.next_start()) <= 2 * words.size
}

spec fn Search.has_costs_from(self, first: Int) -> Bool {
  every at, here in @states { at < first or here.has_costs() }
}

// If there's such a state, it's the passage's start, or it follows by one line from a settled one.
spec fn Search.is_reached(self, at: Int, lines: Int, settled: Int, rules: Rules) -> Bool {
  if not (0 <= at < @states.size) { return true }
  cost = @states[at].cost_at(lines) else return true
  if at == 0 { return lines == 0 and cost == Cost {} }
  id = @states[at].way_at(lines) else return false
  if id >= @candidates.size { return false }
  line = @candidates[id]
  above = lines - layout.height(line)
  slot(line.next_start()) == at
    and slot(line.start) < min(settled, at)
    and @states[slot(line.start)].cost_at(above) is some(earlier)
    and states.is_sum(cost, earlier, line.cost)
    and layout.stays_in_column(line, above, rules.column.lines)
}

spec fn is_allowed(word: Int, lines: Int, words: [Word], rules: Rules) -> Bool {
  if 0 <= word < words.size { return layout.may_start(words[word], lines, rules) }
  not rules.must_end_on_last_line or lines % rules.column.lines == 0
}

spec fn Search.is_pruned(self, at: Int, words: [Word], rules: Rules) -> Bool {
  0 <= at < @states.size and every lines: Int {
    @states[at].cost_at(lines) is none or is_allowed(at / 2, lines, words, rules)
  }
}

// Every state was reached by keeping the rules. The first `settled` slots no longer change.
spec fn Search.is_sound(self, settled: Int, words: [Word], rules: Rules) -> Bool {
  @states.size == 2 * words.size + 1
    and 0 <= settled < @states.size
    and (every line in @candidates {
      is_candidate(line, words, rules) and slot(line.start) < settled
    })
    and (every at in 0..@states.size {
      every lines: Int { @is_reached(at, lines, settled, rules) }
    })
    and (every at in 0..settled { @is_pruned(at, words, rules) })
}

// If the line may follow this state of its start, some state where it leads is at least as good.
spec fn Search.is_followed(self, line: Break, above: Int, words: [Word], rules: Rules) -> Bool {
  from = slot(line.start)
  to = slot(line.next_start())
  if not (from < to < @states.size) { return false }
  cost = @states[from].cost_at(above) else return true
  goal = states.goal(above, cost).after(line)
  if layout.stays_in_column(line, above, rules.column.lines)
      and is_allowed(line.end, goal.lines, words, rules) {
    @states[to].meets(goal, rules.column.lines)
  }
}

// Nothing has been lost of what the lines that were tried lead to.
spec fn Search.has_lost_nothing(self, words: [Word], rules: Rules) -> Bool {
  @states.size > 0 and @states[0].cost_at(0) == Cost {} and every line in @candidates {
    every above: Int { @is_followed(line, above, words, rules) }
  }
}

// Every line has been tried from each of these slots that has a state.
spec fn Search.has_tried_before(self, settled: Int, words: [Word], rules: Rules) -> Bool {
  every line: Break {
    if slot(line.start) < min(settled, @states.size) and is_candidate(line, words, rules) {
      @candidates.has(line) or every lines: Int { @states[slot(line.start)].cost_at(lines) is none }
    }
  }
}

// What holds between one start and the next.
spec fn Search.is_settled_before(self, at: Int, words: [Word], rules: Rules) -> Bool {
  @is_sound(at, words, rules)
    and @has_costs_from(at)
    and @has_lost_nothing(words, rules)
    and @has_tried_before(at, words, rules)
}

// What holds while the lines from a start are being tried.
spec fn Search.is_settling(self, at: Int, words: [Word], rules: Rules) -> Bool {
  @is_sound(at + 1, words, rules)
    and @has_costs_from(at)
    and @has_lost_nothing(words, rules)
    and @has_tried_before(at, words, rules)
}

spec fn is_best_length(length: Int?, ends: States, most_lines: Int) -> Bool {
  (if length is some(best) { best <= most_lines and ends.cost_at(best) is not none })
    and every lines: Int {
      if lines <= most_lines and ends.cost_at(lines) is some(cost) {
        length is some(best)
          and ends.cost_at(best) is some(least)
          and (least < cost or (least == cost and best <= lines))
      }
    }
}

proof fn skips_unused_slot(search: Search, at: Int, words: [Word], rules: Rules) {
  require search.is_settled_before(at, words, rules),
    at < 2 * words.size,
    at % 2 == 1,
    layout.indent_at(at / 2, words) is none
  claim search.is_settled_before(at + 1, words, rules)
}

spec fn differ_only_at(was: Search, now: Search, at: Int) -> Bool {
  0 <= at < was.states.size
    and now.states.size == was.states.size
    and every other, here in was.states { other == at or identical(now.states[other], here) }
}

proof fn pruning_loses_nothing(was: Search, now: Search, at: Int, words: [Word], rules: Rules) {
  require was.is_sound(at, words, rules), was.has_lost_nothing(words, rules)
  require differ_only_at(was, now, at), now.candidates == was.candidates
  require every lines: Int {
    now.states[at].cost_at(lines) is none
      or now.states[at].cost_at(lines) == was.states[at].cost_at(lines)
  }

  require every lines: Int {
    if was.states[at].cost_at(lines) is some(cost) and is_allowed(at / 2, lines, words, rules) {
      now.states[at].meets(states.goal(lines, cost), rules.column.lines)
    }
  }

  claim now.has_lost_nothing(words, rules)

  prove every goal: Goal {
    if was.states[at].meets(goal, rules.column.lines)
        and is_allowed(at / 2, goal.lines, words, rules) {
      now.states[at].meets(goal, rules.column.lines)
    }
  }
}

proof fn trying_loses_nothing(was: Search, now: Search, line: Break, words: [Word], rules: Rules) {
  require was.is_sound(slot(line.start) + 1, words, rules), was.has_lost_nothing(words, rules)
  require is_candidate(line, words, rules)

  spec to = slot(line.next_start())

  require differ_only_at(was, now, to), now.candidates == was.candidates + [line]
  require states.is_no_dearer(now.states[to], was.states[to])
  require every above: Int {
    states.has_tried(now.states[to], was.states[slot(line.start)], above, line, rules.column.lines)
  }

  claim now.has_lost_nothing(words, rules)

  prove every goal: Goal {
    if was.states[to].meets(goal, rules.column.lines) {
      now.states[to].meets(goal, rules.column.lines)
    }
  }
}

proof fn forgetting_loses_nothing(was: Search, now: Search, at: Int, words: [Word], rules: Rules) {
  require was.has_lost_nothing(words, rules),
    differ_only_at(was, now, at),
    now.candidates == was.candidates
  require every lines: Int {
    now.states[at].cost_at(lines) == was.states[at].cost_at(lines)
  }

  claim now.has_lost_nothing(words, rules)
}

spec fn after_all(goal: Goal, plan: [Break]) -> Goal {
  rank = layout.rank(plan)
  Goal {
    lines: goal.lines + rank.2,
    fallbacks: goal.fallbacks + rank.0,
    unevenness: goal.unevenness + rank.1,
  }
}

// The search keeps up with any plan, a line at a time.
proof fn keeps_up(
  search: Search,
  plan: [Break],
  start: Start,
  goal: Goal,
  words: [Word],
  rules: Rules,
) {
  require search.is_settled_before(2 * words.size, words, rules)
  require layout.finishes(plan, start, goal.lines, words, rules),
    is_start(start, words),
    slot(start) <= 2 * words.size
  require search.states[slot(start)].meets(goal, rules.column.lines)
  claim search.states[2 * words.size].meets(after_all(goal, plan), rules.column.lines)
  decreases plan.size

  if plan.size > 0 {
    line = plan[0]
    prove is_allowed(line.end, goal.after(line).lines, words, rules)
    prove every above: Int {
      if search.states[slot(start)].meets_at(above, goal, rules.column.lines) {
        search.states[slot(line.next_start())].meets(goal.after(line), rules.column.lines)
      }
    } by {
      prove search.candidates.has(line)
      prove search.is_followed(line, above, words, rules)
    }

    keeps_up(search, plan[1..], line.next_start(), goal.after(line), words, rules)
  }
}

proof fn matches_every_layout(search: Search, words: [Word], rules: Rules) {
  require search.is_settled_before(2 * words.size, words, rules)
  claim every plan: List<Break> {
    if layout.is_layout(plan, words, rules) {
      search.states[2 * words.size].meets(
        after_all(states.goal(0, Cost {}), plan),
        rules.column.lines,
      )
    }
  } by {
    keeps_up(search, plan, Start { word: 0 }, states.goal(0, Cost {}), words, rules)
  }
}
