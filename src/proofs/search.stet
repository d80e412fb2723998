// Why the search is right. Each state is reached by a line that keeps the rules (`is_sound`), so
// the way back from the end is a layout. No line is left untried and no state is dropped unless one
// as good remains (`has_lost_nothing`), so the search keeps up with any other layout (`keeps_up`).
part of search

spec fn last_slot(words: [Word], rules: Rules) -> Int {
  slot(end_of(words, rules.column), rules.column)
}

// Where a plan for the rest of the passage begins.
spec fn first_spot(plan: [Break], words: [Word], rules: Rules) -> Spot {
  first = plan.first() else return end_of(words, rules.column)
  Spot { start: first.start, width: first.width }
}

spec fn is_candidate(line: Break, words: [Word], rules: Rules) -> Bool {
  layout.is_line(line, words, rules)
    and slots.is_start(line.start, words)
    and rules.column.has_width(line.width)
}

proof fn leads_to_later_slot(line: Break, width: Width, words: [Word], rules: Rules) {
  require is_candidate(line, words, rules), rules.column.has_width(width)

  spec next = Spot { start: line.next_start(), width }
  claim is_spot(next, words, rules.column)
  claim slot_of(line, rules.column)
    < slot(next, rules.column)
    < last_slot(words, rules) + width_count(rules.column)
  claim width_count(rules.column) <= slot(next, rules.column)
}

// The line can be written below this many, with this width after it.
spec fn leads_to(line: Break, above: Int, width: Width, column: Column) -> Bool {
  may_lead_to(line, width, column)
    and states.has_place(line, above, must_end_column(line, width), column.lines)
}

spec fn Search.has_costs_from(self, first: Int) -> Bool {
  every at, here in @states { at < first or here.has_costs() }
}

// If there's such a state, it's the passage's start, or it follows by one line from a settled one.
spec fn Search.is_reached(self, at: Int, lines: Int, settled: Int, rules: Rules) -> Bool {
  if not (0 <= at < @states.size) { return true }
  cost = @states[at].cost_at(lines) else return true
  if at < width_count(rules.column) { return lines == 0 and cost == Cost {} }
  id = @states[at].way_at(lines) else return false
  if id >= @candidates.size { return false }
  line = @candidates[id]
  above = lines - layout.height(line)
  width = slots.width_in(at, rules.column)
  from = slot_of(line, rules.column)
  slot_after(line, width, rules.column) == at
    and 0 <= from < min(settled, at)
    and @states[from].cost_at(above) is some(earlier)
    and states.goal(lines, cost) == states.goal(above, earlier).after(line, rules.column.lines)
    and leads_to(line, above, width, rules.column)
}

spec fn is_allowed(word: Int, lines: Int, words: [Word], rules: Rules) -> Bool {
  if 0 <= word < words.size { return layout.may_start(words[word], lines, rules) }
  not rules.must_end_on_last_line or lines % rules.column.lines == 0
}

spec fn Search.is_pruned(self, at: Int, words: [Word], rules: Rules) -> Bool {
  0 <= at < @states.size and every lines: Int {
    @states[at].cost_at(lines) is none
      or is_allowed(slots.word_in(at, rules.column), lines, words, rules)
  }
}

// Every state was reached by keeping the rules. The first `settled` slots no longer change.
spec fn Search.is_sound(self, settled: Int, words: [Word], rules: Rules) -> Bool {
  @states.size == last_slot(words, rules) + width_count(rules.column)
    and 0 <= settled <= last_slot(words, rules)
    and (every line in @candidates {
      is_candidate(line, words, rules) and slot_of(line, rules.column) < settled
    })
    and (every at in 0..@states.size {
      every lines: Int { @is_reached(at, lines, settled, rules) }
    })
    and (every at in 0..settled { @is_pruned(at, words, rules) })
}

// If the line may follow this state of its start, some state where it leads is at least as good.
spec fn Search.is_followed(
  self,
  line: Break,
  above: Int,
  width: Width,
  words: [Word],
  rules: Rules,
) -> Bool {
  if not rules.column.has_width(width) { return true }
  from = slot_of(line, rules.column)
  to = slot_after(line, width, rules.column)
  if not (0 <= from < to < @states.size) { return false }
  cost = @states[from].cost_at(above) else return true
  goal = states.goal(above, cost).after(line, rules.column.lines)
  if leads_to(line, above, width, rules.column) and is_allowed(line.end, goal.lines, words, rules) {
    @states[to].meets(goal, rules.column.lines)
  }
}

spec fn Search.has_followed(self, line: Break, width: Width, words: [Word], rules: Rules) -> Bool {
  every above: Int { @is_followed(line, above, width, words, rules) }
}

// Nothing has been lost of what these lines lead to.
spec fn Search.has_lost_nothing_of(self, tried: [Break], words: [Word], rules: Rules) -> Bool {
  every line in tried {
    every width: Width { @has_followed(line, width, words, rules) }
  }
}

spec fn Search.has_first_states(self, rules: Rules) -> Bool {
  width_count(rules.column) <= @states.size
    and every at in 0..width_count(rules.column) { @states[at].cost_at(0) == Cost {} }
}

spec fn Search.has_lost_nothing(self, words: [Word], rules: Rules) -> Bool {
  @has_first_states(rules) and @has_lost_nothing_of(@candidates, words, rules)
}

// Whatever had been followed up in an earlier state of the search still has.
spec fn Search.keeps_up_with(self, was: Search, words: [Word], rules: Rules) -> Bool {
  every line in was.candidates {
    every width: Width {
      if was.has_followed(line, width, words, rules) { @has_followed(line, width, words, rules) }
    }
  }
}

// Every line has been tried from each of these slots that has a state.
spec fn Search.has_tried_before(self, settled: Int, words: [Word], rules: Rules) -> Bool {
  every line: Break {
    if slot_of(line, rules.column) < min(settled, @states.size)
        and is_candidate(line, words, rules) {
      @candidates.has(line)
        or every lines: Int { @states[slot_of(line, rules.column)].cost_at(lines) is none }
    }
  }
}

// What holds between one spot and the next.
spec fn Search.is_settled_before(self, at: Int, words: [Word], rules: Rules) -> Bool {
  @is_sound(at, words, rules)
    and @has_costs_from(at)
    and @has_lost_nothing(words, rules)
    and @has_tried_before(at, words, rules)
}

// What holds while one line is being tried with each width after it.
spec fn Search.is_trying(self, at: Int, words: [Word], rules: Rules) -> Bool {
  @is_sound(at + 1, words, rules)
    and @has_costs_from(at)
    and @has_first_states(rules)
    and @has_tried_before(at, words, rules)
}

// What holds between the lines from one spot.
spec fn Search.is_settling(self, at: Int, words: [Word], rules: Rules) -> Bool {
  @is_trying(at, words, rules) and @has_lost_nothing(words, rules)
}

spec fn is_best_length(length: Int?, ends: States, most_lines: Int) -> Bool {
  (if length is some(best) { best <= most_lines and ends.cost_at(best) is not none })
    and every lines: Int {
      if lines <= most_lines and ends.cost_at(lines) is some(cost) {
        length is some(best)
          and ends.cost_at(best) is some(least)
          and (least < cost or (least == cost and best <= lines))
      }
    }
}

proof fn skips_unused_slot(search: Search, at: Int, words: [Word], rules: Rules) {
  require search.is_settled_before(at, words, rules),
    at < last_slot(words, rules),
    slots.spot_in(at, words, rules.column) is none
  claim search.is_settled_before(at + 1, words, rules)
}

spec fn differ_only_at(was: Search, now: Search, at: Int) -> Bool {
  0 <= at < was.states.size
    and now.states.size == was.states.size
    and every other, here in was.states { other == at or identical(now.states[other], here) }
}

proof fn pruning_loses_nothing(was: Search, now: Search, at: Int, words: [Word], rules: Rules) {
  require was.is_sound(at, words, rules), was.has_lost_nothing(words, rules)
  require differ_only_at(was, now, at), now.candidates == was.candidates
  require every lines: Int {
    now.states[at].cost_at(lines) is none
      or now.states[at].cost_at(lines) == was.states[at].cost_at(lines)
  }

  require every lines: Int {
    if was.states[at].cost_at(lines) is some(cost)
        and is_allowed(slots.word_in(at, rules.column), lines, words, rules) {
      now.states[at].meets(states.goal(lines, cost), rules.column.lines)
    }
  }

  claim now.has_lost_nothing(words, rules)

  prove every goal: Goal {
    if was.states[at].meets(goal, rules.column.lines)
        and is_allowed(slots.word_in(at, rules.column), goal.lines, words, rules) {
      now.states[at].meets(goal, rules.column.lines)
    }
  }
}

proof fn offering_loses_nothing(
  was: Search,
  now: Search,
  line: Break,
  width: Width,
  words: [Word],
  rules: Rules,
) {
  spec from = slot_of(line, rules.column)
  spec to = slot_after(line, width, rules.column)

  require was.is_sound(from + 1, words, rules), from < to
  require differ_only_at(was, now, to), states.is_no_dearer(now.states[to], was.states[to])
  require every above: Int {
    states.has_tried(
      now.states[to],
      was.states[from],
      above,
      line,
      must_end_column(line, width),
      rules.column.lines,
    )
  }

  claim now.has_followed(line, width, words, rules) and now.keeps_up_with(was, words, rules)

  prove every goal: Goal {
    if was.states[to].meets(goal, rules.column.lines) {
      now.states[to].meets(goal, rules.column.lines)
    }
  }
}

proof fn forgetting_loses_nothing(was: Search, now: Search, at: Int, words: [Word], rules: Rules) {
  require was.has_lost_nothing(words, rules),
    differ_only_at(was, now, at),
    now.candidates == was.candidates
  require every lines: Int {
    now.states[at].cost_at(lines) == was.states[at].cost_at(lines)
  }

  claim now.has_lost_nothing(words, rules)
}

spec fn after_all(goal: Goal, plan: [Break], rules: Rules) -> Goal {
  rank = layout.rank(plan, rules)
  Goal {
    lines: goal.lines + rank.3,
    narrowed: goal.narrowed + layout.narrowed(plan, goal.lines, rules.column.lines),
    fallbacks: goal.fallbacks + rank.1,
    unevenness: goal.unevenness + rank.2,
  }
}

// The search keeps up with any plan, a line at a time.
proof fn keeps_up(search: Search, plan: [Break], goal: Goal, words: [Word], rules: Rules) {
  spec spot = first_spot(plan, words, rules)
  spec end = last_slot(words, rules)

  require search.is_settled_before(end, words, rules), is_spot(spot, words, rules.column)
  require layout.finishes(plan, spot.start, goal.lines, words, rules)
  require search.states[slot(spot, rules.column)].meets(goal, rules.column.lines)

  claim search.states[end].meets(after_all(goal, plan, rules), rules.column.lines)

  decreases plan.size

  if plan.size > 0 {
    line = plan[0]
    next = first_spot(plan[1..], words, rules)
    later = goal.after(line, rules.column.lines)
    prove next.start == line.next_start() and rules.column.has_width(next.width)
    leads_to_later_slot(line, next.width, words, rules)
    prove is_allowed(line.end, later.lines, words, rules)
    prove leads_to(line, goal.lines, next.width, rules.column)
    prove every above: Int {
      if search.states[slot(spot, rules.column)].meets_at(above, goal, rules.column.lines) {
        search.states[slot(next, rules.column)].meets(later, rules.column.lines)
      }
    } by {
      prove search.candidates.has(line)
      prove search.has_followed(line, next.width, words, rules)
      prove search.is_followed(line, above, next.width, words, rules)
      prove (above + layout.height(line)) % rules.column.lines == later.lines % rules.column.lines
      prove leads_to(line, above, next.width, rules.column)
      prove is_allowed(line.end, above + layout.height(line), words, rules)
    }

    keeps_up(search, plan[1..], later, words, rules)
  }
}

proof fn matches_every_layout(search: Search, words: [Word], rules: Rules) {
  require search.is_settled_before(last_slot(words, rules), words, rules)
  claim every plan: List<Break> {
    if layout.is_layout(plan, words, rules) {
      search.states[last_slot(words, rules)].meets(
        after_all(states.goal(0, Cost {}), plan, rules),
        rules.column.lines,
      )
    }
  } by {
    keeps_up(search, plan, states.goal(0, Cost {}), words, rules)
  }
}
