// The search's states for one start of a line, at one width: the cheapest way to reach it below
// each number of lines.
import ./breaks { Break, Cost }
import ./layout
import ./rules { Count }

// Item i of each list is for `fewest_lines + i` lines above the start.
pub type States {
  pub readonly fewest_lines: Int = 0,
  pub readonly costs: List<Cost?> = [],
  reached_by: List<u32?> = [],  // the previous line's place in the list of candidates
  forgotten: ProofOnly<List<Cost?>> = proof_only([]),
}
  claim 0 <= @fewest_lines and @fewest_lines + @reached_by.size <= Int.max_value()
  claim @costs.size + @forgotten.size == @reached_by.size
    and (@costs.size == 0 or @forgotten.size == 0)

pub spec fn States.has_costs(self) -> Bool { @forgotten.size == 0 }

// What it costs to get here below this many lines, if there's a way.
pub spec fn States.cost_at(self, lines: Int) -> Cost? {
  claim if result is not none { 0 <= lines < Int.max_value() }

  at = lines - @fewest_lines
  if 0 <= at < @costs.size {
    @costs[at]
  } else if 0 <= at < @forgotten.size {
    @forgotten[at]
  } else {
    none
  }
}

pub spec fn States.way_at(self, lines: Int) -> u32? {
  at = lines - @fewest_lines
  if 0 <= at < @reached_by.size { @reached_by[at] } else { none }
}

// A number of lines and a cost, with no limit on their sizes.
pub spec data Goal { lines: Int, narrowed: Int, fallbacks: Int, unevenness: Int }

pub spec fn goal(lines: Int, cost: Cost) -> Goal {
  Goal { lines, narrowed: cost.narrowed, fallbacks: cost.fallbacks, unevenness: cost.unevenness }
}

pub spec fn Goal.after(self, line: Break, column_lines: Count) -> Goal {
  Goal {
    lines: @lines + layout.height(line),
    narrowed: @narrowed + if @lines % column_lines == 0 { line.cost.narrowed } else { 0 },
    fallbacks: @fallbacks + line.cost.fallbacks,
    unevenness: @unevenness + line.cost.unevenness,
  }
}

pub spec fn is_within(cost: Cost?, goal: Goal) -> Bool {
  cost is some(known)
    and (known.narrowed < goal.narrowed
      or (known.narrowed == goal.narrowed
        and (known.fallbacks < goal.fallbacks
          or (known.fallbacks == goal.fallbacks and known.unevenness <= goal.unevenness))))
}

// This state is as cheap as the goal, and on the same line of its column or of an earlier one.
pub spec fn States.meets_at(self, lines: Int, goal: Goal, column_lines: Count) -> Bool {
  lines <= goal.lines
    and lines % column_lines == goal.lines % column_lines
    and is_within(@cost_at(lines), goal)
}

pub spec fn States.meets(self, goal: Goal, column_lines: Count) -> Bool {
  any lines: Int { @meets_at(lines, goal, column_lines) }
}

pub fn States.unreached() -> States {
  claim result.has_costs() and every lines: Int { result.cost_at(lines) is none }

  States {}
}

// The start of the passage, which has no lines above it and costs nothing.
pub fn States.first() -> States {
  claim result.has_costs()
  claim every lines: Int {
    result.cost_at(lines) == if lines == 0 { some(Cost {}) } else { none }
  }

  States { costs: [Cost {}], reached_by: [none] }
}

pub fn States.way(self, lines: Int) -> u32? {
  claim result == @way_at(lines)

  @reached_by[lines - @fewest_lines]
}

// Frees the costs, which are most of the memory. The way back is kept.
pub fn States.forget_costs(edit self) {
  proved require @has_costs()
  claim every lines: Int {
    @cost_at(lines) == (old self).cost_at(lines) and @way_at(lines) == (old self).way_at(lines)
  }

  @forgotten = proof_only(@costs)
  @costs = []
}

// Makes room for the states from `low` lines up to, but not including, `high`.
fn States.cover(edit self, low: Int, high: Int) {
  proved require @has_costs() and 0 <= low <= high
  claim @has_costs() and @fewest_lines <= low and high <= @fewest_lines + @costs.size
  claim every lines: Int {
    @cost_at(lines) == (old self).cost_at(lines) and @way_at(lines) == (old self).way_at(lines)
  }

  if @costs.is_empty() { @fewest_lines = low }
  if low < @fewest_lines {
    @costs = List.filled(@fewest_lines - low, none) + @costs
    @reached_by = List.filled(@fewest_lines - low, none) + @reached_by
    @fewest_lines = low
  }

  @costs.grow_to(high - @fewest_lines, none)
  @reached_by.grow_to(high - @fewest_lines, none)
}

// The cost that `was` at this place is only kept if it's allowed. If it's allowed and isn't kept,
// one that's no higher is left on the same line of an earlier column.
spec fn is_pruned(
  costs: [Cost?],
  at: Int,
  was: Cost?,
  is_allowed: Bool,
  column_lines: Count,
) -> Bool {
  if not (0 <= at < costs.size) { return true }
  cost = was else return costs[at] is none
  if not is_allowed { return costs[at] is none }
  costs[at] == was
    or (costs[at] is none and any other in 0..at {
      other % column_lines == at % column_lines and is_within(costs[other], goal(0, cost))
    })
}

// Drops the states whose number of lines isn't allowed. It also drops any that's no cheaper than a
// state on the same line of an earlier column, since whatever can follow one can follow the other.
pub fn States.prune(edit self, column_lines: Count, is_allowed: fn(Int) -> Bool) {
  proved require @has_costs()
  claim @has_costs()
  claim every lines: Int {
    if @cost_at(lines) is not none {
      is_allowed(lines)
        and @cost_at(lines) == (old self).cost_at(lines)
        and @way_at(lines) == (old self).way_at(lines)
    }
  }

  claim every lines: Int {
    if (old self).cost_at(lines) is some(cost) and is_allowed(lines) {
      @meets(goal(lines, cost), column_lines)
    }
  }

  claim @costs.size == 0 or @cost_at(@fewest_lines) is not none

  for first in 0..min(column_lines, @costs.size) {
    invariant every at, cost in old @costs {
      if at % column_lines < first {
        is_pruned(@costs, at, cost, is_allowed(@fewest_lines + at), column_lines)
      } else {
        @costs[at] == cost
      }
    }

    var cheapest: Cost? = none, at = first
    spec var cheapest_at = 0
    while at < @costs.size {
      invariant @costs.size == old @costs.size and at >= 0 and at % column_lines == first
      invariant if cheapest is not none {
        0 <= cheapest_at < min(at, @costs.size)
          and cheapest_at % column_lines == first
          and @costs[cheapest_at] == cheapest
      }

      invariant every other, cost in old @costs {
        if other % column_lines < first or (other % column_lines == first and other < at) {
          is_pruned(@costs, other, cost, is_allowed(@fewest_lines + other), column_lines)
        } else {
          @costs[other] == cost
        }
      }

      if @costs[at] is some(cost) {
        if is_allowed(@fewest_lines + at) and is_cheaper(cost, cheapest) {
          cheapest = cost
          spec cheapest_at = at
        } else {
          @costs[at] = none
        }
      }

      at += column_lines
    }
  }

  low = @costs.find_where(cost => cost is not none) else 0
  high = (@costs.find_last_where(cost => cost is not none) else -1) + 1
  @fewest_lines += low
  @costs = copy @costs[low..high]
  @reached_by = copy @reached_by[low..high]
}

pub fn is_cheaper(cost: Cost, other: Cost?) -> Bool {
  if other is some(known) { cost < known } else { true }
}

// The line can be written below this many, and is the last of its column if it has to be.
pub spec fn has_place(line: Break, above: Int, ends_column: Bool, column_lines: Count) -> Bool {
  layout.stays_in_column(line, above, column_lines)
    and (not ends_column or (above + layout.height(line)) % column_lines == 0)
}

// The state is as it was, or else it's now reached from `before` by this line.
pub spec fn is_kept_or_reached(
  now: States,
  was: States,
  lines: Int,
  before: States,
  line: Break,
  id: u32,
  ends_column: Bool,
  column_lines: Count,
) -> Bool {
  above = lines - layout.height(line)
  (now.cost_at(lines) == was.cost_at(lines) and now.way_at(lines) == was.way_at(lines))
    or (now.way_at(lines) == id
      and now.cost_at(lines) is some(cost)
      and before.cost_at(above) is some(earlier)
      and goal(lines, cost) == goal(above, earlier).after(line, column_lines)
      and has_place(line, above, ends_column, column_lines))
}

pub spec fn is_no_dearer(now: States, was: States) -> Bool {
  every lines: Int {
    if was.cost_at(lines) is some(cost) { is_within(now.cost_at(lines), goal(lines, cost)) }
  }
}

// If the line can follow this state of `before`, where it leads costs no more than that way does.
pub spec fn has_tried(
  now: States,
  before: States,
  above: Int,
  line: Break,
  ends_column: Bool,
  column_lines: Count,
) -> Bool {
  if before.cost_at(above) is some(cost) and has_place(line, above, ends_column, column_lines) {
    is_within(now.cost_at(above + layout.height(line)), goal(above, cost).after(line, column_lines))
  }
}

// Offers these states each way of reaching them from `before` by one more line. If it
// `ends_column`, that's only the ways in which it's the last of a column.
pub fn States.reach(
  edit self,
  before: States,
  line: Break,
  id: u32,
  ends_column: Bool,
  column_lines: Count,
) {
  proved require @has_costs() and before.has_costs()
  claim @has_costs()
  claim is_no_dearer(self, old self)
  claim every above: Int {
    has_tried(self, before, above, line, ends_column, column_lines)
  }

  claim every lines: Int {
    is_kept_or_reached(self, old self, lines, before, line, id, ends_column, column_lines)
  }

  blank_lines = line.blank_lines()
  low = before.fewest_lines + 1 + blank_lines
  @cover(low, low + before.costs.size)
  stride = if ends_column { column_lines } else { 1 }
  var at = (-low).floor_mod(stride)
  while at < before.costs.size {
    invariant at >= 0 and (not ends_column or (low + at) % column_lines == 0)

    // Each state of `before` up to here has been offered, and a later offer can only be cheaper.
    invariant every above: Int {
      above >= before.fewest_lines + at
        or has_tried(self, before, above, line, ends_column, column_lines)
    }

    // Blank lines at the top of a column would look like its margin, so they can't run over.
    lines_above = before.fewest_lines + at
    runs_over = blank_lines > 0 and lines_above % column_lines + blank_lines >= column_lines
    if before.costs[at] is some(known) and not runs_over {
      cost = known.plus(line.cost_below(lines_above, column_lines))
      target = low + at - @fewest_lines
      if is_cheaper(cost, @costs[target]) {
        @costs[target] = cost
        @reached_by[target] = id
      }
    }

    at += stride
  }
}
