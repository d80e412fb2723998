// Chooses the breaks for the whole passage at once, as a shortest path.
//
// A state is a line's start and width, together with the number of lines above it in the scroll.
// That number says where the line falls in its column, which the fixed points and any change of
// width depend on, and how much parchment is used. Each state keeps only the cheapest way to it.
part proofs/search

import ./breaks { Break, Cost, Start }
import ./layout
import ./passage { Word }
import ./rules { Column, Rules, Width }
import ./slots { Spot, end_of, is_spot, slot, width_at, width_count }
import ./states { Goal, States, is_cheaper }

// The furthest that a line could start, flush if it can be, and the widest column in which one
// could start at that word, whether flush or not.
pub data DeadEnd { start: Start, widest: Width }

pub type NoPlan =
  | stuck(DeadEnd)          // There's no layout on any amount of parchment.
  | too_long(columns: Int)  // There are layouts, but the shortest has this many columns.

// The states of each spot, by its slot, and every line that has been tried.
type Search { states: List<States>, candidates: List<Break> = [] }

// Spots are added in the order of their slots, so a flush start comes before an indented one.
fn DeadEnd.add_reached(edit self, spot: Spot) {
  if spot.start.word > @start.word {
    self = DeadEnd { start: spot.start, widest: spot.width }
  } else {
    @widest = max(@widest, spot.width)
  }
}

// Whether the fixed points let this word start a line, or let the text end here.
fn may_reach(at: Size, lines_above: Int, words: [Word], rules: Rules) -> Bool {
  claim result == is_allowed(at, lines_above, words, rules)

  opens_column = lines_above % rules.column.lines == 0
  word = words.get(at) else return opens_column or not rules.must_end_on_last_line
  if word.is_head() { return opens_column }
  rules.opening_letter is none or not opens_column or lines_above == 0 or word.has_opening_letter
}

// The slot that a line starts from.
fn slot_of(line: Break, column: Column) -> Int {
  slot(Spot { start: line.start, width: line.width }, column)
}

// The slot that it leads to, if the next line has this width.
fn slot_after(line: Break, width: Width, column: Column) -> Int {
  slot(Spot { start: line.next_start(), width }, column)
}

// Whether a line can ever lead to this width. The text's last only leads to `end_of` it.
fn may_lead_to(line: Break, width: Width, column: Column) -> Bool {
  if line.ending is :last {
    width == column.width
  } else {
    column.is_within_step(line.width, width)
  }
}

// Whether a line has to be the last of its column to lead to this width.
fn must_end_column(line: Break, width: Width) -> Bool {
  line.ending is not :last and width != line.width
}

// Drops the states of a spot that break a fixed point, and those that can't be the best.
fn Search.prune(edit self, spot: Spot, words: [Word], rules: Rules) {
  spec at = slot(spot, rules.column)
  proved require is_spot(spot, words, rules.column) and @is_settled_before(at, words, rules)
  claim @is_settled_before(at, words, rules) and @is_pruned(at, words, rules)

  spec was = self
  @states[slot(spot, rules.column)].prune(
    rules.column.lines,
    lines => may_reach(spot.start.word, lines, words, rules),
  )
  proof pruning_loses_nothing(was, self, at, words, rules)
}

// Tries a line from each state of its spot, if the next line may have this width.
fn Search.offer(edit self, line: Break, id: u32, width: Width, words: [Word], rules: Rules) {
  spec from = slot_of(line, rules.column)
  proved require @is_trying(from, words, rules) and rules.column.has_width(width)
  proved require id < @candidates.size and @candidates[id] == line
  claim @is_trying(from, words, rules) and @candidates == old @candidates
  claim @has_followed(line, width, words, rules) and @keeps_up_with(old self, words, rules)

  column = rules.column
  proof leads_to_later_slot(line, width, words, rules)
  if not may_lead_to(line, width, column) { return }
  spec was = self
  @states.edit_two(slot_of(line, column), slot_after(line, width, column), (here, next) => {
    next.reach(here, line, id, must_end_column(line, width), column.lines)
  })

  proof offering_loses_nothing(was, self, line, width, words, rules)
}

// Tries a line from each state of its spot, with each width that may come after it.
fn Search.try_line(edit self, line: Break, words: [Word], rules: Rules) {
  spec from = slot_of(line, rules.column)
  proved require is_candidate(line, words, rules) and @is_settling(from, words, rules)
  claim @is_settling(from, words, rules) and @candidates == old @candidates + [line]

  column = rules.column
  id = u32(@candidates.size)
  @candidates.push(line)
  for place in 0..width_count(column) {
    invariant @has_lost_nothing_of(old @candidates, words, rules)
    invariant every width: Width {
      if slots.place_of(width, column) < place { @has_followed(line, width, words, rules) }
    }

    @offer(line, id, width_at(place, column), words, rules)
  }
}

// Tries each line from a spot, once every way to it is known. Returns whether there is one.
fn Search.settle(edit self, spot: Spot, words: [Word], rules: Rules) -> Bool {
  proved require spot.start.word < words.size and is_spot(spot, words, rules.column)
  proved require @is_settled_before(slot(spot, rules.column), words, rules)
  claim @is_settled_before(slot(spot, rules.column) + 1, words, rules)

  here = slot(spot, rules.column)
  @prune(spot, words, rules)
  prove @is_settling(here, words, rules)
  if @states[here].costs.is_empty() { return false }
  lines = breaks.lines_from(spot.start, spot.width, words, rules)
  for at, line in lines {
    invariant @is_settling(here, words, rules)
    invariant every tried in lines[..at] { @candidates.has(tried) }

    @try_line(line, words, rules)
  }

  prove @has_tried_before(here + 1, words, rules)
  spec was = self
  @states[here].forget_costs()
  proof forgetting_loses_nothing(was, self, here, words, rules)
  true
}

// The number of lines in the cheapest whole layout that fits. A tie goes to the shorter one.
fn best_length(ends: States, most_lines: Int) -> Int? {
  proved require ends.has_costs()
  claim is_best_length(result, ends, most_lines)

  var best: Cost? = none, length: Int? = none
  for at, known in ends.costs {
    invariant is_best_length(length, ends, min(most_lines, ends.fewest_lines + at - 1))
    invariant best == if length is some(lines) { ends.cost_at(lines) } else { none }

    lines = ends.fewest_lines + at
    if known is some(cost) and lines <= most_lines and is_cheaper(cost, best) {
      best = cost
      length = lines
    }
  }

  length
}

fn Search.trace_back(self, length: Int, words: [Word], rules: Rules) -> List<Break> {
  spec end = last_slot(words, rules)
  proved require @is_sound(end, words, rules) and @is_pruned(end, words, rules)
  proved require @states[end].cost_at(length) is not none
  claim layout.is_layout(result, words, rules)
  claim @states[end].cost_at(length) is some(cost)
    and layout.rank(result, rules) == (cost.narrowed, cost.fallbacks, cost.unevenness, length)

  var plan = List<Break>(), spot = end_of(words, rules.column), lines_above = length
  while spot.start.word > 0 {
    invariant is_spot(spot, words, rules.column)
      and spot == first_spot(plan.reversed(), words, rules)
    invariant layout.finishes(plan.reversed(), spot.start, lines_above, words, rules)
    invariant lines_above + layout.length(plan) == length
    invariant @states[slot(spot, rules.column)].cost_at(lines_above) is some(cost)
      and @states[end].cost_at(length) is some(total)
      and cost.narrowed + layout.narrowed(plan.reversed(), lines_above, rules.column.lines)
        == total.narrowed
      and cost.fallbacks + plan.sum(each => each.cost.fallbacks) == total.fallbacks
      and cost.unevenness + plan.sum(each => each.cost.unevenness) == total.unevenness

    here = slot(spot, rules.column)
    prove @is_reached(here, lines_above, end, rules)
    id = @states[here].way(lines_above) else panic("this state was reached")
    line = @candidates[id]
    proof leads_to_later_slot(line, spot.width, words, rules)
    proof slots.is_one_to_one(
      Spot { start: line.next_start(), width: spot.width },
      spot,
      words,
      rules.column,
    )
    prove line.next_start() == spot.start
    prove (plan + [line]).reversed() == [line] + plan.reversed()
    plan.push(line)
    spot = Spot { start: line.start, width: line.width }
    lines_above -= 1 + line.blank_lines()
  }

  prove @is_reached(slot(spot, rules.column), lines_above, end, rules)
  plan.reverse()
  plan
}

// Returns the lines of the cheapest layout that keeps every rule in at most `most_columns`.
pub fn best_plan(words: [Word], rules: Rules, most_columns: Int) -> List<Break> {
  claim if succeeds { layout.fits(result, words, rules, most_columns) }

  // It only fails if no layout fits, and none that fits is better than the result.
  claim every other: List<Break> {
    if layout.fits(other, words, rules, most_columns) {
      succeeds and layout.rank(result, rules) <= layout.rank(other, rules)
    }
  }

  claim if fails :stuck(_) {
    every other: List<Break> { not layout.is_layout(other, words, rules) }
  }

  column = rules.column
  end = end_of(words, column)
  var search = Search {
    states: List.filled(slot(end, column) + width_count(column), States.unreached()),
  }

  // The first column may have any width.
  for place in 0..width_count(column) { search.states[place] = States.first() }
  var furthest = DeadEnd { start: Start { word: 0 }, widest: column.width }
  for at in 0..slot(end, column) {
    invariant search.is_settled_before(at, words, rules)

    spot = slots.spot_in(at, words, column) else {
      proof skips_unused_slot(search, at, words, rules)
      continue
    }

    is_reached = search.settle(spot, words, rules)
    if is_reached { furthest.add_reached(spot) }
  }

  search.prune(end, words, rules)
  ends = search.states[slot(end, column)]
  proof matches_every_layout(search, words, rules)
  if ends.costs.is_empty() { fail NoPlan.stuck(furthest) }
  length = best_length(ends, most_columns * rules.column.lines)
    else fail NoPlan.too_long(ends.fewest_lines.ceil_div(rules.column.lines))
  search.trace_back(length, words, rules)
}
