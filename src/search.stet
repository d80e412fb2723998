// Chooses the breaks for the whole passage at once, as a shortest path.
//
// A state is a line's start together with the number of lines above it in the scroll. That number
// says where the line falls in its column, which the fixed points depend on, and how much parchment
// is used. Each state keeps only the cheapest way to reach it.
part proofs/search

import ./breaks { Break, Cost, Start }
import ./layout
import ./passage { Word }
import ./rules { Rules }
import ./states { Goal, States, is_cheaper }

pub type NoPlan =
  | stuck(Start)            // This is the furthest that a line could start.
  | too_long(columns: Int)  // There are layouts, but the shortest has this many columns.

// The states of each start, by its slot, and every line that has been tried.
type Search { states: List<States>, candidates: List<Break> = [] }

// Whether the fixed points let this word start a line, or let the text end here.
fn may_reach(at: Size, lines_above: Int, words: [Word], rules: Rules) -> Bool {
  claim result == is_allowed(at, lines_above, words, rules)

  opens_column = lines_above % rules.column.lines == 0
  word = words.get(at) else return opens_column or not rules.must_end_on_last_line
  if word.is_head { return opens_column }
  letter = rules.opening_letter else return true
  not opens_column or lines_above == 0 or word.letters[0].text == letter
}

// Each word has two starts, since only one of a gap's forms is an indent.
fn slot(start: Start) -> Int {
  2 * start.word + if start.indent is not none { 1 } else { 0 }
}

// The start that has this slot. It's none if no line can be indented there.
fn start_in(at: Int, words: [Word]) -> Start? {
  proved require 0 <= at < 2 * words.size
  claim if result is some(start) { slot(start) == at and is_start(start, words) }
  claim if result is none { at % 2 == 1 and layout.indent_at(at / 2, words) is none }

  word = at / 2
  if at % 2 == 0 { return Start { word } }
  Start { word, indent: try breaks.indent_at(word, words) }
}

// Drops the states of a start that break a fixed point, and those that can't be the best.
fn Search.prune(edit self, start: Start, words: [Word], rules: Rules) {
  proved require @is_settled_before(slot(start), words, rules)
  claim @is_settled_before(slot(start), words, rules) and @is_pruned(slot(start), words, rules)

  spec was = self
  @states[slot(start)].prune(
    rules.column.lines,
    lines => may_reach(start.word, lines, words, rules),
  )
  proof pruning_loses_nothing(was, self, slot(start), words, rules)
}

// Tries a line from each state of its start.
fn Search.try_line(edit self, line: Break, words: [Word], rules: Rules) {
  proved require is_candidate(line, words, rules) and @is_settling(slot(line.start), words, rules)
  claim @is_settling(slot(line.start), words, rules) and @candidates == old @candidates + [line]

  spec was = self
  id = u32(@candidates.size)
  @states.edit_two(slot(line.start), slot(line.next_start()), (here, next) => {
    next.reach(here, line, id, rules.column.lines)
  })

  @candidates.push(line)
  proof trying_loses_nothing(was, self, line, words, rules)
}

// Tries each line from a start, once every way to it is known. Returns whether there is one.
fn Search.settle(edit self, start: Start, words: [Word], rules: Rules) -> Bool {
  proved require start.word < words.size and is_start(start, words)
  proved require @is_settled_before(slot(start), words, rules)
  claim @is_settled_before(slot(start) + 1, words, rules)

  @prune(start, words, rules)
  prove @is_settling(slot(start), words, rules)
  if @states[slot(start)].costs.is_empty() { return false }
  lines = breaks.lines_from(start, rules.column.width, words, rules)
  for at, line in lines {
    invariant @is_settling(slot(start), words, rules)
    invariant every tried in lines[..at] { @candidates.has(tried) }

    @try_line(line, words, rules)
  }

  prove @has_tried_before(slot(start) + 1, words, rules)
  spec was = self
  @states[slot(start)].forget_costs()
  proof forgetting_loses_nothing(was, self, slot(start), words, rules)
  true
}

// The number of lines in the cheapest whole layout that fits. A tie goes to the shorter one.
fn best_length(ends: States, most_lines: Int) -> Int? {
  proved require ends.has_costs()
  claim is_best_length(result, ends, most_lines)

  var best: Cost? = none, length: Int? = none
  for at, known in ends.costs {
    invariant is_best_length(length, ends, min(most_lines, ends.fewest_lines + at - 1))
    invariant best == if length is some(lines) { ends.cost_at(lines) } else { none }

    lines = ends.fewest_lines + at
    if known is some(cost) and lines <= most_lines and is_cheaper(cost, best) {
      best = cost
      length = lines
    }
  }

  length
}

fn Search.trace_back(self, length: Int, words: [Word], rules: Rules) -> List<Break> {
  proved require @is_sound(2 * words.size, words, rules)
    and @is_pruned(2 * words.size, words, rules)
  proved require @states[2 * words.size].cost_at(length) is not none
  claim layout.is_layout(result, words, rules)
  claim @states[2 * words.size].cost_at(length) is some(cost)
    and layout.rank(result) == (cost.fallbacks, cost.unevenness, length)

  var plan = List<Break>(), start = Start { word: words.size }, lines_above = length
  while slot(start) > 0 {
    invariant is_start(start, words) and slot(start) <= 2 * words.size
    invariant layout.finishes(plan.reversed(), start, lines_above, words, rules)
    invariant lines_above + layout.length(plan) == length
    invariant @states[slot(start)].cost_at(lines_above) is some(cost)
      and @states[2 * words.size].cost_at(length) is some(total)
      and cost.fallbacks + plan.sum(each => each.cost.fallbacks) == total.fallbacks
      and cost.unevenness + plan.sum(each => each.cost.unevenness) == total.unevenness

    prove @is_reached(slot(start), lines_above, 2 * words.size, rules)
    id = @states[slot(start)].way(lines_above) else panic("this state was reached")
    line = @candidates[id]
    proof next_start_is_start(line, words, rules)
    prove line.next_start() == start
    prove (plan + [line]).reversed() == [line] + plan.reversed()
    plan.push(line)
    start = line.start
    lines_above -= 1 + line.blank_lines()
  }

  prove @is_reached(0, lines_above, 2 * words.size, rules)
  plan.reverse()
  plan
}

// Returns the lines of the cheapest layout that keeps every rule in at most `most_columns`.
pub fn best_plan(words: [Word], rules: Rules, most_columns: Int) -> List<Break> {
  claim if succeeds { layout.fits(result, words, rules, most_columns) }

  // It only fails if no layout fits, and none that fits is better than the result.
  claim every other: List<Break> {
    if layout.fits(other, words, rules, most_columns) {
      succeeds and layout.rank(result) <= layout.rank(other)
    }
  }

  claim if fails :stuck(_) {
    every other: List<Break> { not layout.is_layout(other, words, rules) }
  }

  end = Start { word: words.size }
  var search = Search { states: List.filled(slot(end) + 1, States.unreached()) }
  search.states[0] = States.first()
  var furthest = Start { word: 0 }
  for at in 0..slot(end) {
    invariant search.is_settled_before(at, words, rules)

    start = start_in(at, words) else {
      proof skips_unused_slot(search, at, words, rules)
      continue
    }

    if search.settle(start, words, rules) { furthest = start }
  }

  search.prune(end, words, rules)
  ends = search.states[slot(end)]
  proof matches_every_layout(search, words, rules)
  if ends.costs.is_empty() { fail NoPlan.stuck(furthest) }
  length = best_length(ends, most_columns * rules.column.lines)
    else fail NoPlan.too_long(ends.fewest_lines.ceil_div(rules.column.lines))
  search.trace_back(length, words, rules)
}
