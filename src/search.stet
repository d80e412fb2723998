// Chooses the breaks for the whole passage at once, as a shortest path.
//
// A state is a line's start together with the number of lines above it in the scroll. That number
// says where the line falls in its column, which the fixed points depend on, and how much parchment
// is used. Each state keeps only the cheapest way to reach it.
part proofs/search

import ./breaks { Break, Cost, Start }
import ./layout
import ./passage { Word }
import ./rules { Count, Rules }
import ./states { States, is_cheaper }

pub type NoPlan =
  | stuck(Start)            // This is the furthest that a line could start.
  | too_long(columns: Int)  // There are layouts, but the shortest has this many columns.

// The states of each start, by its slot, and every line that has been tried.
type Search { states: List<States>, candidates: List<Break> = [] }

fn may_start(word: Word, lines_above: Int, rules: Rules) -> Bool {
  claim result == layout.may_start(word, lines_above, rules)

  opens_column = lines_above % rules.column.lines == 0
  if word.is_head { return opens_column }
  letter = rules.opening_letter else return true
  not opens_column or lines_above == 0 or word.letters[0].text == letter
}

// Each word has two starts, since only one of a gap's forms is an indent.
fn slot(start: Start) -> Int {
  2 * start.word + if start.indent > 0 { 1 } else { 0 }
}

// The start that has this slot. It's none if no line can be indented there.
fn start_in(at: Int, words: [Word]) -> Start? {
  proved require 0 <= at < 2 * words.size
  claim if result is some(start) { slot(start) == at and is_start(start, words) }
  claim if result is none { at % 2 == 1 and layout.indent_at(at / 2, words) == 0 }

  word = at / 2
  if at % 2 == 0 { return Start { word } }
  indent = breaks.indent_at(word, words)
  if indent > 0 { Start { word, indent } } else { none }
}

// Tries a line from each state of its start.
fn Search.try_line(edit self, line: Break, words: [Word], rules: Rules) {
  proved require is_candidate(line, words, rules)
  proved require @is_sound(slot(line.start) + 1, words, rules) and @has_costs_from(slot(line.start))
  claim @is_sound(slot(line.start) + 1, words, rules) and @has_costs_from(slot(line.start))

  id = u32(@candidates.size)
  @states.edit_two(slot(line.start), slot(line.next_start()), (here, next) => {
    next.reach(here, line, id, rules.column.lines)
  })

  @candidates.push(line)
}

// Tries each line from a start, once every way to it is known. Returns whether there is one.
fn Search.settle(edit self, start: Start, words: [Word], rules: Rules) -> Bool {
  proved require start.word < words.size and is_start(start, words)
  proved require @is_sound(slot(start), words, rules) and @has_costs_from(slot(start))
  claim @is_sound(slot(start) + 1, words, rules) and @has_costs_from(slot(start) + 1)

  word = words[start.word]
  @states[slot(start)].prune(rules.column.lines, lines_above => may_start(word, lines_above, rules))
  prove @is_sound(slot(start) + 1, words, rules)
  if @states[slot(start)].costs.is_empty() { return false }
  for line in breaks.lines_from(start, words, rules) {
    invariant @is_sound(slot(start) + 1, words, rules) and @has_costs_from(slot(start))

    @try_line(line, words, rules)
  }

  @states[slot(start)].forget_costs()
  true
}

// The number of lines in the cheapest whole layout that fits. A tie goes to the shorter one.
fn best_length(ends: States, column_lines: Count, most_columns: Int) -> Int {
  claim if succeeds {
    ends.cost_at(result) is not none and result <= most_columns * column_lines
  }

  var best: Cost? = none, length: Int? = none
  for at, known in ends.costs {
    invariant if length is some(lines) {
      ends.cost_at(lines) is not none and lines <= most_columns * column_lines
    }

    lines = ends.fewest_lines + at
    if known is some(cost) and lines <= most_columns * column_lines and is_cheaper(cost, best) {
      best = cost
      length = lines
    }
  }

  length else fail NoPlan.too_long(ends.fewest_lines.ceil_div(column_lines))
}

fn Search.trace_back(self, length: Int, words: [Word], rules: Rules) -> List<Break> {
  proved require @is_sound(2 * words.size, words, rules)
  proved require @states[2 * words.size].cost_at(length) is not none
  proved require not rules.must_end_on_last_line or length % rules.column.lines == 0
  claim layout.is_layout(result, words, rules) and layout.length(result) == length

  var plan = List<Break>(), start = Start { word: words.size }, lines_above = length
  while slot(start) > 0 {
    invariant is_start(start, words) and slot(start) <= 2 * words.size
    invariant @states[slot(start)].cost_at(lines_above) is not none
    invariant layout.finishes(plan.reversed(), start, lines_above, words, rules)
    invariant lines_above + layout.length(plan) == length

    prove @is_reached(slot(start), lines_above, 2 * words.size, rules)
    id = @states[slot(start)].way(lines_above) else panic("this state was reached")
    line = @candidates[id]
    proof next_start_is_start(line, words, rules)
    prove line.next_start() == start
    prove (plan + [line]).reversed() == [line] + plan.reversed()
    plan.push(line)
    start = line.start
    lines_above -= 1 + line.blank_lines()
  }

  prove @is_reached(0, lines_above, 2 * words.size, rules)
  plan.reverse()
  plan
}

// Returns the lines of the cheapest layout that keeps every rule in at most `most_columns`.
pub fn best_plan(words: [Word], rules: Rules, most_columns: Int) -> List<Break> {
  claim if succeeds {
    layout.is_layout(result, words, rules)
      and layout.length(result) <= most_columns * rules.column.lines
  }

  column_lines = rules.column.lines
  end = slot(Start { word: words.size })
  var search = Search { states: List.filled(end + 1, States.unreached()) }
  search.states[0] = States.first()
  var furthest = Start { word: 0 }
  for at in 0..end {
    invariant search.is_sound(at, words, rules) and search.has_costs_from(at)

    start = start_in(at, words) else {
      proof skips_unused_slot(search, at, words, rules)
      continue
    }

    if search.settle(start, words, rules) { furthest = start }
  }

  edit ends = search.states[end]
  ends.prune(column_lines, lines => not rules.must_end_on_last_line or lines % column_lines == 0)
  if ends.costs.is_empty() { fail NoPlan.stuck(furthest) }
  length = best_length(ends, column_lines, most_columns)
  search.trace_back(length, words, rules)
}
