// Chooses the breaks for the whole passage at once, as a shortest path.
//
// A state is a line's start together with the number of lines above it in the scroll. That number
// says where the line falls in its column, which the fixed points depend on, and how much parchment
// is used. Each state keeps only the cheapest way to reach it.
import ./breaks { Break, Cost, Start }
import ./passage { Word }
import ./rules { Rules }

pub type NoPlan =
  | stuck(Start)            // This is the furthest that a line could start.
  | too_long(columns: Int)  // There are layouts, but the shortest has this many columns.

// The states of one start. Item i of each list is for `fewest_lines + i` lines above it.
type States {
  fewest_lines: Int = 0,
  costs: List<Cost?> = [],
  reached_by: List<u32?> = [],  // the previous line's place in the list of candidates
}

// Makes room for the states from `low` lines up to, but not including, `high`.
fn States.cover(edit self, low: Int, high: Int) {
  if @costs.is_empty() { @fewest_lines = low }
  if low < @fewest_lines {
    @costs = List.filled(@fewest_lines - low, none) + @costs
    @reached_by = List.filled(@fewest_lines - low, none) + @reached_by
    @fewest_lines = low
  }

  @costs.grow_to(high - @fewest_lines, none)
  @reached_by.grow_to(high - @fewest_lines, none)
}

// Drops the states whose number of lines isn't allowed. It also drops any that's no cheaper than a
// state on the same line of an earlier column, since whatever can follow one can follow the other.
fn States.prune(edit self, column_lines: Int, is_allowed: fn(Int) -> Bool) {
  for first in 0..min(column_lines, @costs.size) {
    var cheapest: Cost? = none
    for at in first..@costs.size by column_lines {
      cost = @costs[at] else continue
      if is_allowed(@fewest_lines + at) and is_cheaper(cost, cheapest) {
        cheapest = cost
      } else {
        @costs[at] = none
      }
    }
  }

  low = @costs.find_where(cost => cost is not none) else 0
  high = (@costs.find_last_where(cost => cost is not none) else -1) + 1
  @fewest_lines += low
  @costs = copy @costs[low..high]
  @reached_by = copy @reached_by[low..high]
}

fn is_cheaper(cost: Cost, other: Cost?) -> Bool {
  if other is some(known) { cost < known } else { true }
}

// Offers these states each way of reaching them from `before` by one more line.
fn States.reach(edit self, before: States, line: Break, id: u32, column_lines: Int) {
  blank_lines = line.blank_lines()
  low = before.fewest_lines + 1 + blank_lines
  @cover(low, low + before.costs.size)
  for at, known in before.costs {
    cost = (known else continue).plus(line.cost)

    // Blank lines at the top of a column would look like its margin, so they can't run over.
    if blank_lines > 0 and (before.fewest_lines + at) % column_lines + blank_lines >= column_lines {
      continue
    }

    target = low + at - @fewest_lines
    if is_cheaper(cost, @costs[target]) {
      @costs[target] = cost
      @reached_by[target] = id
    }
  }
}

fn may_start(word: Word, lines_above: Int, rules: Rules) -> Bool {
  opens_column = lines_above % rules.column.lines == 0
  if word.is_head { return opens_column }
  letter = rules.opening_letter else return true
  not opens_column or lines_above == 0 or word.letters[0].text == letter
}

// Each word has two starts, since only one of a gap's forms is an indent.
fn slot(start: Start) -> Int {
  2 * start.word + if start.indent > 0 { 1 } else { 0 }
}

// The number of lines in the cheapest whole layout that fits. A tie goes to the shorter one.
fn best_length(ends: States, column_lines: Int, most_columns: Int) -> Int {
  var best: Cost? = none, length: Int? = none
  for at, known in ends.costs {
    lines = ends.fewest_lines + at
    if known is some(cost) and lines <= most_columns * column_lines and is_cheaper(cost, best) {
      best = cost
      length = lines
    }
  }

  length else fail NoPlan.too_long(ends.fewest_lines.ceil_div(column_lines))
}

fn trace_back(states: [States], candidates: [Break], end: Start, length: Int) -> List<Break> {
  var plan = List<Break>(), start = end, lines_above = length
  while start.word > 0 {
    here = states[slot(start)]
    id = here.reached_by[lines_above - here.fewest_lines] else panic("this state was reached")
    line = candidates[id]
    plan.push(line)
    start = line.start
    lines_above -= 1 + line.blank_lines()
  }

  plan.reverse()
  plan
}

// Returns the lines of the cheapest layout that keeps every rule in at most `most_columns`.
pub fn best_plan(words: [Word], rules: Rules, most_columns: Int) -> List<Break> {
  column_lines = rules.column.lines
  end = Start { word: words.size }
  var states = List.filled(slot(end) + 1, States {}), candidates = List<Break>()
  states[0] = States { costs: [Cost {}], reached_by: [none] }
  var furthest = Start { word: 0 }

  for at, word in words {
    for start in breaks.starts_at(at, words) {
      var here = replace(edit states[slot(start)], States {})
      here.prune(column_lines, lines_above => may_start(word, lines_above, rules))
      if here.costs.is_empty() { continue }
      furthest = start
      for line in breaks.lines_from(start, words, rules) {
        states[slot(line.next_start())].reach(here, line, u32(candidates.size), column_lines)
        candidates.push(line)
      }

      // Only the way back is needed from now on, and the costs are most of the memory.
      states[slot(start)] = States { fewest_lines: here.fewest_lines, reached_by: here.reached_by }
    }
  }

  edit ends = states[slot(end)]
  ends.prune(column_lines, lines => not rules.must_end_on_last_line or lines % column_lines == 0)
  if ends.costs.is_empty() { fail NoPlan.stuck(furthest) }
  length = best_length(ends, column_lines, most_columns)
  trace_back(states, candidates, end, length)
}
