// A slow model of the rules, which tries every way of breaking a short text. It works in whole
// millimeters with the fixtures' letters, and uses nothing of the program's.
import random
import ./fixtures

pub data GapForm { kind: Text, size: Int, largest: Int? = none }

// A word that `was_head` needn't open a column, and the gap before it may be written as if it did.
pub data CaseWord { text: Text, is_head: Bool, gap: List<GapForm>, was_head: Bool = false }

pub data Case {
  width: Int,
  lines: Int,
  words: List<CaseWord>,
  must_open_with_v: Bool,
  must_end_on_last_line: Bool,
  narrow_widths: List<Int> = [],
  step: Int? = none,
  narrows_freely: Bool = false,
  first_indent: Int = 0,  // If it's above 0, the text begins with an indent of at least this.
}

// `picture` has / between its lines, > for an indent and - for a blank line. A narrowed line with
// words begins with its width.
pub data Layout { picture: Text, columns: Int, narrowed: Int, fallbacks: Int, unevenness: Int }

// What decides between two layouts, before their length does.
pub fn Case.cost(self, layout: Layout) -> (Int, Int, Int) {
  (if @narrows_freely { 0 } else { layout.narrowed }, layout.fallbacks, layout.unevenness)
}

const vocabulary: List<Text> = ["W", "W", "vW", "vW", "Ww", "v", "w", "aw", "a", "abW"]

// Words that can't widen often need a narrowed column.
const rigid_words: List<Text> = ["ab", "vab"]

const form_lists: List<Text> = [
  "inside",
  "line-end",
  "indent",
  "blank-lines",
  "inside line-end",
  "inside indent",
  "inside blank-lines",
  "line-end indent",
  "line-end blank-lines",
  "inside line-end indent",
  "inside line-end blank-lines",
]

// A gap, and a head after one, are each drawn once in so many chances.
pub data Mix {
  gap: Int = 6,
  head_after_gap: Int = 12,
  has_largest_sizes: Bool = false,
  narrows: Bool = false,
}

pub const mixes: List<Mix> = [
  Mix {},
  Mix { gap: 4, head_after_gap: 2 },
  Mix { gap: 4, head_after_gap: 6, has_largest_sizes: true },
  Mix { gap: 6, head_after_gap: 6, has_largest_sizes: true, narrows: true },
]

pub fn random_case(seed: Int, mix: Mix) -> Case {
  var rng = random.new(u64(seed)), words = List<CaseWord>()
  texts = if mix.narrows { vocabulary + rigid_words } else { vocabulary }
  count = 1 + rng.below(11)
  for at in 0..count {
    var gap = List<GapForm>()
    if at < count - 1 and rng.below(mix.gap) == 0 {
      for kind in form_lists[rng.below(form_lists.size)].words() {
        size = 1 + rng.below(if kind == "blank-lines" { 2 } else { 5 })
        is_limited = mix.has_largest_sizes and kind is "inside" | "indent" and rng.below(5) > 0
        gap.push(GapForm {
          kind,
          size,
          largest: if is_limited { size + rng.below(2) } else { none },
        })
      }
    }

    text = texts[rng.below(texts.size)]
    follows_gap = at > 0 and not words[at - 1].gap.is_empty()
    is_head = rng.below(if follows_gap { mix.head_after_gap } else { 12 }) == 0
    words.push(CaseWord { text, is_head, gap })
  }

  var case = Case {
    width: 4 + rng.below(5),
    lines: 1 + rng.below(3),
    words,
    must_open_with_v: rng.below(5) == 0,
    must_end_on_last_line: rng.below(5) == 0,
  }

  if mix.narrows {
    for _ in 0..=rng.below(3) {
      case.narrow_widths.push_unique(case.width - 1 - rng.below(3))
    }

    if rng.below(2) == 0 { case.step = rng.below(3) }
    case.narrows_freely = rng.below(3) == 0
  }

  case
}

// Word n is on line n + 1 of the file, and the gap after it is called gn.
pub fn Case.text_file(self) -> Text {
  var file = ""
  for at, word in @words {
    if word.is_head { file.add("\{head} ") }
    file.add(if word.gap.is_empty() { "{word.text}\n" } else { "{word.text} \{g{at}}\n" })
  }

  file
}

pub fn Case.rules_file(self, parchment: Str = fixtures.plenty_of_parchment) -> Text {
  var more = ""
  for at, word in @words {
    for form in word.gap {
      limit = if form.largest is some(largest) { " to {largest}" } else { "" }
      more.add("gap g{at} {form.kind} {form.size}{limit}\n")
    }
  }

  if @must_open_with_v { more.add("columns-begin-with v\n") }
  if @must_end_on_last_line { more.add("end-on-last-line\n") }
  if not @narrow_widths.is_empty() {
    more.add("narrow-widths {@narrow_widths.map(width => "{width}").join(" ")}\n")
  }

  if @step is some(step) { more.add("width-step {step}\n") }
  if @narrows_freely { more.add("narrow-freely\n") }
  fixtures.rules_text(@width, @lines, more, parchment)
}

// The last word at which a line has started, whether one was flush there, and the widest there.
type Furthest { word: Int = 0, is_flush: Bool = false, width: Int = 0 }

fn Furthest.add_line(edit self, word: Int, is_flush: Bool, width: Int) {
  if word > @word { self = Furthest { word } }
  if word == @word {
    @is_flush = @is_flush or is_flush
    @width = max(@width, width)
  }
}

// A layout has reached a column whose width hasn't been chosen.
type NeedsWidth {}

// Tries one choice of each column's width, and of what follows each word: "space", "break", "end"
// or a gap's form. Even if it fails, `furthest` is raised to the last word at which it started a
// line.
fn Case.try_layout(self, widths: [Int], joints: [GapForm], edit furthest: Furthest) -> Layout? {
  var rows = List<Text>(), row = "", used = @first_indent, slack = 0
  var gap_slack = if @first_indent > 0 { @width } else { 0 }
  var starts_row = true, fallbacks = 0, unevenness = 0
  for at, word in @words {
    opens_column = starts_row and rows.size % @lines == 0
    if word.is_head and not opens_column { return none }
    if opens_column and @must_open_with_v and at > 0 {
      if not (word.is_head or word.text.starts_with("v")) { return none }
    }

    width = widths.get(rows.size / @lines) else fail NeedsWidth {}
    if starts_row { furthest.add_line(at, used == 0, width) }
    row.add(word.text)
    used += word.text.size
    slack += word.text.count("w") + 3 * word.text.count("W")
    joint = joints[at]
    if word.gap.size > 0 and joint != word.gap[0] { fallbacks += 1 }
    for form in word.gap {
      if form == joint { break }
      next = @words[at + 1]
      if form.kind == "inside" and (next.is_head or next.was_head) { continue }
      next_word = if form.kind == "inside" { next.text.size } else { 0 }
      if used + form.size + next_word <= width { return none }  // There was room for this one.
    }

    may_gain = if joint.largest is some(largest) { largest - joint.size } else { @width }
    starts_row = joint.kind != "space" and joint.kind != "inside"
    if not starts_row {
      row.add(" ")
      used += joint.size
      if joint.kind == "inside" { gap_slack += may_gain }
      continue
    }

    short_by = width - used
    if short_by < (if joint.kind == "line-end" { joint.size } else { 0 }) { return none }
    if joint.kind == "break" and short_by > gap_slack {
      widening = short_by - gap_slack
      if widening > slack { return none }
      unevenness += widening * widening
    }

    unevenness += (@width - width) * (@width - width)
    rows.push(if width < @width { "{width}:{row}" } else { row })
    for _ in 0..(if joint.kind == "blank-lines" { joint.size } else { 0 }) {
      if rows.size % @lines == 0 { return none }
      rows.push("-")
    }

    is_indented = joint.kind == "indent"
    row = if is_indented { ">" } else { "" }
    used = if is_indented { joint.size } else { 0 }
    gap_slack = if is_indented { may_gain } else { 0 }
    slack = 0
  }

  if @must_end_on_last_line and rows.size % @lines != 0 { return none }
  columns = rows.size.ceil_div(@lines)
  narrowed = widths[..columns].count(width => width < @width)
  Layout { picture: rows.join("/"), columns, narrowed, fallbacks, unevenness }
}

// Tries these joints with every choice of widths for the columns after those that are `chosen`.
fn Case.try_widths(
  self,
  chosen: [Int],
  joints: [GapForm],
  edit furthest: Furthest,
) -> List<Layout> {
  tried = @try_layout(chosen, joints, edit furthest) catch _ {
    var found = List<Layout>()
    for width in @narrow_widths + [@width] {
      if @step is some(step) and chosen.last() is some(last) and (width - last).abs() > step {
        continue
      }

      found.append(@try_widths(chosen + [width], joints, edit furthest))
    }

    return found
  }

  if tried is some(layout) { [layout] } else { [] }
}

fn Case.try_all(self, edit furthest: Furthest) -> List<Layout> {
  // It's quicker to give all the widths at once if there's no choice.
  chosen = List.filled(if @narrow_widths.is_empty() { @words.size } else { 0 }, @width)
  @every_choice().flat_map(joints => @try_widths(chosen, joints, edit furthest))
}

fn Case.every_choice(self) -> List<List<GapForm>> {
  plain: List<GapForm> = [GapForm { kind: "space", size: 1 }, GapForm { kind: "break", size: 0 }]
  var choices: List<List<GapForm>> = [[]]
  for word in @words[..@words.size - 1] {
    joints = if word.gap.is_empty() { plain } else { word.gap }
    choices = choices.flat_map(chosen => joints.map(joint => chosen + [joint]))
  }

  choices.map(chosen => chosen + [GapForm { kind: "end", size: 0 }])
}

// Every layout that keeps the rules, on any amount of parchment.
pub fn Case.layouts(self) -> List<Layout> {
  var furthest = Furthest {}
  @try_all(edit furthest)
}

fn Case.furthest(self) -> Furthest {
  var furthest = Furthest {}
  _ = @try_all(edit furthest)
  furthest
}

// The furthest word at which a line can start, with every rule kept above it.
pub fn Case.furthest_start(self) -> Int { @furthest().word }

// The widest column in which a line can start at that word.
pub fn Case.widest_at_furthest(self) -> Int { @furthest().width }

// Whether a line can start flush at this word, and none further on.
pub fn Case.stops_flush_at(self, word: Int) -> Bool {
  furthest = @furthest()
  furthest.word == word and furthest.is_flush
}

// The same case, as if the text ended after this many words.
pub fn Case.cut_to(self, count: Int) -> Case {
  var words = copy @words[..count]
  words[count - 1].gap = []
  Case { ..self, words }
}
