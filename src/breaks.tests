import ./fixtures { small_rules, words_of }

const gaps = """
  gap p line-end 3
  gap p blank-lines 2
  gap s inside 3
  gap s indent 2
  """

const two_or_more = GapSize { least: 200 }

fn choices(
  text: Str,
  width: Int,
  indent: GapSize? = none,
  narrowed_by: Int = 0,
) -> List<(Int, Ending, Cost)> {
  rules = small_rules(width + narrowed_by, 5, gaps)
  lines_from(Start { word: 0, indent }, 100 * width, words_of(text, rules), rules)
    .map(each => (Int(each.end), each.ending, each.cost))
}

test "a full line costs the square of its widening" {
  expect choices("W W a b a", 6)
    == [(2, :flush, Cost { unevenness: 90_000 }), (3, :flush, Cost { unevenness: 10_000 })]
}

test "the last line may be short" { expect choices("a b", 9) == [(2, :last, Cost {})] }

test "a line stops before a head" {
  expect choices("\{head} W \{head} a", 4) == [(1, :flush, Cost { unevenness: 90_000 })]
}

test "a gap takes the first form that there's room for" {
  expect choices("aa \{p} b", 5) == [(1, :gap(:line_end(300)), Cost {})]
  expect choices("aaa \{p} b", 5) == [(1, :gap(:blank_lines(2)), Cost { fallbacks: 1 })]
  expect choices("a \{s} b", 5) == [(2, :last, Cost {})]
  expect choices("a \{s} bb", 5) == [(1, :gap(:indent(two_or_more)), Cost { fallbacks: 1 })]
}

test "before a waived head, a gap may either end the line or be inside it" {
  rules = small_rules(5, 5, gaps)
  var words = words_of("a \{s} \{head} b", rules)
  words[1].head = :waived
  expect lines_from(Start { word: 0 }, 500, words, rules).map(each => (each.ending, each.cost))
    == [(:gap(:indent(two_or_more)), Cost { fallbacks: 1 }), (:last, Cost {})]
}

test "a gap inside a line makes up its width for free" {
  expect choices("a \{s} b aaaa", 7) == [(2, :flush, Cost {})]
  expect choices("a aaaa", 7, indent: two_or_more) == [(1, :flush, Cost {})]
}

test "a narrowed line, full or not, also costs the square of what it lacks" {
  expect choices("W a aaaa", 4, narrowed_by: 2) == [
    (1, :flush, Cost { narrowed: 1, unevenness: 130_000 }),
    (2, :flush, Cost { narrowed: 1, unevenness: 50_000 }),
  ]
  expect choices("aa", 4, narrowed_by: 2) == [(1, :last, Cost { narrowed: 1, unevenness: 40_000 })]
}

test "room for a gap goes by the narrowed width" {
  expect choices("aa \{p} b", 4, narrowed_by: 1)
    == [(1, :gap(:blank_lines(2)), Cost { narrowed: 1, fallbacks: 1, unevenness: 10_000 })]
}

table Piece | text: Str {
  rigid     | "ab"
  narrow    | "w"
  wide      | "aW"
  open      | "a \{p}"
  closed    | "w \{s}"
}

type ColumnWidth = Int where 1 <= it <= 14

test "every line that's offered can be written, with the widening that it was costed at" (
  pieces: List<Piece>,
  width: ColumnWidth,
  is_indented: Bool,
  is_narrowed: Bool,
) {
  rules = small_rules(width + Int(is_narrowed), 5, gaps)
  words = words_of(pieces.map(piece => piece.text).join(" ") + " a", rules)
  start = Start { word: 0, indent: if is_indented { two_or_more } else { none } }
  for choice in lines_from(start, 100 * width, words, rules) {
    written = line.write(
      words[..choice.end],
      start.indent,
      choice.ending.tail(),
      choice.width,
      rules,
    ) else panic("it was offered")
    expect written.widening() * written.widening() + 10_000 * Int(is_narrowed)
      == choice.cost.unevenness
  }
}
