import ./fixtures { small_rules, words_of }

fn written(text: Str, width: Int, indent: GapSize? = none, tail: Length? = none) -> Line? {
  rules = small_rules(99, 2, "gap s inside 3\ngap p line-end 3\ngap m inside 3 to 4")
  write(words_of(text, rules), indent, tail, 100 * width, rules)
}

fn Line.blanks(self) -> List<Int> { @words.map(each => each.blank_before) + [@blank_after] }

test "letters share the spare room in proportion to their allowances" {
  line = written("aw bW", 7) else panic("it fits")
  expect line.words.map(each => each.widening) == [[0, 50], [0, 150]]
  expect line.blanks() == [0, 100, 0]
  expect line.widening() == 200 and line.allowance() == 400
}

test "no hundredth is lost to rounding" {
  expect written("www", 4)?.words[0].widening == [33, 33, 34]
}

test "a line fits from its natural width up to its letters' limits" {
  width = each(3..12)
  expect (written("aw bW", width) is not none) == (5 <= width <= 9)
  expect (written("ab ab", width) is not none) == (width == 5)
}

test "gaps take the spare room, so that no letter has to" {
  line = written("w \{s} w w", 13, indent: GapSize { least: 200 }) else panic("it fits")
  expect line.blanks() == [400, 500, 100, 0] and line.widening() == 0
  expect written("w \{s} w", 4) is none
}

test "a gap stops at its largest size, and the others go on" {
  indent = GapSize { least: 100, largest: 400 }
  expect written("w \{m} w \{s} w", 13, indent)?.blanks() == [200, 400, 400, 0]
  expect written("w \{m} w \{s} w", 14, indent)?.blanks() == [250, 400, 450, 0]
  expect written("w \{m} w \{s} w", 30, indent)?.blanks() == [400, 400, 1900, 0]
}

test "letters take only what the gaps can't, and within their limits" {
  expect written("w \{m} W", 6)?.widening() == 0
  line = written("w \{m} W", 8) else panic("it fits")
  expect line.blanks() == [0, 400, 0] and line.words.map(each => each.widening) == [[50], [150]]
  expect written("w \{m} W", 10)?.widening() == 400 and written("w \{m} W", 11) is none
}

test "gaps that no limit stops are rounded as if they had none" {
  expect share_equally(101, [9999, 0, 34, 9999]) == share(101, [1, 0, 1, 1])
}

test "a gap that could still grow is never more than a hundredth behind another" (
  limits: List<u8>,
  wanted: u16,
) {
  most = limits.map(limit => Int(limit))
  total = Int(wanted) % (most.sum() + 1)
  parts = share_equally(total, most)
  expect parts.sum() == total
  for at, part in parts {
    expect part == most[at] or (part < most[at] and parts.all(other => other <= part + 1))
  }
}

test "a tail takes the spare room before gaps do" {
  line = written("w \{s} w", 10, tail: 200) else panic("it fits")
  expect line.blanks() == [0, 300, 500] and line.widening() == 0
  expect written("w \{s} w", 10, tail: 501) is none
  expect written("w \{m} w", 20, tail: 0)?.blanks() == [0, 300, 1500]
}

test "a gap with no inside form can't be inside a line" { expect written("w \{p} w", 20) is none }
