import ./fixtures { small_rules, words_of }

fn written(text: Str, width: Int, indent: Length = 0, tail: Length? = none) -> Line? {
  rules = small_rules(width, 2, "gap s inside 3\ngap p line-end 3")
  write(words_of(text, rules), indent, tail, rules)
}

fn Line.blanks(self) -> List<Int> { @words.map(each => each.blank_before) + [@blank_after] }

test "letters share the spare room in proportion to their allowances" {
  line = written("aw bW", 7) else panic("it fits")
  expect line.words.map(each => each.widening) == [[0, 50], [0, 150]]
  expect line.blanks() == [0, 100, 0]
  expect line.widening() == 200 and line.allowance() == 400
}

test "no hundredth is lost to rounding" {
  expect written("www", 4)?.words[0].widening == [33, 33, 34]
}

test "a line fits from its natural width up to its letters' limits" {
  width = each(3..12)
  expect (written("aw bW", width) is not none) == (5 <= width <= 9)
  expect (written("ab ab", width) is not none) == (width == 5)
}

test "gaps take the spare room, so that no letter has to" {
  line = written("w \{s} w w", 13, indent: 200) else panic("it fits")
  expect line.blanks() == [400, 500, 100, 0] and line.widening() == 0
  expect written("w \{s} w", 4) is none
}

test "a tail takes the spare room before gaps do" {
  line = written("w \{s} w", 10, tail: 200) else panic("it fits")
  expect line.blanks() == [0, 300, 500] and line.widening() == 0
  expect written("w \{s} w", 10, tail: 501) is none
}

test "a gap with no inside form can't be inside a line" { expect written("w \{p} w", 20) is none }
