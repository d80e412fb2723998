import random
import ./fixtures { small_rules, words_of }

fn written(text: Str, width: Int, indent: GapSize? = none, tail: Length? = none) -> Line? {
  rules = small_rules(99, 2, "gap s inside 3\ngap p line-end 3\ngap m inside 3 to 4")
  write(words_of(text, rules), indent, tail, 100 * width, rules)
}

fn Line.blanks(self) -> List<Int> { @words.map(each => each.blank_before) + [@blank_after] }

test "letters share the spare room in proportion to their allowances" {
  line = written("aw bW", 7) else panic("it fits")
  expect line.words.map(each => each.widening) == [[0, 50], [0, 150]]
  expect line.blanks() == [0, 100, 0]
  expect line.widening() == 200 and line.picked_allowance() == 400
}

test "no hundredth is lost to rounding" {
  expect written("www", 4)?.words[0].widening == [33, 33, 34]
}

test "a line fits from its natural width up to its letters' limits" {
  width = each(3..12)
  expect (written("aw bW", width) is not none) == (5 <= width <= 9)
  expect (written("ab ab", width) is not none) == (width == 5)
}

test "gaps take the spare room, so that no letter has to" {
  line = written("w \{s} w w", 13, indent: GapSize { least: 200 }) else panic("it fits")
  expect line.blanks() == [400, 500, 100, 0] and line.widening() == 0
  expect written("w \{s} w", 4) is none
}

test "a gap stops at its largest size, and the others go on" {
  indent = GapSize { least: 100, largest: 400 }
  expect written("w \{m} w \{s} w", 13, indent)?.blanks() == [200, 400, 400, 0]
  expect written("w \{m} w \{s} w", 14, indent)?.blanks() == [250, 400, 450, 0]
  expect written("w \{m} w \{s} w", 30, indent)?.blanks() == [400, 400, 1900, 0]
}

test "letters take only what the gaps can't, and within their limits" {
  expect written("w \{m} W", 6)?.widening() == 0
  line = written("w \{m} W", 8) else panic("it fits")
  expect line.blanks() == [0, 400, 0] and line.words.map(each => each.widening) == [[50], [150]]
  expect written("w \{m} W", 10)?.widening() == 400 and written("w \{m} W", 11) is none
}

test "gaps that no limit stops are rounded as if they had none" {
  expect share_equally(101, [9999, 0, 34, 9999]) == share(101, [1, 0, 1, 1])
}

test "a gap that could still grow is never more than a hundredth behind another" (
  limits: List<u8>,
  wanted: u16,
) {
  most = limits.map(limit => Int(limit))
  total = Int(wanted) % (most.sum() + 1)
  parts = share_equally(total, most)
  expect parts.sum() == total
  for at, part in parts {
    expect part == most[at] or (part < most[at] and parts.all(other => other <= part + 1))
  }
}

test "a tail takes the spare room before gaps do" {
  line = written("w \{s} w", 10, tail: 200) else panic("it fits")
  expect line.blanks() == [0, 300, 500] and line.widening() == 0
  expect written("w \{s} w", 10, tail: 501) is none
  expect written("w \{m} w", 20, tail: 0)?.blanks() == [0, 300, 1500]
}

test "a gap with no inside form can't be inside a line" { expect written("w \{p} w", 20) is none }

// Writes a full line whose letters have to gain this many millimeters. `t` may widen by 0.01 mm.
fn widened(text: Str, widening: Int, settings: Str) -> Line {
  rules = small_rules(99, 2, "letter t 1 to 1.01\n{settings}")
  write(words_of(text, rules), none, none, 100 * (text.size + widening), rules)
    else panic("it fits")
}

fn Line.gains(self) -> List<Int> { @words.flat_map(each => each.widening) }

test "with widen-by, the last letters that may widen share the widening" {
  line = widened("WW WaW Wb", 7, "widen-by 2")
  expect line.gains() == [0, 0, 233, 0, 233, 234, 0]
  expect line.picked_count() == 3 and line.picked_allowance() == 900
  expect widened("WW wW", 2, "widen-by 1").gains() == [0, 0, 50, 150]
}

test "one letter is picked for a small widening, and all of them if there are too few" {
  expect widened("Wa Wb", 1, "widen-by {each("1", "1.01", "100000")}").gains() == [0, 0, 100, 0]
  line = widened("Wa Wb", 1, "widen-by {each("0.5", "0.01")}")
  expect line.gains() == [50, 0, 50, 0] and line.picked_count() == 2
}

test "an unstretched word is passed over" {
  expect widened("WWW vW", 2, "widen-by 1\nunstretched vW").gains() == [0, 100, 100, 0, 0]
}

test "more letters are picked if those that are wanted would pass their limits" {
  expect widened("WW wW", 3, "widen-by 3").gains() == [0, 0, 0, 300]
  expect widened("WW wW", 4, "widen-by 3").gains() == [0, 0, 100, 300]
  line = widened("WW wW", 5, "widen-by 3")
  expect line.gains() == [0, 214, 71, 215] and line.picked_count() == 3
  expect widened("WW wW", 10, "widen-by 100").gains() == [300, 300, 100, 300]
}

test "a picked letter counts even if its part rounds to nothing" {
  line = widened("W tW", 1, "widen-by 0.5")
  expect line.gains() == [0, 0, 100]
  expect line.picked_count() == 2 and line.picked_allowance() == 301
}

test "the picked letters are those of a plain model, and share in proportion" {
  for seed in 0..3000 {
    var rng = random.new(u64(seed))
    words = List.filled_by(1 + rng.below(5), _ => {
      List.filled_by(1 + rng.below(4), _ => "{Char("abtwWW"[rng.below(6)])}").join("")
    })

    limits = words.join("").bytes.map(c => match c {
      't' => 1
      'w' => 100
      'W' => 300
      else => 0
    })

    if limits.sum() < 100 { continue }
    widening = 100 + 100 * rng.below(limits.sum() / 100)
    per_letter = 1 + rng.below(400)
    line = widened(words.join(" "), widening / 100, "widen-by {length.show(per_letter)}")

    var places = List<Int>()
    for at, limit in limits {
      if limit > 0 { places.push(at) }
    }

    var count = max(widening / per_letter, 1)
    while places.last_items(count).sum(at => limits[at]) < widening { count += 1 }
    picked = places.last_items(count)
    allowance = picked.sum(at => limits[at])
    expect line.picked_count() == picked.size and line.picked_allowance() == allowance
    expect line.widening() == widening

    // A part is rounded once for its word, and once within it.
    for at, gain in line.gains() {
      expect if picked.has(at) {
        gain <= limits[at] and (gain * allowance - widening * limits[at]).abs() < 2 * allowance
      } else {
        gain == 0
      }
    }

    if picked == places {
      expect line.gains() == widened(words.join(" "), widening / 100, "").gains()
    }
  }
}
