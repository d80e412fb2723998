// Numbers each start of a line at each width, so that a line always leads to a later slot.
import ./breaks { Start }
import ./layout
import ./passage { Word }
import ./rules { Column, Width }

// A line's start, in a column of this width.
pub data Spot { start: Start, width: Width }

pub spec fn is_start(start: Start, words: [Word]) -> Bool {
  start.indent is none or start.indent == layout.indent_at(start.word, words)
}

pub spec fn is_spot(spot: Spot, words: [Word], column: Column) -> Bool {
  spot.start.word <= words.size and is_start(spot.start, words) and column.has_width(spot.width)
}

// How many widths a column may have.
pub fn width_count(column: Column) -> Int {
  claim 1 <= result <= 7

  1 + column.narrow_widths.size
}

// The widths are in order, from the usual one to the narrowest.
pub fn width_at(place: Int, column: Column) -> Width {
  proved require 0 <= place < width_count(column)
  claim column.has_width(result) and place_of(result, column) == place

  if place == 0 { column.width } else { column.narrow_widths[place - 1] }
}

pub fn place_of(width: Width, column: Column) -> Int {
  claim 0 <= result < width_count(column)

  if column.narrow_widths.find(width) is some(at) { 1 + at } else { 0 }
}

// Each word has two starts, since only one of a gap's forms is an indent.
pub fn slot(spot: Spot, column: Column) -> Int {
  claim result >= 0 and word_in(result, column) == spot.start.word
  claim if column.has_width(spot.width) { width_in(result, column) == spot.width }

  start = 2 * spot.start.word + if spot.start.indent is not none { 1 } else { 0 }
  start * width_count(column) + place_of(spot.width, column)
}

pub spec fn word_in(at: Int, column: Column) -> Int { at / width_count(column) / 2 }

pub spec fn width_in(at: Int, column: Column) -> Width {
  width_at(at.floor_mod(width_count(column)), column)
}

// Where the text ends. No line follows, so every layout ends at the usual width.
pub fn end_of(words: [Word], column: Column) -> Spot {
  Spot { start: Start { word: words.size }, width: column.width }
}

// The spot that has this slot. It's none if no line can be indented there.
pub fn spot_in(at: Int, words: [Word], column: Column) -> Spot? {
  proved require 0 <= at < slot(end_of(words, column), column)
  claim if result is some(spot) {
    slot(spot, column) == at and is_spot(spot, words, column) and spot.start.word < words.size
  }

  claim if result is none {
    every spot: Spot {
      if is_spot(spot, words, column) { slot(spot, column) != at }
    }
  }

  start = at / width_count(column)
  word = start / 2
  indent = if start % 2 == 0 { none } else { some(try breaks.indent_at(word, words)) }
  Spot { start: Start { word, indent }, width: width_at(at % width_count(column), column) }
}

pub proof fn is_one_to_one(a: Spot, b: Spot, words: [Word], column: Column) {
  require is_spot(a, words, column), is_spot(b, words, column), slot(a, column) == slot(b, column)
  claim a == b
}
