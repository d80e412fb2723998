// Groups the columns onto the scribe's sheets of parchment.
//
// A sheet is large if it has room for the fewest columns allowed. Any other is small, and can only
// be the scroll's last.
part proofs/sheets

import ./rules { Rules, Width }

// `index` is the sheet's place among those that the rules list.
pub data Sheet { index: Size, columns: Int }

// The width of the gutters between this many columns, and of their sheet's two margins.
fn blank_width(columns: Int, rules: Rules) -> Int {
  (columns - 1) * rules.parchment.gutter + 2 * rules.parchment.margin
}

// The width that some columns need on a sheet. Sheets are cut for the usual width, so a narrowed
// column is given as much room as any other.
fn width_for(columns: Int, rules: Rules) -> Int {
  columns * rules.column.width + blank_width(columns, rules)
}

// What's left of the sheet once its columns are ruled at these widths.
pub fn Sheet.spare_width(self, widths: [Width], rules: Rules) -> Int {
  rules.parchment.sheets[@index] - widths.sum(width => Int(width)) - blank_width(@columns, rules)
}

// The most columns that a sheet of this width may hold.
fn room(width: Width, rules: Rules) -> Int {
  claim 0 <= result <= rules.parchment.most_columns
  claim result == rules.parchment.most_columns or width_for(result + 1, rules) > width
  claim every columns in 1..=result { width_for(columns, rules) <= width }

  usable = width - 2 * rules.parchment.margin + rules.parchment.gutter
  if usable < 0 { return 0 }
  min(usable / (rules.column.width + rules.parchment.gutter), rules.parchment.most_columns)
}

// The most columns that all the parchment can hold. Just one of the small sheets counts.
pub fn capacity(rules: Rules) -> Int {
  claim result >= 0

  rooms = rules.parchment.sheets.map(width => room(width, rules))
  fewest = rules.parchment.fewest_columns
  rooms.filter(each => each >= fewest).sum() + (rooms.filter(each => each < fewest).max() else 0)
}

spec fn can_hold(index: Int, columns: Int, rules: Rules) -> Bool {
  0 <= index < rules.parchment.sheets.size
    and 1 <= columns <= rules.parchment.most_columns
    and width_for(columns, rules) <= rules.parchment.sheets[index]
}

spec fn fits(sheet: Sheet, rules: Rules) -> Bool { can_hold(sheet.index, sheet.columns, rules) }

spec fn uses_none_twice(used: [Sheet]) -> Bool {
  every a in 0..used.size {
    every b in 0..a { used[a].index != used[b].index }
  }
}

// The sheets hold all the columns, only the last has too few, and none is used twice.
pub spec fn is_grouping(used: [Sheet], columns: Int, rules: Rules) -> Bool {
  used.sum(sheet => sheet.columns) == columns
    and (every sheet in used { fits(sheet, rules) })
    and (every at in 0..used.size - 1 { used[at].columns >= rules.parchment.fewest_columns })
    and uses_none_twice(used)
}

// Whether this sheet could come next, with `left` columns to go: as the last, or as any other.
spec fn could_be_next(index: Int, left: Int, rules: Rules) -> Bool {
  can_hold(index, left, rules) or can_hold(index, rules.parchment.fewest_columns, rules)
}

spec fn is_used(index: Int, used: [Sheet]) -> Bool {
  used.map(sheet => Int(sheet.index)).has(index)
}

// The sheet is full or holds all that's left, and no unused one that's listed before it could have
// taken its place.
spec fn is_next(sheet: Sheet, before: [Sheet], columns: Int, rules: Rules) -> Bool {
  left = columns - before.sum(each => each.columns)
  (sheet.columns == left or not can_hold(sheet.index, sheet.columns + 1, rules))
    and every index in 0..sheet.index {
      not could_be_next(index, left, rules) or is_used(index, before)
    }
}

pub spec fn is_in_order(used: [Sheet], columns: Int, rules: Rules) -> Bool {
  every at, sheet in used { is_next(sheet, used[..at], columns, rules) }
}

// Each time, fills the first unused sheet that holds the fewest columns allowed or all that are
// left. Returns none if the sheets can't hold the columns.
pub fn group(columns: Size, rules: Rules) -> List<Sheet>? {
  claim if result is some(used) { is_grouping(used, columns, rules) }
  claim if result is some(used) { is_in_order(used, columns, rules) }
  claim (result is not none) == (columns <= capacity(rules))

  // A sheet has no room once it's used.
  var rooms = rules.parchment.sheets.map(width => room(width, rules))
  spec all_rooms = rooms
  fewest = rules.parchment.fewest_columns
  var used = List<Sheet>(), left = Int(columns)
  for index in 0..rooms.size {
    invariant left >= 0 and used.sum(sheet => sheet.columns) + left == columns
    invariant every sheet in used { fits(sheet, rules) and sheet.columns >= fewest }
    invariant uses_none_twice(used)
    invariant is_in_order(used, columns, rules) and are_rooms_left(rooms, used, rules)

    // So far, just the small sheets have been passed over.
    invariant every at, each in rooms {
      (at >= index or each < fewest) and (all_rooms[at] >= fewest or each == all_rooms[at])
    }

    invariant left == 0
      or columns - left + large_total(rooms, rules) == large_total(all_rooms, rules)

    if left < fewest { break }
    if rooms[index] < fewest { continue }
    sheet = Sheet { index, columns: min(left, rooms[index]) }
    proof comes_next(sheet, used, rooms, columns, rules)
    left -= sheet.columns
    rooms[index] = 0
    used.push(sheet)
  }

  // The last sheet may have fewer, so one that was passed over may do.
  if left > 0 {
    index = rooms.find_where(each => each >= left) else {
      proof none_holds_the_rest(left, rooms, all_rooms, rules)
      return none
    }

    sheet = Sheet { index, columns: left }
    proof comes_next(sheet, used, rooms, columns, rules)
    used.push(sheet)
  }

  proof no_grouping_holds_more(used, columns, rules)
  used
}

// No other way of using the sheets holds more columns than `capacity` says.
pub proof fn no_grouping_holds_more(used: [Sheet], columns: Int, rules: Rules) {
  require is_grouping(used, columns, rules)
  claim columns <= capacity(rules)

  fewest = rules.parchment.fewest_columns
  rooms = rules.parchment.sheets.map(width => room(width, rules))
  prove every sheet in used { sheet.columns <= rooms[sheet.index] }

  // Only the last sheet can be small, so the others are within the large sheets' total.
  capacity_is_large_and_small(rooms, rules)
  if used.size > 0 {
    last = used[used.size - 1]
    if rooms[last.index] >= fewest {
      holds_no_more(used, rooms, rules)
    } else {
      holds_no_more(used[..used.size - 1], rooms, rules)
    }
  }
}
