part of sheets

// The columns that the large sheets have room for together.
spec fn large_total(rooms: [Int], rules: Rules) -> Int {
  rooms.sum(each => if each >= rules.parchment.fewest_columns { each } else { 0 })
}

// The most columns that one of the small sheets has room for.
spec fn most_on_small(rooms: [Int], rules: Rules) -> Int {
  rooms.filter(each => each < rules.parchment.fewest_columns).max() else 0
}

proof fn capacity_is_large_and_small(rooms: [Int], rules: Rules) {
  require rooms == rules.parchment.sheets.map(width => room(width, rules))
  claim capacity(rules) == large_total(rooms, rules) + most_on_small(rooms, rules)
}

// Different large sheets, each within its own room, hold no more than all of them together.
proof fn holds_no_more(used: [Sheet], rooms: [Int], rules: Rules) {
  require uses_none_twice(used)
  require every sheet in used {
    sheet.index < rooms.size
      and rooms[sheet.index] >= max(sheet.columns, rules.parchment.fewest_columns)
  }

  claim used.sum(sheet => sheet.columns) <= large_total(rooms, rules)
  decreases used.size

  if used.last() is some(last) {
    holds_no_more(used[..used.size - 1], rooms.with_item_at(last.index, 0), rules)
  }
}

// A used sheet has no room left, and any other has all of its own.
spec fn are_rooms_left(rooms: [Int], used: [Sheet], rules: Rules) -> Bool {
  rooms.size == rules.parchment.sheets.size and every index, width in rules.parchment.sheets {
    rooms[index] == if is_used(index, used) { 0 } else { room(width, rules) }
  }
}

proof fn comes_next(sheet: Sheet, used: [Sheet], rooms: [Int], columns: Int, rules: Rules) {
  spec left = columns - used.sum(each => each.columns)

  require is_in_order(used, columns, rules), are_rooms_left(rooms, used, rules)
  require sheet.index < rooms.size
    and sheet.columns == min(left, rooms[sheet.index])
    and sheet.columns > 0
  require every index in 0..sheet.index { rooms[index] < min(left, rules.parchment.fewest_columns) }

  claim fits(sheet, rules) and not is_used(sheet.index, used)
  claim is_in_order(used + [sheet], columns, rules)
  claim are_rooms_left(rooms.with_item_at(sheet.index, 0), used + [sheet], rules)

  prove every index in 0..sheet.index {
    not could_be_next(index, left, rules) or is_used(index, used)
  }
}

proof fn none_holds_the_rest(left: Int, rooms: [Int], all_rooms: [Int], rules: Rules) {
  spec fewest = rules.parchment.fewest_columns

  require all_rooms == rules.parchment.sheets.map(width => room(width, rules))
  require left > 0 and rooms.size == all_rooms.size
  require every at, each in rooms {
    each < min(left, fewest) and (all_rooms[at] >= fewest or each == all_rooms[at])
  }

  claim large_total(rooms, rules) == 0 and capacity(rules) < large_total(all_rooms, rules) + left

  // The large sheets are all used, and no small one has room for what's left.
  capacity_is_large_and_small(all_rooms, rules)
}
