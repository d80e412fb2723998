part of sheets

proof fn fits_in_room(sheet: Sheet, rules: Rules) {
  require fits(sheet, rules)
  claim sheet.columns <= room(rules.parchment.sheets[sheet.index], rules)
}

// Different sheets, each within its own limit, hold no more than all the limits together.
proof fn holds_no_more(used: [Sheet], limits: [Int]) {
  require every limit in limits { limit >= 0 }
  require every sheet in used {
    sheet.index < limits.size and sheet.columns <= limits[sheet.index]
  }

  require every a in 0..used.size {
    every b in 0..a { used[a].index != used[b].index }
  }

  claim used.sum(sheet => sheet.columns) <= limits.sum()
  decreases used.size

  if used.last() is some(last) {
    holds_no_more(used[..used.size - 1], limits.with_item_at(last.index, 0))
  }
}

// A used sheet has no room left, and any other has all of its own.
spec fn are_rooms_left(rooms: [Int], used: [Sheet], rules: Rules) -> Bool {
  rooms.size == rules.parchment.sheets.size and every index, width in rules.parchment.sheets {
    rooms[index] == if is_used(index, used) { 0 } else { room(width, rules) }
  }
}

proof fn comes_next(sheet: Sheet, used: [Sheet], rooms: [Int], columns: Int, rules: Rules) {
  spec left = columns - used.sum(each => each.columns)

  require is_in_order(used, columns, rules), are_rooms_left(rooms, used, rules)
  require sheet.index < rooms.size
    and sheet.columns == min(left, rooms[sheet.index])
    and sheet.columns > 0
  require every index in 0..sheet.index { rooms[index] < min(left, rules.parchment.fewest_columns) }

  claim fits(sheet, rules) and not is_used(sheet.index, used)
  claim is_in_order(used + [sheet], columns, rules)
  claim are_rooms_left(rooms.with_item_at(sheet.index, 0), used + [sheet], rules)

  prove every index in 0..sheet.index {
    not could_be_next(index, left, rules) or is_used(index, used)
  }
}

// What there's room for on the sheets that hold the fewest columns allowed.
spec fn wide_total(rooms: [Int], rules: Rules) -> Int {
  rooms.sum(each => if each >= rules.parchment.fewest_columns { each } else { 0 })
}

proof fn none_holds_the_rest(left: Int, rooms: [Int], all_rooms: [Int], rules: Rules) {
  spec fewest = rules.parchment.fewest_columns

  require all_rooms == rules.parchment.sheets.map(width => room(width, rules))
  require left > 0 and rooms.size == all_rooms.size
  require every at, each in rooms {
    each < min(left, fewest) and (all_rooms[at] >= fewest or each == all_rooms[at])
  }

  claim wide_total(rooms, rules) == 0 and capacity(rules) < wide_total(all_rooms, rules) + left

  prove all_rooms.filter(each => each >= fewest).sum() == wide_total(all_rooms, rules)
  prove every each in all_rooms.filter(each => each < fewest) { each < left }
}
