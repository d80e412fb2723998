// Groups the columns onto the scribe's sheets of parchment.
part proofs/sheets

import ./rules { Rules, Width }

// `index` is the sheet's place among those that the rules list.
pub data Sheet { index: Size, columns: Int }

// The width that some columns take on a sheet, with their gutters and the sheet's margins. Sheets
// are cut for the usual width, so a narrowed column is given as much room as any other.
pub fn width_for(columns: Int, rules: Rules) -> Int {
  columns * rules.column.width + (columns - 1) * rules.parchment.gutter + 2 * rules.parchment.margin
}

// The most columns that a sheet of this width may hold.
fn room(width: Width, rules: Rules) -> Int {
  claim 0 <= result <= rules.parchment.most_columns
  claim result == rules.parchment.most_columns or width_for(result + 1, rules) > width
  claim every columns in 1..=result { width_for(columns, rules) <= width }

  usable = width - 2 * rules.parchment.margin + rules.parchment.gutter
  if usable < 0 { return 0 }
  min(usable / (rules.column.width + rules.parchment.gutter), rules.parchment.most_columns)
}

// The most columns that all the parchment can hold. Only the scroll's last sheet may have fewer
// than the usual number, so just one of the narrow sheets counts.
pub fn capacity(rules: Rules) -> Int {
  claim result >= 0

  rooms = rules.parchment.sheets.map(width => room(width, rules))
  fewest = rules.parchment.fewest_columns
  rooms.filter(each => each >= fewest).sum() + (rooms.filter(each => each < fewest).max() else 0)
}

spec fn can_hold(index: Int, columns: Int, rules: Rules) -> Bool {
  0 <= index < rules.parchment.sheets.size
    and 1 <= columns <= rules.parchment.most_columns
    and width_for(columns, rules) <= rules.parchment.sheets[index]
}

spec fn fits(sheet: Sheet, rules: Rules) -> Bool { can_hold(sheet.index, sheet.columns, rules) }

// The sheets hold all the columns, only the last has too few, and none is used twice.
pub spec fn is_grouping(used: [Sheet], columns: Int, rules: Rules) -> Bool {
  used.sum(sheet => sheet.columns) == columns
    and (every sheet in used { fits(sheet, rules) })
    and (every at in 0..used.size - 1 { used[at].columns >= rules.parchment.fewest_columns })
    and (every a in 0..used.size {
      every b in 0..a { used[a].index != used[b].index }
    })
}

// Whether this sheet could come next, with `left` columns to go: as the last, or as any other.
spec fn could_be_next(index: Int, left: Int, rules: Rules) -> Bool {
  can_hold(index, left, rules) or can_hold(index, rules.parchment.fewest_columns, rules)
}

// The sheet is full or holds all that's left, and no unused one that's listed before it could have
// taken its place.
spec fn is_next(sheet: Sheet, before: [Sheet], columns: Int, rules: Rules) -> Bool {
  left = columns - before.sum(each => each.columns)
  (sheet.columns == left or not can_hold(sheet.index, sheet.columns + 1, rules))
    and every index in 0..sheet.index {
      not could_be_next(index, left, rules) or any each in before { each.index == index }
    }
}

pub spec fn is_in_order(used: [Sheet], columns: Int, rules: Rules) -> Bool {
  every at, sheet in used { is_next(sheet, used[..at], columns, rules) }
}

// Fills the sheets in the order that they're listed. Returns none if they can't hold the columns.
pub fn group(columns: Size, rules: Rules) -> List<Sheet>? {
  claim if result is some(used) { is_grouping(used, columns, rules) }
  claim if result is some(used) { is_in_order(used, columns, rules) }
  claim (result is not none) == (columns <= capacity(rules))

  fewest = rules.parchment.fewest_columns
  var used = List<Sheet>(), left = Int(columns)
  for index, width in rules.parchment.sheets {
    invariant left >= 0 and used.sum(sheet => sheet.columns) + left == columns
    invariant left == max(
      columns
        - rules.parchment.sheets[..index]
          .map(each => room(each, rules))
          .filter(each => each >= fewest)
          .sum(),
      0,
    )
    invariant every sheet in used {
      fits(sheet, rules) and (left == 0 or sheet.columns >= fewest)
    }

    invariant every a in 0..used.size {
      every b in 0..a { used[a].index != used[b].index }
    }

    invariant every sheet in used {
      sheet.index < index and room(rules.parchment.sheets[sheet.index], rules) >= fewest
    }

    most = room(width, rules)
    if left == 0 or most < fewest { continue }
    sheet = Sheet { index, columns: min(left, most) }
    left -= sheet.columns
    used.push(sheet)
  }

  if left > 0 {
    index = try rules.parchment.sheets.find_where(width => left <= room(width, rules) < fewest)
    used.push(Sheet { index, columns: left })
  }

  used
}

// No other way of using the sheets holds more columns than `capacity` says.
pub proof fn no_grouping_holds_more(used: [Sheet], columns: Int, rules: Rules) {
  require is_grouping(used, columns, rules)
  claim columns <= capacity(rules)

  fewest = rules.parchment.fewest_columns
  rooms = rules.parchment.sheets.map(width => room(width, rules))
  prove every sheet in used { sheet.columns <= rooms[sheet.index] } by {
    fits_in_room(sheet, rules)
  }

  prove rooms.filter(each => each >= fewest).sum()
    == rooms.sum(each => if each >= fewest { each } else { 0 })
  wide = rooms.map(each => if each >= fewest { each } else { 0 })
  if used.size > 0 {
    last = used[used.size - 1]
    if rooms[last.index] >= fewest {
      holds_no_more(used, wide)
    } else {
      holds_no_more(used[..used.size - 1], wide)
      prove columns <= wide.sum() + last.columns
      prove rooms.filter(each => each < fewest).has(rooms[last.index])
      prove (rooms.filter(each => each < fewest).max() else 0) >= rooms[last.index]
    }
  }
}
