part of sheets

proof fn fits_in_room(sheet: Sheet, rules: Rules) {
  require fits(sheet, rules)
  claim sheet.columns <= room(rules.parchment.sheets[sheet.index], rules)
}

// Different sheets, each within its own limit, hold no more than all the limits together.
proof fn holds_no_more(used: [Sheet], limits: [Int]) {
  require every limit in limits { limit >= 0 }
  require every sheet in used {
    sheet.index < limits.size and sheet.columns <= limits[sheet.index]
  }

  require every a in 0..used.size {
    every b in 0..a { used[a].index != used[b].index }
  }

  claim used.sum(sheet => sheet.columns) <= limits.sum()
  decreases used.size

  if used.last() is some(last) {
    holds_no_more(used[..used.size - 1], limits.with_item_at(last.index, 0))
  }
}
