import ./fixtures { small_rules }

// A sheet needs 14 mm for one column, and 11 mm for each other.
fn with_sheets(widths: [Int]) -> Rules {
  sheets = widths.map(width => "sheet {width}\n").join("")
  small_rules(10, 2, parchment: "{sheets}margin 2\ngutter 1\ncolumns-per-sheet 3 to 4")
}

fn grouped(columns: Size, widths: [Int]) -> List<(Int, Int)> {
  used = group(columns, with_sheets(widths)) else []
  used.map(sheet => (Int(sheet.index), sheet.columns))
}

test "sheets are filled in order, and the last may have fewer columns" {
  expect grouped(8, [46, 47, 900, 900]) == [(0, 3), (1, 4), (2, 1)]
  expect grouped(5, [900, 900]) == [(0, 4), (1, 1)]
}

test "a small sheet can only be the last" {
  expect grouped(2, [25, 36]) == [(0, 2)]
  expect grouped(3, [25, 36]) == [(1, 3)]
  expect grouped(5, [25, 36, 900]) == [(1, 3), (0, 2)]
  expect grouped(5, [14, 25, 36]) == [(2, 3), (1, 2)]
  expect grouped(6, [14, 25, 36]) == []
}

test "a sheet with no room between its margins holds nothing" {
  expect capacity(with_sheets([each(1, 3, 13)])) == 0
}

// Tries each sheet as the last one.
fn most_columns_possible(widths: [Int]) -> Int {
  holds = widths.map(width => [14, 25, 36, 47].count(needed => needed <= width))
  var most = 0
  for last in 0..holds.size {
    var total = holds[last]
    for at, each in holds {
      if at != last and each >= 3 { total += each }
    }

    most = max(most, total)
  }

  most
}

type SheetWidth = Int where 1 <= it <= 60

test "columns are refused only if no arrangement holds them" (
  first: SheetWidth,
  rest: List<SheetWidth>,
) {
  widths: List<Int> = [Int(first)] + rest.map(width => Int(width))
  rules = with_sheets(widths)
  most = most_columns_possible(widths)
  expect capacity(rules) == most
  for columns in 1..=most + 1 {
    expect (group(columns, rules) is not none) == (columns <= most)
  }
}
