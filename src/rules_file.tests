const required = """
  column-width 120
  column-lines 42
  space 1.5
  sheet 620 x 2
  margin 25
  gutter 40
  columns-per-sheet 3 to 8
  """

test "reads every setting" {
  file = """
    # A comment
    narrow-widths 110 117.5 115
    {required}
    sheet 500.5
    letter ו 1.25
    letter ה 3 to 7.5
    unstretched הוה
    widen-by 2.25
    gap פ line-end 27
    gap פ blank-lines 1
    gap ס inside 27 to 40.5
    gap ס indent 28
    columns-begin-with ו
    end-on-last-line
    width-step 2.5
    narrow-freely
    """
  expect read(file) == Rules {
    column: Column {
      width: 12_000,
      lines: 42,
      narrow_widths: [11_750, 11_500, 11_000],
      width_step: 250,
      narrows_freely: true,
    },
    space: 150,
    letters: Map.of_pairs([
      ("ו", Letter { text: "ו", width: 125, allowance: 0 }),
      ("ה", Letter { text: "ה", width: 300, allowance: 450 }),
    ]),
    unstretched: ["הוה"],
    widen_by: 225,
    gaps: Map.of_pairs([
      ("פ", Gap { name: "פ", forms: [:line_end(2700), :blank_lines(1)] }),
      (
        "ס",
        Gap {
          name: "ס",
          forms: [
            :inside(GapSize { least: 2700, largest: 4050 }),
            :indent(GapSize { least: 2800 }),
          ],
        },
      ),
    ]),
    opening_letter: "ו",
    must_end_on_last_line: true,
    parchment: Parchment {
      sheets: [62_000, 62_000, 50_050],
      margin: 2500,
      gutter: 4000,
      fewest_columns: 3,
      most_columns: 8,
    },
  }
}

test "no custom applies unless it's asked for" {
  expect read(required).opening_letter is none and not read(required).must_end_on_last_line
}

test "no column may be narrowed unless it's asked for" {
  expect read(required).column == Column { width: 12_000, lines: 42 }
}

fn complaint(file: Str) -> Text {
  _ = read(file) catch mistake {
    return if mistake.line is some(line) { "{line}: {mistake.message}" } else { mistake.message }
  }

  "accepted"
}

test "a mistake is named with its line" {
  expect complaint("\nwidth 3") == "2: there's no setting called 'width'"
  expect complaint("space 1\nspace 2") == "2: space is already set"
  expect complaint("space 0") == "1: this width can't be 0"
  expect complaint("space 1,5")
    == "1: '1,5' isn't millimeters from 0 to 100000, with at most two decimal places"
  expect complaint("column-lines 0") == "1: '0' isn't a whole number from 1 to 1000"
  expect complaint("letter a") == "1: letter takes LETTER MM [to MM]"
  expect complaint("letter ab 1") == "1: 'ab' isn't one letter"
  expect complaint("letter # 1") == "1: '#' has another use in the text"
  expect complaint("letter #\u{5c4} 1") == "1: '#' has another use in the text"
  expect complaint("letter a 2 to 1.99") == "1: the limit for 'a' is less than its width"
  expect complaint("letter a 1\nletter a 2") == "2: 'a' is already measured"
  expect complaint("gap head inside 1") == "1: \{head} marks a column's head, and not a gap"
  expect complaint("columns-per-sheet 4 to 3") == "1: 4 is more than 3"
  expect complaint("columns-per-sheet 3 to 3\nx") == "2: there's no setting called 'x'"
}

test "a largest size may equal the least, but not be below it" {
  form = each("inside", "indent")
  expect complaint("{required}\ngap s {form} 4 to 4") == "accepted"
  expect complaint("gap s {form} 4 to 3.99") == "1: the gap's largest size is below its least"
}

test "only a gap that's inside a line or an indent has a largest size" {
  expect complaint("gap s {each("line-end 4 to 6", "blank-lines 1 to 2", "inside 4 to")}")
    == "1: gap takes NAME inside|indent MM [to MM], NAME line-end MM, or NAME blank-lines COUNT"
}

test "there are one to six narrow widths, above 0, below the usual one and unlike each other" {
  expect complaint("{required}\nnarrow-widths {each("119.99", "0.01", "1 2 3 4 5 6")}")
    == "accepted"
  expect complaint("narrow-widths {each("", "1 2 3 4 5 6 7")}")
    == "1: narrow-widths takes one to six widths, in MM"
  expect complaint("narrow-widths 5 0") == "1: this width can't be 0"
  expect complaint("narrow-widths 5 6 5.0") == "1: the width 5.0 is already listed"
  expect complaint("narrow-widths 110 120\n{required}")
    == "narrow-widths has 120.00, which isn't below column-width"
  expect complaint("{required}\nnarrow-widths 110 121 115")
    == "narrow-widths has 121.00, which isn't below column-width"
}

test "the step may be 0, and neither it nor narrow-freely needs any narrow widths" {
  expect read("{required}\nwidth-step 0").column.width_step == 0
  expect read("{required}\nnarrow-freely").column.narrows_freely
  expect complaint("width-step") == "1: width-step takes MM"
  expect complaint("narrow-freely 1") == "1: narrow-freely takes nothing"
}

test "each setting for narrowing may be given once" {
  line = each("narrow-widths 5", "width-step 5", "narrow-freely")
  expect complaint("{line}\n{line}") == "2: {line.cut(' ').0} is already set"
}

test "widen-by is optional, is above 0, and may be given once, anywhere" {
  expect read(required).widen_by is none
  expect read("widen-by 0.01\n{required}").widen_by == 1
  expect complaint("widen-by {each("0", "0.00")}") == "1: this width can't be 0"
  expect complaint("widen-by -2").starts_with("1: '-2' isn't millimeters")
  expect complaint("widen-by {each("", "2 3")}") == "1: widen-by takes MM"
  expect complaint("widen-by 2\nwiden-by 2") == "2: widen-by is already set"
}

test "a gap's forms go from the most demanding to the least" {
  forms = ["inside", "line-end", "indent", "blank-lines"]
  first = each(0..4)
  second = each(0..4)
  expect complaint("{required}\ngap s {forms[first]} 1\ngap s {forms[second]} 2")
    == if first < min(second, 2) {
      "accepted"
    } else {
      "9: {forms[second]} can't be a fallback for {forms[first]}"
    }
}

test "each required setting is missed" {
  lines = required.lines()
  left_out = lines[each(0..7)]
  file = lines.filter(line => line != left_out).join("\n")
  expect complaint(file).starts_with("a setting is missing: {left_out.cut(' ').0} ")
}

test "a rule can only name measured letters" {
  expect complaint("{required}\nletter a 1\nunstretched ab")
    == "unstretched has 'b', which isn't measured"
  expect complaint("{required}\nletter a 1\ncolumns-begin-with aa")
    == "columns-begin-with takes one measured letter"
}

test "a damaged file is read or refused, and never crashes" (position: u16, new_byte: u8) {
  var file = copy "{required}\nletter a 1 to 2\ngap s inside 3\nnarrow-widths 110 112".bytes
  file[Int(position) % file.size] = new_byte
  _ = complaint(file.utf8_lossy())
}
