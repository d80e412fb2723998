import unicode

test "each of Unicode's direction marks is ignored" {
  ranges = unicode.property_ranges("Bidi_Control") else panic("Unicode has this property")
  var marks = 0
  for range in ranges.chunks(2) {
    for code in range[0]..=range[1] {
      mark = Char.of(u32(code)) else panic("it's a character")
      expect (code, lines("{mark}# note\n{mark}a{mark}b {mark}"))
        == (code, [Line { number: 2, words: ["ab"] }])
      marks += 1
    }
  }

  expect marks == 12
}
