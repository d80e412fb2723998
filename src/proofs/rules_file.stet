part of rules_file

// The reader holds just what these lines say.
spec fn Reader.has_read(self, lines: [source.Line]) -> Bool {
  (every setting: Setting {
    @seen.has(setting) == (stated.given(lines, setting.word).size > 0)
  })
    and (if @column_width is some(width) {
      stated.is_length(stated.given(lines, "column-width"), width)
    })
    and (if @column_lines is some(count) {
      stated.is_count(stated.given(lines, "column-lines"), count)
    })
    and stated.are_narrow_widths(stated.given(lines, "narrow-widths"), @narrow_widths)
    and stated.is_optional_length(stated.given(lines, "width-step"), @width_step)
    and (if @space is some(width) { stated.is_length(stated.given(lines, "space"), width) })
    and stated.are_letters(stated.given(lines, "letter"), @letters)
    and stated.are_names(stated.given(lines, "unstretched"), @unstretched)
    and stated.is_optional_length(stated.given(lines, "widen-by"), @widen_by)
    and stated.are_gaps(stated.given(lines, "gap"), @gaps)
    and stated.is_optional(stated.given(lines, "columns-begin-with"), @opening_letter)
    and stated.are_sheets(stated.given(lines, "sheet"), @sheets)
    and (if @margin is some(width) { stated.is_length(stated.given(lines, "margin"), width) })
    and (if @gutter is some(width) { stated.is_length(stated.given(lines, "gutter"), width) })
    and (if @sheet_columns is some((fewest, most)) {
      stated.is_range(stated.given(lines, "columns-per-sheet"), fewest, most)
    })
}
