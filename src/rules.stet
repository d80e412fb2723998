// What the scribe tells us about his hand, his tradition and his parchment.
import ./length { Length }

pub type Width = Length where it > 0

// No column has nearly this many lines. The search's memory grows with the number.
pub type Count = Int where 1 <= it <= 1000

// A letter as he writes it. It may be widened by up to `allowance`.
pub data Letter { text: Text, width: Width, allowance: Length }

// How wide a gap's blank may be.
pub data GapSize { least: Width, largest: Width? = none } where least <= (largest else least)

// On a line whose letters are widened, a gap has to be one that can't grow any more.
pub spec fn GapSize.allows(self, blank: Int, is_widened: Bool) -> Bool {
  largest = @largest else return blank >= @least and not is_widened
  if is_widened { blank == largest } else { @least <= blank <= largest }
}

// How much the blank may gain over its least size. With no largest, it's more than any line has.
pub fn GapSize.growth(self) -> Length {
  if @largest is some(largest) { largest - @least } else { length.longest }
}

// A way of writing a section gap.
pub type Form =
  | inside(GapSize)     // between two words of one line
  | line_end(Width)     // at least this much of the line, with the next section starting the next
  | indent(GapSize)     // at the start of the next line, wherever the last section ended
  | blank_lines(Count)  // whole lines, wherever the last section ended

// The form's name in the rules file.
pub fn Form.word(self) -> Str {
  match self {
    :inside(_) => "inside"
    :line_end(_) => "line-end"
    :indent(_) => "indent"
    :blank_lines(_) => "blank-lines"
  }
}

// A kind of section gap. Its first form is the usual one. Each of the others is a fallback, for a
// line that has no room for the forms before it.
pub data Gap { name: Text, forms: List<Form> }
  where every at in 1..forms.size { forms[at] is not :inside(_) }

pub type NarrowWidths = List<Width> where it.size <= 6

// A column has the usual `width`, or one of the narrow ones, which go from widest to narrowest.
pub data Column {
  width: Width,
  lines: Count,
  narrow_widths: NarrowWidths = [],
  width_step: Length? = none,    // the most that two neighbors may differ by
  narrows_freely: Bool = false,  // for better writing, and not only from need
}
  where every at, narrow in narrow_widths {
    narrow < width and every wider in narrow_widths[..at] { narrow < wider }
  }

pub spec fn Column.has_width(self, width: Int) -> Bool {
  width == @width or any narrow in @narrow_widths { narrow == width }
}

// Whether columns of these widths may be neighbors.
pub fn Column.is_within_step(self, a: Width, b: Width) -> Bool {
  step = @width_step else return true
  (a - b).abs() <= step
}

pub data Parchment {
  sheets: List<Width>,
  margin: Length,  // at each end of a sheet
  gutter: Length,  // between two columns
  fewest_columns: Count,
  most_columns: Count,
}

pub data Rules {
  column: Column,
  space: Width,
  letters: Map<Text, Letter>,
  unstretched: List<Text>,  // Nothing is widened in a word that contains one of these.
  widen_by: Width?,  // about how much to add to one letter, if only a line's last few are to widen
  gaps: Map<Text, Gap>,
  opening_letter: Text?,  // Each column after the first begins with this, or with a head.
  must_end_on_last_line: Bool,
  parchment: Parchment,
}
