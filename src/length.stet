// Lengths on the parchment. They're whole hundredths of a millimeter, so sums are exact.

// The limit of 100 meters only keeps the arithmetic in range.
pub const longest = 10_000_000

pub type Length = Int where 0 <= it <= longest

type Millimeters = Decimal(2)

// Reads a number of millimeters, such as "3.25".
pub fn read(text: Str) -> Length? { Length.of((try Millimeters.read(text)).units) }

// Writes a length in millimeters, without the unit.
pub fn show(hundredths: Int) -> Text { Millimeters.units(hundredths).text() }

expect read("3.25") == 325 and read("4") == 400 and read("0") == 0
expect read("3.255") is none and read("-1") is none and read("4mm") is none
expect read("100000") == 10_000_000 and read("100000.01") is none
expect show(5) == "0.05" and show(12_000) == "120.00"
