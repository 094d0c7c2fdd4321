// Products, and the numbers and codes that describe them.
import unicode

// In millimetres. With this limit, the units that fit on any shelf can be counted in an Int.
pub type Length = Int where 1 <= it <= 1_000_000

// The units in a case, a stack or a row.
pub type Quantity = Int where 1 <= it <= 1_000_000_000

// What a label calls a product, a shelf or a case.
pub type Code = Text where is_code(it), "must be one word, with no control or invisible characters"

pub fn is_code(text: Str) -> Bool {
  not text.is_empty() and text.chars.all(char => is_visible(char))
}

// A character that can't be seen would make two codes of what looks like one.
fn is_visible(char: Char) -> Bool {
  not char.is_space() and not char.is_unsafe_to_print() and not unicode.is_default_ignorable(char)
}

pub data Dimensions { width: Length, height: Length, depth: Length }

// Frozen goods count as chilled.
pub table Storage | is_chilled: Bool | back_room: Str {
  ambient         | false            | "back room"
  chilled         | true             | "back room chiller"
  frozen          | true             | "back room freezer"
}

pub data Product {
  unit: Dimensions,
  storage: Storage = :ambient,
  max_stack: Quantity = 1,  // how many units may stand on top of each other
}

expect is_code("A-01/é")

expect not is_code("")
  and not is_code("A 1")
  and not is_code("A\u{1b}[2J")
  and not is_code("A\u{200b}")
