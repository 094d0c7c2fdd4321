// A line from the scanner: CASE SKU UNITS [EXPIRES].
import time { Date }
import ./product { Code, Quantity }

pub data Scan { case: Code, sku: Code, units: Quantity, expires: Date? = none }

pub table Unreadable | message: Str {
  not_utf8           | "the line isn't UTF-8"
  wrong_shape        | "expected CASE SKU UNITS, and then an expiry date if there is one"
  wrong_cancel       | "expected cancel CASE"
  wrong_count        | "expected count SHELF SKU UNITS, and then an expiry date if there is one"
  bad_code           | "a code can't have spaces, or control or invisible characters"
  bad_units          | "the units must be a whole number from 1 to 1,000,000,000"
  bad_count          | "the count must be a whole number from 0 to 1,000,000,000"
  bad_date           | "the expiry date must be a real date, written as 2027-03-01"
}

// Where files were joined, each may begin with a byte-order mark.
fn without_mark(line: [u8]) -> [u8] { line.strip_prefix("\u{feff}") else line }

pub fn is_blank(line: [u8]) -> Bool { without_mark(line).trim().is_empty() }

pub fn words_of(line: [u8]) -> List<Str> {
  text = without_mark(line).utf8() else fail Unreadable.not_utf8
  text.words().list()
}

pub fn Scan.parse(line: [u8]) -> Scan { Scan.of_words(words_of(line)) }

pub fn Scan.of_words(words: [Str]) -> Scan {
  if not 3 <= words.size <= 4 { fail Unreadable.wrong_shape }

  case = Code.of(words[0]) else fail Unreadable.bad_code
  sku = Code.of(words[1]) else fail Unreadable.bad_code
  number = words[2].parse_digits(10) else fail Unreadable.bad_units
  units = Quantity.of(number) else fail Unreadable.bad_units
  date = words.get(3) else return Scan { case, sku, units }
  expires = Date.parse(date) else fail Unreadable.bad_date
  Scan { case, sku, units, expires }
}

pub fn Scan.text(self) -> Text {
  var text = "{@case} {@sku} {@units}"
  if @expires is some(date) { text.add(" {date}") }
  text
}
