// Reading a line of input into words and fields, and the reasons that one can't be read.
import time { Date }
import ./product { Code }
import ./space { CountedUnits }

pub table Unreadable | message: Str {
  not_utf8           | "the line isn't UTF-8"
  wrong_scan         | "expected CASE SKU UNITS, and then an expiry date if there is one"
  wrong_cancel       | "expected cancel CASE"
  wrong_count        | "expected count SHELF SKU UNITS, and then an expiry date if there is one"
  bad_code           | "a code can't have spaces, or control or invisible characters"
  bad_units          | "the units must be a whole number from 1 to 1,000,000,000"
  bad_count          | "the count must be a whole number from 0 to 1,000,000,000"
  bad_date           | "the expiry date must be a real date, written as 2027-03-01"
}

// Where files were joined, each may begin with a byte-order mark.
fn without_mark(line: [u8]) -> [u8] { line.strip_prefix("\u{feff}") else line }

pub fn is_blank(line: [u8]) -> Bool { without_mark(line).trim().is_empty() }

pub fn words_of(line: [u8]) -> List<Str> {
  text = without_mark(line).utf8() else fail Unreadable.not_utf8
  text.words().list()
}

// A scan and a count have the same fields, and differ only in this.
pub table Form | fewest_units: Int | wrong_shape: Unreadable | bad_units: Unreadable {
  scan         | 1                 | :wrong_scan             | :bad_units
  count        | 0                 | :wrong_count            | :bad_count
}

// CODE SKU UNITS [EXPIRES]. The code is a case's in a scan, and a place's in a count.
pub data Fields { code: Code, sku: Code, units: CountedUnits, expires: Date? = none }

// Fails at the first field that's wrong.
pub fn Fields.read(words: [Str], form: Form) -> Fields {
  claim if succeeds { result.units >= form.fewest_units }

  if not 3 <= words.size <= 4 { fail form.wrong_shape }

  code = Code.of(words[0]) else fail Unreadable.bad_code
  sku = Code.of(words[1]) else fail Unreadable.bad_code
  number = words[2].parse_digits(10) else fail form.bad_units
  units = CountedUnits.of(number) else fail form.bad_units
  if units < form.fewest_units { fail form.bad_units }

  date = words.get(3) else return Fields { code, sku, units }
  expires = Date.parse(date) else fail Unreadable.bad_date
  Fields { code, sku, units, expires }
}
