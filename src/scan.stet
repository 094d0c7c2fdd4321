// A line from the scanner: CASE SKU UNITS [EXPIRES].
import time { Date }
import ./line { Fields, words_of }
import ./product { Code, Quantity }

pub data Scan { case: Code, sku: Code, units: Quantity, expires: Date? = none }

pub fn Scan.parse(line: [u8]) -> Scan { Scan.of_words(words_of(line)) }

pub fn Scan.of_words(words: [Str]) -> Scan {
  Fields { code, sku, units, expires } = take Fields.read(words, :scan)
  Scan { case: code, sku, units, expires }
}

pub fn Scan.text(self) -> Text {
  var text = "{@case} {@sku} {@units}"
  if @expires is some(date) { text.add(" {date}") }
  text
}
