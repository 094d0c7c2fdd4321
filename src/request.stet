// A line of input: a scan, `cancel CASE` or `count SHELF SKU UNITS [EXPIRES]`.
import time { Date }
import ./product { Code }
import ./scan { Scan, Unreadable, words_of }
import ./shelf { CountedUnits }

// With no date, the row keeps the one that it has.
pub data CountRequest { shelf: Code, sku: Code, units: CountedUnits, expires: Date? = none }

pub type Request = scan(Scan) | cancel(Code) | count(CountRequest)

pub fn Request.parse(line: [u8]) -> Request {
  words = words_of(line)
  match words {
    ["cancel", case] => :cancel(Code.of(case) else fail Unreadable.bad_code)
    ["cancel", ..] => fail Unreadable.wrong_cancel
    ["count", ..] => :count(CountRequest.of_words(words[1..]))
    else => :scan(Scan.of_words(words))
  }
}

fn CountRequest.of_words(words: [Str]) -> CountRequest {
  if not 3 <= words.size <= 4 { fail Unreadable.wrong_count }

  shelf = Code.of(words[0]) else fail Unreadable.bad_code
  sku = Code.of(words[1]) else fail Unreadable.bad_code
  number = words[2].parse_digits(10) else fail Unreadable.bad_count
  units = CountedUnits.of(number) else fail Unreadable.bad_count
  date = words.get(3) else return CountRequest { shelf, sku, units }
  expires = Date.parse(date) else fail Unreadable.bad_date
  CountRequest { shelf, sku, units, expires }
}

pub fn CountRequest.text(self) -> Text {
  var text = "count {@shelf} {@sku} {@units}"
  if @expires is some(date) { text.add(" {date}") }
  text
}

pub fn Request.text(self) -> Text {
  match self {
    :scan(scan) => scan.text()
    :cancel(code) => "cancel {code}"
    :count(count) => count.text()
  }
}
