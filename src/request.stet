// A line of input: a scan, `cancel CASE` or `count SHELF SKU UNITS [EXPIRES]`.
import time { Date }
import ./line { Fields, Unreadable, words_of }
import ./product { Code }
import ./scan { Scan }
import ./space { CountedUnits }

// With no date, the row keeps the one that it has.
pub data CountRequest { shelf: Code, sku: Code, units: CountedUnits, expires: Date? = none }

pub type Request = scan(Scan) | cancel(Code) | count(CountRequest)

pub fn Request.parse(line: [u8]) -> Request {
  words = words_of(line)
  match words {
    ["cancel", case] => :cancel(Code.of(case) else fail Unreadable.bad_code)
    ["cancel", ..] => fail Unreadable.wrong_cancel
    ["count", ..] => :count(CountRequest.of_words(words[1..]))
    else => :scan(Scan.of_words(words))
  }
}

fn CountRequest.of_words(words: [Str]) -> CountRequest {
  Fields { code, sku, units, expires } = take Fields.read(words, :count)
  CountRequest { shelf: code, sku, units, expires }
}

pub fn CountRequest.text(self) -> Text {
  var text = "count {@shelf} {@sku} {@units}"
  if @expires is some(date) { text.add(" {date}") }
  text
}

pub fn Request.text(self) -> Text {
  match self {
    :scan(scan) => scan.text()
    :cancel(code) => "cancel {code}"
    :count(count) => count.text()
  }
}
