// A correction to a row of the store's counts.
import time { Date }
import ./product { Code }
import ./shelf { Counted }

// With no date, the row keeps the one that it has.
pub data Recount { shelf: Code, sku: Code, units: Counted, expires: Date? = none }

pub fn Recount.text(self) -> Text {
  var text = "count {@shelf} {@sku} {@units}"
  if @expires is some(date) { text.add(" {date}") }
  text
}
