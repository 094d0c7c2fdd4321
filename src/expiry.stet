// The expiry dates that the standing cases have put on the sales floor.
import sorted { SortedMap }
import time { Date }
import ./instruction { Batch }
import ./shelf { Arrival }

// A product's batches are in order of date, and then from the newest case to the oldest.
pub type DatesOut { by_sku: Map<Text, SortedMap<(Date, Int), Batch>> = Map() }
  claim every _, batches in @by_sku {
    batches.is_valid() and every entry in batches.entries() {
      entry.key.0 == entry.value.expires and Arrival.of(-entry.key.1) is not none
    }
  }

pub fn DatesOut.new() -> DatesOut {
  claim result.is_empty()

  DatesOut {}
}

pub spec fn DatesOut.has(self, sku: Str, arrival: Arrival, batch: Batch) -> Bool {
  @by_sku.get(sku) is some(batches) and batches.get((batch.expires, -arrival)) == batch
}

pub spec fn DatesOut.is_empty(self) -> Bool {
  every sku: Text, arrival: Arrival, batch: Batch { not @has(sku, arrival, batch) }
}

// Returns the product's longest-dated batch. Among equal dates, that's the oldest case's.
pub fn DatesOut.latest(self, sku: Str) -> Batch? {
  claim if result is some(named) {
    any arrival: Arrival { @has(sku, arrival, named) }
  }

  claim every arrival: Arrival, batch: Batch {
    if @has(sku, arrival, batch) { result is some(named) and batch.expires <= named.expires }
  }

  batches = try @by_sku.get(sku)
  entry = try batches.last()
  prove Arrival.of(-entry.key.1) is some(arrival) and @has(sku, arrival, entry.value)
  entry.value
}

pub fn DatesOut.add(edit self, sku: Str, arrival: Arrival, take batch: Batch) {
  claim every key: Text, other: Arrival, each: Batch {
    @has(key, other, each)
      == if key == sku and other == arrival and each.expires == batch.expires {
        each == batch
      } else {
        (old self).has(key, other, each)
      }
  }

  _ = @by_sku.get_or_insert(sku, SortedMap.new()).put((batch.expires, -arrival), batch)
}

pub fn DatesOut.remove(edit self, sku: Str, arrival: Arrival, expires: Date) {
  claim every key: Text, other: Arrival, each: Batch {
    @has(key, other, each)
      == ((old self).has(key, other, each)
        and not (key == sku and other == arrival and each.expires == expires))
  }

  edit batches = @by_sku.get(sku) else return
  _ = batches.remove((expires, -arrival))
}
