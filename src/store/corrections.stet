// Taking a case back, and replacing a row's count.
part of store

// The store's counts have no row for this product in this place.
pub data NoRow { shelf: Text, sku: Text }

// Frees the space that a case has claimed at these stops, and takes its date off the sales floor.
pub fn Store.withdraw(edit self, scan: Scan, arrival: Arrival, stops: [Stop]) {
  claim @is_same_except(old self, arrival)
  claim if (old self).has_room_for_all() { @has_room_for_all() }
  claim every name, was in old @shelves {
    @shelves.get(name) is some(shelf)
      and if any stop in stops { stop.shelf == name } {
        shelf.has_released(was, arrival)
      } else {
        identical(shelf, was)
      }
  }

  claim every sku: Text, batch: Batch {
    @dates_out.has(sku, arrival, batch)
      == ((old @dates_out).has(sku, arrival, batch)
        and not (sku == scan.sku and scan.expires == batch.expires))
  }

  for at, stop in stops {
    invariant every name, _ in @shelves { (old @shelves).has(name) }
    invariant every name, was in old @shelves {
      @shelves.get(name) is some(now)
        and if any done in stops[..at] { done.shelf == name } {
          now.has_released(was, arrival)
        } else {
          identical(now, was)
        }
    }

    edit shelf = @shelves.get(stop.shelf) else panic("a stop's shelf exists")
    shelf.release(arrival)
  }

  if scan.expires is some(expires) { @dates_out.remove(scan.sku, arrival, expires) }
}

// Returns the count that's replaced, and the cases that the place no longer has room for, oldest
// first. Those keep their other stops and their dates until they're withdrawn.
pub fn Store.recount(edit self, count: CountRequest) -> (CountedUnits, List<Arrival>) {
  claim succeeds == (old self).has_slot(count.shelf, count.sku)
  claim if fails { identical(self, old self) }
  claim if succeeds {
    (old @shelves).get(count.shelf) is some(before)
      and before.space.slots.get(count.sku)?.counted == result.0
      and @shelves.get(count.shelf) is some(after)
      and after.has_new_count(before, count.sku, count.units, count.expires)
      and after.has_dropped(before, result.1)
  }

  claim if (old self).has_room_for_all() { @has_room_for_all() }
  claim if succeeds {
    every arrival: Arrival { result.1.has(arrival) or @keeps_the_same(old self, arrival) }
  }

  claim @has_same_shelves_except(old self, count.shelf)
  claim identical(self, Store { ..old self, shelves: @shelves })

  edit shelf = @shelves.get(count.shelf) else fail NoRow { shelf: count.shelf, sku: count.sku }
  was = shelf.space.slots.get(count.sku)?.counted
    else fail NoRow { shelf: count.shelf, sku: count.sku }
  (was, shelf.recount(count.sku, count.units, count.expires))
}
