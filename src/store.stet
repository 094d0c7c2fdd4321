// The store's products and shelves, and the choice of where a case goes.
part store/building, store/ledges, store/terms

import time { Date }
import ./expiry { DatesOut }
import ./instruction { Batch, Instruction, Stop, units_to }
import ./product { Dimensions, Product, Quantity }
import ./request { CountRequest }
import ./scan { Scan }
import ./shelf { Arrival, CountedUnits, Kind, Shelf, Units, is_within }

pub type Store {
  pub readonly products: Map<Text, Product> = Map(),
  pub readonly shelves: Map<Text, Shelf> = Map(),
  pub readonly ledges: Map<Text, Text> = Map(),  // The ledge above each shelf that names one.
  shelves_by_sku: Map<Text, List<Text>> = Map(),
  pub readonly dates_out: DatesOut = DatesOut(),
}
  // Each slot agrees with the list of products, and can be found from its SKU.
  claim every name, shelf in @shelves {
    every sku, slot in shelf.slots {
      @products.get(sku) == slot.product
        and @shelves_by_sku.get(sku) is some(names)
        and names.has(name)
    }
  }
  // A case is offered only to shelves that have a slot for it, and to each of them once.
  claim every sku, names in @shelves_by_sku {
    are_distinct(names) and every name in names { @has_slot(name, sku) }
  }
  // Only a home shelf or a display has a ledge above it, and that's a listed ledge.
  claim every name, ledge in @ledges {
    @shelves.has(name) and not @is_ledge(name) and @is_ledge(ledge)
  }

// The store's counts have no row for this product in this place.
pub data NoRow { shelf: Text, sku: Text }

pub fn Store.new() -> Store {
  claim result.products.is_empty() and result.shelves.is_empty()
  claim result.dates_out.is_empty()

  Store {}
}

// Returns a home shelf, a display or a ledge that's known to be listed.
pub fn Store.shelf(self, name: Str) -> read Shelf {
  @shelves.get(name) else panic("only a listed place is looked up")
}

// Returns a product's shelves in the order that a case is offered to them.
fn Store.route(self, sku: Str) -> List<Text> {
  claim are_distinct(result)
  claim every name: Text {
    if @has_slot(name, sku) { result.has(name) }
  }

  claim every name in result { @has_slot(name, sku) }

  // The ledges come last.
  claim every later in 0..result.size {
    every earlier in 0..later {
      if @is_ledge(result[earlier]) { @is_ledge(result[later]) }
    }
  }

  names = @shelves_by_sku.get(sku) else return []
  names.sorted_by(name => Int(@shelf(name).kind))
}

// Whether it's worth stopping to put out only part of a case.
fn is_worth_splitting(part: Units, case_units: Quantity, units_there: Units) -> Bool {
  part * 4 >= case_units or part >= units_there
}

// Returns how many of the units that are left in a case should go on this shelf.
fn share_for(shelf: Shelf, scan: Scan, left: Size) -> Size {
  claim result <= left
  claim result == 0 or shelf.could_take(scan.sku, result)
  claim if shelf.kind == :overhead { result == 0 or result == left }
  claim if left > 0 and shelf.could_take(scan.sku, left) { result == left }

  room = shelf.room_for(scan.sku)
  if left <= room { return left }

  slot = shelf.slots.get(scan.sku) else return 0
  if shelf.kind.is_sales_floor and is_worth_splitting(room, scan.units, slot.units) {
    room
  } else {
    0
  }
}

// Returns the product's longest-dated counted stock. Among equal dates, that's the first row's.
fn Store.latest_counted(self, sku: Str) -> Batch? {
  claim if result is some(named) { @has_counted(sku, named) }
  claim every batch: Batch {
    if @has_counted(sku, batch) { result is some(named) and batch.expires <= named.expires }
  }

  names = try @shelves_by_sku.get(sku)
  var latest: Batch? = none
  for at, name in names {
    invariant if latest is some(named) { @has_counted(sku, named) }
    invariant every batch: Batch {
      if @has_counted(sku, batch) and names[..at].has(batch.shelf) {
        latest is some(named) and batch.expires <= named.expires
      }
    }

    shelf = @shelf(name)
    if not shelf.kind.is_sales_floor { continue }

    slot = shelf.slots.get(sku) else panic("a product has a slot in each of its places")
    if slot.counted > 0 and slot.expires is some(expires) and outlasts(expires, latest) {
      latest = Batch { kind: shelf.kind, shelf: name, expires }
    }
  }

  latest
}

fn outlasts(date: Date, stock: Batch?) -> Bool { stock is not some(batch) or date > batch.expires }

// Returns the product's longest-dated stock, if that expires after the date. Among equal dates,
// counted stock comes first.
fn Store.later_than(self, sku: Str, date: Date) -> Batch? {
  claim @calls_for(result, sku, date)

  var latest = @latest_counted(sku)
  if @dates_out.latest(sku) is some(sent) and outlasts(sent.expires, latest) { latest = sent }

  batch = try latest
  if batch.expires > date { batch } else { none }
}

// Decides where a case goes, and claims that space.
pub fn Store.place(edit self, scan: Scan, arrival: Arrival) -> Instruction {
  proved require not @knows(arrival)

  // Every unit is sent somewhere.
  claim result.stops.sum(stop => stop.units) + result.back_room_units == scan.units

  // The shelves gain just what the instruction sends them, and it all fits.
  claim every name, shelf in old @shelves {
    @shelves.get(name) is some(after)
      and after.has_gained(shelf, scan.sku, units_to(result.stops, name))
  }

  claim every stop in result.stops {
    @shelves.get(stop.shelf) is some(shelf)
      and shelf.kind == stop.kind
      and shelf.would_fit(scan.sku, 0)
  }

  // Chilled goods never go overhead.
  claim if @products.get(scan.sku) is some(product) and product.storage != :ambient {
    every stop in result.stops { stop.kind != :overhead }
  }

  // The back room gets nothing if any shelf could take the whole case.
  claim every _, shelf in old @shelves {
    if shelf.could_take(scan.sku, scan.units) { result.back_room_units == 0 }
  }

  // Nor does it get anything if a ledge could take all that's left.
  claim not (old self).has_ledge_for(scan.sku, result.back_room_units)

  // The case is warned about exactly when it expires before stock that's already out.
  claim match scan.expires {
    some(date) => (old self).calls_for(result.outlasted_by, scan.sku, date)
    none => result.outlasted_by is none
  }

  // What it sends to the sales floor is now out, and nothing else is new.
  claim every sku: Text, batch: Batch {
    @dates_out.has(sku, arrival, batch) == puts_out(scan, result.stops, sku, batch)
  }

  // Its stops expect it, and no other shelf does.
  claim every name, shelf in @shelves {
    if any stop in result.stops { stop.shelf == name } {
      shelf.expects(arrival, scan.sku, units_to(result.stops, name))
    } else {
      not shelf.promises.has(arrival)
    }
  }

  // A shelf is changed only if all that's on it then fits.
  claim every name, shelf in old @shelves {
    @shelves.get(name) is some(after) and (identical(after, shelf) or after.would_fit(scan.sku, 0))
  }

  claim @is_same_except(old self, arrival)
  claim if (old self).has_room_for_all() { @has_room_for_all() }
  claim result.storage == @products.get(scan.sku)?.storage

  outlasted_by = if scan.expires is some(date) { @later_than(scan.sku, date) } else { none }
  (stops, back_room_units) = @share_out(scan, arrival)
  proof each_stop_has_units(stops)
  if scan.expires is some(expires)
      and stops.first_where(each => each.kind.is_sales_floor) is some(stop) {
    @dates_out.add(scan.sku, arrival, Batch { kind: stop.kind, shelf: stop.shelf, expires })
  }

  Instruction { stops, back_room_units, storage: @products.get(scan.sku)?.storage, outlasted_by }
}

proof fn each_stop_has_units(stops: [Stop]) {
  claim every stop in stops { units_to(stops, stop.shelf) > 0 }
  claim every name: Text {
    units_to(stops, name) == 0 or any stop in stops { stop.shelf == name }
  }
}

// Offers a case to each of its shelves. Returns those that took some, and the units that are left.
fn Store.share_out(edit self, scan: Scan, arrival: Arrival) -> (List<Stop>, Size) {
  proved require every _, shelf in @shelves { not shelf.promises.has(arrival) }
  claim result.0.sum(stop => stop.units) + result.1 == scan.units
  claim identical(self, Store { ..old self, shelves: @shelves })
  claim every name, _ in @shelves { (old @shelves).has(name) }
  claim every name, before in old @shelves {
    @shelves.get(name) is some(after)
      and has_taken(after, before, arrival, scan.sku, units_to(result.0, name))
  }

  claim every stop in result.0 {
    (old @shelves).get(stop.shelf) is some(before)
      and before.kind == stop.kind
      and before.could_take(scan.sku, stop.units)
  }

  claim every _, shelf in old @shelves {
    if shelf.could_take(scan.sku, scan.units) { result.1 == 0 }
  }

  claim not (old self).has_ledge_for(scan.sku, result.1)

  var stops = List<Stop>(), left: Size = scan.units
  route = @route(scan.sku)
  for at, name in route {
    invariant every later in at..route.size { units_to(stops, route[later]) == 0 }
    invariant every key, before in old @shelves {
      @shelves.get(key) is some(now)
        and has_taken(now, before, arrival, scan.sku, units_to(stops, key))
    }

    invariant every stop in stops {
      (old @shelves).get(stop.shelf) is some(before)
        and before.kind == stop.kind
        and before.could_take(scan.sku, stop.units)
    }

    invariant left == 0 or every key, before in old @shelves {
      if before.could_take(scan.sku, scan.units) { route[at..].has(key) }
    }

    invariant left == 0 or every key, before in old @shelves {
      if (old self).is_ledge(key) and before.could_take(scan.sku, left) { route[at..].has(key) }
    }

    edit shelf = @shelves.get(name) else panic("a place on a route is listed")
    units = share_for(shelf, scan, left)
    if units == 0 { continue }

    shelf.put(arrival, scan.sku, units)
    stops.push(Stop { kind: shelf.kind, shelf: name, units })
    left -= units
  }

  (stops, left)
}

// Frees the space that a case has claimed at these stops, and takes its date off the sales floor.
pub fn Store.withdraw(edit self, scan: Scan, arrival: Arrival, stops: [Stop]) {
  claim @is_same_except(old self, arrival)
  claim if (old self).has_room_for_all() { @has_room_for_all() }
  claim every name, was in old @shelves {
    @shelves.get(name) is some(shelf)
      and if any stop in stops { stop.shelf == name } {
        shelf.has_released(was, arrival)
      } else {
        identical(shelf, was)
      }
  }

  claim every sku: Text, batch: Batch {
    @dates_out.has(sku, arrival, batch)
      == ((old @dates_out).has(sku, arrival, batch)
        and not (sku == scan.sku and scan.expires == batch.expires))
  }

  for at, stop in stops {
    invariant every name, _ in @shelves { (old @shelves).has(name) }
    invariant every name, was in old @shelves {
      @shelves.get(name) is some(now)
        and if any done in stops[..at] { done.shelf == name } {
          now.has_released(was, arrival)
        } else {
          identical(now, was)
        }
    }

    edit shelf = @shelves.get(stop.shelf) else panic("a stop's shelf exists")
    shelf.release(arrival)
  }

  if scan.expires is some(expires) { @dates_out.remove(scan.sku, arrival, expires) }
}

// Returns the count that's replaced, and the cases that the place no longer has room for, oldest
// first. Those keep their other stops and their dates until they're withdrawn.
pub fn Store.recount(edit self, count: CountRequest) -> (CountedUnits, List<Arrival>) {
  claim succeeds == (old self).has_slot(count.shelf, count.sku)
  claim if fails { identical(self, old self) }
  claim if succeeds {
    (old @shelves).get(count.shelf) is some(before)
      and before.slots.get(count.sku)?.counted == result.0
      and @shelves.get(count.shelf) is some(after)
      and after.has_new_count(before, count.sku, count.units, count.expires)
      and after.has_dropped(before, result.1)
  }

  claim if (old self).has_room_for_all() { @has_room_for_all() }
  claim if succeeds {
    every arrival: Arrival { result.1.has(arrival) or @keeps_the_same(old self, arrival) }
  }

  claim @has_same_shelves_except(old self, count.shelf)
  claim identical(self, Store { ..old self, shelves: @shelves })

  edit shelf = @shelves.get(count.shelf) else fail NoRow { shelf: count.shelf, sku: count.sku }
  was = shelf.slots.get(count.sku)?.counted else fail NoRow { shelf: count.shelf, sku: count.sku }
  (was, shelf.recount(count.sku, count.units, count.expires))
}
