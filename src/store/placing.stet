// Sharing a case out among its places, and claiming that space.
part of store

// Decides where a case goes, and claims that space.
pub fn Store.place(edit self, scan: Scan, arrival: Arrival) -> Instruction {
  proved require not @knows(arrival)

  // Every unit is sent somewhere.
  claim result.stops.sum(stop => stop.units) + result.back_room_units == scan.units

  // The shelves gain just what the instruction sends them, and it all fits.
  claim every name, shelf in old @shelves {
    @shelves.get(name) is some(after)
      and after.has_gained(shelf, scan.sku, units_to(result.stops, name))
  }

  claim every stop in result.stops {
    @shelves.get(stop.shelf) is some(shelf)
      and shelf.kind == stop.kind
      and shelf.space.would_fit(scan.sku, 0)
  }

  // Chilled goods never go overhead.
  claim if @products.get(scan.sku) is some(product) and product.storage != :ambient {
    every stop in result.stops { stop.kind != :overhead }
  }

  // The back room gets nothing if any shelf could take the whole case.
  claim every _, shelf in old @shelves {
    if shelf.could_take(scan.sku, scan.units) { result.back_room_units == 0 }
  }

  // Nor does it get anything if a ledge could take all that's left.
  claim not (old self).has_ledge_for(scan.sku, result.back_room_units)

  // The case is warned about exactly when it expires before stock that's already out.
  claim match scan.expires {
    some(date) => (old self).calls_for(result.outlasted_by, scan.sku, date)
    none => result.outlasted_by is none
  }

  // What it sends to the sales floor is now out, and nothing else is new.
  claim every sku: Text, batch: Batch {
    @dates_out.has(sku, arrival, batch) == puts_out(scan, result.stops, sku, batch)
  }

  // Its stops expect it, and no other shelf does.
  claim every name, shelf in @shelves {
    if any stop in result.stops { stop.shelf == name } {
      shelf.expects(arrival, scan.sku, units_to(result.stops, name))
    } else {
      not shelf.promises.has(arrival)
    }
  }

  // A shelf is changed only if all that's on it then fits.
  claim every name, shelf in old @shelves {
    @shelves.get(name) is some(after)
      and (identical(after, shelf) or after.space.would_fit(scan.sku, 0))
  }

  claim @is_same_except(old self, arrival)
  claim if (old self).has_room_for_all() { @has_room_for_all() }
  claim result.storage == @products.get(scan.sku)?.storage

  outlasted_by = if scan.expires is some(date) { @later_than(scan.sku, date) } else { none }
  (stops, back_room_units) = @share_out(scan, arrival)
  proof each_stop_has_units(stops)

  // Without this step, the proof that all still fits takes a long search.
  prove every _, shelf in @shelves {
    every other: Arrival {
      if shelf.space.would_fit(scan.sku, 0) and shelf.promises.get(other) is some(promise) {
        shelf.space.would_fit(promise.sku, 0)
      }
    }
  } by {
    one_fits_only_if_all_do(shelf, scan.sku)
  }

  if scan.expires is some(expires)
      and stops.first_where(each => each.kind.is_sales_floor) is some(stop) {
    @dates_out.add(scan.sku, arrival, Batch { kind: stop.kind, shelf: stop.shelf, expires })
  }

  Instruction { stops, back_room_units, storage: @products.get(scan.sku)?.storage, outlasted_by }
}

// Offers a case to each of its shelves. Returns those that took some, and the units that are left.
fn Store.share_out(edit self, scan: Scan, arrival: Arrival) -> (List<Stop>, Size) {
  proved require every _, shelf in @shelves { not shelf.promises.has(arrival) }
  claim result.0.sum(stop => stop.units) + result.1 == scan.units
  claim identical(self, Store { ..old self, shelves: @shelves })
  claim every name, _ in @shelves { (old @shelves).has(name) }
  claim every name, before in old @shelves {
    @shelves.get(name) is some(after)
      and has_taken(after, before, arrival, scan.sku, units_to(result.0, name))
  }

  claim every stop in result.0 {
    (old @shelves).get(stop.shelf) is some(before)
      and before.kind == stop.kind
      and before.could_take(scan.sku, stop.units)
  }

  claim every _, shelf in old @shelves {
    if shelf.could_take(scan.sku, scan.units) { result.1 == 0 }
  }

  claim not (old self).has_ledge_for(scan.sku, result.1)

  var stops = List<Stop>(), left: Size = scan.units
  route = @route(scan.sku)
  for at, name in route {
    invariant every later in at..route.size { units_to(stops, route[later]) == 0 }
    invariant every key, before in old @shelves {
      @shelves.get(key) is some(now)
        and has_taken(now, before, arrival, scan.sku, units_to(stops, key))
    }

    invariant every stop in stops {
      (old @shelves).get(stop.shelf) is some(before)
        and before.kind == stop.kind
        and before.could_take(scan.sku, stop.units)
    }

    invariant left == 0 or every key, before in old @shelves {
      if before.could_take(scan.sku, scan.units) { route[at..].has(key) }
    }

    invariant left == 0 or every key, before in old @shelves {
      if (old self).is_ledge(key) and before.could_take(scan.sku, left) { route[at..].has(key) }
    }

    edit shelf = @shelves.get(name) else panic("a place on a route is listed")
    units = share_for(shelf, scan, left)
    if units == 0 { continue }

    shelf.put(arrival, scan.sku, units)
    stops.push(Stop { kind: shelf.kind, shelf: name, units })
    left -= units
  }

  (stops, left)
}

// Returns a product's shelves in the order that a case is offered to them.
fn Store.route(self, sku: Str) -> List<Text> {
  claim are_distinct(result)
  claim every name: Text {
    if @has_slot(name, sku) { result.has(name) }
  }

  claim every name in result { @has_slot(name, sku) }

  // The ledges come last.
  claim every later in 0..result.size {
    every earlier in 0..later {
      if @is_ledge(result[earlier]) { @is_ledge(result[later]) }
    }
  }

  names = @shelves_by_sku.get(sku) else return []
  names.sorted_by(name => Int(@shelf(name).kind))
}

// Returns how many of the units that are left in a case should go on this shelf.
fn share_for(shelf: Shelf, scan: Scan, left: Size) -> Size {
  claim result <= left
  claim result == 0 or shelf.could_take(scan.sku, result)
  claim if shelf.kind == :overhead { result == 0 or result == left }
  claim if left > 0 and shelf.could_take(scan.sku, left) { result == left }

  room = shelf.room_for(scan.sku)
  if left <= room { return left }

  slot = shelf.space.slots.get(scan.sku) else return 0
  if shelf.kind.is_sales_floor and is_worth_splitting(room, scan.units, slot.units) {
    room
  } else {
    0
  }
}

// Whether it's worth stopping to put out only part of a case.
fn is_worth_splitting(part: Units, case_units: Quantity, units_there: Units) -> Bool {
  part * 4 >= case_units or part >= units_there
}

proof fn each_stop_has_units(stops: [Stop]) {
  claim every stop in stops { units_to(stops, stop.shelf) > 0 }
  claim every name: Text {
    units_to(stops, name) == 0 or any stop in stops { stop.shelf == name }
  }
}
