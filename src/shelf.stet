// One home shelf, display or ledge, and what each standing case has been promised there.
import sorted { Entry, SortedMap }
import time { Date }
import ./product { Dimensions, Product, Quantity }
import ./space { CountedUnits, Promise, Slot, Space, Units, are_alike, is_within }

// A case is offered to the kinds in this order.
pub table Kind | label: Str | is_sales_floor: Bool {
  home         | "shelf"    | true
  promotion    | "display"  | true
  overhead     | "ledge"    | false
}

// A case's place in the order that the night's cases were first scanned. The oldest has the lowest.
pub type Arrival = Size

pub type Shelf {
  pub readonly kind: Kind,
  pub readonly space: Space,
  pub readonly promises: SortedMap<Arrival, Promise> = SortedMap.new(),
}
  claim @promises.is_valid()
  claim every entry in @promises.entries() { @space.has_slot_for(entry.value) }
  // A slot holds its count and what it has been promised, once each.
  claim every sku, slot in @space.slots {
    slot.units == slot.counted + units_promised(@promises.entries(), sku)
  }
  claim every _, slot in @space.slots {
    slot.units == slot.counted or slot.is_within_facings(slot.units)
  }
  // Chilled goods are never added to a ledge.
  claim every _, slot in @space.slots {
    if @kind == :overhead and slot.product.storage != :ambient { slot.units == slot.counted }
  }

pub fn Shelf.new(kind: Kind, inside: Dimensions) -> Shelf { Shelf { kind, space: Space(inside) } }

// Gives a product a slot. A count may be more than fits, since it only reports what's there.
pub fn Shelf.add_slot(
  edit self,
  sku: Str,
  product: Product,
  facings: Quantity?,
  counted: CountedUnits,
  expires: Date? = none,
) {
  claim fails == ((old @space).slots.has(sku) or not is_within(product.unit, @space.inside))
  claim if fails { identical(self, old self) }
  claim if succeeds {
    @has_new_slot(old self, sku, product, facings, counted, expires)
  }

  @space.add_slot(sku, product, facings, counted, expires)
}

// Returns how many more units of the product the shelf can take.
pub fn Shelf.room_for(self, sku: Str) -> Units {
  claim every extra: Int {
    if extra > 0 { (extra <= result) == @could_take(sku, extra) }
  }

  slot = @space.slots.get(sku) else return 0
  if @kind is :overhead and slot.product.storage.is_chilled { return 0 }
  @space.room_in(slot)
}

// Claims space for a case's units.
pub fn Shelf.put(edit self, arrival: Arrival, sku: Str, units: Quantity) {
  proved require @could_take(sku, units) and not @promises.has(arrival)
  claim @has_gained(old self, sku, units) and @space.would_fit(sku, 0)
  claim @expects(arrival, sku, units) and @has_same_promises_except(old self, arrival)

  position = @space.slots.position(sku) else panic("only a product with a slot has room")
  @space.add_units(position, units)
  _ = @promises.put(arrival, Promise { sku, position, units })
}

// Frees any space that a case has claimed here.
pub fn Shelf.release(edit self, arrival: Arrival) {
  claim @has_released(old self, arrival)

  promise = @promises.remove(arrival) else return
  @space.add_units(promise.position, -promise.units)
}

// Replaces a product's count, and its date if there's a new one. Drops the promises that no longer
// fit, and returns their cases, oldest first.
pub fn Shelf.recount(edit self, sku: Str, counted: CountedUnits, expires: Date?) -> List<Arrival> {
  proved require @space.slots.has(sku)
  claim @has_new_count(old self, sku, counted, expires)
  claim @has_dropped(old self, result)

  position = @space.slots.position(sku) else panic("only a product with a slot is counted")
  @space.set_count(position, counted, expires)

  // Most counts leave room for everything, and needn't look at each promise.
  slot = @space.slots.value_at(position)
  fits_its_facings = slot.units == counted or slot.is_within_facings(slot.units)
  if fits_its_facings and not @space.is_overfull() {
    proof promised_slots_have_units(@promises.entries())
    return []
  }

  dropped = refill(edit @space, @promises)
  forget(edit @promises, dropped)
  proof promised_slots_have_units(@promises.entries())
  dropped.map(entry => entry.key)
}

// Empties the space to its counts, and adds back each promise that still fits, oldest first.
// Returns the others. This can't be a shelf's method, since the two disagree until those are
// forgotten.
fn refill(
  edit space: Space,
  promises: SortedMap<Arrival, Promise>,
) -> List<Entry<Arrival, Promise>> {
  proved require promises.is_valid()
  proved require every entry in promises.entries() { space.has_slot_for(entry.value) }
  claim space.has_same_counts(old space)
  claim every sku, slot in space.slots {
    slot.units + units_promised(result, sku)
      == slot.counted + units_promised(promises.entries(), sku)
  }

  claim space.holds_additions()
  claim are_ascending(result) and every entry in result {
    promises.entries().has(entry) and not space.would_fit(entry.value.sku, entry.value.units)
  }

  space.empty_to_counts()
  var dropped = List<Entry<Arrival, Promise>>()
  for entry in promises.iter() {
    invariant space.has_same_counts(old space) and space.holds_additions()
    invariant every each in _rest.entries() { promises.entries().has(each) }
    invariant are_ascending(dropped) and are_ascending(_rest.entries())
    invariant every earlier in dropped {
      every later in _rest.entries() { earlier.key < later.key }
    }

    invariant every sku, slot in space.slots {
      slot.units + units_promised(dropped, sku) + units_promised(_rest.entries(), sku)
        == slot.counted + units_promised(promises.entries(), sku)
    }

    invariant every each in dropped { promises.entries().has(each) }
    invariant every each in dropped { not space.would_fit(each.value.sku, each.value.units) }

    if not space.add_if_room(entry.value) { dropped.push(entry) }
  }

  dropped
}

fn forget(edit promises: SortedMap<Arrival, Promise>, dropped: [Entry<Arrival, Promise>]) {
  proved require promises.is_valid() and are_ascending(dropped)
  proved require every entry in dropped { promises.entries().has(entry) }
  claim promises.is_valid()
  claim every entry in promises.entries() { (old promises).entries().has(entry) }
  claim every sku: Text {
    units_promised(promises.entries(), sku) + units_promised(dropped, sku)
      == units_promised((old promises).entries(), sku)
  }

  claim every entry in dropped {
    (old promises).get(entry.key) == entry.value and not promises.has(entry.key)
  }

  claim every arrival: Arrival {
    promises.get(arrival) == (old promises).get(arrival)
      or any entry in dropped { entry.key == arrival }
  }

  for at, entry in dropped {
    invariant promises.is_valid()
    invariant every each in promises.entries() { (old promises).entries().has(each) }
    invariant every each in dropped[at..] { promises.get(each.key) == each.value }
    invariant every each in dropped[..at] { not promises.has(each.key) }
    invariant every sku: Text {
      units_promised(promises.entries(), sku) + units_promised(dropped[..at], sku)
        == units_promised((old promises).entries(), sku)
    }

    invariant every arrival: Arrival {
      promises.get(arrival) == (old promises).get(arrival)
        or any each in dropped[..at] { each.key == arrival }
    }

    _ = promises.remove(entry.key)
  }
}

// ## The words that claims use

spec fn units_promised(promises: [Entry<Arrival, Promise>], sku: Str) -> Int {
  promises.sum(entry => if entry.value.sku == sku { entry.value.units } else { 0 })
}

spec fn are_ascending(promises: [Entry<Arrival, Promise>]) -> Bool {
  every later in 0..promises.size {
    every earlier in 0..later { promises[earlier].key < promises[later].key }
  }
}

// Whether the shelf could be given `extra` more units without breaking a rule.
pub spec fn Shelf.could_take(self, sku: Str, extra: Int) -> Bool {
  slot = @space.slots.get(sku) else return false
  @space.would_fit(sku, extra) and (@kind != :overhead or slot.product.storage == :ambient)
}

// Whether the shelf expects just this many units of the product from that case.
pub spec fn Shelf.expects(self, arrival: Arrival, sku: Str, units: Int) -> Bool {
  @promises.get(arrival) is some(promise) and promise.sku == sku and promise.units == units
}

// Whether every other case's promise is as it was.
pub spec fn Shelf.has_same_promises_except(self, before: Shelf, arrival: Arrival) -> Bool {
  every other: Arrival {
    other == arrival or @promises.get(other) == before.promises.get(other)
  }
}

// Whether this has the kind, the size, the products, the facings and the counts that `before` had.
pub spec fn Shelf.has_same_counts(self, before: Shelf) -> Bool {
  @kind == before.kind and @space.has_same_counts(before.space)
}

pub spec fn Shelf.has_gained(self, before: Shelf, sku: Str, units: Int) -> Bool {
  @kind == before.kind and @space.has_gained(before.space, sku, units)
}

// Whether this is `before` with one more slot, which holds just its count, and nothing else
// changed.
pub spec fn Shelf.has_new_slot(
  self,
  before: Shelf,
  sku: Str,
  product: Product,
  facings: Quantity?,
  counted: CountedUnits,
  expires: Date?,
) -> Bool {
  slot = @space.slots.get(sku) else return false
  slot.product == product
    and slot.facings == facings
    and slot.counted == counted
    and slot.expires == expires
    and slot.units == counted
    and not before.space.slots.has(sku)
    and @kind == before.kind
    and @space.inside == before.space.inside
    and identical(@promises, before.promises)
    and every key: Text {
      key == sku or @space.slots.get(key) == before.space.slots.get(key)
    }
}

// Whether this is `before` with that count for the product, and every other count as it was.
pub spec fn Shelf.has_new_count(
  self,
  before: Shelf,
  sku: Str,
  counted: CountedUnits,
  expires: Date?,
) -> Bool {
  was = before.space.slots.get(sku) else return false
  @kind == before.kind
    and @space.is_alike_except(before.space, sku)
    and are_alike(@space.slots.get(sku), Slot { ..was, counted, expires: expires else was.expires })
}

// Whether this is `before` without that case's promise, so that whatever fitted there still does.
pub spec fn Shelf.has_released(self, before: Shelf, arrival: Arrival) -> Bool {
  not @promises.has(arrival)
    and @has_same_promises_except(before, arrival)
    and @has_same_counts(before)
    and every sku: Text {
      if before.space.would_fit(sku, 0) { @space.would_fit(sku, 0) }
    }
}

// Whether this has the promises that `before` had, except these cases'. All that it has kept fits,
// and none that it has dropped would fit beside that.
pub spec fn Shelf.has_dropped(self, before: Shelf, arrivals: [Arrival]) -> Bool {
  (every first in 0..arrivals.size {
    every second in first + 1..arrivals.size { arrivals[first] < arrivals[second] }
  })
    and (every arrival in arrivals {
      before.promises.get(arrival) is some(promise)
        and not @promises.has(arrival)
        and not @space.would_fit(promise.sku, promise.units)
    })
    and (every arrival: Arrival {
      arrivals.has(arrival) or @promises.get(arrival) == before.promises.get(arrival)
    })
    and every arrival: Arrival {
      if @promises.get(arrival) is some(promise) { @space.would_fit(promise.sku, 0) }
    }
}

// ## Lemmas

proof fn promised_slots_have_units(promises: [Entry<Arrival, Promise>]) {
  claim every sku: Text { units_promised(promises, sku) >= 0 }
  claim every entry in promises { units_promised(promises, entry.value.sku) > 0 }
}

// If one product fits beside all else, then so does all that has been promised.
pub proof fn one_fits_only_if_all_do(shelf: Shelf, sku: Str) {
  claim every arrival: Arrival {
    if shelf.space.would_fit(sku, 0) and shelf.promises.get(arrival) is some(promise) {
      shelf.space.would_fit(promise.sku, 0)
    }
  }

  promised_slots_have_units(shelf.promises.entries())
}
