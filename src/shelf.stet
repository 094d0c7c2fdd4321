// The space on one home shelf, display or ledge.
//
// Units stand upright and face the aisle, in lanes that run from the front to the back. A lane is
// one unit wide and holds one product. Products share a shelf by dividing its width into lanes.
import sorted { Entry, SortedMap }
import time { Date }
import ./product { Dimensions, Length, Product, Quantity }

// A case is offered to the kinds in this order.
pub table Kind | label: Str | is_sales_floor: Bool {
  home         | "shelf"    | true
  promotion    | "display"  | true
  overhead     | "ledge"    | false
}

pub type CountedUnits = Int where 0 <= it <= 1_000_000_000
pub type Units = Int where 0 <= it <= 1_000_000_000_000_000_000
type LaneUnits = Int where 1 <= it <= 1_000_000_000_000

// A case's place in the order that the night's cases were first scanned. The oldest has the lowest.
pub type Arrival = Size

// One product's part of a shelf.
pub data Slot {
  product: Product,
  per_lane: LaneUnits,
  facings: Quantity?,  // The lanes that are kept for it. With none, it may use any free width.
  counted: CountedUnits,
  expires: Date?,  // The latest date among the counted units.
  units: Units,    // What was counted, and what the standing cases add.
}

// What one case sends to a shelf. Claims name the product by its SKU. The code finds its slot by
// position, since a count may go through every promise, and looking up each SKU would be slow.
pub data Promise { sku: Text, position: Size, units: Quantity }

// A shelf's size, and how its slots divide its width. This is apart from the promises, so that it
// can be emptied and refilled while a count sorts those out.
pub type Space {
  pub readonly inside: Dimensions,
  pub readonly slots: Map<Text, Slot> = Map(),
  used_width: i128 = 0,
}
  claim @used_width == @slots.values().sum(slot => width_taken(slot))
  claim every _, slot in @slots { is_full_lane(slot.per_lane, slot.product, @inside) }

pub type Shelf {
  pub readonly kind: Kind,
  pub readonly space: Space,
  pub readonly promises: SortedMap<Arrival, Promise> = SortedMap.new(),
}
  claim @promises.is_valid()
  claim every entry in @promises.entries() { @space.has_slot_for(entry.value) }
  // A slot holds its count and what it has been promised, once each.
  claim every sku, slot in @space.slots {
    slot.units == slot.counted + units_promised(@promises.entries(), sku)
  }
  claim every _, slot in @space.slots {
    slot.units == slot.counted or slot.is_within_facings(slot.units)
  }
  // Chilled goods are never added to a ledge.
  claim every _, slot in @space.slots {
    if @kind == :overhead and slot.product.storage != :ambient { slot.units == slot.counted }
  }

// Why a product can't be given a slot.
pub table SlotMistake | message: Str {
  listed_twice        | "is listed twice for"
  too_large           | "is too large for"
}

spec fn units_promised(promises: [Entry<Arrival, Promise>], sku: Str) -> Int {
  promises.sum(entry => if entry.value.sku == sku { entry.value.units } else { 0 })
}

// Whether the shelf expects just this many units of the product from that case.
pub spec fn Shelf.expects(self, arrival: Arrival, sku: Str, units: Int) -> Bool {
  @promises.get(arrival) is some(promise) and promise.sku == sku and promise.units == units
}

// Whether every other case's promise is as it was.
pub spec fn Shelf.has_same_promises_except(self, before: Shelf, arrival: Arrival) -> Bool {
  every other: Arrival {
    other == arrival or @promises.get(other) == before.promises.get(other)
  }
}

spec fn is_full_lane(units: Int, product: Product, inside: Dimensions) -> Bool {
  units
    == (inside.depth / product.unit.depth)
      * min(inside.height / product.unit.height, product.max_stack)
}

// The width that a slot would take if it held this many units.
spec fn width_holding(slot: Slot, units: Int) -> Int {
  max(units.ceil_div(slot.per_lane), slot.facings else 0) * slot.product.unit.width
}

pub spec fn width_taken(slot: Slot) -> Int { width_holding(slot, slot.units) }

// Whether the product's slot could hold `extra` more units, within its facings and beside all else.
pub spec fn Space.would_fit(self, sku: Str, extra: Int) -> Bool {
  slot = @slots.get(sku) else return false
  others = @slots.values().sum(each => width_taken(each)) - width_taken(slot)
  others + width_holding(slot, slot.units + extra) <= @inside.width
    and (slot.facings is not some(facings) or slot.units + extra <= facings * slot.per_lane)
}

pub spec fn Space.has_slot_for(self, promise: Promise) -> Bool {
  @slots.position(promise.sku) == promise.position
}

// Whether the shelf could be given `extra` more units without breaking a rule.
pub spec fn Shelf.could_take(self, sku: Str, extra: Int) -> Bool {
  slot = @space.slots.get(sku) else return false
  @space.would_fit(sku, extra) and (@kind != :overhead or slot.product.storage == :ambient)
}

// Whether these are the same slot apart from the units that cases have added, or both are missing.
pub spec fn are_alike(now: Slot?, was: Slot?) -> Bool {
  match (was, now) {
    (some(before), some(after)) => after == Slot { ..before, units: after.units }
    (none, none) => true
    else => false
  }
}

// Whether this has the size that `before` had, and each slot is where it was and alike. If a
// product is named, its slot may differ.
spec fn Space.is_alike_except(self, before: Space, sku: Str?) -> Bool {
  @inside == before.inside and every key: Text {
    @slots.position(key) == before.slots.position(key)
      and (key == sku or are_alike(@slots.get(key), before.slots.get(key)))
  }
}

pub spec fn Space.has_same_counts(self, before: Space) -> Bool { @is_alike_except(before, none) }

// Whether this has the kind, the size, the products, the facings and the counts that `before` had.
pub spec fn Shelf.has_same_counts(self, before: Shelf) -> Bool {
  @kind == before.kind and @space.has_same_counts(before.space)
}

// Whether this is `before` with that many more units of the product, and nothing else changed.
pub spec fn Space.has_gained(self, before: Space, sku: Str, units: Int) -> Bool {
  @has_same_counts(before) and every key, was in before.slots {
    @slots.get(key) is some(now) and now.units == was.units + if key == sku { units } else { 0 }
  }
}

pub spec fn Shelf.has_gained(self, before: Shelf, sku: Str, units: Int) -> Bool {
  @kind == before.kind and @space.has_gained(before.space, sku, units)
}

// Whether this is `before` with that count for the product, and every other count as it was.
pub spec fn Shelf.has_new_count(
  self,
  before: Shelf,
  sku: Str,
  counted: CountedUnits,
  expires: Date?,
) -> Bool {
  was = before.space.slots.get(sku) else return false
  @kind == before.kind
    and @space.is_alike_except(before.space, sku)
    and are_alike(@space.slots.get(sku), Slot { ..was, counted, expires: expires else was.expires })
}

// Whether this is `before` with one more slot, which holds just its count, and nothing else
// changed.
pub spec fn Shelf.has_new_slot(
  self,
  before: Shelf,
  sku: Str,
  product: Product,
  facings: Quantity?,
  counted: CountedUnits,
  expires: Date?,
) -> Bool {
  slot = @space.slots.get(sku) else return false
  slot.product == product
    and slot.facings == facings
    and slot.counted == counted
    and slot.expires == expires
    and slot.units == counted
    and not before.space.slots.has(sku)
    and @kind == before.kind
    and @space.inside == before.space.inside
    and identical(@promises, before.promises)
    and every key: Text {
      key == sku or @space.slots.get(key) == before.space.slots.get(key)
    }
}

pub spec fn is_within(unit: Dimensions, inside: Dimensions) -> Bool {
  unit.width <= inside.width and unit.height <= inside.height and unit.depth <= inside.depth
}

fn Slot.lanes(self) -> Int { max(@units.ceil_div(@per_lane), @facings else 0) }

fn Slot.width(self) -> i128 {
  claim result == width_taken(self)

  i128(@lanes()) * i128(@product.unit.width)
}

fn Slot.is_within_facings(self, units: Int) -> Bool {
  @facings is not some(facings) or i128(units) <= i128(facings) * i128(@per_lane)
}

pub fn Shelf.new(kind: Kind, inside: Dimensions) -> Shelf { Shelf { kind, space: Space(inside) } }

pub fn Space.new(inside: Dimensions) -> Space { Space { inside } }

// Whether a single unit would fit if the shelf were empty.
pub fn Space.is_large_enough(self, product: Product) -> Bool {
  product.unit.width <= @inside.width
    and product.unit.height <= @inside.height
    and product.unit.depth <= @inside.depth
}

// Gives a product a slot. A count may be more than fits, since it only reports what's there.
pub fn Shelf.add_slot(
  edit self,
  sku: Str,
  product: Product,
  facings: Quantity?,
  counted: CountedUnits,
  expires: Date? = none,
) {
  claim fails == ((old @space).slots.has(sku) or not is_within(product.unit, @space.inside))
  claim if fails { identical(self, old self) }
  claim if succeeds {
    @has_new_slot(old self, sku, product, facings, counted, expires)
  }

  @space.add_slot(sku, product, facings, counted, expires)
}

pub fn Space.add_slot(
  edit self,
  sku: Str,
  product: Product,
  facings: Quantity?,
  counted: CountedUnits,
  expires: Date?,
) {
  if @slots.has(sku) { fail SlotMistake.listed_twice }
  if not @is_large_enough(product) { fail SlotMistake.too_large }

  layers = min(@inside.height / product.unit.height, product.max_stack)
  per_lane = (@inside.depth / product.unit.depth) * layers
  slot = Slot { product, per_lane, facings, counted, expires, units: counted }
  @used_width += slot.width()
  @slots[sku] = slot
}

// Whether the counts and the facings need more width than there is. Such a shelf takes nothing.
pub fn Space.is_overfull(self) -> Bool { @used_width > i128(@inside.width) }

// Returns how many more units of the product the shelf can take.
pub fn Shelf.room_for(self, sku: Str) -> Units {
  claim every extra: Int {
    if extra > 0 { (extra <= result) == @could_take(sku, extra) }
  }

  slot = @space.slots.get(sku) else return 0
  if @kind is :overhead and slot.product.storage.is_chilled { return 0 }
  @space.room_in(slot)
}

// Returns how many more units would fit in one of the slots.
pub fn Space.room_in(self, slot: Slot) -> Units {
  claim every sku: Text, extra: Int {
    if @slots.get(sku) == slot and extra > 0 { (extra <= result) == @would_fit(sku, extra) }
  }

  if @is_overfull() { return 0 }

  free_lanes = (@inside.width - Int(@used_width)) / slot.product.unit.width
  lanes = slot.facings else (slot.lanes() + free_lanes)
  proof lanes_fit(slot, @inside.width - @used_width)
  max(lanes * slot.per_lane - slot.units, 0)  // A count may be more than its facings hold.
}

// Returns the width that all the slots would take if this one held that many units.
fn Space.width_with(self, slot: Slot, units: Units) -> i128 {
  @used_width - slot.width() + Slot { ..slot, units }.width()
}

// Adds units to the slot at this position, whether or not they fit. Fewer than 0 takes some away.
pub fn Space.add_units(edit self, position: Size, extra: Int) {
  slot = @slots.value_at(position)
  units: Units = slot.units + extra
  @used_width = @width_with(slot, units)
  @slots.value_at(position).units = units
}

// Replaces a slot's count, and its date if there's a new one. What cases added stays on top.
pub fn Space.set_count(edit self, position: Size, counted: CountedUnits, expires: Date?) {
  @add_units(position, counted - @slots.value_at(position).counted)
  edit slot = @slots.value_at(position)
  slot.counted = counted
  slot.expires = expires else slot.expires
}

// Counting a slot's room in lanes comes to the same as measuring its width.
proof fn lanes_fit(slot: Slot, free_width: Int) {
  require free_width >= 0

  spec lanes = max(slot.units.ceil_div(slot.per_lane), slot.facings else 0)
    + free_width / slot.product.unit.width
  claim every units: Int {
    if units > slot.units {
      (units <= lanes * slot.per_lane)
        == (width_holding(slot, units) <= width_taken(slot) + free_width)
    }
  }
}

// Claims space for a case's units.
pub fn Shelf.put(edit self, arrival: Arrival, sku: Str, units: Quantity) {
  proved require @could_take(sku, units) and not @promises.has(arrival)
  claim @has_gained(old self, sku, units) and @space.would_fit(sku, 0)
  claim @expects(arrival, sku, units) and @has_same_promises_except(old self, arrival)

  position = @space.slots.position(sku) else panic("only a product with a slot has room")
  @space.add_units(position, units)
  _ = @promises.put(arrival, Promise { sku, position, units })
}

// Whether this is `before` without that case's promise, so that whatever fitted there still does.
pub spec fn Shelf.has_released(self, before: Shelf, arrival: Arrival) -> Bool {
  not @promises.has(arrival)
    and @has_same_promises_except(before, arrival)
    and @has_same_counts(before)
    and every sku: Text {
      if before.space.would_fit(sku, 0) { @space.would_fit(sku, 0) }
    }
}

// Frees any space that a case has claimed here.
pub fn Shelf.release(edit self, arrival: Arrival) {
  claim @has_released(old self, arrival)

  promise = @promises.remove(arrival) else return
  @space.add_units(promise.position, -promise.units)
}

// Replaces a product's count, and its date if there's a new one. Drops the promises that no longer
// fit, and returns their cases, oldest first.
pub fn Shelf.recount(edit self, sku: Str, counted: CountedUnits, expires: Date?) -> List<Arrival> {
  proved require @space.slots.has(sku)
  claim @has_new_count(old self, sku, counted, expires)
  claim @has_dropped(old self, result)

  position = @space.slots.position(sku) else panic("only a product with a slot is counted")
  @space.set_count(position, counted, expires)

  // Most counts leave room for everything, and needn't look at each promise.
  slot = @space.slots.value_at(position)
  fits_its_facings = slot.units == counted or slot.is_within_facings(slot.units)
  if fits_its_facings and not @space.is_overfull() {
    proof promised_slots_have_units(@promises.entries())
    return []
  }

  dropped = refill(edit @space, @promises)
  forget(edit @promises, dropped)
  proof promised_slots_have_units(@promises.entries())
  dropped.map(entry => entry.key)
}

// Leaves each slot with just its count.
pub fn Space.empty_to_counts(edit self) {
  claim @has_same_counts(old self) and every _, slot in @slots { slot.units == slot.counted }

  @used_width = 0
  for at in 0..@slots.size {
    invariant @used_width == @slots.values()[..at].sum(slot => width_taken(slot))

    edit slot = @slots.value_at(at)
    slot.units = slot.counted
    @used_width += slot.width()
  }
}

// Whether all that cases have added fits.
pub spec fn Space.holds_additions(self) -> Bool {
  every _, slot in @slots {
    slot.units == slot.counted
      or (@used_width <= @inside.width and slot.is_within_facings(slot.units))
  }
}

// Empties the space to its counts, and adds back each promise that still fits, oldest first.
// Returns the others. This can't be a shelf's method, since the two disagree until those are
// forgotten.
fn refill(
  edit space: Space,
  promises: SortedMap<Arrival, Promise>,
) -> List<Entry<Arrival, Promise>> {
  proved require promises.is_valid()
  proved require every entry in promises.entries() { space.has_slot_for(entry.value) }
  claim space.has_same_counts(old space)
  claim every sku, slot in space.slots {
    slot.units + units_promised(result, sku)
      == slot.counted + units_promised(promises.entries(), sku)
  }

  claim space.holds_additions()
  claim are_ascending(result) and every entry in result {
    promises.entries().has(entry) and not space.would_fit(entry.value.sku, entry.value.units)
  }

  space.empty_to_counts()
  var dropped = List<Entry<Arrival, Promise>>()
  for entry in promises.iter() {
    invariant space.has_same_counts(old space) and space.holds_additions()
    invariant every each in _rest.entries() { promises.entries().has(each) }
    invariant are_ascending(dropped) and are_ascending(_rest.entries())
    invariant every earlier in dropped {
      every later in _rest.entries() { earlier.key < later.key }
    }

    invariant every sku, slot in space.slots {
      slot.units + units_promised(dropped, sku) + units_promised(_rest.entries(), sku)
        == slot.counted + units_promised(promises.entries(), sku)
    }

    invariant every each in dropped { promises.entries().has(each) }
    invariant every each in dropped { not space.would_fit(each.value.sku, each.value.units) }

    if not space.add_if_room(entry.value) { dropped.push(entry) }
  }

  dropped
}

pub fn Space.add_if_room(edit self, promise: Promise) -> Bool {
  proved require @has_slot_for(promise)
  claim result == (old self).would_fit(promise.sku, promise.units)
  claim if result {
    @has_gained(old self, promise.sku, promise.units) and @would_fit(promise.sku, 0)
  } else {
    identical(self, old self)
  }

  claim if (old self).holds_additions() { @holds_additions() }

  // It makes no room for anything else.
  claim every sku: Text, extra: Quantity {
    if @would_fit(sku, extra) { (old self).would_fit(sku, extra) }
  }

  slot = @slots.value_at(promise.position)
  units: Units = slot.units + promise.units
  needed = @width_with(slot, units)
  if needed > i128(@inside.width) or not slot.is_within_facings(units) { return false }

  proof more_units_take_no_less_width(slot, promise.units)
  (@slots.value_at(promise.position).units, @used_width) = (units, needed)
  true
}

proof fn more_units_take_no_less_width(slot: Slot, more: Int) {
  require more >= 0

  claim width_taken(slot) <= width_holding(slot, slot.units + more)
  claim every extra: Quantity {
    width_holding(slot, slot.units + extra) <= width_holding(slot, slot.units + more + extra)
  }
}

proof fn promised_slots_have_units(promises: [Entry<Arrival, Promise>]) {
  claim every sku: Text { units_promised(promises, sku) >= 0 }
  claim every entry in promises { units_promised(promises, entry.value.sku) > 0 }
}

spec fn are_ascending(promises: [Entry<Arrival, Promise>]) -> Bool {
  every later in 0..promises.size {
    every earlier in 0..later { promises[earlier].key < promises[later].key }
  }
}

fn forget(edit promises: SortedMap<Arrival, Promise>, dropped: [Entry<Arrival, Promise>]) {
  proved require promises.is_valid() and are_ascending(dropped)
  proved require every entry in dropped { promises.entries().has(entry) }
  claim promises.is_valid()
  claim every entry in promises.entries() { (old promises).entries().has(entry) }
  claim every sku: Text {
    units_promised(promises.entries(), sku) + units_promised(dropped, sku)
      == units_promised((old promises).entries(), sku)
  }

  claim every entry in dropped {
    (old promises).get(entry.key) == entry.value and not promises.has(entry.key)
  }

  claim every arrival: Arrival {
    promises.get(arrival) == (old promises).get(arrival)
      or any entry in dropped { entry.key == arrival }
  }

  for at, entry in dropped {
    invariant promises.is_valid()
    invariant every each in promises.entries() { (old promises).entries().has(each) }
    invariant every each in dropped[at..] { promises.get(each.key) == each.value }
    invariant every each in dropped[..at] { not promises.has(each.key) }
    invariant every sku: Text {
      units_promised(promises.entries(), sku) + units_promised(dropped[..at], sku)
        == units_promised((old promises).entries(), sku)
    }

    invariant every arrival: Arrival {
      promises.get(arrival) == (old promises).get(arrival)
        or any each in dropped[..at] { each.key == arrival }
    }

    _ = promises.remove(entry.key)
  }
}

// Whether this has the promises that `before` had, except these cases'. All that it has kept fits,
// and none that it has dropped would fit beside that.
pub spec fn Shelf.has_dropped(self, before: Shelf, arrivals: [Arrival]) -> Bool {
  (every first in 0..arrivals.size {
    every second in first + 1..arrivals.size { arrivals[first] < arrivals[second] }
  })
    and (every arrival in arrivals {
      before.promises.get(arrival) is some(promise)
        and not @promises.has(arrival)
        and not @space.would_fit(promise.sku, promise.units)
    })
    and (every arrival: Arrival {
      arrivals.has(arrival) or @promises.get(arrival) == before.promises.get(arrival)
    })
    and every arrival: Arrival {
      if @promises.get(arrival) is some(promise) { @space.would_fit(promise.sku, 0) }
    }
}

spec fn volume(box: Dimensions) -> Int { box.width * box.height * box.depth }

// Whatever the rule about lanes says, goods that fit by it take no more space than the shelf has.
pub proof fn goods_take_no_more_than_the_volume(space: Space, sku: Str) {
  require space.would_fit(sku, 0)

  claim space.slots.values().sum(slot => slot.units * volume(slot.product.unit))
    <= volume(space.inside)

  slots_within_volume(space.slots.values(), space.inside)
}

proof fn slots_within_volume(slots: [Slot], inside: Dimensions) {
  require every slot in slots { is_full_lane(slot.per_lane, slot.product, inside) }

  claim slots.sum(slot => slot.units * volume(slot.product.unit))
    <= slots.sum(slot => width_taken(slot)) * (inside.height * inside.depth)

  if slots.last() is some(last) {
    slots_within_volume(slots[..slots.size - 1], inside)
    slot_within_volume(last, inside)
  }
}

proof fn slot_within_volume(slot: Slot, inside: Dimensions) {
  require is_full_lane(slot.per_lane, slot.product, inside)

  claim slot.units * volume(slot.product.unit) <= width_taken(slot) * (inside.height * inside.depth)

  spec unit = slot.product.unit
  spec deep = inside.depth / unit.depth
  spec high = min(inside.height / unit.height, slot.product.max_stack)
  mul_monotonic(deep * unit.depth, inside.depth, high * unit.height)

  // A full lane is within the shelf's height and depth, and the slot has enough lanes.
  prove slot.per_lane * unit.height * unit.depth <= inside.height * inside.depth
  spec lanes = max(slot.units.ceil_div(slot.per_lane), slot.facings else 0)
  mul_monotonic(slot.units, lanes * slot.per_lane, volume(unit))
  mul_monotonic(
    slot.per_lane * unit.height * unit.depth,
    inside.height * inside.depth,
    lanes * unit.width,
  )
}
