// How products share the width of one home shelf, display or ledge.
//
// Units stand upright and face the aisle, in lanes that run from the front to the back. A lane is
// one unit wide and holds one product. Products share a shelf by dividing its width into lanes.
import time { Date }
import ./product { Dimensions, Product, Quantity }

pub type CountedUnits = Int where 0 <= it <= 1_000_000_000
pub type Units = Int where 0 <= it <= 1_000_000_000_000_000_000
type LaneUnits = Int where 1 <= it <= 1_000_000_000_000

// One product's part of a shelf.
pub data Slot {
  product: Product,
  per_lane: LaneUnits,
  facings: Quantity?,  // The lanes that are kept for it. With none, it may use any free width.
  counted: CountedUnits,
  expires: Date?,  // The latest date among the counted units.
  units: Units,    // What was counted, and what the standing cases add.
}

// What one case sends to a shelf. Claims name the product by its SKU. The code finds its slot by
// position, since a count may go through every promise, and looking up each SKU would be slow.
pub data Promise { sku: Text, position: Size, units: Quantity }

// A shelf's size, and how its slots divide its width. This is apart from the promises, so that it
// can be emptied and refilled while a count sorts those out.
pub type Space {
  pub readonly inside: Dimensions,
  pub readonly slots: Map<Text, Slot> = Map(),
  used_width: i128 = 0,
}
  claim @used_width == @slots.values().sum(slot => width_taken(slot))
  claim every _, slot in @slots { is_full_lane(slot.per_lane, slot.product, @inside) }

// Why a product can't be given a slot.
pub table SlotMistake | message: Str {
  listed_twice        | "is listed twice for"
  too_large           | "is too large for"
}

fn Slot.lanes(self) -> Int { max(@units.ceil_div(@per_lane), @facings else 0) }

fn Slot.width(self) -> i128 {
  claim result == width_taken(self)

  i128(@lanes()) * i128(@product.unit.width)
}

pub fn Slot.is_within_facings(self, units: Int) -> Bool {
  @facings is not some(facings) or i128(units) <= i128(facings) * i128(@per_lane)
}

pub fn Space.new(inside: Dimensions) -> Space { Space { inside } }

// Whether a single unit would fit if the shelf were empty.
pub fn Space.is_large_enough(self, product: Product) -> Bool {
  product.unit.width <= @inside.width
    and product.unit.height <= @inside.height
    and product.unit.depth <= @inside.depth
}

pub fn Space.add_slot(
  edit self,
  sku: Str,
  product: Product,
  facings: Quantity?,
  counted: CountedUnits,
  expires: Date?,
) {
  if @slots.has(sku) { fail SlotMistake.listed_twice }
  if not @is_large_enough(product) { fail SlotMistake.too_large }

  layers = min(@inside.height / product.unit.height, product.max_stack)
  per_lane = (@inside.depth / product.unit.depth) * layers
  slot = Slot { product, per_lane, facings, counted, expires, units: counted }
  @used_width += slot.width()
  @slots[sku] = slot
}

// Whether the counts and the facings need more width than there is. Such a shelf takes nothing.
pub fn Space.is_overfull(self) -> Bool { @used_width > i128(@inside.width) }

// Returns how many more units would fit in one of the slots.
pub fn Space.room_in(self, slot: Slot) -> Units {
  claim every sku: Text, extra: Int {
    if @slots.get(sku) == slot and extra > 0 { (extra <= result) == @would_fit(sku, extra) }
  }

  if @is_overfull() { return 0 }

  free_lanes = (@inside.width - Int(@used_width)) / slot.product.unit.width
  lanes = slot.facings else (slot.lanes() + free_lanes)
  proof lanes_fit(slot, @inside.width - @used_width)
  max(lanes * slot.per_lane - slot.units, 0)  // A count may be more than its facings hold.
}

// Returns the width that all the slots would take if this one held that many units.
fn Space.width_with(self, slot: Slot, units: Units) -> i128 {
  @used_width - slot.width() + Slot { ..slot, units }.width()
}

// Adds units to the slot at this position, whether or not they fit. Fewer than 0 takes some away.
pub fn Space.add_units(edit self, position: Size, extra: Int) {
  slot = @slots.value_at(position)
  units: Units = slot.units + extra
  @used_width = @width_with(slot, units)
  @slots.value_at(position).units = units
}

// Replaces a slot's count, and its date if there's a new one. What cases added stays on top.
pub fn Space.set_count(edit self, position: Size, counted: CountedUnits, expires: Date?) {
  @add_units(position, counted - @slots.value_at(position).counted)
  edit slot = @slots.value_at(position)
  slot.counted = counted
  slot.expires = expires else slot.expires
}

// Leaves each slot with just its count.
pub fn Space.empty_to_counts(edit self) {
  claim @has_same_counts(old self) and every _, slot in @slots { slot.units == slot.counted }

  @used_width = 0
  for at in 0..@slots.size {
    invariant @used_width == @slots.values()[..at].sum(slot => width_taken(slot))

    edit slot = @slots.value_at(at)
    slot.units = slot.counted
    @used_width += slot.width()
  }
}

pub fn Space.add_if_room(edit self, promise: Promise) -> Bool {
  proved require @has_slot_for(promise)
  claim result == (old self).would_fit(promise.sku, promise.units)
  claim if result {
    @has_gained(old self, promise.sku, promise.units) and @would_fit(promise.sku, 0)
  } else {
    identical(self, old self)
  }

  claim if (old self).holds_additions() { @holds_additions() }

  // It makes no room for anything else.
  claim every sku: Text, extra: Quantity {
    if @would_fit(sku, extra) { (old self).would_fit(sku, extra) }
  }

  slot = @slots.value_at(promise.position)
  units: Units = slot.units + promise.units
  needed = @width_with(slot, units)
  if needed > i128(@inside.width) or not slot.is_within_facings(units) { return false }

  proof more_units_take_no_less_width(slot, promise.units)
  (@slots.value_at(promise.position).units, @used_width) = (units, needed)
  true
}

// ## The words that claims use

pub spec fn is_within(unit: Dimensions, inside: Dimensions) -> Bool {
  unit.width <= inside.width and unit.height <= inside.height and unit.depth <= inside.depth
}

spec fn is_full_lane(units: Int, product: Product, inside: Dimensions) -> Bool {
  units
    == (inside.depth / product.unit.depth)
      * min(inside.height / product.unit.height, product.max_stack)
}

// The width that a slot would take if it held this many units.
spec fn width_holding(slot: Slot, units: Int) -> Int {
  max(units.ceil_div(slot.per_lane), slot.facings else 0) * slot.product.unit.width
}

pub spec fn width_taken(slot: Slot) -> Int { width_holding(slot, slot.units) }

// Whether the product's slot could hold `extra` more units, within its facings and beside all else.
pub spec fn Space.would_fit(self, sku: Str, extra: Int) -> Bool {
  slot = @slots.get(sku) else return false
  others = @slots.values().sum(each => width_taken(each)) - width_taken(slot)
  others + width_holding(slot, slot.units + extra) <= @inside.width
    and (slot.facings is not some(facings) or slot.units + extra <= facings * slot.per_lane)
}

// Whether all that cases have added fits.
pub spec fn Space.holds_additions(self) -> Bool {
  every _, slot in @slots {
    slot.units == slot.counted
      or (@used_width <= @inside.width and slot.is_within_facings(slot.units))
  }
}

pub spec fn Space.has_slot_for(self, promise: Promise) -> Bool {
  @slots.position(promise.sku) == promise.position
}

// Whether these are the same slot apart from the units that cases have added, or both are missing.
pub spec fn are_alike(now: Slot?, was: Slot?) -> Bool {
  match (was, now) {
    (some(before), some(after)) => after == Slot { ..before, units: after.units }
    (none, none) => true
    else => false
  }
}

// Whether this has the size that `before` had, and each slot is where it was and alike. If a
// product is named, its slot may differ.
pub spec fn Space.is_alike_except(self, before: Space, sku: Str?) -> Bool {
  @inside == before.inside and every key: Text {
    @slots.position(key) == before.slots.position(key)
      and (key == sku or are_alike(@slots.get(key), before.slots.get(key)))
  }
}

pub spec fn Space.has_same_counts(self, before: Space) -> Bool { @is_alike_except(before, none) }

// Whether this is `before` with that many more units of the product, and nothing else changed.
pub spec fn Space.has_gained(self, before: Space, sku: Str, units: Int) -> Bool {
  @has_same_counts(before) and every key, was in before.slots {
    @slots.get(key) is some(now) and now.units == was.units + if key == sku { units } else { 0 }
  }
}

// ## Lemmas

// Counting a slot's room in lanes comes to the same as measuring its width.
proof fn lanes_fit(slot: Slot, free_width: Int) {
  require free_width >= 0

  spec lanes = max(slot.units.ceil_div(slot.per_lane), slot.facings else 0)
    + free_width / slot.product.unit.width
  claim every units: Int {
    if units > slot.units {
      (units <= lanes * slot.per_lane)
        == (width_holding(slot, units) <= width_taken(slot) + free_width)
    }
  }
}

proof fn more_units_take_no_less_width(slot: Slot, more: Int) {
  require more >= 0

  claim width_taken(slot) <= width_holding(slot, slot.units + more)
  claim every extra: Quantity {
    width_holding(slot, slot.units + extra) <= width_holding(slot, slot.units + more + extra)
  }
}

spec fn volume(box: Dimensions) -> Int { box.width * box.height * box.depth }

// Whatever the rule about lanes says, goods that fit by it take no more space than the shelf has.
pub proof fn goods_take_no_more_than_the_volume(space: Space, sku: Str) {
  require space.would_fit(sku, 0)

  claim space.slots.values().sum(slot => slot.units * volume(slot.product.unit))
    <= volume(space.inside)

  slots_within_volume(space.slots.values(), space.inside)
}

proof fn slots_within_volume(slots: [Slot], inside: Dimensions) {
  require every slot in slots { is_full_lane(slot.per_lane, slot.product, inside) }

  claim slots.sum(slot => slot.units * volume(slot.product.unit))
    <= slots.sum(slot => width_taken(slot)) * (inside.height * inside.depth)

  if slots.last() is some(last) {
    slots_within_volume(slots[..slots.size - 1], inside)
    slot_within_volume(last, inside)
  }
}

proof fn slot_within_volume(slot: Slot, inside: Dimensions) {
  require is_full_lane(slot.per_lane, slot.product, inside)

  claim slot.units * volume(slot.product.unit) <= width_taken(slot) * (inside.height * inside.depth)

  spec unit = slot.product.unit
  spec deep = inside.depth / unit.depth
  spec high = min(inside.height / unit.height, slot.product.max_stack)
  mul_monotonic(deep * unit.depth, inside.depth, high * unit.height)

  // A full lane is within the shelf's height and depth, and the slot has enough lanes.
  prove slot.per_lane * unit.height * unit.depth <= inside.height * inside.depth
  spec lanes = max(slot.units.ceil_div(slot.per_lane), slot.facings else 0)
  mul_monotonic(slot.units, lanes * slot.per_lane, volume(unit))
  mul_monotonic(
    slot.per_lane * unit.height * unit.depth,
    inside.height * inside.depth,
    lanes * unit.width,
  )
}
