// The words that claims use about a store. Only proofs use them, and none calls the code that it
// judges.
part of store

// ## Places and slots

spec fn Store.is_ledge(self, name: Str) -> Bool { @shelves.get(name)?.kind == Kind.overhead }

pub spec fn Store.has_slot(self, name: Str, sku: Str) -> Bool {
  @shelves.get(name) is some(shelf) and shelf.space.slots.has(sku)
}

spec fn are_distinct(names: [Text]) -> Bool {
  every later in 0..names.size {
    every earlier in 0..later { names[earlier] != names[later] }
  }
}

// ## Named ledges

// Whether this ledge is named above one of the product's shelves, and is large enough for it.
pub spec fn Store.offers_ledge(self, ledge: Str, sku: Str) -> Bool {
  @products.get(sku) is some(product)
    and @shelves.get(ledge) is some(above)
    and is_within(product.unit, above.space.inside)
    and any name, named in @ledges { named == ledge and @has_slot(name, sku) }
}

// Whether each product has a slot on every ledge that's offered to it.
pub spec fn Store.has_open_ledges(self) -> Bool {
  every ledge: Text, sku: Text {
    if @offers_ledge(ledge, sku) { @has_slot(ledge, sku) }
  }
}

// Whether this is `before`, apart from new slots on the ledges that it offers. Each of those has no
// units, no facings and no date.
spec fn Store.has_only_opened_ledges(self, before: Store) -> Bool {
  identical(self, Store { ..before, shelves: @shelves, shelves_by_sku: @shelves_by_sku })
    and (every name, _ in @shelves { before.shelves.has(name) })
    and every name, was in before.shelves {
      @shelves.get(name) is some(shelf)
        and shelf.kind == was.kind
        and shelf.space.inside == was.space.inside
        and identical(shelf.promises, was.promises)
        and every sku: Text {
          shelf.space.slots.get(sku) == was.space.slots.get(sku)
            or (not before.has_slot(name, sku)
              and before.offers_ledge(name, sku)
              and shelf.space.slots.get(sku) is some(slot)
              and slot.counted == 0
              and slot.facings is none
              and slot.expires is none)
        }
    }
}

// ## Space for cases

// Whether any shelf or date is kept for the case.
pub spec fn Store.knows(self, arrival: Arrival) -> Bool {
  (any _, shelf in @shelves { shelf.promises.has(arrival) })
    or any sku: Text, batch: Batch { @dates_out.has(sku, arrival, batch) }
}

pub spec fn Store.has_no_cases(self) -> Bool {
  @dates_out.is_empty() and every _, shelf in @shelves { shelf.promises.is_empty() }
}

// Whether all that each place has been promised fits there.
pub spec fn Store.has_room_for_all(self) -> Bool {
  every _, shelf in @shelves {
    every arrival: Arrival {
      if shelf.promises.get(arrival) is some(promise) { shelf.space.would_fit(promise.sku, 0) }
    }
  }
}

// Whether any ledge could take this many units of the product, all together.
pub spec fn Store.has_ledge_for(self, sku: Str, units: Int) -> Bool {
  units > 0 and any name, shelf in @shelves { @is_ledge(name) and shelf.could_take(sku, units) }
}

// Whether this is `before` once a case has claimed space for this many units, which may be none.
spec fn has_taken(shelf: Shelf, before: Shelf, arrival: Arrival, sku: Str, units: Int) -> Bool {
  if units == 0 { return identical(shelf, before) }

  shelf.has_gained(before, sku, units)
    and shelf.space.would_fit(sku, 0)
    and shelf.expects(arrival, sku, units)
    and shelf.has_same_promises_except(before, arrival)
}

// ## Dates that are out

// Whether a row of the counts has this batch of the product on the sales floor.
pub spec fn Store.has_counted(self, sku: Str, batch: Batch) -> Bool {
  @shelves.get(batch.shelf) is some(shelf)
    and shelf.kind == batch.kind
    and not @is_ledge(batch.shelf)
    and shelf.space.slots.get(sku) is some(slot)
    and slot.counted > 0
    and slot.expires == batch.expires
}

pub spec fn Store.has_out(self, sku: Str, batch: Batch) -> Bool {
  @has_counted(sku, batch) or any arrival: Arrival { @dates_out.has(sku, arrival, batch) }
}

// Whether this is the batch that a case with these stops puts on the sales floor. It's known by the
// first stop there.
pub spec fn puts_out(scan: Scan, stops: [Stop], sku: Str, batch: Batch) -> Bool {
  sku == scan.sku
    and scan.expires == batch.expires
    and stops.first_where(each => each.kind != :overhead) is some(stop)
    and stop.shelf == batch.shelf
    and stop.kind == batch.kind
}

// Whether this is the right warning for a case with this date. There's one exactly when some stock
// that's out expires later, and it names the stock that expires last.
pub spec fn Store.calls_for(self, warning: Batch?, sku: Str, date: Date) -> Bool {
  named = warning else return every batch: Batch {
    if @has_out(sku, batch) { batch.expires <= date }
  }

  @has_out(sku, named) and named.expires > date and every batch: Batch {
    if @has_out(sku, batch) { batch.expires <= named.expires }
  }
}

// ## What a change leaves alone

// Whether every shelf but the named one is as it was, and no other has come or gone.
spec fn Store.has_same_shelves_except(self, before: Store, name: Str) -> Bool {
  every key: Text {
    key == name or identical(@shelves.get(key), before.shelves.get(key))
  }
}

// Whether this has the products, the places and the counts that `before` had.
pub spec fn Store.has_same_counts(self, before: Store) -> Bool {
  identical(@products, before.products)
    and (every name, _ in @shelves { before.shelves.has(name) })
    and every name, was in before.shelves {
      @shelves.get(name) is some(shelf) and shelf.has_same_counts(was)
    }
}

// Whether this keeps the same space and the same date for a case as `before` did.
pub spec fn Store.keeps_the_same(self, before: Store, arrival: Arrival) -> Bool {
  (every name: Text {
    @shelves.get(name)?.promises.get(arrival) == before.shelves.get(name)?.promises.get(arrival)
  })
    and every sku: Text, batch: Batch {
      @dates_out.has(sku, arrival, batch) == before.dates_out.has(sku, arrival, batch)
    }
}

// Whether this is `before`, apart from the space and the date that are kept for one case.
pub spec fn Store.is_same_except(self, before: Store, arrival: Arrival) -> Bool {
  @has_same_counts(before)
    and every other: Arrival { other == arrival or @keeps_the_same(before, other) }
}
