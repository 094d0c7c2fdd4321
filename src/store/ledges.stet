// Naming the ledge above a shelf, and opening it to the products beneath.
part of store

// Names the ledge above a home shelf or a display.
pub fn Store.name_ledge(edit self, name: Str, ledge: Str) {
  claim succeeds == (@is_ledge(ledge) and not @is_ledge(name))
  claim if fails { identical(self, old self) } else { @ledges.get(name) == ledge }
  claim every key: Text { key == name or @ledges.get(key) == (old @ledges).get(key) }
  claim identical(self, Store { ..old self, ledges: @ledges })

  if @shelf(name).kind == :overhead {
    fail Mistake { message: "shelf {name} is a ledge, so it can't have a ledge of its own" }
  }

  if @shelves.get(ledge)?.kind != Kind.overhead {
    fail Mistake { message: "shelf {name} has {ledge} above it, which isn't a listed ledge" }
  }

  @ledges[name] = ledge
}

// Gives each product an empty slot on the ledges that are named above it. This comes after the last
// count, so that a product's own rows are used instead, and are tried first.
pub fn Store.open_ledges(edit self) {
  claim @has_open_ledges() and @has_only_opened_ledges(old self)

  if @ledges.is_empty() { return }

  skus = @shelves_by_sku.keys()
  for at, sku in skus {
    invariant @has_only_opened_ledges(old self)
    invariant every ledge: Text, done: Text {
      if (old self).offers_ledge(ledge, done) { @has_slot(ledge, done) or skus[at..].has(done) }
    }

    // The slots that were opened so far are on ledges, so they offer no more. Without this step,
    // the proof takes a long search.
    prove every ledge: Text, key: Text {
      if @offers_ledge(ledge, key) { (old self).offers_ledge(ledge, key) }
    }

    @open_ledges_for(sku)
  }
}

fn Store.open_ledges_for(edit self, sku: Str) {
  claim @has_only_opened_ledges(old self)
  claim every ledge: Text {
    if (old self).offers_ledge(ledge, sku) { @has_slot(ledge, sku) }
  }

  route = @route(sku)
  for at, name in route {
    invariant @has_only_opened_ledges(old self)
    invariant every below, ledge in @ledges {
      if route[..at].has(below) and (old self).offers_ledge(ledge, sku) { @has_slot(ledge, sku) }
    }

    ledge = @ledges.get(name) else continue
    product = @products.get(sku) else panic("a product with a slot is listed")
    above = @shelf(ledge)
    if above.space.slots.has(sku) or not above.space.is_large_enough(product) { continue }

    @add_row(ledge, sku, 0) catch _ { panic("nothing contradicts it") }
  }
}
