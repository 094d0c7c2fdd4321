// Listing the products, the places and the rows of the counts.
part of store

// Something that the store was told, and that contradicts the rest.
pub data Mistake { message: Text }

pub fn Store.add_product(edit self, sku: Str, product: Product) {
  claim fails == (old @products).has(sku)
  claim if fails { identical(self, old self) } else { @products.get(sku) == product }
  claim every key: Text { key == sku or @products.get(key) == (old @products).get(key) }
  claim identical(self, Store { ..old self, products: @products })

  if @products.has(sku) { fail Mistake { message: "product {sku} is listed twice" } }
  @products[sku] = product
}

pub fn Store.add_shelf(edit self, name: Str, kind: Kind, inside: Dimensions) {
  claim fails == (old @shelves).has(name)
  claim if fails { identical(self, old self) }
  claim if succeeds {
    @shelves.get(name) is some(shelf)
      and shelf.kind == kind
      and shelf.space.inside == inside
      and shelf.space.slots.is_empty()
      and shelf.promises.is_empty()
  }

  claim @has_same_shelves_except(old self, name)
  claim identical(self, Store { ..old self, shelves: @shelves })

  if @shelves.has(name) { fail Mistake { message: "shelf {name} is listed twice" } }
  @shelves[name] = Shelf(kind, inside)
}

// Adds a row of the counts: how much of a product a place holds before the night's deliveries.
pub fn Store.add_row(
  edit self,
  name: Str,
  sku: Str,
  counted: CountedUnits,
  facings: Quantity? = none,
  expires: Date? = none,
) {
  // A row is accepted unless it contradicts the rest.
  claim succeeds
    == (@products.get(sku) is some(listed)
      and (old @shelves).get(name) is some(before)
      and not (old self).has_slot(name, sku)
      and is_within(listed.unit, before.space.inside))

  claim if fails { identical(self, old self) }

  // The product's slot begins with the count, the date and the facings that were given.
  claim if succeeds {
    @products.get(sku) is some(listed)
      and (old @shelves).get(name) is some(before)
      and @shelves.get(name) is some(after)
      and after.has_new_slot(before, sku, listed, facings, counted, expires)
  }

  claim @has_same_shelves_except(old self, name) and identical(@products, old @products)
  claim identical(@dates_out, old @dates_out) and identical(@ledges, old @ledges)

  product = @products.get(sku) else fail Mistake { message: "there's no product {sku}" }
  edit shelf = @shelves.get(name) else fail Mistake { message: "there's no shelf {name}" }
  shelf.add_slot(sku, product, facings, counted, expires) catch mistake {
    fail Mistake { message: "product {sku} {mistake.message} shelf {name}" }
  }

  @shelves_by_sku.get_or_insert(sku, []).push(name)
}
