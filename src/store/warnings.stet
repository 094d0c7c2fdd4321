// Finding the stock that's already out, and that expires after a case.
part of store

// Returns the product's longest-dated stock, if that expires after the date. Among equal dates,
// counted stock comes first.
fn Store.later_than(self, sku: Str, date: Date) -> Batch? {
  claim @calls_for(result, sku, date)

  var latest = @latest_counted(sku)
  if @dates_out.latest(sku) is some(sent) and outlasts(sent.expires, latest) { latest = sent }

  batch = try latest
  if batch.expires > date { batch } else { none }
}

// Returns the product's longest-dated counted stock. Among equal dates, that's the first row's.
fn Store.latest_counted(self, sku: Str) -> Batch? {
  claim if result is some(named) { @has_counted(sku, named) }
  claim every batch: Batch {
    if @has_counted(sku, batch) { result is some(named) and batch.expires <= named.expires }
  }

  names = try @shelves_by_sku.get(sku)
  var latest: Batch? = none
  for at, name in names {
    invariant if latest is some(named) { @has_counted(sku, named) }
    invariant every batch: Batch {
      if @has_counted(sku, batch) and names[..at].has(batch.shelf) {
        latest is some(named) and batch.expires <= named.expires
      }
    }

    shelf = @shelf(name)
    if not shelf.kind.is_sales_floor { continue }

    slot = shelf.space.slots.get(sku) else panic("a product has a slot in each of its places")
    if slot.counted > 0 and slot.expires is some(expires) and outlasts(expires, latest) {
      latest = Batch { kind: shelf.kind, shelf: name, expires }
    }
  }

  latest
}

fn outlasts(date: Date, stock: Batch?) -> Bool { stock is not some(batch) or date > batch.expires }
