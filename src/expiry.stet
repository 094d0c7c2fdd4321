// The expiry dates of the stock that's on the sales floor.
import time { Date }
import ./instruction { Batch }

// Nothing leaves a shelf during the night, so each product's latest date is enough. Proofs also
// keep `all`, which has every batch that's out, with its SKU.
pub type DatesOut {
  latest: Map<Text, Batch> = Map(),
  all: ProofOnly<List<(Text, Batch)>> = proof_only([]),
}
  claim every sku, batch in @latest { @all.has((sku, batch)) }
  claim every (sku, batch) in @all {
    @latest.get(sku) is some(known) and known.expires >= batch.expires
  }

pub fn DatesOut.new() -> DatesOut {
  claim every sku: Text, batch: Batch { not result.has(sku, batch) }

  DatesOut {}
}

pub spec fn DatesOut.has(self, sku: Str, batch: Batch) -> Bool {
  any (key, each) in @all { key == sku and each == batch }
}

// Whether this is the right warning for a case with this date. There's one exactly when some stock
// that's out expires later, and it names the stock that expires last.
pub spec fn DatesOut.calls_for(self, warning: Batch?, sku: Str, date: Date) -> Bool {
  named = warning else return every batch: Batch {
    if @has(sku, batch) { batch.expires <= date }
  }

  @has(sku, named) and named.expires > date and every batch: Batch {
    if @has(sku, batch) { batch.expires <= named.expires }
  }
}

// Returns the product's longest-dated stock, if that expires after the date.
pub fn DatesOut.later_than(self, sku: Str, date: Date) -> Batch? {
  claim @calls_for(result, sku, date)

  batch = try @latest.get(sku)
  if batch.expires > date { batch } else { none }
}

// Stock on a ledge isn't out, so it's ignored.
pub fn DatesOut.add(edit self, sku: Str, take batch: Batch) {
  claim every key: Text, each: Batch {
    @has(key, each)
      == ((old self).has(key, each) or (key == sku and each == batch and batch.kind != :overhead))
  }

  if not batch.kind.is_sales_floor { return }
  @all = proof_only(@all + [(sku, batch)])
  if @latest.get(sku) is some(known) and known.expires >= batch.expires { return }
  @latest[sku] = batch
}
