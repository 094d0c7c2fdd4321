// The expiry dates of the stock that's on the sales floor.
import time { Date }
import ./instruction { Batch }

// Nothing leaves a shelf during the night, so each product's latest date is enough.
pub type DatesOut { latest: Map<Text, Batch> = Map() }

pub fn DatesOut.new() -> DatesOut { DatesOut {} }

// Returns the product's longest-dated stock, if that expires after the date.
pub fn DatesOut.later_than(self, sku: Str, date: Date) -> Batch? {
  batch = try @latest.get(sku)
  if batch.expires > date { batch } else { none }
}

// Stock on a ledge isn't out, so it's ignored.
pub fn DatesOut.add(edit self, sku: Str, take batch: Batch) {
  if not batch.kind.is_sales_floor { return }
  if @latest.get(sku) is some(known) and known.expires >= batch.expires { return }
  @latest[sku] = batch
}
