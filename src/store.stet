// The store's products and places, and the rules that always hold of them. Each job has a part:
//
//   building     lists the products, the places and the rows of the counts
//   ledges       opens each named ledge to the products beneath it
//   placing      shares a case out among its places
//   warnings     finds the stock that expires after a case
//   corrections  takes a case back, or replaces a count
//   terms        defines the words that the claims use
part store/building, store/ledges, store/placing, store/warnings, store/corrections, store/terms

import time { Date }
import ./expiry { DatesOut }
import ./instruction { Batch, Instruction, Stop, units_to }
import ./product { Dimensions, Product, Quantity }
import ./request { CountRequest }
import ./scan { Scan }
import ./shelf { Arrival, Kind, Shelf, one_fits_only_if_all_do }
import ./space { CountedUnits, Units, is_within }

pub type Store {
  pub readonly products: Map<Text, Product> = Map(),
  pub readonly shelves: Map<Text, Shelf> = Map(),
  pub readonly ledges: Map<Text, Text> = Map(),  // The ledge above each shelf that names one.
  shelves_by_sku: Map<Text, List<Text>> = Map(),
  pub readonly dates_out: DatesOut = DatesOut(),
}
  // Each slot agrees with the list of products, and can be found from its SKU.
  claim every name, shelf in @shelves {
    every sku, slot in shelf.space.slots {
      @products.get(sku) == slot.product
        and @shelves_by_sku.get(sku) is some(names)
        and names.has(name)
    }
  }
  // A case is offered only to shelves that have a slot for it, and to each of them once.
  claim every sku, names in @shelves_by_sku {
    are_distinct(names) and every name in names { @has_slot(name, sku) }
  }
  // Only a home shelf or a display has a ledge above it, and that's a listed ledge.
  claim every name, ledge in @ledges {
    @shelves.has(name) and not @is_ledge(name) and @is_ledge(ledge)
  }

pub fn Store.new() -> Store {
  claim result.products.is_empty() and result.shelves.is_empty()
  claim result.dates_out.is_empty()

  Store {}
}

// Returns a home shelf, a display or a ledge that's known to be listed.
pub fn Store.shelf(self, name: Str) -> read Shelf {
  @shelves.get(name) else panic("only a listed place is looked up")
}
