import ./product { Storage }

const cube = Dimensions { width: 100, height: 100, depth: 100 }

// A store with one product, P. Each shelf has a name, a kind, a capacity and a count.
fn store_of(shelves: [(Str, Kind, Int, Int)], storage: Storage = :ambient) -> Store {
  var store = Store()
  store.add_product("P", Product { unit: cube, storage })
  for (name, kind, capacity, units) in shelves {
    store.add_shelf(name, kind, Dimensions { ..cube, width: capacity * 100 })
    store.add_count(Count { shelf: name, sku: "P", units })
  }

  store
}

fn Store.told(edit self, line: Str) -> Text { @place(Scan.parse(line)).text() }

test "cases fill the shelf, then the display, then the ledge, then the back room" {
  var store = store_of([("L", :overhead, 12, 0), ("D", :promotion, 12, 0), ("S", :home, 12, 0)])
  expect store.told("1 P 12") == "12 to shelf S"
  expect store.told("2 P 12") == "12 to display D"
  expect store.told("3 P 12") == "12 to ledge L"
  expect store.told("4 P 12") == "12 to back room"
}

test "shelves of one kind are filled in the order of their counts" {
  var store = store_of([("Z", :home, 5, 0), ("A", :home, 5, 0), ("D", :promotion, 5, 0)])
  expect store.told("1 P 16") == "5 to shelf Z, 5 to shelf A, 5 to display D, 1 to back room"
}

test "a case is split for a quarter of it, and not for less" {
  var store = store_of([("S", :home, 50, 44)])
  expect store.told("1 P 25") == "25 to back room"
  expect store.told("2 P 24") == "6 to shelf S, 18 to back room"
}

test "a small shelf that's half empty is worth a split" {
  var store = store_of([("S", :home, 5, 3), ("D", :promotion, 4, 2)])
  expect store.told("1 P 100") == "2 to display D, 98 to back room"
}

test "the ledge takes all that's left, or nothing" {
  var store = store_of([("S", :home, 12, 0), ("L", :overhead, 20, 0)])
  expect store.told("1 P 24") == "12 to shelf S, 12 to ledge L"
  expect store.told("2 P 9") == "9 to back room"
  expect store.told("3 P 8") == "8 to ledge L"
}

test "cold goods pass an empty ledge for the cold part of the back room" {
  (storage, room) = each((Storage.chilled, "chiller"), (Storage.frozen, "freezer"))
  var store = store_of([("S", :home, 4, 0), ("L", :overhead, 20, 0)], storage)
  expect store.told("1 P 6") == "4 to shelf S, 2 to back room {room}"
}

test "a product with no shelf goes to the back room, with a warning if it's unknown" {
  var store = store_of([])
  expect store.told("1 P 6") == "6 to back room"
  expect store.told("2 Q 6")
    == "6 to back room | WARNING: unknown product, check whether it has to be kept cold"
}
