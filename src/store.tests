import ./product { Storage }

const cube = Dimensions { width: 100, height: 100, depth: 100 }

// A store with one product, P. Each shelf has a name, a kind, a capacity and a count.
fn store_of(shelves: [(Str, Kind, Int, Int)], storage: Storage = :ambient) -> Store {
  var store = Store()
  store.add_product("P", Product { unit: cube, storage })
  for (name, kind, capacity, units) in shelves {
    store.add_shelf(name, kind, Dimensions { ..cube, width: capacity * 100 })
    store.add_row(name, "P", units)
  }

  store
}

// Each case's code is its number in the night.
fn Store.told(edit self, line: Str) -> Text {
  scan = Scan.parse(line)
  @place(scan, scan.case.to_int() else panic("a case's code is a number")).text()
}

test "cases fill the shelf, then the display, then the ledge, then the back room" {
  var store = store_of([("L", :overhead, 12, 0), ("D", :promotion, 12, 0), ("S", :home, 12, 0)])
  expect store.told("1 P 12") == "12 to shelf S"
  expect store.told("2 P 12") == "12 to display D"
  expect store.told("3 P 12") == "12 to ledge L"
  expect store.told("4 P 12") == "12 to back room"
}

test "shelves of one kind are filled in the order of their counts" {
  var store = store_of([("Z", :home, 5, 0), ("A", :home, 5, 0), ("D", :promotion, 5, 0)])
  expect store.told("1 P 16") == "5 to shelf Z, 5 to shelf A, 5 to display D, 1 to back room"
}

test "a case is split for a quarter of it, and not for less" {
  var store = store_of([("S", :home, 50, 44)])
  expect store.told("1 P 25") == "25 to back room"
  expect store.told("2 P 24") == "6 to shelf S, 18 to back room"
}

test "a small shelf that's half empty is worth a split" {
  var store = store_of([("S", :home, 5, 3), ("D", :promotion, 4, 2)])
  expect store.told("1 P 100") == "2 to display D, 98 to back room"
}

test "the ledge takes all that's left, or nothing" {
  var store = store_of([("S", :home, 12, 0), ("L", :overhead, 20, 0)])
  expect store.told("1 P 24") == "12 to shelf S, 12 to ledge L"
  expect store.told("2 P 9") == "9 to back room"
  expect store.told("3 P 8") == "8 to ledge L"
}

test "cold goods pass an empty ledge for the cold part of the back room" {
  (storage, room) = each((Storage.chilled, "chiller"), (Storage.frozen, "freezer"))
  var store = store_of([("S", :home, 4, 0), ("L", :overhead, 20, 0)], storage)
  expect store.told("1 P 6") == "4 to shelf S, 2 to back room {room}"
}

test "a product with no shelf goes to the back room, with a warning if it's unknown" {
  var store = store_of([])
  expect store.told("1 P 6") == "6 to back room"
  expect store.told("2 Q 6")
    == "6 to back room | WARNING: unknown product, check whether it has to be kept cold"
}

// A store whose only place for P has room for 20 units, with a count that expires on 10 March.
fn dated_store(kind: Kind, units: CountedUnits) -> Store {
  var store = store_of([])
  store.add_shelf("S", kind, Dimensions { ..cube, width: 2000 })
  store.add_row("S", "P", units, expires: Date.of(2027, 3, 10))
  store
}

test "a case that expires sooner than what's out is warned about, wherever it goes" {
  var store = dated_store(:home, 10)
  warning = "WARNING: expires before stock on shelf S (2027-03-10)"
  expect store.told("1 P 2 2027-03-09") == "2 to shelf S | {warning}"
  expect store.told("2 P 99 2026-12-31") == "99 to back room | {warning}"
  expect store.told("3 P 2 2027-03-10") == "2 to shelf S"
  expect store.told("4 P 2") == "2 to shelf S"
}

test "an earlier case is out once it's sent to the sales floor" {
  var store = dated_store(:promotion, 11)
  expect store.told("1 P 99 9999-12-31") == "99 to back room"
  expect store.told("2 P 2 2027-05-01") == "2 to display S"
  expect store.told("3 P 2 2027-04-01")
    == "2 to display S | WARNING: expires before stock on display S (2027-05-01)"
}

test "the date of an empty shelf, or of stock on a ledge, causes no warning" {
  var store = each(dated_store(:home, 0), dated_store(:overhead, 10))
  expect not store.told("1 P 2 2027-01-01").contains("WARNING")
}

test "a case that's withdrawn leaves its space, and the next latest date" {
  var store = dated_store(:home, 10)
  scan = Scan.parse("0 P 6 2027-06-01")
  stops = store.place(scan, 0).stops
  _ = store.told("1 P 2 2027-05-01")
  store.withdraw(scan, 0, stops)
  expect store.told("2 P 8 2027-04-01")
    == "8 to shelf S | WARNING: expires before stock on shelf S (2027-05-01)"
}
