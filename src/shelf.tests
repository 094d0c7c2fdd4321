import ./product { Storage }

const can = Product { unit: Dimensions { width: 75, height: 110, depth: 75 }, max_stack: 3 }
const carton = Product { unit: Dimensions { width: 100, height: 200, depth: 100 } }

// A lane holds 10 cans, 5 deep and 2 high, or 4 cartons.
fn shelf_of(kind: Kind) -> Shelf {
  Shelf(kind, Dimensions { width: 400, height: 250, depth: 400 })
}

test "only whole units fit, stacked as high as the shelf and the product allow" {
  var shelf = shelf_of(:home)
  shelf.add_slot("can", can, none, 0)
  shelf.add_slot("fragile", Product { ..can, max_stack: 1 }, none, 0)
  expect shelf.room_for("can") == 50 and shelf.room_for("fragile") == 25
  expect shelf.room_for("unlisted") == 0
}

test "products share the width, and a lane that's begun is taken" {
  var shelf = shelf_of(:promotion)
  shelf.add_slot("can", can, none, 0)
  shelf.add_slot("carton", carton, none, 0)
  shelf.put(0, "can", 11)
  expect shelf.room_for("carton") == 8
  shelf.put(1, "carton", 8)
  expect shelf.room_for("can") == 9 and shelf.room_for("carton") == 0
}

test "a case that's released frees its lanes, and no other case's" {
  var shelf = shelf_of(:home)
  shelf.add_slot("can", can, none, 3)
  shelf.add_slot("carton", carton, none, 0)
  shelf.put(0, "can", 20)
  shelf.put(1, "can", 7)
  for _ in 0..2 { shelf.release(0) }

  expect shelf.room_for("can") == 40 and shelf.room_for("carton") == 12
}

test "facings limit a product, and are kept for it while they're empty" {
  var shelf = shelf_of(:home)
  shelf.add_slot("can", can, 2, 0)
  shelf.add_slot("carton", carton, none, 0)
  expect shelf.room_for("can") == 20 and shelf.room_for("carton") == 8
}

test "a count above its facings takes width from the others" {
  var shelf = shelf_of(:home)
  shelf.add_slot("can", can, 2, 21)
  shelf.add_slot("carton", carton, none, 0)
  expect shelf.room_for("can") == 0 and shelf.room_for("carton") == 4
}

test "an overfull shelf takes nothing" {
  var shelf = shelf_of(:home)
  shelf.add_slot("can", can, 1, 0)
  shelf.add_slot("carton", carton, none, 13)
  expect shelf.space.is_overfull() and shelf.room_for("can") == 0
}

test "only a ledge refuses chilled and frozen goods" {
  kind = each(Kind.all)
  storage = each(Storage.all)
  var shelf = shelf_of(kind)
  shelf.add_slot("carton", Product { ..carton, storage }, none, 0)
  expect shelf.room_for("carton") == if kind == :overhead and storage != :ambient { 0 } else { 16 }
}

test "a product has to fit, and has one slot" {
  var shelf = shelf_of(:home)
  exact = Dimensions { width: 400, height: 250, depth: 400 }
  unit = each(
    Dimensions { ..exact, width: 401 },
    Dimensions { ..exact, height: 251 },
    Dimensions { ..exact, depth: 401 },
  )
  expect shelf.add_slot("box", Product { unit }, none, 0) fails :too_large
  shelf.add_slot("box", Product { unit: exact }, none, 0)
  expect shelf.room_for("box") == 1
  expect shelf.add_slot("box", can, none, 0) fails :listed_twice
}

test "the largest shelf can be counted in the smallest units" {
  var shelf = Shelf(:home, Dimensions { width: 1_000_000, height: 1_000_000, depth: 1_000_000 })
  grain = Product { unit: Dimensions { width: 1, height: 1, depth: 1 }, max_stack: 1_000_000_000 }
  shelf.add_slot("grain", grain, none, 1_000_000_000)
  shelf.put(0, "grain", 1_000_000_000)
  expect shelf.room_for("grain") == 999_999_998_000_000_000
}
