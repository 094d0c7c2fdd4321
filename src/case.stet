// A case that has been given an instruction, and how one is moved.
import ./instruction { Batch, Instruction, units_to }
import ./scan { Scan }
import ./shelf { Arrival }
import ./store { Store, puts_out }

pub data Case {
  scan: Scan,
  arrival: Arrival,
  instruction: Instruction,
  was: Instruction? = none,  // What it was told before its latest move.
}

pub fn Case.text(self) -> Text {
  var text = "{@scan.text()} -> {@instruction.text()}"
  if @was is some(earlier) { text.add(" | was {earlier.destinations()}") }
  text
}

pub spec fn adds_up(case: Case) -> Bool {
  case.instruction.stops.sum(stop => stop.units) + case.instruction.back_room_units
    == case.scan.units
}

// Whether each stop is a real place of the kind that's shown, and isn't overhead if the product is
// chilled or frozen.
pub spec fn has_real_stops(case: Case, store: Store) -> Bool {
  every stop in case.instruction.stops {
    store.shelves.get(stop.shelf) is some(shelf)
      and shelf.kind == stop.kind
      and store.products.get(case.scan.sku) is some(product)
      and (product.storage == :ambient or shelf.kind != :overhead)
  }
}

// Whether the stops are real, and the product and all else fits at each.
pub spec fn is_safe(case: Case, store: Store) -> Bool {
  has_real_stops(case, store) and every stop in case.instruction.stops {
    store.shelves.get(stop.shelf) is some(shelf) and shelf.space.would_fit(case.scan.sku, 0)
  }
}

// Whether the store keeps just the space and the date that the case's instruction calls for.
pub spec fn is_expected(case: Case, store: Store) -> Bool {
  stops = case.instruction.stops
  (every name, shelf in store.shelves {
    if any stop in stops { stop.shelf == name } {
      shelf.expects(case.arrival, case.scan.sku, units_to(stops, name))
    } else {
      not shelf.promises.has(case.arrival)
    }
  })
    and every sku: Text, batch: Batch {
      store.dates_out.has(sku, case.arrival, batch) == puts_out(case.scan, stops, sku, batch)
    }
}

// Whether the case has a warning exactly if it expires before stock that's out.
pub spec fn is_rightly_warned(case: Case, store: Store) -> Bool {
  date = case.scan.expires else return case.instruction.outlasted_by is none
  store.calls_for(case.instruction.outlasted_by, case.scan.sku, date)
}

// Whether the store keeps nothing for the case but space at its stops, and its own date.
spec fn is_confined(case: Case, store: Store) -> Bool {
  (every name, shelf in store.shelves {
    if shelf.promises.has(case.arrival) {
      any stop in case.instruction.stops { stop.shelf == name }
    }
  })
    and every sku: Text, batch: Batch {
      if store.dates_out.has(sku, case.arrival, batch) {
        sku == case.scan.sku and case.scan.expires == batch.expires
      }
    }
}

pub spec fn are_oldest_first(cases: [Case]) -> Bool {
  every later in 0..cases.size {
    every earlier in 0..later { cases[earlier].arrival < cases[later].arrival }
  }
}

// Whether this is `before`, apart from the space and the dates that are kept for these cases.
spec fn is_same_apart_from(store: Store, before: Store, cases: [Case]) -> Bool {
  store.has_same_counts(before) and every arrival: Arrival {
    store.keeps_the_same(before, arrival) or any case in cases { case.arrival == arrival }
  }
}

pub fn withdraw_all(edit store: Store, cases: [Case]) {
  proved require store.has_room_for_all() and are_oldest_first(cases)
  proved require every case in cases { is_confined(case, store) }
  claim store.has_room_for_all() and is_same_apart_from(store, old store, cases)
  claim every case in cases { not store.knows(case.arrival) }

  for at, case in cases {
    invariant store.has_room_for_all() and store.has_same_counts(old store)
    invariant every arrival: Arrival {
      store.keeps_the_same(old store, arrival)
        or any done in cases[..at] { done.arrival == arrival }
    }

    invariant every done in 0..at { not store.knows(cases[done].arrival) }

    prove store.keeps_the_same(old store, case.arrival)
    prove is_confined(case, store)
    store.withdraw(case.scan, case.arrival, case.instruction.stops)
    prove not store.knows(case.arrival)
  }
}

// Whether this is the same case with another instruction, which remembers the last.
pub spec fn Case.is_move_of(self, before: Case) -> Bool {
  self == Case { ..before, instruction: @instruction, was: before.instruction }
}

// Places cases that were withdrawn, in order, and returns them as they now are.
pub fn place_again(edit store: Store, cases: [Case]) -> List<Case> {
  proved require store.has_room_for_all() and are_oldest_first(cases)
  proved require every case in cases { not store.knows(case.arrival) }
  claim store.has_room_for_all() and is_same_apart_from(store, old store, cases)
  claim result.size == cases.size and every at, case in result { case.is_move_of(cases[at]) }
  claim every case in result {
    adds_up(case) and has_real_stops(case, store) and is_expected(case, store)
  }

  var moved = List<Case>()
  for at, case in cases {
    invariant store.has_room_for_all() and store.has_same_counts(old store)
    invariant every arrival: Arrival {
      store.keeps_the_same(old store, arrival)
        or any done in cases[..at] { done.arrival == arrival }
    }

    invariant moved.size == at and every done in 0..at { moved[done].is_move_of(cases[done]) }
    invariant every done in moved { adds_up(done) }
    invariant every done in moved { has_real_stops(done, store) }
    invariant every done in moved { is_expected(done, store) }

    prove store.keeps_the_same(old store, case.arrival)
    spec before = store
    moved.push(place_anew(edit store, case))
    proof unmoved_stand(store, before)
  }

  moved
}

fn place_anew(edit store: Store, case: Case) -> Case {
  proved require store.has_room_for_all() and not store.knows(case.arrival)
  claim result.is_move_of(case)
  claim adds_up(result) and has_real_stops(result, store) and is_expected(result, store)
  claim store.has_room_for_all() and store.is_same_except(old store, case.arrival)

  // It's warned about, and kept out of the back room, just as a new case would be.
  claim is_rightly_warned(result, old store)
  claim every _, shelf in (old store).shelves {
    if shelf.could_take(case.scan.sku, case.scan.units) { result.instruction.back_room_units == 0 }
  }

  claim not (old store).has_ledge_for(case.scan.sku, result.instruction.back_room_units)

  Case { ..case, instruction: store.place(case.scan, case.arrival), was: case.instruction }
}

pub spec fn has_same_places(store: Store, before: Store) -> Bool {
  identical(store.products, before.products) and every name: Text {
    store.shelves.get(name)?.kind == before.shelves.get(name)?.kind
  }
}

// What was true of a case stays true while the store keeps the same space and date for it.
pub proof fn unmoved_stand(store: Store, before: Store) {
  require has_same_places(store, before)

  claim every arrival: Arrival {
    if store.keeps_the_same(before, arrival) { store.knows(arrival) == before.knows(arrival) }
  }

  claim every case: Case {
    if has_real_stops(case, before) { has_real_stops(case, store) }
  }

  claim every case: Case {
    if store.keeps_the_same(before, case.arrival) and is_expected(case, before) {
      is_expected(case, store)
    }
  }
}

// A dated case that has a stop on the sales floor has put its date out.
pub proof fn stops_are_out(store: Store) {
  claim every case: Case {
    if is_expected(case, store) and case.scan.expires is some(expires) {
      (every stop in case.instruction.stops { stop.kind == :overhead }) or any batch: Batch {
        batch.expires == expires and store.has_out(case.scan.sku, batch)
      }
    }
  } by {
    if case.scan.expires is some(expires)
        and case.instruction.stops.first_where(each => each.kind != :overhead) is some(stop) {
      spec batch = Batch { kind: stop.kind, shelf: stop.shelf, expires }
      prove puts_out(case.scan, case.instruction.stops, case.scan.sku, batch)
      prove store.has_out(case.scan.sku, batch)
    }
  }
}

// A case's own date makes no difference to its warning.
pub proof fn warning_stands(case: Case, store: Store, before: Store) {
  require is_rightly_warned(case, before) and not before.knows(case.arrival)
  require is_expected(case, store) and store.is_same_except(before, case.arrival)

  claim is_rightly_warned(case, store)

  prove every batch: Batch {
    store.has_counted(case.scan.sku, batch) == before.has_counted(case.scan.sku, batch)
  }

  prove every batch: Batch {
    if store.has_out(case.scan.sku, batch) {
      before.has_out(case.scan.sku, batch) or case.scan.expires == batch.expires
    }
  }
}

pub proof fn all_is_safe(store: Store) {
  require store.has_room_for_all()

  claim every case: Case {
    if has_real_stops(case, store) and is_expected(case, store) { is_safe(case, store) }
  }
}
