// One night's standing cases, so that each claims its space only once.
import ./case {
  Case, adds_up, all_is_safe, are_oldest_first, has_real_stops, has_same_places, is_expected,
  is_rightly_warned, is_safe, place_again, stops_are_out, unmoved_stand, warning_stands,
  withdraw_all,
}
import ./instruction { units_to }
import ./request { CountRequest, Request }
import ./scan { Scan }
import ./shelf { Arrival, Shelf }
import ./space { CountedUnits, Slot, are_alike }
import ./store { Store }

pub type Night {
  pub readonly store: Store,
  pub readonly cases: Map<Text, Case> = Map(),
  pub readonly corrections: Size = 0,
  codes: List<Text> = [],                  // Each case's code, by its arrival.
  pub readonly opening: ProofOnly<Store>,  // The store as it was before the first case.
  pub readonly history: ProofOnly<List<Change>> = proof_only([]),
}
  claim every code, case in @cases { case.scan.case == code and @codes.get(case.arrival) == code }
  // Each case's instruction accounts for all of its units.
  claim every _, case in @cases { adds_up(case) }
  // Every instruction is still safe to follow, whatever came after it.
  claim every _, case in @cases { is_safe(case, @store) }
  claim @store.has_room_for_all()
  claim identical(@store.products, @opening.products)
  claim every name, _ in @store.shelves { @opening.shelves.has(name) }
  // Each place is as it began, apart from what it's promised and the rows that were counted again.
  claim every name, before in @opening.shelves {
    @store.shelves.get(name) is some(shelf)
      and shelf.kind == before.kind
      and shelf.space.inside == before.space.inside
      and every sku: Text {
        are_alike(shelf.space.slots.get(sku), before.space.slots.get(sku))
          or (before.space.slots.get(sku) is some(was)
            and shelf.space.slots.get(sku) is some(now)
            and are_alike(now, Slot { ..was, counted: now.counted, expires: now.expires })
            and any change in @history { change.reply.counts(name, sku, now.counted) })
      }
  }
  // Each place expects what the cases send it, and nothing else.
  claim every _, case in @cases { is_expected(case, @store) }
  claim every arrival: Arrival {
    if @store.knows(arrival) {
      any _, case in @cases { case.arrival == arrival }
    }
  }
  // A case is never forgotten or given another instruction, unless a correction says so.
  claim every method { @follows(old self) }

// Whether this is the same night as `before`, and still has each of its cases that no correction
// has shown since.
pub spec fn Night.follows(self, before: Night) -> Bool {
  identical(@opening, before.opening)
    and @corrections >= before.corrections
    and (every change in before.history { @history.has(change) })
    and every code, case in before.cases {
      @cases.get(code) == case or @has_corrected(code, before)
    }
}

pub spec fn Night.has_corrected(self, code: Str, since: Night) -> Bool {
  any change in @history {
    since.corrections < change.corrections <= @corrections and change.reply.corrects(code)
  }
}

// A scan's case, and whether it stood already.
pub data ScanReply { case: Case, is_repeat: Bool }

// A count, the one that it replaced, and the cases that it moved, oldest first.
pub data CountReply { count: CountRequest, was: CountedUnits, moved: List<Case> }

// What's shown for one line.
pub type Reply = scanned(ScanReply) | cancelled(Case) | counted(CountReply)

spec fn Reply.counts(self, shelf: Str, sku: Str, units: Int) -> Bool {
  self is :counted(counted)
    and counted.count.shelf == shelf
    and counted.count.sku == sku
    and counted.count.units == units
}

spec fn Reply.corrects(self, code: Str) -> Bool {
  match self {
    :scanned(_) => false
    :cancelled(case) => case.scan.case == code
    :counted(counted) => any case in counted.moved { case.scan.case == code }
  }
}

// A reply that changed the night, and how many corrections it had had by the end of that.
pub data Change { reply: Reply, corrections: Size }

// A standing case's code was scanned with other contents.
pub data Conflict { first: Scan }

// No case with this code stands.
pub data NoCase { code: Text }

pub fn Night.new(take store: Store) -> Night {
  proved require store.has_no_cases()
  claim identical(result.opening, store) and result.cases.is_empty()

  Night { opening: proof_only(store), store }
}

fn Night.scan(edit self, scan: Scan) -> ScanReply {
  // Only a scan that contradicts an earlier one is refused.
  claim fails == ((old @cases).get(scan.case) is some(first) and first.scan != scan)

  // The case is the one that's on record for this scan.
  claim if succeeds {
    result.case.scan == scan and @cases.get(scan.case) == result.case
  }

  claim if succeeds { result.is_repeat == (old @cases).has(scan.case) }

  claim if succeeds { is_safe(result.case, @store) }
  claim if succeeds and not result.is_repeat { is_rightly_warned(result.case, @store) }

  // Nobody unknowingly puts a case in front of one that went out earlier tonight and lasts longer.
  claim if succeeds and not result.is_repeat and scan.expires is some(date) {
    every _, earlier in old @cases {
      if earlier.scan.sku == scan.sku and earlier.scan.expires is some(later) and later > date {
        result.case.instruction.outlasted_by is not none
          or every stop in earlier.instruction.stops { stop.kind == :overhead }
      }
    }
  }

  // The back room gets nothing if any shelf could take the whole case.
  claim if succeeds and not result.is_repeat {
    every _, shelf in (old @store).shelves {
      if shelf.could_take(scan.sku, scan.units) { result.case.instruction.back_room_units == 0 }
    }
  }

  // Nor does it get anything if a ledge could take all that's left.
  claim if succeeds and not result.is_repeat {
    not (old @store).has_ledge_for(scan.sku, result.case.instruction.back_room_units)
  }

  // A new case's space stays claimed for the cases that follow.
  claim if succeeds and not result.is_repeat {
    every name, shelf in (old @store).shelves {
      @store.shelves.get(name) is some(after)
        and after.has_gained(shelf, scan.sku, units_to(result.case.instruction.stops, name))
    }
  }

  // It's the newest case, and nothing changes for any other.
  claim if succeeds and not result.is_repeat {
    (every _, earlier in old @cases { earlier.arrival < result.case.arrival })
      and not (old @store).knows(result.case.arrival)
      and @store.is_same_except(old @store, result.case.arrival)
  }

  claim every code: Text {
    code == scan.case or @cases.get(code) == (old @cases).get(code)
  }

  // A case that was scanned before claims no more space.
  claim if (old @cases).has(scan.case) { identical(self, old self) }

  if @cases.get(scan.case) is some(first) {
    if first.scan != scan { fail Conflict { first: first.scan } }
    return ScanReply { case: first, is_repeat: true }
  }

  proof stops_are_out(@store)
  arrival = @codes.size
  case = Case { scan, arrival, instruction: @store.place(scan, arrival) }
  proof unmoved_stand(@store, old @store)
  proof all_is_safe(@store)
  proof warning_stands(case, @store, old @store)
  @codes.push(scan.case)
  @cases[scan.case] = case
  prove every other: Arrival {
    if other != arrival and @store.knows(other) { (old @store).knows(other) }
  }

  prove every code, earlier in old @cases { @cases.get(code) == earlier }
  prove @cases.get(scan.case) == case

  // Without this step, the proof that every case is safe takes a long search.
  prove every _, each in @cases { has_real_stops(each, @store) and is_expected(each, @store) }
  scanned = ScanReply { case, is_repeat: false }
  @history = proof_only(@history + [Change { reply: :scanned(scanned), corrections: @corrections }])
  scanned
}

// Returns the case as it stood.
fn Night.cancel(edit self, code: Str) -> Case {
  claim fails == not (old @cases).has(code)
  claim if fails { identical(self, old self) }

  // That case no longer stands, and no other moves.
  claim if succeeds { (old @cases).get(code) == result and not @cases.has(code) }
  claim every other: Text {
    other == code or @cases.get(other) == (old @cases).get(other)
  }

  // Its space is free and its date is no longer out, and the store is otherwise as it was.
  claim if succeeds {
    not @store.knows(result.arrival) and @store.is_same_except(old @store, result.arrival)
  }

  case = @cases.swap_remove(code) else fail NoCase { code }
  @store.withdraw(case.scan, case.arrival, case.instruction.stops)
  proof unmoved_stand(@store, old @store)
  proof all_is_safe(@store)
  @corrections += 1
  @history = proof_only(@history + [Change { reply: :cancelled(case), corrections: @corrections }])
  case
}

// Cancelling a case that's just been scanned leaves every case, count, promise and date as it was.
// This is here for its claim, which needs two calls.
pub fn Night.scan_and_cancel(edit self, scan: Scan) {
  proved require not @cases.has(scan.case)
  claim succeeds
  claim every code: Text { @cases.get(code) == (old @cases).get(code) }
  claim @store.has_same_counts(old @store)
  claim every arrival: Arrival { @store.keeps_the_same(old @store, arrival) }

  _ = @scan(scan)
  _ = @cancel(scan.case)
}

fn Night.count(edit self, count: CountRequest) -> CountReply {
  claim succeeds == (old @store).has_slot(count.shelf, count.sku)
  claim if fails { identical(self, old self) }

  // The row has its new count, and no other row changes.
  claim if succeeds {
    result.count == count and every name, before in (old @store).shelves {
      @store.shelves.get(name) is some(after)
        and if name == count.shelf {
          after.has_new_count(before, count.sku, count.units, count.expires)
            and before.space.slots.get(count.sku)?.counted == result.was
        } else {
          after.has_same_counts(before)
        }
    }
  }

  // The same cases stand, and any that has changed is shown as it now is.
  claim every code, _ in @cases { (old @cases).has(code) }
  claim if succeeds {
    every code, before in old @cases {
      @cases.get(code) is some(after) and (after == before or result.moved.has(after))
    }
  }

  // A case that's moved keeps its contents and its age.
  claim if succeeds {
    every case in result.moved {
      @cases.get(case.scan.case) == case
        and (old @cases).get(case.scan.case) is some(before)
        and case.is_move_of(before)
    }
  }

  // A case is moved only if its units there wouldn't fit beside the counts and the unmoved cases.
  claim if succeeds {
    (old @store).shelves.get(count.shelf) is some(before) and any kept: Shelf {
      kept.has_new_count(before, count.sku, count.units, count.expires)
        and kept.has_dropped(before, result.moved.map(case => case.arrival))
    }
  }

  (was, displaced) = @store.recount(count)
  spec after_count = @store
  prove every arrival in displaced { (old @store).knows(arrival) }
  withdrawn = cases_of(displaced, @cases, @codes)
  prove every case in withdrawn { is_expected(case, old @store) }
  withdraw_all(edit @store, withdrawn)
  moved = place_again(edit @store, withdrawn)
  prove @store.has_same_counts(after_count)
  prove every arrival: Arrival {
    displaced.has(arrival) or @store.keeps_the_same(old @store, arrival)
  }

  prove moved.map(case => case.arrival) == displaced
  prove has_same_places(@store, old @store)
  proof unmoved_stand(@store, old @store)
  update(edit @cases, moved)
  prove every code, case in @cases {
    moved.has(case) or ((old @cases).get(code) == case and not displaced.has(case.arrival))
  }

  prove every _, case in @cases { is_expected(case, @store) }
  prove every _, case in @cases { has_real_stops(case, @store) }

  proof all_is_safe(@store)
  prove every arrival: Arrival {
    if @store.knows(arrival) { (old @store).knows(arrival) }
  } by {
    cases displaced.has(arrival)
  }

  prove every code, before in old @cases {
    @cases.get(code) is some(after) and after.arrival == before.arrival
  }

  counted = CountReply { count, was, moved }
  prove every code, case in old @cases {
    @cases.get(code) == case or Reply.counted(counted).corrects(code)
  }

  @corrections += 1
  spec change = Change { reply: :counted(counted), corrections: @corrections }
  @history = proof_only(@history + [change])
  prove @history.has(change)
    and every code, case in old @cases { @cases.get(code) == case or change.reply.corrects(code) }
  counted
}

fn cases_of(arrivals: [Arrival], cases: Map<Text, Case>, codes: [Text]) -> List<Case> {
  proved require every code, case in cases {
    case.scan.case == code and codes.get(case.arrival) == code
  }

  proved require every arrival in arrivals {
    any _, case in cases { case.arrival == arrival }
  }

  claim result.size == arrivals.size
  claim every at, case in result {
    case.arrival == arrivals[at] and cases.get(case.scan.case) == case
  }

  var found = List<Case>()
  for arrival in arrivals {
    found.push(cases.get(codes[arrival]) else panic("only a standing case is promised space"))
  }

  found
}

fn update(edit cases: Map<Text, Case>, moved: [Case]) {
  proved require every case in moved { cases.get(case.scan.case)?.arrival == case.arrival }
  proved require are_oldest_first(moved)
  claim every case in moved { cases.get(case.scan.case) == case }
  claim every code: Text {
    cases.get(code) == (old cases).get(code) or any case in moved { case.scan.case == code }
  }

  for case in moved { cases[case.scan.case] = case }
}

pub fn Night.reply(edit self, request: Request) -> Reply {
  // It's the reply of the method for that kind of request, and only they refuse one.
  claim if fails {
    Night.scan failed _ or Night.cancel failed _ or Night.count failed _
  }

  claim if succeeds {
    match result {
      :scanned(scanned) => last Night.scan returned given and given == scanned
      :cancelled(case) => last Night.cancel returned given and given == case
      :counted(counted) => last Night.count returned given and given == counted
    }
  }

  claim if fails { identical(self, old self) }
  claim if succeeds { result.request() == request and @bears_out(result) }

  // Any reply but a repeat is a change, and no other is made.
  claim if succeeds and not result.is_repeat() {
    @history == old @history + [Change { reply: result, corrections: @corrections }]
  } else {
    identical(self, old self)
  }

  match request {
    :scan(scan) => :scanned(@scan(scan))
    :cancel(code) => :cancelled(@cancel(code))
    :count(count) => :counted(@count(count))
  }
}

// Whether a reply is true of the night as it now stands.
pub spec fn Night.bears_out(self, reply: Reply) -> Bool {
  match reply {
    :scanned(scanned) => @cases.get(scanned.case.scan.case) == scanned.case
      and is_safe(scanned.case, @store)
      and (scanned.is_repeat or is_rightly_warned(scanned.case, @store))
    :cancelled(case) => not @cases.has(case.scan.case)
    :counted(counted) => every case in counted.moved {
      @cases.get(case.scan.case) == case and is_safe(case, @store)
    }
  }
}

pub fn Reply.request(self) -> Request {
  match self {
    :scanned(scanned) => :scan(scanned.case.scan)
    :cancelled(case) => :cancel(case.scan.case)
    :counted(counted) => :count(counted.count)
  }
}

pub fn Reply.is_repeat(self) -> Bool { self is :scanned(scanned) and scanned.is_repeat }

fn CountReply.text(self) -> Text {
  var text = "{@count.text()} -> was {@was}"
  for case in @moved { text.add("\n{case.text()}") }
  text
}

// A repeat is marked, so that nobody takes it for a second case.
fn ScanReply.text(self) -> Text {
  if @is_repeat { "{@case.text()} | already scanned" } else { @case.text() }
}

pub fn Reply.text(self) -> Text {
  match self {
    :scanned(scanned) => scanned.text()
    :cancelled(case) => "{case.scan.text()} -> cancelled | was {case.instruction.destinations()}"
    :counted(counted) => counted.text()
  }
}
