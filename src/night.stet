// One night's standing cases, so that each claims its space only once.
import ./instruction { Batch, Instruction, units_to }
import ./request { Recount, Request }
import ./scan { Scan }
import ./shelf { Arrival, Counted, Slot }
import ./store { Store, puts_out }

pub data Case {
  scan: Scan,
  arrival: Arrival,
  instruction: Instruction,
  was: Instruction? = none,  // What it was told before its latest move.
}

pub type Night {
  pub readonly store: Store,
  pub readonly cases: Map<Text, Case> = Map(),
  pub readonly corrections: Size = 0,
  codes: List<Text> = [],                  // Each case's code, by its arrival.
  pub readonly opening: ProofOnly<Store>,  // The store as it was before the first case.
  pub readonly history: ProofOnly<List<Change>> = proof_only([]),
}
  claim every code, case in @cases { case.scan.case == code and @codes.get(case.arrival) == code }
  // Each case's instruction accounts for all of its units.
  claim every _, case in @cases {
    case.instruction.stops.sum(stop => stop.units) + case.instruction.back_room_units
      == case.scan.units
  }
  // Every instruction is still safe to follow, whatever came after it.
  claim every _, case in @cases { is_safe(case, @store) }
  claim identical(@store.products, @opening.products)
  claim every name, _ in @store.shelves { @opening.shelves.has(name) }
  // Each place is as it began, apart from what it's promised and the rows that were counted again.
  claim every name, before in @opening.shelves {
    @store.shelves.get(name) is some(shelf)
      and shelf.kind == before.kind
      and shelf.inside == before.inside
      and every sku: Text {
        match (before.slots.get(sku), shelf.slots.get(sku)) {
          (some(was), some(now)) => now == Slot { ..was, units: now.units }
            or (now == Slot { ..was, counted: now.counted, expires: now.expires, units: now.units }
              and any change in @history { change.reply.counts(name, sku, now.counted) })
          (none, none) => true
          else => false
        }
      }
  }
  // Each place expects what the cases send it, and nothing else.
  claim every _, case in @cases { is_expected(case, @store) }
  claim every arrival: Arrival {
    if @store.knows(arrival) {
      any _, case in @cases { case.arrival == arrival }
    }
  }
  // A case is never forgotten or given another instruction, unless a correction says so.
  claim every method { @follows(old self) }

// Whether this is the same night as `before`, and still has each of its cases that no correction
// has shown since.
pub spec fn Night.follows(self, before: Night) -> Bool {
  identical(@opening, before.opening)
    and @corrections >= before.corrections
    and (every change in before.history { @history.has(change) })
    and every code, case in before.cases {
      @cases.get(code) == case or @has_corrected(code, before)
    }
}

pub spec fn Night.has_corrected(self, code: Str, since: Night) -> Bool {
  any change in @history {
    since.corrections < change.corrections <= @corrections and change.reply.corrects(code)
  }
}

// Whether each stop is a real place of the kind that's shown, where the product and all else fits,
// and isn't overhead if the product is chilled or frozen.
pub spec fn is_safe(case: Case, store: Store) -> Bool {
  every stop in case.instruction.stops {
    store.shelves.get(stop.shelf) is some(shelf)
      and shelf.kind == stop.kind
      and shelf.would_fit(case.scan.sku, 0)
      and store.products.get(case.scan.sku) is some(product)
      and (product.storage == :ambient or shelf.kind != :overhead)
  }
}

// Whether the store keeps just the space and the date that the case's instruction calls for.
spec fn is_expected(case: Case, store: Store) -> Bool {
  stops = case.instruction.stops
  (every name, shelf in store.shelves {
    if any stop in stops { stop.shelf == name } {
      shelf.expects(case.arrival, case.scan.sku, units_to(stops, name))
    } else {
      not shelf.promises.has(case.arrival)
    }
  })
    and every sku: Text, batch: Batch {
      store.dates_out.has(sku, case.arrival, batch) == puts_out(case.scan, stops, sku, batch)
    }
}

// Whether the case has a warning exactly if it expires before stock that's out.
pub spec fn is_rightly_warned(case: Case, store: Store) -> Bool {
  date = case.scan.expires else return case.instruction.outlasted_by is none
  store.calls_for(case.instruction.outlasted_by, case.scan.sku, date)
}

pub data Answer { case: Case, is_repeat: Bool }

// A count, the one that it replaced, and the cases that it moved, oldest first.
pub data Recounted { count: Recount, was: Counted, moved: List<Case> }

// What's shown for one line.
pub type Reply = scanned(Answer) | cancelled(Case) | counted(Recounted)

spec fn Reply.counts(self, shelf: Str, sku: Str, units: Int) -> Bool {
  self is :counted(report)
    and report.count.shelf == shelf
    and report.count.sku == sku
    and report.count.units == units
}

spec fn Reply.corrects(self, code: Str) -> Bool {
  match self {
    :scanned(_) => false
    :cancelled(case) => case.scan.case == code
    :counted(report) => any case in report.moved { case.scan.case == code }
  }
}

// A reply that changed the night, and how many corrections it had had by the end of that.
pub data Change { reply: Reply, corrections: Size }

// A standing case's code was scanned with other contents.
pub data Conflict { first: Scan }

// No case with this code stands.
pub data NoCase { code: Text }

pub fn Night.new(take store: Store) -> Night {
  proved require every arrival: Arrival { not store.knows(arrival) }
  claim identical(result.opening, store) and result.cases.is_empty()

  Night { opening: proof_only(store), store }
}

fn Night.answer(edit self, scan: Scan) -> Answer {
  // Only a scan that contradicts an earlier one is refused.
  claim fails == ((old @cases).get(scan.case) is some(first) and first.scan != scan)

  // The answer is the one that's on record for this scan.
  claim if succeeds {
    result.case.scan == scan and @cases.get(scan.case) == result.case
  }

  claim if succeeds { result.is_repeat == (old @cases).has(scan.case) }

  claim if succeeds { is_safe(result.case, @store) }
  claim if succeeds and not result.is_repeat { is_rightly_warned(result.case, @store) }

  // Nobody unknowingly puts a case in front of one that went out earlier tonight and lasts longer.
  claim if succeeds and not result.is_repeat and scan.expires is some(date) {
    every _, earlier in old @cases {
      if earlier.scan.sku == scan.sku and earlier.scan.expires is some(later) and later > date {
        result.case.instruction.outlasted_by is not none
          or every stop in earlier.instruction.stops { stop.kind == :overhead }
      }
    }
  }

  // The back room gets nothing if any shelf could take the whole case.
  claim if succeeds and not result.is_repeat {
    every _, shelf in (old @store).shelves {
      if shelf.could_take(scan.sku, scan.units) { result.case.instruction.back_room_units == 0 }
    }
  }

  // A new case's space stays claimed for the cases that follow.
  claim if succeeds and not result.is_repeat {
    every name, shelf in (old @store).shelves {
      @store.shelves.get(name) is some(after)
        and after.has_gained(shelf, scan.sku, units_to(result.case.instruction.stops, name))
    }
  }

  // A case that was scanned before claims no more space.
  claim if (old @cases).has(scan.case) { identical(self, old self) }

  if @cases.get(scan.case) is some(first) {
    if first.scan != scan { fail Conflict { first: first.scan } }
    return Answer { case: first, is_repeat: true }
  }

  arrival = @codes.size
  case = Case { scan, arrival, instruction: @store.place(scan, arrival) }
  @codes.push(scan.case)
  @cases[scan.case] = case
  answer = Answer { case, is_repeat: false }
  @history = proof_only(@history + [Change { reply: :scanned(answer), corrections: @corrections }])
  answer
}

// Returns the case as it stood.
fn Night.cancel(edit self, code: Str) -> Case {
  claim fails == not (old @cases).has(code)
  claim if fails { identical(self, old self) }

  // That case no longer stands, and no other moves.
  claim if succeeds { (old @cases).get(code) == result and not @cases.has(code) }
  claim every other: Text {
    other == code or @cases.get(other) == (old @cases).get(other)
  }

  // Its space is free and its date is no longer out, and the store is otherwise as it was.
  claim if succeeds {
    not @store.knows(result.arrival) and @store.is_same_except(old @store, result.arrival)
  }

  case = @cases.swap_remove(code) else fail NoCase { code }
  @store.withdraw(case.scan, case.arrival, case.instruction.stops)
  @corrections += 1
  @history = proof_only(@history + [Change { reply: :cancelled(case), corrections: @corrections }])
  case
}

fn Night.recount(edit self, count: Recount) -> Recounted {
  claim succeeds
    == ((old @store).shelves.get(count.shelf) is some(listed) and listed.slots.has(count.sku))
  claim if fails { identical(self, old self) }

  // The row has its new count, and no other row changes.
  claim if succeeds {
    result.count == count and every name, before in (old @store).shelves {
      @store.shelves.get(name) is some(after)
        and if name == count.shelf {
          after.has_new_count(before, count.sku, count.units, count.expires)
            and before.slots.get(count.sku)?.counted == result.was
        } else {
          after.has_same_counts(before)
        }
    }
  }

  // The same cases stand, and any that has changed is shown as it now is.
  claim every code, _ in @cases { (old @cases).has(code) }
  claim if succeeds {
    every code, before in old @cases {
      @cases.get(code) is some(after) and (after == before or result.moved.has(after))
    }
  }

  // A case that's moved keeps its contents and its age.
  claim if succeeds {
    every case in result.moved {
      @cases.get(case.scan.case) == case
        and (old @cases).get(case.scan.case) is some(before)
        and case == Case { ..before, instruction: case.instruction, was: before.instruction }
    }
  }

  (was, displaced) = @store.recount(count)
  for arrival in displaced {
    case = @cases.get(@codes[arrival]) else panic("only a standing case is promised space")
    @store.withdraw(case.scan, arrival, case.instruction.stops)
  }

  var moved = List<Case>()
  for arrival in displaced {
    edit case = @cases.get(@codes[arrival]) else panic("only a standing case is promised space")
    instruction = @store.place(case.scan, arrival)
    case.was = replace(edit case.instruction, instruction)
    moved.push(case)
  }

  report = Recounted { count, was, moved }
  @corrections += 1
  @history = proof_only(@history + [Change { reply: :counted(report), corrections: @corrections }])
  report
}

pub fn Night.reply(edit self, request: Request) -> Reply {
  claim if fails { identical(self, old self) }
  claim if succeeds { result.request() == request and @bears_out(result) }

  // Any reply but a repeat is a change, and no other is made.
  claim if succeeds and not result.is_repeat() {
    @history == old @history + [Change { reply: result, corrections: @corrections }]
  } else {
    identical(self, old self)
  }

  match request {
    :scan(scan) => :scanned(@answer(scan))
    :cancel(code) => :cancelled(@cancel(code))
    :count(count) => :counted(@recount(count))
  }
}

// Whether a reply is true of the night as it now stands.
pub spec fn Night.bears_out(self, reply: Reply) -> Bool {
  match reply {
    :scanned(answer) => @cases.get(answer.case.scan.case) == answer.case
      and is_safe(answer.case, @store)
      and (answer.is_repeat or is_rightly_warned(answer.case, @store))
    :cancelled(case) => not @cases.has(case.scan.case)
    :counted(report) => every case in report.moved {
      @cases.get(case.scan.case) == case and is_safe(case, @store)
    }
  }
}

pub fn Reply.request(self) -> Request {
  match self {
    :scanned(answer) => :scan(answer.case.scan)
    :cancelled(case) => :cancel(case.scan.case)
    :counted(report) => :count(report.count)
  }
}

pub fn Reply.is_repeat(self) -> Bool { self is :scanned(answer) and answer.is_repeat }

fn Case.text(self) -> Text {
  var text = "{@scan.text()} -> {@instruction.text()}"
  if @was is some(earlier) { text.add(" | was {earlier.destinations()}") }
  text
}

fn Recounted.text(self) -> Text {
  var text = "{@count.text()} -> was {@was}"
  for case in @moved { text.add("\n{case.text()}") }
  text
}

// A repeat is marked, so that nobody takes it for a second case.
fn Answer.text(self) -> Text {
  if @is_repeat { "{@case.text()} | already scanned" } else { @case.text() }
}

pub fn Reply.text(self) -> Text {
  match self {
    :scanned(answer) => answer.text()
    :cancelled(case) => "{case.scan.text()} -> cancelled | was {case.instruction.destinations()}"
    :counted(report) => report.text()
  }
}
