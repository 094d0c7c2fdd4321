// One night's cases, so that each claims its space only once.
import ./instruction { Instruction, units_to }
import ./scan { Scan }
import ./store { Store }

pub data Case { scan: Scan, instruction: Instruction }

pub type Night { pub readonly store: Store, pub readonly cases: Map<Text, Case> = Map() }
  // Each case's instruction accounts for all of its units.
  claim every _, case in @cases {
    case.instruction.stops.sum(stop => stop.units) + case.instruction.back_room_units
      == case.scan.units
  }
  // A case that has been answered is never forgotten or given another instruction.
  claim every method {
    every code, case in old @cases { @cases.get(code) == case }
  }

pub data Answer { case: Case, is_repeat: Bool }

// A case's code was scanned before with other contents.
pub data Conflict { first: Scan }

pub fn Night.new(take store: Store) -> Night { Night { store } }

pub fn Night.answer(edit self, scan: Scan) -> Answer {
  // Only a scan that contradicts an earlier one is refused.
  claim fails == ((old @cases).get(scan.case) is some(first) and first.scan != scan)

  // The answer is the one that's on record for this scan.
  claim if succeeds {
    result.case.scan == scan and @cases.get(scan.case) == result.case
  }

  claim if succeeds { result.is_repeat == (old @cases).has(scan.case) }

  // A new case's space stays claimed for the cases that follow.
  claim if succeeds and not result.is_repeat {
    every name, shelf in (old @store).shelves {
      @store.shelves.get(name) is some(after)
        and after.has_gained(shelf, scan.sku, units_to(result.case.instruction.stops, name))
    }
  }

  // A case that was scanned before claims no more space.
  claim if (old @cases).has(scan.case) { identical(self, old self) }

  if @cases.get(scan.case) is some(first) {
    if first.scan != scan { fail Conflict { first: first.scan } }
    return Answer { case: first, is_repeat: true }
  }

  case = Case { scan, instruction: @store.place(scan) }
  @cases[scan.case] = case
  Answer { case, is_repeat: false }
}

pub fn Case.text(self) -> Text { "{@scan.text()} -> {@instruction.text()}" }

// A repeat is marked, so that nobody takes it for a second case.
pub fn Answer.text(self) -> Text {
  if @is_repeat { "{@case.text()} | already scanned" } else { @case.text() }
}
