import unicode
import ./model { Delivery, Model, Step, Tally, World }
import ./product { Dimensions, Product }
import ./store { NoRow }
import ./store_files { StoreFiles }

// The store has one shelf, S, with room for 10 units of P.
fn quiet_night() -> Night {
  unit = Dimensions { width: 100, height: 100, depth: 100 }
  var store = Store()
  store.add_product("P", Product { unit })
  store.add_shelf("S", :home, Dimensions { ..unit, width: 1000 })
  store.add_row("S", "P", 0)
  Night(store)
}

fn Night.told(edit self, line: Str) -> Text { @reply(Request.parse(line)).text() }

test "a second scan repeats the instruction, and leaves the space for the next case" {
  var night = quiet_night()
  expect night.told("C1 P 5") == "C1 P 5 -> 5 to shelf S"
  expect night.told("C1  P 05") == "C1 P 5 -> 5 to shelf S | already scanned"
  expect night.told("C2 P 5") == "C2 P 5 -> 5 to shelf S"
  expect night.told("C3 P 5") == "C3 P 5 -> 5 to back room"
  expect night.told("C1 P 5") == "C1 P 5 -> 5 to shelf S | already scanned"
}

test "no character that can't be seen makes a repeat claim more space" {
  line = "C1 P 5"
  var night = quiet_night()
  _ = night.told(line)
  for number in 0..=0x10ffff {
    char = Char.of(u32(number)) else continue
    if not char.is_space() and not unicode.is_default_ignorable(char) { continue }
    for at in 0..=line.size {
      scan = Scan.parse("{line[..at]}{char}{line[at..]}") catch _ { continue }
      expect night.scan(scan).is_repeat
    }
  }
}

test "a repeat has the first scan's warning, and no new one" {
  var night = quiet_night()
  first = night.told("C1 P 1 2027-02-01")
  second = night.told("C2 P 1 2027-01-20")
  _ = night.told("C3 P 1 2027-03-01")
  expect night.told("C1 P 1 2027-02-01") == "{first} | already scanned"
  expect night.told("C2 P 1 2027-01-20") == "{second} | already scanned"
}

test "a code that comes again with other contents is refused, and claims nothing" {
  var night = quiet_night()
  _ = night.told("C1 P 5")
  expect night.told(each("C1 P 4", "C1 Q 5", "C1 P 5 2027-01-01")) fails Conflict { .. }
  expect night.told("C2 P 5") == "C2 P 5 -> 5 to shelf S"
}

test "a cancelled case frees its space and its code, and no other case moves" {
  var night = quiet_night()
  _ = night.told("C1 P 8 2027-02-01")
  second = night.told("C2 P 4 2027-01-01")
  expect night.told("cancel C1") == "C1 P 8 2027-02-01 -> cancelled | was 8 to shelf S"
  expect night.told("cancel C1") fails NoCase { code: "C1" }
  expect night.told("C2 P 4 2027-01-01") == "{second} | already scanned"
  expect night.told("C1 P 7 2027-01-15") == "C1 P 7 2027-01-15 -> 7 to shelf S"
  expect night.told("cancel C2")
    == "C2 P 4 2027-01-01 -> cancelled | was 2 to shelf S, 2 to back room"
}

test "a count keeps each case that still fits, oldest first, and then places the others" {
  var night = quiet_night()
  for line in ["C1 P 3", "C2 P 4", "C3 P 2", "C4 P 1"] { _ = night.told(line) }

  moved = "C2 P 4 -> 4 to back room | was 4 to shelf S"
  expect night.told("count S P 4") == "count S P 4 -> was 0\n{moved}"
  expect night.told("count S P 0") == "count S P 0 -> was 4"
  expect night.told("C2 P 4") == "{moved} | already scanned"
  expect night.told("C5 P 5") == "C5 P 5 -> 4 to shelf S, 1 to back room"
}

test "a case that's moved keeps its age, and one that's scanned afresh doesn't" {
  var night = quiet_night()
  for line in ["C1 P 1", "C2 P 8", "C3 P 1"] { _ = night.told(line) }

  _ = night.cancel("C1")
  _ = night.told("C1 P 1")
  expect night.told("count S P 3")
    .ends_with("\nC2 P 8 -> 5 to shelf S, 3 to back room | was 8 to shelf S")
  expect night.told("count S P 4")
    == "count S P 4 -> was 3\nC1 P 1 -> 1 to back room | was 1 to shelf S"
}

test "a count of a row that isn't there is refused" {
  (shelf, sku) = each(("S", "Q"), ("T", "P"))
  var night = quiet_night()
  expect night.count(CountRequest { shelf, sku, units: 1 }) fails NoRow { .. }
}

// A night, and the slow model of the same store.
type Comparison { night: Night, model: Model }

fn Comparison.new(world: World) -> Comparison {
  model = Model(world)
  (products, shelves, counts) = model.files()
  Comparison { night: Night(StoreFiles { products, shelves, counts }.parse()), model }
}

// Takes a step in both. The night has to show what the model does, or refuse it if the model does.
fn Comparison.expect_same(edit self, step: Step) {
  if @model.reply(step) is some(lines) {
    expect @night.told(step.line()) == lines
    return
  }

  match step {
    :deliver(_) => expect @night.told(step.line()) fails Conflict { .. }
    :cancel(_) => expect @night.told(step.line()) fails NoCase { .. }
    :tally(_) => expect @night.told(step.line()) fails NoRow { .. }
  }
}

fn expect_same_as_model(world: World, steps: [Step]) {
  var comparison = Comparison(world)
  for step in steps { comparison.expect_same(step) }
}

// Tries the world as it was drawn, with crowded shelves, and with named ledges.
fn each_layout(world: World) -> World { each(world, world.crowded(), world.under_ledges()) }

// Gives a delivery a code of its own, so that it needs space.
fn new_case(delivery: Delivery, at: Int) -> Step { :deliver(Delivery { ..delivery, case: at }) }

test "a night whose cases are all scanned twice matches the model" (
  world: World,
  deliveries: [Delivery; 24],
) {
  steps = deliveries[..].map(delivery => Step.deliver(delivery))
  expect_same_as_model(world, steps + steps)
}

test "a night where four products compete for each shelf matches the model" (
  world: World,
  deliveries: [Delivery; 24],
) {
  steps = List.filled_by(deliveries.size, at => new_case(deliveries[at], at))
  expect_same_as_model(world.crowded(), steps + steps)
}

test "a night with cancelled cases matches the model" (
  world: World,
  pairs: [(Delivery, Bool); 32],
) {
  steps = pairs[..].map(((delivery, is_cancel)) => {
    if is_cancel { Step.cancel(delivery.case) } else { Step.deliver(delivery) }
  })

  expect_same_as_model(each_layout(world), steps.map(step => step.among(8)))
}

test "a night with counts matches the model" (world: World, pairs: [(Delivery, Tally); 24]) {
  var steps = List<Step>()
  for at, (delivery, tally) in pairs { steps.extend([new_case(delivery, at), :tally(tally)]) }

  expect_same_as_model(each_layout(world), steps)
}

test "a night with both corrections matches the model" (
  world: World,
  pairs: [(Delivery, Step); 32],
) {
  steps = pairs.flat_map(((delivery, other)) => [Step.deliver(delivery).among(24), other.among(24)])

  // The second time, many scans are repeats of cases that have been moved.
  expect_same_as_model(each_layout(world), steps + steps)
}

test "a case that's cancelled at once changes no later answer" (
  world: World,
  pairs: [(Delivery, Delivery); 16],
) {
  var comparison = Comparison(each_layout(world))
  for at, (wrong, right) in pairs {
    // The model never hears of the wrong one.
    _ = comparison.night.told(new_case(wrong, at).line())
    _ = comparison.night.cancel("C{at}")
    comparison.expect_same(new_case(right, at))
  }
}
