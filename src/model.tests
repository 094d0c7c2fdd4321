// A slow model of a night, written from SPEC.md and NOTES.md. It sets units down one at a time and
// remembers every date, and it uses none of the program's code.

type Side = Int where 2 <= it <= 4
type Span = Int where 3 <= it <= 16
type Width = Int where 3 <= it <= 32
type Few = Int where 1 <= it <= 3
type Day = Int where 1 <= it <= 4
type OnShelf = Int where 0 <= it <= 6
type InCase = Int where 1 <= it <= 12
type Found = Int where 0 <= it <= 24
type Index = Int where 0 <= it <= 3
type Number = Int where 0 <= it <= 999
type Sku = Int where 0 <= it <= 4  // Product 4 isn't listed.

table Climate | room: Str {
  ambient     | "back room"
  chilled     | "back room chiller"
  frozen      | "back room freezer"
}

table Fixture | word: Str {
  home        | "shelf"
  promotion   | "display"
  overhead    | "ledge"
}

data Item { width: Side, height: Side, depth: Side, stack: Few, climate: Climate }
data Row { units: OnShelf, facings: Few?, day: Day? }

data Place {
  fixture: Fixture,
  width: Width,
  height: Span,
  depth: Span,
  ledge: Index?,
  rows: [Row?; 4],
}

pub data World { items: [Item; 4], places: [Place; 4] }
pub data Delivery { case: Number, sku: Sku, units: InCase, day: Day? }
pub data Tally { place: Index, sku: Sku, units: Found, day: Day? }
pub type Step = deliver(Delivery) | cancel(Number) | tally(Tally)

// Counted units have no case.
data Unit { place: Int, sku: Int, day: Day?, case: Number? = none }
data Standing { delivery: Delivery, destinations: Text, line: Text }

// The cases are in order of age.
pub type Model { world: World, units: List<Unit>, cases: List<Standing> = [] }

fn date(day: Day?) -> Text {
  if day is some(number) { "2027-01-0{number}" } else { "" }
}

pub fn Delivery.line(self) -> Text { "C{@case} P{@sku} {@units} {date(@day)}".trim() }

pub fn Tally.line(self) -> Text { "count S{@place} P{@sku} {@units} {date(@day)}".trim() }

pub fn Step.line(self) -> Text {
  match self {
    :deliver(delivery) => delivery.line()
    :cancel(case) => "cancel C{case}"
    :tally(tally) => tally.line()
  }
}

// Returns the step with one of this many codes, so that steps often name the same case.
pub fn Step.among(self, codes: Int) -> Step {
  match self {
    :deliver(delivery) => :deliver(Delivery { ..delivery, case: delivery.case % codes })
    :cancel(case) => :cancel(case % codes)
    :tally(_) => self
  }
}

// Returns the world with every product listed on every shelf. The shelves are low and shallow, so
// that lanes fill quickly, and wide enough that they all begin with free width to compete for.
pub fn World.crowded(self) -> World {
  var world = copy self
  for edit place in world.places {
    (place.width, place.height, place.depth) = (16 + place.width / 2, 4, 4 + place.depth / 4)
    for edit row in place.rows {
      row = Row { units: (row?.units else 0) % 2, facings: none, day: row?.day }
    }
  }

  world
}

// Returns the world with two small shelves or displays, and two ledges that they may name. The
// ledges have few rows, and are too small for some products. Most products may go overhead.
pub fn World.under_ledges(self) -> World {
  var world = copy self
  for edit item in world.items {
    if item.climate == :frozen { item.climate = :ambient }
  }

  for at in 0..4 {
    edit place = world.places[at]
    if at % 2 == 0 {
      (place.fixture, place.height, place.depth) =
        (:overhead, 3 + place.height % 4, 3 + place.depth % 4)
      for edit row in place.rows {
        if row?.units != 1 { row = none }
      }
    } else {
      if place.fixture == :overhead { place.fixture = :home }
      (place.width, place.height, place.depth) = (4 + place.width / 4, 4, 4)
      place.ledge = (place.ledge else at) / 2 * 2
    }
  }

  world
}

fn is_too_large(item: Item, place: Place) -> Bool {
  item.width > place.width or item.height > place.height or item.depth > place.depth
}

// Returns the world without the rows and the ledges that would stop the run.
fn World.without_mistakes(self) -> World {
  var world = copy self
  for edit place in world.places {
    if place.ledge is some(above)
        and (place.fixture == :overhead or @places[above].fixture != :overhead) {
      place.ledge = none
    }

    for sku, item in @items {
      if is_too_large(item, place) { place.rows[sku] = none }
    }
  }

  world
}

pub fn Model.new(drawn: World) -> Model {
  world = drawn.without_mistakes()
  var units = List<Unit>()
  for at, place in world.places {
    for sku, listed in place.rows {
      row = listed else continue
      for _ in 0..row.units { units.push(Unit { place: at, sku, day: row.day }) }
    }
  }

  Model { world, units }
}

// Returns the text of products.csv, shelves.csv and counts.csv.
pub fn Model.files(self) -> (Text, Text, Text) {
  var products = "sku,width_mm,height_mm,depth_mm,storage,max_stack\n"
  for sku, item in @world.items {
    products.add(
      "P{sku},{item.width},{item.height},{item.depth},{item.climate.name},{item.stack}\n"
    )
  }

  has_column = @world.places.any(place => place.ledge is not none)
  var shelves = "shelf,kind,width_mm,height_mm,depth_mm{if has_column { ",ledge" } else { "" }}\n"
  var counts = "shelf,sku,units,facings,expires\n"
  for at, place in @world.places {
    shelves.add("S{at},{place.fixture.name},{place.width},{place.height},{place.depth}")
    if has_column { shelves.add(place.ledge.map(above => ",S{above}") else ",") }
    shelves.add("\n")
    for sku, listed in place.rows {
      row = listed else continue
      facings = row.facings.map(lanes => "{lanes}") else ""
      counts.add("S{at},P{sku},{row.units},{facings},{date(row.day)}\n")
    }
  }

  (products, shelves, counts)
}

// Stacks upward, then backward, and then begins another lane.
fn lanes_needed(place: Place, item: Item, units: Int) -> Int {
  var lanes = 0, behind = 0, high = 0
  for _ in 0..units {
    if lanes > 0 and high < item.stack and (high + 1) * item.height <= place.height {
      high += 1
    } else if lanes > 0 and (behind + 1) * item.depth <= place.depth {
      (behind, high) = (behind + 1, 1)
    } else {
      (lanes, behind, high) = (lanes + 1, 1, 1)
    }
  }

  lanes
}

fn Model.count(self, at: Int, sku: Int) -> Int {
  @units.count(unit => unit.place == at and unit.sku == sku)
}

fn Model.fits(self, at: Int, sku: Int, extra: Int) -> Bool {
  place = @world.places[at]
  var width = 0
  for other, row in place.rows {
    item = @world.items[other]
    lanes = lanes_needed(place, item, @count(at, other) + if other == sku { extra } else { 0 })
    if other == sku and row?.facings is some(facings) and lanes > facings { return false }
    width += max(lanes, row?.facings else 0) * item.width
  }

  width <= place.width
}

// Whether the place's counts and facings alone need more than its width.
pub fn Model.is_overfull(self, at: Int) -> Bool {
  var counted = copy self
  counted.units.retain(unit => unit.case is none)
  not counted.fits(at, -1, 0)
}

// Counted units come first, by row, and then each case's by its age, in the order they went out.
fn Model.rank(self, unit: Unit) -> (Int, Int) {
  case = unit.case else return (0, unit.place)
  (1, @cases.find_where(each => each.delivery.case == case) else panic("its case stands"))
}

fn Model.warning(self, delivery: Delivery) -> Text {
  var latest = delivery.day else return "", warning = ""
  for unit in @units.sorted_by(each => @rank(each)) {
    fixture = @world.places[unit.place].fixture
    if unit.sku == delivery.sku
        and fixture != :overhead
        and unit.day is some(day)
        and day > latest {
      latest = day
      warning = " | WARNING: expires before stock on {fixture.word} S{unit.place} ({date(day)})"
    }
  }

  warning
}

// Returns the places that a product may use, in the order that they're tried.
fn Model.places_for(self, sku: Int) -> List<Int> {
  var with_rows = List<Int>()
  for fixture in [Fixture.home, Fixture.promotion, Fixture.overhead] {
    for at, place in @world.places {
      if place.fixture == fixture and place.rows[sku] is not none { with_rows.push(at) }
    }
  }

  var places = copy with_rows
  for at in with_rows {
    above = @world.places[at].ledge else continue
    if not is_too_large(@world.items[sku], @world.places[above]) { places.push_unique(above) }
  }

  places
}

// Returns the destinations and any warning.
fn Model.unpack(edit self, delivery: Delivery) -> (Text, Text) {
  sku = delivery.sku
  item = @world.items.get(sku)
    else return (
      "{delivery.units} to back room",
      " | WARNING: unknown product, check whether it has to be kept cold",
    )

  warning = @warning(delivery)
  var left: Int = delivery.units, parts = List<Text>()
  for at in @places_for(sku) {
    fixture = @world.places[at].fixture
    if fixture == :overhead and item.climate != :ambient { continue }

    var part = 0
    while part < left and @fits(at, sku, part + 1) { part += 1 }
    is_worthwhile = F64(part) >= F64(delivery.units) / 4.0 or part >= @count(at, sku)
    if part == 0 or (part < left and (fixture == :overhead or not is_worthwhile)) { continue }

    for _ in 0..part {
      @units.push(Unit { place: at, sku, day: delivery.day, case: delivery.case })
    }

    parts.push("{part} to {fixture.word} S{at}")
    left -= part
  }

  if left > 0 { parts.push("{left} to {item.climate.room}") }
  (parts.join(", "), warning)
}

// Returns the line that should be printed, or none if the scan should be refused.
pub fn Model.answer(edit self, delivery: Delivery) -> Text? {
  for earlier in @cases {
    if earlier.delivery == delivery { return "{earlier.line} | already scanned" }
    if earlier.delivery.case == delivery.case { return none }
  }

  (destinations, warning) = @unpack(delivery)
  line = "{delivery.line()} -> {destinations}{warning}"
  @cases.push(Standing { delivery, destinations, line })
  line
}

// Returns the line that should be printed, or none if the correction should be refused.
pub fn Model.cancel(edit self, case: Int) -> Text? {
  standing = @cases.remove(try @cases.find_where(each => each.delivery.case == case))
  @units.retain(unit => unit.case != case)
  "{standing.delivery.line()} -> cancelled | was {standing.destinations}"
}

// Returns the lines that should be printed, or none if the correction should be refused.
pub fn Model.recount(edit self, tally: Tally) -> Text? {
  at = tally.place
  if tally.sku >= 4 or not @places_for(tally.sku).has(at) { return none }

  // A named ledge may have no row to keep a date in, but no date up there is ever out.
  day = tally.day else @world.places[at].rows[tally.sku]?.day
  if edit @world.places[at].rows[tally.sku] is some(row) { row.day = day }
  was = @units.count(unit => unit.place == at and unit.sku == tally.sku and unit.case is none)
  @units.retain(unit => not (unit.place == at and unit.sku == tally.sku and unit.case is none))
  for _ in 0..tally.units { @units.push(Unit { place: at, sku: tally.sku, day }) }

  // Every case is taken away, and then each that still fits is put back where it was.
  before = copy @units
  @units.retain(unit => unit.case is none)
  var withdrawn = List<Int>()
  for age, standing in @cases {
    own = before.filter(unit => unit.case == standing.delivery.case)
    here = own.count(unit => unit.place == at)
    if here == 0 or @fits(at, standing.delivery.sku, here) {
      @units.append(own)
    } else {
      withdrawn.push(age)
    }
  }

  var lines = "{tally.line()} -> was {was}"
  for age in withdrawn {
    delivery = @cases[age].delivery
    (destinations, warning) = @unpack(delivery)
    line = "{delivery.line()} -> {destinations}{warning} | was {@cases[age].destinations}"
    @cases[age] = Standing { delivery, destinations, line }
    lines.add("\n{line}")
  }

  lines
}

pub fn Model.reply(edit self, step: Step) -> Text? {
  match step {
    :deliver(delivery) => @answer(delivery)
    :cancel(case) => @cancel(case)
    :tally(tally) => @recount(tally)
  }
}
