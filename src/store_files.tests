import ./scan { Scan }

const files = StoreFiles {
  products: "sku,width_mm,height_mm,depth_mm,storage,max_stack\nP,100,50,200,ambient,\n",
  shelves: "shelf,kind,width_mm,height_mm,depth_mm\nS,home,500,200,600\n",
  counts: "shelf,sku,units,facings,expires\nS,P,2,4,2027-03-01\n",
}

fn problem(changed: StoreFiles) -> Text {
  _ = changed.parse() catch e { return "{e.file}: {e.reason}" }
  "none"
}

fn with_product(row: Str) -> Text {
  problem(StoreFiles { ..files, products: files.products + row })
}

fn with_shelf(row: Str) -> Text {
  problem(StoreFiles { ..files, shelves: files.shelves + row })
}

fn with_count(row: Str) -> Text { problem(StoreFiles { ..files, counts: files.counts + row }) }

test "sizes, facings, counts and dates are read" {
  var store = files.parse()
  expect store.place(Scan.parse("C1 P 12 2027-02-01"), 0).text()
    == "10 to shelf S, 2 to back room | WARNING: expires before stock on shelf S (2027-03-01)"
}

test "a spreadsheet's export is read, in any order and with other columns" {
  products = "\u{feff}name,max_stack,sku,storage,depth_mm,height_mm,width_mm\r\n\"Peas, 1 kg\", 3, P ,frozen,200,50,100\r\n\r\n"
  var store = StoreFiles { ..files, products }.parse()
  expect store.place(Scan.parse("C1 P 40"), 0).text() == "34 to shelf S, 6 to back room freezer"
}

test "rows that contradict each other are refused" {
  expect with_product("P,1,1,1,ambient,") == "products.csv: product P is listed twice, on line 3"
  expect with_shelf("S,home,1,1,1") == "shelves.csv: shelf S is listed twice, on line 3"
  expect with_count("S,P,0,,") == "counts.csv: product P is listed twice for shelf S, on line 3"
  expect with_count("T,P,0,,") == "counts.csv: there's no shelf T, on line 3"
  expect with_count("S,Q,0,,") == "counts.csv: there's no product Q, on line 3"
  expect problem(StoreFiles { ..files, shelves: files.shelves.replace("200", "49") })
    == "counts.csv: product P is too large for shelf S, on line 2"
}

test "a bad cell is refused, with its line and column" {
  expect with_product("Q,0,1,1,ambient,")
    == "products.csv: width_mm: must be 1 to 1000000, on line 3"
  expect with_product("Q,1,1,1,,")
    == "products.csv: storage: is empty, but must be one of the allowed values (ambient, chilled, frozen), on line 3"
  expect with_product("Q R,1,1,1,ambient,")
    == "products.csv: sku: must be one word, with no control or invisible characters, on line 3"
  expect with_shelf("T,attic,1,1,1")
    == "shelves.csv: kind: must be one of the allowed values (home, promotion, overhead), on line 3"
  expect with_count("S,P,-1,,") == "counts.csv: units: must be 0 to 1000000000, on line 3"
  expect with_count("S,P,1,,2027-02-30")
    == "counts.csv: expires: must be a date, such as 2026-01-02, on line 3"
  expect with_count("S,P,1")
    == "counts.csv: a row has a different number of cells than the header, on line 3"
}

test "a misspelled heading doesn't turn a limit off" {
  expect problem(StoreFiles { ..files, counts: files.counts.replace("facings", "facing") })
    == "counts.csv: facings: there's no column with this name (no field matches 'facing'), on line 2"
}

test "a file can't be empty" {
  expect problem(StoreFiles { ..files, counts: "" })
    == "counts.csv: the row of headings is missing, on line 1"
}

test "a missing heading is reported by the first row, or on line 1 if there's none" {
  headings = "\nshelf,sku,units,facing,expires\n"
  expect problem(StoreFiles { ..files, counts: headings })
    == "counts.csv: facings: there's no column with this name, on line 1"
  expect problem(StoreFiles { ..files, counts: "{headings}S,P,1" })
    == "counts.csv: a row has a different number of cells than the header, on line 3"
}

test "a failed export isn't taken for a store with no counts" {
  expect problem(StoreFiles { ..files, counts: "Export failed: timeout\n" })
    == "counts.csv: shelf: there's no column with this name, on line 1"
}

test "each file needs every one of its headings, whether or not it has rows" {
  texts = [files.products[..], files.shelves[..], files.counts[..]]
  headings = texts.map(text => text.lines()[0].replace(",", ", "))
  expect problem(StoreFiles { products: headings[0], shelves: headings[1], counts: headings[2] })
    == "none"

  for at, file in ["products.csv", "shelves.csv", "counts.csv"] {
    for heading in headings[at].split_text(", ") {
      for text in [headings[at][..], texts[at]] {
        var changed = copy headings
        changed[at] = text.replace(heading, "other")
        [products, shelves, counts] = changed else panic("there are three files")
        expect problem(StoreFiles { products, shelves, counts })
          .starts_with("{file}: {heading}: there's no column with this name")
      }
    }
  }
}

// The ledge L is listed between the shelf S and these rows.
fn with_ledges(rows: Str) -> Text {
  shelves =
    "shelf,ledge,kind,width_mm,height_mm,depth_mm\nS,L,home,500,200,600\nL,,overhead,1,1,1\n"
  problem(StoreFiles { ..files, shelves: shelves + rows })
}

test "several shelves may name a ledge that's listed before or after them, or name none" {
  expect with_ledges("T,L,home,1,1,1\nD, L ,promotion,1,1,1\nU,,home,1,1,1\nV, ,home,1,1,1")
    == "none"
}

test "a shelf whose ledge isn't a listed ledge is refused by name" {
  ledge = each("M", "l", "L 2", "L\u{200b}", "S", "D", "T")
  expect with_ledges("T,{ledge},{each("home", "promotion")},1,1,1\nD,,promotion,1,1,1")
    == "shelves.csv: shelf T has {ledge} above it, which isn't a listed ledge, on line 4"
}

test "a ledge with a ledge of its own is refused by name" {
  expect with_ledges("M,{each("L", "M", "S", "X")},overhead,1,1,1")
    == "shelves.csv: shelf M is a ledge, so it can't have a ledge of its own, on line 4"
}

test "a bad ledge is reported with its own line, and only if every row is sound" {
  expect with_ledges("\nT,X,home,1,1,1\nU,,home,1,1,1")
    == "shelves.csv: shelf T has X above it, which isn't a listed ledge, on line 5"
  expect with_ledges("T,X,home,1,1,1\nS,,home,1,1,1")
    == "shelves.csv: shelf S is listed twice, on line 5"
}

test "no column of any file is quietly turned off by a capital in its heading" {
  columns = [
    csv.column_names<ProductRow>(),
    csv.column_names<ShelfRow>(),
    csv.column_names<CountRow>(),
  ]
  headings = columns[..].map(names => names.join(","))
  for file, all in headings {
    for at, byte in all.bytes {
      var changed = copy headings
      changed[file] = all[..at] + all[at..at + 1].upper_ascii() + all[at + 1..]
      reason = problem(StoreFiles { products: changed[0], shelves: changed[1], counts: changed[2] })
      expect (reason != "none") == byte.is_letter()
    }
  }
}

test "`ledge` with any capitals is refused by its heading, whatever is around it" {
  capitals = each(1..32)
  letters = List.filled_by(5, at => ["ledge", "LEDGE"][(capitals >> at) % 2][at..at + 1])
  heading = "{each("", " ")}{letters.join("")}{each("", " \t")}"
  headings = "shelf,kind,width_mm,height_mm,depth_mm,{each("note", "ledge")},{heading}"
  shelves = "\n{headings}\n{each("", "S,home,500,200,600,,\n")}"
  expect problem(StoreFiles { ..files, shelves })
    == "shelves.csv: the heading \"{heading}\" has to be written as \"ledge\", on line 2"
}

test "a column that's only like `ledge`, or is in another file, is still ignored" {
  heading = each("Ledges", "ledges", "edge", "ledge_mm", "Ledge note")
  shelves = "shelf,kind,width_mm,height_mm,depth_mm,{heading}\nS,home,500,200,600,X\n"
  counts = "shelf,sku,units,facings,expires,ledge,Ledge\nS,P,2,4,,X,X\n"
  expect problem(StoreFiles { ..files, shelves, counts }) == "none"
}

table NotePiece | text: Str {
  word          | "x"
  quote         | "\""
  quoted_word   | "\"x\""
  comma         | ","
}

// The heading of a column of notes, and then its cell in each of three rows.
fn with_notes(notes: [Text], line_end: Str) -> StoreFiles {
  starts = ["shelf,sku,units,facings,expires", "S,P,1,,", "T,P,1,,", "U,P,1,,"]
  StoreFiles {
    ..files,
    shelves: files.shelves + "T,home,500,200,600\nU,home,500,200,600\n",
    counts: List.filled_by(4, at => "{starts[at]},{notes[at]}{line_end}").join(""),
  }
}

test "whatever its notes hold, every row is counted or the file is refused" (
  pieces: [[NotePiece?; 2]; 4],
) {
  notes = pieces[..].map(note => note[..].map(piece => piece?.text else "").join(""))
  store = with_notes(notes, each("\n", "\r\n", "\r")).parse() catch e {
    expect e.file == "counts.csv"
    return
  }

  for _, shelf in store.shelves { expect shelf.space.slots.has("P") }
}

test "a line break in any cell of the counts is refused, with its row's first line" {
  row = each(0..4)
  var notes: List<Text> = ["note", "\"a, b\"", "\"\"\"\"", ""]

  // A stray quote may be followed by a row that has a quoted note, or by no other quote.
  notes[row] = "\"a{each("\n", "\r\n", "\r")}{each("b\"", "\n\"", "\"b\"", "")}"
  spaced = with_notes(notes, each("\n\n", "\r\n\r\n"))
  reason = problem(StoreFiles { ..spaced, counts: "\u{feff}\n{spaced.counts}" })
  expect reason.starts_with("counts.csv: ") and reason.contains("line break")
  expect reason.ends_with(", on line {2 + 2 * row}")
}
