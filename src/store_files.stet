// Reads a store from its three CSV files.
import csv { Csv }
import time { Date }
import ./product { Code, Dimensions, Length, Product, Quantity, Storage }
import ./shelf { CountedUnits, Kind }
import ./store { Mistake, Store }

// What each file holds.
pub data StoreFiles { products: Text, shelves: Text, counts: Text }

pub data Invalid { file: Text, reason: Text }

// Every column has to be there, even if its cells may be empty. Otherwise a misspelled heading
// would quietly turn off a limit or a warning. Only these may be left out.
const optional_columns: [Str] = ["ledge"]

data ProductRow {
  sku: Code,
  width_mm: Length,
  height_mm: Length,
  depth_mm: Length,
  storage: Storage,
  max_stack: Quantity?,
}

data ShelfRow {
  shelf: Code,
  kind: Kind,
  width_mm: Length,
  height_mm: Length,
  depth_mm: Length,
  ledge: Text?,  // It's any text, so that a bad one is refused with its shelf's name.
}

data CountRow { shelf: Code, sku: Code, units: CountedUnits, facings: Quantity?, expires: Date? }

ProductRow is Csv
ShelfRow is Csv
CountRow is Csv

fn each_row<T: Csv + Owned>(file: Str, text: Str, add: fn(T) fails Mistake) {
  var line = 1
  {
    var rows = csv.named_reader(text, ',')
    if rows.names.is_empty() { fail Mistake { message: "the row of headings is missing" } }

    // A column that may be left out wouldn't be missed if its heading had a capital.
    for column in csv.column_names<T>().filter(column => optional_columns.has(column)) {
      if rows.names.first_where(name => differs_only_in_capitals(name.trim(), column))
          is some(heading) {
        line = rows.line
        fail Mistake { message: "the heading \"{heading}\" has to be written as \"{column}\"" }
      }
    }

    while rows.next() {
      line = rows.line
      add(rows.decode<T>(csv.RecordOptions { trim_cells: true, allow_missing: optional_columns }))
    }

    // Reading a row checks the headings, but there may have been no rows.
    for column in csv.column_names<T>() {
      if not optional_columns.has(column) and not rows.names.any(name => name.trim() == column) {
        fail Mistake { message: "{column}: there's no column with this name" }
      }
    }
  } catch e {
    reason = match e {
      Mistake(mistake) => "{mistake.message}, on line {line}"
      csv.ParseError(error) => "{error}"
      csv.RecordError(error) => "{error}"
    }

    fail Invalid { file, reason }
  }
}

fn differs_only_in_capitals(heading: Str, column: Str) -> Bool {
  heading != column and heading.equals_no_case_ascii(column)
}

// Two stray quotes, such as ditto marks, make one cell of all that's between them, and nobody can
// tell that from a note of several lines. Each line is read by itself, so that the row's first line
// is the one that's reported, whatever follows it.
fn refuse_line_breaks(file: Str, text: Str) {
  for index, line in text.lines() {
    (before_break, _) = line.cut('\r')
    if leaves_a_quote_open(before_break) {
      problem = "a quote isn't closed before a line break, which no cell of this file may have"
      fail Invalid { file, reason: "{problem}, on line {index + 1}" }
    }
  }
}

fn leaves_a_quote_open(line: Str) -> Bool {
  if not line.has('"') { return false }
  _ = csv.rows(line, ',') catch e { return e.kind == :unclosed_quote }
  false
}

pub fn StoreFiles.parse(self) -> Store {
  claim if succeeds { result.has_no_cases() and result.has_open_ledges() }

  var store = Store()
  each_row<ProductRow>("products.csv", @products, row => {
    unit = Dimensions { width: row.width_mm, height: row.height_mm, depth: row.depth_mm }
    store.add_product(row.sku, Product {
      unit,
      storage: row.storage,
      max_stack: row.max_stack else 1,
    })
  })

  each_row<ShelfRow>("shelves.csv", @shelves, row => {
    invariant store.has_no_cases()

    inside = Dimensions { width: row.width_mm, height: row.height_mm, depth: row.depth_mm }
    store.add_shelf(row.shelf, row.kind, inside)
  })

  // A ledge may be listed after a shelf that names it.
  each_row<ShelfRow>("shelves.csv", @shelves, row => {
    invariant store.has_no_cases()

    if row.ledge is some(ledge) { store.name_ledge(row.shelf, ledge) }
  })

  refuse_line_breaks("counts.csv", @counts)
  each_row<CountRow>("counts.csv", @counts, row => {
    invariant store.has_no_cases()

    store.add_row(row.shelf, row.sku, row.units, row.facings, row.expires)
  })

  store.open_ledges()
  store
}
