// Reads a store from its three CSV files.
import csv { Csv }
import time { Date }
import ./product { Code, Dimensions, Length, Product, Quantity, Storage }
import ./shelf { Kind }
import ./space { CountedUnits }
import ./store { Mistake, Store }

// What each file holds.
pub data StoreFiles { products: Text, shelves: Text, counts: Text }

pub data Invalid { file: Text, reason: Text }

// Every column but an optional one has to be there, even if its cells may be empty. Otherwise a
// misspelled heading would quietly turn off a limit or a warning.
table CsvFile | file_name: Str | optional_columns: [Str] | allows_line_breaks: Bool {
  products    | "products.csv" | []                      | true
  shelves     | "shelves.csv"  | ["ledge"]               | true
  counts      | "counts.csv"   | []                      | false
}

fn CsvFile.invalid(self, problem: Str, line: Int) -> Invalid {
  Invalid { file: @file_name, reason: "{problem}, on line {line}" }
}

data ProductRow {
  sku: Code,
  width_mm: Length,
  height_mm: Length,
  depth_mm: Length,
  storage: Storage,
  max_stack: Quantity?,
}

data ShelfRow {
  shelf: Code,
  kind: Kind,
  width_mm: Length,
  height_mm: Length,
  depth_mm: Length,
  ledge: Text?,  // It's any text, so that a bad one is refused with its shelf's name.
}

data CountRow { shelf: Code, sku: Code, units: CountedUnits, facings: Quantity?, expires: Date? }

ProductRow is Csv
ShelfRow is Csv
CountRow is Csv

pub fn StoreFiles.parse(self) -> Store {
  claim if succeeds { result.has_no_cases() and result.has_open_ledges() }

  var store = Store()
  each_row<ProductRow>(:products, @products, (row, _) => {
    unit = Dimensions { width: row.width_mm, height: row.height_mm, depth: row.depth_mm }
    store.add_product(row.sku, Product {
      unit,
      storage: row.storage,
      max_stack: row.max_stack else 1,
    })
  })

  add_shelves(edit store, @shelves)
  each_row<CountRow>(:counts, @counts, (row, _) => {
    invariant store.has_no_cases()

    store.add_row(row.shelf, row.sku, row.units, row.facings, row.expires)
  })

  store.open_ledges()
  store
}

data NamedLedge { shelf: Text, ledge: Text, line: Int }

fn add_shelves(edit store: Store, text: Str) {
  proved require store.has_no_cases()
  claim store.has_no_cases()

  var named = List<NamedLedge>()
  each_row<ShelfRow>(:shelves, text, (row, line) => {
    invariant store.has_no_cases()

    inside = Dimensions { width: row.width_mm, height: row.height_mm, depth: row.depth_mm }
    store.add_shelf(row.shelf, row.kind, inside)
    if row.ledge is some(ledge) { named.push(NamedLedge { shelf: row.shelf, ledge, line }) }
  })

  // These wait until the end, since a ledge may be listed after a shelf that names it.
  for each in named {
    store.name_ledge(each.shelf, each.ledge) catch mistake {
      fail CsvFile.shelves.invalid(mistake.message, each.line)
    }
  }
}

// Passes each row to `add`, with the number of the line where it begins.
fn each_row<T: Csv + Owned>(file: CsvFile, text: Str, add: fn(T, Int) fails Mistake) {
  if not file.allows_line_breaks { check_line_breaks(file, text) }

  options = csv.RecordOptions { trim_cells: true, allow_missing: file.optional_columns }
  {
    var rows = csv.named_reader(text, ',')
    check_headings(file, rows, csv.column_names<T>())
    while rows.next() {
      row = rows.decode<T>(options)
      add(row, rows.line) catch mistake { fail file.invalid(mistake.message, rows.line) }
    }
  } catch e {
    fail match e {
      Invalid(invalid) => invalid
      csv.ParseError(error) => Invalid { file: file.file_name, reason: "{error}" }
      csv.RecordError(error) => Invalid { file: file.file_name, reason: "{error}" }
    }
  }
}

// Takes a reader that has read only the headings.
fn check_headings(file: CsvFile, rows: csv.Reader, columns: [Text]) {
  if rows.names.is_empty() { fail file.invalid("the row of headings is missing", 1) }

  // An optional column wouldn't be missed if its heading had a capital.
  for column in file.optional_columns {
    heading =
      rows.names.first_where(name => differs_only_in_capitals(name.trim(), column)) else continue
    fail file.invalid("the heading \"{heading}\" has to be written as \"{column}\"", rows.line)
  }

  // If there's a row, decoding it reports a missing column, and hints at the misspelled heading.
  if has_another_row(rows) { return }

  for column in columns {
    if not file.optional_columns.has(column) and not rows.names.any(name => name.trim() == column) {
      fail file.invalid("{column}: there's no column with this name", 1)
    }
  }
}

fn differs_only_in_capitals(heading: Str, column: Str) -> Bool {
  heading != column and heading.equals_no_case_ascii(column)
}

// A row that's malformed counts too. It's reported when its turn comes to be read.
fn has_another_row(rows: csv.Reader) -> Bool {
  var ahead = copy rows
  ahead.next() catch _ { true }
}

// Two stray quotes, such as ditto marks, make one cell of all that's between them, and nobody can
// tell that from a note of several lines. Each line is read by itself, so that the row's first line
// is the one that's reported, whatever follows it.
fn check_line_breaks(file: CsvFile, text: Str) {
  for index, line in text.lines() {
    (before_break, _) = line.cut('\r')
    if leaves_a_quote_open(before_break) {
      problem = "a quote isn't closed before a line break, which no cell of this file may have"
      fail file.invalid(problem, index + 1)
    }
  }
}

fn leaves_a_quote_open(line: Str) -> Bool {
  if not line.has('"') { return false }
  _ = csv.rows(line, ',') catch e { return e.kind == :unclosed_quote }
  false
}
