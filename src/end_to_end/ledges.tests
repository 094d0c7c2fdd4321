// Ledges that are named in shelves.csv.
import server/scenarios { CommandResult, check_concurrent, run_command, write_file }
import ../main { example, expect_night, journaled, with_store }
import ../store_files { StoreFiles }

// Returns a store with the example's products, and these rows of shelves and of counts.
fn ledge_store(shelf_rows: Str, count_rows: Str) -> StoreFiles {
  StoreFiles {
    ..example,
    shelves: "shelf,kind,width_mm,height_mm,depth_mm,ledge\n{shelf_rows}",
    counts: "shelf,sku,units,facings,expires\n{count_rows}",
  }
}

const under_a_ledge: Str = "A1,home,1000,350,450,TOP1\nTOP1,overhead,600,400,450,\n"
const full_shelf: Str = "A1,BEANS,48,4,\nA1,COLA,24,6,\n"

test "every product on a shelf shares the ledge that's named above it" with scenarios {
  count_rows = "A1,BEANS,18,4,2028-06-01\nA1,COLA,22,6,\n"
  input = """
    C1 BEANS 24
    C2 BEANS 24
    C3 COLA 8
    C4 COLA 12
    C5 COLA 10
    C6 BEANS 6 2029-01-01
    C7 BEANS 1 2028-12-01
    C2 BEANS 24

    """
  stdout = """
    C1 BEANS 24 -> 24 to shelf A1
    C2 BEANS 24 -> 6 to shelf A1, 18 to ledge TOP1
    C3 COLA 8 -> 2 to shelf A1, 6 to ledge TOP1
    C4 COLA 12 -> 12 to back room
    C5 COLA 10 -> 10 to ledge TOP1
    C6 BEANS 6 2029-01-01 -> 6 to ledge TOP1
    C7 BEANS 1 2028-12-01 -> 1 to back room
    C2 BEANS 24 -> 6 to shelf A1, 18 to ledge TOP1 | already scanned

    """
  expect_night(ledge_store(under_a_ledge, count_rows), input, CommandResult { stdout })
}

test "a product's row for a named ledge is used instead" with scenarios {
  count_rows = "A1,BEANS,48,4,\nA1,COLA,24,6,\nTOP1,BEANS,20,2,\n"
  input = """
    C1 BEANS 6
    C2 BEANS 4
    C3 COLA 16
    C4 COLA 1

    """
  stdout = """
    C1 BEANS 6 -> 6 to back room
    C2 BEANS 4 -> 4 to ledge TOP1
    C3 COLA 16 -> 16 to ledge TOP1
    C4 COLA 1 -> 1 to back room

    """
  expect_night(ledge_store(under_a_ledge, count_rows), input, CommandResult { stdout })
}

test "named ledges follow those with a row, once each, in their shelves' order" with scenarios {
  shelf_rows = """
    TOP2,overhead,75,400,450,
    TOP1,overhead,75,400,450,
    END1,promotion,450,350,450,TOP2
    A1,home,1000,350,450,TOP1
    A2,home,1000,350,450,TOP1
    B1,home,1000,350,450,
    SPARE,overhead,75,400,450,

    """
  count_rows = """
    END1,BEANS,12,1,
    A1,BEANS,48,4,
    A2,BEANS,12,1,
    B1,COLA,24,6,
    SPARE,BEANS,0,,

    """
  input = """
    C1 BEANS 13
    C2 BEANS 12
    C3 BEANS 12
    C4 BEANS 12
    C5 BEANS 12
    C6 COLA 4

    """
  stdout = """
    C1 BEANS 13 -> 13 to back room
    C2 BEANS 12 -> 12 to ledge SPARE
    C3 BEANS 12 -> 12 to ledge TOP1
    C4 BEANS 12 -> 12 to ledge TOP2
    C5 BEANS 12 -> 12 to back room
    C6 COLA 4 -> 4 to back room

    """
  expect_night(ledge_store(shelf_rows, count_rows), input, CommandResult { stdout })
}

test "a product that's too large for a named ledge doesn't use it" with scenarios {
  shelf_rows = "A1,home,1000,350,450,TOP1\nTOP1,overhead,600,200,450,\n"
  input = """
    C1 COLA 4
    count TOP1 COLA 2
    C2 BEANS 48
    C3 BEANS 1

    """
  stdout = """
    C1 COLA 4 -> 4 to back room
    C2 BEANS 48 -> 48 to ledge TOP1
    C3 BEANS 1 -> 1 to back room

    """
  stderr = "shelf-or-back-room: line 2: counts.csv has no row for COLA on TOP1\n"
  expect_night(ledge_store(shelf_rows, full_shelf), input, CommandResult {
    exit_code: 1,
    stdout,
    stderr,
  })
}

test "cold goods are never sent to a named ledge, but can be counted there" with scenarios {
  input = """
    C1 MILK 6
    C2 PEAS 1
    C3 BEANS 12
    count TOP1 MILK 48

    """
  stdout = """
    C1 MILK 6 -> 6 to back room chiller
    C2 PEAS 1 -> 1 to back room freezer
    C3 BEANS 12 -> 12 to ledge TOP1
    count TOP1 MILK 48 -> was 0
    C3 BEANS 12 -> 12 to back room | was 12 to ledge TOP1

    """
  count_rows = "A1,MILK,6,1,\nA1,PEAS,6,1,\nA1,BEANS,48,4,\n"
  expect_night(ledge_store(under_a_ledge, count_rows), input, CommandResult { stdout })
}

test "cold goods pass a ledge that's named or has their row, even when they're moved"
    with scenarios {
  shelf_rows =
    "DAIRY,home,600,300,420,TOP1\nFREEZER,home,400,300,600,\nTOP1,overhead,600,400,450,\n"
  count_rows = "DAIRY,MILK,12,4,\nFREEZER,PEAS,24,2,\nTOP1,PEAS,0,,\n"
  input = "C1 MILK 18\nC2 PEAS 6\ncount DAIRY MILK 24\n"
  stdout = """
    C1 MILK 18 -> 12 to shelf DAIRY, 6 to back room chiller
    C2 PEAS 6 -> 6 to back room freezer
    count DAIRY MILK 24 -> was 12
    C1 MILK 18 -> 18 to back room chiller | was 12 to shelf DAIRY, 6 to back room chiller

    """
  expect_night(ledge_store(shelf_rows, count_rows), input, CommandResult { stdout })
}

test "count and cancel work on a named ledge" with scenarios {
  input = """
    C1 BEANS 24
    C2 COLA 8
    count TOP1 BEANS 48
    cancel C1
    C3 COLA 8
    count TOP1 BEANS 0
    C4 BEANS 60

    """
  stdout = """
    C1 BEANS 24 -> 24 to ledge TOP1
    C2 COLA 8 -> 8 to ledge TOP1
    count TOP1 BEANS 48 -> was 0
    C2 COLA 8 -> 8 to back room | was 8 to ledge TOP1
    C1 BEANS 24 -> cancelled | was 24 to ledge TOP1
    C3 COLA 8 -> 8 to ledge TOP1
    count TOP1 BEANS 0 -> was 48
    C4 BEANS 60 -> 60 to ledge TOP1

    """
  expect_night(ledge_store(under_a_ledge, full_shelf), input, CommandResult { stdout })
}

test "a restart goes by the counts and the cases on a named ledge" with scenarios {
  first = """
    C1 BEANS 24 -> 24 to shelf A1
    count TOP1 COLA 16 -> was 0
    count A1 BEANS 48 -> was 18
    C1 BEANS 24 -> 24 to ledge TOP1 | was 24 to shelf A1

    """
  second = """
    C1 BEANS 24 -> 24 to ledge TOP1 | was 24 to shelf A1 | already scanned
    C2 BEANS 12 -> 12 to back room
    C1 BEANS 24 -> cancelled | was 24 to ledge TOP1
    C3 COLA 4 -> 4 to ledge TOP1

    """
  with_store(ledge_store(under_a_ledge, "A1,BEANS,18,4,\nA1,COLA,24,6,\n"), () => {
    expect run_command(journaled, input: "C1 BEANS 24\ncount TOP1 COLA 16\ncount A1 BEANS 48\n")
      == CommandResult { stdout: first }
    expect run_command(journaled, input: "C1 BEANS 24\nC2 BEANS 12\ncancel C1\nC3 COLA 4\n")
      == CommandResult { stdout: second }
  })
}

test "two products that race for a named ledge act as if one came first" with scenarios {
  with_store(ledge_store(under_a_ledge, full_shelf), () => {
    check_concurrent(journaled, journaled, first_input: "C1 BEANS 60", second_input: "C2 COLA 12")
  })
}

test "a shelf that names a display as its ledge stops the run" with scenarios {
  shelf_rows = "A1,home,1000,350,450,END1\nEND1,promotion,450,350,450,\n"
  expect_night(ledge_store(shelf_rows, full_shelf), "C1 BEANS 24\n", CommandResult {
    exit_code: 2,
    stderr: "shelf-or-back-room: shelves.csv: shelf A1 has END1 above it, which isn't a listed ledge, on line 2\n",
  })
}

test "a heading of Ledge stops the run" with scenarios {
  with_store(ledge_store(under_a_ledge, "A1,BEANS,18,4,\n"), () => {
    write_file("store/shelves.csv", "shelf,kind,width_mm,height_mm,depth_mm,Ledge\n{under_a_ledge}")
    expect run_command("store", input: "C1 BEANS 48\n") == CommandResult {
      exit_code: 2,
      stderr: "shelf-or-back-room: shelves.csv: the heading \"Ledge\" has to be written as \"ledge\", on line 1\n",
    }
  })
}
