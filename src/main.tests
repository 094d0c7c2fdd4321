// These tests run the real main on a simulated machine.
import server/scenarios {
  CommandResult, HostProcess, becomes_true, read_file, run_command, start_command, write_file,
}
import ./store_files { StoreFiles }

const products: Str = embed "../example/products.csv"
const shelves: Str = embed "../example/shelves.csv"
const counts: Str = embed "../example/counts.csv"
pub const scans: Str = embed "../example/scans.txt"

pub const example = StoreFiles { products, shelves, counts }

pub const journaled = "store --journal night"
pub const repeat_mark: Str = " | already scanned"

// A journal for the example, as the program wrote it before there were corrections.
pub const three_cases: Str = """
  shelf-or-back-room journal 1 9aa09b58ec8c1218222cff2a34bcb38e9a03dc83d593833a5eaf1df165c555cb
  6304e47d\tC1 BEANS 24\t24 to shelf A1
  622b0b93\tC2 BEANS 24\t6 to shelf A1, 18 to ledge TOP1
  134d0fb8\tC3 COLA 8\t2 to shelf A1, 6 to display END1

  """

// Runs a test's commands on a machine that has these files in the folder `store`.
pub fn with_store(store: StoreFiles, scene: fn()) {
  scenarios.run(
    main,
    autostart: false,
    files: [
      ("store/products.csv", store.products),
      ("store/shelves.csv", store.shelves),
      ("store/counts.csv", store.counts),
    ],
    scene,
  )
}

// Expects the same of one run, with a journal and without.
pub fn expect_night(store: StoreFiles, input: Str, expected: CommandResult) {
  arguments = each("store", journaled)
  with_store(store, () => { expect run_command(arguments, input: input) == expected })
}

// Types a scan, and waits for its answer.
pub fn expect_answer(process: HostProcess, scan: Str, instruction: Str) {
  process.type_text("{scan}\n")
  expect becomes_true(1s, () => process.stdout().ends_with("{scan} -> {instruction}\n"))
}

pub fn journal_text() -> Text { read_file("night") else panic("a run begins its journal") }

test "the example night" with scenarios {
  stdout = """
    C101 BEANS 24 2028-09-01 -> 24 to shelf A1
    C102 BEANS 24 2028-09-01 -> 6 to shelf A1, 18 to ledge TOP1
    C103 COLA 8 -> 2 to shelf A1, 6 to display END1
    C104 MILK 18 2027-01-15 -> 12 to shelf DAIRY, 6 to back room chiller | WARNING: expires before stock on shelf DAIRY (2027-01-20)
    C105 PEAS 10 2027-12-31 -> 10 to back room freezer
    C101 BEANS 24 2028-09-01 -> 24 to shelf A1 | already scanned

    """
  with_store(example, () => {
    expect run_command("store", input: scans) == CommandResult { stdout }
  })
}

test "each scan is answered before the next arrives" with scenarios {
  with_store(example, () => {
    process = start_command("store")
    process.type_text("C1 BEANS 24\n")
    expect becomes_true(1s, () => process.stdout() == "C1 BEANS 24 -> 24 to shelf A1\n")
    process.close_input()
    expect process.wait_for_exit(1s) == 0
  })
}

test "a bad scan is reported, and the night goes on" with scenarios {
  stderr = """
    shelf-or-back-room: line 3: the units must be a whole number from 1 to 1,000,000,000
    shelf-or-back-room: line 4: this case was already scanned as C1 BEANS 24

    """
  with_store(example, () => {
    expect run_command("store", input: "C1 BEANS 24\r\n \nC2 BEANS six\nC1 BEANS 6\nC2 BEANS 6")
      == CommandResult {
        exit_code: 1,
        stdout: "C1 BEANS 24 -> 24 to shelf A1\nC2 BEANS 6 -> 6 to shelf A1\n",
        stderr,
      }
  })
}

test "a case is a repeat in joined files that each begin with a byte-order mark" with scenarios {
  with_store(example, () => {
    expect run_command("store", input: "\u{feff}C1 BEANS 12\r\n".repeat(2)) == CommandResult {
      stdout: "C1 BEANS 12 -> 12 to shelf A1\nC1 BEANS 12 -> 12 to shelf A1 | already scanned\n",
    }
  })
}

test "a blank line with a byte-order mark is skipped, and counts in line numbers" with scenarios {
  stdout = "C1 BEANS 24 -> 24 to shelf A1\nC2 BEANS 6 -> 6 to shelf A1\n"
  with_store(example, () => {
    input = "C1 BEANS 24\n\u{feff}\n\u{feff} \t\r\n\u{feff}C2 BEANS 6\n\u{feff}"
    expect run_command("store", input: input) == CommandResult { stdout }
    expect run_command("store", input: "C1 BEANS 24\n\u{feff}\n\u{feff}C2 BEANS\nC2 BEANS 6\n")
      == CommandResult {
        exit_code: 1,
        stdout,
        stderr: "shelf-or-back-room: line 3: expected CASE SKU UNITS, and then an expiry date if there is one\n",
      }
  })
}

table SampleLine | text: Str {
  empty          | ""
  blank          | " \t\u{c}\r"
  scan           | "C1 BEANS 24"
  indented       | " C2 BEANS 24"
  correction     | "cancel C1"
  malformed      | "C3 BEANS"
  invisible      | "\u{200b}"
}

test "a byte-order mark at the start of any line changes nothing" (lines: List<(Bool, SampleLine)>)
    with scenarios {
  plain = lines.map(((_, line)) => line.text).join("\n")
  marked = lines.map(((has_mark, line)) => "{if has_mark { "\u{feff}" } else { "" }}{line.text}")
  with_store(example, () => {
    expect run_command("store", input: marked.join("\n")) == run_command("store", input: plain)
  })
}

test "an overfull shelf is reported at the start" with scenarios {
  with_store(example, () => {
    write_file("store/counts.csv", counts.replace("A1,COLA,22", "A1,COLA,220"))
    expect run_command("store", input: "C1 BEANS 6") == CommandResult {
      stdout: "C1 BEANS 6 -> 6 to ledge TOP1\n",
      stderr: "shelf-or-back-room: A1 will be given nothing, since its counts and facings need more than its width\n",
    }
  })
}

test "a store that's missing or invalid stops the run before any scan" with scenarios {
  with_store(example, () => {
    expect run_command("shop", input: scans) == CommandResult {
      exit_code: 2,
      stderr: "shelf-or-back-room: shop/products.csv: no such file or folder\n",
    }

    write_file("store/counts.csv", counts + "B9,COLA,1,,\n")
    expect run_command("store", input: scans) == CommandResult {
      exit_code: 2,
      stderr: "shelf-or-back-room: counts.csv: there's no shelf B9, on line 9\n",
    }
  })
}

test "two ditto marks in the counts stop the run" with scenarios {
  rows = """
    shelf,sku,units,facings,expires,note
    A1,BEANS,18,,,checked
    END1,COLA,4,,,"
    A1,COLA,22,6,,"

    """
  with_store(example, () => {
    write_file("store/counts.csv", rows)
    expect run_command("store", input: "C1 BEANS 120\n") == CommandResult {
      exit_code: 2,
      stderr: "shelf-or-back-room: counts.csv: a quote isn't closed before a line break, which no cell of this file may have, on line 3\n",
    }
  })
}

test "products and shelves may have notes of two lines, and counts quoted ones" with scenarios {
  shelf_rows = """
    shelf,kind,width_mm,height_mm,depth_mm,Ledge note
    A1,home,1000,350,450,"none yet,
    to be fitted"
    END1,promotion,450,350,450,

    """
  count_rows = [
    "shelf,sku,units,facings,expires,note",
    `A1,BEANS,18,,,"checked, twice"`,
    `END1,COLA,4,,,""""`,
    `A1,COLA,22,6,,"6"" riser"`,
  ]
  with_store(example, () => {
    write_file(
      "store/products.csv",
      products.replace("Baked beans 400 g", "\"Baked beans\n400 g\""),
    )
    write_file("store/shelves.csv", shelf_rows)
    write_file("store/counts.csv", count_rows.map(row => "{row}\r\n").join(""))
    expect run_command("store", input: "C1 BEANS 120\n")
      == CommandResult { stdout: "C1 BEANS 120 -> 30 to shelf A1, 90 to back room\n" }
  })
}

test "an instruction that can't be shown stops the run" with scenarios {
  with_store(example, () => {
    process = start_command("store")
    process.close_output()
    process.type_text("C1 BEANS 24\n")
    expect process.wait_for_exit(1s) == 2
  })
}
