// Reading the store's files as a run starts.
import server/scenarios { CommandResult, run_command, write_file }
import ../main { example, expect_night, scans, with_store }
import ../store_files { StoreFiles }

test "a spreadsheet's export is read, whatever the order of its columns" with scenarios {
  store = StoreFiles {
    products: "\u{feff}storage,max_stack,name,sku,depth_mm,height_mm,width_mm\r\nambient, 2 ,\"Beans, baked\", BEANS ,75,110,75\r\n",
    shelves: "depth_mm,height_mm,width_mm,kind,shelf\r\n450,350,1000,home,A1\r\n",
    counts: "expires,facings,sku,shelf,units\r\n\r\n2028-06-01,4,BEANS,A1,18",
  }

  expect_night(store, "C1 BEANS 36 2028-05-31\n", CommandResult {
    stdout: "C1 BEANS 36 2028-05-31 -> 30 to shelf A1, 6 to back room | WARNING: expires before stock on shelf A1 (2028-06-01)\n",
  })
}

test "a store that's missing or invalid stops the run before any scan" with scenarios {
  with_store(example, () => {
    expect run_command("shop", input: scans) == CommandResult {
      exit_code: 2,
      stderr: "shelf-or-back-room: shop/products.csv: no such file or folder\n",
    }

    write_file("store/counts.csv", example.counts + "B9,COLA,1,,\n")
    expect run_command("store", input: scans) == CommandResult {
      exit_code: 2,
      stderr: "shelf-or-back-room: counts.csv: there's no shelf B9, on line 9\n",
    }
  })
}

test "a row for a product that's a millimetre too tall stops the run" with scenarios {
  shelves = example.shelves.replace("TOP1,overhead,600,400", "TOP1,overhead,600,329")
  expect_night(StoreFiles { ..example, shelves }, "C1 BEANS 24\n", CommandResult {
    exit_code: 2,
    stderr: "shelf-or-back-room: counts.csv: product COLA is too large for shelf TOP1, on line 6\n",
  })
}

test "an overfull shelf is reported at the start" with scenarios {
  with_store(example, () => {
    write_file("store/counts.csv", example.counts.replace("A1,COLA,22", "A1,COLA,220"))
    expect run_command("store", input: "C1 BEANS 6") == CommandResult {
      stdout: "C1 BEANS 6 -> 6 to ledge TOP1\n",
      stderr: "shelf-or-back-room: A1 will be given nothing, since its counts and facings need more than its width\n",
    }
  })
}

test "two ditto marks in the counts stop the run" with scenarios {
  rows = """
    shelf,sku,units,facings,expires,note
    A1,BEANS,18,,,checked
    END1,COLA,4,,,"
    A1,COLA,22,6,,"

    """
  with_store(example, () => {
    write_file("store/counts.csv", rows)
    expect run_command("store", input: "C1 BEANS 120\n") == CommandResult {
      exit_code: 2,
      stderr: "shelf-or-back-room: counts.csv: a quote isn't closed before a line break, which no cell of this file may have, on line 3\n",
    }
  })
}

test "products and shelves may have notes of two lines, and counts quoted ones" with scenarios {
  shelf_rows = """
    shelf,kind,width_mm,height_mm,depth_mm,Ledge note
    A1,home,1000,350,450,"none yet,
    to be fitted"
    END1,promotion,450,350,450,

    """
  count_rows = [
    "shelf,sku,units,facings,expires,note",
    `A1,BEANS,18,,,"checked, twice"`,
    `END1,COLA,4,,,""""`,
    `A1,COLA,22,6,,"6"" riser"`,
  ]
  with_store(example, () => {
    write_file(
      "store/products.csv",
      example.products.replace("Baked beans 400 g", "\"Baked beans\n400 g\""),
    )
    write_file("store/shelves.csv", shelf_rows)
    write_file("store/counts.csv", count_rows.map(row => "{row}\r\n").join(""))
    expect run_command("store", input: "C1 BEANS 120\n")
      == CommandResult { stdout: "C1 BEANS 120 -> 30 to shelf A1, 90 to back room\n" }
  })
}
