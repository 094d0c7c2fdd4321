// The end-to-end tests run the real main on a simulated machine. This file has the example night,
// and the helpers that they share. The others are in end_to_end/, by subject:
//
//   loading.tests        reading the store's files as a run starts
//   input.tests          reading lines, refusing bad ones, and showing the answers
//   placing.tests        where a case goes, and when it's split
//   corrections.tests    `cancel` and `count`
//   ledges.tests         ledges that are named in shelves.csv
//   journal.tests        restarts, scanners that share a journal, and files that are refused as one
//   crashes.tests        crashes, failing disks and damaged records
//   lost_journal.tests   a journal that's removed or changed under a running scanner
//   against_model.tests  generated nights, compared with the slow model in model.tests
import server/scenarios { CommandResult, HostProcess, becomes_true, read_file, run_command }
import ./store_files { StoreFiles }

const products: Str = embed "../example/products.csv"
const shelves: Str = embed "../example/shelves.csv"
const counts: Str = embed "../example/counts.csv"
pub const example = StoreFiles { products, shelves, counts }
pub const scans: Str = embed "../example/scans.txt"

pub const journaled = "store --journal night"
pub const repeat_mark: Str = " | already scanned"

// A journal for the example, as the program wrote it before there were corrections.
pub const three_cases: Str = """
  shelf-or-back-room journal 1 9aa09b58ec8c1218222cff2a34bcb38e9a03dc83d593833a5eaf1df165c555cb
  6304e47d\tC1 BEANS 24\t24 to shelf A1
  622b0b93\tC2 BEANS 24\t6 to shelf A1, 18 to ledge TOP1
  134d0fb8\tC3 COLA 8\t2 to shelf A1, 6 to display END1

  """

// Runs a test's commands on a machine that has these files in the folder `store`.
pub fn with_store(store: StoreFiles, scene: fn()) {
  scenarios.run(
    main,
    autostart: false,
    files: [
      ("store/products.csv", store.products),
      ("store/shelves.csv", store.shelves),
      ("store/counts.csv", store.counts),
    ],
    scene,
  )
}

// Expects the same of one run, with a journal and without.
pub fn expect_night(store: StoreFiles, input: Str, expected: CommandResult) {
  arguments = each("store", journaled)
  with_store(store, () => { expect run_command(arguments, input: input) == expected })
}

// Types a scan, and waits for its answer.
pub fn expect_answer(process: HostProcess, scan: Str, instruction: Str) {
  process.type_text("{scan}\n")
  expect becomes_true(1s, () => process.stdout().ends_with("{scan} -> {instruction}\n"))
}

pub fn journal_text() -> Text { read_file("night") else panic("a run begins its journal") }

test "the example night" with scenarios {
  stdout = """
    C101 BEANS 24 2028-09-01 -> 24 to shelf A1
    C102 BEANS 24 2028-09-01 -> 6 to shelf A1, 18 to ledge TOP1
    C103 COLA 8 -> 2 to shelf A1, 6 to display END1
    C104 MILK 18 2027-01-15 -> 12 to shelf DAIRY, 6 to back room chiller | WARNING: expires before stock on shelf DAIRY (2027-01-20)
    C105 PEAS 10 2027-12-31 -> 10 to back room freezer
    C101 BEANS 24 2028-09-01 -> 24 to shelf A1 | already scanned

    """
  with_store(example, () => {
    expect run_command("store", input: scans) == CommandResult { stdout }
  })
}
