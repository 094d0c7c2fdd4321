// Keeping a journal: restarts, scanners that share one, and files that are refused as one.
import file_details
import server/scenarios {
  CommandResult, check_concurrent, main_host, read_file, run_command, start_command, write_file,
}
import ../main { example, expect_answer, journal_text, journaled, scans, three_cases, with_store }

test "a journal remembers cases and their space after a restart" with scenarios {
  with_store(example, () => {
    if each(false, true) { write_file("night", "") }
    _ = run_command(journaled, input: "C1 BEANS 24")
    expect run_command(journaled, input: "C2 BEANS 24\nC1 BEANS 24") == CommandResult {
      stdout: "C2 BEANS 24 -> 6 to shelf A1, 18 to ledge TOP1\nC1 BEANS 24 -> 24 to shelf A1 | already scanned\n",
    }
  })
}

test "a journal is still kept in a folder where it can't be replaced" with scenarios {
  with_store(example, () => {
    _ = run_command(journaled, input: "C1 BEANS 24")
    main_host().edit_disk(disk => {
      with Fs, Disk, FileInfo, FileControl = edit disk { file_details.chmod(".", 0o555) }
    })

    expect run_command("store --journal another").exit_code == 2
    expect run_command(journaled, input: "C2 BEANS 24")
      == CommandResult { stdout: "C2 BEANS 24 -> 6 to shelf A1, 18 to ledge TOP1\n" }
    expect journal_text().contains("C2 BEANS 24")
  })
}

test "two scanners with one journal share the space" with scenarios {
  with_store(example, () => {
    first = start_command(journaled)
    second = start_command(journaled)
    expect_answer(first, "C1 BEANS 24", "24 to shelf A1")
    expect_answer(second, "C2 BEANS 24", "6 to shelf A1, 18 to ledge TOP1")
    second.type_text("C1 BEANS 5\n")  // This one is refused.
    expect_answer(second, "C1 BEANS 24", "24 to shelf A1 | already scanned")
    expect_answer(first, "C3 BEANS 6", "6 to ledge TOP1")
  })
}

test "a scanner goes by another's corrections, and makes each only once" with scenarios {
  with_store(example, () => {
    first = start_command(journaled)
    expect_answer(first, "C1 BEANS 24", "24 to shelf A1")
    _ = run_command(journaled, input: "cancel C1\nC1 BEANS 24\ncount A1 BEANS 30")
    moved = "18 to shelf A1, 6 to ledge TOP1 | was 24 to shelf A1"
    expect_answer(first, "C1 BEANS 24", "{moved} | already scanned")
    expect_answer(first, "count A1 BEANS 0", "was 30")
    _ = run_command(journaled)  // This replaces the file, so the first scanner reads it all again.
    expect_answer(first, "C2 BEANS 36", "30 to shelf A1, 6 to ledge TOP1")
  })
}

test "two scans at once act as if one came after the other" with scenarios {
  other = each("C1 BEANS 24", "C2 BEANS 24")
  with_store(example, () => {
    check_concurrent(journaled, journaled, first_input: "C1 BEANS 24", second_input: other)
  })
}

test "a correction and another line at once act as if one came after the other" with scenarios {
  (first, second) = each(
    ("cancel C1", "cancel C1"),
    ("cancel C1", "count A1 BEANS 30"),
    ("count A1 BEANS 30", "C2 BEANS 24"),
  )
  with_store(example, () => {
    _ = run_command(journaled, input: "C1 BEANS 24")
    check_concurrent(journaled, journaled, first_input: first, second_input: second)
  })
}

const store_was_edited: Str = "shelf-or-back-room: the --journal file was begun with other store files. To carry on tonight, undo the edit to them, and use `count` to correct a count. A new journal forgets every case, so it's for a new night or after counting again\n"

test "a file that isn't tonight's journal is refused and left alone" with scenarios {
  with_store(example, () => {
    expect run_command("store --journal store/counts.csv", input: scans) == CommandResult {
      exit_code: 2,
      stderr: "shelf-or-back-room: the --journal file isn't a journal\n",
    }

    expect read_file("store/counts.csv") == example.counts

    _ = run_command(journaled, input: scans)
    before = read_file("night")
    write_file("store/counts.csv", example.counts.replace("BEANS,18", "BEANS,17"))
    expect run_command(journaled, input: scans)
      == CommandResult { exit_code: 2, stderr: store_was_edited }
    expect read_file("night") == before
  })
}

test "after an edit to the store's files, the night goes on once it's undone" with scenarios {
  (path, text) = each(
    ("store/counts.csv", example.counts),
    ("store/shelves.csv", example.shelves),
    ("store/products.csv", example.products),
  )
  with_store(example, () => {
    write_file("night", three_cases)
    write_file(path, "{text}\n")
    expect run_command(journaled, input: "C4 BEANS 24\n")
      == CommandResult { exit_code: 2, stderr: store_was_edited }
    expect journal_text() == three_cases

    write_file(path, text)
    expect run_command(journaled, input: "C4 BEANS 24\n")
      == CommandResult { stdout: "C4 BEANS 24 -> 24 to ledge TOP1\n" }
  })
}

test "a journal written before there were corrections takes them, across a restart" with scenarios {
  first = """
    C3 COLA 8 -> cancelled | was 2 to shelf A1, 6 to display END1
    count A1 BEANS 30 -> was 18
    C1 BEANS 24 -> 12 to shelf A1, 12 to ledge TOP1 | was 24 to shelf A1

    """
  input = """
    C1 BEANS 24
    C2 BEANS 24
    C3 COLA 14
    count A1 BEANS 30
    cancel C1
    C4 BEANS 12

    """
  second = """
    C1 BEANS 24 -> 12 to shelf A1, 12 to ledge TOP1 | was 24 to shelf A1 | already scanned
    C2 BEANS 24 -> 6 to shelf A1, 18 to ledge TOP1 | already scanned
    C3 COLA 14 -> 12 to display END1, 2 to ledge TOP1
    count A1 BEANS 30 -> was 30
    C1 BEANS 24 -> cancelled | was 12 to shelf A1, 12 to ledge TOP1
    C4 BEANS 12 -> 12 to shelf A1

    """
  with_store(example, () => {
    write_file("night", three_cases)
    expect run_command(journaled, input: "cancel C3\ncount A1 BEANS 30")
      == CommandResult { stdout: first }
    expect run_command(journaled, input: input) == CommandResult { stdout: second }
    expect read_file("store/counts.csv") == example.counts
  })
}

test "a journal written before there were corrections may have cases called cancel and count"
    with scenarios {
  before = """
    shelf-or-back-room journal 1 9aa09b58ec8c1218222cff2a34bcb38e9a03dc83d593833a5eaf1df165c555cb
    6d037ef8\tcancel BEANS 24\t24 to shelf A1
    3aa45e0b\tcount BEANS 6 2028-09-01\t6 to shelf A1

    """
  stdout = """
    C1 BEANS 6 -> 6 to ledge TOP1
    cancel BEANS 24 -> cancelled | was 24 to shelf A1
    count A1 BEANS 48 -> was 18
    count BEANS 6 2028-09-01 -> 6 to ledge TOP1 | was 6 to shelf A1

    """
  with_store(example, () => {
    write_file("night", before)
    expect run_command(journaled, input: "C1 BEANS 6\ncancel cancel\ncount A1 BEANS 48")
      == CommandResult { stdout }
    expect run_command(journaled) == CommandResult {}
  })
}
