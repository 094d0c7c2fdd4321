// Crashes and failing disks, and telling the end that they leave in a journal from damage.
import server/scenarios {
  CommandResult, HostProcess, power_loss, read_file, run_command, start_command, write_file,
}
import ../main {
  example, expect_answer, journal_text, journaled, repeat_mark, three_cases, with_store,
}

// The cases are scanned again in the other order, so a forgotten one would be sent somewhere else.
test "an instruction that was shown outlasts any crash" with scenarios {
  with_store(example, () => {
    shown = simulate(() => run_command(journaled, input: "C1 BEANS 24\nC2 BEANS 24")).stdout
    again = run_command(journaled, input: "C2 BEANS 24\nC1 BEANS 24")
    expect again.exit_code == 0
    for line in shown.lines() { expect again.stdout.contains("{line} | already scanned\n") }
  })
}

test "whatever fails in a run and in its restart, each case ends up recorded once" with scenarios {
  input = "C1 BEANS 24\nC2 BEANS 24"
  with_store(example, () => {
    _ = run_command("store --journal undisturbed", input: input)
    simulate(() => for _ in 0..2 { _ = run_command(journaled, input: input) })
    expect run_command(journaled, input: input).exit_code == 0
    expect read_file("night") == read_file("undisturbed")
  })
}

// The count moves both cases, and then one of them is cancelled.
test "a crash keeps each correction whole or not at all, and any that was shown" with scenarios {
  scanned = "C1 BEANS 24\nC2 BEANS 6\n"
  corrections = ["count A1 BEANS 48\n", "cancel C1\n"]
  with_store(example, () => {
    // What a later run says if none, one or both of the corrections were kept.
    outcomes = List.filled_by(3, kept => {
      arguments = "store --journal kept{kept}"
      _ = run_command(arguments, input: scanned + corrections[..kept].join(""))
      run_command(arguments, input: scanned + "count A1 BEANS 0").stdout
    })

    _ = run_command(journaled, input: scanned)
    shown = simulate(() => run_command(journaled, input: corrections.join(""))).stdout
    later = run_command(journaled, input: scanned + "count A1 BEANS 0")
    expect later.exit_code == 0
    expect outcomes[shown.count("-> was") + shown.count("-> cancelled")..].has(later.stdout)
  })
}

test "after a crash in a count, giving it again and rescanning shows every move" with scenarios {
  (scanned, count) = ("C1 BEANS 24\nC2 BEANS 6\n", "count A1 BEANS 48\n")
  moves = [
    "C1 BEANS 24 -> 24 to ledge TOP1 | was 24 to shelf A1",
    "C2 BEANS 6 -> 6 to ledge TOP1 | was 6 to shelf A1",
  ]
  with_store(example, () => {
    _ = run_command(journaled, input: scanned)
    shown = simulate(() => run_command(journaled, input: count)).stdout
    again = run_command(journaled, input: count).stdout
    if shown != "" { expect again == "count A1 BEANS 48 -> was 48\n" }
    expect run_command(journaled, input: scanned)
      == CommandResult { stdout: moves.map(line => "{line}{repeat_mark}\n").join("") }
  })
}

// A power cut can keep either of a record's two sectors without the other.
test "the night goes on after a crash in a record that spans two sectors" with scenarios {
  first = "{"A".repeat(360)} BEANS 24"
  with_store(example, () => {
    _ = run_command("store --journal undisturbed", input: "{first}\nB BEANS 24")
    _ = run_command(journaled, input: first)
    expect journal_text().size < 512
    _ = simulate(() => run_command(journaled, input: "B BEANS 24"))
    expect run_command(journaled, input: "B BEANS 24").exit_code == 0
    expect read_file("night") == read_file("undisturbed") and journal_text().size > 512
  })
}

const cut_fails: Str = "error(Disk.truncate_and_reopen, 1, failed(other))"

// Scans a case while the disk fails to save its record, and the run can't take the record back.
// It then reads back like any other, but no later sync of that file saves it. The power is left
// on, so that the caller can cut it after a restart.
fn leave_unsaved_record(process: HostProcess, scan: Str, failed_cut: Str) {
  simulate(
    except: [:power_loss],
    replay: "error(Disk.sync_yielding, 1, failed(other)), {failed_cut}",
    () => {
      process.type_text("{scan}\n")
      _ = process.wait_for_exit(1s)
    },
  )

  expect journal_text().contains(scan) and not process.stdout().contains(scan)
}

test "a case that's scanned again after the disk failed keeps its space" with scenarios {
  with_store(example, () => {
    process = start_command(journaled)
    expect_answer(process, "A COLA 2", "2 to shelf A1")
    leave_unsaved_record(process, "B BEANS 24", cut_fails)
    expect run_command(journaled, input: "B BEANS 24").stdout.contains("24 to shelf A1")
    power_loss()
    expect run_command(journaled, input: "C BEANS 24")
      == CommandResult { stdout: "C BEANS 24 -> 6 to shelf A1, 18 to ledge TOP1\n" }
  })
}

test "whatever a restart shows after the disk failed outlasts a power cut" with scenarios {
  failed_cut = each(cut_fails, "crash(Disk.truncate_and_reopen, 1)")
  unsaved = "{"B".repeat(each(1, 5000))} BEANS 24"  // The long one reaches a new block of the disk.
  input = each(unsaved, "C BEANS 24", "C BEANS 24\nD COLA 8\n{unsaved}")
  with_store(example, () => {
    process = start_command(journaled)
    expect_answer(process, "A COLA 2", "2 to shelf A1")
    leave_unsaved_record(process, unsaved, failed_cut)
    shown = run_command(journaled, input: input)
    expect shown.exit_code == 0
    power_loss()
    repeats = shown.stdout.lines().map(line => "{line.trim_suffix(repeat_mark)}{repeat_mark}\n")
    expect run_command(journaled, input: input) == CommandResult { stdout: repeats.join("") }
  })
}

test "an unfinished record is dropped, with a notice" with scenarios {
  with_store(example, () => {
    _ = run_command(journaled, input: "C1 BEANS 24")
    whole = journal_text()
    write_file("night", whole[..whole.size - 5])
    expect run_command(journaled, input: "C1 BEANS 24") == CommandResult {
      stdout: "C1 BEANS 24 -> 24 to shelf A1\n",
      stderr: "an unfinished record was dropped from the end of the journal\n",
    }

    expect read_file("night") == whole
  })
}

test "an unfinished record's space is free again, and the cases before it stand" with scenarios {
  stdout = """
    C4 COLA 8 -> 2 to shelf A1, 6 to display END1
    C2 BEANS 24 -> 6 to shelf A1, 18 to ledge TOP1 | already scanned

    """
  stderr = "an unfinished record was dropped from the end of the journal\n"
  with_store(example, () => {
    write_file("night", three_cases.trim_suffix("END1\n"))
    expect run_command(journaled, input: "C4 COLA 8\nC2 BEANS 24\n")
      == CommandResult { stdout, stderr }
  })
}

test "a case keeps its space if its record loses its newline" with scenarios {
  with_store(example, () => {
    running = start_command(journaled)
    expect_answer(running, "A BEANS 24", "24 to shelf A1")
    _ = run_command(journaled, input: "B BEANS 24")
    whole = journal_text()
    write_file("night", whole.trim_suffix("\n") + each("", "x"))
    if each(false, true) {
      expect run_command(journaled) == CommandResult {}
      expect journal_text() == whole
    }

    expect_answer(running, "C BEANS 6", "6 to ledge TOP1")
    expect journal_text().starts_with(whole) and running.stderr() == ""
  })
}

test "a damaged record of a case that was shown stops the run, and is left alone" with scenarios {
  with_store(example, () => {
    running = start_command(journaled)
    expect_answer(running, "A BEANS 24", "24 to shelf A1")
    _ = run_command(journaled, input: "B BEANS 24")
    damaged = journal_text().replace("TOP1", "TOP2")
    write_file("night", damaged)

    stderr = "shelf-or-back-room: the --journal file is damaged\n"
    expect run_command(journaled, input: "C BEANS 24") == CommandResult { exit_code: 2, stderr }
    running.type_text("C BEANS 24\n")
    expect running.wait_for_exit(1s) == 2 and running.stderr() == stderr
    expect running.stdout() == "A BEANS 24 -> 24 to shelf A1\n"
    expect journal_text() == damaged
  })
}

test "a damaged record in the middle of a journal stops a restart" with scenarios {
  with_store(example, () => {
    write_file("night", three_cases.replace("TOP1", "TOP2"))
    expect run_command(journaled, input: "C4 BEANS 24\n") == CommandResult {
      exit_code: 2,
      stderr: "shelf-or-back-room: the --journal file is damaged\n",
    }
  })
}

test "a journal that has lost many records isn't taken for one that's unfinished" with scenarios {
  with_store(example, () => {
    _ = run_command(journaled, input: List.filled_by(30, at => "C{at} BEANS 1\n").join(""))
    whole = journal_text()
    (header, some(records)) = whole.cut('\n') else panic("a journal has a header")
    damaged = each(
      whole[..512] + "\u{0}".repeat(whole.size - 512),
      "{header}\n{records.replace("\n", "\r")}",
    )
    write_file("night", damaged)
    expect run_command(journaled, input: "D BEANS 6") == CommandResult {
      exit_code: 2,
      stderr: "shelf-or-back-room: the --journal file is damaged\n",
    }

    expect journal_text() == damaged
  })
}
