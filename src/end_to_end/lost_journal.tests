// A running scanner whose journal is removed, emptied, replaced or rewritten.
import file_details
import sim
import server/scenarios {
  CommandResult, HostProcess, becomes_true, main_host, read_file, remove_file, run_command,
  start_command, wait, write_file,
}
import ../main { example, expect_answer, with_store }

// The journal is in a folder of its own, so that it can be lost along with that.
const journal = "journals/night"
const journaled = "store --journal {journal}"

const journal_is_gone: Str = "shelf-or-back-room: the --journal file was removed, emptied or changed during this run, so cases may have been lost, and you have to count again before beginning a new journal\n"

// Runs a scanner that has begun its journal, either from an empty file or from none.
fn with_running_scanner(scene: fn(HostProcess)) {
  with_store(example, () => {
    write_file(journal, "")
    if each(false, true) { remove_file(journal) }
    process = start_command(journaled)
    wait(1s)
    scene(process)
  })
}

// A scanner may leave an empty file in place of a missing one, so this doesn't tell them apart.
fn journal_or_nothing() -> Text { read_file(journal) else "" }

// After the last two, the scanner can't even make a file of that name.
type Loss = removed | emptied | folder_removed | removed_by_owner

fn lose_journal(loss: Loss) {
  match loss {
    :removed => remove_file(journal)
    :emptied => write_file(journal, "")
    :folder_removed => {
      remove_file(journal)
      main_host().edit_disk(disk => { _ = disk.folders.swap_remove("journals") })
    }
    :removed_by_owner => {
      remove_file(journal)
      main_host().edit_disk(disk => {
        with Fs, Disk, FileInfo, FileControl = edit disk { file_details.chmod("journals", 0o555) }
      })
    }
  }
}

// Types a line, unless the scanner has stopped already. It has to stop and say why, without
// answering or writing to the journal.
fn expect_stop_for_loss(process: HostProcess, line: Str, earlier_complaints: Str = "") {
  (shown, kept) = (process.stdout(), journal_or_nothing())
  if process.exit_code() is none { process.type_text("{line}\n") }
  expect process.wait_for_exit(1s) == 2
  expect process.stdout() == shown and process.stderr() == earlier_complaints + journal_is_gone
  expect journal_or_nothing() == kept
}

test "a scanner that has seen no case stops if its journal goes" with scenarios {
  with_running_scanner(process => {
    _ = run_command(journaled, input: "C1 BEANS 24")
    lose_journal(each(Loss.removed, Loss.emptied))
    expect_stop_for_loss(process, "C3 BEANS 24")
    expect process.stdout() == ""
  })
}

test "no line is answered once the journal has gone, whatever the scanner has seen" with scenarios {
  with_running_scanner(process => {
    process.type_text(each("", "cancel C9\n", "C1 BEANS 24\n"))
    wait(1s)
    complaints = process.stderr()
    if each(false, true) { _ = run_command(journaled, input: "C2 BEANS 24") }
    lose_journal(each(Loss.all))
    expect_stop_for_loss(process, each("C1 BEANS 24", "cancel C1", "count A1 BEANS 0"), complaints)
  })
}

test "a journal that goes in the middle of a turn is reported as gone" with scenarios {
  (loss, operation) = (each(Loss.all), each(1..=30))
  with_running_scanner(process => {
    (_, lost) = sim.pause_at_file_operation(
      operation,
      1s,
      () => {
        process.type_text("C1 BEANS 24\n")
        wait(2s)
      },
      _ => lose_journal(loss),
    )

    if operation == 30 { expect lost is none }  // So no operation was left out.
    if lost is none { lose_journal(loss) }
    expect_stop_for_loss(process, "C2 BEANS 24")
    expect not journal_or_nothing().contains("shelf-or-back-room journal")
  })
}

test "a scanner isn't told to undo an edit once a new journal has replaced its own" with scenarios {
  with_running_scanner(process => {
    write_file("store/counts.csv", "{example.counts}\n")
    lose_journal(:removed)
    expect run_command(journaled) == CommandResult {}
    expect_stop_for_loss(process, "C1 BEANS 24")
    expect process.stdout() == ""
  })
}

test "a run stops if its journal loses cases" with scenarios {
  with_running_scanner(process => {
    header = journal_or_nothing()
    expect_answer(process, "C1 BEANS 24", "24 to shelf A1")
    write_file(journal, each("", header[..]))
    expect_stop_for_loss(process, "C2 BEANS 24")
  })
}

test "a run stops if its journal loses a correction" with scenarios {
  with_running_scanner(process => {
    expect_answer(process, "C1 BEANS 24", "24 to shelf A1")
    before = journal_or_nothing()
    process.type_text(each("cancel C1\n", "count A1 BEANS 30\n"))
    expect becomes_true(1s, () => process.stdout().contains("was"))
    write_file(journal, before)
    expect_stop_for_loss(process, "C2 BEANS 24")
  })
}

test "a record that's there twice doesn't hide one that's lost" with scenarios {
  with_running_scanner(process => {
    expect_answer(process, "A COLA 2", "2 to shelf A1")
    expect_answer(process, "B BEANS 24", "24 to shelf A1")
    [header, first, _] = journal_or_nothing().lines() else panic("there's a header and two records")
    write_file(journal, "{header}\n{first}\n{first}\n")
    expect_stop_for_loss(process, "C MILK 1")
  })
}

test "a run goes on with a rewritten journal exactly if its cases are all there" with scenarios {
  // Records 0 and 1 are this run's cases, 2 is someone else's, and 3 stands for no record.
  kept = [each(0..4), each(0..4), each(0..4)]
  with_running_scanner(process => {
    expect_answer(process, "A COLA 2", "2 to shelf A1")
    expect_answer(process, "B BEANS 24", "24 to shelf A1")
    _ = run_command(journaled, input: "C PEAS 10")
    lines = journal_or_nothing().lines().map(line => "{line}\n")
    write_file(journal, lines[0] + kept.filter_map(at => lines.get(1 + at)).join(""))
    if kept.has(0) and kept.has(1) {
      process.type_text("D MILK 1\n")
      process.close_input()
      expect process.wait_for_exit(1s) == 0
    } else {
      expect_stop_for_loss(process, "D MILK 1")
    }
  })
}
