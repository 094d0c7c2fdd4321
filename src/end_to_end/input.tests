// Reading lines as they arrive, refusing bad ones, and showing the answers.
import server/scenarios { CommandResult, becomes_true, run_command, start_command }
import ../main { example, expect_night, with_store }

test "each scan is answered before the next arrives" with scenarios {
  with_store(example, () => {
    process = start_command("store")
    process.type_text("C1 BEANS 24\n")
    expect becomes_true(1s, () => process.stdout() == "C1 BEANS 24 -> 24 to shelf A1\n")
    process.close_input()
    expect process.wait_for_exit(1s) == 0
  })
}

test "an instruction that can't be shown stops the run" with scenarios {
  with_store(example, () => {
    process = start_command("store")
    process.close_output()
    process.type_text("C1 BEANS 24\n")
    expect process.wait_for_exit(1s) == 2
  })
}

test "a bad scan is reported, and the night goes on" with scenarios {
  stderr = """
    shelf-or-back-room: line 3: the units must be a whole number from 1 to 1,000,000,000
    shelf-or-back-room: line 4: this case was already scanned as C1 BEANS 24

    """
  with_store(example, () => {
    expect run_command("store", input: "C1 BEANS 24\r\n \nC2 BEANS six\nC1 BEANS 6\nC2 BEANS 6")
      == CommandResult {
        exit_code: 1,
        stdout: "C1 BEANS 24 -> 24 to shelf A1\nC2 BEANS 6 -> 6 to shelf A1\n",
        stderr,
      }
  })
}

test "a scan's numbers have limits, and its capitals matter but its spacing doesn't"
    with scenarios {
  input = """
    C1 BEANS 24
    C1 BEANS 6
    C1 BEANS 24 2028-09-01
    C2 BEANS 0
    C2 BEANS 1000000001
    C2 BEANS 6 2027-02-29
      C1\tBEANS 024
    c1 BEANS 1000000000
    C2 beans 6
    C3 BEANS 6

    """
  stdout = """
    C1 BEANS 24 -> 24 to shelf A1
    C1 BEANS 24 -> 24 to shelf A1 | already scanned
    c1 BEANS 1000000000 -> 1000000000 to back room
    C2 beans 6 -> 6 to back room | WARNING: unknown product, check whether it has to be kept cold
    C3 BEANS 6 -> 6 to shelf A1

    """
  stderr = """
    shelf-or-back-room: line 2: this case was already scanned as C1 BEANS 24
    shelf-or-back-room: line 3: this case was already scanned as C1 BEANS 24
    shelf-or-back-room: line 4: the units must be a whole number from 1 to 1,000,000,000
    shelf-or-back-room: line 5: the units must be a whole number from 1 to 1,000,000,000
    shelf-or-back-room: line 6: the expiry date must be a real date, written as 2027-03-01

    """
  expect_night(example, input, CommandResult { exit_code: 1, stdout, stderr })
}

test "a case is a repeat in joined files that each begin with a byte-order mark" with scenarios {
  with_store(example, () => {
    expect run_command("store", input: "\u{feff}C1 BEANS 12\r\n".repeat(2)) == CommandResult {
      stdout: "C1 BEANS 12 -> 12 to shelf A1\nC1 BEANS 12 -> 12 to shelf A1 | already scanned\n",
    }
  })
}

test "a blank line with a byte-order mark is skipped, and counts in line numbers" with scenarios {
  stdout = "C1 BEANS 24 -> 24 to shelf A1\nC2 BEANS 6 -> 6 to shelf A1\n"
  with_store(example, () => {
    input = "C1 BEANS 24\n\u{feff}\n\u{feff} \t\r\n\u{feff}C2 BEANS 6\n\u{feff}"
    expect run_command("store", input: input) == CommandResult { stdout }
    expect run_command("store", input: "C1 BEANS 24\n\u{feff}\n\u{feff}C2 BEANS\nC2 BEANS 6\n")
      == CommandResult {
        exit_code: 1,
        stdout,
        stderr: "shelf-or-back-room: line 3: expected CASE SKU UNITS, and then an expiry date if there is one\n",
      }
  })
}

table SampleLine | text: Str {
  empty          | ""
  blank          | " \t\u{c}\r"
  scan           | "C1 BEANS 24"
  indented       | " C2 BEANS 24"
  correction     | "cancel C1"
  malformed      | "C3 BEANS"
  invisible      | "\u{200b}"
}

test "a byte-order mark at the start of any line changes nothing" (lines: List<(Bool, SampleLine)>)
    with scenarios {
  plain = lines.map(((_, line)) => line.text).join("\n")
  marked = lines.map(((has_mark, line)) => "{if has_mark { "\u{feff}" } else { "" }}{line.text}")
  with_store(example, () => {
    expect run_command("store", input: marked.join("\n")) == run_command("store", input: plain)
  })
}
