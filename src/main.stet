// shelf-or-back-room STORE
//
// Loads the store, and then answers each scan on standard input as it arrives.
import cli
import io
import system
import ./night { Conflict, Night }
import ./scan { Scan, Unreadable }
import ./store_files { Invalid, StoreFiles }

const program = "shelf-or-back-room"

// Tells a night stocker where each delivery case goes. Each line of standard input is a scan:
// CASE SKU UNITS [EXPIRES], such as C104 MILK 18 2027-01-15.
data Options {
  store: cli.File,  // the folder with products.csv, shelves.csv and counts.csv
}

Options is cli.Cli { store as "STORE" }

table Outcome  | exit_code: u8 {
  all_answered | 0
  some_refused | 1
  stopped      | 2
}

fn complain(message: Str) { Log.line("{system.unquoted_line("{program}: {message}")}") }

fn read_store_files(folder: Path) -> StoreFiles {
  StoreFiles {
    products: io.read_text("{folder}/products.csv"),
    shelves: io.read_text("{folder}/shelves.csv"),
    counts: io.read_text("{folder}/counts.csv"),
  }
}

fn run(options: Options) -> Outcome {
  store = read_store_files(options.store.path()).parse()
  for name, shelf in store.shelves {
    if shelf.is_overfull() {
      complain(
        "{name} will be given nothing, since its counts and facings need more than its width"
      )
    }
  }

  var night = Night(store), outcome = Outcome.all_answered, line_number = 0
  io.each_stdin_line(line => {
    line_number += 1
    if line.trim().is_empty() { return }

    answer = night.answer(Scan.parse(line)) catch e {
      reason: Text = match e {
        Unreadable(problem) => problem.message
        Conflict(conflict) => "this case was already scanned as {conflict.first.text()}"
      }

      complain("line {line_number}: {reason}")
      outcome = :some_refused
      return
    }

    io.write_stdout("{answer.text()}\n")
  })

  outcome
}

fn main() -> u8 {
  options = cli.read<Options>(program) catch e { return cli.report(e) }
  outcome = run(options) catch e {
    match e {
      Invalid(invalid) => complain("{invalid.file}: {invalid.reason}")
      io.Error(error) => complain(error.unquoted())
    }

    Outcome.stopped
  }

  outcome.exit_code
}
