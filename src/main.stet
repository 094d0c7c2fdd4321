// shelf-or-back-room STORE [--journal FILE]
//
// Loads the store, and then answers each scan or correction on standard input as it arrives.
import cli
import io
import system
import ./journal { Journal }
import ./journal_format { Unusable }
import ./line { Unreadable, is_blank }
import ./night { Conflict, Night, NoCase, Reply }
import ./request { Request }
import ./shelf { Shelf }
import ./store { NoRow }
import ./store_files { Invalid, StoreFiles }

const program = "shelf-or-back-room"

// Nothing is shown but the reply to the latest line, and no file is written but by the journal.
claim before io.write_stdout(shown) {
  last reply_to_line returned some(reply) and shown == "{reply.text()}\n".bytes
}

claim never uses Stdout except [io.write_stdout, cli.read, cli.report]
claim never uses files except [files.read, Journal.open, Journal.reply]

// Tells a night stocker where each delivery case goes. Each line of standard input is a scan:
// CASE SKU UNITS [EXPIRES], such as C104 MILK 18 2027-01-15. Or it's a correction: cancel CASE, or
// count SHELF SKU UNITS [EXPIRES].
data Options {
  store: cli.File,     // the folder with products.csv, shelves.csv and counts.csv
  journal: cli.File?,  // keep tonight's cases in FILE, for a restart or for other scanners
}

Options is cli.Cli { store as "STORE", journal as "--journal FILE" }

table Outcome  | exit_code: u8 {
  all_answered | 0
  some_refused | 1
  stopped      | 2
}

fn complain(message: Str) { Log.line("{system.unquoted_line("{program}: {message}")}") }

fn read_store_files(folder: Path) -> StoreFiles {
  StoreFiles {
    products: io.read_text("{folder}/products.csv"),
    shelves: io.read_text("{folder}/shelves.csv"),
    counts: io.read_text("{folder}/counts.csv"),
  }
}

fn warn_if_overfull(name: Str, shelf: Shelf) {
  if shelf.space.is_overfull() {
    complain("{name} will be given nothing, since its counts and facings need more than its width")
  }
}

// Returns none if the line is refused, after saying why.
fn reply_to_line(line: [u8], number: Int, edit night: Night, edit journal: Journal?) -> Reply? {
  proved require journal is not some(kept) or kept.is_for(night)
  claim journal is not some(kept) or kept.is_for(night)
  claim night.follows(old night) and (journal is none) == (old journal is none)
  claim if succeeds and result is some(reply) {
    Request.parse(line) returns asked and reply.request() == asked and night.bears_out(reply)
  }

  claim if succeeds and result is some(reply) and journal is not none {
    last Journal.reply returned given and given == reply
  }

  // A line is refused only if it can't be read, or the night refuses it.
  claim if succeeds and result is none { Request.parse failed _ or Night.reply failed _ }

  // After a failure of the journal, the night may be ahead of it.
  claim if succeeds {
    not (Journal.reply failed io.Error) and not (Journal.reply failed Unusable)
  }

  {
    request = Request.parse(line)
    if edit journal is some(file) { file.reply(edit night, request) } else { night.reply(request) }
  } catch e {
    reason: Text = match e {
      Unreadable(problem) => problem.message
      Conflict(conflict) => "this case was already scanned as {conflict.first.text()}"
      NoCase(missing) => "there's no standing case {missing.code}"
      NoRow(missing) => "counts.csv has no row for {missing.sku} on {missing.shelf}"
      Unusable(problem) => fail problem
      io.Error(error) => fail error
    }

    complain("line {number}: {reason}")
    none
  }
}

fn run(options: Options) -> Outcome {
  // There's one night, and if a journal was asked for, it gives every reply.
  claim Night.new.calls.size <= 1
  claim before reply_to_line(_, _, _, given) { (given is none) == (options.journal is none) }
  claim before reply_to_line(_, _, _, _) { reply_to_line never failed }

  files = read_store_files(options.store.path())
  var night = Night(files.parse()), journal: Journal? = none
  if options.journal is some(file) {
    journal = Journal.open(file.path(), journal_format.header(files), edit night)
  }

  for name, shelf in night.store.shelves { warn_if_overfull(name, shelf) }

  var outcome = Outcome.all_answered, line_number = 0
  io.each_stdin_line(line => {
    line_number += 1
    if is_blank(line) { return }

    if reply_to_line(line, line_number, edit night, edit journal) is some(reply) {
      if reply is :counted(counted) {
        warn_if_overfull(counted.count.shelf, night.store.shelf(counted.count.shelf))
      }

      io.write_stdout("{reply.text()}\n")
    } else {
      outcome = :some_refused
    }
  })

  outcome
}

fn main() -> u8 {
  options = cli.read<Options>(program) catch e { return cli.report(e) }
  outcome = run(options) catch e {
    match e {
      Invalid(invalid) => complain("{invalid.file}: {invalid.reason}")
      Unusable(problem) => complain("the --journal file {problem.message}")
      io.Error(error) => complain(error.unquoted())
    }

    Outcome.stopped
  }

  outcome.exit_code
}
