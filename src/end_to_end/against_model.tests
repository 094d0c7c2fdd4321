// Generated nights, whose every answer is compared with the slow model in src/model.tests.
import server/scenarios { HostProcess, becomes_true, power_loss, run_command, start_command }
import ../main { journaled, with_store }
import ../model { Delivery, Model, Step, World }
import ../store_files { StoreFiles }

type Scanner = Int where 0 <= it <= 2
type Mishap = nothing | killed | power_cut
data Turn { scanner: Scanner, delivery: Delivery, mishap: Mishap }

fn store_of(model: Model) -> StoreFiles {
  (product_rows, shelf_rows, count_rows) = model.files()
  StoreFiles { products: product_rows, shelves: shelf_rows, counts: count_rows }
}

fn is_overfull_report(line: Str) -> Bool { line.contains("will be given nothing") }

// A place that a count has left overfull is reported again whenever a scanner starts.
fn complaints_of(scanner: HostProcess) -> Text {
  scanner.stderr().lines().filter(line => not is_overfull_report(line)).join("\n")
}

fn expect_as_model(scanner: HostProcess, step: Step, edit model: Model) {
  (shown, complaints) = (scanner.stdout(), complaints_of(scanner))
  scanner.type_text("{step.line()}\n")
  expect becomes_true(1s, () => scanner.stdout() != shown or complaints_of(scanner) != complaints)
  if model.reply(step) is some(lines) {
    expect scanner.stdout() == "{shown}{lines}\n" and complaints_of(scanner) == complaints
  } else {
    expect scanner.stdout() == shown
    expect complaints_of(scanner)[complaints.size..].contains(match step {
      :deliver(delivery) => "already scanned as C{delivery.case} "
      :cancel(case) => "no standing case C{case}"
      :tally(tally) => "no row for P{tally.sku} on S{tally.place}"
    })
  }
}

// Every turn is taken twice, the second time by another scanner. Its extra step is a third one's.
fn expect_one_night(world: World, turns: [Turn], extra_steps: [Step?]) {
  var model = Model(world)
  with_store(store_of(model), () => {
    var scanners = List.filled_by(3, _ => start_command(journaled))
    for round in 0..2 {
      for number, turn in turns {
        at = (turn.scanner + round) % 3
        expect_as_model(scanners[at], :deliver(turn.delivery), edit model)
        if extra_steps[number] is some(step) {
          expect_as_model(scanners[(at + 2) % 3], step, edit model)
        } else {
          expect not is_overfull_report(scanners[at].stderr())
        }

        match turn.mishap {
          :nothing => {}
          :killed => {
            scanners[at].signal(:kill)
            scanners[at] = start_command(journaled)
          }
          :power_cut => {
            power_loss()
            scanners = List.filled_by(3, _ => start_command(journaled))
          }
        }
      }
    }
  })
}

test "three scanners that restart at any time answer as one model does" (
  world: World,
  turns: [Turn; 8],
) with scenarios {
  expect_one_night(world.crowded(), turns, List.filled(turns.size, none))
}

test "three scanners that take corrections and restart answer as one model does" (
  world: World,
  turns: [Turn; 6],
  steps: [Step; 6],
) with scenarios {
  numbered = List.filled_by(6, at => Turn {
    ..turns[at],
    delivery: Delivery { ..turns[at].delivery, case: at },
  })

  extra_steps = List.filled_by(6, at => some(steps[at].among(at + 1)))
  expect_one_night(each(world.crowded(), world.under_ledges()), numbered, extra_steps)
}

test "a place is reported whenever the model finds it overfull" (world: World, steps: [Step; 16])
    with scenarios {
  var model = Model(world)
  with_store(store_of(model), () => {
    var overfull = [0, 1, 2, 3].filter(at => model.is_overfull(at))
    for step in steps {
      if model.reply(step) is not none
          and step is :tally(tally)
          and model.is_overfull(tally.place) {
        overfull.push(tally.place)
      }
    }

    stderr = run_command("store", input: steps.map(step => step.line()).join("\n")).stderr
    reports = stderr.lines().filter(line => is_overfull_report(line))
    expect reports.size == overfull.size
    for at, report in reports { expect report.contains(" S{overfull[at]} ") }
  })
}
