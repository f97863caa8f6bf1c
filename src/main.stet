// The command line of movegraph.
import cli
import io
import system
import time
import ./checked
import ./movement { Flaw, Movement, Name }
import ./movement_csv
import ./store

// Stores movements of livestock, and traces the contacts between properties.
data Options { store: cli.File, command: Command }

Options is cli.Cli { store as "STORE", command as "COMMAND" }

type Command =
  | init  // create an empty store
  // log a movement, which arrived on the day that it left unless ARRIVED is given
  | add(reference: Name, sender: Name, receiver: Name, departed: time.Date, arrived: time.Date?)
  | list  // print every movement as CSV

fn add(folder: Path, take movements: List<Movement>) {
  given = movements.size
  added = store.change(folder, (edit opened) => opened.add(movements))
  repeats = if added < given {
    ", and skipped {(given - added).with_noun("repeat", "repeats")}"
  } else {
    ""
  }

  Console.print("added {added.with_noun("movement", "movements")}{repeats}")
}

fn list(folder: Path) {
  movements = store.open(folder).logged.sorted_by(movement => movement.reference[..])
  io.with_stdout(print => {
    print(movement_csv.header)
    for movement in movements { print(movement_csv.row(movement)) }
  })
}

fn run(folder: Path, command: Command) {
  match command {
    :init => store.create(folder)
    :add(reference, sender, receiver, departed, arrived) => {
      add(folder, [Movement(reference, sender, receiver, departed, arrived else departed)])
    }
    :list => list(folder)
  }
}

// The exit codes. A wrong command line exits with 2.
const refused: u8 = 1
const file_trouble: u8 = 3

fn report(exit_code: u8, message: Str) -> u8 {
  io.report(exit_code, "movegraph: {system.unquoted_line(message)}")
}

fn main() -> u8 {
  options = cli.read<Options>("movegraph") catch e { return cli.report(e) }
  run(options.store.path(), options.command) catch failure {
    return match failure {
      Flaw(flaw) => report(refused, flaw.message)
      store.Refusal(refusal) => report(refused, refusal.message())
      checked.Damaged(damage) => report(file_trouble, "{damage.file} is damaged: {damage.problem}")
      io.Error(error) => report(file_trouble, error.unquoted())
    }
  }

  0
}
