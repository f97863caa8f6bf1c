// The command line of movegraph.
import cli
import io
import system
import time
import ./checked
import ./csv_input
import ./log
import ./manifest
import ./movement { Day, Flaw, Movement, Name, Span, first_day, last_day }
import ./movement_csv
import ./order { Order }
import ./outbreak/outbreak { Markets, Outbreak, StepLimit }
import ./outbreak/outbreak_csv
import ./query { Direction, Query }
import ./report
import ./sealed_file
import ./segment
import ./store
import ./withdrawals

// A store's files are only read by the two functions that test a checksum.
claim never uses system.Disk.read_at except [checked.read, manifest.Manifest.load, read_csv]
claim never uses system.Fs.read except [checked.read, manifest.Manifest.load, read_csv]

// They're only changed by these.
claim never uses files except [
  files.read,
  io.lock,
  io.make_folders,
  io.sync_parent,
  log.Log.append,
  withdrawals.Withdrawals.append,
  segment.Segment.write,
  sealed_file.Writer.add,
  manifest.Manifest.save,
  store.remove_unused,
]

claim never uses store.remove_unused except [store.change]

// Nothing is published until all that was written has been synced.
claim before manifest.Manifest.save(_, _) {
  after io.File.write_at returned _ { io.File.sync returned _ }
}

// Console.print can't fail, so output that it lost would end the program like a panic.
claim never uses Console except [io.with_stdout, cli.read, cli.report]

// Stores movements of livestock, and traces the contacts between properties.
data Options { store: cli.File, command: Command }

Options is cli.Cli { store as "STORE", command as "COMMAND" }

type Command =
  | init  // create an empty store
  // log a movement, which arrived on the day that it left unless ARRIVED is given
  | add(reference: Name, sender: Name, receiver: Name, departed: time.Date, arrived: time.Date?)
  // log every movement in a CSV file that hasn't been withdrawn, or none if one is wrong
  | import_csv(file: cli.FileOrDash)
  | withdraw(references: References)  // take back movements that never happened
  | rename(old: Name, new: Name)      // put a misspelt property right in all its movements
  | seal                              // move the logged movements into sealed files
  | merge                             // merge the sealed files, and drop withdrawn movements
  // list the properties that the farm's stock could have reached
  | forward(farm: Name, Tracing<NoLimits>)
  // list the properties whose stock could have reached the farm
  | backward(farm: Name, Tracing<NoLimits>)
  | outbreak(OutbreakCommand)  // trace many infected properties at once
  | list(Listing)              // print every movement as CSV
  | status                     // list the segments, with their dates
  | verify                     // check every file, and that both directions have the same movements

Command is cli.Cli { import_csv as "import" }

type References = List<Name> where it.size > 0

// The options of any trace. An outbreak adds its own `limits`, which the help lists before --brief.
data Tracing<Limits> {
  since: time.Date?,  // use only movements that arrived on or after this day
  until: time.Date?,  // use only movements that arrived on or before this day
  limits: Limits,
  brief: Bool,  // leave out the chains
} where first_day(since) <= last_day(until), "--since is after --until"

Tracing<Limits: cli.Cli> is cli.Cli { since as "--since DATE", until as "--until DATE" }

fn Tracing.window(self) -> Span { Span { first: first_day(@since), last: last_day(@until) } }

data NoLimits {}

// CASES is a CSV file with the columns property, since and until.
type OutbreakCommand =
  // list the properties that the cases' stock could have reached
  | forward(cases: cli.FileOrDash, OutbreakOptions)
  // list the properties whose stock could have reached the cases
  | backward(cases: cli.FileOrDash, OutbreakOptions)

data OutbreakOptions {
  tracing: Tracing<OutbreakLimits>,
  csv: Bool,  // print a row of CSV for each contact
}

data OutbreakLimits {
  markets: cli.File?,  // a CSV file of each market's property, and the most days that stock stays
  steps: StepLimit?,   // use only chains of at most N movements
}

OutbreakLimits is cli.Cli { markets as "--markets FILE", steps as "--steps N" }

data Listing {
  order: Order = :reference,  // what to sort by
}

Listing is cli.Cli { order as "--by" }

fn read_options() -> Options {
  options = cli.read<Options>("movegraph", reject_repeats: true)

  // That only refuses a repeat of an option that takes a value, and not of a flag.
  var given = Set<Text>()
  for argument in Env.args() {
    word: Text = "{argument}"
    if word == "--" { break }  // The rest are operands.
    if word.starts_with("--") and not given.add(word) {
      fail cli.invalid("movegraph", "{system.unquoted_line(word)} was given twice")
    }
  }

  options
}

// Reads standard input if there's no file.
fn read_csv(file: Path?) -> List<u8> { io.reader_or_stdin(file).read_all() }

fn read_movements(file: Path?) -> List<Movement> { movement_csv.parse(read_csv(file)) }

fn print_line(line: Str) { io.with_stdout(print => print("{line}\n")) }

fn add(folder: Path, movement: Movement) {
  added = store.change(folder, (edit opened) => opened.add([movement]))
  print_line(report.added(added, repeats: 1 - added, withdrawn: 0))
}

fn import_rows(folder: Path, take rows: List<Movement>) {
  given = rows.size
  store.Imported { added, withdrawn } =
    store.change(folder, (edit opened) => opened.import_rows(rows))
  print_line(report.added(added, repeats: given - added - withdrawn, withdrawn: withdrawn))
}

fn withdraw(folder: Path, references: Set<Name>) {
  store.change(folder, (edit opened) => opened.withdraw(references))
  print_line(report.withdrew(references.size))
}

fn rename(folder: Path, old_name: Name, new_name: Name) {
  changed = store.change(folder, (edit opened) => opened.rename(old_name, new_name))
  print_line(report.renamed(old_name, new_name, changed))
}

fn seal(folder: Path) {
  sealed = store.change(folder, (edit opened) => opened.seal())
  print_line(report.sealed(sealed))
}

fn merge(folder: Path) {
  merged = store.change(folder, (edit opened) => opened.merge())
  print_line(report.merged(merged.segments, merged.dropped))
}

fn trace_farm(folder: Path, direction: Direction, farm: Name, tracing: Tracing<NoLimits>) {
  query = Query { direction, farm, window: tracing.window() }
  found = store.read(folder, opened => opened.trace(query))
  tracing.print_contacts(found.list(), name => found.chain(name))
}

fn trace_outbreak(folder: Path, direction: Direction, file: Path?, options: OutbreakOptions) {
  tracing = options.tracing
  cases = outbreak_csv.parse_cases(read_csv(file))
  markets = match tracing.limits.markets {
    some(listed) => outbreak_csv.parse_markets(read_csv(listed.path()))
    none => Markets()
  }

  asked = Outbreak(direction, cases, markets, tracing.window(), tracing.limits.steps)
  found = store.read(folder, opened => opened.trace_outbreak(asked))
  if options.csv {
    io.with_stdout(print => outbreak_csv.print_exposures(found, print))
  } else {
    tracing.print_contacts(found.list(), name => found.chain(name))
  }
}

fn Tracing.print_contacts(self, contacts: [(Day, Name)], chain_of: fn(Str) -> List<Movement>) {
  io.with_stdout(print => report.print_contacts(contacts, not @brief, chain_of, print))
}

fn list(folder: Path, order: Order) {
  view = store.read(folder, opened => opened.view(order))
  io.with_stdout(print => {
    print(movement_csv.header)
    view.each(movement => print(movement_csv.row(movement)))
  })
}

fn run(folder: Path, command: Command) {
  match command {
    :init => store.create(folder)
    :add(reference, sender, receiver, departed, arrived) => {
      add(folder, Movement(reference, sender, receiver, departed, arrived else departed))
    }
    :import_csv(file) => import_rows(folder, read_movements(file.path()))
    :withdraw(references) => withdraw(folder, Set.of(references))
    :rename(old_name, new_name) => rename(folder, old_name, new_name)
    :seal => seal(folder)
    :merge => merge(folder)
    :forward(farm, options) => trace_farm(folder, :forward, farm, options)
    :backward(farm, options) => trace_farm(folder, :backward, farm, options)
    :outbreak(:forward(cases, options)) => trace_outbreak(folder, :forward, cases.path(), options)
    :outbreak(:backward(cases, options)) => trace_outbreak(folder, :backward, cases.path(), options)
    :list(options) => list(folder, options.order)
    :status => {
      status = store.read(folder, report.status)
      print_line(status)
    }
    :verify => {
      count = store.read(folder, opened => opened.verify())
      print_line(report.verified(count))
    }
  }
}

// The exit codes. A wrong command line exits with 2.
const refused: u8 = 1
const file_trouble: u8 = 3

fn complain(exit_code: u8, message: Str) -> u8 {
  io.report(exit_code, "movegraph: {system.unquoted_line(message)}")
}

fn main() -> u8 {
  options = read_options() catch e { return cli.report(e) }
  run(options.store.path(), options.command) catch failure {
    return match failure {
      Flaw(flaw) => complain(refused, flaw.message)
      csv_input.BadInput(bad) => complain(refused, bad.problem)
      store.Refusal(refusal) => complain(refused, refusal.message())
      checked.Damaged(damage) =>
        complain(file_trouble, "{damage.file} is damaged: {damage.problem}")
      io.Error(error) => complain(file_trouble, error.unquoted())
    }
  }

  0
}
