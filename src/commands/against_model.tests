// Random adds, imports, withdrawals and renames, compared with the model's register.
import random
import server/scenarios { run_command }
import ../model { Register }
import ../movement { Movement, Name, date_of }
import ../movement_csv
import ./helpers { imported, output, with_store }
import ./samples { header }

// Draws one of a few versions of a few movements, so that rows often match, or differ in one field.
fn draw_row(edit rng: random.Rng) -> Movement {
  reference: Name = "W{rng.below(3)}"
  usual = Movement { reference, sender: "Ash", receiver: "Birch", departed: 2, arrived: 3 }
  match rng.below(8) {
    0 => Movement { ..usual, sender: "Cedar" }
    1 => Movement { ..usual, receiver: "Cedar" }
    2 => Movement { ..usual, departed: 1 }
    3 => Movement { ..usual, arrived: 2 }
    else => usual
  }
}

fn movement_count(count: Int) -> Text { count.with_noun("movement", "movements") }

fn csv_of(rows: [Movement]) -> Text { header + rows.map(row => movement_csv.row(row)).join("") }

// Imports the rows into the store and the model, and returns whether they were accepted.
fn check_import(rows: [Movement], edit expected: Register) -> Bool {
  (added, withdrawn) = expected.import_rows(rows) else {
    expect run_command("db import -", input: csv_of(rows)).exit_code == 1
    return false
  }

  repeats = rows.size - added - withdrawn
  repeated = repeats.with_noun("repeat", "repeats")
  taken_back = withdrawn.with_noun("withdrawn movement", "withdrawn movements")
  skipped = match (repeats, withdrawn) {
    (0, 0) => ""
    (_, 0) => ", and skipped {repeated}"
    (0, _) => ", and skipped {taken_back}"
    else => ", and skipped {repeated} and {taken_back}"
  }

  expect imported(csv_of(rows)) == "added {movement_count(added)}{skipped}\n"
  true
}

const new_names: List<Name> = ["Ash", "Birch", "Cedar", "Dale"]

fn check_rename(old_name: Name, new_name: Name, edit expected: Register) {
  command = "rename {old_name} {new_name}"
  if expected.rename(old_name, new_name) is some(count) {
    expect output(command) == "renamed {old_name} to {new_name} in {movement_count(count)}\n"
  } else {
    expect run_command("db {command}").exit_code == 1
  }
}

test "imports agree with the model, and no file changes anything twice" (seed: u32) with scenarios {
  with_store([], () => {
    var rng = random.new(seed), expected = Register {}, files = List<List<Movement>>()
    for _ in 0..25 {
      row = draw_row(edit rng)
      match rng.below(11) {
        0 => _ = output("seal")
        1 => _ = output("merge")
        2 => {
          dates = "{date_of(row.departed)} {date_of(row.arrived)}"
          outcome = run_command("db add {row.reference} {row.sender} {row.receiver} {dates}")
          expect outcome.exit_code == if expected.add([row]) is none { 1 } else { 0 }
        }
        3..=5 => {
          outcome = run_command("db withdraw {row.reference}")
          expect outcome.exit_code == if expected.withdraw([row.reference]) { 0 } else { 1 }
        }
        6 | 7 => {
          old_name = if rng.below(2) == 0 { row.sender } else { row.receiver }
          check_rename(old_name, new_names[rng.below(new_names.size)], edit expected)
        }
        else => {
          rows = [row] + List.filled_by(rng.below(3), _ => draw_row(edit rng))
          if check_import(rows, edit expected) { files.push(rows) }
        }
      }
    }

    before = output("list")
    expect before == csv_of(expected.live.sorted_by(movement => movement.reference[..]))

    // A rename can leave a withdrawn movement going nowhere, which no row may.
    files.push(expected.withdrawn.filter(row => row.sender != row.receiver))
    for rows in files {
      expect check_import(rows, edit expected) and output("list") == before
    }
  })
}
