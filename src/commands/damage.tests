// Files that are damaged, missing or put back.
import server/scenarios { CommandResult, read_file_bytes, remove_file, run_command, write_file }
import ./helpers { imported, output, refusal, with_store }
import ./samples { header, history, history_cases, history_files, withdrawn_file, withdrawn_row }

type HistoryFile = Int where 0 <= it < history_files.size

fn bytes_of(path: Str) -> List<u8> {
  read_file_bytes(path) else panic("the history writes this file")
}

// Flips these bits in one byte of a file, or cuts the file there if `flip` has none.
fn damage(path: Str, position: u16, flip: u8) {
  var contents = bytes_of(path)
  at = Int(position) % contents.size
  if flip == 0 { contents.truncate(at) } else { contents[at] ^= flip }
  write_file(path, contents)
}

test "damage is reported, and never changes an answer" (file: HistoryFile, position: u16, flip: u8)
    with scenarios {
  with_store(history, () => {
    write_file("cases.csv", history_cases)
    questions = [
      "forward Ash",
      "backward Elm",
      "outbreak forward cases.csv",
      "outbreak backward cases.csv",
      "list",
      "list --by sender",
      "list --by receiver",
    ]
    answers = questions.map(question => output(question))

    path = history_files[file]
    damage(path, position, flip)

    for command in ["verify", "merge"] {
      outcome = run_command("db {command}")
      expect outcome.exit_code == 3 and outcome.stderr.contains("{path} is damaged")
    }

    for i, question in questions {
      outcome = run_command("db {question}")
      expect if outcome.exit_code == 0 {
        outcome.stdout == answers[i]
      } else {
        outcome.exit_code == 3
      }
    }
  })
}

test "damage to the withdrawals stops just the commands that need them" (position: u16, flip: u8)
    with scenarios {
  with_store(history, () => {
    questions = ["forward Ash", "backward Elm", "list", "status"]
    answers = questions.map(question => output(question))

    damage(withdrawn_file, position, flip)

    for command in ["verify", "withdraw W1", "rename Ash Oak", "import -"] {
      outcome = run_command("db {command}", input: withdrawn_row)
      expect outcome.exit_code == 3 and outcome.stderr.contains("{withdrawn_file} is damaged")
    }

    expect questions.map(question => output(question)) == answers
  })
}

test "missing withdrawals aren't taken for none" with scenarios {
  with_store(history, () => {
    remove_file(withdrawn_file)
    command = each("verify", "withdraw W1", "rename Ash Oak", "import -")
    expect run_command("db {command}", input: withdrawn_row) == CommandResult {
      exit_code: 3,
      stderr: "movegraph: {withdrawn_file}: no such file or folder\n",
    }
  })
}

test "a missing file isn't taken for an empty one" with scenarios {
  // Without its manifest, a folder isn't a store.
  path = history_files[each(1..history_files.size)]
  with_store(history, () => {
    remove_file(path)
    for command in ["verify", "merge"] {
      expect run_command("db {command}")
        == CommandResult { exit_code: 3, stderr: "movegraph: {path}: no such file or folder\n" }
    }
  })
}

test "putting back an older manifest with its files restores a backup" with scenarios {
  with_store(history, () => {
    before = output("list")
    backup = (history_files + [withdrawn_file]).map(path => (path, bytes_of(path)))

    later = "{header}W8,Cedar,Dale,2027-01-08,\n"
    _ = imported(later)
    for command in ["seal", "withdraw W1 W8", "merge"] { _ = output(command) }
    for (path, contents) in backup { write_file(path, contents) }

    expect output("verify") == "verified 3 movements\n"
    expect output("list") == before
    expect imported(withdrawn_row) == "added 0 movements, and skipped 1 withdrawn movement\n"
    expect imported(later) == "added 1 movement\n"
  })
}

test "a store that has lost its manifest isn't started afresh" with scenarios {
  with_store(history, () => {
    remove_file("db/manifest")
    expect run_command("db init") == refusal("a new store needs an empty folder")
  })
}

test "a change that needs a damaged file isn't made" with scenarios {
  with_store(history, () => {
    before = output("list")
    path = "db/000002.by-reference"
    whole = bytes_of(path)
    damage(path, position: 0, flip: 1)
    command = each("add W1 Ash Dale 2027-01-04", "withdraw W1 W2", "rename Ash Oak", "merge")
    expect run_command("db {command}") == CommandResult {
      exit_code: 3,
      stderr: "movegraph: {path} is damaged: a checksum doesn't match\n",
    }

    write_file(path, whole)
    expect output("list") == before
  })
}

test "a whole file in the wrong place is damage too" with scenarios {
  with_store(history, () => {
    write_file("db/000004.by-receiver", bytes_of("db/000004.by-sender"))
    expect run_command("db backward Elm") == CommandResult {
      exit_code: 3,
      stderr: "movegraph: db/000004.by-receiver is damaged: a checksum doesn't match\n",
    }
  })
}
