// Commands that use one store at once.
import server/scenarios {
  CommandResult, check_concurrent, main_host, run_command, start_command, wait, write_file,
}
import ./helpers { with_store }
import ./samples {
  Action, history, history_cases, history_files, reads, withdrawn_file, withdrawn_row,
}

test "two commands at once act as if one ran after the other" (first: Action, second: Action)
    with scenarios {
  with_store(history, () => check_concurrent(first.command, second.command, reads))
}

test "an import and a withdrawal of its rows act as if one ran after the other" with scenarios {
  importing = "db import in.csv"
  (first, second) = each((importing, "db withdraw W1 W2"), ("db withdraw W1 W2", importing))
  with_store(history, () => {
    write_file("in.csv", "{withdrawn_row}W1,Ash,Birch,2027-01-04,\nW2,Birch,Cedar,2027-01-05,\n")
    check_concurrent(first, second, reads)
  })
}

// Has every call on the file at `path` wait, until this is called with none.
fn stall(path: Text?) { _ = main_host().edit_disk(disk => disk.stall(path)) }

test "a withdrawal doesn't wait for a slow trace" with scenarios {
  with_store(history, () => {
    stall("db/000004.by-sender")
    trace = start_command("db forward Ash --brief")
    wait(1s)
    expect trace.exit_code() is none
    expect start_command("db withdraw W2").wait_for_exit(5s) == 0

    stall(none)
    expect trace.wait_for_exit(5s) == 0
    expect trace.stdout() == "2027-01-04 Birch\n2027-01-05 Cedar\n2027-01-06 Elm\n"
  })
}

// Pauses a reader as it comes to one of the files, and makes a whole change in the meantime.
test "no reader holds up a change, and each answers as of before it or after it" with scenarios {
  question = each(
    "forward Ash",
    "backward Elm",
    "forward Elm",
    "outbreak forward cases.csv",
    "list",
    "status",
    "verify",
  )
  paths = history_files + [withdrawn_file]
  path = paths[each(0..paths.size)]
  change = each(Action.add, Action.withdraw, Action.rename, Action.seal, Action.merge)
  with_store(history, () => {
    write_file("cases.csv", history_cases)
    before = run_command("db {question}")
    stall(path)
    reader = start_command("db {question}")
    wait(1s)
    reader.signal(:stop)
    stall(none)
    expect start_command(change.command).wait_for_exit(5s) == 0

    reader.signal(:cont)
    exit_code = reader.wait_for_exit(5s) else panic("the reader should have finished")
    outcome = CommandResult { exit_code, stdout: reader.stdout(), stderr: reader.stderr() }
    expect outcome == before or outcome == run_command("db {question}")
  })
}
