// Tests of the command line and the store's folder. Each other subject has a file in commands/.
import server/scenarios { CommandResult, run_command, write_file }
import ./commands/helpers { output, refusal, with_store }
import ./commands/samples { district, history_cases }

test "a mistyped folder isn't taken for an empty store" with scenarios {
  with_store([], () => {
    expect run_command("bd {each("list", "add W1 Ash Birch 2027-01-04")}")
      == refusal("there's no store in that folder (init creates one)")
  })
}

test "a store's folder can be spelled in any way" with scenarios {
  folder = each("db/", "./db", "db/.", "db/./", "db/../db")
  with_store([], () => {
    expect run_command("{folder} init") == CommandResult {}
    expect run_command("{folder} add W1 Ash Birch 2027-01-04")
      == CommandResult { stdout: "added 1 movement\n" }
    expect run_command("{folder} verify") == CommandResult { stdout: "verified 1 movement\n" }
  })
}

test "init leaves a store or other files alone" with scenarios {
  with_store(["add W1 Ash Birch 2027-01-04", "init"], () => {
    expect output("list").contains("W1")
    write_file("photos/ewe.jpg", "baa")
    expect run_command("photos init") == refusal("a new store needs an empty folder")
  })
}

test "a trace and an outbreak give the same help for the options that they share" with scenarios {
  with_store([], () => {
    expect output("forward --help") == """
      usage: movegraph STORE forward [options] FARM
      list the properties that the farm's stock could have reached
        --since DATE  use only movements that arrived on or after this day
        --until DATE  use only movements that arrived on or before this day
        --brief       leave out the chains
        -h, --help

      """

    expect output("outbreak forward --help") == """
      usage: movegraph STORE outbreak forward [options] CASES
      list the properties that the cases' stock could have reached
        --since DATE    use only movements that arrived on or after this day
        --until DATE    use only movements that arrived on or before this day
        --markets FILE  a CSV file of each market's property, and the most days that stock stays
        --steps N       use only chains of at most N movements (at least 1)
        --brief         leave out the chains
        --csv           print a row of CSV for each contact
        -h, --help

      """
  })
}

test "an option that's given twice is a wrong command line" with scenarios {
  way = each("forward", "backward")
  (command, option) = each(
    ("{way} Ash --since 2027-01-01 --since 2027-01-05", "--since"),
    ("{way} --until=2027-01-05 Ash --until 2027-01-05", "--until"),
    ("{way} Ash --brief --brief", "--brief"),
    ("outbreak {way} - --markets a.csv --markets b.csv", "--markets"),
    ("outbreak {way} - --steps 1 --csv --steps 2", "--steps"),
    ("outbreak {way} - --csv --csv", "--csv"),
    ("list --by sender --by receiver", "--by"),
  )

  with_store(district, () => {
    outcome = run_command("db {command}", input: history_cases)
    expect (outcome.exit_code, outcome.stdout) == (2, "")
    expect outcome.stderr.contains("{option} was given twice")
  })
}

test "an operand or a value that comes twice isn't taken for an option" with scenarios {
  with_store(["add -- --brief --brief Birch 2027-01-04 2027-01-04"], () => {
    expect output("forward --since 2027-01-04 --until 2027-01-04 --brief -- --brief")
      == "2027-01-04 Birch\n"
  })
}
