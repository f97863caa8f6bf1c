// These tests run the real main on a simulated machine.
import codec
import random
import server/scenarios {
  CommandResult, check_all_or_nothing, check_concurrent, count_files_containing, read_file,
  read_file_bytes, remove_file, run_command, write_file, main_host, start_command, wait,
}
import ./model { Register }
import ./movement { date_of }

const header = "reference,sender,receiver,departed,arrived\n"

// Runs a command on the store in db, which has to succeed, and returns what it printed.
fn output(command: Str, input: Str = "") -> Text {
  outcome = run_command("db {command}", input: input)
  expect (outcome.exit_code, outcome.stderr) == (0, "")
  outcome.stdout
}

fn refusal(message: Str) -> CommandResult {
  CommandResult { exit_code: 1, stderr: "movegraph: {message}\n" }
}

// Runs `scene` on a machine with a new store in db, after the `setup` commands.
fn with_store(setup: [Text], scene: fn()) {
  scenarios.run(main, autostart: false, () => {
    _ = output("init")
    for command in setup { _ = output(command) }
    scene()
  })
}

test "movements that are added can be listed" with scenarios {
  with_store([], () => {
    expect output("list") == header
    expect output("add W2 Birch Cedar,North 2027-01-06") == "added 1 movement\n"
    expect output("add W1 Ash Birch 2027-01-04 2027-01-05") == "added 1 movement\n"
    expect output("list")
      == "{header}W1,Ash,Birch,2027-01-04,2027-01-05\nW2,Birch,\"Cedar,North\",2027-01-06,2027-01-06\n"
  })
}

test "a reference names one movement" with scenarios {
  with_store(["add W1 Ash Birch 2027-01-04"], () => {
    expect output("add W1 Ash Birch 2027-01-04") == "added 0 movements, and skipped 1 repeat\n"
    expect run_command("db add W1 Ash Cedar 2027-01-04")
      == refusal("two different movements have the reference W1")
    expect output("list") == "{header}W1,Ash,Birch,2027-01-04,2027-01-04\n"
  })
}

test "an impossible movement is refused" with scenarios {
  with_store([], () => {
    expect run_command("db add W1 Ash Birch 2027-01-04 2027-01-03")
      == refusal("a movement can't arrive before it leaves")
    expect run_command("db add W1 Ash Birch 2027-02-30").exit_code == 2
    expect output("list") == header
  })
}

test "a mistyped folder isn't taken for an empty store" with scenarios {
  with_store([], () => {
    expect run_command("bd {each("list", "add W1 Ash Birch 2027-01-04")}")
      == refusal("there's no store in that folder (init creates one)")
  })
}

test "a store's folder can be spelled in any way" with scenarios {
  folder = each("db/", "./db", "db/.", "db/./", "db/../db")
  with_store([], () => {
    expect run_command("{folder} init") == CommandResult {}
    expect run_command("{folder} add W1 Ash Birch 2027-01-04")
      == CommandResult { stdout: "added 1 movement\n" }
    expect run_command("{folder} verify") == CommandResult { stdout: "verified 1 movement\n" }
  })
}

test "init leaves a store or other files alone" with scenarios {
  with_store(["add W1 Ash Birch 2027-01-04", "init"], () => {
    expect output("list").contains("W1")
    write_file("photos/ewe.jpg", "baa")
    expect run_command("photos init") == refusal("a new store needs an empty folder")
  })
}

const district: List<Text> = [
  "add W1 Ash Birch 2027-01-04 2027-01-06",
  "add W2 Birch Cedar 2027-01-05",  // This left before W1 arrived.
  "add W3 Birch Dale 2027-01-06 2027-01-07",
  "add W4 Ash Dale 2027-01-09",
]

const chain_to_dale = """
    W1: Ash -> Birch, left 2027-01-04, arrived 2027-01-06
    W3: Birch -> Dale, left 2027-01-06, arrived 2027-01-07
  """

test "a trace lists each contact by date, with its chain in the order of travel" with scenarios {
  with_store(district, () => {
    expect output("forward Ash") == """
      2027-01-06 Birch
        W1: Ash -> Birch, left 2027-01-04, arrived 2027-01-06
      2027-01-07 Dale
      {chain_to_dale}

      """

    expect output("backward Dale") == """
      2027-01-07 Ash
      {chain_to_dale}
      2027-01-07 Birch
        W3: Birch -> Dale, left 2027-01-06, arrived 2027-01-07

      """
  })
}

test "a trace's window includes its first and last days" with scenarios {
  with_store(district, () => {
    expect output("forward Ash --brief --since 2027-01-04 --until 2027-01-07")
      == "2027-01-06 Birch\n2027-01-07 Dale\n"
    expect output("forward Ash --brief --since 2027-01-06") == "2027-01-06 Birch\n2027-01-07 Dale\n"
    expect output("forward Ash --brief --since 2027-01-07") == "2027-01-09 Dale\n"
    expect output("forward Ash --brief --until 2027-01-06") == "2027-01-06 Birch\n"
    expect output("backward Dale --brief --since 2027-01-06")
      == "2027-01-07 Ash\n2027-01-07 Birch\n"
    expect output("backward Dale --brief --since 2027-01-07")
      == "2027-01-07 Birch\n2027-01-09 Ash\n"
    expect run_command("db forward Ash --since 2027-01-05 --until 2027-01-04").exit_code == 2
  })
}

const waybills = """
  reference,sender,receiver,departed,arrived
  W1,Ash,Birch,2027-01-04,2027-01-06
  W2,Birch,Cedar,2027-01-06,2027-01-07
  W3,Ash,Dale,2027-01-03,2027-01-04
  W4,Dale,Cedar,2027-01-02,2027-01-05
  W5,Ash,Elm,2026-11-20,2027-01-05
  W6,Birch,Fir,2027-01-05,2027-01-08
  W7,Ash,Birch,2027-01-08,
  W8,Cedar,Gum,2027-01-08,2027-01-10

  """

fn imported(csv: Str) -> Text { output("import -", csv) }

test "stock that was on the road on a trace's first day counts" with scenarios {
  is_sealed = each(false, true)
  with_store([], () => {
    expect imported(waybills) == "added 8 movements\n"
    if is_sealed { expect output("seal") == "sealed 8 movements\n" }
    expect output("forward Ash --since 2027-01-05 --until 2027-01-09") == """
      2027-01-05 Elm
        W5: Ash -> Elm, left 2026-11-20, arrived 2027-01-05
      2027-01-06 Birch
        W1: Ash -> Birch, left 2027-01-04, arrived 2027-01-06
      2027-01-07 Cedar
        W1: Ash -> Birch, left 2027-01-04, arrived 2027-01-06
        W2: Birch -> Cedar, left 2027-01-06, arrived 2027-01-07

      """

    expect output("backward Birch --since 2027-01-05 --brief") == "2027-01-06 Ash\n"
    expect output("backward Cedar --since 2027-01-05") == """
      2027-01-05 Dale
        W4: Dale -> Cedar, left 2027-01-02, arrived 2027-01-05
      2027-01-07 Ash
        W1: Ash -> Birch, left 2027-01-04, arrived 2027-01-06
        W2: Birch -> Cedar, left 2027-01-06, arrived 2027-01-07
      2027-01-07 Birch
        W2: Birch -> Cedar, left 2027-01-06, arrived 2027-01-07

      """
  })
}

test "a mistyped farm isn't taken for one with no contacts" with scenarios {
  with_store(district, () => {
    expect output("forward Dale") == ""
    expect output("backward Ash") == ""
    expect run_command("db forward ash") == refusal("no movement is from or to ash")
  })
}

test "a trace crosses sealed files and the log" with scenarios {
  with_store([district[2], "seal", district[0], district[3], "seal", district[1]], () => {
    expect output("forward Ash").ends_with("2027-01-07 Dale\n{chain_to_dale}\n")
    expect output("backward Dale").starts_with("2027-01-07 Ash\n{chain_to_dale}\n")
    expect output("seal") == "sealed 1 movement\n"
    expect output("seal") == "sealed 0 movements\n"
  })
}

const sale_week = """
  reference,sender,receiver,departed,arrived
  M1,Ash,Mart,2027-01-04,
  M2,Mart,Birch,2027-01-05,
  M3,Mart,Cedar,2027-01-08,
  M4,Birch,Mart,2027-01-11,
  M5,Mart,Dale,2027-01-12,
  M6,Ash,Elm,2027-01-02,2027-01-04
  M7,Ash,Fir,2027-01-06,2027-01-07
  M8,Birch,Gum,2027-01-06,
  M9,Ash,Gum,2027-01-06,2027-01-09
  M10,Gum,"Holly, Upper",2027-01-10,
  M11,Fir,Ash,2027-01-08,
  M12,Ash,Ivy,2027-01-09,

  """

// Runs `scene` on a store of the sale week, first while it's logged and then when it's sealed.
fn with_sale_week(scene: fn()) {
  with_store([], () => {
    write_file("markets.csv", "property,days\nMart,1\nOld Mart,0\n")
    expect imported(sale_week) == "added 12 movements\n"
    scene()
    _ = output("seal")
    scene()
  })
}

fn cases_csv(rows: Str) -> Text { "property,since,until\n{rows}\n" }

fn run_outbreak(arguments: Str, cases: Str) -> CommandResult {
  run_command("db outbreak {arguments}", input: cases_csv(cases))
}

fn outbreak_output(arguments: Str, cases: Str) -> Text {
  output("outbreak {arguments}", cases_csv(cases))
}

const ash_and_fir = "Ash,2027-01-03,2027-01-06\nFir,2027-01-08,"

test "an outbreak keeps to each case's dates and each market's days" with scenarios {
  with_sale_week(() => {
    expect outbreak_output("forward - --markets markets.csv", ash_and_fir) == """
      2027-01-04 Mart
        M1: Ash -> Mart, left 2027-01-04, arrived 2027-01-04
      2027-01-05 Birch
        M1: Ash -> Mart, left 2027-01-04, arrived 2027-01-04
        M2: Mart -> Birch, left 2027-01-05, arrived 2027-01-05
      2027-01-06 Gum
        M1: Ash -> Mart, left 2027-01-04, arrived 2027-01-04
        M2: Mart -> Birch, left 2027-01-05, arrived 2027-01-05
        M8: Birch -> Gum, left 2027-01-06, arrived 2027-01-06
      2027-01-07 Fir
        M7: Ash -> Fir, left 2027-01-06, arrived 2027-01-07
      2027-01-08 Ash
        M11: Fir -> Ash, left 2027-01-08, arrived 2027-01-08
      2027-01-09 Ivy
        M11: Fir -> Ash, left 2027-01-08, arrived 2027-01-08
        M12: Ash -> Ivy, left 2027-01-09, arrived 2027-01-09
      2027-01-10 Holly, Upper
        M9: Ash -> Gum, left 2027-01-06, arrived 2027-01-09
        M10: Gum -> Holly, Upper, left 2027-01-10, arrived 2027-01-10
      2027-01-12 Dale
        M1: Ash -> Mart, left 2027-01-04, arrived 2027-01-04
        M2: Mart -> Birch, left 2027-01-05, arrived 2027-01-05
        M4: Birch -> Mart, left 2027-01-11, arrived 2027-01-11
        M5: Mart -> Dale, left 2027-01-12, arrived 2027-01-12

      """
  })
}

test "an outbreak can be limited in steps and days" with scenarios {
  with_sale_week(() => {
    options = "--steps 2 --until 2027-01-10 --brief"
    expect outbreak_output("forward - {options}", "Ash,2027-01-03,2027-01-06") == """
      2027-01-04 Mart
      2027-01-05 Birch
      2027-01-07 Fir
      2027-01-08 Cedar
      2027-01-09 Gum
      2027-01-10 Holly, Upper

      """

    cases = "Gum,2027-01-07,2027-01-09\nMart,2027-01-11,"
    expect outbreak_output("backward - --markets markets.csv --steps 2", cases) == """
      2027-01-09 Ash
        M9: Ash -> Gum, left 2027-01-06, arrived 2027-01-09
      2027-01-11 Birch
        M4: Birch -> Mart, left 2027-01-11, arrived 2027-01-11

      """
    expect outbreak_output("backward - --steps 1 --since 2027-01-10 --brief", cases)
      == "2027-01-11 Birch\n"
  })
}

test "an outbreak's CSV gives each contact's case and steps" with scenarios {
  options = "--markets markets.csv --csv{each("", " --brief")}"
  with_sale_week(() => {
    expect outbreak_output("forward - {options}", ash_and_fir) == """
      date,property,case,steps,fewest_steps,reference
      2027-01-04,Mart,Ash,1,1,M1
      2027-01-05,Birch,Ash,2,2,M2
      2027-01-06,Gum,Ash,3,1,M8
      2027-01-07,Fir,Ash,1,1,M7
      2027-01-08,Ash,Fir,1,1,M11
      2027-01-09,Ivy,Fir,2,2,M12
      2027-01-10,"Holly, Upper",Ash,2,2,M10
      2027-01-12,Dale,Ash,4,4,M5

      """

    cases = "Cedar,,\nDale,2027-01-12,2027-01-12\n\"Holly, Upper\",2027-01-10,"
    expect outbreak_output("backward - {options}", cases) == """
      date,property,case,steps,fewest_steps,reference
      2027-01-08,Mart,Cedar,1,1,M3
      2027-01-10,Ash,"Holly, Upper",2,2,M9
      2027-01-10,Birch,"Holly, Upper",2,2,M8
      2027-01-10,Gum,"Holly, Upper",1,1,M10

      """

    expect outbreak_output("forward - {options}", "Ivy,,")
      == "date,property,case,steps,fewest_steps,reference\n"
  })
}

test "a file of one undated case lists what a trace does" with scenarios {
  question = each("forward", "backward")
  with_sale_week(() => {
    write_file("cases.csv", "property,since,until\nBirch,,\n")
    expect output("outbreak {question} cases.csv --brief") == output("{question} Birch --brief")
  })
}

test "a mistyped case isn't taken for one with no contacts" with scenarios {
  question = each("forward -", "backward -", "forward - --until 2026-01-01")
  with_sale_week(() => {
    expect run_outbreak("{question} --csv", "Ash,,\nAhs,2027-01-03,")
      == refusal("no movement is from or to Ahs")
    expect outbreak_output(question, "Ash,2028-01-01,\nIvy,,2026-01-01") == ""
  })
}

test "a case whose movements have all been withdrawn is refused" with scenarios {
  with_store(history, () => {
    _ = output("withdraw W1")
    expect run_outbreak("forward -", "Ash,,") == refusal("no movement is from or to Ash")
  })
}

test "an outbreak with a bad file or command line prints no answer" with scenarios {
  with_sale_week(() => {
    expect run_outbreak("forward -", "") == refusal("there are no cases")
    write_file("bad.csv", "property,days\nOld Mart,-1\n")
    expect run_outbreak("forward - --markets bad.csv", "Ash,,")
      == refusal("in the markets, days: must be a whole number from 0 up, on line 2")
    expect run_outbreak("forward - --markets lost.csv", "Ash,,")
      == CommandResult { exit_code: 3, stderr: "movegraph: lost.csv: no such file or folder\n" }

    for options in ["--steps 0", "--steps -1", "--since 2027-01-05 --until 2027-01-04"] {
      outcome = run_outbreak("forward - {options}", "Ash,,")
      expect (outcome.exit_code, outcome.stdout) == (2, "")
    }
  })
}

test "a trace and an outbreak give the same help for the options that they share" with scenarios {
  with_store([], () => {
    expect output("forward --help") == """
      usage: movegraph STORE forward [options] FARM
      list the properties that the farm's stock could have reached
        --since DATE  use only movements that arrived on or after this day
        --until DATE  use only movements that arrived on or before this day
        --brief       leave out the chains
        -h, --help

      """

    expect output("outbreak forward --help") == """
      usage: movegraph STORE outbreak forward [options] CASES
      list the properties that the cases' stock could have reached
        --since DATE    use only movements that arrived on or after this day
        --until DATE    use only movements that arrived on or before this day
        --markets FILE  a CSV file of each market's property, and the most days that stock stays
        --steps N       use only chains of at most N movements (at least 1)
        --brief         leave out the chains
        --csv           print a row of CSV for each contact
        -h, --help

      """
  })
}

test "an option that's given twice is a wrong command line" with scenarios {
  way = each("forward", "backward")
  (command, option) = each(
    ("{way} Ash --since 2027-01-01 --since 2027-01-05", "--since"),
    ("{way} --until=2027-01-05 Ash --until 2027-01-05", "--until"),
    ("{way} Ash --brief --brief", "--brief"),
    ("outbreak {way} - --markets a.csv --markets b.csv", "--markets"),
    ("outbreak {way} - --steps 1 --csv --steps 2", "--steps"),
    ("outbreak {way} - --csv --csv", "--csv"),
    ("list --by sender --by receiver", "--by"),
  )

  with_store(district, () => {
    outcome = run_command("db {command}", input: history_cases)
    expect (outcome.exit_code, outcome.stdout) == (2, "")
    expect outcome.stderr.contains("{option} was given twice")
  })
}

test "an operand or a value that comes twice isn't taken for an option" with scenarios {
  with_store(["add -- --brief --brief Birch 2027-01-04 2027-01-04"], () => {
    expect output("forward --since 2027-01-04 --until 2027-01-04 --brief -- --brief")
      == "2027-01-04 Birch\n"
  })
}

test "a sealed movement's reference is still taken" with scenarios {
  with_store(["add W1 Ash Birch 2027-01-04", "seal"], () => {
    expect output("add W1 Ash Birch 2027-01-04") == "added 0 movements, and skipped 1 repeat\n"
    expect run_command("db add W1 Ash Cedar 2027-01-04").exit_code == 1
  })
}

test "sealing removes the old log, but nobody else's files" with scenarios {
  with_store(district, () => {
    for name in ["notes", "202701.log", "000001.log.bak"] { write_file("db/{name}", "mine") }
    expect read_file_bytes("db/000001.log") is not none
    expect output("seal") == "sealed 4 movements\n"
    expect read_file_bytes("db/000001.log") is none
    for name in ["notes", "202701.log", "000001.log.bak"] {
      expect read_file("db/{name}") == "mine"
    }
  })
}

test "a withdrawn movement breaks its chains, whether it was logged or sealed" with scenarios {
  with_store(district + [each("list", "seal")], () => {
    expect output("withdraw W1 W1") == "withdrew 1 movement\n"
    expect output("forward Ash --brief") == "2027-01-09 Dale\n"
    expect output("backward Dale --brief") == "2027-01-07 Birch\n2027-01-09 Ash\n"
    expect run_command("db withdraw W1") == refusal("no movement has the reference W1")
  })
}

test "an unknown reference stops the whole withdrawal" with scenarios {
  with_store(history, () => {
    before = output("list")
    expect run_command("db withdraw W1 W2 W9") == refusal("no movement has the reference W9")
    expect output("list") == before
  })
}

test "a movement is corrected by withdrawing it and adding it again" with scenarios {
  with_store(["add W1 Ash Birch 2027-01-04", "seal", "withdraw W1"], () => {
    for command in ["add W1 Ash Cedar 2027-01-05", "seal"] {
      _ = output(command)
      expect output("forward Ash --brief") == "2027-01-05 Cedar\n"
    }
  })
}

test "a merge drops withdrawn movements from the segments, and changes no answer" with scenarios {
  with_store([district[0], district[1], "seal", district[2], "seal", "withdraw W2"], () => {
    questions = ["forward Ash", "backward Dale", "list"]
    before = questions.map(question => output(question))
    expect count_files_containing("Cedar") == 4
    expect output("merge") == "merged 2 segments, and dropped 1 withdrawn movement\n"
    expect count_files_containing("Cedar") == 1
    expect (read_file_bytes(withdrawn_file) else []).contains("Cedar")
    expect questions.map(question => output(question)) == before
    expect output("merge") == "merged 0 segments, and dropped 0 withdrawn movements\n"
  })
}

test "a merge can leave nothing" with scenarios {
  with_store([district[0], "seal", "withdraw W1", "merge"], () => {
    expect output("list") == header
    expect read_file_bytes("db/000004.by-sender") is none
  })
}

test "an import finds columns by their headings, and skips repeats" with scenarios {
  with_store(["add W1 Ash Birch 2027-01-04"], () => {
    write_file(
      "in.csv",
      """
        \u{feff}sender,receiver,head,reference,departed,arrived\r
        Ash,Birch,12,W1,2027-01-04,\r
        Birch,"Tŷ Gwyn, Top",3,W2,2027-01-05,2027-01-06
        """,
    )
    expect output("import in.csv") == "added 1 movement, and skipped 1 repeat\n"
    expect output("forward Ash --brief") == "2027-01-04 Birch\n2027-01-06 Tŷ Gwyn, Top\n"
  })
}

test "importing a file again doesn't bring back what was withdrawn" with scenarios {
  steps: List<Text> = each(
    ["withdraw W1 W7"],
    ["withdraw W1 W7", "seal"],
    ["seal", "withdraw W1 W7"],
    ["seal", "withdraw W1 W7", "merge"],
  )

  with_store([], () => {
    _ = imported(waybills)
    for command in steps { _ = output(command) }
    before = output("list")
    expect imported(waybills)
      == "added 0 movements, and skipped 6 repeats and 2 withdrawn movements\n"
    expect output("list") == before
  })
}

test "a file can have a withdrawn row beside its correction" with scenarios {
  with_store([], () => {
    _ = imported(waybills)
    _ = output("seal")
    expect output("withdraw W1 W7") == "withdrew 2 movements\n"
    expect output("merge") == "merged 1 segment, and dropped 2 withdrawn movements\n"
    expect imported("{waybills}W1,Ash,Birch,2027-01-04,2027-01-05\n")
      == "added 1 movement, and skipped 6 repeats and 2 withdrawn movements\n"
    expect output("backward Birch --brief") == "2027-01-05 Ash\n"
  })
}

test "only add puts a withdrawn movement back" with scenarios {
  file = "{header}W1,Ash,Birch,2027-01-04,\n"
  with_store(["add W1 Ash Birch 2027-01-04", "withdraw W1"], () => {
    expect imported(file) == "added 0 movements, and skipped 1 withdrawn movement\n"
    expect run_command("db forward Ash") == refusal("no movement is from or to Ash")
    expect output("add W1 Ash Birch 2027-01-04") == "added 1 movement\n"
    expect imported(file) == "added 0 movements, and skipped 1 repeat\n"
  })
}

const misspelt_waybills = """
  reference,sender,receiver,departed,arrived
  R1,Ash,Brich,2027-01-03,2027-01-04
  R2,Birch,Cedar,2027-01-05,
  R3,Birch,Dale,2027-01-03,
  R4,Brich,Elm,2027-01-06,2027-01-07

  """

// Runs `scene` on a store where two sealed movements and a logged one say Brich for Birch.
fn with_misspelling(scene: fn()) {
  with_store([], () => {
    expect imported(misspelt_waybills) == "added 4 movements\n"
    expect output("seal") == "sealed 4 movements\n"
    expect output("add R5 Fir Brich 2027-01-05") == "added 1 movement\n"
    scene()
  })
}

test "a rename joins two spellings, and chains pass through at once" with scenarios {
  with_misspelling(() => {
    expect output("rename Brich Birch") == "renamed Brich to Birch in 3 movements\n"
    expect output("forward Ash") == """
      2027-01-04 Birch
        R1: Ash -> Birch, left 2027-01-03, arrived 2027-01-04
      2027-01-05 Cedar
        R1: Ash -> Birch, left 2027-01-03, arrived 2027-01-04
        R2: Birch -> Cedar, left 2027-01-05, arrived 2027-01-05
      2027-01-07 Elm
        R1: Ash -> Birch, left 2027-01-03, arrived 2027-01-04
        R4: Birch -> Elm, left 2027-01-06, arrived 2027-01-07

      """

    expect outbreak_output("forward -", "Ash,,") == output("forward Ash")
    expect run_command("db backward Brich") == refusal("no movement is from or to Brich")
    expect run_outbreak("forward -", "Brich,,") == refusal("no movement is from or to Brich")

    expect run_command("db rename Cedar Birch")
      == refusal("the movement R2 runs between those two properties")
    expect output("list --by receiver") == """
      reference,sender,receiver,departed,arrived
      R1,Ash,Birch,2027-01-03,2027-01-04
      R5,Fir,Birch,2027-01-05,2027-01-05
      R2,Birch,Cedar,2027-01-05,2027-01-05
      R3,Birch,Dale,2027-01-03,2027-01-03
      R4,Birch,Elm,2027-01-06,2027-01-07

      """
  })
}

test "a rename needs a name that's in use, and another that's valid" with scenarios {
  with_misspelling(() => {
    before = output("list")
    expect run_command("db rename brich Birch") == refusal("no movement is from or to brich")
    for names in ["Brich Brich", "Oak Oak"] {
      expect run_command("db rename {names}") == refusal("the old and new names are the same")
    }

    for names in ["Brich", "Brich ''", "Brich 'Birch '", "' Brich' Birch"] {
      expect run_command("db rename {names}").exit_code == 2
    }

    expect output("list") == before
    expect output("rename Elm 'Elm, Top'") == "renamed Elm to Elm, Top in 1 movement\n"
  })
}

test "a rename is refused by the first movement between the two, until none is left"
    with scenarios {
  with_misspelling(() => {
    _ = output("add R8 Brich Birch 2027-01-01")
    _ = output("add R7 Birch Brich 2027-01-02")
    _ = output("seal")
    _ = output("add R10 Birch Brich 2027-01-03")
    for first in ["R10", "R7", "R8"] {
      for names in ["Brich Birch", "Birch Brich"] {
        expect run_command("db rename {names}")
          == refusal("the movement {first} runs between those two properties")
      }

      _ = output("withdraw {first}")
    }

    expect output("rename Brich Birch") == "renamed Brich to Birch in 3 movements\n"
  })
}

test "a rename doesn't count a withdrawn movement, or touch its correction" with scenarios {
  with_misspelling(() => {
    _ = output("withdraw R4 R5")
    _ = output("add R4 Gum Dale 2027-01-06")
    before = output("list")
    expect run_command("db rename Elm Oak") == refusal("no movement is from or to Elm")
    expect output("rename Brich Birch") == "renamed Brich to Birch in 1 movement\n"
    expect output("list") == before.replace("Brich", "Birch")
  })
}

test "a renamed movement moves to the log, and a refusal then changes nothing" with scenarios {
  file = """
    arrived,receiver,sender,reference,departed\r
    2027-02-02,Birch,Ash,T1,2027-02-01\r
    ,Cedar,Birch,T2,2027-02-03\r
    2027-02-04,"Dale, Top",Ash,T3,2027-01-30\r
    2027-02-03,Cedar,Birch,T2,2027-02-03\r

    """

  with_store([], () => {
    expect imported(file) == "added 3 movements, and skipped 1 repeat\n"
    expect output("seal") == "sealed 3 movements\n"
    expect output("rename Cedar Elm") == "renamed Cedar to Elm in 1 movement\n"
    expect run_command("db withdraw T1 T9") == refusal("no movement has the reference T9")
    expect run_command("db add T2 Birch Cedar 2027-02-03")
      == refusal("two different movements have the reference T2")
    expect output("status")
      == "segment 2: 3 movements from 2027-01-30 to 2027-02-04, 1 withdrawn\nlog: 1 movement\n"
    expect output("list --by sender") == """
      reference,sender,receiver,departed,arrived
      T3,Ash,"Dale, Top",2027-01-30,2027-02-04
      T1,Ash,Birch,2027-02-01,2027-02-02
      T2,Birch,Elm,2027-02-03,2027-02-03

      """
  })
}

test "a rename isn't an alias, and can be made again or undone" with scenarios {
  with_misspelling(() => {
    before = output("list")
    _ = output("rename Brich Beech")
    _ = output("add R6 Brich Gum 2027-01-08")
    expect output("forward Brich --brief") == "2027-01-08 Gum\n"
    expect output("rename Beech Oak") == "renamed Beech to Oak in 3 movements\n"
    expect output("rename Oak Brich") == "renamed Oak to Brich in 3 movements\n"
    expect output("list") == "{before}R6,Brich,Gum,2027-01-08,2027-01-08\n"
    expect imported(misspelt_waybills) == "added 0 movements, and skipped 4 repeats\n"
  })
}

test "importing a file again doesn't bring back a misspelling" with scenarios {
  with_misspelling(() => {
    for command in ["rename Brich Birch", "seal", "withdraw R1", "merge"] {
      _ = output(command)
      expect imported(misspelt_waybills)
        == "added 0 movements, and skipped 2 repeats and 2 withdrawn movements\n"
    }
  })
}

test "importing a file again, respelt, doesn't bring back what was withdrawn" with scenarios {
  file = "{header}R1,Ash,Brich,2027-01-04,\nR2,Brich,Cedar,2027-01-05,\n"
  respelt = """
    reference,sender,receiver,departed,arrived,note
    R1,Ash,Birch,2027-01-04,,"steers, ""red\"\"\"
    R2,Birch,Cedar,2027-01-05,,
    R3,Birch,Dale,2027-01-06,,
    """

  with_store([], () => {
    expect imported(file) == "added 2 movements\n"
    expect output("withdraw R2") == "withdrew 1 movement\n"
    expect output("rename Brich Birch") == "renamed Brich to Birch in 1 movement\n"
    expect imported(respelt) == "added 1 movement, and skipped 1 repeat and 1 withdrawn movement\n"
    expect imported(file) == "added 0 movements, and skipped 2 withdrawn movements\n"
    expect output("forward Ash --brief") == "2027-01-04 Birch\n2027-01-06 Dale\n"

    expect output("add R2 Birch Cedar 2027-01-05") == "added 1 movement\n"
    expect imported(respelt) == "added 0 movements, and skipped 3 repeats\n"
  })
}

test "a rename follows an earlier one's old spellings" with scenarios {
  with_store(["add R1 Ahs Brich 2027-01-04", "rename Ahs Ash", "rename Brich Birch"], () => {
    for ends in ["Ahs,Brich", "Ash,Brich", "Ahs,Birch"] {
      expect imported("{header}R1,{ends},2027-01-04,\n")
        == "added 0 movements, and skipped 1 withdrawn movement\n"
    }
  })
}

// Draws one of a few versions of a few movements, so that rows often match, or differ in one field.
fn draw_row(edit rng: random.Rng) -> Movement {
  reference: Name = "W{rng.below(3)}"
  usual = Movement { reference, sender: "Ash", receiver: "Birch", departed: 2, arrived: 3 }
  match rng.below(8) {
    0 => Movement { ..usual, sender: "Cedar" }
    1 => Movement { ..usual, receiver: "Cedar" }
    2 => Movement { ..usual, departed: 1 }
    3 => Movement { ..usual, arrived: 2 }
    else => usual
  }
}

fn movement_count(count: Int) -> Text { count.with_noun("movement", "movements") }

fn csv_of(rows: [Movement]) -> Text { header + rows.map(row => movement_csv.row(row)).join("") }

// Imports the rows into the store and the model, and returns whether they were accepted.
fn check_import(rows: [Movement], edit expected: Register) -> Bool {
  (added, withdrawn) = expected.import_rows(rows) else {
    expect run_command("db import -", input: csv_of(rows)).exit_code == 1
    return false
  }

  repeats = rows.size - added - withdrawn
  repeated = repeats.with_noun("repeat", "repeats")
  taken_back = withdrawn.with_noun("withdrawn movement", "withdrawn movements")
  skipped = match (repeats, withdrawn) {
    (0, 0) => ""
    (_, 0) => ", and skipped {repeated}"
    (0, _) => ", and skipped {taken_back}"
    else => ", and skipped {repeated} and {taken_back}"
  }

  expect imported(csv_of(rows)) == "added {movement_count(added)}{skipped}\n"
  true
}

const new_names: List<Name> = ["Ash", "Birch", "Cedar", "Dale"]

fn check_rename(old_name: Name, new_name: Name, edit expected: Register) {
  command = "rename {old_name} {new_name}"
  if expected.rename(old_name, new_name) is some(count) {
    expect output(command) == "renamed {old_name} to {new_name} in {movement_count(count)}\n"
  } else {
    expect run_command("db {command}").exit_code == 1
  }
}

test "imports agree with the model, and no file changes anything twice" (seed: u32) with scenarios {
  with_store([], () => {
    var rng = random.new(seed), expected = Register {}, files = List<List<Movement>>()
    for _ in 0..25 {
      row = draw_row(edit rng)
      match rng.below(11) {
        0 => _ = output("seal")
        1 => _ = output("merge")
        2 => {
          dates = "{date_of(row.departed)} {date_of(row.arrived)}"
          outcome = run_command("db add {row.reference} {row.sender} {row.receiver} {dates}")
          expect outcome.exit_code == if expected.add([row]) is none { 1 } else { 0 }
        }
        3..=5 => {
          outcome = run_command("db withdraw {row.reference}")
          expect outcome.exit_code == if expected.withdraw(row.reference) { 0 } else { 1 }
        }
        6 | 7 => {
          old_name = if rng.below(2) == 0 { row.sender } else { row.receiver }
          check_rename(old_name, new_names[rng.below(new_names.size)], edit expected)
        }
        else => {
          rows = [row] + List.filled_by(rng.below(3), _ => draw_row(edit rng))
          if check_import(rows, edit expected) { files.push(rows) }
        }
      }
    }

    before = output("list")
    expect before == csv_of(expected.live.sorted_by(movement => movement.reference[..]))

    // A rename can leave a withdrawn movement going nowhere, which no row may.
    files.push(expected.withdrawn.filter(row => row.sender != row.receiver))
    for rows in files {
      expect check_import(rows, edit expected) and output("list") == before
    }
  })
}

test "one bad row stops a whole import" with scenarios {
  (row, message) = each(
    ("W2,Ash,Birch,2027-01-04,2027-01-03", "a movement can't arrive before it leaves, on line 3"),
    ("W2,Ash,Birch,2027-02-30,", "departed: must be a date, such as 2026-01-02, on line 3"),
    (
      "W2,Ash, Birch,2027-01-04,",
      "receiver: can't be empty, have a control character, or begin or end with a space, on line 3",
    ),
    ("W2,Ash", "a row has a different number of cells than the header, on line 3"),
    ("W1,Ash,Cedar,2027-01-04,", "two different movements have the reference W1"),
  )

  with_store([], () => {
    input = "{header}W1,Ash,Birch,2027-01-04,\n{row}\n"
    expect run_command("db import -", input: input) == refusal(message)
    expect output("list") == header
  })
}

const line_break = "a cell has a line break, or a quote isn't closed, on line 3"

test "ditto marks don't lose a movement" with scenarios {
  input = """
    reference,sender,receiver,departed,arrived,note
    D1,Dale,Elm,2027-01-06,,steers
    D2,Elm,Fir,2027-01-07,,"
    D3,Fir,Gum,2027-01-08,,"

    """

  with_store([], () => {
    expect run_command("db import -", input: input) == refusal(line_break)
    expect output("list") == header
  })
}

test "ditto marks don't lose a case or a market" with scenarios {
  with_sale_week(() => {
    write_file("cases.csv", "property,since,until,note\nAsh,,,lame\nFir,,,\"\nGum,,,\"\n")
    expect run_command("db outbreak forward cases.csv") == refusal("in the cases, {line_break}")

    write_file("yards.csv", "property,days,note\nFair,1,weekly\nYard,1,\"\nMart,1,\"\n")
    expect run_outbreak("forward - --markets yards.csv", "Ash,,")
      == refusal("in the markets, {line_break}")
  })
}

test "an import has to be UTF-8" with scenarios {
  with_store([], () => {
    input = concat([header, "W1,T", [0xfd], ",Birch,2027-01-04,\n"])
    expect run_command("db import -", input: input) == refusal("the input isn't UTF-8")
  })
}

test "an import needs every column" with scenarios {
  with_store([], () => {
    expect run_command("db import -", input: header.replace("arrived", "arival"))
      == refusal("there's no column named arrived")
  })
}

// The files, in base64, that were written before withdrawals were remembered. W1 and W2 were
// sealed, W2 was withdrawn, and W3 was logged.
const older_store: List<(Text, Text)> = [
  (
    "000002.by-receiver",
    "ogXcDDp0G6k90yD9RUJpcmNoQ0FzaEJXMRlWURlWUUVDZWRhckVCaXJjaEJXMhlXURlXUYHOt6EE10bA"
      + "q0O0ZPpFQmlyY2iCwJD4uxlWURlXUUVDZWRhcoOHqwLH/PobQNOQogAYNA==",
  ),
  (
    "000002.by-reference",
    "ogXcDDp0G6k90yD9RUJpcmNoQ0FzaEJXMRlWURlWUUVDZWRhckVCaXJjaEJXMhlXURlXUYHOt6EE10bA"
      + "q0O0ZPpCVzGCwJD4uxlWURlXUUJXMoOHqwLH/PobQNOQogAYNA==",
  ),
  (
    "000002.by-sender",
    "ogXcDDp0G6k90yD9RUJpcmNoQ0FzaEJXMRlWURlWUUVDZWRhckVCaXJjaEJXMhlXURlXUYHOt6EE10bA"
      + "q0O0ZPpDQXNogsCQ+LsZVlEZV1FFQmlyY2iDh6sCx/z6G0DTkKIAGDQ=",
  ),
  ("000003.log", "wUmKhdwMOnQbqT3TIP1ERGFsZUVCaXJjaEJXMxlYURlYUQ=="),
  (
    "manifest",
    "DXSUm4MAbu6BX+mDdmuA+WT6AwGDh6sCx/z6GyfwL9gAGCKhBrdXlmF2a8mt3sFv74PAq0Xk9/6CwJD4"
      + "uxlWURlXUQIfiNPWCqzWHoRhQlcyAoOHqwLH/PobdBeyTBg0GDODh6sCx/z6GzhClqAYNBgtg4erAsf8"
      + "+huc5Ny/GDQYMQQ=",
  ),
]

test "a store from before withdrawals were remembered still works" with scenarios {
  scenarios.run(main, autostart: false, () => {
    for (name, encoded) in older_store {
      write_file("db/{name}", codec.from_base64(encoded) else panic("the files are in base64"))
    }

    expect output("verify") == "verified 2 movements\n"
    expect output("forward Ash --brief") == "2027-01-04 Birch\n2027-01-06 Dale\n"
    expect output("withdraw W1 W3") == "withdrew 2 movements\n"
    expect output("merge") == "merged 1 segment, and dropped 2 withdrawn movements\n"
    expect output("verify") == "verified 0 movements\n"
    expect imported("{header}W1,Ash,Birch,2027-01-04,\nW3,Birch,Dale,2027-01-06,\n")
      == "added 0 movements, and skipped 2 withdrawn movements\n"
  })
}

test "status lists each segment with its dates" with scenarios {
  with_store(history, () => {
    expect output("status") == """
      segment 2: 2 movements from 2027-01-04 to 2027-01-04, 1 withdrawn
      segment 4: 1 movement from 2027-01-06 to 2027-01-06, 0 withdrawn
      log: 1 movement

      """
    expect output("verify") == "verified 3 movements\n"
  })
}

const history_files: List<Text> = [
  "db/manifest",
  "db/000005.log",
  "db/000002.by-sender",
  "db/000002.by-receiver",
  "db/000002.by-reference",
  "db/000004.by-sender",
  "db/000004.by-receiver",
  "db/000004.by-reference",
]

const withdrawn_file = "db/000000.withdrawn"
const withdrawn_row = "{header}W3,Ash,Elm,2027-01-04,\n"
const history_cases = "property,since,until\nAsh,,\nElm,,\n"

type HistoryFile = Int where 0 <= it < history_files.size

fn bytes_of(path: Str) -> List<u8> {
  read_file_bytes(path) else panic("the history writes this file")
}

// Flips these bits in one byte of a file, or cuts the file there if `flip` has none.
fn damage(path: Str, position: u16, flip: u8) {
  var contents = bytes_of(path)
  at = Int(position) % contents.size
  if flip == 0 { contents.truncate(at) } else { contents[at] ^= flip }
  write_file(path, contents)
}

test "damage is reported, and never changes an answer" (file: HistoryFile, position: u16, flip: u8)
    with scenarios {
  with_store(history, () => {
    write_file("cases.csv", history_cases)
    questions = [
      "forward Ash",
      "backward Elm",
      "outbreak forward cases.csv",
      "outbreak backward cases.csv",
      "list",
      "list --by sender",
      "list --by receiver",
    ]
    answers = questions.map(question => output(question))

    path = history_files[file]
    damage(path, position, flip)

    for command in ["verify", "merge"] {
      outcome = run_command("db {command}")
      expect outcome.exit_code == 3 and outcome.stderr.contains("{path} is damaged")
    }

    for i, question in questions {
      outcome = run_command("db {question}")
      expect if outcome.exit_code == 0 {
        outcome.stdout == answers[i]
      } else {
        outcome.exit_code == 3
      }
    }
  })
}

test "damage to the withdrawals stops just the commands that need them" (position: u16, flip: u8)
    with scenarios {
  with_store(history, () => {
    questions = ["forward Ash", "backward Elm", "list", "status"]
    answers = questions.map(question => output(question))

    damage(withdrawn_file, position, flip)

    for command in ["verify", "withdraw W1", "rename Ash Oak", "import -"] {
      outcome = run_command("db {command}", input: withdrawn_row)
      expect outcome.exit_code == 3 and outcome.stderr.contains("{withdrawn_file} is damaged")
    }

    expect questions.map(question => output(question)) == answers
  })
}

test "missing withdrawals aren't taken for none" with scenarios {
  with_store(history, () => {
    remove_file(withdrawn_file)
    command = each("verify", "withdraw W1", "rename Ash Oak", "import -")
    expect run_command("db {command}", input: withdrawn_row) == CommandResult {
      exit_code: 3,
      stderr: "movegraph: {withdrawn_file}: no such file or folder\n",
    }
  })
}

test "a missing file isn't taken for an empty one" with scenarios {
  // Without its manifest, a folder isn't a store.
  path = history_files[each(1..history_files.size)]
  with_store(history, () => {
    remove_file(path)
    for command in ["verify", "merge"] {
      expect run_command("db {command}")
        == CommandResult { exit_code: 3, stderr: "movegraph: {path}: no such file or folder\n" }
    }
  })
}

test "putting back an older manifest with its files restores a backup" with scenarios {
  with_store(history, () => {
    before = output("list")
    backup = (history_files + [withdrawn_file]).map(path => (path, bytes_of(path)))

    later = "{header}W8,Cedar,Dale,2027-01-08,\n"
    _ = imported(later)
    for command in ["seal", "withdraw W1 W8", "merge"] { _ = output(command) }
    for (path, contents) in backup { write_file(path, contents) }

    expect output("verify") == "verified 3 movements\n"
    expect output("list") == before
    expect imported(withdrawn_row) == "added 0 movements, and skipped 1 withdrawn movement\n"
    expect imported(later) == "added 1 movement\n"
  })
}

test "a store that has lost its manifest isn't started afresh" with scenarios {
  with_store(history, () => {
    remove_file("db/manifest")
    expect run_command("db init") == refusal("a new store needs an empty folder")
  })
}

test "a change that needs a damaged file isn't made" with scenarios {
  with_store(history, () => {
    before = output("list")
    path = "db/000002.by-reference"
    whole = bytes_of(path)
    damage(path, position: 0, flip: 1)
    command = each("add W1 Ash Dale 2027-01-04", "withdraw W1 W2", "rename Ash Oak", "merge")
    expect run_command("db {command}") == CommandResult {
      exit_code: 3,
      stderr: "movegraph: {path} is damaged: a checksum doesn't match\n",
    }

    write_file(path, whole)
    expect output("list") == before
  })
}

test "a whole file in the wrong place is damage too" with scenarios {
  with_store(history, () => {
    write_file("db/000004.by-receiver", bytes_of("db/000004.by-sender"))
    expect run_command("db backward Elm") == CommandResult {
      exit_code: 3,
      stderr: "movegraph: db/000004.by-receiver is damaged: a checksum doesn't match\n",
    }
  })
}

// A store for commands to be interrupted in, or to race in.
const history: List<Text> = [
  "add W1 Ash Birch 2027-01-04",
  "add W3 Ash Elm 2027-01-04",
  "seal",
  "add W4 Cedar Elm 2027-01-06",
  "seal",
  "withdraw W3",
  "add W2 Birch Cedar 2027-01-05",
]

const reads: List<Text> = ["db list", "db list --by sender", "db list --by receiver", "db verify"]

table Action | command: Str {
  init       | "db init"
  add        | "db add W8 Cedar Dale 2027-01-08"
  add_rival  | "db add W8 Cedar Elm 2027-01-08"
  withdraw   | "db withdraw W1 W2"
  rename     | "db rename Cedar Oak"
  seal       | "db seal"
  merge      | "db merge"
  list       | "db list"
  forward    | "db forward Ash"
}

test "two commands at once act as if one ran after the other" (first: Action, second: Action)
    with scenarios {
  with_store(history, () => check_concurrent(first.command, second.command, reads))
}

test "an import and a withdrawal of its rows act as if one ran after the other" with scenarios {
  importing = "db import in.csv"
  (first, second) = each((importing, "db withdraw W1 W2"), ("db withdraw W1 W2", importing))
  with_store(history, () => {
    write_file("in.csv", "{withdrawn_row}W1,Ash,Birch,2027-01-04,\nW2,Birch,Cedar,2027-01-05,\n")
    check_concurrent(first, second, reads)
  })
}

// Has every call on the file at `path` wait, until this is called with none.
fn stall(path: Text?) { _ = main_host().edit_disk(disk => disk.stall(path)) }

test "a withdrawal doesn't wait for a slow trace" with scenarios {
  with_store(history, () => {
    stall("db/000004.by-sender")
    trace = start_command("db forward Ash --brief")
    wait(1s)
    expect trace.exit_code() is none
    expect start_command("db withdraw W2").wait_for_exit(5s) == 0

    stall(none)
    expect trace.wait_for_exit(5s) == 0
    expect trace.stdout() == "2027-01-04 Birch\n2027-01-05 Cedar\n2027-01-06 Elm\n"
  })
}

// Pauses a reader as it comes to one of the files, and makes a whole change in the meantime.
test "no reader holds up a change, and each answers as of before it or after it" with scenarios {
  question = each(
    "forward Ash",
    "backward Elm",
    "forward Elm",
    "outbreak forward cases.csv",
    "list",
    "status",
    "verify",
  )
  paths = history_files + [withdrawn_file]
  path = paths[each(0..paths.size)]
  change = each(Action.add, Action.withdraw, Action.rename, Action.seal, Action.merge)
  with_store(history, () => {
    write_file("cases.csv", history_cases)
    before = run_command("db {question}")
    stall(path)
    reader = start_command("db {question}")
    wait(1s)
    reader.signal(:stop)
    stall(none)
    expect start_command(change.command).wait_for_exit(5s) == 0

    reader.signal(:cont)
    exit_code = reader.wait_for_exit(5s) else panic("the reader should have finished")
    outcome = CommandResult { exit_code, stdout: reader.stdout(), stderr: reader.stderr() }
    expect outcome == before or outcome == run_command("db {question}")
  })
}

test "an interrupted init leaves a whole store or none" with scenarios {
  scenarios.run(main, autostart: false, () => check_all_or_nothing("db init", reads: reads))
}

test "an interrupted add is made whole or not at all" with scenarios {
  with_store(history, () => check_all_or_nothing(Action.add.command, reads: reads))
}

test "an interrupted seal publishes both directions or neither" with scenarios {
  with_store(history, () => check_all_or_nothing(Action.seal.command, reads: reads))
}

test "an interrupted withdrawal is made whole or not at all" with scenarios {
  with_store(history, () => check_all_or_nothing(Action.withdraw.command, reads: reads))
}

test "an interrupted rename is made whole or not at all" with scenarios {
  with_store(history, () => check_all_or_nothing(Action.rename.command, reads: reads))
}

test "an interrupted merge loses nothing, and brings nothing back" with scenarios {
  with_store(history, () => check_all_or_nothing(Action.merge.command, reads: reads))
}

test "an interrupted import is made whole or not at all" with scenarios {
  input = "{header}W8,Cedar,Dale,2027-01-08,\nW9,Dale,Elm,2027-01-09,\n"
  with_store(history, () => check_all_or_nothing("db import -", input, reads))
}
