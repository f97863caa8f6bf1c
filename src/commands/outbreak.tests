// Tracing an outbreak.
import server/scenarios { CommandResult, run_command, write_file }
import ./helpers { imported, outbreak_output, output, refusal, run_outbreak, with_store }
import ./samples { history, line_break }

const sale_week = """
  reference,sender,receiver,departed,arrived
  M1,Ash,Mart,2027-01-04,
  M2,Mart,Birch,2027-01-05,
  M3,Mart,Cedar,2027-01-08,
  M4,Birch,Mart,2027-01-11,
  M5,Mart,Dale,2027-01-12,
  M6,Ash,Elm,2027-01-02,2027-01-04
  M7,Ash,Fir,2027-01-06,2027-01-07
  M8,Birch,Gum,2027-01-06,
  M9,Ash,Gum,2027-01-06,2027-01-09
  M10,Gum,"Holly, Upper",2027-01-10,
  M11,Fir,Ash,2027-01-08,
  M12,Ash,Ivy,2027-01-09,

  """

// Runs `scene` on a store of the sale week, first while it's logged and then when it's sealed.
fn with_sale_week(scene: fn()) {
  with_store([], () => {
    write_file("markets.csv", "property,days\nMart,1\nOld Mart,0\n")
    expect imported(sale_week) == "added 12 movements\n"
    scene()
    _ = output("seal")
    scene()
  })
}

const ash_and_fir = "Ash,2027-01-03,2027-01-06\nFir,2027-01-08,"

test "an outbreak keeps to each case's dates and each market's days" with scenarios {
  with_sale_week(() => {
    expect outbreak_output("forward - --markets markets.csv", ash_and_fir) == """
      2027-01-04 Mart
        M1: Ash -> Mart, left 2027-01-04, arrived 2027-01-04
      2027-01-05 Birch
        M1: Ash -> Mart, left 2027-01-04, arrived 2027-01-04
        M2: Mart -> Birch, left 2027-01-05, arrived 2027-01-05
      2027-01-06 Gum
        M1: Ash -> Mart, left 2027-01-04, arrived 2027-01-04
        M2: Mart -> Birch, left 2027-01-05, arrived 2027-01-05
        M8: Birch -> Gum, left 2027-01-06, arrived 2027-01-06
      2027-01-07 Fir
        M7: Ash -> Fir, left 2027-01-06, arrived 2027-01-07
      2027-01-08 Ash
        M11: Fir -> Ash, left 2027-01-08, arrived 2027-01-08
      2027-01-09 Ivy
        M11: Fir -> Ash, left 2027-01-08, arrived 2027-01-08
        M12: Ash -> Ivy, left 2027-01-09, arrived 2027-01-09
      2027-01-10 Holly, Upper
        M9: Ash -> Gum, left 2027-01-06, arrived 2027-01-09
        M10: Gum -> Holly, Upper, left 2027-01-10, arrived 2027-01-10
      2027-01-12 Dale
        M1: Ash -> Mart, left 2027-01-04, arrived 2027-01-04
        M2: Mart -> Birch, left 2027-01-05, arrived 2027-01-05
        M4: Birch -> Mart, left 2027-01-11, arrived 2027-01-11
        M5: Mart -> Dale, left 2027-01-12, arrived 2027-01-12

      """
  })
}

test "an outbreak can be limited in steps and days" with scenarios {
  with_sale_week(() => {
    options = "--steps 2 --until 2027-01-10 --brief"
    expect outbreak_output("forward - {options}", "Ash,2027-01-03,2027-01-06") == """
      2027-01-04 Mart
      2027-01-05 Birch
      2027-01-07 Fir
      2027-01-08 Cedar
      2027-01-09 Gum
      2027-01-10 Holly, Upper

      """

    cases = "Gum,2027-01-07,2027-01-09\nMart,2027-01-11,"
    expect outbreak_output("backward - --markets markets.csv --steps 2", cases) == """
      2027-01-09 Ash
        M9: Ash -> Gum, left 2027-01-06, arrived 2027-01-09
      2027-01-11 Birch
        M4: Birch -> Mart, left 2027-01-11, arrived 2027-01-11

      """
    expect outbreak_output("backward - --steps 1 --since 2027-01-10 --brief", cases)
      == "2027-01-11 Birch\n"
  })
}

test "an outbreak's CSV gives each contact's case and steps" with scenarios {
  options = "--markets markets.csv --csv{each("", " --brief")}"
  with_sale_week(() => {
    expect outbreak_output("forward - {options}", ash_and_fir) == """
      date,property,case,steps,fewest_steps,reference
      2027-01-04,Mart,Ash,1,1,M1
      2027-01-05,Birch,Ash,2,2,M2
      2027-01-06,Gum,Ash,3,1,M8
      2027-01-07,Fir,Ash,1,1,M7
      2027-01-08,Ash,Fir,1,1,M11
      2027-01-09,Ivy,Fir,2,2,M12
      2027-01-10,"Holly, Upper",Ash,2,2,M10
      2027-01-12,Dale,Ash,4,4,M5

      """

    cases = "Cedar,,\nDale,2027-01-12,2027-01-12\n\"Holly, Upper\",2027-01-10,"
    expect outbreak_output("backward - {options}", cases) == """
      date,property,case,steps,fewest_steps,reference
      2027-01-08,Mart,Cedar,1,1,M3
      2027-01-10,Ash,"Holly, Upper",2,2,M9
      2027-01-10,Birch,"Holly, Upper",2,2,M8
      2027-01-10,Gum,"Holly, Upper",1,1,M10

      """

    expect outbreak_output("forward - {options}", "Ivy,,")
      == "date,property,case,steps,fewest_steps,reference\n"
  })
}

test "a file of one undated case lists what a trace does" with scenarios {
  question = each("forward", "backward")
  with_sale_week(() => {
    write_file("cases.csv", "property,since,until\nBirch,,\n")
    expect output("outbreak {question} cases.csv --brief") == output("{question} Birch --brief")
  })
}

test "a mistyped case isn't taken for one with no contacts" with scenarios {
  question = each("forward -", "backward -", "forward - --until 2026-01-01")
  with_sale_week(() => {
    expect run_outbreak("{question} --csv", "Ash,,\nAhs,2027-01-03,")
      == refusal("no movement is from or to Ahs")
    expect outbreak_output(question, "Ash,2028-01-01,\nIvy,,2026-01-01") == ""
  })
}

test "a case whose movements have all been withdrawn is refused" with scenarios {
  with_store(history, () => {
    _ = output("withdraw W1")
    expect run_outbreak("forward -", "Ash,,") == refusal("no movement is from or to Ash")
  })
}

test "an outbreak with a bad file or command line prints no answer" with scenarios {
  with_sale_week(() => {
    expect run_outbreak("forward -", "") == refusal("there are no cases")
    write_file("bad.csv", "property,days\nOld Mart,-1\n")
    expect run_outbreak("forward - --markets bad.csv", "Ash,,")
      == refusal("in the markets, days: must be a whole number from 0 up, on line 2")
    expect run_outbreak("forward - --markets lost.csv", "Ash,,")
      == CommandResult { exit_code: 3, stderr: "movegraph: lost.csv: no such file or folder\n" }

    for options in ["--steps 0", "--steps -1", "--since 2027-01-05 --until 2027-01-04"] {
      outcome = run_outbreak("forward - {options}", "Ash,,")
      expect (outcome.exit_code, outcome.stdout) == (2, "")
    }
  })
}

test "ditto marks don't lose a case or a market" with scenarios {
  with_sale_week(() => {
    write_file("cases.csv", "property,since,until,note\nAsh,,,lame\nFir,,,\"\nGum,,,\"\n")
    expect run_command("db outbreak forward cases.csv") == refusal("in the cases, {line_break}")

    write_file("yards.csv", "property,days,note\nFair,1,weekly\nYard,1,\"\nMart,1,\"\n")
    expect run_outbreak("forward - --markets yards.csv", "Ash,,")
      == refusal("in the markets, {line_break}")
  })
}
