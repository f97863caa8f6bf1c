// Putting a misspelt property right.
import server/scenarios { run_command }
import ./helpers { imported, outbreak_output, output, refusal, run_outbreak, with_store }
import ./samples { header }

const misspelt_waybills = """
  reference,sender,receiver,departed,arrived
  R1,Ash,Brich,2027-01-03,2027-01-04
  R2,Birch,Cedar,2027-01-05,
  R3,Birch,Dale,2027-01-03,
  R4,Brich,Elm,2027-01-06,2027-01-07

  """

// Runs `scene` on a store where two sealed movements and a logged one say Brich for Birch.
fn with_misspelling(scene: fn()) {
  with_store([], () => {
    expect imported(misspelt_waybills) == "added 4 movements\n"
    expect output("seal") == "sealed 4 movements\n"
    expect output("add R5 Fir Brich 2027-01-05") == "added 1 movement\n"
    scene()
  })
}

test "a rename joins two spellings, and chains pass through at once" with scenarios {
  with_misspelling(() => {
    expect output("rename Brich Birch") == "renamed Brich to Birch in 3 movements\n"
    expect output("forward Ash") == """
      2027-01-04 Birch
        R1: Ash -> Birch, left 2027-01-03, arrived 2027-01-04
      2027-01-05 Cedar
        R1: Ash -> Birch, left 2027-01-03, arrived 2027-01-04
        R2: Birch -> Cedar, left 2027-01-05, arrived 2027-01-05
      2027-01-07 Elm
        R1: Ash -> Birch, left 2027-01-03, arrived 2027-01-04
        R4: Birch -> Elm, left 2027-01-06, arrived 2027-01-07

      """

    expect outbreak_output("forward -", "Ash,,") == output("forward Ash")
    expect run_command("db backward Brich") == refusal("no movement is from or to Brich")
    expect run_outbreak("forward -", "Brich,,") == refusal("no movement is from or to Brich")

    expect run_command("db rename Cedar Birch")
      == refusal("the movement R2 runs between those two properties")
    expect output("list --by receiver") == """
      reference,sender,receiver,departed,arrived
      R1,Ash,Birch,2027-01-03,2027-01-04
      R5,Fir,Birch,2027-01-05,2027-01-05
      R2,Birch,Cedar,2027-01-05,2027-01-05
      R3,Birch,Dale,2027-01-03,2027-01-03
      R4,Birch,Elm,2027-01-06,2027-01-07

      """
  })
}

test "a rename needs a name that's in use, and another that's valid" with scenarios {
  with_misspelling(() => {
    before = output("list")
    expect run_command("db rename brich Birch") == refusal("no movement is from or to brich")
    for names in ["Brich Brich", "Oak Oak"] {
      expect run_command("db rename {names}") == refusal("the old and new names are the same")
    }

    for names in ["Brich", "Brich ''", "Brich 'Birch '", "' Brich' Birch"] {
      expect run_command("db rename {names}").exit_code == 2
    }

    expect output("list") == before
    expect output("rename Elm 'Elm, Top'") == "renamed Elm to Elm, Top in 1 movement\n"
  })
}

test "a rename is refused by the first movement between the two, until none is left"
    with scenarios {
  with_misspelling(() => {
    _ = output("add R8 Brich Birch 2027-01-01")
    _ = output("add R7 Birch Brich 2027-01-02")
    _ = output("seal")
    _ = output("add R10 Birch Brich 2027-01-03")
    for first in ["R10", "R7", "R8"] {
      for names in ["Brich Birch", "Birch Brich"] {
        expect run_command("db rename {names}")
          == refusal("the movement {first} runs between those two properties")
      }

      _ = output("withdraw {first}")
    }

    expect output("rename Brich Birch") == "renamed Brich to Birch in 3 movements\n"
  })
}

test "a rename doesn't count a withdrawn movement, or touch its correction" with scenarios {
  with_misspelling(() => {
    _ = output("withdraw R4 R5")
    _ = output("add R4 Gum Dale 2027-01-06")
    before = output("list")
    expect run_command("db rename Elm Oak") == refusal("no movement is from or to Elm")
    expect output("rename Brich Birch") == "renamed Brich to Birch in 1 movement\n"
    expect output("list") == before.replace("Brich", "Birch")
  })
}

test "a renamed movement moves to the log, and a refusal then changes nothing" with scenarios {
  file = """
    arrived,receiver,sender,reference,departed\r
    2027-02-02,Birch,Ash,T1,2027-02-01\r
    ,Cedar,Birch,T2,2027-02-03\r
    2027-02-04,"Dale, Top",Ash,T3,2027-01-30\r
    2027-02-03,Cedar,Birch,T2,2027-02-03\r

    """

  with_store([], () => {
    expect imported(file) == "added 3 movements, and skipped 1 repeat\n"
    expect output("seal") == "sealed 3 movements\n"
    expect output("rename Cedar Elm") == "renamed Cedar to Elm in 1 movement\n"
    expect run_command("db withdraw T1 T9") == refusal("no movement has the reference T9")
    expect run_command("db add T2 Birch Cedar 2027-02-03")
      == refusal("two different movements have the reference T2")
    expect output("status")
      == "segment 2: 3 movements from 2027-01-30 to 2027-02-04, 1 withdrawn\nlog: 1 movement\n"
    expect output("list --by sender") == """
      reference,sender,receiver,departed,arrived
      T3,Ash,"Dale, Top",2027-01-30,2027-02-04
      T1,Ash,Birch,2027-02-01,2027-02-02
      T2,Birch,Elm,2027-02-03,2027-02-03

      """
  })
}

test "a rename isn't an alias, and can be made again or undone" with scenarios {
  with_misspelling(() => {
    before = output("list")
    _ = output("rename Brich Beech")
    _ = output("add R6 Brich Gum 2027-01-08")
    expect output("forward Brich --brief") == "2027-01-08 Gum\n"
    expect output("rename Beech Oak") == "renamed Beech to Oak in 3 movements\n"
    expect output("rename Oak Brich") == "renamed Oak to Brich in 3 movements\n"
    expect output("list") == "{before}R6,Brich,Gum,2027-01-08,2027-01-08\n"
    expect imported(misspelt_waybills) == "added 0 movements, and skipped 4 repeats\n"
  })
}

test "importing a file again doesn't bring back a misspelling" with scenarios {
  with_misspelling(() => {
    for command in ["rename Brich Birch", "seal", "withdraw R1", "merge"] {
      _ = output(command)
      expect imported(misspelt_waybills)
        == "added 0 movements, and skipped 2 repeats and 2 withdrawn movements\n"
    }
  })
}

test "importing a file again, respelt, doesn't bring back what was withdrawn" with scenarios {
  file = "{header}R1,Ash,Brich,2027-01-04,\nR2,Brich,Cedar,2027-01-05,\n"
  respelt = """
    reference,sender,receiver,departed,arrived,note
    R1,Ash,Birch,2027-01-04,,"steers, ""red\"\"\"
    R2,Birch,Cedar,2027-01-05,,
    R3,Birch,Dale,2027-01-06,,
    """

  with_store([], () => {
    expect imported(file) == "added 2 movements\n"
    expect output("withdraw R2") == "withdrew 1 movement\n"
    expect output("rename Brich Birch") == "renamed Brich to Birch in 1 movement\n"
    expect imported(respelt) == "added 1 movement, and skipped 1 repeat and 1 withdrawn movement\n"
    expect imported(file) == "added 0 movements, and skipped 2 withdrawn movements\n"
    expect output("forward Ash --brief") == "2027-01-04 Birch\n2027-01-06 Dale\n"

    expect output("add R2 Birch Cedar 2027-01-05") == "added 1 movement\n"
    expect imported(respelt) == "added 0 movements, and skipped 3 repeats\n"
  })
}

test "a rename follows an earlier one's old spellings" with scenarios {
  with_store(["add R1 Ahs Brich 2027-01-04", "rename Ahs Ash", "rename Brich Birch"], () => {
    for ends in ["Ahs,Brich", "Ash,Brich", "Ahs,Birch"] {
      expect imported("{header}R1,{ends},2027-01-04,\n")
        == "added 0 movements, and skipped 1 withdrawn movement\n"
    }
  })
}
