// Tracing forward or backward from one farm.
import server/scenarios { run_command }
import ./helpers { imported, output, refusal, with_store }
import ./samples { district, waybills }

const chain_to_dale = """
    W1: Ash -> Birch, left 2027-01-04, arrived 2027-01-06
    W3: Birch -> Dale, left 2027-01-06, arrived 2027-01-07
  """

test "a trace lists each contact by date, with its chain in the order of travel" with scenarios {
  with_store(district, () => {
    expect output("forward Ash") == """
      2027-01-06 Birch
        W1: Ash -> Birch, left 2027-01-04, arrived 2027-01-06
      2027-01-07 Dale
      {chain_to_dale}

      """

    expect output("backward Dale") == """
      2027-01-07 Ash
      {chain_to_dale}
      2027-01-07 Birch
        W3: Birch -> Dale, left 2027-01-06, arrived 2027-01-07

      """
  })
}

test "a trace's window includes its first and last days" with scenarios {
  with_store(district, () => {
    expect output("forward Ash --brief --since 2027-01-04 --until 2027-01-07")
      == "2027-01-06 Birch\n2027-01-07 Dale\n"
    expect output("forward Ash --brief --since 2027-01-06") == "2027-01-06 Birch\n2027-01-07 Dale\n"
    expect output("forward Ash --brief --since 2027-01-07") == "2027-01-09 Dale\n"
    expect output("forward Ash --brief --until 2027-01-06") == "2027-01-06 Birch\n"
    expect output("backward Dale --brief --since 2027-01-06")
      == "2027-01-07 Ash\n2027-01-07 Birch\n"
    expect output("backward Dale --brief --since 2027-01-07")
      == "2027-01-07 Birch\n2027-01-09 Ash\n"
    expect run_command("db forward Ash --since 2027-01-05 --until 2027-01-04").exit_code == 2
  })
}

test "stock that was on the road on a trace's first day counts" with scenarios {
  is_sealed = each(false, true)
  with_store([], () => {
    expect imported(waybills) == "added 8 movements\n"
    if is_sealed { expect output("seal") == "sealed 8 movements\n" }
    expect output("forward Ash --since 2027-01-05 --until 2027-01-09") == """
      2027-01-05 Elm
        W5: Ash -> Elm, left 2026-11-20, arrived 2027-01-05
      2027-01-06 Birch
        W1: Ash -> Birch, left 2027-01-04, arrived 2027-01-06
      2027-01-07 Cedar
        W1: Ash -> Birch, left 2027-01-04, arrived 2027-01-06
        W2: Birch -> Cedar, left 2027-01-06, arrived 2027-01-07

      """

    expect output("backward Birch --since 2027-01-05 --brief") == "2027-01-06 Ash\n"
    expect output("backward Cedar --since 2027-01-05") == """
      2027-01-05 Dale
        W4: Dale -> Cedar, left 2027-01-02, arrived 2027-01-05
      2027-01-07 Ash
        W1: Ash -> Birch, left 2027-01-04, arrived 2027-01-06
        W2: Birch -> Cedar, left 2027-01-06, arrived 2027-01-07
      2027-01-07 Birch
        W2: Birch -> Cedar, left 2027-01-06, arrived 2027-01-07

      """
  })
}

test "a mistyped farm isn't taken for one with no contacts" with scenarios {
  with_store(district, () => {
    expect output("forward Dale") == ""
    expect output("backward Ash") == ""
    expect run_command("db forward ash") == refusal("no movement is from or to ash")
  })
}

test "a trace crosses sealed files and the log" with scenarios {
  with_store([district[2], "seal", district[0], district[3], "seal", district[1]], () => {
    expect output("forward Ash").ends_with("2027-01-07 Dale\n{chain_to_dale}\n")
    expect output("backward Dale").starts_with("2027-01-07 Ash\n{chain_to_dale}\n")
    expect output("seal") == "sealed 1 movement\n"
    expect output("seal") == "sealed 0 movements\n"
  })
}
