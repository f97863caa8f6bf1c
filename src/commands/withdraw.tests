// Withdrawing and correcting movements, and importing them again.
import server/scenarios { run_command }
import ./helpers { imported, output, refusal, with_store }
import ./samples { district, header, history, waybills }

test "a withdrawn movement breaks its chains, whether it was logged or sealed" with scenarios {
  with_store(district + [each("list", "seal")], () => {
    expect output("withdraw W1 W1") == "withdrew 1 movement\n"
    expect output("forward Ash --brief") == "2027-01-09 Dale\n"
    expect output("backward Dale --brief") == "2027-01-07 Birch\n2027-01-09 Ash\n"
    expect run_command("db withdraw W1") == refusal("no movement has the reference W1")
  })
}

test "an unknown reference stops the whole withdrawal" with scenarios {
  with_store(history, () => {
    before = output("list")
    expect run_command("db withdraw W1 W2 W9") == refusal("no movement has the reference W9")
    expect output("list") == before
  })
}

test "a movement is corrected by withdrawing it and adding it again" with scenarios {
  with_store(["add W1 Ash Birch 2027-01-04", "seal", "withdraw W1"], () => {
    for command in ["add W1 Ash Cedar 2027-01-05", "seal"] {
      _ = output(command)
      expect output("forward Ash --brief") == "2027-01-05 Cedar\n"
    }
  })
}

test "importing a file again doesn't bring back what was withdrawn" with scenarios {
  steps: List<Text> = each(
    ["withdraw W1 W7"],
    ["withdraw W1 W7", "seal"],
    ["seal", "withdraw W1 W7"],
    ["seal", "withdraw W1 W7", "merge"],
  )

  with_store([], () => {
    _ = imported(waybills)
    for command in steps { _ = output(command) }
    before = output("list")
    expect imported(waybills)
      == "added 0 movements, and skipped 6 repeats and 2 withdrawn movements\n"
    expect output("list") == before
  })
}

test "a file can have a withdrawn row beside its correction" with scenarios {
  with_store([], () => {
    _ = imported(waybills)
    _ = output("seal")
    expect output("withdraw W1 W7") == "withdrew 2 movements\n"
    expect output("merge") == "merged 1 segment, and dropped 2 withdrawn movements\n"
    expect imported("{waybills}W1,Ash,Birch,2027-01-04,2027-01-05\n")
      == "added 1 movement, and skipped 6 repeats and 2 withdrawn movements\n"
    expect output("backward Birch --brief") == "2027-01-05 Ash\n"
  })
}

test "only add puts a withdrawn movement back" with scenarios {
  file = "{header}W1,Ash,Birch,2027-01-04,\n"
  with_store(["add W1 Ash Birch 2027-01-04", "withdraw W1"], () => {
    expect imported(file) == "added 0 movements, and skipped 1 withdrawn movement\n"
    expect run_command("db forward Ash") == refusal("no movement is from or to Ash")
    expect output("add W1 Ash Birch 2027-01-04") == "added 1 movement\n"
    expect imported(file) == "added 0 movements, and skipped 1 repeat\n"
  })
}
