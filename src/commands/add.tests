// Adding movements one at a time.
import server/scenarios { run_command }
import ./helpers { output, refusal, with_store }
import ./samples { header }

test "movements that are added can be listed" with scenarios {
  with_store([], () => {
    expect output("list") == header
    expect output("add W2 Birch Cedar,North 2027-01-06") == "added 1 movement\n"
    expect output("add W1 Ash Birch 2027-01-04 2027-01-05") == "added 1 movement\n"
    expect output("list")
      == "{header}W1,Ash,Birch,2027-01-04,2027-01-05\nW2,Birch,\"Cedar,North\",2027-01-06,2027-01-06\n"
  })
}

test "a reference names one movement" with scenarios {
  with_store(["add W1 Ash Birch 2027-01-04"], () => {
    expect output("add W1 Ash Birch 2027-01-04") == "added 0 movements, and skipped 1 repeat\n"
    expect run_command("db add W1 Ash Cedar 2027-01-04")
      == refusal("two different movements have the reference W1")
    expect output("list") == "{header}W1,Ash,Birch,2027-01-04,2027-01-04\n"
  })
}

test "a sealed movement's reference is still taken" with scenarios {
  with_store(["add W1 Ash Birch 2027-01-04", "seal"], () => {
    expect output("add W1 Ash Birch 2027-01-04") == "added 0 movements, and skipped 1 repeat\n"
    expect run_command("db add W1 Ash Cedar 2027-01-04").exit_code == 1
  })
}

test "an impossible movement is refused" with scenarios {
  with_store([], () => {
    expect run_command("db add W1 Ash Birch 2027-01-04 2027-01-03")
      == refusal("a movement can't arrive before it leaves")
    expect run_command("db add W1 Ash Birch 2027-02-30").exit_code == 2
    expect output("list") == header
  })
}
