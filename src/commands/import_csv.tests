// Reading a file of movements.
import server/scenarios { run_command, write_file }
import ./helpers { output, refusal, with_store }
import ./samples { header, line_break }

test "an import finds columns by their headings, and skips repeats" with scenarios {
  with_store(["add W1 Ash Birch 2027-01-04"], () => {
    write_file(
      "in.csv",
      """
        \u{feff}sender,receiver,head,reference,departed,arrived\r
        Ash,Birch,12,W1,2027-01-04,\r
        Birch,"Tŷ Gwyn, Top",3,W2,2027-01-05,2027-01-06
        """,
    )
    expect output("import in.csv") == "added 1 movement, and skipped 1 repeat\n"
    expect output("forward Ash --brief") == "2027-01-04 Birch\n2027-01-06 Tŷ Gwyn, Top\n"
  })
}

test "one bad row stops a whole import" with scenarios {
  (row, message) = each(
    ("W2,Ash,Birch,2027-01-04,2027-01-03", "a movement can't arrive before it leaves, on line 3"),
    ("W2,Ash,Birch,2027-02-30,", "departed: must be a date, such as 2026-01-02, on line 3"),
    (
      "W2,Ash, Birch,2027-01-04,",
      "receiver: can't be empty, have a control character, or begin or end with a space, on line 3",
    ),
    ("W2,Ash", "a row has a different number of cells than the header, on line 3"),
    ("W1,Ash,Cedar,2027-01-04,", "two different movements have the reference W1"),
  )

  with_store([], () => {
    input = "{header}W1,Ash,Birch,2027-01-04,\n{row}\n"
    expect run_command("db import -", input: input) == refusal(message)
    expect output("list") == header
  })
}

test "ditto marks don't lose a movement" with scenarios {
  input = """
    reference,sender,receiver,departed,arrived,note
    D1,Dale,Elm,2027-01-06,,steers
    D2,Elm,Fir,2027-01-07,,"
    D3,Fir,Gum,2027-01-08,,"

    """

  with_store([], () => {
    expect run_command("db import -", input: input) == refusal(line_break)
    expect output("list") == header
  })
}

test "an import has to be UTF-8" with scenarios {
  with_store([], () => {
    input = concat([header, "W1,T", [0xfd], ",Birch,2027-01-04,\n"])
    expect run_command("db import -", input: input) == refusal("the input isn't UTF-8")
  })
}

test "an import needs every column" with scenarios {
  with_store([], () => {
    expect run_command("db import -", input: header.replace("arrived", "arival"))
      == refusal("there's no column named arrived")
  })
}
