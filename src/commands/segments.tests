// Sealing and merging, and the files that a store keeps.
import codec
import server/scenarios { count_files_containing, read_file, read_file_bytes, write_file }
import ./helpers { imported, on_new_machine, output, with_store }
import ./samples { district, header, history, withdrawn_file }

test "sealing removes the old log, but nobody else's files" with scenarios {
  with_store(district, () => {
    for name in ["notes", "202701.log", "000001.log.bak"] { write_file("db/{name}", "mine") }
    expect read_file_bytes("db/000001.log") is not none
    expect output("seal") == "sealed 4 movements\n"
    expect read_file_bytes("db/000001.log") is none
    for name in ["notes", "202701.log", "000001.log.bak"] {
      expect read_file("db/{name}") == "mine"
    }
  })
}

test "a merge drops withdrawn movements from the segments, and changes no answer" with scenarios {
  with_store([district[0], district[1], "seal", district[2], "seal", "withdraw W2"], () => {
    questions = ["forward Ash", "backward Dale", "list"]
    before = questions.map(question => output(question))
    expect count_files_containing("Cedar") == 4
    expect output("merge") == "merged 2 segments, and dropped 1 withdrawn movement\n"
    expect count_files_containing("Cedar") == 1
    expect (read_file_bytes(withdrawn_file) else []).contains("Cedar")
    expect questions.map(question => output(question)) == before
    expect output("merge") == "merged 0 segments, and dropped 0 withdrawn movements\n"
  })
}

test "a merge can leave nothing" with scenarios {
  with_store([district[0], "seal", "withdraw W1", "merge"], () => {
    expect output("list") == header
    expect read_file_bytes("db/000004.by-sender") is none
  })
}

test "status lists each segment with its dates" with scenarios {
  with_store(history, () => {
    expect output("status") == """
      segment 2: 2 movements from 2027-01-04 to 2027-01-04, 1 withdrawn
      segment 4: 1 movement from 2027-01-06 to 2027-01-06, 0 withdrawn
      log: 1 movement

      """
    expect output("verify") == "verified 3 movements\n"
  })
}

// The files, in base64, that were written before withdrawals were remembered. W1 and W2 were
// sealed, W2 was withdrawn, and W3 was logged.
const older_store: List<(Text, Text)> = [
  (
    "000002.by-receiver",
    "ogXcDDp0G6k90yD9RUJpcmNoQ0FzaEJXMRlWURlWUUVDZWRhckVCaXJjaEJXMhlXURlXUYHOt6EE10bA"
      + "q0O0ZPpFQmlyY2iCwJD4uxlWURlXUUVDZWRhcoOHqwLH/PobQNOQogAYNA==",
  ),
  (
    "000002.by-reference",
    "ogXcDDp0G6k90yD9RUJpcmNoQ0FzaEJXMRlWURlWUUVDZWRhckVCaXJjaEJXMhlXURlXUYHOt6EE10bA"
      + "q0O0ZPpCVzGCwJD4uxlWURlXUUJXMoOHqwLH/PobQNOQogAYNA==",
  ),
  (
    "000002.by-sender",
    "ogXcDDp0G6k90yD9RUJpcmNoQ0FzaEJXMRlWURlWUUVDZWRhckVCaXJjaEJXMhlXURlXUYHOt6EE10bA"
      + "q0O0ZPpDQXNogsCQ+LsZVlEZV1FFQmlyY2iDh6sCx/z6G0DTkKIAGDQ=",
  ),
  ("000003.log", "wUmKhdwMOnQbqT3TIP1ERGFsZUVCaXJjaEJXMxlYURlYUQ=="),
  (
    "manifest",
    "DXSUm4MAbu6BX+mDdmuA+WT6AwGDh6sCx/z6GyfwL9gAGCKhBrdXlmF2a8mt3sFv74PAq0Xk9/6CwJD4"
      + "uxlWURlXUQIfiNPWCqzWHoRhQlcyAoOHqwLH/PobdBeyTBg0GDODh6sCx/z6GzhClqAYNBgtg4erAsf8"
      + "+huc5Ny/GDQYMQQ=",
  ),
]

test "a store from before withdrawals were remembered still works" with scenarios {
  on_new_machine(() => {
    for (name, encoded) in older_store {
      write_file("db/{name}", codec.from_base64(encoded) else panic("the files are in base64"))
    }

    expect output("verify") == "verified 2 movements\n"
    expect output("forward Ash --brief") == "2027-01-04 Birch\n2027-01-06 Dale\n"
    expect output("withdraw W1 W3") == "withdrew 2 movements\n"
    expect output("merge") == "merged 1 segment, and dropped 2 withdrawn movements\n"
    expect output("verify") == "verified 0 movements\n"
    expect imported("{header}W1,Ash,Birch,2027-01-04,\nW3,Birch,Dale,2027-01-06,\n")
      == "added 0 movements, and skipped 2 withdrawn movements\n"
  })
}
