import system { FakeDisk }

with Fs, Disk, FileInfo, FileControl = FakeDisk.new()

const mistaken = Movement { reference: "W1", sender: "A", receiver: "B", departed: 1, arrived: 1 }
const corrected = Movement { ..mistaken, receiver: "C" }

fn replayed(entries: [Entry]) -> List<Movement> {
  io.make_folders("db")
  var log = Log { number: 1 }
  log.append("db", entries)
  log.replay("db")
}

test "a reference can be logged again once it has been withdrawn" {
  expect replayed([:logged(mistaken), :withdrawn("W1"), :logged(corrected)]) == [corrected]
}

test "a log whose entries contradict each other is damaged, though its checksum matches" {
  second = each(Entry.logged(corrected), Entry.withdrawn("W2"))
  expect replayed([:logged(mistaken), second]) fails Damaged {
    problem: "its entries contradict each other",
    ..,
  }
}
