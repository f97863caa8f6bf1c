import runtime
import sim
import system { FakeDisk }
import tasks
import ./movement { Movement }

with Fs, Disk, FileInfo, FileControl = FakeDisk.new()

const sealed: List<Movement> = [
  Movement { reference: "W1", sender: "C", receiver: "B", departed: 1, arrived: 2 },
  Movement { reference: "W2", sender: "A", receiver: "C", departed: 3, arrived: 4 },
  Movement { reference: "W3", sender: "B", receiver: "A", departed: 5, arrived: 6 },
]

// The ways for one file to differ from the others. Only `emptied` changes the segment's dates.
type Slip = emptied | lost | gained | renamed | turned_around | redated

fn Slip.movements(self) -> List<Movement> {
  var movements = copy sealed
  match self {
    :emptied => movements.clear()
    :lost => _ = movements.remove(1)
    :gained => movements.push(Movement { ..sealed[1], reference: "W4" })
    :renamed => movements[1].reference = "W4"
    :turned_around => movements[1] = Movement { ..sealed[1], sender: "C", receiver: "A" }
    :redated => movements[1].departed = 2
  }

  movements
}

fn fill_with(take movements: List<Movement>, order: Order, edit writer: Writer) {
  order.sort(edit movements)
  for movement in movements { writer.add(movement) }
}

test "a segment isn't made if any one of its files differs from the others" {
  (odd_one, slip) = (each(Order.all), each(Slip.all))
  io.make_folders("db")
  sim.allow_panics(1)
  expect tasks.isolated(() => {
    Segment.write("db", 2, 2, (order, edit writer) => {
      fill_with(if order == odd_one { slip.movements() } else { sealed }, order, edit writer)
    })
  }) fails tasks.StopReport { .. }

  expect runtime.last_stop()?.message == "a segment's files were given different movements"
}

// Replaces one of the segment's files, with checksums that match, as a faulty writer would have.
fn Segment.rewrite(edit self, order: Order, movements: [Movement]) {
  (index, _) = write_file("db", @number, order, 2, (_, edit writer) => {
    fill_with(movements, order, edit writer)
  })

  match order {
    :sender => @sender_index = index
    :receiver => @receiver_index = index
    :reference => @reference_index = index
  }
}

test "verify names whichever file doesn't have the sealed movements" {
  io.make_folders("db")
  var segment = Segment.write("db", 2, 2, (order, edit into) => fill_with(sealed, order, edit into))

  if each(false, true) { segment.masked.add("W2") }
  expect segment.verify("db") succeeds

  order = each(Order.all)
  segment.rewrite(order, each(Slip.all).movements())
  file = "db/000002.by-{order.name}"
  expect segment.verify("db") fails Damaged {
    file,
    problem: "its movements aren't the ones that were sealed",
  }
}

test "verify notices a mask that names a movement which the segment doesn't have" {
  io.make_folders("db")
  var segment = Segment.write("db", 2, 2, (order, edit into) => fill_with(sealed, order, edit into))
  segment.masked = Set.of(["W1", "W9"])
  expect segment.verify("db") fails Damaged {
    file: "db/000002.by-reference",
    problem: "it lacks a movement that was withdrawn from it",
  }
}
