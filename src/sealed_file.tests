import runtime
import sim
import system { FakeDisk }
import tasks
import ./model { Farm, SmallDay, Trip }
import ./movement { all_time }

with Fs, Disk, FileInfo, FileControl = FakeDisk.new()

type BlockSize = Int where 1 <= it <= 4

fn write(order: Order, movements: [Movement], block_size: Size) -> Extent {
  var writer = Writer("sealed", order, block_size)
  for movement in movements { writer.add(movement) }
  writer.finish().0
}

fn read_all(order: Order, index: Extent) -> List<Movement> {
  file = SealedFile.open("sealed", order, index)
  var movements = List<Movement>()
  for at in 0..file.block_count() { movements.append(file.read_block(at)) }
  movements
}

test "a lookup finds what a filter would, wherever the blocks end" (
  trips: List<Trip>,
  farms: Set<Farm>,
  since: SmallDay,
  days: SmallDay,
  block_size: BlockSize,
) {
  keys = (farms.map(farm => farm.name) + ["W0", "W10", "W3", "zzz"]).sorted()
  window = Span { first: since, last: since + days }
  for order in Order.all {
    var movements = List.filled_by(trips.size, i => trips[i].movement("W{i}"))
    order.sort(edit movements)
    index = write(order, movements, block_size)
    expect read_all(order, index) == movements

    file = SealedFile.open("sealed", order, index)
    expect file.verify().count == movements.size
    expect file.find(keys, window) == movements.filter(movement => {
      keys.has(order.key(movement)) and since <= movement.arrived <= since + days
    })
  }
}

const three_days: List<Movement> = [
  Movement { reference: "W1", sender: "A", receiver: "B", departed: 1, arrived: 1 },
  Movement { reference: "W2", sender: "A", receiver: "C", departed: 2, arrived: 2 },
  Movement { reference: "W3", sender: "B", receiver: "C", departed: 3, arrived: 3 },
]

test "a lookup doesn't read the blocks of other keys or other days" {
  file = SealedFile.open("sealed", :sender, write(:sender, three_days, 1))
  Fs.files["sealed"][0] ^= 1
  expect file.find(["A"], all_time) fails Damaged { .. }
  expect file.find(["A"], Span { first: 2, last: 3 }) == [three_days[1]]
  expect file.find(["B"], all_time) == [three_days[2]]
}

test "a change to any byte is noticed, and so is a missing end" {
  index = write(:sender, three_days, 2)
  whole = copy Fs.files["sealed"]
  for at in 0..whole.size {
    Fs.files["sealed"] = whole
    Fs.files["sealed"][at] ^= 1
    expect read_all(:sender, index) fails Damaged { .. }
    Fs.files["sealed"] = copy whole[..at]
    expect SealedFile.open("sealed", :sender, index) fails Damaged { .. }
  }
}

// Pairs of movements that a file in the given order mustn't have one after the other.
fn each_misordered_pair() -> (Order, List<Movement>) {
  first = Movement { reference: "W5", sender: "M", receiver: "M", departed: 5, arrived: 9 }
  (order, second) = each(
    (Order.sender, Movement { ..first, sender: "L", receiver: "N", departed: 6 }),
    (Order.receiver, Movement { ..first, sender: "N", receiver: "L", departed: 6 }),
    (Order.sender, Movement { ..first, reference: "W6", departed: 4 }),
    (Order.receiver, Movement { ..first, reference: "W4" }),
    (Order.sender, first),
    (Order.reference, Movement { ..first, reference: "W4", departed: 6 }),
    (Order.reference, Movement { ..first, departed: 6 }),
  )

  (order, [first, second])
}

test "a writer refuses movements that are out of order, within a block or across two" {
  (order, movements) = each_misordered_pair()
  block_size = each(1, 2)
  sim.allow_panics(1)
  expect tasks.isolated(() => write(order, movements, block_size)) fails tasks.StopReport { .. }
  expect runtime.last_stop()?.message == "a sealed file was given its movements out of order"
}

// Writes the blocks as they're given, with checksums that match, as a faulty writer would have.
fn unchecked_writer(order: Order, blocks: [List<Movement>]) -> Writer {
  var writer = Writer("sealed", order, 1)
  for block in blocks {
    writer.pending = block
    writer.end_block()
  }

  writer
}

fn verify_written(take writer: Writer) -> Summary {
  order = writer.order
  SealedFile.open("sealed", order, writer.finish().0).verify()
}

test "verify notices movements that are out of order, within a block or across two" {
  (order, movements) = each_misordered_pair()
  writer = unchecked_writer(order, movements.chunks(each(1, 2)).map(block => copy block))
  expect verify_written(writer) fails Damaged { problem: "its movements are out of order", .. }
}

test "verify notices an index that would hide a movement from a lookup" {
  var writer = unchecked_writer(:reference, [[three_days[0]], copy three_days[1..]])
  edit block = writer.index.blocks[1]
  match each(0..4) {
    0 => block.first_key = "W3"
    1 => block.last_key = "W2"
    2 => block.span.first = 3
    else => block.span.last = 2
  }

  expect verify_written(writer) fails Damaged {
    problem: "its index doesn't describe its blocks",
    ..,
  }
}
