import system { FakeDisk }
import ./checked { Damaged }
import ./model { Farm, SmallDay, Trip }
import ./movement { all_time }

with Fs, Disk, FileInfo, FileControl = FakeDisk.new()

type BlockSize = Int where 1 <= it <= 4

fn write(order: Order, movements: [Movement], block_size: Size) -> Extent {
  var writer = Writer("sealed", order, block_size)
  for movement in movements { writer.add(movement) }
  writer.finish().0
}

fn read_all(order: Order, index: Extent) -> List<Movement> {
  file = SealedFile.open("sealed", order, index)
  var movements = List<Movement>()
  for at in 0..file.block_count() { movements.append(file.read_block(at)) }
  movements
}

test "a lookup finds what a filter would, wherever the blocks end" (
  trips: List<Trip>,
  farms: Set<Farm>,
  since: SmallDay,
  days: SmallDay,
  block_size: BlockSize,
) {
  keys = (farms.map(farm => farm.name) + ["W0", "W10", "W3", "zzz"]).sorted()
  window = Span { first: since, last: since + days }
  for order in Order.all {
    var movements = List.filled_by(trips.size, i => trips[i].movement("W{i}"))
    order.sort(edit movements)
    index = write(order, movements, block_size)
    expect read_all(order, index) == movements

    file = SealedFile.open("sealed", order, index)
    expect file.find(keys, window) == movements.filter(movement => {
      keys.has(order.key(movement))
        and since <= movement.departed
        and movement.arrived <= since + days
    })
  }
}

const three_days: List<Movement> = [
  Movement { reference: "W1", sender: "A", receiver: "B", departed: 1, arrived: 1 },
  Movement { reference: "W2", sender: "A", receiver: "C", departed: 2, arrived: 2 },
  Movement { reference: "W3", sender: "B", receiver: "C", departed: 3, arrived: 3 },
]

test "a lookup doesn't read the blocks of other keys or other days" {
  file = SealedFile.open("sealed", :sender, write(:sender, three_days, 1))
  Fs.files["sealed"][0] ^= 1
  expect file.find(["A"], all_time) fails Damaged { .. }
  expect file.find(["A"], Span { first: 2, last: 3 }) == [three_days[1]]
  expect file.find(["B"], all_time) == [three_days[2]]
}

test "a change to any byte is noticed, and so is a missing end" {
  index = write(:sender, three_days, 2)
  whole = copy Fs.files["sealed"]
  for at in 0..whole.size {
    Fs.files["sealed"] = whole
    Fs.files["sealed"][at] ^= 1
    expect read_all(:sender, index) fails Damaged { .. }
    Fs.files["sealed"] = copy whole[..at]
    expect SealedFile.open("sealed", :sender, index) fails Damaged { .. }
  }
}
