// A sealed file holds movements in one order, and never changes. It has blocks of movements, and
// then an index with each block's keys, dates and checksum.
import bytes { Bytes }
import io
import ./checked { Damaged, Extent }
import ./movement { Day, Movement, Name, Span }
import ./order { Order, is_ascending }
import ./summary { Summary }

part sealed_file_terms

data Block { extent: Extent, first_key: Text, last_key: Text, span: Span }
data Index { blocks: List<Block> = [] }

Index is Bytes { is_saved = true }

// Returns the index's entry for the movements at `extent`, or none if there aren't any.
fn Block.of(order: Order, movements: [Movement], extent: Extent) -> Block? {
  claim if result is some(block) {
    every movement in movements { block.span.covers(movement.span()) }
  }

  first = try movements.first()
  var span = first.span()
  for movement in movements { span = span.join(movement.span()) }
  last = movements[movements.size - 1]
  Block { extent, first_key: order.key(first), last_key: order.key(last), span }
}

pub type Writer {
  file: io.File,
  order: Order,
  block_size: Size,
  index: Index = Index {},
  summary: Summary = Summary {},
  pending: List<Movement> = [],    // The movements of the next block.
  last_written: Movement? = none,  // The last movement of the block before those.
  buffer: List<u8> = [],
  size: Size = 0,  // This includes the buffer.
}

const buffer_bytes = 1 << 18

// Replaces any file at `path`. Each block will have `block_size` movements.
pub fn Writer.new(path: Path, order: Order, block_size: Size) -> Writer {
  file = io.open_to_write(path)
  file.resize(0)
  Writer { file, order, block_size }
}

// The movements have to come in the file's order.
pub fn Writer.add(edit self, take movement: Movement) {
  if (@pending.last() else @last_written) is some(last) and not @order.is_before(last, movement) {
    panic("a sealed file was given its movements out of order")
  }

  @summary.add(movement)
  @pending.push(movement)
  if @pending.size >= @block_size { @end_block() }
}

// Makes the file durable. Returns where its index is, and a summary of what it holds.
pub fn Writer.finish(take self) -> (Extent, Summary) {
  claim if succeeds {
    after io.File.write_at returned _ { io.File.sync returned _ }
  }

  @end_block()
  index = @append(bytes.encode(@index))
  @flush()
  @file.sync()
  (index, @summary)
}

fn Writer.end_block(edit self) {
  if @pending.is_empty() { return }
  extent = @append(bytes.encode(@pending))
  @index.blocks.push(Block.of(@order, @pending, extent) else panic("the block isn't empty"))
  @last_written = @pending.pop()
  @pending.clear()
}

fn Writer.append(edit self, contents: [u8]) -> Extent {
  extent = Extent { offset: @size }.plus(contents)
  @buffer.extend(contents)
  @size += contents.size
  if @buffer.size >= buffer_bytes { @flush() }
  extent
}

fn Writer.flush(edit self) {
  @file.write_at(@size - @buffer.size, @buffer)
  @buffer.clear()
}

pub type SealedFile { file: io.File, pub readonly order: Order, blocks: List<Block> }

// `index` is what the file's Writer returned.
pub fn SealedFile.open(path: Path, order: Order, index: Extent) -> SealedFile {
  file = io.open(path)
  contents = checked.read(file, index)
  Index { blocks } = bytes.try_decode<Index>(contents) else fail checked.unreadable(file.name)
  SealedFile { file, order, blocks }
}

pub fn SealedFile.name(self) -> Str { @file.name }

pub fn SealedFile.block_count(self) -> Size { @blocks.size }

pub fn SealedFile.read_block(self, at: Size) -> List<Movement> {
  claim every whole: List<u8>, movement: Movement {
    if succeeds and @holds(whole) and @is_well_formed(whole) {
      @stores_from(at, whole, movement)
        == (result.has(movement) or @stores_from(at + 1, whole, movement))
    }
  }

  contents = checked.read(@file, @blocks[at].extent)
  bytes.try_decode<List<Movement>>(contents) else fail checked.unreadable(@file.name)
}

// Reads the whole file, and checks what a lookup relies on: that it's in order, and that its index
// describes its blocks. Returns a summary of what it holds.
pub fn SealedFile.verify(self) -> Summary {
  claim never uses files except [files.read]
  claim every whole: List<u8> {
    if succeeds and @holds(whole) { @is_well_formed(whole) }
  }

  claim every whole: List<u8>, movement: Movement {
    if succeeds and @holds(whole) and @stores(whole, movement) { result.covers(movement) }
  }

  var summary = Summary {}, previous: Movement? = none
  for at, block in @blocks {
    invariant at == 0 or previous is some(last) and @order.key(last) == @blocks[at - 1].last_key
    invariant every whole: List<u8> {
      if @holds(whole) { are_well_formed(@order, @blocks[..at], whole) }
    }

    invariant every whole: List<u8>, movement: Movement {
      if @holds(whole) and @blocks[..at].any(done => done.stores(whole, movement)) {
        summary.covers(movement)
      }
    }

    movements = @read_both_ways(block)
    if not is_in_order(@order, previous, movements) {
      fail Damaged { file: @file.name, problem: "its movements are out of order" }
    }

    if Block.of(@order, movements, block.extent) != block {
      fail Damaged { file: @file.name, problem: "its index doesn't describe its blocks" }
    }

    summary = summary.plus(Summary.of(movements))
    previous = movements.last()
  }

  summary
}

// Reads a block as a listing does, and checks that a lookup would read the same.
fn SealedFile.read_both_ways(self, block: Block) -> List<Movement> {
  claim every whole: List<u8> {
    if succeeds and @holds(whole) {
      result == block.movements(whole) and spell_out(block.rows(whole), result)
    }
  }

  contents = checked.read(@file, block.extent)
  movements = bytes.try_decode<List<Movement>>(contents) else fail checked.unreadable(@file.name)
  rows = bytes.try_decode<List<Row>>(contents) else fail checked.unreadable(@file.name)
  if not spell_out(rows, movements) { fail checked.unreadable(@file.name) }
  movements
}

// Whether the movements are in order, and come after `previous`.
fn is_in_order(order: Order, previous: Movement?, movements: [Movement]) -> Bool {
  claim if result { order.is_grouped(movements) }
  claim if result and previous is some(last) {
    every movement in movements { order.key(last) <= order.key(movement) }
  }

  if previous is some(last)
      and movements.first() is some(first)
      and not order.is_before(last, first) {
    return false
  }

  for at, movement in movements {
    if at > 0 and not order.is_before(movements[at - 1], movement) { return false }
  }

  true
}

// Returns the movements that arrived within `window` and have one of the keys, which have to be
// sorted. It only reads the blocks that could hold any, and each of those once.
pub fn SealedFile.find(self, keys: [Str], window: Span) -> List<Movement> {
  proved require is_ascending(keys)

  claim if succeeds {
    every movement in result { keys.has(@order.key(movement)) }
  }

  // Whatever blocks it skips, the result has every movement that's wanted, and no other.
  claim every whole: List<u8>, movement: Movement {
    if succeeds and @holds(whole) and @is_well_formed(whole) {
      result.has(movement) == (@stores(whole, movement) and @order.wants(keys, window, movement))
    }
  }

  var found = List<Movement>(), keys_left = keys, blocks_left = @blocks[..]
  while keys_left.first() is some(next_key) {
    invariant keys_left.size <= keys.size and keys_left == keys[keys.size - keys_left.size..]
    invariant blocks_left.size <= @blocks.size
      and blocks_left == @blocks[@blocks.size - blocks_left.size..]

    // What's wanted has either been found, or is in the blocks and the keys that are left.
    invariant every whole: List<u8>, movement: Movement {
      if @holds(whole) and @is_well_formed(whole) {
        (@stores(whole, movement) and @order.wants(keys, window, movement))
          == (found.has(movement)
            or keys_left.has(@order.key(movement))
              and movement.arrived_within(window)
              and any block in blocks_left { block.stores(whole, movement) })
      }
    }

    at = blocks_left.partition_point(block => block.last_key < next_key)
    block = blocks_left.get(at) else break
    wanted = keys_left[..keys_left.partition_point(key => key <= block.last_key)]
    if wanted[wanted.size - 1] >= block.first_key and block.span.overlaps(window) {
      found.append(@find_in(block, wanted, window))
    }

    // The block's last key stays, since its group may go on in the next block.
    keys_left = keys_left[keys_left.partition_point(key => key < block.last_key)..]
    blocks_left = blocks_left[at + 1..]
  }

  found
}

// A Movement that borrows its names from a block, so that passing over it allocates nothing.
data Row { reference: Str, sender: Str, receiver: Str, departed: Day, arrived: Day }

Row is Bytes

fn Row.key(self, order: Order) -> Str {
  match order {
    :sender => @sender
    :receiver => @receiver
    :reference => @reference
  }
}

fn Row.spells(self, movement: Movement) -> Bool {
  @reference == movement.reference
    and @sender == movement.sender
    and @receiver == movement.receiver
    and @departed == movement.departed
    and @arrived == movement.arrived
}

fn spell_out(rows: [Row], movements: [Movement]) -> Bool {
  rows.size == movements.size and every i in 0..rows.size { rows[i].spells(movements[i]) }
}

fn Row.movement(self) -> Movement? {
  claim if result is some(movement) { @spells(movement) }

  if @departed > @arrived { return none }
  Movement {
    reference: try Name.of(@reference),
    sender: try Name.of(@sender),
    receiver: try Name.of(@receiver),
    departed: @departed,
    arrived: @arrived,
  }
}

fn SealedFile.find_in(self, block: Block, keys: [Str], window: Span) -> List<Movement> {
  claim if succeeds {
    every movement in result { keys.has(@order.key(movement)) }
  }

  claim every whole: List<u8>, movement: Movement {
    if succeeds and io.holds(@file.name, whole) and block.is_well_formed(@order, whole) {
      result.has(movement)
        == (block.stores(whole, movement) and @order.wants(keys, window, movement))
    }
  }

  contents = checked.read(@file, block.extent)
  rows = bytes.try_decode<List<Row>>(contents) else fail checked.unreadable(@file.name)
  var found = List<Movement>()
  for key in keys {
    group = rows_with_key(rows, @order, key)
    spec before = found
    for at, row in group {
      invariant every movement: Movement {
        found.has(movement)
          == (before.has(movement)
            or has_row_for(group[..at], movement) and movement.arrived_within(window))
      }

      movement = row.movement() else fail checked.unreadable(@file.name)
      if movement.arrived_within(window) { found.push(movement) }
    }
  }

  found
}

fn rows_with_key(rows: [Row], order: Order, key: Str) -> [Row] {
  claim every row in result { row.key(order) == key }
  claim every movement: Movement {
    if are_in_order(order, rows) {
      has_row_for(result, movement) == (has_row_for(rows, movement) and order.key(movement) == key)
    }
  }

  rest = rows[rows.partition_point(row => row.key(order) < key)..]
  rest[..(rest.find_where(row => row.key(order) != key) else rest.size)]
}
