// A store's movements in one order, as they were when the view was opened. Sealed
// movements are only read through a view, which leaves out those that have been withdrawn.
import ./movement { Movement, Name, Span }
import ./order { Order, is_ascending }
import ./sealed_file { SealedFile }
import ./segment { Segment }

pub type View { order: Order, logged: List<Movement>, files: List<MaskedFile> }

type MaskedFile { sealed: SealedFile, withdrawn: Set<Name> }

fn MaskedFile.mask(self, take movements: List<Movement>) -> List<Movement> {
  movements.retain(movement => not @withdrawn.has(movement.reference))
  movements
}

pub fn View.open(
  folder: Path,
  order: Order,
  segments: [Segment],
  take logged: List<Movement>,
) -> View {
  order.sort(edit logged)
  files = segments.map(segment => {
    MaskedFile { sealed: segment.open(folder, order), withdrawn: segment.withdrawn }
  })

  View { order, logged, files }
}

// Returns the movements within `window` that have one of the keys, which have to be sorted.
pub fn View.find(self, keys: [Str], window: Span) -> List<Movement> {
  proved require is_ascending(keys)

  var found = List<Movement>()
  for file in @files { found.append(file.mask(file.sealed.find(keys, window))) }
  for key in keys {
    first = @logged.partition_point(movement => @order.key(movement) < key)
    for movement in @logged[first..] {
      if @order.key(movement) != key { break }
      if window.covers(movement.span()) { found.push(movement) }
    }
  }

  found
}

// A place in one of a view's files, or in its log if `file` is none.
data Cursor { file: Size?, next_block: Size = 0, movements: List<Movement> = [], at: Size = 0 }

// Passes on every movement, in the view's order. It holds just one block of each file at a time.
pub fn View.each<E>(self, visit: fn(Movement) fails E) {
  var cursors = List.filled_by(@files.size, file => Cursor { file })
  cursors.push(Cursor { file: none, movements: @logged })
  for at in reverse 0..cursors.size {
    if not @refill(edit cursors[at]) { _ = cursors.remove(at) }
  }

  while cursors.find_min_by(cursor => @order.rank(cursor.movements[cursor.at])) is some(first) {
    edit cursor = cursors[first]
    visit(cursor.movements[cursor.at])
    cursor.at += 1
    if not @refill(edit cursor) { _ = cursors.remove(first) }
  }
}

// Reads on until the cursor is at a movement. Returns false if none are left.
fn View.refill(self, edit cursor: Cursor) -> Bool {
  while cursor.at == cursor.movements.size {
    file = @files[cursor.file else return false]
    if cursor.next_block == file.sealed.block_count() { return false }
    cursor.movements = file.mask(file.sealed.read_block(cursor.next_block))
    cursor.next_block += 1
    cursor.at = 0
  }

  true
}
