// A store's movements in one order, as they were when the view was opened. Sealed
// movements are only read through a view, which leaves out those that have been withdrawn.
import ./movement { Movement, Name, Span }
import ./order { Order, is_ascending }
import ./sealed_file { SealedFile }
import ./segment { Segment }

pub type View { pub readonly order: Order, logged: List<Movement>, files: List<MaskedFile> }
  claim @order.is_grouped(@logged) and every file in @files { file.sealed.order == @order }

type MaskedFile { sealed: SealedFile, masked: Set<Name> }

// The bytes of each of a view's files. This only exists in proofs.
pub type Images = List<List<u8>>

// Whether every read so far has agreed with `images`, and each of them is in order and has a true
// index.
pub spec fn View.reads_from(self, images: Images) -> Bool {
  images.size == @files.size and every i in 0..@files.size {
    @files[i].sealed.holds(images[i]) and @files[i].sealed.is_well_formed(images[i])
  }
}

// Whether the movement is in the log, or is in a file and hasn't been withdrawn from it.
pub spec fn View.is_live(self, images: Images, movement: Movement) -> Bool {
  @logged.has(movement)
    or any i in 0..min(@files.size, images.size) { @files[i].is_live(images[i], movement) }
}

spec fn MaskedFile.is_live(self, whole: [u8], movement: Movement) -> Bool {
  @sealed.stores(whole, movement) and not @masked.has(movement.reference)
}

// Whether the view has these logged movements, and each segment's file with that segment's mask.
pub spec fn View.is_of(self, folder: Path, segments: [Segment], logged: [Movement]) -> Bool {
  is_permutation(@logged, logged) and @files.size == segments.size and every i in 0..segments.size {
    @files[i].sealed.name() == segments[i].path(folder, @order).display()
      and identical(@files[i].masked, segments[i].masked)
  }
}

fn MaskedFile.mask(self, take movements: List<Movement>) -> List<Movement> {
  movements.retain(movement => not @masked.has(movement.reference))
  movements
}

pub fn View.open(
  folder: Path,
  order: Order,
  segments: [Segment],
  take logged: List<Movement>,
) -> View {
  claim if succeeds {
    result.order == order and result.is_of(folder, segments, logged)
  }

  order.sort(edit logged)
  files = segments.map(segment => {
    MaskedFile { sealed: segment.open(folder, order), masked: segment.masked }
  })

  View { order, logged, files }
}

// Returns the movements that arrived within `window` and have one of the keys.
pub fn View.find(self, keys: [Str], window: Span) -> List<Movement> {
  proved require is_ascending(keys)
  claim never uses files except [files.read]
  claim if succeeds {
    every movement in result { keys.has(@order.key(movement)) }
  }

  claim every images: Images, movement: Movement {
    if succeeds and @reads_from(images) {
      result.has(movement) == (@is_live(images, movement) and @order.wants(keys, window, movement))
    }
  }

  var found = List<Movement>()
  for done, file in @files {
    invariant every images: Images, movement: Movement {
      if @reads_from(images) {
        found.has(movement)
          == (@order.wants(keys, window, movement)
            and any i in 0..done { @files[i].is_live(images[i], movement) })
      }
    }

    found.append(file.mask(file.sealed.find(keys, window)))
  }

  found + @find_logged(keys, window)
}

fn View.find_logged(self, keys: [Str], window: Span) -> List<Movement> {
  claim every movement: Movement {
    result.has(movement) == (@logged.has(movement) and @order.wants(keys, window, movement))
  }

  var found = List<Movement>()
  for done, key in keys {
    invariant every movement: Movement {
      found.has(movement)
        == (@logged.has(movement) and @order.wants(keys[..done], window, movement))
    }

    rest = @logged[@logged.partition_point(movement => @order.key(movement) < key)..]
    group = rest[..rest.partition_point(movement => @order.key(movement) <= key)]
    found.append(group.filter(movement => movement.arrived_within(window)))
  }

  found
}

// A place in one of a view's files, or in its log if `file` is none.
data Cursor { file: Size?, next_block: Size = 0, movements: List<Movement> = [], at: Size = 0 }

// Whether the movement is live, and the cursor has yet to pass it.
spec fn View.is_ahead(self, cursor: Cursor, images: Images, movement: Movement) -> Bool {
  (any i in cursor.at..cursor.movements.size { cursor.movements[i] == movement })
    or cursor.file is some(file)
      and file < min(@files.size, images.size)
      and @files[file].sealed.stores_from(cursor.next_block, images[file], movement)
      and not @files[file].masked.has(movement.reference)
}

// Passes on every movement, in the view's order. It holds just one block of each file at a time.
pub fn View.each<E>(self, visit: fn(Movement) fails E) {
  claim never uses files except [files.read, visit]
  claim before pass_on(movement, _) {
    every images: Images {
      if @reads_from(images) { @is_live(images, movement) }
    }
  }

  claim every images: Images, movement: Movement {
    if succeeds and @reads_from(images) and @is_live(images, movement) { pass_on(movement) called }
  }

  var cursors = @start()
  while cursors.find_min_by(cursor => @order.rank(cursor.movements[cursor.at])) is some(first) {
    invariant every images: Images, movement: Movement {
      if @reads_from(images) and cursors.any(cursor => @is_ahead(cursor, images, movement)) {
        @is_live(images, movement)
      }
    }

    invariant every images: Images, movement: Movement {
      if @reads_from(images) and @is_live(images, movement) {
        pass_on(movement) called or cursors.any(cursor => @is_ahead(cursor, images, movement))
      }
    }

    edit cursor = cursors[first]
    pass_on(cursor.movements[cursor.at], visit)
    cursor.at += 1
    if not @refill(edit cursor) { _ = cursors.remove(first) }
  }
}

// A claim can't name the calls of a parameter, so `visit` is only called from here.
fn pass_on<E>(movement: Movement, visit: fn(Movement) fails E) { visit(movement) }

// Returns a cursor at the first movement of each file, and of the log.
fn View.start(self) -> List<Cursor> {
  claim every images: Images, movement: Movement {
    if succeeds and @reads_from(images) {
      result.any(cursor => @is_ahead(cursor, images, movement)) == @is_live(images, movement)
    }
  }

  var cursors = List<Cursor>()
  for file in 0..@files.size {
    invariant every images: Images, movement: Movement {
      if @reads_from(images) {
        cursors.any(cursor => @is_ahead(cursor, images, movement))
          == any i in 0..file { @files[i].is_live(images[i], movement) }
      }
    }

    var cursor = Cursor { file }
    if @refill(edit cursor) { cursors.push(cursor) }
  }

  if not @logged.is_empty() { cursors.push(Cursor { file: none, movements: @logged }) }
  cursors
}

// Reads on until the cursor is at a movement. Returns false if none are left.
fn View.refill(self, edit cursor: Cursor) -> Bool {
  claim every images: Images, movement: Movement {
    if succeeds and @reads_from(images) {
      @is_ahead(old cursor, images, movement) == (result and @is_ahead(cursor, images, movement))
    }
  }

  while cursor.at == cursor.movements.size {
    invariant every images: Images, movement: Movement {
      if @reads_from(images) {
        @is_ahead(old cursor, images, movement) == @is_ahead(cursor, images, movement)
      }
    }

    file = @files[cursor.file else return false]
    if cursor.next_block == file.sealed.block_count() { return false }
    cursor.movements = file.mask(file.sealed.read_block(cursor.next_block))
    cursor.next_block += 1
    cursor.at = 0
  }

  true
}
