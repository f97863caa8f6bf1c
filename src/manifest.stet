// The manifest says which bytes of which files make up a store. Replacing it is the only way that a
// store changes, so whatever a change writes before that is published together or not at all.
import bytes { Bytes }
import crc
import io
import ./checked
import ./log { Log }
import ./movement { Movement, Span }
import ./order { Order }
import ./segment { Segment }
import ./withdrawals { Withdrawals }

pub const file_name = "manifest"

pub data Manifest {
  log: Log = Log { number: 1 },
  segments: List<Segment> = [],  // The oldest is first.
  next_number: Size = 2,
  withdrawals: Withdrawals = Withdrawals {},
}

Manifest is Bytes { is_saved = true }

// Returns a number for new files. It's never one that a published file has had.
pub fn Manifest.take_number(edit self) -> Size {
  @next_number += 1
  @next_number - 1
}

// Returns the segments that could hold a movement that arrived within `window`.
pub fn Manifest.segments_within(self, window: Span) -> List<Segment> {
  claim every kept in result { @segments.has(kept) }
  claim every stored in @segments {
    every movement: Movement {
      if stored.summary.covers(movement) and window.first <= movement.arrived <= window.last {
        result.has(stored)
      }
    }
  }

  @segments.filter(stored => stored.summary.overlaps(window))
}

// Whether `name` is the store's log, its withdrawals, or a file of one of its segments.
pub spec fn Manifest.needs(self, name: Str) -> Bool {
  name == @log.file_name() or name == withdrawals.file_name or any live in @segments {
    any order: Order { name == segment.file_name(live.number, order) }
  }
}

// Whether `name` is a log or a sealed file that has been replaced, or a sealed file that was never
// published.
pub fn Manifest.is_unused(self, name: Str) -> Bool {
  claim if result { not @needs(name) }

  number = number_in(name) else return false
  if name == Log { number }.file_name() { return number < @log.number }
  is_sealed_file(name, number) and @segments.all(live => live.number != number)
}

fn number_in(name: Str) -> Size? { Size.of(try name.cut('.').0.to_int()) }

fn is_sealed_file(name: Str, number: Size) -> Bool {
  Order.all.any(order => name == segment.file_name(number, order))
}

// The file is a checksum of four bytes, and then the manifest.
pub fn Manifest.load(folder: Path) -> Manifest {
  claim if succeeds {
    any io.File.read_all returned contents {
      contents.size >= 4 and contents.le32(0) == crc.crc32c(0, contents[4..])
    }
  }

  file = io.open("{folder}/{file_name}")
  contents = file.read_all()
  if contents.size < 4 or contents.le32(0) != crc.crc32c(0, contents[4..]) {
    fail checked.bad_checksum(file.name)
  }

  bytes.try_decode<Manifest>(contents[4..]) else fail checked.unreadable(file.name)
}

pub fn Manifest.save(self, folder: Path) {
  claim if succeeds {
    any io.save(_, contents, is_durable) returned _ {
      is_durable and contents.size >= 4 and contents[4..] == bytes.encode(self)
    }
  }

  body = bytes.encode(self)
  io.save("{folder}/{file_name}", concat([crc.crc32c(0, body).le_bytes(), body]))
}
