// Reads parts of files against their checksums, and adds to them.
//
// A checksum is kept by whatever points to the bytes, and not beside them. So everything hangs from
// the manifest, and any other file that's stale, or from another store, counts as damaged too.
import crc
import io

pub data Damaged { file: Text, problem: Text }

pub data Extent { offset: Size = 0, size: Size = 0, checksum: u32 = 0 }

// Returns the extent that also covers `more`, which follows this one in its file.
pub fn Extent.plus(self, more: [u8]) -> Extent {
  Extent { offset: @offset, size: @size + more.size, checksum: crc.crc32c(@checksum, more) }
}

// The extent's bytes, in a file whose contents are `whole`.
pub spec fn Extent.part_of(self, whole: [u8]) -> [u8] {
  whole[min(@offset, whole.size)..min(@offset + @size, whole.size)]
}

pub fn read(file: io.File, extent: Extent) -> List<u8> {
  claim if succeeds { crc.crc32c(0, result) == extent.checksum }
  claim every whole: List<u8> {
    if succeeds and io.holds(file.name, whole) { result == extent.part_of(whole) }
  }

  contents = file.read_exact(extent.offset, extent.size)
    else fail Damaged { file: file.name, problem: "it has been cut short" }
  if crc.crc32c(0, contents) != extent.checksum { fail bad_checksum(file.name) }
  contents
}

// Durably writes `more` after `extent`, which starts the file, in place of whatever was there.
// Returns the extent that covers both.
pub fn append(path: Path, extent: Extent, more: [u8]) -> Extent {
  file = io.open_to_write(path)
  file.resize(extent.size)
  file.write_at(extent.size, more)
  file.sync()
  extent.plus(more)
}

pub fn bad_checksum(file: Str) -> Damaged { Damaged { file, problem: "a checksum doesn't match" } }

// For bytes that match their checksum, but can't be decoded.
pub fn unreadable(file: Str) -> Damaged {
  Damaged { file, problem: "it isn't in a format that this version can read" }
}
