// The manifest says which bytes of which files make up a store. Replacing it is the only way that a
// store changes, so whatever a change writes before that is published together or not at all.
import bytes { Bytes }
import crc
import io
import ./checked
import ./log { Log }

pub const file_name = "manifest"

pub data Manifest { log: Log = Log { number: 1 } }

Manifest is Bytes { is_saved = true }

// The file is a checksum of four bytes, and then the manifest.
pub fn Manifest.load(folder: Path) -> Manifest {
  file = io.open("{folder}/{file_name}")
  contents = file.read_all()
  if contents.size < 4 or contents.le32(0) != crc.crc32c(0, contents[4..]) {
    fail checked.bad_checksum(file.name)
  }

  bytes.try_decode<Manifest>(contents[4..]) else fail checked.unreadable(file.name)
}

pub fn Manifest.save(self, folder: Path) {
  body = bytes.encode(self)
  io.save("{folder}/{file_name}", concat([crc.crc32c(0, body).le_bytes(), body]))
}
