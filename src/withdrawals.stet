// Every movement that has been withdrawn, so that an import can't bring one back. They have a file
// of their own, which only grows, so seals and merges can't lose them and traces needn't read them.
import bytes
import io
import ./checked { Extent }
import ./movement { Movement, Name }

// No log or segment has this number.
pub const file_name = "000000.withdrawn"

// The manifest's record of the file. As in the log, bytes after `extent` were never published.
pub data Withdrawals { extent: Extent = Extent {} }

pub fn Withdrawals.load(self, folder: Path) -> Set<Movement> {
  contents = @read(folder)
  var movements = Set<Movement>(), at = 0
  while at < contents.size {
    movement = bytes.try_decode_at<Movement>(contents, edit at)
      else fail checked.unreadable(path(folder).display())
    movements.add(movement)
  }

  movements
}

// The movements are durable when this returns, but only count once the manifest has been saved.
pub fn Withdrawals.append(edit self, folder: Path, movements: [Movement]) {
  claim if succeeds {
    io.File.write_at returned _ and after io.File.write_at returned _ { io.File.sync returned _ }
  }

  // What has been published is never cut off or written over.
  claim before io.File.resize(_, size) { size >= old @extent.size }
  claim before io.File.write_at(_, at, _) { at >= old @extent.size }

  _ = @read(folder)  // What's added to a damaged file could never be read back.

  var encoded = List<u8>()
  for movement in movements { bytes.encode_to(movement, edit encoded) }
  @extent = checked.append(path(folder), @extent, encoded)
}

// Remembers each movement that has the old name under the new one as well.
pub fn Withdrawals.follow_rename(edit self, folder: Path, old_name: Name, new_name: Name) {
  // Each movement's new spelling is added, unless it's remembered already.
  claim if succeeds {
    last Withdrawals.load(record, _) returned remembered
      and record == old self
      and every movement in remembered {
        remembered.has(movement.renamed(old_name, new_name))
          or any Withdrawals.append(_, _, added) returned _ {
            added.has(movement.renamed(old_name, new_name))
          }
      }
  }

  // Nothing else is, since an import would then skip a movement that was never withdrawn.
  claim before Withdrawals.append(_, _, added) {
    last Withdrawals.load returned remembered and every spelling in added {
      any movement in remembered { spelling == movement.renamed(old_name, new_name) }
    }
  }

  remembered = @load(folder)
  respelt = remembered
    .filter(movement => movement.names(old_name))
    .map(movement => movement.renamed(old_name, new_name))
    .filter(movement => not remembered.has(movement))
  if not respelt.is_empty() { @append(folder, respelt) }
}

fn Withdrawals.read(self, folder: Path) -> List<u8> {
  if @extent.size == 0 { return [] }  // The first withdrawal creates the file.
  checked.read(io.open(path(folder)), @extent)
}

fn path(folder: Path) -> Path { "{folder}/{file_name}" }
