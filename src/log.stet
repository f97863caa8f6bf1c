// The log holds the movements that haven't been sealed yet.
import bytes { Bytes }
import io
import ./checked { Damaged, Extent }
import ./movement { Movement, Name }

// A withdrawal here is of a movement that's earlier in the same log.
pub type Entry = logged(Movement) | withdrawn(Name)

Entry is Bytes { is_saved = true }

// The manifest's record of the log. Bytes after `extent` are left from a change that was never
// published, so a torn write can't be mistaken for damage, or damage for a torn write.
pub data Log { number: Size, entry_count: Size = 0, extent: Extent = Extent {} }

pub fn Log.file_name(self) -> Text { "{@number.zero_pad(6)}.log" }

// Returns the movements that were logged and not withdrawn.
pub fn Log.replay(self, folder: Path) -> List<Movement> {
  if @entry_count == 0 { return [] }  // The first entry creates the file.

  file = io.open("{folder}/{@file_name()}")
  contents = checked.read(file, @extent)
  var movements = Map<Name, Movement>(), at = 0
  while at < contents.size {
    entry = bytes.try_decode_at<Entry>(contents, edit at) else fail checked.unreadable(file.name)
    match take entry {
      :logged(movement) if not movements.has(movement.reference) =>
        movements[movement.reference] = movement
      :withdrawn(reference) if movements.has(reference) => _ = movements.swap_remove(reference)
      else => fail Damaged { file: file.name, problem: "its entries contradict each other" }
    }
  }

  movements.values()
}

// The entries are durable when this returns, but only count once the manifest has been saved.
pub fn Log.append(edit self, folder: Path, entries: [Entry]) {
  claim if succeeds and not entries.is_empty() { io.File.write_at returned _ }
  claim if succeeds {
    after io.File.write_at returned _ { io.File.sync returned _ }
  }

  // What has been published is never cut off or written over.
  claim before io.File.resize(_, size) { size >= old @extent.size }
  claim before io.File.write_at(_, at, _) { at >= old @extent.size }

  if entries.is_empty() { return }

  var encoded = List<u8>()
  for entry in entries { bytes.encode_to(entry, edit encoded) }

  @extent = checked.append("{folder}/{@file_name()}", @extent, encoded)
  @entry_count += entries.size
}
