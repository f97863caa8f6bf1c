// A segment is a set of movements, sealed into one file for each order: by sender for tracing
// forward, by receiver for tracing backward, and by reference for finding one movement.
import bytes { Bytes }
import io
import ./checked { Damaged, Extent }
import ./movement { Name, all_time }
import ./order { Order }
import ./sealed_file { SealedFile, Writer }
import ./summary { Summary }

// The manifest's record of a segment. It has the index of every file, so that there's no way to
// publish one file without the others.
pub data Segment {
  number: Size,
  summary: Summary,
  sender_index: Extent,
  receiver_index: Extent,
  reference_index: Extent,
  // The references of its movements that have been withdrawn. A mask belongs to its segment, so it
  // doesn't hide a later movement that has the same reference, and it goes when a merge replaces
  // the segment. The lasting record is in withdrawals.stet.
  masked: Set<Name> = Set(),
}

// Existing manifests have the mask under this name.
pub Segment is Bytes { masked as "withdrawn" }

// `fill` is called for each order, and has to add the same movements each time, in that order.
pub fn Segment.write<E>(
  folder: Path,
  number: Size,
  block_size: Size,
  fill: fn(Order, edit Writer) fails E,
) -> Segment {
  // A segment can't be published until all three of its files are on the disk.
  claim if succeeds { io.File.sync.calls.size >= 3 and io.File.sync never failed }

  // Nor unless each of them was given the movements that the manifest will sum up.
  claim if succeeds {
    every order: Order {
      any write_file(_, _, written) returned (index, summary) {
        written == order and index == result.index(order) and summary == result.summary
      }
    }
  }

  (sender_index, summary) = write_file(folder, number, :sender, block_size, fill)
  (receiver_index, received) = write_file(folder, number, :receiver, block_size, fill)
  (reference_index, referenced) = write_file(folder, number, :reference, block_size, fill)
  if received != summary or referenced != summary {
    panic("a segment's files were given different movements")
  }

  Segment { number, summary, sender_index, receiver_index, reference_index }
}

fn write_file<E>(
  folder: Path,
  number: Size,
  order: Order,
  block_size: Size,
  fill: fn(Order, edit Writer) fails E,
) -> (Extent, Summary) {
  var writer = Writer("{folder}/{file_name(number, order)}", order, block_size)
  fill(order, edit writer)
  writer.finish()
}

pub fn Segment.live_count(self) -> Int { @summary.count - @masked.size }

fn Segment.index(self, order: Order) -> Extent {
  match order {
    :sender => @sender_index
    :receiver => @receiver_index
    :reference => @reference_index
  }
}

pub fn Segment.open(self, folder: Path, order: Order) -> SealedFile {
  SealedFile.open(@path(folder, order), order, @index(order))
}

pub fn Segment.path(self, folder: Path, order: Order) -> Path {
  "{folder}/{file_name(@number, order)}"
}

pub fn file_name(number: Size, order: Order) -> Text { "{number.zero_pad(6)}.by-{order.name}" }

// Sums up the movements that are masked. It looks them up, and so doesn't depend on a view's
// masking.
pub fn Segment.masked_summary(self, folder: Path) -> Summary {
  if @masked.is_empty() { return Summary {} }
  references = @masked.map(reference => reference[..]).sorted()
  Summary.of(@open(folder, :reference).find(references, all_time))
}

// Reads the whole of every file, and checks that each has the movements that were sealed, and that
// the mask names only those.
pub fn Segment.verify(self, folder: Path) {
  claim if succeeds {
    every order: Order { @was_verified(folder, order) }
  }

  for done, order in Order.all {
    // No file is passed over, whatever the segment's mask.
    invariant every earlier in Order.all[..done] { @was_verified(folder, earlier) }

    file = @open(folder, order)
    if file.verify() != @summary {
      fail Damaged { file: file.name(), problem: "its movements aren't the ones that were sealed" }
    }
  }

  if @masked_summary(folder).count != @masked.size {
    fail Damaged {
      file: @path(folder, :reference).display(),
      problem: "it lacks a movement that was withdrawn from it",
    }
  }
}

// Whether the segment's file in this order has been read, and had what the manifest says.
spec fn Segment.was_verified(self, folder: Path, order: Order) -> Bool {
  any SealedFile.verify(file) returned summary {
    file.name() == @path(folder, order).display() and file.order == order and summary == @summary
  }
}
