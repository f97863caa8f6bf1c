// Seals the log into a segment, and merges segments.
part of store

// Moves the logged movements into a new segment, and returns how many there were.
pub fn Store.seal(edit self) -> Size {
  claim @manifest.withdrawals == old @manifest.withdrawals
  claim if succeeds {
    after io.File.write_at returned _ { io.File.sync returned _ }
  }

  claim if succeeds {
    only_adds_written(old @manifest.segments, @manifest.segments)
  }

  var movements = replace(edit @logged, [])
  if not movements.is_empty() {
    number = @manifest.take_number()
    @manifest.segments.push(
      Segment.write(@folder, number, @tuning.block_size, (order, edit writer) => {
        order.sort(edit movements)
        for movement in movements { writer.add(movement) }
      })
    )
  }

  if @manifest.log.entry_count > 0 { @manifest.log = log.Log { number: @manifest.take_number() } }
  if @manifest.segments.size > @tuning.max_segments {
    @merge_from(first_to_merge(@manifest.segments.map(segment => segment.live_count())))
  }

  movements.size
}

// Whether each segment that's new came from Segment.write, which compares its files.
spec fn only_adds_written(before: [Segment], after: [Segment]) -> Bool {
  every segment in after {
    (any earlier in before { identical(earlier, segment) })
      or any Segment.write returned written { identical(written, segment) }
  }
}

// Chooses which of the newest segments to merge, given all their sizes. A segment is left alone
// while it's larger than all the newer ones together, so that a movement is seldom rewritten.
fn first_to_merge(sizes: [Int]) -> Size {
  require sizes.size >= 2

  for at in 0..sizes.size - 2 {
    if sizes[at] <= sizes[at + 1..].sum() { return at }
  }

  sizes.size - 2
}

pub data Merged { segments: Size, dropped: Int }

// Merges all the segments into one, and drops their withdrawn movements.
pub fn Store.merge(edit self) -> Merged {
  claim @manifest.withdrawals == old @manifest.withdrawals
  claim if succeeds {
    only_adds_written(old @manifest.segments, @manifest.segments)
  }

  segments = @manifest.segments.size
  dropped = @manifest.segments.sum(segment => segment.masked.size)
  if segments <= 1 and dropped == 0 { return Merged { segments: 0, dropped } }
  @merge_from(0)
  Merged { segments, dropped }
}

// Replaces the segments from position `first` on with one, or with none if it would be empty.
fn Store.merge_from(edit self, first: Size) {
  claim if succeeds {
    after io.File.write_at returned _ { io.File.sync returned _ }
  }

  sources = @manifest.segments.split_off(first)
  number = @manifest.take_number()
  merged = Segment.write(@folder, number, @tuning.block_size, (order, edit writer) => {
    View.open(@folder, order, sources, []).each(movement => writer.add(movement))
  })

  // The sources are about to be removed, so this is the last chance to notice a loss.
  if not is_faithful_merge(@folder, sources, merged.summary) {
    panic("a merge should keep just the movements that weren't withdrawn")
  }

  if merged.summary.count > 0 { @manifest.segments.push(merged) }
}

// Whether the merged movements and the withdrawn ones add up to all that the sources were sealed
// with.
fn is_faithful_merge(folder: Path, sources: [Segment], merged: Summary) -> Bool {
  var sealed = Summary {}, accounted_for = merged
  for source in sources {
    sealed = sealed.plus(source.summary)
    accounted_for = accounted_for.plus(source.masked_summary(folder))
  }

  accounted_for == sealed and merged.count == sources.sum(source => source.live_count())
}
