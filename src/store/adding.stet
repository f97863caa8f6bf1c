// Adds and imports movements.
part of store

// Returns how many of the movements are new. An exact repeat is ignored, so it's safe to try again.
pub fn Store.add(edit self, take movements: List<Movement>) -> Size {
  claim if succeeds and result == 0 { identical(self, old self) }
  claim @manifest.withdrawals == old @manifest.withdrawals

  @drop_repeats(edit movements)
  count = movements.size
  if count == 0 { return 0 }  // This mustn't seal a log that's already past its limit.

  fits_in_log = @manifest.log.entry_count + count <= @tuning.max_log_entries
  if fits_in_log {
    @manifest.log.append(@folder, movements.map(movement => Entry.logged(movement)))
  }

  @logged.append(movements)
  if not fits_in_log { _ = @seal() }
  count
}

// Of an import's rows, how many were new, and how many were skipped as withdrawn.
pub data Imported { added: Size, withdrawn: Int }

// Adds the rows, apart from those that have been withdrawn.
pub fn Store.import_rows(edit self, take rows: List<Movement>) -> Imported {
  claim if succeeds and result.added == 0 { identical(self, old self) }

  // Every row is passed on, unless it's still withdrawn.
  claim before Store.add(_, kept) {
    last Store.still_withdrawn(_, asked) returned skipped
      and asked == old rows
      and every row: Movement {
        kept.has(row) == ((old rows).has(row) and not skipped.has(row))
      }
  }

  given = rows.size
  withdrawn = @still_withdrawn(rows)
  rows.retain(row => not withdrawn.has(row))
  Imported { withdrawn: given - rows.size, added: @add(rows) }
}

// Returns the rows that have been withdrawn, and haven't been put back since.
fn Store.still_withdrawn(self, rows: [Movement]) -> Set<Movement> {
  claim never uses files except [files.read]

  // It returns no row that was never withdrawn.
  claim if succeeds {
    any Withdrawals.load(record, _) returned remembered {
      record == @manifest.withdrawals and every row in result { remembered.has(row) }
    }
  }

  // It returns each row that was, just if the store doesn't have that row now.
  claim if succeeds {
    last Withdrawals.load returned remembered and every row in rows {
      if remembered.has(row) {
        any View.open returned current {
          current.is_of(@folder, @manifest.segments, @logged) and every images: Images {
            if current.reads_from(images) { result.has(row) == not current.is_live(images, row) }
          }
        }
      }
    }
  }

  remembered = @manifest.withdrawals.load(@folder)
  matching = rows.filter(row => remembered.has(row))
  if matching.is_empty() { return Set() }

  references = matching.map(row => row.reference[..]).sorted()
  Set.of(matching).difference(Set.of(@view(:reference).find(references, all_time)))
}

// Leaves one of each movement that the store doesn't have. Fails if a reference would name two.
fn Store.drop_repeats(self, edit movements: List<Movement>) {
  Order.reference.sort(edit movements)
  movements.dedup()
  for i in 1..movements.size {
    reference = movements[i].reference
    if reference == movements[i - 1].reference { fail Refusal.reference_in_use(reference) }
  }

  references = movements.map(movement => movement.reference[..])
  var is_repeat = List.filled(movements.size, false)
  for stored in @view(:reference).find(references, all_time) {
    at = references.partition_point(reference => reference < stored.reference)
    if stored != movements[at] { fail Refusal.reference_in_use(stored.reference) }
    is_repeat[at] = true
  }

  for at, movement in take replace(edit movements, []) {
    if not is_repeat[at] { movements.push(movement) }
  }
}
