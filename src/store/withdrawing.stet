// Takes movements back, whether they're logged or sealed.
part of store

// Withdraws the movements that have these references, which all have to be in the store.
pub fn Store.withdraw(edit self, references: Set<Name>) {
  claim if succeeds {
    @logged == (old @logged).filter(movement => not references.has(movement.reference))
  }

  // Every segment is searched, and keeps all of its other movements and its earlier mask.
  claim if succeeds {
    @manifest.segments.size == old @manifest.segments.size
      and every i, segment in @manifest.segments {
        only_masks((old @manifest.segments)[i], segment, references)
          and any mask_in(_, masked, asked) returned _ {
            identical(masked, segment) and identical(asked, references)
          }
      }
  }

  // Whatever it takes from the log or masks is remembered, and nothing with another reference.
  claim if succeeds {
    any Withdrawals.append(_, _, remembered) returned _ {
      (every movement in old @logged { @logged.has(movement) or remembered.has(movement) })
        and (every mask_in returned masked {
          every movement in masked { remembered.has(movement) }
        })
        and every movement in remembered { references.has(movement.reference) }
    }
  }

  var withdrawn = @logged.filter(movement => references.has(movement.reference))
  entries = withdrawn.map(movement => Entry.withdrawn(movement.reference))
  for edit segment in @manifest.segments {
    invariant every mask_in returned masked {
      every movement in masked { withdrawn.has(movement) }
    }

    invariant every movement in withdrawn { references.has(movement.reference) }

    withdrawn.append(mask_in(@folder, edit segment, references))
  }

  found = Set.of(withdrawn.map(movement => movement.reference))
  for reference in references {
    if not found.has(reference) { fail Refusal.unknown_reference(reference) }
  }

  @manifest.withdrawals.append(@folder, withdrawn)
  @manifest.log.append(@folder, entries)
  @logged.retain(movement => not references.has(movement.reference))
}

// Masks the segment's movements that have these references, and returns them.
fn mask_in(folder: Path, edit segment: Segment, references: Set<Name>) -> List<Movement> {
  claim never uses files except [files.read]
  claim only_masks(old segment, segment, references)

  claim if succeeds {
    every movement in result { references.has(movement.reference) }
  }

  // None of them is left unmasked, or left out of the result.
  claim if succeeds {
    any View.open returned before {
      before.is_of(folder, [old segment], []) and every images: Images, movement: Movement {
        if before.reads_from(images)
            and before.is_live(images, movement)
            and references.has(movement.reference) {
          segment.masked.has(movement.reference) and result.has(movement)
        }
      }
    }
  }

  keys = references.map(reference => reference[..]).sorted()
  movements = View.open(folder, :reference, [segment], []).find(keys, all_time)
  segment.masked.extend(movements.map(movement => movement.reference))
  movements
}

// Whether all that has happened to the segment is that some of `references` have been masked.
spec fn only_masks(before: Segment, after: Segment, references: Set<Name>) -> Bool {
  identical(after, Segment { ..before, masked: after.masked })
    and (every reference in before.masked { after.masked.has(reference) })
    and every reference in after.masked {
      before.masked.has(reference) or references.has(reference)
    }
}
