// Puts a misspelt property right in all its movements.
part of store

// Puts `new_name` in place of `old_name` in every movement, and returns how many that changed.
//
// It withdraws them as they were spelt, so that importing their file again can't bring them back.
// It logs them again even if that overfills the log, since a seal could set off a long merge.
pub fn Store.rename(edit self, old_name: Name, new_name: Name) -> Size {
  // It looks for the old name in the whole store, and withdraws just the movements that it finds.
  claim before movements_naming(name, by_sender, by_receiver) {
    name == old_name and (old self).is_all_in(by_sender) and (old self).is_all_in(by_receiver)
  }

  claim before Store.withdraw(_, references) { are_just_those_found(references) }

  // It puts each of them back once, respelt, and counts them.
  claim if succeeds {
    last movements_naming returned found
      and result == found.size
      and @has_respelt(old self, found, old_name, new_name)
      and respell_cleanly(found, old_name, new_name)
  }

  // Earlier withdrawals get the new spelling too, so that a respelt file can't bring those back.
  claim if succeeds {
    Withdrawals.follow_rename(_, _, old_name, new_name) returned _
  }

  if old_name == new_name { fail Refusal.same_name }

  misspelt = movements_naming(old_name, @view(:sender), @view(:receiver))
  if misspelt.is_empty() { fail Refusal.unknown_property(old_name) }

  between = misspelt.filter(movement => movement.is_between(old_name, new_name))
  if between.min_by(movement => movement.reference[..]) is some(first) {
    fail Refusal.movement_between(first.reference)
  }

  @manifest.withdrawals.follow_rename(@folder, old_name, new_name)
  @withdraw(Set.of(misspelt.map(movement => movement.reference)))
  corrected = misspelt.map(movement => movement.renamed(old_name, new_name))
  @manifest.log.append(@folder, corrected.map(movement => Entry.logged(movement)))
  @logged.append(corrected)
  misspelt.size
}

// Returns each movement that's from or to the property, once.
fn movements_naming(property: Str, by_sender: View, by_receiver: View) -> List<Movement> {
  proved require by_sender.order is :sender and by_receiver.order is :receiver
  claim never uses files except [files.read]
  claim if succeeds {
    every movement in result { movement.names(property) }
  }

  // If the two directions agree, it misses none, and has none that was withdrawn.
  claim every forward: Images, backward: Images, movement: Movement {
    if succeeds
        and by_sender.reads_from(forward)
        and by_receiver.reads_from(backward)
        and by_sender.is_live(forward, movement) == by_receiver.is_live(backward, movement) {
      result.has(movement) == (by_sender.is_live(forward, movement) and movement.names(property))
    }
  }

  sent = by_sender.find([property], all_time)
  received = by_receiver.find([property], all_time)
  sent + received.filter(movement => movement.sender != property)
}

// Whether the view is of the store's log and all of its segments.
spec fn Store.is_all_in(self, view: View) -> Bool {
  view.is_of(@folder, @manifest.segments, @logged)
}

// Whether these are the references of the movements that the rename found, and no others.
spec fn are_just_those_found(references: Set<Name>) -> Bool {
  last movements_naming returned found and every reference: Name {
    references.has(reference) == found.any(movement => movement.reference == reference)
  }
}

// Whether all that has happened to the movements since `before` is that a withdrawal was made, and
// then `found` were logged under the new name, both in memory and in the log's file.
spec fn Store.has_respelt(
  self,
  before: Store,
  found: List<Movement>,
  old_name: Name,
  new_name: Name,
) -> Bool {
  last Store.withdraw(_, references) returned _
    and last log.Log.append(_, _, entries) returned _
    and entries == found.map(movement => Entry.logged(movement.renamed(old_name, new_name)))
    and @logged
      == before.logged.filter(movement => not references.has(movement.reference))
        + found.map(movement => movement.renamed(old_name, new_name))
    and @manifest.segments.size == before.manifest.segments.size
    and every i, segment in @manifest.segments {
      only_masks(before.manifest.segments[i], segment, references)
    }
}

// Whether none would be left with the old name, or be made to go from a property to itself.
spec fn respell_cleanly(movements: [Movement], old_name: Name, new_name: Name) -> Bool {
  every movement in movements {
    after = movement.renamed(old_name, new_name)
    not after.names(old_name)
      and (after.sender == after.receiver) == (movement.sender == movement.receiver)
  }
}
