// Puts a misspelt property right in all its movements.
part of store

// Puts `new_name` in place of `old_name` in every movement, and returns how many that changed.
//
// It withdraws them as they were spelt, so that importing their file again can't bring them back.
// Earlier withdrawals get the new spelling too, so that a respelt file can't bring those back.
// It logs them again even if that overfills the log, since a seal could set off a long merge.
pub fn Store.rename(edit self, old_name: Name, new_name: Name) -> Size {
  claim before movements_naming(name, by_sender, by_receiver) {
    name == old_name
      and by_sender.is_of(old @folder, old @manifest.segments, old @logged)
      and by_receiver.is_of(old @folder, old @manifest.segments, old @logged)
  }

  // It withdraws just the movements that it finds.
  claim before Store.withdraw(_, references) {
    last movements_naming returned found and every reference: Name {
      references.has(reference) == found.any(movement => movement.reference == reference)
    }
  }

  // It puts each of them back once, renamed, and changes no other.
  claim if succeeds {
    last movements_naming returned found
      and last Store.withdraw(_, references) returned _
      and result == found.size
      and @logged
        == (old @logged).filter(movement => not references.has(movement.reference))
          + found.map(movement => movement.renamed(old_name, new_name))
      and @manifest.segments.size == old @manifest.segments.size
      and every i, segment in @manifest.segments {
        only_masks((old @manifest.segments)[i], segment, references)
      }
  }

  // The log's file is given the same ones, after the withdrawals.
  claim if succeeds {
    last movements_naming returned found
      and last log.Log.append(_, _, entries) returned _
      and entries == found.map(movement => Entry.logged(movement.renamed(old_name, new_name)))
  }

  // None is left with the old name, or is made to go from a property to itself.
  claim if succeeds {
    last movements_naming returned found and every movement in found {
      after = movement.renamed(old_name, new_name)
      not after.names(old_name)
        and (after.sender == after.receiver) == (movement.sender == movement.receiver)
    }
  }

  claim if succeeds {
    Withdrawals.follow_rename(_, _, old_name, new_name) returned _
  }

  if old_name == new_name { fail Refusal.same_name }

  misspelt = movements_naming(old_name, @view(:sender), @view(:receiver))
  if misspelt.is_empty() { fail Refusal.unknown_property(old_name) }

  between = misspelt.filter(movement => movement.is_between(old_name, new_name))
  if between.min_by(movement => movement.reference[..]) is some(first) {
    fail Refusal.movement_between(first.reference)
  }

  @manifest.withdrawals.follow_rename(@folder, old_name, new_name)
  @withdraw(Set.of(misspelt.map(movement => movement.reference)))
  corrected = misspelt.map(movement => movement.renamed(old_name, new_name))
  @manifest.log.append(@folder, corrected.map(movement => Entry.logged(movement)))
  @logged.append(corrected)
  misspelt.size
}

// Returns each movement that's from or to the property, once.
fn movements_naming(property: Str, by_sender: View, by_receiver: View) -> List<Movement> {
  proved require by_sender.order is :sender and by_receiver.order is :receiver
  claim never uses files except [files.read]
  claim if succeeds {
    every movement in result { movement.names(property) }
  }

  // If the two directions agree, it misses none, and has none that was withdrawn.
  claim every forward: Images, backward: Images, movement: Movement {
    if succeeds
        and by_sender.reads_from(forward)
        and by_receiver.reads_from(backward)
        and by_sender.is_live(forward, movement) == by_receiver.is_live(backward, movement) {
      result.has(movement) == (by_sender.is_live(forward, movement) and movement.names(property))
    }
  }

  sent = by_sender.find([property], all_time)
  received = by_receiver.find([property], all_time)
  sent + received.filter(movement => movement.sender != property)
}
