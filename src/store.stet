// A store is a folder with a manifest, a log, sealed segments and a file of withdrawn movements.
// Commands that change it take turns, and don't wait for those that read it.
import file_trees
import io
import ./backlog
import ./contacts { Contacts }
import ./exposures { Exposures }
import ./log { Entry }
import ./manifest { Manifest }
import ./movement { Movement, Name, Span, all_time }
import ./order { Order }
import ./outbreak { Outbreak }
import ./outbreak_search
import ./query { Direction, Query }
import ./search
import ./segment { Segment }
import ./summary { Summary }
import ./view { Images, View }
import ./withdrawals { Withdrawals }
import ./yards

pub type Refusal =
  | no_store
  | folder_in_use
  | reference_in_use(Name)
  | unknown_reference(Name)
  | unknown_property(Name)
  | same_name
  | movement_between(reference: Name)

pub fn Refusal.message(self) -> Text {
  match self {
    :no_store => "there's no store in that folder (init creates one)"
    :folder_in_use => "a new store needs an empty folder"
    :reference_in_use(reference) => "two different movements have the reference {reference}"
    :unknown_reference(reference) => "no movement has the reference {reference}"
    :unknown_property(name) => "no movement is from or to {name}"
    :same_name => "the old and new names are the same"
    :movement_between(reference) => "the movement {reference} runs between those two properties"
  }
}

type SegmentLimit = Int where it >= 1

// These affect speed, and never an answer.
pub data Tuning {
  block_size: Size = 64,            // How many movements are in each block of a sealed file.
  max_log_entries: Size = 10_000,   // Every command reads the whole log.
  max_segments: SegmentLimit = 16,  // A trace keeps a file open for each, and searches them all.
}

pub type Store {
  folder: Path,
  pub tuning: Tuning = Tuning {},
  pub readonly manifest: Manifest,
  pub readonly logged: List<Movement>,
}

// Creates an empty store, unless the folder has a store already.
pub fn create(folder: Path) {
  io.make_folders(folder)
  _lock = io.lock(folder)
  names = io.list_names(folder).filter(name => not file_trees.is_unfinished(name))
  if names.has(manifest.file_name) {
    Manifest.load(folder).save(folder)  // An interrupted run may not have made it durable.
  } else if names.is_empty() {
    Manifest {}.save(folder)
  } else {
    fail Refusal.folder_in_use
  }
}

// Answers a question about the store as it was at one moment. `ask` may be called twice.
//
// Published bytes never change, so this needs no lock, and readers that overlap can't keep a change
// waiting. But a seal or a merge may remove a file before it has been opened, and then this starts
// again with changes kept out.
pub fn read<T: Owned, E>(folder: Path, ask: fn(Store) -> T fails E | io.Error) -> T {
  check_exists(folder)
  ask(open(folder)) catch io.Error { reason: :missing, .. } {
    _lock = io.lock(folder, shared: true)
    ask(open(folder))
  }
}

// Publishes all that `make` does to the store, or nothing if it fails.
pub fn change<T: Owned, E>(folder: Path, make: fn(edit Store) -> T fails E) -> T {
  claim if succeeds { Manifest.save returned _ }

  // Files are only cleared away by a manifest that's durable, and that nothing may have replaced.
  claim before remove_unused(_, current) {
    if Manifest.save called {
      last Manifest.save(saved, _) returned _ and identical(saved, current)
    } else {
      io.sync_parent returned _
        and last Manifest.load returned loaded
        and identical(loaded, current)
    }
  }

  check_exists(folder)
  _lock = io.lock(folder)
  var store = open(folder)

  // This may be repeating a command that was interrupted before its manifest was durable. Even a
  // refusal tells the user what the store holds, so a power cut mustn't take that back.
  io.sync_parent(path_in(folder, manifest.file_name))

  // A seal or a merge that stops part way may have filled the disk. If it fails, its files are
  // removed at once, and if it's killed, the next change removes them.
  published = copy store.manifest
  remove_unused(folder, published)
  outcome = make(edit store) catch failure {
    remove_unused(folder, published)
    fail failure
  }

  store.manifest.save(folder)
  remove_unused(folder, store.manifest)
  outcome
}

// This doesn't fail the change, which may have been made already. The next one will try again.
fn remove_unused(folder: Path, current: Manifest) {
  claim before io.remove(path, _) {
    any Manifest.is_unused(_, name) returned _ {
      path == path_in(folder, name) and not current.needs(name)
    }
  }

  {
    for name in io.list_names(folder) {
      if current.is_unused(name) { io.remove(path_in(folder, name)) }
    }
  } catch e {
    io.print_error("movegraph: couldn't remove an unused file: {e}")
  }
}

fn path_in(folder: Path, name: Str) -> Path { "{folder}/{name}" }

fn check_exists(folder: Path) {
  if not io.exists(path_in(folder, manifest.file_name)) { fail Refusal.no_store }
}

fn open(folder: Path) -> Store {
  current = Manifest.load(folder)
  Store { folder, logged: current.log.replay(folder), manifest: current }
}

// A view has its files open, so it stays valid whatever changes follow.
pub fn Store.view(self, order: Order) -> View {
  claim if succeeds {
    result.order == order and result.is_of(@folder, @manifest.segments, @logged)
  }

  View.open(@folder, order, @manifest.segments, @logged)
}

pub fn Store.trace(self, query: Query) -> Contacts {
  // The result is a search of the log, and of every segment that has days in the window.
  claim if succeeds {
    last trace_in(_, asked) returned found and asked == query and identical(found, result)
  }

  claim before trace_in(adjacency, _) {
    adjacency.is_of(@folder, @manifest.segments_within(query.window), @logged)
  }

  found = trace_in(@adjacency(query.direction, query.window), query)
  if found.steps.is_empty() { @check_known([query.farm]) }
  found
}

// Opens the movements that a trace of these days could use, by the end that it comes to first.
fn Store.adjacency(self, direction: Direction, window: Span) -> View {
  order: Order = if direction is :forward { :sender } else { :receiver }
  View.open(@folder, order, @manifest.segments_within(window), @logged)
}

fn trace_in(adjacency: View, query: Query) -> Contacts {
  proved require (adjacency.order, query.direction) is (:sender, :forward) | (:receiver, :backward)
  claim never uses files except [files.read]
  claim if succeeds {
    last search.find_contacts(asked) returned found and asked == query and identical(found, result)
  }

  // The search's own claims are relative to its answers. Each answer has all of the property's
  // movements that arrived in the window, and none that was withdrawn.
  claim before backlog.Backlog.add(_, property, answer) {
    every images: Images, movement: Movement {
      if adjacency.reads_from(images) {
        answer.has(movement)
          == (adjacency.is_live(images, movement) and query.leads_from(property, movement))
      }
    }
  }

  search.find_contacts(query, property => adjacency.find([property], query.window))
}

pub fn Store.trace_outbreak(self, asked: Outbreak) -> Exposures {
  // The result is a search of the log, and of every segment that has days within reach.
  claim if succeeds {
    last outbreak_in(_, searched) returned found
      and identical(searched, asked)
      and identical(found, result)
  }

  claim before outbreak_in(adjacency, _) {
    adjacency.is_of(@folder, @manifest.segments_within(asked.reach()), @logged)
  }

  found = outbreak_in(@adjacency(asked.direction, asked.reach()), asked)
  @check_known(found.idle_cases())
  found
}

fn outbreak_in(adjacency: View, asked: Outbreak) -> Exposures {
  proved require (adjacency.order, asked.direction) is (:sender, :forward) | (:receiver, :backward)
  claim never uses files except [files.read]
  claim if succeeds {
    last outbreak_search.find_exposures(searched) returned found
      and identical(searched, asked)
      and identical(found, result)
  }

  // Each answer has all of the property's movements that arrived within reach, and none that was
  // withdrawn.
  claim before yards.Yards.add(_, property, answer) {
    every images: Images, movement: Movement {
      if adjacency.reads_from(images) {
        answer.has(movement)
          == (adjacency.is_live(images, movement)
            and asked.direction.near(movement) == property
            and movement.arrived_within(asked.reach()))
      }
    }
  }

  reach = asked.reach()
  outbreak_search.find_exposures(asked, property => adjacency.find([property], reach))
}

// Refuses a name that no movement has, so that a typing mistake can't look like a farm that has had
// no contacts.
fn Store.check_known(self, take names: List<Name>) {
  for order in [Order.sender, :receiver] {
    if names.is_empty() { return }
    everything = @view(order)
    names.retain(name => everything.find([name], all_time).is_empty())
  }

  if names.first() is some(name) { fail Refusal.unknown_property(name) }
}

// Checks the sealed files and the withdrawals, and returns how many movements the store has.
// Opening the store has already checked the manifest and the log.
pub fn Store.verify(self) -> Int {
  claim if succeeds {
    every stored in @manifest.segments {
      any Segment.verify(checked, _) returned _ { identical(checked, stored) }
    }
  }

  claim if succeeds { Withdrawals.load(@manifest.withdrawals, _) returned _ }

  for segment in @manifest.segments { segment.verify(@folder) }
  _ = @manifest.withdrawals.load(@folder)
  @logged.size + @manifest.segments.sum(segment => segment.live_count())
}

// Returns how many of the movements are new. An exact repeat is ignored, so it's safe to try again.
pub fn Store.add(edit self, take movements: List<Movement>) -> Size {
  claim if succeeds and result == 0 { identical(self, old self) }
  claim @manifest.withdrawals == old @manifest.withdrawals

  @drop_repeats(edit movements)
  count = movements.size
  if count == 0 { return 0 }  // This mustn't seal a log that's already past its limit.

  fits_in_log = @manifest.log.entry_count + count <= @tuning.max_log_entries
  if fits_in_log {
    @manifest.log.append(@folder, movements.map(movement => Entry.logged(movement)))
  }

  @logged.append(movements)
  if not fits_in_log { _ = @seal() }
  count
}

// Of an import's rows, how many were new, and how many were skipped as withdrawn.
pub data Imported { added: Size, withdrawn: Int }

// Adds the rows, apart from those that have been withdrawn.
pub fn Store.import_rows(edit self, take rows: List<Movement>) -> Imported {
  claim if succeeds and result.added == 0 { identical(self, old self) }

  // Every row is passed on, unless it's still withdrawn.
  claim before Store.add(_, kept) {
    last Store.still_withdrawn(_, asked) returned skipped
      and asked == old rows
      and every row: Movement {
        kept.has(row) == ((old rows).has(row) and not skipped.has(row))
      }
  }

  given = rows.size
  withdrawn = @still_withdrawn(rows)
  rows.retain(row => not withdrawn.has(row))
  Imported { withdrawn: given - rows.size, added: @add(rows) }
}

// Returns the rows that have been withdrawn, and haven't been put back since.
fn Store.still_withdrawn(self, rows: [Movement]) -> Set<Movement> {
  claim never uses files except [files.read]

  // It returns no row that was never withdrawn.
  claim if succeeds {
    any Withdrawals.load(record, _) returned remembered {
      record == @manifest.withdrawals and every row in result { remembered.has(row) }
    }
  }

  // It returns each row that was, just if the store doesn't have that row now.
  claim if succeeds {
    last Withdrawals.load returned remembered and every row in rows {
      if remembered.has(row) {
        any View.open returned current {
          current.is_of(@folder, @manifest.segments, @logged) and every images: Images {
            if current.reads_from(images) { result.has(row) == not current.is_live(images, row) }
          }
        }
      }
    }
  }

  remembered = @manifest.withdrawals.load(@folder)
  matching = rows.filter(row => remembered.has(row))
  if matching.is_empty() { return Set() }

  references = matching.map(row => row.reference[..]).sorted()
  Set.of(matching).difference(Set.of(@view(:reference).find(references, all_time)))
}

// Leaves one of each movement that the store doesn't have. Fails if a reference would name two.
fn Store.drop_repeats(self, edit movements: List<Movement>) {
  Order.reference.sort(edit movements)
  movements.dedup()
  for i in 1..movements.size {
    reference = movements[i].reference
    if reference == movements[i - 1].reference { fail Refusal.reference_in_use(reference) }
  }

  references = movements.map(movement => movement.reference[..])
  var is_repeat = List.filled(movements.size, false)
  for stored in @view(:reference).find(references, all_time) {
    at = references.partition_point(reference => reference < stored.reference)
    if stored != movements[at] { fail Refusal.reference_in_use(stored.reference) }
    is_repeat[at] = true
  }

  for at, movement in take replace(edit movements, []) {
    if not is_repeat[at] { movements.push(movement) }
  }
}

// Withdraws the movements that have these references, which all have to be in the store.
pub fn Store.withdraw(edit self, references: Set<Name>) {
  claim if succeeds {
    @logged == (old @logged).filter(movement => not references.has(movement.reference))
  }

  // Every segment is searched, and keeps all of its other movements and its earlier mask.
  claim if succeeds {
    @manifest.segments.size == old @manifest.segments.size
      and every i, segment in @manifest.segments {
        only_masks((old @manifest.segments)[i], segment, references)
          and any mask_in(_, masked, asked) returned _ {
            identical(masked, segment) and identical(asked, references)
          }
      }
  }

  // Whatever it takes from the log or masks is remembered, and nothing with another reference.
  claim if succeeds {
    any Withdrawals.append(_, _, remembered) returned _ {
      (every movement in old @logged { @logged.has(movement) or remembered.has(movement) })
        and (every mask_in returned masked {
          every movement in masked { remembered.has(movement) }
        })
        and every movement in remembered { references.has(movement.reference) }
    }
  }

  var withdrawn = @logged.filter(movement => references.has(movement.reference))
  entries = withdrawn.map(movement => Entry.withdrawn(movement.reference))
  for edit segment in @manifest.segments {
    invariant every mask_in returned masked {
      every movement in masked { withdrawn.has(movement) }
    }

    invariant every movement in withdrawn { references.has(movement.reference) }

    withdrawn.append(mask_in(@folder, edit segment, references))
  }

  found = Set.of(withdrawn.map(movement => movement.reference))
  for reference in references {
    if not found.has(reference) { fail Refusal.unknown_reference(reference) }
  }

  @manifest.withdrawals.append(@folder, withdrawn)
  @manifest.log.append(@folder, entries)
  @logged.retain(movement => not references.has(movement.reference))
}

// Masks the segment's movements that have these references, and returns them.
fn mask_in(folder: Path, edit segment: Segment, references: Set<Name>) -> List<Movement> {
  claim never uses files except [files.read]
  claim only_masks(old segment, segment, references)

  claim if succeeds {
    every movement in result { references.has(movement.reference) }
  }

  // None of them is left unmasked, or left out of the result.
  claim if succeeds {
    any View.open returned before {
      before.is_of(folder, [old segment], []) and every images: Images, movement: Movement {
        if before.reads_from(images)
            and before.is_live(images, movement)
            and references.has(movement.reference) {
          segment.withdrawn.has(movement.reference) and result.has(movement)
        }
      }
    }
  }

  keys = references.map(reference => reference[..]).sorted()
  movements = View.open(folder, :reference, [segment], []).find(keys, all_time)
  segment.withdrawn.extend(movements.map(movement => movement.reference))
  movements
}

// Whether all that has happened to the segment is that some of `references` have been masked.
spec fn only_masks(before: Segment, after: Segment, references: Set<Name>) -> Bool {
  identical(after, Segment { ..before, withdrawn: after.withdrawn })
    and (every reference in before.withdrawn { after.withdrawn.has(reference) })
    and every reference in after.withdrawn {
      before.withdrawn.has(reference) or references.has(reference)
    }
}

// Puts `new_name` in place of `old_name` in every movement, and returns how many that changed.
//
// It withdraws them as they were spelt, so that importing their file again can't bring them back.
// Earlier withdrawals get the new spelling too, so that a respelt file can't bring those back.
// It logs them again even if that overfills the log, since a seal could set off a long merge.
pub fn Store.rename(edit self, old_name: Name, new_name: Name) -> Size {
  claim before movements_naming(name, by_sender, by_receiver) {
    name == old_name
      and by_sender.is_of(old @folder, old @manifest.segments, old @logged)
      and by_receiver.is_of(old @folder, old @manifest.segments, old @logged)
  }

  // It withdraws just the movements that it finds.
  claim before Store.withdraw(_, references) {
    last movements_naming returned found and every reference: Name {
      references.has(reference) == found.any(movement => movement.reference == reference)
    }
  }

  // It puts each of them back once, renamed, and changes no other.
  claim if succeeds {
    last movements_naming returned found
      and last Store.withdraw(_, references) returned _
      and result == found.size
      and @logged
        == (old @logged).filter(movement => not references.has(movement.reference))
          + found.map(movement => movement.renamed(old_name, new_name))
      and @manifest.segments.size == old @manifest.segments.size
      and every i, segment in @manifest.segments {
        only_masks((old @manifest.segments)[i], segment, references)
      }
  }

  // The log's file is given the same ones, after the withdrawals.
  claim if succeeds {
    last movements_naming returned found
      and last log.Log.append(_, _, entries) returned _
      and entries == found.map(movement => Entry.logged(movement.renamed(old_name, new_name)))
  }

  // None is left with the old name, or is made to go from a property to itself.
  claim if succeeds {
    last movements_naming returned found and every movement in found {
      after = movement.renamed(old_name, new_name)
      not after.names(old_name)
        and (after.sender == after.receiver) == (movement.sender == movement.receiver)
    }
  }

  claim if succeeds {
    Withdrawals.follow_rename(_, _, old_name, new_name) returned _
  }

  if old_name == new_name { fail Refusal.same_name }

  misspelt = movements_naming(old_name, @view(:sender), @view(:receiver))
  if misspelt.is_empty() { fail Refusal.unknown_property(old_name) }

  between = misspelt.filter(movement => movement.is_between(old_name, new_name))
  if between.min_by(movement => movement.reference[..]) is some(first) {
    fail Refusal.movement_between(first.reference)
  }

  @manifest.withdrawals.follow_rename(@folder, old_name, new_name)
  @withdraw(Set.of(misspelt.map(movement => movement.reference)))
  corrected = misspelt.map(movement => movement.renamed(old_name, new_name))
  @manifest.log.append(@folder, corrected.map(movement => Entry.logged(movement)))
  @logged.append(corrected)
  misspelt.size
}

// Returns each movement that's from or to the property, once.
fn movements_naming(property: Str, by_sender: View, by_receiver: View) -> List<Movement> {
  proved require by_sender.order is :sender and by_receiver.order is :receiver
  claim never uses files except [files.read]
  claim if succeeds {
    every movement in result { movement.names(property) }
  }

  // If the two directions agree, it misses none, and has none that was withdrawn.
  claim every forward: Images, backward: Images, movement: Movement {
    if succeeds
        and by_sender.reads_from(forward)
        and by_receiver.reads_from(backward)
        and by_sender.is_live(forward, movement) == by_receiver.is_live(backward, movement) {
      result.has(movement) == (by_sender.is_live(forward, movement) and movement.names(property))
    }
  }

  sent = by_sender.find([property], all_time)
  received = by_receiver.find([property], all_time)
  sent + received.filter(movement => movement.sender != property)
}

// Moves the logged movements into a new segment, and returns how many there were.
pub fn Store.seal(edit self) -> Size {
  claim @manifest.withdrawals == old @manifest.withdrawals
  claim if succeeds {
    after io.File.write_at returned _ { io.File.sync returned _ }
  }

  claim if succeeds {
    only_adds_written(old @manifest.segments, @manifest.segments)
  }

  var movements = replace(edit @logged, [])
  if not movements.is_empty() {
    number = @manifest.take_number()
    @manifest.segments.push(
      Segment.write(@folder, number, @tuning.block_size, (order, edit writer) => {
        order.sort(edit movements)
        for movement in movements { writer.add(movement) }
      })
    )
  }

  if @manifest.log.entry_count > 0 { @manifest.log = log.Log { number: @manifest.take_number() } }
  if @manifest.segments.size > @tuning.max_segments {
    @merge_from(first_to_merge(@manifest.segments.map(segment => segment.live_count())))
  }

  movements.size
}

// Whether each segment that's new came from Segment.write, which compares its files.
spec fn only_adds_written(before: [Segment], after: [Segment]) -> Bool {
  every segment in after {
    (any earlier in before { identical(earlier, segment) })
      or any Segment.write returned written { identical(written, segment) }
  }
}

// Chooses which of the newest segments to merge, given all their sizes. A segment is left alone
// while it's larger than all the newer ones together, so that a movement is seldom rewritten.
fn first_to_merge(sizes: [Int]) -> Size {
  require sizes.size >= 2

  for at in 0..sizes.size - 2 {
    if sizes[at] <= sizes[at + 1..].sum() { return at }
  }

  sizes.size - 2
}

pub data Merged { segments: Size, dropped: Int }

// Merges all the segments into one, and drops their withdrawn movements.
pub fn Store.merge(edit self) -> Merged {
  claim @manifest.withdrawals == old @manifest.withdrawals
  claim if succeeds {
    only_adds_written(old @manifest.segments, @manifest.segments)
  }

  segments = @manifest.segments.size
  dropped = @manifest.segments.sum(segment => segment.withdrawn.size)
  if segments <= 1 and dropped == 0 { return Merged { segments: 0, dropped } }
  @merge_from(0)
  Merged { segments, dropped }
}

// Replaces the segments from position `first` on with one, or with none if it would be empty.
fn Store.merge_from(edit self, first: Size) {
  claim if succeeds {
    after io.File.write_at returned _ { io.File.sync returned _ }
  }

  sources = @manifest.segments.split_off(first)
  number = @manifest.take_number()
  merged = Segment.write(@folder, number, @tuning.block_size, (order, edit writer) => {
    View.open(@folder, order, sources, []).each(movement => writer.add(movement))
  })

  // The sources are about to be removed, so this is the last chance to notice a loss.
  if not is_faithful_merge(@folder, sources, merged.summary) {
    panic("a merge should keep just the movements that weren't withdrawn")
  }

  if merged.summary.count > 0 { @manifest.segments.push(merged) }
}

// Whether the merged movements and the withdrawn ones add up to all that the sources were sealed
// with.
fn is_faithful_merge(folder: Path, sources: [Segment], merged: Summary) -> Bool {
  var sealed = Summary {}, accounted_for = merged
  for source in sources {
    sealed = sealed.plus(source.summary)
    accounted_for = accounted_for.plus(source.withdrawn_summary(folder))
  }

  accounted_for == sealed and merged.count == sources.sum(source => source.live_count())
}
