import random
import runtime
import sim
import system { FakeDisk }
import tasks
import ./model { Farm, Register, SmallDay, Trip }
import ./outbreak/outbreak { Cases }
import ./outbreak/outbreak_model

with Fs, Disk, FileInfo, FileControl = FakeDisk.new()

// With these, even a few movements fill blocks, and set off seals and merges.
const tiny = Tuning { block_size: 2, max_log_entries: 4, max_segments: 2 }

fn change_db<T: Owned, E>(make: fn(edit Store) -> T fails E) -> T {
  change("db", (edit opened) => {
    opened.tuning = tiny
    make(edit opened)
  })
}

fn add_to_db(movements: [Movement]) -> Size { change_db((edit opened) => opened.add(movements)) }

fn import_into_db(rows: [Movement]) -> Imported {
  change_db((edit opened) => opened.import_rows(rows))
}

fn withdraw_from_db(references: [Name]) {
  change_db((edit opened) => opened.withdraw(Set.of(references)))
}

fn rename_in_db(old_name: Name, new_name: Name) -> Size {
  change_db((edit opened) => opened.rename(old_name, new_name))
}

fn seal_db() -> Size { change_db((edit opened) => opened.seal()) }

fn merge_db() -> Merged { change_db((edit opened) => opened.merge()) }

fn add_and_seal(movements: [Movement]) {
  _ = add_to_db(movements)
  _ = seal_db()
}

fn list_db() -> List<Movement> { listed(open("db").view(:reference)) }

fn listed(view: View) -> List<Movement> {
  var movements = List<Movement>()
  view.each(movement => movements.push(movement))
  movements
}

// The 7 in W7. With so few, steps often name the same reference.
type ReferenceNumber = Int where 0 <= it <= 11
type NumberedTrips = List<(ReferenceNumber, Trip)> where it.size <= 4
type ReferenceNumbers = Set<ReferenceNumber> where 1 <= it.size <= 3
type Step = add(NumberedTrips) | withdraw(ReferenceNumbers) | rename(Farm, Farm) | seal | merge
type Steps = List<Step> where it.size <= 16

fn movements_of(trips: NumberedTrips) -> List<Movement> {
  trips.map(((number, trip)) => trip.movement("W{number}"))
}

fn references_of(numbers: ReferenceNumbers) -> List<Name> {
  var references = List<Name>()
  for number in numbers { references.push("W{number}") }
  references
}

// Leaves out what an interrupted change left, since even a refused one clears that away.
fn files_in_use() -> Map<Text, List<u8>> {
  current = open("db").manifest
  var files = copy Fs.files
  files.retain((path, _) => not current.is_unused(path.trim_prefix("db/")))
  files
}

// Takes a step in the store, and in the model of what it should hold.
fn take_step(step: Step, edit expected: Register) {
  match step {
    :add(trips) => {
      movements = movements_of(trips)
      if expected.add(movements) is some(added) {
        expect add_to_db(movements) == added
      } else {
        expect add_to_db(movements) fails :reference_in_use(_)
      }
    }
    :withdraw(numbers) => {
      references = references_of(numbers)
      if expected.withdraw(references) {
        withdraw_from_db(references)
      } else {
        expect withdraw_from_db(references) fails :unknown_reference(_)
      }
    }
    :rename(from, to) => {
      if expected.rename(from.name, to.name) is some(changed) {
        expect rename_in_db(from.name, to.name) == changed
      } else {
        before = files_in_use()
        expect rename_in_db(from.name, to.name) fails Refusal(_)
        expect files_in_use() == before
      }
    }
    :seal => _ = seal_db()
    :merge => _ = merge_db()
  }
}

fn check_listings(expected: [Movement]) {
  opened = open("db")
  expect opened.verify() == expected.size
  expect listed(opened.view(:reference)) == expected.sorted_by(m => m.reference[..])
  expect listed(opened.view(:sender))
    == expected.sorted_by(m => (m.sender[..], m.departed, m.reference[..]))
  expect listed(opened.view(:receiver))
    == expected.sorted_by(m => (m.receiver[..], m.departed, m.reference[..]))
}

fn check_traces(expected: [Movement], farm: Name, window: Span) {
  opened = open("db")
  forward = Query { direction: :forward, farm, window }
  if expected.all(movement => movement.sender != farm and movement.receiver != farm) {
    expect opened.trace(forward) fails :unknown_property(_)
    return
  }

  onward = opened.trace(forward)
  sources = opened.trace(Query { ..forward, direction: :backward })
  for other in Farm.all.map(other => other.name) {
    if other == farm { continue }
    expect onward.day(other) == model.earliest_contact(expected, farm, other, window)
    expect sources.day(other) == model.earliest_contact(expected, other, farm, window)
    expect (onward.chain(other) + sources.chain(other)).all(movement => expected.has(movement))
  }

  // Where chains tie, the one that's shown doesn't depend on how the movements are stored.
  for found in [onward, sources] {
    direction = found.query.direction
    plain = search.find_contacts(found.query, property => {
      expected.filter(movement => direction.near(movement) == property)
    })

    expect Farm.all.all(other => found.chain(other.name) == plain.chain(other.name))
  }
}

fn check_outbreaks(expected: [Movement], edit rng: random.Rng) {
  opened = open("db")
  for direction in Direction.all {
    asked = outbreak_model.random_outbreak(edit rng, direction)
    named = expected.flat_map(movement => [movement.sender, movement.receiver])
    if asked.cases.any(case => not named.has(case.property)) {
      expect opened.trace_outbreak(asked) fails :unknown_property(_)
      continue
    }

    found = opened.trace_outbreak(asked)
    outbreak_model.check_answer(found, asked, expected)
    plain = outbreak_search.find_exposures(asked, property => {
      expected.filter(movement => direction.near(movement) == property)
    })

    expect Farm.all.all(farm => found.chain(farm.name) == plain.chain(farm.name))
  }
}

test "a store agrees with a plain list" (
  steps: Steps,
  farm: Farm,
  since: SmallDay,
  days: SmallDay,
) {
  create("db")
  var expected = Register {}
  for step in steps {
    take_step(step, edit expected)
    check_listings(expected.live)
    check_traces(expected.live, farm.name, Span { first: since, last: since + days })
  }
}

test "a busy store with many corrections agrees with a plain list" (seed: u32) {
  var rng = random.new(seed), expected = Register {}
  create("db")
  for _ in 0..12 {
    take_step(busy_step(edit rng, expected.live), edit expected)
    check_listings(expected.live)
    check_traces(expected.live, "ash", Span { first: rng.below(3), last: 5 + rng.below(5) })
    check_outbreaks(expected.live, edit rng)
  }
}

test "importing any earlier file again leaves every byte as it was" (seed: u32) {
  var rng = random.new(seed), expected = Register {}, files = List<List<Movement>>()
  create("db")
  for _ in 0..12 {
    step = busy_step(edit rng, expected.live)
    take_step(step, edit expected)
    if step is :add(trips) { files.push(movements_of(trips)) }

    before = copy Fs.files
    for rows in files { expect import_into_db(rows).added == 0 }
    expect Fs.files == before
  }
}

test "an import skips just what was once added, as it was spelt or has been respelt" (seed: u32) {
  var rng = random.new(seed), expected = Register {}, spellings = Set<Movement>()
  create("db")
  for _ in 0..20 {
    step = busy_step(edit rng, expected.live)
    take_step(step, edit expected)
    match step {
      :add(trips) => spellings.extend(movements_of(trips))
      :rename(from, to) => spellings.extend(model.respelt(spellings.keys(), from.name, to.name))
      else => {}
    }

    expect import_into_db(spellings.keys())
      == Imported { added: 0, withdrawn: spellings.size - expected.live.size }
    expect spellings.has_all(open("db").manifest.withdrawals.load("db"))
  }
}

// Generated steps seldom withdraw a movement that's there, so this chooses from the ones that are.
fn busy_step(edit rng: random.Rng, stored: [Movement]) -> Step {
  (live, free) = (numbers_in(stored, true), numbers_in(stored, false))
  renames = valid_renames(stored)
  match rng.below(10) {
    0 => :seal
    1 => :merge
    2..=4 if not live.is_empty() => :withdraw(Set.of([pick(edit rng, live), pick(edit rng, live)]))
    5 | 6 if not renames.is_empty() => renames[rng.below(renames.size)]
    else => :add(
      Set.of(List.filled_by(min(free.size, 3), _ => pick(edit rng, free)))
        .map(number => (number, Trip.random(edit rng)))
    )
  }
}

fn valid_renames(stored: [Movement]) -> List<Step> {
  Farm.all.flat_map(from => {
    Farm.all
      .filter(to => model.try_rename(stored, from.name, to.name) is not none)
      .map(to => Step.rename(from, to))
  })
}

fn numbers_in(movements: [Movement], are_used: Bool) -> List<ReferenceNumber> {
  var numbers = List<ReferenceNumber>()
  for number in 0..=11 {
    if movements.any(movement => movement.reference == "W{number}") == are_used {
      numbers.push(number)
    }
  }

  numbers
}

fn pick(edit rng: random.Rng, numbers: [ReferenceNumber]) -> ReferenceNumber {
  numbers[rng.below(numbers.size)]
}

test "a view outlasts a merge that removes its files" (trips: List<Trip>) {
  create("db")
  movements = List.filled_by(trips.size, i => trips[i].movement("W{i.zero_pad(4)}"))
  for half in [movements[..trips.size / 2], movements[trips.size / 2..]] { add_and_seal(half) }

  view = open("db").view(:reference)
  _ = merge_db()
  expect listed(view) == movements
}

test first_to_merge {
  [1, 1, 1, 1]    => 0
  [100, 2, 1, 1]  => 1
  [100, 10, 2, 1] => 2
  [1, 100]        => 0
}

// Three movements from ash on that day.
fn sent_on(day: SmallDay) -> List<Movement> {
  List.filled_by(3, i => {
    Trip { sender: :ash, receiver: Farm.all[i + 1], departed: day, days: 0 }.movement("W{day}.{i}")
  })
}

test "the log and the number of segments stay within their limits" {
  create("db")
  for day in 0..8 {
    _ = add_to_db(sent_on(day))
    store = open("db")
    Manifest { log, segments, .. } = store.manifest
    expect log.entry_count <= 4 and segments.size <= 2
    expect io.list_names("db").size == 1 + min(log.entry_count, 1) + 3 * segments.size
  }
}

test "importing a file again doesn't seal a log that withdrawals have filled" {
  create("db")
  _ = import_into_db(sent_on(0))
  withdraw_from_db(["W0.0", "W0.1"])
  expect import_into_db(sent_on(0)) == Imported { added: 0, withdrawn: 2 }
  expect open("db").manifest.segments.is_empty()
}

test "a rename that overfills the log leaves the seal and the merge to the next add" {
  create("db")
  for day in 0..4 { _ = add_to_db(sent_on(day)) }
  expect rename_in_db("ash", "fir") == 12
  expect open("db").manifest.segments.size == 2 and open("db").logged.size == 12

  renamed = list_db()
  _ = add_to_db(sent_on(4))
  expect open("db").manifest.segments.size == 1 and open("db").logged.is_empty()
  check_listings(renamed + sent_on(4))
}

test "a trace doesn't open a segment whose dates are outside its window" {
  create("db")
  for day in [1, 5] { add_and_seal(sent_on(day)) }

  io.remove("db/000002.by-sender")
  query = Query { direction: :forward, farm: "ash", window: Span { first: 2, last: 5 } }
  expect open("db").trace(query).day("birch") == 5
  opened = open("db")
  expect opened.trace(Query { ..query, window: all_time }) fails io.Error { reason: :missing, .. }
}

test "an outbreak doesn't open a segment that its cases' dates rule out" {
  create("db")
  for day in [1, 5] { add_and_seal(sent_on(day)) }

  io.remove("db/000002.by-sender")
  source: Cases = Map.of_pairs([("ash", Span { first: 2, last: 5 })])
  onward = open("db").trace_outbreak(Outbreak(:forward, source, Map(), all_time, none))
  expect onward.exposure("birch")?.day == 5

  io.remove("db/000004.by-receiver")
  target: Cases = Map.of_pairs([("birch", Span { first: 1, last: 4 })])
  sources = open("db").trace_outbreak(Outbreak(:backward, target, Map(), all_time, none))
  expect sources.exposure("ash")?.day == 1
}

// Cuts the power at each point of a change that alters the disk at most `most_changes` times, and
// restarts. Returns whether the change was acknowledged before the cut.
fn cut_power_during<E>(most_changes: Size, make: fn() fails E) -> Bool {
  changes_before_cut = each(0..=most_changes)
  Disk.power_loss_after = changes_before_cut
  was_acknowledged = is_acknowledged(make)
  expect was_acknowledged or changes_before_cut < most_changes  // So every point has been tried.
  Disk.restart(each(0..3))
  was_acknowledged
}

fn is_acknowledged<E>(make: fn() fails E) -> Bool {
  make() catch _ { return false }
  true
}

test "an add that seals and merges is all or nothing, wherever the power fails" {
  create("db")
  for day in 0..5 { _ = add_to_db(sent_on(day)) }
  before = list_db()
  expect open("db").manifest.segments.size == 2

  was_acknowledged = cut_power_during(70, () => {
    added = add_to_db(sent_on(5))
    expect added == 3
  })

  is_made = list_db() != before
  expect is_made or not was_acknowledged
  check_listings(if is_made { before + sent_on(5) } else { before })
  if is_made { expect open("db").manifest.segments.size == 1 }  // It did merge.
}

test "a withdrawal is remembered just if it's made, wherever the power fails" {
  create("db")
  for movements in [sent_on(0) + sent_on(1), sent_on(2)] { _ = add_to_db(movements) }
  if each(false, true) { withdraw_from_db(["W0.0"]) }

  // One of these is sealed, and the other is logged.
  references: List<Name> = ["W1.0", "W2.0"]
  was_acknowledged = cut_power_during(20, () => withdraw_from_db(references))

  // This one writes over anything that was left unpublished.
  withdraw_from_db(["W2.1"])
  store = open("db")
  live = listed(store.view(:reference))
  remaining = live.count(movement => references.has(movement.reference))
  expect remaining == 0 or remaining == 2 and not was_acknowledged
  expect store.manifest.withdrawals.load("db")
    == Set.of(sent_on(0) + sent_on(1) + sent_on(2)).difference(Set.of(live))
}

test "a rename and its withdrawals are all or nothing, wherever the power fails" {
  create("db")
  for day in 0..5 { _ = add_to_db(sent_on(day)) }
  earlier: List<Movement> = each([], [sent_on(0)[0]])
  for movement in earlier { withdraw_from_db([movement.reference]) }
  before = list_db()
  expect open("db").manifest.segments.size == 2 and open("db").logged.size == 3

  was_acknowledged = cut_power_during(30, () => {
    renamed = rename_in_db("ash", "fir")
    expect renamed == before.size
  })

  store = open("db")
  remembered = store.manifest.withdrawals.load("db")
  if listed(store.view(:reference)) == before {
    check_listings(before)
    expect remembered == Set.of(earlier) and not was_acknowledged
  } else {
    check_listings(before.map(movement => Movement { ..movement, sender: "fir" }))
    expect remembered == Set.of(before + earlier + model.respelt(earlier, "ash", "fir"))
  }
}

test "a seal that fills the disk, or was killed, gives its space back" {
  create("db")
  _ = add_to_db(sent_on(0))
  names = io.list_names("db")

  Fs.files["db/000009.by-sender"] = copy "left by a killed merge".bytes
  room = each(0, 300, 500)
  Fs.free_bytes = room
  expect seal_db() fails io.Error { reason: :full, .. }

  // With this much room it's the manifest's save that fails. That could still have published the
  // files, so they have to stay until the next change has read the manifest.
  if room == 500 {
    expect io.list_names("db").size == names.size + 3
    expect add_to_db(sent_on(0)) == 0
  }

  expect io.list_names("db") == names
  check_listings(sent_on(0))
}

test "a merge isn't faithful if it keeps the wrong movement, even with the right count" {
  create("db")
  _ = add_to_db(sent_on(0) + sent_on(1))
  withdraw_from_db(["W0.0"])
  store = open("db")
  sources = store.manifest.segments
  live = sent_on(0)[1..] + sent_on(1)
  expect is_faithful_merge("db", sources, Summary.of(live))

  wrong = each(
    live[1..] + [sent_on(0)[0]],  // The withdrawn one, in place of another.
    live[1..] + [live[1]],
    live[1..] + [Movement { ..live[0], receiver: "elm" }],
    copy live[1..],
    sent_on(0) + sent_on(1),
  )

  expect not is_faithful_merge("db", sources, Summary.of(wrong))
}

test "a merge that doesn't add up publishes nothing, and leaves its sources" {
  create("db")
  for day in [0, 1] { add_and_seal(sent_on(day)) }

  sim.allow_panics(1)
  expect tasks.isolated(() => {
    change_db((edit opened) => {
      opened.manifest.segments[0].summary.fingerprint ^= 1
      opened.merge()
    })
  }) fails tasks.StopReport { .. }

  expect runtime.last_stop()?.message
    == "a merge should keep just the movements that weren't withdrawn"

  expect open("db").manifest.segments.size == 2
  check_listings(sent_on(0) + sent_on(1))
}

test "a withdrawal that's refused as already made survives a power cut" {
  create("db")
  _ = add_to_db(sent_on(0))
  references: List<Name> = ["W0.0"]

  Fs.failing_changes = [each(0..12)]
  withdraw_from_db(references) catch _ {}
  Fs.failing_changes = []
  if list_db() == sent_on(0) { return }

  expect withdraw_from_db(references) fails :unknown_reference(_)
  Disk.restart(0)
  check_listings(sent_on(0)[1..])
}

// Most steps make few changes to the disk, but one that seals and merges makes many.
fn failure_point(edit rng: random.Rng) -> Size {
  most_changes = if rng.below(2) == 0 { 15 } else { 70 }
  rng.below(most_changes)
}

// Takes a valid step while the disk fails, and checks that it's made whole or not at all.
fn interrupt_step(step: Step, good_changes: Size, edit expected: Register) {
  var whole = copy expected
  Fs.failing_changes = [good_changes]
  was_acknowledged = is_acknowledged(() => {
    match step {
      :add(trips) => {
        expect whole.add(movements_of(trips)) is not none
        _ = add_to_db(movements_of(trips))
      }
      :withdraw(numbers) => {
        expect whole.withdraw(references_of(numbers))
        withdraw_from_db(references_of(numbers))
      }
      :rename(from, to) => {
        expect whole.rename(from.name, to.name) is not none
        _ = rename_in_db(from.name, to.name)
      }
      :seal => _ = seal_db()
      :merge => _ = merge_db()
    }
  })

  Fs.failing_changes = []
  is_changed = Set.of(list_db()) != Set.of(expected.live)
  if was_acknowledged or is_changed { expected = whole }
  check_listings(expected.live)
}

test "a change that follows an interrupted one says nothing that a power cut undoes" (seed: u32) {
  var rng = random.new(seed), expected = Register {}
  create("db")
  for _ in 0..12 {
    step = busy_step(edit rng, expected.live)
    interrupt_step(step, failure_point(edit rng), edit expected)
    take_step(step, edit expected)
    Disk.restart(rng.below(3))
    check_listings(expected.live)
  }
}

test "a merge that was killed after it published gives its space back" {
  create("db")
  for day in [0, 1] { add_and_seal(sent_on(day)) }

  before_merge = copy Fs.files
  _ = merge_db()
  for path, contents in before_merge {
    if not Fs.files.has(path) { Fs.files[path] = contents }
  }

  Fs.free_bytes = 0
  expect add_to_db(sent_on(2)) == 3
}

test "even a change that fails clears away whatever an interrupted one left" (seed: u32) {
  var rng = random.new(seed), expected = Register {}
  create("db")
  for _ in 0..12 {
    step = busy_step(edit rng, expected.live)
    interrupt_step(step, failure_point(edit rng), edit expected)
    expect withdraw_from_db(["?"]) fails :unknown_reference(_)

    // A manifest that was half saved is left for the next save to remove.
    Manifest { log, segments, .. } = open("db").manifest
    others = io.list_names("db").filter(name => {
      name != manifest.file_name
        and name != log.file_name()
        and name != withdrawals.file_name
        and not file_trees.is_unfinished(name)
    })

    expect others.size == 3 * segments.size
    check_listings(expected.live)
  }
}
