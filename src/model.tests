// A slow and obvious model of tracing, importing and renaming, written from the spec, and small
// worlds to try it on.
import random
import ./movement { Day, Movement, Name, Span }

// With few properties and few days, generated movements often connect, tie and form cycles.
pub type Farm = ash | birch | cedar | dale | elm
pub type SmallDay = Int where 0 <= it <= 7
pub type DaysOnRoad = Int where 0 <= it <= 2
pub data Trip { sender: Farm, receiver: Farm, departed: SmallDay, days: DaysOnRoad }

pub fn Trip.random(edit rng: random.Rng) -> Trip {
  Trip {
    sender: Farm.all[rng.below(5)],
    receiver: Farm.all[rng.below(5)],
    departed: rng.below(8),
    days: rng.below(3),
  }
}

pub fn Trip.movement(self, reference: Name) -> Movement {
  Movement {
    reference,
    sender: @sender.name,
    receiver: @receiver.name,
    departed: @departed,
    arrived: @departed + @days,
  }
}

// Each row is a sender, a receiver, and the days of departure and arrival.
pub type Rows = List<(Name, Name, Day, Day)>

// Each movement's reference is the position of its row.
pub fn movements_of(rows: Rows) -> List<Movement> {
  var movements = List<Movement>()
  for i, (sender, receiver, departed, arrived) in rows {
    movements.push(Movement { reference: "{i}", sender, receiver, departed, arrived })
  }

  movements
}

// Returns the first day on which stock from `source` could have arrived at `target`.
pub fn earliest_contact(movements: [Movement], source: Str, target: Str, window: Span) -> Day? {
  var carriers = List<Movement>()
  for _ in movements {
    for movement in movements {
      is_exposed = movement.sender == source or carriers.any(earlier => {
        earlier.receiver == movement.sender and earlier.arrived <= movement.departed
      })

      is_in_window = window.first <= movement.arrived <= window.last
      if is_exposed and is_in_window { carriers.push_unique(movement) }
    }
  }

  carriers.filter(carrier => carrier.receiver == target).map(carrier => carrier.arrived).min()
}

// Whether stock could have gone along `chain` from `source`, to arrive at `target` on `day`.
pub fn is_journey(chain: [Movement], source: Str, target: Str, day: Day) -> Bool {
  first = chain.first() else return false
  last = chain[chain.size - 1]
  for i in 1..chain.size {
    if chain[i].sender != chain[i - 1].receiver { return false }
    if chain[i].departed < chain[i - 1].arrived { return false }
  }

  first.sender == source and last.receiver == target and last.arrived == day
}

// Returns the movements as if they'd been entered under the new name.
pub fn respelt(movements: [Movement], old_name: Name, new_name: Name) -> List<Movement> {
  var after = copy movements
  for edit movement in after {
    if movement.sender == old_name { movement.sender = new_name }
    if movement.receiver == old_name { movement.receiver = new_name }
  }

  after
}

// Returns a store's movements after a rename, or none if that's refused.
pub fn try_rename(movements: [Movement], old_name: Name, new_name: Name) -> List<Movement>? {
  for movement in movements {
    ends = [movement.sender, movement.receiver]
    if ends.has(old_name) and ends.has(new_name) { return none }
  }

  after = respelt(movements, old_name, new_name)
  if after == movements { none } else { after }
}

// What a store should hold, and every movement that has ever been withdrawn from it.
pub data Register { live: List<Movement> = [], withdrawn: List<Movement> = [] }

// Returns how many of the movements are new, or none if they're refused.
pub fn Register.add(edit self, movements: [Movement]) -> Int? {
  var after = copy @live
  for movement in movements { after.push_unique(movement) }
  if Set.of(after.map(movement => movement.reference)).size < after.size { return none }
  added = after.size - @live.size
  @live = after
  added
}

// Returns how many rows are new and how many are skipped as withdrawn, or none if they're refused.
pub fn Register.import_rows(edit self, rows: [Movement]) -> (Int, Int)? {
  others = rows.filter(row => @live.has(row) or not @withdrawn.has(row))
  (try @add(others), rows.size - others.size)
}

// Returns false, and withdraws nothing, if no movement has one of the references.
pub fn Register.withdraw(edit self, references: [Name]) -> Bool {
  named = @live.filter(movement => references.has(movement.reference))
  if named.size < Set.of(references).size { return false }
  @live.retain(movement => not named.has(movement))
  @withdrawn.append(named)
  true
}

// Returns how many movements are renamed, or none if that's refused.
pub fn Register.rename(edit self, old_name: Name, new_name: Name) -> Int? {
  after = try try_rename(@live, old_name, new_name)
  old_spellings = @live.filter(movement => not after.has(movement))
  for movement in respelt(@withdrawn, old_name, new_name) + old_spellings {
    @withdrawn.push_unique(movement)
  }

  @live = after
  old_spellings.size
}
