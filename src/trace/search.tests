import random
import ../model { Farm, Rows, SmallDay, Trip }
import ../movement { Name, Span, all_time }
import ../query { Direction }

fn trace_list(movements: [Movement], query: Query) -> Contacts {
  var asked = Set<Text>()
  find_contacts(query, property => {
    expect not asked.has(property)
    asked.add(property)
    movements.filter(movement => query.direction.near(movement) == property)
  })
}

// Gives each contact's day and chain.
fn summary(direction: Direction, farm: Name, rows: Rows) -> Text {
  found = trace_list(model.movements_of(rows), Query { direction, farm, window: all_time })
  found.list()
    .map(((day, property)) => {
      "{property} {day} by {found.chain(property).map(movement => movement.reference).join(",")}"
    })
    .join("; ")
}

test "a movement that left before the previous one arrived isn't followed" {
  rows: Rows = [("A", "B", 1, 5), ("B", "C", 4, 6)]
  expect summary(:forward, "A", rows) == "B 5 by 0"
  expect summary(:backward, "C", rows) == "B 6 by 1"
}

test "stock can leave on the day that it arrived" {
  rows: Rows = [("C", "D", 5, 5), ("B", "C", 5, 5), ("A", "B", 1, 5)]
  expect summary(:forward, "A", rows) == "B 5 by 2; C 5 by 2,1; D 5 by 2,1,0"
  expect summary(:backward, "D", rows) == "A 5 by 2,1,0; B 5 by 1,0; C 5 by 0"
}

test "a longer chain wins if it arrives sooner" {
  rows: Rows = [("A", "C", 1, 9), ("A", "B", 2, 3), ("B", "C", 3, 4)]
  expect summary(:forward, "A", rows) == "B 3 by 1; C 4 by 1,2"
  expect summary(:backward, "C", rows) == "A 4 by 1,2; B 4 by 2"
}

test "going backward, a chain can pass through a property after its own earliest contact" {
  rows: Rows = [("B", "C", 1, 2), ("A", "B", 3, 4), ("B", "C", 5, 6)]
  expect summary(:backward, "C", rows) == "B 2 by 0; A 6 by 1,2"
}

test "a farm isn't its own contact" {
  rows: Rows = [("A", "B", 1, 1), ("B", "A", 1, 1)]
  expect summary(each(Direction.all), "A", rows).starts_with("B 1 by ")
  expect not summary(each(Direction.all), "A", rows).contains("A")
}

test "the first and last possible days can be traced" {
  Span { first, last } = all_time
  rows: Rows = [("A", "B", first, first), ("B", "C", last, last)]
  expect summary(:forward, "A", rows) == "B {first} by 0; C {last} by 0,1"
  expect summary(:backward, "C", rows) == "A {last} by 0,1; B {last} by 1"
}

test "a movement counts however long it was on the road" {
  Span { first, last } = all_time
  slow = Movement { reference: "W1", sender: "A", receiver: "B", departed: first, arrived: last }
  window = Span { first: last, last }
  expect trace_list([slow], Query { direction: :forward, farm: "A", window }).chain("B") == [slow]
  expect trace_list([slow], Query { direction: :backward, farm: "B", window }).chain("A") == [slow]
}

fn check_against_model(movements: [Movement], query: Query) {
  found = trace_list(movements, query)
  reordered = trace_list(movements.reversed(), query)
  expect found.day(query.farm) is none
  for farm in Farm.all {
    property = farm.name
    if property == query.farm { continue }
    (source, target) = match query.direction {
      :forward => (query.farm[..], property)
      :backward => (property, query.farm[..])
    }

    expect found.day(property) == model.earliest_contact(movements, source, target, query.window)
    day = found.day(property) else continue
    chain = found.chain(property)
    expect model.is_journey(chain, source, target, day)
    expect chain.all(movement => movements.has(movement))
    expect chain.all(movement => query.window.first <= movement.arrived <= query.window.last)
    expect chain == reordered.chain(property)
  }
}

test "a trace matches the model" (trips: List<Trip>, farm: Farm, since: SmallDay, days: SmallDay) {
  movements = List.filled_by(trips.size, i => trips[i].movement("W{i}"))
  window = Span { first: since, last: since + days }
  for direction in Direction.all {
    check_against_model(movements, Query { direction, farm: farm.name, window })
  }
}

test "a trace of a busy district matches the model" (seed: u32) {
  var rng = random.new(seed)
  movements = List.filled_by(16, i => Trip.random(edit rng).movement("W{i}"))
  for direction in Direction.all {
    check_against_model(movements, Query { direction, farm: "ash", window: all_time })
  }
}
