// A junction with a movement on each of the days 0 to 5, whose reference is its day.
fn daily(direction: Direction, max_stay: Size?) -> Junction {
  movements = List.filled_by(6, day => {
    Movement { reference: "{day}", sender: "A", receiver: "B", departed: day, arrived: day }
  })

  Junction(direction, max_stay, movements.reversed())
}

fn Junction.days_taken(
  edit self,
  time: Int,
  case: Size = 0,
  steps: Size = 2,
  day: Size = 0,
) -> Text {
  @send(time, Score { day, steps, case }).map(movement => movement.reference).join("")
}

test "a chain takes what it's in time for, unless a chain as good has" {
  var junction = daily(:forward, none)
  expect junction.days_taken(3) == "345"
  expect junction.days_taken(4) == ""
  expect junction.days_taken(1, steps: 3) == "12"
}

test "each arrival at a market counts afresh" {
  var market = daily(:forward, 1)
  expect market.days_taken(1) == "12"
  expect market.days_taken(2) == "3"
  expect market.days_taken(0) == "0"
  expect market.days_taken(5) == "5"
}

test "going backward, a market's days run the other way" {
  var market = daily(:backward, 2)
  expect market.days_taken(-4) == "432"
}

test "two cases take each movement, since either may lead to the other" {
  var junction = daily(:forward, none)
  expect junction.days_taken(4, case: 0) == "45"
  expect junction.days_taken(4, case: 1) == "45"
  expect junction.days_taken(3, case: 2) == "3"
}

test "a chain goes on if it's earlier or shorter than the others" {
  var junction = daily(:backward, none)
  expect junction.days_taken(-1, steps: 3, day: 7) == "10"
  expect junction.days_taken(-1, steps: 4, day: 6) == "10"
  expect junction.days_taken(-1, steps: 2, day: 8) == "10"
  expect junction.days_taken(-1, steps: 4, day: 7) == ""
}
