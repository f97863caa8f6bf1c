import time

test is_name {
  "Ash Farm"  => true
  "Tŷ Gwyn"   => true
  ""          => false
  "Ash "      => false
  "\u{a0}Ash" => false
  "Ash\nFarm" => false
}

fn january(day: Int) -> time.Date { time.Date.of(2027, 1, day) else panic("not in January") }

test "a movement may arrive on the day that it leaves, but not before" {
  expect Movement("W1", "Ash", "Birch", january(5), january(5)) succeeds
  expect Movement("W1", "Ash", "Birch", january(5), january(4)) fails :arrives_before_leaving
}

test "a movement goes to another property" {
  expect Movement("W1", "Ash", "Ash", january(4), january(5)) fails :goes_nowhere
}

test "all time runs from the first date to the last" {
  expect "{date_of(all_time.first)} {date_of(all_time.last)}" == "0000-01-01 9999-12-31"
}

test "a span covers another up to both of its ends" {
  week = Span { first: 1, last: 7 }
  expect week.covers(week)
  expect not week.covers(Span { first: 0, last: 7 })
  expect not week.covers(Span { first: 1, last: 8 })
}
