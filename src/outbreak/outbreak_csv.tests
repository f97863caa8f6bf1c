import ../movement { all_time }

const bad_name = "property: can't be empty, have a control character, or begin or end with a space"

fn problem_of<T: Owned>(parse: fn() -> T fails BadInput) -> Text? {
  _ = parse() catch bad { return bad.problem }
  none
}

test "cases are found by their headings, and an empty date sets no limit" {
  input = "until,vet,property,since\r\n,Jo,\"Ash, Upper\",\r\n1970-01-03,,Birch,1970-01-03\r\n"
    + ",,Cedar,1970-01-02\r\n1970-01-02,,Dale,\r\n"
  expected: List<(Name, Span)> = [
    ("Ash, Upper", all_time),
    ("Birch", Span { first: 2, last: 2 }),
    ("Cedar", Span { first: 1, last: all_time.last }),
    ("Dale", Span { first: all_time.first, last: 1 }),
  ]

  expect parse_cases(input) == Map.of_pairs(expected)
}

test "a bad case is refused" {
  (row, problem) = each(
    (",,", bad_name),
    ("Birch ,,", bad_name),
    ("Birch,2027-02-30,", "since: must be a date, such as 2026-01-02"),
    ("Birch,,soon", "until: must be a date, such as 2026-01-02"),
    ("Birch,2027-01-05,2027-01-04", "Birch's since is after its until"),
    ("Birch", "a row has a different number of cells than the header"),
    ("Ash,,", "Ash is listed twice"),
    ("Ash,2027-01-04,", "Ash is listed twice"),
  )

  expect problem_of(() => parse_cases("property,since,until\nAsh,,\n{row}\n"))
    == "in the cases, {problem}, on line 3"
}

test "the cases need every column, and a row" {
  (input, problem) = each(
    ("", "in the cases, there's no column named property"),
    ("property,until\nAsh,\n", "in the cases, there's no column named since"),
    ("property,since\nAsh,\n", "in the cases, there's no column named until"),
    ("property,since,until\n", "there are no cases"),
  )

  expect problem_of(() => parse_cases(input)) == problem
}

test "a market can have any whole number of days" {
  markets = parse_markets("days,property\n0,Mart\n07,Fair\n{"9".repeat(30)},Pound\n")
  expect markets.size == 3 and markets["Mart"] == 0 and markets["Fair"] == 7
  expect markets["Pound"] > all_time.last - all_time.first
  expect parse_markets("property,days\n").is_empty()
}

test "a bad market is refused" {
  (row, problem) = each(
    ("Fair,{each("", "-1", "1.5", "two", " 1")}", "days: must be a whole number from 0 up"),
    (" Fair,1", bad_name),
    ("Mart,1", "Mart is listed twice"),
  )

  expect problem_of(() => parse_markets("property,days\nMart,1\n{row}\n"))
    == "in the markets, {problem}, on line 3"
}

test "the markets need every column" {
  expect problem_of(() => parse_markets("property,day\n"))
    == "in the markets, there's no column named days"
}
