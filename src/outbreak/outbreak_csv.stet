// An outbreak's cases, markets and exposures as CSV.
import csv
import time
import ../csv_input { BadInput }
import ../movement { Name, Span, date_of, first_day, last_day }
import ./exposures { Exposure, Exposures }
import ./outbreak { Cases, Markets }

data CaseRecord { property: Name, since: time.Date?, until: time.Date? }

CaseRecord is csv.Csv

pub fn parse_cases(input: [u8]) -> Cases {
  var cases = Cases()
  csv_input.each_row<CaseRecord>(input, (take record, line) => {
    CaseRecord { property, since, until } = take record
    if first_day(since) > last_day(until) {
      fail BadInput { problem: "{property}'s since is after its until, on line {line}" }
    }

    if cases.has(property) { fail listed_twice(property, line) }
    cases[property] = Span { first: first_day(since), last: last_day(until) }
  }) catch bad {
    fail BadInput { problem: "in the cases, {bad.problem}" }
  }

  if cases.is_empty() { fail BadInput { problem: "there are no cases" } }
  cases
}

data MarketRecord { property: Name, days: Text }

MarketRecord is csv.Csv

pub fn parse_markets(input: [u8]) -> Markets {
  var markets = Markets()
  csv_input.each_row<MarketRecord>(input, (take record, line) => {
    // No two dates are as far apart as the largest Size, so any more days than that mean the same.
    days = record.days.bytes.parse_size_clamped()
      else fail BadInput { problem: "days: must be a whole number from 0 up, on line {line}" }
    if markets.has(record.property) { fail listed_twice(record.property, line) }
    markets[record.property] = days
  }) catch bad {
    fail BadInput { problem: "in the markets, {bad.problem}" }
  }

  markets
}

fn listed_twice(property: Str, line: Int) -> BadInput {
  BadInput { problem: "{property} is listed twice, on line {line}" }
}

pub fn print_exposures<E>(found: Exposures, print: fn([u8]) fails E) {
  print("date,property,case,steps,fewest_steps,reference\n")
  for (_, property) in found.list() {
    print(row(property, found.exposure(property) else panic("a listed property has an exposure")))
  }
}

fn row(property: Str, exposure: Exposure) -> Text {
  Exposure { day, case, steps, fewest_steps, reference } = exposure
  var line = ""
  cells: [Text; 6] = ["{date_of(day)}", property, case, "{steps}", "{fewest_steps}", reference]
  csv.add_exact_row(edit line, cells, ',', :lf)
  line
}
