import ./holidays { every_year }

// Only the first court closes on the last Monday of May.
pub fn sample_calendars(memory_cap: MemoryCap) -> Calendars {
  first = Court { name: "first", lines: [:yearly(:last(1, 5, 0), every_year)] }
  Calendars([first, Court { name: "second", lines: [] }], memory_cap)
}

fn day(year: Year, month: Int, day_of_month: Int) -> Day {
  dates.day_number(year, month, day_of_month)
}

test "a court is closed on weekends and on its own holidays" {
  var calendars = sample_calendars(each(bytes_per_set, 1 << 20))
  expect calendars.is_open(0, day(2027, 5, 28))
  expect not calendars.is_open(0, day(2027, 5, 29))
  expect not calendars.is_open(0, day(2027, 5, 30))
  expect not calendars.is_open(0, day(2027, 5, 31))
  expect calendars.is_open(1, day(2027, 5, 31))
}

test "each court-year is expanded once while there's room" {
  var calendars = sample_calendars(6 * bytes_per_set)
  for each_day in day(2026, 1, 1)..day(2029, 1, 1) {
    for court in 0..2 { _ = calendars.is_open(court, each_day) }
  }

  _ = calendars.is_open(0, day(2026, 1, 1))
  expect calendars.expansions == 6
}

test "a full cache drops the year that was least recently used" {
  var calendars = sample_calendars(2 * bytes_per_set)
  for year in [2025, 2026, 2025, 2027, 2025] { _ = calendars.is_open(0, day(year, 7, 1)) }
  expect calendars.expansions == 3

  _ = calendars.is_open(0, day(2026, 7, 1))
  expect calendars.expansions == 4
}
