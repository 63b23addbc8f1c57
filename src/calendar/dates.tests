import time

expect "{date_of(earliest_day)} {date_of(latest_day)}" == "1583-01-01 9999-12-31"
expect day_number(10_000, 1, 1) == latest_day + 1

test "a date is written in full, and is in the calendar" {
  expect (parse("1583-01-01"), parse("9999-12-31")) == (earliest_day, latest_day)
  expect parse("1582-12-31") fails :too_early(time.Date { year: 1582, month: 12, day: 31 })
  expect parse(each("", "2027-02-29", "2027-3-1", " 2027-03-01")) fails :not_a_date
}

test "Easter matches the published dates" {
  expect easter(1583) == MonthDay { month: 4, day: 10 }
  expect easter(2024) == MonthDay { month: 3, day: 31 }
  expect easter(2027) == MonthDay { month: 3, day: 28 }

  // The earliest and the latest that it can be.
  expect easter(each(1818, 2285)) == MonthDay { month: 3, day: 22 }
  expect easter(each(1943, 2038)) == MonthDay { month: 4, day: 25 }

  // Years in which the full moon is taken to be a day early.
  expect easter(1954) == MonthDay { month: 4, day: 18 }
  expect easter(1981) == MonthDay { month: 4, day: 19 }
}

// Easter from the church's table of epacts, as Knuth gives it: the Sunday after the full moon.
fn easter_by_epact(year: Int) -> time.Date? {
  golden = year % 19 + 1
  century = year / 100 + 1
  var epact = (11 * golden + 20 + (8 * century + 5) / 25 - 5 - (3 * century / 4 - 12)).floor_mod(30)
  if epact == 24 or epact == 25 and golden > 11 { epact += 1 }
  full_moon = if epact > 23 { 74 - epact } else { 44 - epact }

  var date = try (try time.Date.of(year, 3, 1)).plus_days(full_moon)
  while date.weekday() != 7 { date = try date.plus_days(1) }
  date
}

test "Easter agrees with another method in every year" {
  for year in 1583..=9999 {
    found = easter(year)
    expect time.Date.of(year, found.month, found.day) == easter_by_epact(year)
  }
}

test "nth and last weekdays" {
  expect nth_weekday(2027, 11, 4, 4) == 25  // Thanksgiving
  expect nth_weekday(2027, 2, 1, 1) == 1
  expect nth_weekday(2027, 2, 1, 5) is none
  expect nth_weekday(2028, 2, 2, 5) == 29
  expect last_weekday(2027, 5, 1) == 31  // Memorial Day
  expect last_weekday(2026, 5, 1) == 25
}
