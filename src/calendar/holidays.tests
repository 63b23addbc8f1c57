const nearest_weekday = Shift { saturday: -1, sunday: 1 }

// Lists the year's holidays as MM-DD.
fn closed_by(lines: [CalendarLine], year: Year) -> Text {
  set = expand(lines, year)
  var found = List<Text>()
  for day in new_year(year)..new_year(year + 1) {
    if set.has(day) { found.push("{dates.date_of(day)}"[5..]) }
  }

  found.join(" ")
}

fn listed(rules: [Yearly], year: Year, years: Years = every_year) -> Text {
  closed_by(rules.map(rule => CalendarLine.yearly(rule, years)), year)
}

test "each kind of holiday" {
  expect listed(
    [:nth(4, 4, 11, 0), :last(1, 5, 0), :easter(-2), :fixed(11, 11, nearest_weekday)],
    2027,
  ) == "03-26 05-31 11-11 11-25"
  expect listed([], 2027) == ""
}

test "a fixed holiday shifts off the weekend" {
  expect listed([:fixed(7, 4, nearest_weekday)], 2026) == "07-03"
  expect listed([:fixed(7, 4, nearest_weekday)], 2027) == "07-05"
  expect listed([:fixed(7, 4, Shift { saturday: 2, sunday: 1 })], 2026) == "07-06"
}

test "a holiday can be observed in the year before or after its own" {
  expect listed([:fixed(1, 1, nearest_weekday)], 2027) == "01-01 12-31"
  expect listed([:fixed(1, 1, nearest_weekday)], 2028) == ""
  expect listed([:fixed(1, 1, nearest_weekday)], 9999) == "01-01 12-31"
  expect listed([:fixed(12, 31, nearest_weekday)], 2024) == "01-01 12-31"
  expect listed([:easter(-365), :easter(365)], 2027) == "04-05 04-17"
}

test "a year without the date has no such holiday" {
  expect listed([:fixed(2, 29, nearest_weekday), :nth(5, 2, 2, 0)], 2027) == ""
  expect listed([:fixed(2, 29, nearest_weekday), :nth(5, 2, 2, 0)], 2028) == "02-29"
}

test "from and until include their years, and except leaves its own out" {
  years = Years { from: 2021, until: 2025, except: [2024, 2022] }
  expect [2020, 2021, 2022, 2023, 2024, 2025, 2026].map(
    year => listed([:last(1, 5, 0)], year, years)
  ) == ["", "05-31", "", "05-29", "", "05-26", ""]
}

test "the year that counts is that of the day named, before any shift or count" {
  january_1 = Yearly.fixed(1, 1, nearest_weekday)
  expect listed([january_1], 2021, Years { from: 2022 }) == "12-31"
  expect listed([january_1], 2021, Years { until: 2021 }) == "01-01"
  expect listed([january_1], 2021, Years { except: [2022] }) == "01-01"
  expect listed([:easter(-365), :easter(365)], 2027, Years { until: 2026 }) == "04-05"
}

test "the years beside the calendar count, unless from or until leaves them out" {
  january_1 = Yearly.fixed(1, 1, nearest_weekday)
  expect listed([january_1], 9999, Years { from: 1583 }) == "01-01 12-31"
  expect listed([january_1], 9999, Years { until: 9999 }) == "01-01"
  expect listed([:easter(365)], 1583, Years { until: 9999 }) == "04-18"
  expect listed([:easter(365)], 1583, Years { from: 1583 }) == ""
}

test "a run between two dates closes each year's part of it, and never shifts" {
  recess = CalendarLine.dated(dates.day_number(2027, 12, 30), dates.day_number(2028, 1, 2))
  expect [2026, 2027, 2028, 2029].map(year => closed_by([recess], year))
    == ["", "12-30 12-31", "01-01 01-02", ""]

  whole_calendar = CalendarLine.dated(dates.earliest_day, dates.latest_day)
  expect [1583, 2028, 9999].map(year => closed_by([whole_calendar], year).words().count())
    == [365, 366, 365]
}

fn run(first: (Int, Int), last: (Int, Int)) -> Yearly {
  :run(MonthDay { month: first.0, day: first.1 }, MonthDay { month: last.0, day: last.1 })
}

test "a yearly run closes both its ends, and never shifts" {
  expect listed([run((7, 2), (7, 4))], 2027) == "07-02 07-03 07-04"
  expect listed([run((7, 4), (7, 4))], 2027) == "07-04"
}

test "a run that goes over New Year belongs to the year that it starts in" {
  recess = run((12, 30), (1, 2))
  expect listed([recess], each(1583, 2027, 9999)) == "01-01 01-02 12-30 12-31"
  expect listed([recess], 2027, Years { until: 2026 }) == "01-01 01-02"
  expect listed([recess], 2027, Years { except: [2026] }) == "12-30 12-31"
  expect listed([recess], 1583, Years { from: 1583 }) == "12-30 12-31"
}

test "February 29 is left out of a run in the years that lack it" {
  expect [2028, 2100].map(year => listed([run((2, 29), (3, 1))], year)) == ["02-29 03-01", "03-01"]
  expect [2028, 2100].map(year => listed([run((2, 28), (2, 29))], year)) == ["02-28 02-29", "02-28"]
  expect [2028, 2100].map(year => listed([run((2, 29), (2, 29))], year)) == ["02-29", ""]

  winter = run((12, 31), (2, 29))
  expect listed([winter], 2028).ends_with("02-28 02-29 12-31")
  expect listed([winter], 2029).ends_with("02-27 02-28 12-31")
}

test "a day that's counted from a weekday never shifts, and needs that weekday" {
  expect listed([:nth(4, 4, 11, 1), :nth(4, 4, 11, 2)], 2027) == "11-26 11-27"
  expect [2026, 2027].map(year => listed([:nth(5, 5, 4, -2)], year)) == ["", "04-28"]
}

test "a count from a weekday belongs to the weekday's year, however far it goes" {
  expect listed([:last(1, 12, 7)], 2027, Years { until: 2026 }) == "01-04"
  expect listed([:last(1, 12, 7)], 2028, Years { until: 2026 }) == ""
  expect listed([:last(2, 12, 365)], 2025, Years { until: 2024 }) == "12-31"
  expect listed([:nth(1, 5, 1, -365)], 2026, Years { from: 2027 }) == "01-01"
  expect listed([:last(5, 12, 3)], 1583) == "01-03"
  expect listed([:nth(1, 1, 1, -3)], 9999) == "01-01 12-31"
}

test "an opening outranks every line that closes its day, wherever it stands" {
  july_5 = dates.day_number(2027, 7, 5)
  var lines: List<CalendarLine> = [
    :yearly(:fixed(7, 4, nearest_weekday), every_year),
    :yearly(run((7, 5), (7, 6)), every_year),
    :dated(july_5 - 3, july_5),
  ]
  lines.insert(each(0..=3), :opening(july_5))
  expect closed_by(lines, 2027) == "07-02 07-03 07-04 07-06"
  expect closed_by(lines, 2028) == "07-04 07-05 07-06"
}

test "opening a day that's already open changes nothing" {
  opening = CalendarLine.opening(dates.day_number(2027, 3, 2))
  expect closed_by([opening, :yearly(:easter(0), every_year), opening], 2027) == "03-28"
}
