const nearest_weekday = Shift { saturday: -1, sunday: 1 }

// Lists the year's holidays as MM-DD.
fn listed(holidays: [Holiday], year: Year) -> Text {
  set = expand(holidays, year)
  var found = List<Text>()
  for day in new_year(year)..new_year(year + 1) {
    if set.has(day) { found.push("{dates.date_of(day)}"[5..]) }
  }

  found.join(" ")
}

test "each kind of holiday" {
  expect listed([:nth(4, 4, 11), :last(1, 5), :easter(-2), :fixed(11, 11, nearest_weekday)], 2027)
    == "03-26 05-31 11-11 11-25"
  expect listed([], 2027) == ""
}

test "a fixed holiday shifts off the weekend" {
  expect listed([:fixed(7, 4, nearest_weekday)], 2026) == "07-03"
  expect listed([:fixed(7, 4, nearest_weekday)], 2027) == "07-05"
  expect listed([:fixed(7, 4, Shift { saturday: 2, sunday: 1 })], 2026) == "07-06"
}

test "a holiday can be observed in the year before or after its own" {
  expect listed([:fixed(1, 1, nearest_weekday)], 2027) == "01-01 12-31"
  expect listed([:fixed(1, 1, nearest_weekday)], 2028) == ""
  expect listed([:fixed(1, 1, nearest_weekday)], 9999) == "01-01 12-31"
  expect listed([:fixed(12, 31, nearest_weekday)], 2024) == "01-01 12-31"
  expect listed([:easter(-365), :easter(365)], 2027) == "04-05 04-17"
}

test "a year without the date has no such holiday" {
  expect listed([:fixed(2, 29, nearest_weekday), :nth(5, 2, 2)], 2027) == ""
  expect listed([:fixed(2, 29, nearest_weekday), :nth(5, 2, 2)], 2028) == "02-29"
}
