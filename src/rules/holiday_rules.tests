import calendar/holidays { every_year }

fn refusal(text: Str) -> Text {
  _ = parse(text) catch e { return e.reason }
  "accepted"
}

fn yearly(text: Str) -> Yearly {
  :yearly(rule, years) = parse(text) else panic("it's a yearly rule")
  expect years == every_year
  rule
}

test "fixed dates and their shifts" {
  expect yearly("July 4") == :fixed(7, 4, Shift { saturday: -1, sunday: 1 })
  expect yearly("february 29, not shifted") == :fixed(2, 29, Shift { saturday: 0, sunday: 0 })
  expect yearly("May 1, Sunday to Monday") == :fixed(5, 1, Shift { saturday: 0, sunday: 1 })
  expect yearly("December 26, Saturday to Monday, Sunday to Tuesday")
    == :fixed(12, 26, Shift { saturday: 2, sunday: 2 })
  expect yearly("December 24, Sunday to Friday, Saturday to Thursday")
    == :fixed(12, 24, Shift { saturday: -2, sunday: -2 })
}

test "weekdays of a month" {
  expect yearly(each("fourth Thursday of November", "4th Thursday in November"))
    == :nth(4, 4, 11, 0)
  expect yearly("last Monday of May") == :last(1, 5, 0)
}

test "a day that's counted from a weekday" {
  the = each("the ", "")
  expect yearly("1 day after {the}fourth Thursday of November") == :nth(4, 4, 11, 1)
  expect yearly("365 days before {the}last Monday in May") == :last(1, 5, -365)
  expect refusal("366 days after {the}last Monday of May")
    == "a holiday has to be within 365 days of its weekday"
  expect refusal("1 day after {the}last Monday of May, not shifted")
    .starts_with(`expected only "from", "until" and "except" here`)
}

test "a count is from nothing else, and only a counted weekday takes \"the\"" {
  from =
    each("July 4", "2027-07-04", "the Easter", "1 day after Easter", "the the last Monday of May")
  expect refusal("1 day after {from}").starts_with(`expected "Easter", or a weekday`)
  expect refusal("the last Monday of May").starts_with("expected a date such as")
}

test "offsets from Easter" {
  expect yearly("Easter") == :easter(0)
  expect yearly("two days before Easter") == :easter(-2)
  expect yearly("365 days after Easter") == :easter(365)
}

test "a rejected holiday says why" {
  expect refusal("February 30") == "February has no day 30"
  expect refusal("July 0") == "July has no day 0"
  expect refusal("July 4 2027") == `expected the end of the rule, but found "2027"`
  expect refusal("July 4, Saturday to Sunday")
    == `expected a day from Monday to Friday, but found "sunday"`
  expect refusal("July 4, Sunday to Monday, Sunday to Friday")
    == `expected "not shifted", one shift for each of Saturday and Sunday, "from", "until" or`
      + ` "except", but found "sunday"`
  expect refusal("sixth Monday of May").starts_with("expected a date such as")
  expect refusal("last Monday of Mai") == `expected a month, but found "mai"`
  expect refusal("Easter Monday") == `expected the end of the rule, but found "monday"`
  expect refusal("1 day after Thanksgiving")
    == `expected "Easter", or a weekday such as "the last Monday of May", but found "thanksgiving"`
  expect refusal("366 days before Easter") == "a holiday has to be within 365 days of Easter"
}

test "years come after any shifts, and the default shifts still apply" {
  expect parse("June 19, from 2021")
    == :yearly(:fixed(6, 19, Shift { saturday: -1, sunday: 1 }), Years { from: 2021 })
  expect parse("May 1, not shifted, UNTIL 9999")
    == :yearly(:fixed(5, 1, Shift { saturday: 0, sunday: 0 }), Years { until: 9999 })
  expect parse("May 1, Sunday to Monday, except 1583")
    == :yearly(:fixed(5, 1, Shift { saturday: 0, sunday: 1 }), Years { except: [1583] })
  expect parse("Easter, from 2020, until 2020, except 2022 and 2012 and 2022")
    == :yearly(:easter(0), Years { from: 2020, until: 2020, except: [2022, 2012, 2022] })
}

test "years that are rejected say why" {
  expect refusal("Easter, from 2021, until 2020") == "from 2021 is later than until 2020"

  (clause, year) = (each("from", "until", "except"), each("1582", "10000", "21", "+2021", "twenty"))
  expect refusal("Easter, {clause} {year}")
    == "expected a year from 1583 to 9999, but found \"{year}\""
}

test "nothing but from, until and except can follow, once each and in that order" {
  (before, word) = each(
    ("from 2020", "from"),
    ("until 2020", "from"),
    ("except 2020", "until"),
    ("except 2020", "except"),
    ("except 2020", "2021"),
    ("from 2020", "saturday"),
  )
  expect refusal("July 4, {before}, {word} 2021")
    == `expected only "from", "until" and "except" here, once each and in that order, but found `
      + "\"{word}\""
}

test "one date, and a run between two" {
  expect parse("1970-01-03") == :dated(2, 2)
  expect parse("1970-01-03 THROUGH 1970-01-03.") == :dated(2, 2)
  expect parse("1583-01-01 through 9999-12-31") == :dated(dates.earliest_day, dates.latest_day)
}

test "a full date that's rejected says why" {
  expect refusal("2022-06-03 through 2022-06-02") == "the run ends before it starts"
  expect refusal(each("1582-12-31", "1583-01-01 through 1582-12-31")) == "1582-12-31 is before 1583"
  expect refusal("2022-06-02 through June 3")
    == `expected a date such as 2027-03-01, but found "june"`
  expect refusal(each("2023-02-29", "2022-9-19", "19/09/2022"))
    .starts_with("expected a date such as")
}

test "a line with a full date has no years or shifts" {
  dated = each("2022-06-02", "2022-06-02 through 2022-06-03", "open 2022-06-02")
  more = each("from 2022", "until 2022", "except 2021", "not shifted", "Sunday to Monday")
  expect refusal("{dated}, {more}") == "a line with a full date can't have years or shifts"
}

test "an opening is of one full date, from Monday to Friday" {
  expect parse("OPEN 1970-01-02") == :opening(1)
  expect parse("open 1970-01-05") == :opening(4)
  expect refusal("open 1970-01-03") == "1970-01-03 is a Saturday, and can't be opened"
  expect refusal("open 1970-01-04") == "1970-01-04 is a Sunday, and can't be opened"
  expect refusal("open December 29") == `expected a date such as 2027-03-01, but found "december"`
  expect refusal("open 2026-12-29 through 2026-12-30")
    == `expected the end of the rule, but found "through"`
}

const too_long = "a yearly run can't last more than 180 days (are its ends swapped?)"

test "a yearly run may have years, but no shifts" {
  recess = Yearly.run(MonthDay { month: 12, day: 21 }, MonthDay { month: 1, day: 7 })
  expect parse("December 21 through January 7, until 2026")
    == :yearly(recess, Years { until: 2026 })
  expect refusal("December 21 through January 7, {each("not shifted", "Sunday to Monday")}")
    .starts_with(`expected only "from", "until" and "except" here`)
  expect refusal("December 21 through 2027-01-07") == `expected a month, but found "2027-01-07"`
  expect refusal("February 1 through February 30") == "February has no day 30"
  expect refusal("January 7 through December 21") == too_long
  expect refusal("January 1 through June 29, from 2021, until 2023") == too_long
}

test "of all the yearly runs, just those that could last more than 180 days are rejected" {
  leap_year = time.Date { year: 2028, month: 1, day: 1 }.through(time.Date {
    year: 2028,
    month: 12,
    day: 31,
  }).map(date => "{time.month_names[date.month - 1]} {date.day}")

  for start, first in leap_year {
    for days in 1..=366 {
      run = "{first} through {leap_year[(start + days - 1) % 366]}"
      expect (run, refusal(run)) == (run, if days <= 180 { "accepted" } else { too_long })
    }
  }
}

test "any text is either read or rejected" (text: Text) { _ = refusal(text) }
