import time
import ./holidays { CalendarLine, Shift, every_year }

// Thanksgiving and New Year's Day.
const two_holidays: List<CalendarLine> = [
  :yearly(:nth(4, 4, 11, 0), every_year),
  :yearly(:fixed(1, 1, Shift { saturday: -1, sunday: 1 }), every_year),
]

fn due(
  event: Str,
  period: Period,
  lines: [CalendarLine] = two_holidays,
  plus: ExtraDays? = none,
) -> Text {
  var calendars = Calendars([Court { name: "a", lines: copy lines }], 1 << 20)
  date = time.Date.parse(event) else panic("the event is a date")
  rule = Rule { period, extra_days: plus }
  day = deadline(edit calendars, 0, date.day_number(), rule) catch problem {
    return match problem {
      :out_of_range => "out of range"
      :moved_too_far(landed) => "refused on {dates.date_of(landed)}"
    }
  }

  "{dates.date_of(day)}"
}

test "court days skip weekends, holidays and the event's own day" {
  expect due("2027-11-15", :court_days(1, :later, none)) == "2027-11-16"
  expect due("2027-11-15", :court_days(14, :later, none)) == "2027-12-06"
  expect due("2027-11-29", :court_days(2, :earlier, none)) == "2027-11-24"
}

test "an event may be on a day when the court is closed" {
  expect due("2027-11-20", :court_days(1, :later, none)) == "2027-11-22"
  expect due("2027-11-25", :court_days(1, :earlier, none)) == "2027-11-24"
}

test "court days end on a court day, so a move leaves them there" {
  expect due("2027-11-24", :court_days(1, :later, each(Direction.all))) == "2027-11-26"
}

test "next year's holiday can close the last day of this one" {
  expect due("2027-12-30", :court_days(1, :later, none)) == "2028-01-03"
}

test "calendar days move only if the rule says so and the court is closed" {
  expect due("2027-12-01", :calendar_days(30, :later, none)) == "2027-12-31"
  expect due("2027-12-01", :calendar_days(30, :later, :later)) == "2028-01-03"
  expect due("2027-12-01", :calendar_days(30, :later, :earlier)) == "2027-12-30"
  expect due("2027-12-01", :calendar_days(29, :later, :later)) == "2027-12-30"
  expect due("2027-12-01", :calendar_days(3, :earlier, :earlier)) == "2027-11-26"
  expect due("2027-11-25", :calendar_days(0, :later, :later)) == "2027-11-26"
}

test "a move can't take a deadline to its event's day or beyond, in either direction" {
  expect due("2027-11-26", :calendar_days(1, :earlier, :later)) == "refused on 2027-11-26"
  expect due("2027-11-28", :calendar_days(1, :earlier, :later)) == "refused on 2027-11-29"
  expect due("2027-11-24", :calendar_days(1, :later, :earlier)) == "refused on 2027-11-24"
  expect due("2028-01-01", :calendar_days(1, :later, :earlier)) == "refused on 2027-12-30"
  expect due("2027-11-27", :calendar_days(2, :earlier, :later)) == "2027-11-26"
  expect due("2027-11-23", :calendar_days(2, :later, :earlier)) == "2027-11-24"
}

test "a count of zero may stay on its event, or move to either side" {
  direction = each(Direction.all)
  expect due("2027-11-24", :calendar_days(0, direction, each(Direction.all))) == "2027-11-24"
  expect due("2027-11-25", :calendar_days(0, direction, :earlier)) == "2027-11-24"
  expect due("2027-11-25", :calendar_days(0, direction, :later)) == "2027-11-26"
}

test "a deadline can't leave the calendar" {
  expect due("9999-12-29", :court_days(1, :later, none)) == "9999-12-30"
  expect due("9999-12-30", :court_days(1, :later, none)) == "out of range"
  expect due("1583-01-03", :court_days(1, :earlier, none)) == "out of range"
  expect due("9990-01-01", :court_days(Int.max_value(), :later, none)) == "out of range"
  expect due("2027-01-01", :calendar_days(Int.max_value(), each(Direction.all), none))
    == "out of range"
}

test "a court that never opens has no deadline" {
  var every_day = List<CalendarLine>()
  for month in 1..=12 {
    for day in 1..=31 {
      every_day.push(:yearly(:fixed(month, day, Shift { saturday: 0, sunday: 0 }), every_year))
    }
  }

  expect due("9990-01-01", :court_days(1, :later, none), every_day) == "out of range"
}

test "extra days are counted from where the period was moved to, and then it's moved again" {
  expect due("2027-11-15", :calendar_days(10, :later, :later), plus: 3) == "2027-11-29"
  expect due("2027-11-15", :calendar_days(10, :later, :later), plus: 4) == "2027-11-30"
  expect due("2027-11-15", :calendar_days(7, :later, :later), plus: 3) == "2027-11-26"
  expect due("2027-12-01", :calendar_days(3, :earlier, :earlier), plus: 1) == "2027-11-24"
}

test "plain calendar days with extra days may end on a closed day" {
  expect due("2027-11-15", :calendar_days(7, :later, none), plus: 3) == "2027-11-25"
  expect due("2027-12-01", :calendar_days(0, :earlier, none), plus: 3) == "2027-11-28"
}

test "court days with extra days end on a court day, by the rule's move or else the count's way" {
  expect due("2027-11-19", :court_days(1, :later, none), plus: 2) == "2027-11-24"
  expect due("2027-11-19", :court_days(1, :later, none), plus: 3) == "2027-11-26"
  expect due("2027-11-19", :court_days(1, :later, none), plus: 5) == "2027-11-29"
  expect due("2027-11-19", :court_days(1, :later, :earlier), plus: 5) == "2027-11-26"
  expect due("2027-12-01", :court_days(1, :earlier, none), plus: 2) == "2027-11-26"
  expect due("2027-12-01", :court_days(1, :earlier, :later), plus: 2) == "2027-11-29"
}

test "a move against the count can undo the extra days, but no more" {
  expect due("2027-11-15", :calendar_days(4, :later, :earlier), plus: 2) == "2027-11-19"
  expect due("2027-11-19", :calendar_days(4, :earlier, :later), plus: 2) == "2027-11-15"
  expect due("2027-11-19", :calendar_days(0, :later, :earlier), plus: 1) == "2027-11-19"
}

test "extra days don't mend a period that's a mistake" {
  expect due("2027-11-24", :calendar_days(1, :later, :earlier), plus: each(5, 9_999_999))
    == "refused on 2027-11-24"
  expect due("9999-12-30", :calendar_days(2, :later, :earlier), plus: 1) == "out of range"
}

test "extra days can't leave the calendar, even to be moved back inside" {
  expect due("9999-12-29", :calendar_days(1, :later, none), plus: 1) == "9999-12-31"
  expect due("9999-12-29", :calendar_days(1, :later, each(none, :earlier)), plus: 2)
    == "out of range"
  expect due("9999-12-29", :court_days(1, :later, none), plus: 1) == "out of range"
  expect due("1583-01-04", :calendar_days(1, :earlier, none), plus: 2) == "1583-01-01"
  expect due("1583-01-04", :calendar_days(1, :earlier, each(none, :later)), plus: 3)
    == "out of range"
  expect due("2027-01-04", :court_days(1, each(Direction.all), none), plus: Int.max_value())
    == "out of range"
}
