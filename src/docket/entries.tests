import calendar/courts { sample_calendars }

// Memorial Day is Monday, May 31.
const friday: Day = dates.day_number(2027, 5, 28)

fn next_court_day(line: Size, event: Day, deadline: Day?) -> Entry {
  Entry {
    line,
    row: line,
    id: "",
    court: 0,
    event,
    rule: Rule { period: :court_days(1, :later, none) },
    deadline,
  }
}

test "only a deadline that was there and has changed is a move" {
  var calendars = sample_calendars(1 << 20)
  docket = [
    next_court_day(2, friday, friday + 3),
    next_court_day(3, friday, friday + 4),
    next_court_day(4, friday, none),
    next_court_day(5, friday, friday + 7),
  ]

  expect recompute(edit calendars, docket) == Outcome {
    deadlines: List.filled(4, friday + 4),
    moves: [
      Move { at: 0, from: friday + 3, to: friday + 4, days: 1 },
      Move { at: 3, from: friday + 7, to: friday + 4, days: -3 },
    ],
  }

  expect calendars.expansions == 1
}

test "each entry with no deadline is named by its line" {
  var calendars = sample_calendars(1 << 20)
  docket = [
    next_court_day(2, friday, none),
    next_court_day(7, dates.latest_day, none),
    Entry {
      ..next_court_day(8, friday, none),
      rule: Rule { period: :calendar_days(3, :later, :earlier) },
    },
    next_court_day(9, friday, none),
    next_court_day(10, dates.latest_day, none),
  ]

  expect recompute(edit calendars, docket) fails BadEntries {
    entries: [
      BadEntry { line: 7, problem: :out_of_range },
      BadEntry { line: 8, problem: :moved_too_far(friday) },
      BadEntry { line: 10, problem: :out_of_range },
    ],
  }
}
