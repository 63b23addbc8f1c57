// What a rule means, and the other terms that the claims about deadlines use. None of this runs,
// and it shares no counting with the code that it's there to check.
part of deadlines

spec fn days_left(start: Int, direction: Direction) -> Int {
  if direction is :later { dates.latest_day - start + 1 } else { start - dates.earliest_day + 1 }
}

// The first court day from `start` on, or none if the calendar ends first.
spec fn first_court_day(court: Court, start: Int, direction: Direction) -> Day? {
  decreases days_left(start, direction)
  claim if result is some(day) {
    is_court_day(court, day) and (day - start) * direction.step >= 0
  }

  day = try Day.of(start)
  if is_court_day(court, day) {
    day
  } else {
    first_court_day(court, day + direction.step, direction)
  }
}

// The event's own day isn't counted.
spec fn nth_court_day(court: Court, event: Day, count: Int, direction: Direction) -> Day? {
  claim if result is some(day) { (day - event) * direction.step >= count }

  if count <= 0 { return event }
  before = try nth_court_day(court, event, count - 1, direction)
  first_court_day(court, before + direction.step, direction)
}

// Where a period's count and its move end, or none if that's outside the calendar.
pub spec fn landing_day(court: Court, event: Day, period: Period) -> Day? {
  match period {
    :court_days(count, direction, _) => nth_court_day(court, event, count, direction)
    :calendar_days(count, direction, none) => Day.of(event + count * direction.step)
    :calendar_days(count, direction, some(moved)) =>
      first_court_day(court, event + count * direction.step, moved)
  }
}

// A deadline that's counted one or more days after its event is after it, and one that's counted
// before is before.
pub spec fn is_on_counted_side(event: Day, period: Period, day: Day) -> Bool {
  match period {
    :calendar_days(0, _, _) => true
    :court_days(_, :later, _) | :calendar_days(_, :later, _) => day > event
    :court_days(_, :earlier, _) | :calendar_days(_, :earlier, _) => day < event
  }
}

// The deadline before any extra days, or none if that's already a mistake.
spec fn period_end(court: Court, event: Day, period: Period) -> Day? {
  day = try landing_day(court, event, period)
  if is_on_counted_side(event, period, day) { day } else { none }
}

spec fn direction_of(period: Period) -> Direction {
  match period {
    :court_days(_, direction, _) | :calendar_days(_, direction, _) => direction
  }
}

// Where the extra days end, before any move. It may be outside the calendar.
spec fn extra_days_end(end: Day, period: Period, extra_days: ExtraDays) -> Int {
  end + extra_days * direction_of(period).step
}

// The way that a deadline moves if its extra days end on a closed day.
spec fn second_move(period: Period) -> Direction? {
  match period {
    :court_days(_, _, some(moved)) | :calendar_days(_, _, some(moved)) => moved
    :court_days(_, direction, none) => direction
    :calendar_days(_, _, none) => none
  }
}

// Where the extra days and the move after them end, or none if that's outside the calendar.
spec fn extended_day(court: Court, end: Day, period: Period, extra_days: ExtraDays) -> Day? {
  counted = extra_days_end(end, period, extra_days)
  if second_move(period) is some(moved) {
    first_court_day(court, counted, moved)
  } else {
    Day.of(counted)
  }
}

// What a rule means. It depends on the court's calendar alone, and not on any cache.
pub spec fn due_day(court: Court, event: Day, rule: Rule) -> Day? {
  claim if result is some(day) { is_on_counted_side(event, rule.period, day) }

  end = try period_end(court, event, rule.period)
  extra_days = rule.extra_days else return end
  proof second_move_stops_at_period_end(court, event, rule.period, extra_days)
  extended_day(court, end, rule.period, extra_days)
}

pub spec fn problem_with(court: Court, event: Day, rule: Rule) -> Problem? {
  day = landing_day(court, event, rule.period) else return :out_of_range
  if not is_on_counted_side(event, rule.period, day) { return :moved_too_far(day) }
  if due_day(court, event, rule) is none { :out_of_range } else { none }
}

// The court days from `first` to `last`, including both.
spec fn court_days_in(court: Court, first: Int, last: Int) -> Int {
  range_list(first, last + 1).count(day => is_court_day(court, day))
}

// The court days that a count passes on its way from `start` to `end`, including both.
spec fn court_days_passed(court: Court, start: Int, end: Int, direction: Direction) -> Int {
  if direction is :later {
    court_days_in(court, start, end)
  } else {
    court_days_in(court, end, start)
  }
}

// Whether a rule's count or either of its moves reaches this day. Extra days alone look at none.
pub spec fn rule_reaches(court: Court, event: Day, rule: Rule, day: Day) -> Bool {
  if period_reaches(court, event, rule.period, day) { return true }

  end = period_end(court, event, rule.period) else return false
  extra_days = rule.extra_days else return false
  moved = second_move(rule.period) else return false
  counted = extra_days_end(end, rule.period, extra_days)
  is_on_the_way(day, counted, first_court_day(court, counted, moved), moved)
}

// Whether a period's count or its move reaches this day. Plain calendar days look at none.
spec fn period_reaches(court: Court, event: Day, period: Period, day: Day) -> Bool {
  end = landing_day(court, event, period)
  match period {
    :court_days(_, direction, _) => is_on_the_way(day, event + direction.step, end, direction)
    :calendar_days(_, _, none) => false
    :calendar_days(count, direction, some(moved)) =>
      is_on_the_way(day, event + count * direction.step, end, moved)
  }
}

// Whether the day is from `start` to `end`, including both. With no end, it's the calendar's.
spec fn is_on_the_way(day: Int, start: Int, end: Day?, direction: Direction) -> Bool {
  if direction is :later {
    start <= day <= (end else dates.latest_day)
  } else {
    (end else dates.earliest_day) <= day <= start
  }
}
