// Why a deadline depends only on the days that its count and its moves reach, and why extra days
// never shorten a period.
part of deadlines

proof fn only_reached_days_matter(one: Court, other: Court, event: Day, rule: Rule) {
  require every day: Day {
    if reaches(one, event, rule, day) { is_court_day(one, day) == is_court_day(other, day) }
  }

  claim landing_day(one, event, rule.period) == landing_day(other, event, rule.period)
  claim due_day(one, event, rule) == due_day(other, event, rule)

  periods_agree(one, other, event, rule.period)
  if period_end(one, event, rule.period) is some(end)
      and rule.extra_days is some(extra_days)
      and second_move(rule.period) is some(moved) {
    searches_agree(one, other, end + extra_days * direction_of(rule.period).step, moved)
  }
}

proof fn periods_agree(one: Court, other: Court, event: Day, period: Period) {
  require every day: Day {
    if period_reaches(one, event, period, day) {
      is_court_day(one, day) == is_court_day(other, day)
    }
  }

  claim landing_day(one, event, period) == landing_day(other, event, period)

  match period {
    :court_days(count, direction, _) => counts_agree(one, other, event, count, direction)
    :calendar_days(_, _, none) => {}
    :calendar_days(count, direction, some(moved)) =>
      searches_agree(one, other, event + count * direction.step, moved)
  }
}

spec fn courts_agree(
  one: Court,
  other: Court,
  start: Int,
  end: Day?,
  direction: Direction,
) -> Bool {
  every day: Day {
    if is_on_the_way(day, start, end, direction) {
      is_court_day(one, day) == is_court_day(other, day)
    }
  }
}

proof fn searches_agree(one: Court, other: Court, start: Int, direction: Direction) {
  decreases days_left(start, direction)
  require courts_agree(one, other, start, first_court_day(one, start, direction), direction)
  claim first_court_day(one, start, direction) == first_court_day(other, start, direction)

  if Day.of(start) is not none and not is_court_day(one, start) {
    searches_agree(one, other, start + direction.step, direction)
  }
}

proof fn counts_agree(one: Court, other: Court, event: Day, count: Int, direction: Direction) {
  spec end = nth_court_day(one, event, count, direction)

  require courts_agree(one, other, event + direction.step, end, direction)

  claim end == nth_court_day(other, event, count, direction)

  if count <= 0 { return }
  counts_agree(one, other, event, count - 1, direction)
  if nth_court_day(one, event, count - 1, direction) is some(before) {
    searches_agree(one, other, before + direction.step, direction)
  }
}

// A period that has a second move ends on a court day, so that move can't go back past it.
proof fn second_move_stops_at_period_end(
  court: Court,
  event: Day,
  period: Period,
  extra_days: ExtraDays,
) {
  claim if period_end(court, event, period) is some(end)
      and extended_day(court, end, period, extra_days) is some(day) {
    (day - end) * direction_of(period).step >= 0
  }

  if period_end(court, event, period) is some(end) and second_move(period) is some(moved) {
    prove is_court_day(court, end)
    search_stops_at_court_day(court, end + extra_days * direction_of(period).step, moved, end)
  }
}

proof fn search_stops_at_court_day(court: Court, start: Int, direction: Direction, open: Day) {
  decreases days_left(start, direction)
  require is_court_day(court, open)
  claim if (open - start) * direction.step >= 0
      and first_court_day(court, start, direction) is some(day) {
    (open - day) * direction.step >= 0
  }

  if Day.of(start) is not none and not is_court_day(court, start) {
    search_stops_at_court_day(court, start + direction.step, direction, open)
  }
}
