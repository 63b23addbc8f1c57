// Why a deadline depends only on the days that its count and its move reach.
part of deadlines

proof fn only_reached_days_matter(one: Court, other: Court, event: Day, period: Period) {
  require every day: Day {
    if reaches(one, event, period, day) { is_court_day(one, day) == is_court_day(other, day) }
  }

  claim landing_day(one, event, period) == landing_day(other, event, period)

  match period {
    :court_days(count, direction, _) => counts_agree(one, other, event, count, direction)
    :calendar_days(_, _, none) => {}
    :calendar_days(count, direction, some(moved)) =>
      searches_agree(one, other, event + count * direction.step, moved)
  }
}

spec fn courts_agree(
  one: Court,
  other: Court,
  start: Int,
  end: Day?,
  direction: Direction,
) -> Bool {
  every day: Day {
    if is_on_the_way(day, start, end, direction) {
      is_court_day(one, day) == is_court_day(other, day)
    }
  }
}

proof fn searches_agree(one: Court, other: Court, start: Int, direction: Direction) {
  decreases days_left(start, direction)
  require courts_agree(one, other, start, first_court_day(one, start, direction), direction)
  claim first_court_day(one, start, direction) == first_court_day(other, start, direction)

  if Day.of(start) is not none and not is_court_day(one, start) {
    searches_agree(one, other, start + direction.step, direction)
  }
}

proof fn counts_agree(one: Court, other: Court, event: Day, count: Int, direction: Direction) {
  spec end = nth_court_day(one, event, count, direction)

  require courts_agree(one, other, event + direction.step, end, direction)

  claim end == nth_court_day(other, event, count, direction)

  if count <= 0 { return }
  counts_agree(one, other, event, count - 1, direction)
  if nth_court_day(one, event, count - 1, direction) is some(before) {
    searches_agree(one, other, before + direction.step, direction)
  }
}
