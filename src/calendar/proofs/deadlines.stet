// What's proved of every rule's meaning. The public proofs come first, and then the lemmas that
// they rest on.
part of deadlines

// A party gets exactly the court days that the rule gives: no fewer, and no more.
pub proof fn court_days_are_exact(
  court: Court,
  event: Day,
  count: CourtDays,
  direction: Direction,
  moved: Direction?,
) {
  claim if landing_day(court, event, :court_days(count, direction, moved)) is some(day) {
    (day - event) * direction.step > 0
      and court_days_passed(court, event + direction.step, day, direction) == count
  }

  if count > 1 {
    court_days_are_exact(court, event, count - 1, direction, moved)
  }

  if nth_court_day(court, event, count - 1, direction) is some(before) {
    search_passes_one_court_day(court, before + direction.step, direction)
  }
}

// A deadline that's moved goes the way that its rule says, and never passes a day when it could
// have been filed.
pub proof fn moves_stop_at_first_court_day(
  court: Court,
  event: Day,
  count: CalendarDays,
  direction: Direction,
  moved: Direction,
) {
  spec counted = if direction is :later { event + count } else { event - count }
  claim if landing_day(court, event, :calendar_days(count, direction, some(moved))) is some(day) {
    is_court_day(court, day) and court_days_passed(court, counted, day, moved) == 1
  }

  search_passes_one_court_day(court, counted, moved)
}

// Nobody loses time by extra days, even to a move that goes against the count. And a row that's a
// mistake without them is the same mistake with them.
pub proof fn extra_days_never_shorten(
  court: Court,
  event: Day,
  period: Period,
  extra_days: ExtraDays,
) {
  spec plain = Rule { period }
  spec longer = Rule { period, extra_days }
  claim if due_day(court, event, longer) is some(day) {
    due_day(court, event, plain) is some(end) and match period {
      :court_days(_, :later, _) | :calendar_days(_, :later, _) => day >= end
      :court_days(_, :earlier, _) | :calendar_days(_, :earlier, _) => day <= end
    }
  }

  claim if problem_with(court, event, plain) is some(problem) {
    problem_with(court, event, longer) == some(problem)
  }

  second_move_stops_at_period_end(court, event, period, extra_days)
}

// Extra days are counted from the deadline that the rule would give without them, closed days and
// all. A move after them never passes a day when the deadline could have been filed.
pub proof fn extra_days_are_exact(
  court: Court,
  event: Day,
  period: Period,
  extra_days: ExtraDays,
  end: Day,
) {
  require due_day(court, event, Rule { period }) == some(end)

  spec counted = match period {
    :court_days(_, :later, _) | :calendar_days(_, :later, _) => end + extra_days
    :court_days(_, :earlier, _) | :calendar_days(_, :earlier, _) => end - extra_days
  }

  claim if due_day(court, event, Rule { period, extra_days }) is some(day) {
    match period {
      :calendar_days(_, _, none) => day == counted
      :calendar_days(_, _, some(way)) | :court_days(_, _, some(way)) | :court_days(_, way, none) =>
        is_court_day(court, day) and court_days_passed(court, counted, day, way) == 1
    }
  }

  search_passes_one_court_day(court, counted, :later)
  search_passes_one_court_day(court, counted, :earlier)
}

// Adding a line, anywhere among a court's others, never moves a deadline whose count and moves
// reach none of the line's days. Nor does it change whether the entry is refused, or why.
pub proof fn a_line_moves_only_what_it_reaches(
  before: Court,
  after: Court,
  at: Size,
  event: Day,
  rule: Rule,
) {
  require at < after.lines.size
  require before.lines == after.lines[..at] + after.lines[at + 1..]
  require every day: Day {
    if after.lines[at].closes_or_opens(day) { not rule_reaches(before, event, rule, day) }
  }

  claim due_day(after, event, rule) == due_day(before, event, rule)
  claim problem_with(after, event, rule) == problem_with(before, event, rule)

  prove every day: Day {
    if rule_reaches(before, event, rule, day) {
      is_court_day(before, day) == is_court_day(after, day)
    }
  } by {
    holidays.a_line_changes_only_its_days(before.lines, after.lines, at, day)
  }

  only_reached_days_matter(before, after, event, rule)
}

// The order of a court's lines never changes a deadline, or why an entry is refused one.
pub proof fn order_of_lines_is_ignored(one: Court, other: Court, event: Day, rule: Rule) {
  require is_permutation(one.lines, other.lines)
  claim due_day(one, event, rule) == due_day(other, event, rule)
  claim problem_with(one, event, rule) == problem_with(other, event, rule)

  prove every day: Day { is_court_day(one, day) == is_court_day(other, day) }

  only_reached_days_matter(one, other, event, rule)
}

proof fn search_passes_one_court_day(court: Court, start: Int, direction: Direction) {
  decreases days_left(start, direction)
  claim if first_court_day(court, start, direction) is some(day) {
    court_days_passed(court, start, day, direction) == 1
  }

  if Day.of(start) is not none and not is_court_day(court, start) {
    search_passes_one_court_day(court, start + direction.step, direction)
  }
}

proof fn only_reached_days_matter(one: Court, other: Court, event: Day, rule: Rule) {
  require every day: Day {
    if rule_reaches(one, event, rule, day) { is_court_day(one, day) == is_court_day(other, day) }
  }

  claim landing_day(one, event, rule.period) == landing_day(other, event, rule.period)
  claim due_day(one, event, rule) == due_day(other, event, rule)

  periods_agree(one, other, event, rule.period)
  if period_end(one, event, rule.period) is some(end)
      and rule.extra_days is some(extra_days)
      and second_move(rule.period) is some(moved) {
    searches_agree(one, other, extra_days_end(end, rule.period, extra_days), moved)
  }
}

proof fn periods_agree(one: Court, other: Court, event: Day, period: Period) {
  require every day: Day {
    if period_reaches(one, event, period, day) {
      is_court_day(one, day) == is_court_day(other, day)
    }
  }

  claim landing_day(one, event, period) == landing_day(other, event, period)

  match period {
    :court_days(count, direction, _) => counts_agree(one, other, event, count, direction)
    :calendar_days(_, _, none) => {}
    :calendar_days(count, direction, some(moved)) =>
      searches_agree(one, other, event + count * direction.step, moved)
  }
}

spec fn courts_agree(
  one: Court,
  other: Court,
  start: Int,
  end: Day?,
  direction: Direction,
) -> Bool {
  every day: Day {
    if is_on_the_way(day, start, end, direction) {
      is_court_day(one, day) == is_court_day(other, day)
    }
  }
}

proof fn searches_agree(one: Court, other: Court, start: Int, direction: Direction) {
  decreases days_left(start, direction)
  require courts_agree(one, other, start, first_court_day(one, start, direction), direction)
  claim first_court_day(one, start, direction) == first_court_day(other, start, direction)

  if Day.of(start) is not none and not is_court_day(one, start) {
    searches_agree(one, other, start + direction.step, direction)
  }
}

proof fn counts_agree(one: Court, other: Court, event: Day, count: Int, direction: Direction) {
  spec end = nth_court_day(one, event, count, direction)

  require courts_agree(one, other, event + direction.step, end, direction)

  claim end == nth_court_day(other, event, count, direction)

  if count <= 0 { return }
  counts_agree(one, other, event, count - 1, direction)
  if nth_court_day(one, event, count - 1, direction) is some(before) {
    searches_agree(one, other, before + direction.step, direction)
  }
}

// A period that has a second move ends on a court day, so that move can't go back past it.
proof fn second_move_stops_at_period_end(
  court: Court,
  event: Day,
  period: Period,
  extra_days: ExtraDays,
) {
  claim if period_end(court, event, period) is some(end)
      and extended_day(court, end, period, extra_days) is some(day) {
    (day - end) * direction_of(period).step >= 0
  }

  if period_end(court, event, period) is some(end) and second_move(period) is some(moved) {
    prove is_court_day(court, end)
    search_stops_at_court_day(court, extra_days_end(end, period, extra_days), moved, end)
  }
}

proof fn search_stops_at_court_day(court: Court, start: Int, direction: Direction, open: Day) {
  decreases days_left(start, direction)
  require is_court_day(court, open)
  claim if (open - start) * direction.step >= 0
      and first_court_day(court, start, direction) is some(day) {
    (open - day) * direction.step >= 0
  }

  if Day.of(start) is not none and not is_court_day(court, start) {
    search_stops_at_court_day(court, start + direction.step, direction, open)
  }
}
