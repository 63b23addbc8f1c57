// Counts a deadline from its event.
pub module

part proofs/deadlines

import ./courts { Calendars, Court, CourtId, is_court_day }
import ./dates { Day }
import ./holidays

pub table Direction | step: Int {
  later             | 1
  earlier           | -1
}

// A count of no court days would leave the deadline on its event, which may be a weekend.
pub type CourtDays = Int where it >= 1
pub type CalendarDays = Int where it >= 0
pub type ExtraDays = Int where it >= 1

// `moved` is the way that the deadline moves if the court is closed, if its rule names one.
pub type Period =
  | court_days(count: CourtDays, direction: Direction, moved: Direction?)
  | calendar_days(count: CalendarDays, direction: Direction, moved: Direction?)

// Extra days are calendar days that are counted on from where the period ends, after its move.
pub data Rule { period: Period, extra_days: ExtraDays? = none }

spec fn days_left(start: Int, direction: Direction) -> Int {
  if direction is :later { dates.latest_day - start + 1 } else { start - dates.earliest_day + 1 }
}

// The first court day from `start` on, or none if the calendar ends first.
spec fn first_court_day(court: Court, start: Int, direction: Direction) -> Day? {
  decreases days_left(start, direction)
  claim if result is some(day) {
    is_court_day(court, day) and (day - start) * direction.step >= 0
  }

  day = try Day.of(start)
  if is_court_day(court, day) {
    day
  } else {
    first_court_day(court, day + direction.step, direction)
  }
}

// The event's own day isn't counted.
spec fn nth_court_day(court: Court, event: Day, count: Int, direction: Direction) -> Day? {
  claim if result is some(day) { (day - event) * direction.step >= count }

  if count <= 0 { return event }
  before = try nth_court_day(court, event, count - 1, direction)
  first_court_day(court, before + direction.step, direction)
}

// Where a period's count and its move end, or none if that's outside the calendar.
pub spec fn landing_day(court: Court, event: Day, period: Period) -> Day? {
  match period {
    :court_days(count, direction, _) => nth_court_day(court, event, count, direction)
    :calendar_days(count, direction, none) => Day.of(event + count * direction.step)
    :calendar_days(count, direction, some(moved)) =>
      first_court_day(court, event + count * direction.step, moved)
  }
}

// A deadline that's counted one or more days after its event is after it, and one that's counted
// before is before.
pub spec fn is_on_counted_side(event: Day, period: Period, day: Day) -> Bool {
  match period {
    :calendar_days(0, _, _) => true
    :court_days(_, :later, _) | :calendar_days(_, :later, _) => day > event
    :court_days(_, :earlier, _) | :calendar_days(_, :earlier, _) => day < event
  }
}

// The deadline before any extra days, or none if that's already a mistake.
spec fn period_end(court: Court, event: Day, period: Period) -> Day? {
  day = try landing_day(court, event, period)
  if is_on_counted_side(event, period, day) { day } else { none }
}

spec fn direction_of(period: Period) -> Direction {
  match period {
    :court_days(_, direction, _) | :calendar_days(_, direction, _) => direction
  }
}

// The way that a deadline moves if its extra days end on a closed day.
spec fn second_move(period: Period) -> Direction? {
  match period {
    :court_days(_, _, some(moved)) | :calendar_days(_, _, some(moved)) => moved
    :court_days(_, direction, none) => direction
    :calendar_days(_, _, none) => none
  }
}

// Where the extra days and the move after them end, or none if that's outside the calendar.
spec fn extended_day(court: Court, end: Day, period: Period, extra_days: ExtraDays) -> Day? {
  counted = end + extra_days * direction_of(period).step
  if second_move(period) is some(moved) {
    first_court_day(court, counted, moved)
  } else {
    Day.of(counted)
  }
}

// What a rule means. It depends on the court's calendar alone, and not on any cache.
pub spec fn due_day(court: Court, event: Day, rule: Rule) -> Day? {
  claim if result is some(day) { is_on_counted_side(event, rule.period, day) }

  end = try period_end(court, event, rule.period)
  extra_days = rule.extra_days else return end
  proof second_move_stops_at_period_end(court, event, rule.period, extra_days)
  extended_day(court, end, rule.period, extra_days)
}

// Why a rule gives no deadline.
pub type Problem =
  | out_of_range                // It would be outside the years 1583 to 9999.
  | reaches_event(landed: Day)  // It would be moved to its event's own day, or beyond it.

pub spec fn problem_with(court: Court, event: Day, rule: Rule) -> Problem? {
  day = landing_day(court, event, rule.period) else return :out_of_range
  if not is_on_counted_side(event, rule.period, day) { return :reaches_event(day) }
  if due_day(court, event, rule) is none { :out_of_range } else { none }
}

pub fn deadline(edit calendars: Calendars, court: CourtId, event: Day, rule: Rule) -> Day
    fails Problem {
  require court < calendars.courts.size
  claim calendars.courts == old calendars.courts
  claim if succeeds {
    due_day(calendars.courts[court], event, rule) == some(result)
  }

  claim if fails Problem(problem) {
    problem_with(calendars.courts[court], event, rule) == some(problem)
  }

  claim terminates

  // Without extra days, a deadline is just where its count and its move end.
  claim if succeeds and rule.extra_days is none {
    landing_day(calendars.courts[court], event, rule.period) == some(result)
  }

  // Nobody is told to file on a day when the court is closed, unless their rule asks for that.
  claim if succeeds and rule.period is not :calendar_days(_, _, none) {
    is_court_day(calendars.courts[court], result)
  }

  end = count_and_move(edit calendars, court, event, rule.period) else fail Problem.out_of_range
  if rule.period is :calendar_days(count, direction, some(_))
      and count > 0
      and (end - event) * direction.step <= 0 {
    fail Problem.reaches_event(end)
  }

  extra_days = rule.extra_days else return end
  count_and_move(edit calendars, court, end, extension(rule.period, extra_days))
    else fail Problem.out_of_range
}

// The extra days, as a second period that starts where the first one ends.
fn extension(period: Period, extra_days: ExtraDays) -> Period {
  match period {
    :calendar_days(_, direction, moved) => :calendar_days(extra_days, direction, moved)

    // A deadline that's counted in court days never lands on a closed day. So if its rule names no
    // move, it goes on the way that it was counted.
    :court_days(_, direction, moved) => :calendar_days(extra_days, direction, moved else direction)
  }
}

fn count_and_move(edit calendars: Calendars, court: CourtId, event: Day, period: Period) -> Day? {
  require court < calendars.courts.size
  claim calendars.courts == old calendars.courts
  claim result == landing_day(calendars.courts[court], event, period)

  match period {
    :court_days(count, direction, _) =>
      count_court_days(edit calendars, court, event, count, direction)
    :calendar_days(count, direction, moved) => {
      counted = try Day.of(try event.checked_add(count * direction.step))
      if moved is some(way) { find_open_day(edit calendars, court, counted, way) } else { counted }
    }
  }
}

fn count_court_days(
  edit calendars: Calendars,
  court: CourtId,
  event: Day,
  count: CourtDays,
  direction: Direction,
) -> Day? {
  require court < calendars.courts.size
  claim calendars.courts == old calendars.courts
  claim result == nth_court_day(calendars.courts[court], event, count, direction)

  // A docket may have many such counts, and each would be followed to the end of the calendar.
  days_to_end = if direction is :later {
    dates.latest_day - event
  } else {
    event - dates.earliest_day
  }

  if count > days_to_end { return none }

  var day = event
  for counted in 0..count {
    invariant calendars.courts == old calendars.courts
    invariant nth_court_day(calendars.courts[court], event, counted, direction) == day

    day = try find_open_day(edit calendars, court, day + direction.step, direction)
  }

  day
}

fn find_open_day(
  edit calendars: Calendars,
  court: CourtId,
  start: Int,
  direction: Direction,
) -> Day? {
  require court < calendars.courts.size
  claim calendars.courts == old calendars.courts
  claim result == first_court_day(calendars.courts[court], start, direction)

  var day: Day = try Day.of(start)
  while not calendars.is_open(court, day) {
    decreases days_left(day, direction)
    invariant calendars.courts == old calendars.courts
    invariant first_court_day(calendars.courts[court], day, direction)
      == first_court_day(calendars.courts[court], start, direction)

    day = try Day.of(day + direction.step)
  }

  day
}

// The court days from `first` to `last`, including both.
spec fn court_days_in(court: Court, first: Int, last: Int) -> Int {
  range_list(first, last + 1).count(day => is_court_day(court, day))
}

// The court days that a count passes on its way from `start` to `end`, including both.
spec fn court_days_passed(court: Court, start: Int, end: Int, direction: Direction) -> Int {
  if direction is :later {
    court_days_in(court, start, end)
  } else {
    court_days_in(court, end, start)
  }
}

proof fn search_passes_one_court_day(court: Court, start: Int, direction: Direction) {
  decreases days_left(start, direction)
  claim if first_court_day(court, start, direction) is some(day) {
    court_days_passed(court, start, day, direction) == 1
  }

  if Day.of(start) is not none and not is_court_day(court, start) {
    search_passes_one_court_day(court, start + direction.step, direction)
  }
}

// A party gets exactly the court days that the rule gives: no fewer, and no more.
pub proof fn court_days_are_exact(
  court: Court,
  event: Day,
  count: CourtDays,
  direction: Direction,
  moved: Direction?,
) {
  claim if landing_day(court, event, :court_days(count, direction, moved)) is some(day) {
    (day - event) * direction.step > 0
      and court_days_passed(court, event + direction.step, day, direction) == count
  }

  if count > 1 {
    court_days_are_exact(court, event, count - 1, direction, moved)
  }

  if nth_court_day(court, event, count - 1, direction) is some(before) {
    search_passes_one_court_day(court, before + direction.step, direction)
  }
}

// A deadline that's moved goes the way that its rule says, and never passes a day when it could
// have been filed.
pub proof fn moves_stop_at_first_court_day(
  court: Court,
  event: Day,
  count: CalendarDays,
  direction: Direction,
  moved: Direction,
) {
  spec counted = if direction is :later { event + count } else { event - count }
  claim if landing_day(court, event, :calendar_days(count, direction, some(moved))) is some(day) {
    is_court_day(court, day) and court_days_passed(court, counted, day, moved) == 1
  }

  search_passes_one_court_day(court, counted, moved)
}

// Nobody loses time by extra days, even to a move that goes against the count. And a row that's a
// mistake without them is the same mistake with them.
pub proof fn extra_days_never_shorten(
  court: Court,
  event: Day,
  period: Period,
  extra_days: ExtraDays,
) {
  spec plain = Rule { period }
  spec longer = Rule { period, extra_days }
  claim if due_day(court, event, longer) is some(day) {
    due_day(court, event, plain) is some(end) and match period {
      :court_days(_, :later, _) | :calendar_days(_, :later, _) => day >= end
      :court_days(_, :earlier, _) | :calendar_days(_, :earlier, _) => day <= end
    }
  }

  claim if problem_with(court, event, plain) is some(problem) {
    problem_with(court, event, longer) == some(problem)
  }

  second_move_stops_at_period_end(court, event, period, extra_days)
}

// Extra days are counted from the deadline that the rule would give without them, closed days and
// all. A move after them never passes a day when the deadline could have been filed.
pub proof fn extra_days_are_exact(
  court: Court,
  event: Day,
  period: Period,
  extra_days: ExtraDays,
  end: Day,
) {
  require due_day(court, event, Rule { period }) == some(end)

  spec counted = match period {
    :court_days(_, :later, _) | :calendar_days(_, :later, _) => end + extra_days
    :court_days(_, :earlier, _) | :calendar_days(_, :earlier, _) => end - extra_days
  }

  claim if due_day(court, event, Rule { period, extra_days }) is some(day) {
    match period {
      :calendar_days(_, _, none) => day == counted
      :calendar_days(_, _, some(way)) | :court_days(_, _, some(way)) | :court_days(_, way, none) =>
        is_court_day(court, day) and court_days_passed(court, counted, day, way) == 1
    }
  }

  search_passes_one_court_day(court, counted, :later)
  search_passes_one_court_day(court, counted, :earlier)
}

// Whether a rule's count or either of its moves reaches this day. Extra days alone look at none.
pub spec fn reaches(court: Court, event: Day, rule: Rule, day: Day) -> Bool {
  if period_reaches(court, event, rule.period, day) { return true }

  end = period_end(court, event, rule.period) else return false
  extra_days = rule.extra_days else return false
  moved = second_move(rule.period) else return false
  counted = end + extra_days * direction_of(rule.period).step
  is_on_the_way(day, counted, first_court_day(court, counted, moved), moved)
}

// Whether a period's count or its move reaches this day. Plain calendar days look at none.
spec fn period_reaches(court: Court, event: Day, period: Period, day: Day) -> Bool {
  end = landing_day(court, event, period)
  match period {
    :court_days(_, direction, _) => is_on_the_way(day, event + direction.step, end, direction)
    :calendar_days(_, _, none) => false
    :calendar_days(count, direction, some(moved)) =>
      is_on_the_way(day, event + count * direction.step, end, moved)
  }
}

// Whether the day is from `start` to `end`, including both. With no end, it's the calendar's.
spec fn is_on_the_way(day: Int, start: Int, end: Day?, direction: Direction) -> Bool {
  if direction is :later {
    start <= day <= (end else dates.latest_day)
  } else {
    (end else dates.earliest_day) <= day <= start
  }
}

// Adding a line, anywhere among a court's others, never moves a deadline whose count and moves
// reach none of the line's days. Nor does it change whether the entry is refused, or why.
pub proof fn a_line_moves_only_what_it_reaches(
  before: Court,
  after: Court,
  at: Size,
  event: Day,
  rule: Rule,
) {
  require at < after.lines.size
  require before.lines == after.lines[..at] + after.lines[at + 1..]
  require every day: Day {
    if after.lines[at].closes_or_opens(day) { not reaches(before, event, rule, day) }
  }

  claim due_day(after, event, rule) == due_day(before, event, rule)
  claim problem_with(after, event, rule) == problem_with(before, event, rule)

  prove every day: Day {
    if reaches(before, event, rule, day) { is_court_day(before, day) == is_court_day(after, day) }
  } by {
    holidays.a_line_changes_only_its_days(before.lines, after.lines, at, day)
  }

  only_reached_days_matter(before, after, event, rule)
}

// The order of a court's lines never changes a deadline, or why an entry is refused one.
pub proof fn order_of_lines_is_ignored(one: Court, other: Court, event: Day, rule: Rule) {
  require is_permutation(one.lines, other.lines)
  claim due_day(one, event, rule) == due_day(other, event, rule)
  claim problem_with(one, event, rule) == problem_with(other, event, rule)

  prove every day: Day { is_court_day(one, day) == is_court_day(other, day) }

  only_reached_days_matter(one, other, event, rule)
}
