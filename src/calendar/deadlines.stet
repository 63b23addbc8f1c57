// Counts a deadline from its event. The terms that its claims use are in specs/deadlines.stet, and
// what follows from them is in proofs/deadlines.stet.
pub module

part specs/deadlines, proofs/deadlines

import ./courts { Calendars, Court, CourtId, is_court_day }
import ./dates { Day }
import ./holidays

pub table Direction | step: Int {
  later             | 1
  earlier           | -1
}

// A count of no court days would leave the deadline on its event, which may be a weekend.
pub type CourtDays = Int where it >= 1
pub type CalendarDays = Int where it >= 0
pub type ExtraDays = Int where it >= 1

// `moved` is the way that the deadline moves if the court is closed, if its rule names one.
pub type Period =
  | court_days(count: CourtDays, direction: Direction, moved: Direction?)
  | calendar_days(count: CalendarDays, direction: Direction, moved: Direction?)

// Extra days are calendar days that are counted on from where the period ends, after its move.
pub data Rule { period: Period, extra_days: ExtraDays? = none }

// Why a rule gives no deadline.
pub type Problem =
  | out_of_range                // It would be outside the years 1583 to 9999.
  | moved_too_far(landed: Day)  // It would be moved to its event's own day, or beyond it.

pub fn deadline(edit calendars: Calendars, court: CourtId, event: Day, rule: Rule) -> Day
    fails Problem {
  require court < calendars.courts.size
  claim calendars.courts == old calendars.courts
  claim if succeeds {
    due_day(calendars.courts[court], event, rule) == some(result)
  }

  claim if fails Problem(problem) {
    problem_with(calendars.courts[court], event, rule) == some(problem)
  }

  claim terminates

  // Without extra days, a deadline is just where its count and its move end.
  claim if succeeds and rule.extra_days is none {
    landing_day(calendars.courts[court], event, rule.period) == some(result)
  }

  // Nobody is told to file on a day when the court is closed, unless their rule asks for that.
  claim if succeeds and rule.period is not :calendar_days(_, _, none) {
    is_court_day(calendars.courts[court], result)
  }

  end = count_and_move(edit calendars, court, event, rule.period) else fail Problem.out_of_range
  if rule.period is :calendar_days(count, direction, some(_))
      and count > 0
      and (end - event) * direction.step <= 0 {
    fail Problem.moved_too_far(end)
  }

  extra_days = rule.extra_days else return end
  count_and_move(edit calendars, court, end, extension(rule.period, extra_days))
    else fail Problem.out_of_range
}

// The extra days, as a second period that starts where the first one ends.
fn extension(period: Period, extra_days: ExtraDays) -> Period {
  match period {
    :calendar_days(_, direction, moved) => :calendar_days(extra_days, direction, moved)

    // A deadline that's counted in court days never lands on a closed day. So if its rule names no
    // move, it goes on the way that it was counted.
    :court_days(_, direction, moved) => :calendar_days(extra_days, direction, moved else direction)
  }
}

// `start` is an event, or a period's end if this is its extension. That day itself isn't counted.
fn count_and_move(edit calendars: Calendars, court: CourtId, start: Day, period: Period) -> Day? {
  require court < calendars.courts.size
  claim calendars.courts == old calendars.courts
  claim result == landing_day(calendars.courts[court], start, period)

  match period {
    :court_days(count, direction, _) =>
      count_court_days(edit calendars, court, start, count, direction)
    :calendar_days(count, direction, moved) => {
      counted = try Day.of(try start.checked_add(count * direction.step))
      if moved is some(way) { find_open_day(edit calendars, court, counted, way) } else { counted }
    }
  }
}

fn count_court_days(
  edit calendars: Calendars,
  court: CourtId,
  start: Day,
  count: CourtDays,
  direction: Direction,
) -> Day? {
  require court < calendars.courts.size
  claim calendars.courts == old calendars.courts
  claim result == nth_court_day(calendars.courts[court], start, count, direction)

  // A docket may have many such counts, and each would be followed to the end of the calendar.
  days_to_end = if direction is :later {
    dates.latest_day - start
  } else {
    start - dates.earliest_day
  }

  if count > days_to_end { return none }

  var day = start
  for counted in 0..count {
    invariant calendars.courts == old calendars.courts
    invariant nth_court_day(calendars.courts[court], start, counted, direction) == day

    day = try find_open_day(edit calendars, court, day + direction.step, direction)
  }

  day
}

fn find_open_day(
  edit calendars: Calendars,
  court: CourtId,
  start: Int,
  direction: Direction,
) -> Day? {
  require court < calendars.courts.size
  claim calendars.courts == old calendars.courts
  claim result == first_court_day(calendars.courts[court], start, direction)

  var day: Day = try Day.of(start)
  while not calendars.is_open(court, day) {
    decreases days_left(day, direction)
    invariant calendars.courts == old calendars.courts
    invariant first_court_day(calendars.courts[court], day, direction)
      == first_court_day(calendars.courts[court], start, direction)

    day = try Day.of(day + direction.step)
  }

  day
}
