// The lines of a court's calendar, and the days of a year that they make holidays.
pub module

part proofs/holidays

import time
import ./dates { Day, MonthDay, Nth, RuleYear, Weekday, Year }

// How many days later a fixed holiday is observed when it falls on each day of the weekend.
pub data Shift { saturday: ShiftDays, sunday: ShiftDays }
pub type ShiftDays = Int where -3 <= it <= 3

// How many days after a weekday or Easter a holiday is. It's no more than a year, so that a year's
// holidays all come from it or from a year beside it.
pub type Offset = Int where -365 <= it <= 365

// A holiday that comes round each year.
pub type Yearly =
  | fixed(month: time.Month, day: time.Day, shift: Shift)
  | nth(nth: Nth, weekday: Weekday, month: time.Month, offset: Offset)
  | last(weekday: Weekday, month: time.Month, offset: Offset)
  | easter(offset: Offset)
  | run(first: MonthDay, last: MonthDay)  // It goes over New Year if `last` is the earlier.

// The years that a line is kept to. `from` and `until` include their own.
pub data Years { from: Year? = none, until: Year? = none, except: List<Year> = [] }

pub const every_year: Years = Years {}

// One line of a court's calendar, which either closes days or opens one.
pub type CalendarLine =
  | yearly(rule: Yearly, years: Years)
  | dated(first: Day, last: Day)  // Both ends are closed, and they're the same for one date.
  | opening(day: Day)             // The day is no holiday, whatever the court's other lines close.

// Whether the line closes this day, even if another line opens it.
pub spec fn CalendarLine.closes(self, day: Day) -> Bool {
  match self {
    :yearly(rule, years) => rule.closes_in_some_year(years, day)
    :dated(first, last) => first <= day <= last
    :opening(_) => false
  }
}

pub spec fn CalendarLine.opens(self, day: Int) -> Bool {
  self is :opening(opened) and opened == day
}

pub spec fn CalendarLine.closes_or_opens(self, day: Day) -> Bool { @closes(day) or @opens(day) }

// Whether the holiday of any of these years is observed on this day.
spec fn Yearly.closes_in_some_year(self, years: Years, day: Day) -> Bool {
  any year: RuleYear { years.allow(year) and @is_observed_on(year, day) }
}

pub spec fn Years.allow(self, year: Int) -> Bool {
  not (@from is some(first) and year < first)
    and not (@until is some(last) and year > last)
    and every left_out in @except { left_out != year }
}

// Whether this year's holiday is observed on this day. The year is that of the day that's named,
// before any shift or count, or that of a run's start. This starts from the day, and asks std/time
// for its date, where `observed` starts from the year and works the days out.
pub spec fn Yearly.is_observed_on(self, year: RuleYear, day: Day) -> Bool {
  match self {
    :fixed(month, day_of_month, shift) => {
      named = MonthDay { month, day: day_of_month }
      dates.date_of(day).weekday() <= 5 and is_date(day, year, named)
        or is_shifted_to(day, year, named, dates.saturday, shift.saturday)
        or is_shifted_to(day, year, named, dates.sunday, shift.sunday)
    }
    :nth(nth, weekday, month, offset) => date_in(year, day - offset) is some(date)
      and date.month == month
      and date.weekday() == weekday
      and 7 * (nth - 1) < date.day <= 7 * nth
    :last(weekday, month, offset) => date_in(year, day - offset) is some(date)
      and date.month == month
      and date.weekday() == weekday
      and date.day > time.days_in_month(date.year, month) - 7
    :easter(offset) => dates.is_easter(year, day - offset)
    :run(first, last) => {
      date = dates.date_of(day)
      end_year = year + Int((last.month, last.day) < (first.month, first.day))
      (year, first.month, first.day) <= (date.year, date.month, date.day)
        and (date.year, date.month, date.day) <= (end_year, last.month, last.day)
    }
  }
}

// Whether the holiday's own date was `days` earlier, and on this day of the weekend.
spec fn is_shifted_to(
  day: Day,
  year: RuleYear,
  named: MonthDay,
  from: Weekday,
  days: ShiftDays,
) -> Bool {
  is_date(day - days, year, named) and dates.weekday(day - days) == from
}

spec fn is_date(day: Int, year: RuleYear, named: MonthDay) -> Bool {
  date_in(year, day) is some(date) and date.month == named.month and date.day == named.day
}

// The day's date, or none if it isn't in this year. A date in 9600 stands for one in 10000.
spec fn date_in(year: RuleYear, day: Int) -> time.Date? {
  cycles = Int(year == 10_000)
  date = time.Date.from_day_number(try time.DayNumber.of(day - cycles * dates.days_in_400_years))
  if date.year == year - cycles * 400 { date } else { none }
}

fn Years.has(self, year: RuleYear) -> Bool {
  claim result == @allow(year)

  (@from else year) <= year <= (@until else year) and not @except.any(left_out => left_out == year)
}

// The days from `first` to `last`, including both. There are none if `last` is the earlier.
pub data Span { first: Int, last: Int }

fn one_day(day: Int) -> Span { Span { first: day, last: day } }

// Returns the days on which that year's holiday is observed, which may be in the year before or
// after. Returns none if the year has no such day, as with February 29 or a fifth Monday.
pub fn Yearly.observed(self, year: RuleYear) -> Span? {
  claim if result is some(span) {
    new_year(year) - 365 <= span.first and span.last <= dates.day_number(year, 12, 31) + 365
  }

  claim every day: Day {
    @is_observed_on(year, day) == (result is some(span) and span.first <= day <= span.last)
  } by {
    observed_on_by_number(self, year, day)
  }

  match self {
    :fixed(month, day, shift) => {
      if day > time.days_in_month(year, month) { return none }
      one_day(shift.applied_to(dates.day_number(year, month, day)))
    }
    :nth(nth, weekday, month, offset) => {
      day = try dates.nth_weekday(year, month, weekday, nth)
      one_day(dates.day_number(year, month, day) + offset)
    }
    :last(weekday, month, offset) =>
      one_day(dates.day_number(year, month, dates.last_weekday(year, month, weekday)) + offset)
    :easter(offset) => {
      easter = dates.easter(year)
      one_day(dates.day_number(year, easter.month, easter.day) + offset)
    }
    :run(first, last) => run_days(try StartYear.of(year), first, last)
  }
}

// A run that starts in 1582 can reach the calendar, but one that starts in 10000 can't.
pub type StartYear = Int where 1582 <= it <= 9999

// The days of the run that starts in this year. February 29 is left out of a year that lacks it.
pub fn run_days(year: StartYear, first: MonthDay, last: MonthDay) -> Span {
  end_year = if (last.month, last.day) < (first.month, first.day) { year + 1 } else { year }
  is_first_missing = first.day > time.days_in_month(year, first.month)
  Span {
    first: on_or_before(year, first) + Int(is_first_missing),
    last: on_or_before(end_year, last),
  }
}

fn on_or_before(year: RuleYear, named: MonthDay) -> Int {
  dates.day_number(year, named.month, min(named.day, time.days_in_month(year, named.month)))
}

fn Shift.applied_to(self, day: Int) -> Int {
  weekday = dates.weekday(day)
  if weekday == dates.saturday { return day + @saturday }
  if weekday == dates.sunday { return day + @sunday }
  day
}

fn new_year(year: RuleYear) -> Int { dates.day_number(year, 1, 1) }

pub spec fn any_line_closes(lines: [CalendarLine], day: Int) -> Bool {
  Day.of(day) is some(valid) and any line in lines { line.closes(valid) }
}

pub spec fn any_line_opens(lines: [CalendarLine], day: Int) -> Bool {
  any line in lines { line.opens(day) }
}

// Weekends are no concern of the lines. `courts.is_court_day` adds them.
pub spec fn is_holiday(lines: [CalendarLine], day: Int) -> Bool {
  any_line_closes(lines, day) and not any_line_opens(lines, day)
}

// Adding a line, anywhere among the others, closes or opens no day but its own.
pub proof fn a_line_changes_only_its_days(
  before: [CalendarLine],
  after: [CalendarLine],
  at: Size,
  day: Day,
) {
  require at < after.size and before == after[..at] + after[at + 1..]
  claim after[at].closes_or_opens(day) or is_holiday(after, day) == is_holiday(before, day)
}

// The days of one year on which a holiday is observed.
pub type HolidaySet { pub readonly year: Year, days: DayBits }

// A bit for each day of a year, which keeps a set within `courts.bytes_per_set`.
type DayBits { bytes: [u8; 46] = [0; 46] }
type DayOfYear = Int where 0 <= it < 366

fn DayBits.has(self, at: DayOfYear) -> Bool { @bytes[at / 8] & (1 << (at % 8)) != 0 }

fn DayBits.add(edit self, added: DayOfYear) {
  claim every at: DayOfYear { @has(at) == (at == added or (old self).has(at)) }

  @bytes[added / 8] |= 1 << (added % 8)
}

fn DayBits.remove(edit self, removed: DayOfYear) {
  claim every at: DayOfYear { @has(at) == (at != removed and (old self).has(at)) }

  @bytes[removed / 8] &= ~(1 << (removed % 8))
}

// Whether the set has each holiday that these lines give its year, and no other day.
pub spec fn HolidaySet.is_for(self, lines: [CalendarLine]) -> Bool {
  every at in 0..365 + Int(time.days_in_month(@year, 2) == 29) {
    @days.has(at) == is_holiday(lines, new_year(@year) + at)
  }
}

pub fn expand(lines: [CalendarLine], year: Year) -> HolidaySet {
  claim result.year == year and result.is_for(lines)

  var days = DayBits {}
  for done, line in lines {
    invariant every at in 0..new_year(year + 1) - new_year(year) {
      days.has(at) == any_line_closes(lines[..done], new_year(year) + at)
    }

    match line {
      :yearly(rule, years) => mark_yearly(edit days, year, rule, years)
      :dated(first, last) => mark(edit days, year, Span { first, last })
      :opening(_) => {}
    }
  }

  // Openings come last, so that it doesn't matter where their lines stand.
  for done, line in lines {
    invariant every at in 0..new_year(year + 1) - new_year(year) {
      days.has(at)
        == (any_line_closes(lines, new_year(year) + at)
          and not any_line_opens(lines[..done], new_year(year) + at))
    }

    if line is :opening(day) and new_year(year) <= day < new_year(year + 1) {
      days.remove(day - new_year(year))
    }
  }

  HolidaySet { year, days }
}

fn mark_yearly(edit days: DayBits, year: Year, rule: Yearly, years: Years) {
  claim every at in 0..new_year(year + 1) - new_year(year) {
    days.has(at) == ((old days).has(at) or rule.closes_in_some_year(years, new_year(year) + at))
  }

  proof three_years_suffice(rule, year)

  if years.has(year) { mark(edit days, year, rule.observed(year)) }
  if rule.stays_in_its_year() { return }

  // January 1 on a Saturday may be observed on December 31, so the years beside this one count.
  if years.has(year - 1) { mark(edit days, year, rule.observed(year - 1)) }
  if years.has(year + 1) { mark(edit days, year, rule.observed(year + 1)) }
}

// Whether it's plain that the holiday never crosses New Year, which saves two thirds of the work.
fn Yearly.stays_in_its_year(self) -> Bool {
  match self {
    :fixed(month, _, _) => 2 <= month <= 11
    :nth(_, _, _, offset) | :last(_, _, offset) => offset == 0
    :easter(_) | :run(_, _) => false
  }
}

// Marks those of the days that are in this year.
fn mark(edit days: DayBits, year: Year, closed: Span?) {
  claim every at in 0..new_year(year + 1) - new_year(year) {
    days.has(at)
      == ((old days).has(at)
        or closed is some(run) and run.first <= new_year(year) + at <= run.last)
  }

  span = closed else return
  start = new_year(year)
  for day in max(span.first, start)..min(span.last + 1, new_year(year + 1)) {
    invariant every at in 0..new_year(year + 1) - start {
      days.has(at)
        == ((old days).has(at) or span.first <= start + at < day and start + at <= span.last)
    }

    days.add(day - start)
  }
}

pub fn HolidaySet.has(self, day: Day) -> Bool {
  proved require dates.date_of(day).year == @year

  @days.has(day - new_year(@year))
}
