// A slow, plain model of SPEC.md. It calls none of the program's code, and asks of each date in
// turn whether a holiday's description fits it.
import time { Date }

pub type Weekday = Int where 1 <= it <= 7
pub type Nth = Int where 1 <= it <= 5
pub type Offset = Int where -365 <= it <= 365
pub type Count = Int where 0 <= it <= 1200
pub type Workday = Int where 1 <= it <= 5

// The weekday that the holiday goes to from each day of the weekend, or none if it stays.
pub data Shift { saturday: Workday?, sunday: Workday? }

pub const usual_shift = Shift { saturday: 5, sunday: 1 }

pub type Holiday =
  | fixed(time.Month, time.Day, Shift?)  // With none, the line says nothing of a shift.
  | nth(Nth, Weekday, time.Month, Offset)
  | last(Weekday, time.Month, Offset)
  | easter(Offset)

pub type Year = Int where 1583 <= it <= 9999
pub data Years { from: Year? = none, until: Year? = none, except: List<Year> = [] }

pub type Line =
  | yearly(Holiday, Years)
  | yearly_run(start: LeapDay, days: RunDays, years: Years)
  | one_date(Date)
  | dated_run(Date, Date)
  | opening(Date)

// A yearly run is given as it would be if every year were a leap year, with January 1 as day 0.
pub type LeapDay = Int where 0 <= it < 366
pub type RunDays = Int where 1 <= it <= 180

fn leap_date(day: Int) -> Date { near(Date { year: 2028, month: 1, day: 1 }, day % 366) }

fn month_and_day(date: Date) -> Text { "{time.month_names[date.month - 1]} {date.day}" }

pub fn every_year(holidays: [Holiday]) -> List<Line> {
  holidays.map(holiday => Line.yearly(holiday, Years {}))
}

// `move` is the step of the move that the rule names, or 0 if it names none.
pub table Kind  | unit: Str  | move: Int {
  court         | "court"    | 0
  court_forward | "court"    | 1
  court_back    | "court"    | -1
  calendar      | "calendar" | 0
  moved_forward | "calendar" | 1
  moved_back    | "calendar" | -1
}

// With an `extra` of 0, the rule has no extra days.
pub data Rule { count: Count, kind: Kind, is_before: Bool, extra: Count = 0 }
  where kind.unit != "court" or count > 0

const weekdays = ["Monday", "Tuesday", "Wednesday", "Thursday", "Friday", "Saturday", "Sunday"]
const ordinals = ["first", "second", "third", "fourth", "fifth"]

// Easter's day number by Gauss's method, which neither the program nor its claims use.
fn easter_number(year: Int) -> Int {
  century = year / 100
  moon = (19 * (year % 19) + 15 + century - (13 + 8 * century) / 25 - century / 4) % 30
  sunday = (2 * (year % 4) + 4 * (year % 7) + 6 * moon + 4 + century - century / 4) % 7
  is_week_early = sunday == 6 and (moon == 29 or moon == 28 and year % 19 > 10)

  // A Date can't be in 10000, so this counts from the end of the year before.
  new_years_eve = Date { year: year - 1, month: 12, day: 31 }.day_number()
  march_22 = new_years_eve + 31 + time.days_in_month(year, 2) + 22
  march_22 + moon + sunday - if is_week_early { 7 } else { 0 }
}

test "the model's Easter is the published one" {
  for date in [
    "1583-04-10", "1818-03-22", "1954-04-18", "1981-04-19", "2025-04-20", "2026-04-05",
    "2027-03-28", "2028-04-16", "2029-04-01", "2030-04-21", "2038-04-25",
  ].filter_map(text => Date.parse(text)) {
    expect easter_number(date.year) == date.day_number()
  }
}

fn Shift.wording(self) -> Text {
  var text = ""
  if @saturday is some(to) { text += ", Saturday to {weekdays[to - 1]}" }
  if @sunday is some(to) { text += ", Sunday to {weekdays[to - 1]}" }
  if text.is_empty() { ", not shifted" } else { text }
}

fn Years.wording(self) -> Text {
  var text = ""
  if @from is some(year) { text += ", from {year}" }
  if @until is some(year) { text += ", until {year}" }
  for at, year in @except {
    text += if at == 0 { ", except {year}" } else { " and {year}" }
  }

  text
}

pub fn Line.wording(self) -> Text {
  match self {
    :yearly(holiday, years) => holiday.wording() + years.wording()
    :yearly_run(start, days, years) => {
      (first, last) = (leap_date(start), leap_date(start + days - 1))
      "{month_and_day(first)} through {month_and_day(last)}{years.wording()}"
    }
    :one_date(date) => "{date}"
    :dated_run(start, end) => "{start} through {end}"
    :opening(date) => "open {date}"
  }
}

// Makes a generated line into one that's allowed, and that names only the four years from `first`.
pub fn Line.moved_to(self, first: Year) -> Line {
  match self {
    :yearly(holiday, years) => :yearly(holiday, years.moved_to(first))
    :yearly_run(start, days, years) => :yearly_run(start, days, years.moved_to(first))
    :one_date(date) => :one_date(date_near(first, date))
    :dated_run(one, other) => {
      (start, end) = (date_near(first, one), date_near(first, other))
      if start <= end { :dated_run(start, end) } else { :dated_run(end, start) }
    }
    :opening(given) => {
      date = date_near(first, given)
      :opening(if date.weekday() <= 5 { date } else { near(date, 2) })
    }
  }
}

fn Years.moved_to(self, first: Year) -> Years {
  var from = @from.map(year => year_near(first, year))
  var until = @until.map(year => year_near(first, year))
  if (from else 1583) > (until else 9999) { swap(edit from, edit until) }
  Years { from, until, except: @except.first_items(3).map(year => year_near(first, year)) }
}

fn year_near(first: Year, year: Int) -> Year { first + year % 4 }

fn date_near(first: Year, date: Date) -> Date {
  year = year_near(first, date.year)
  Date { year, month: date.month, day: min(date.day, time.days_in_month(year, date.month)) }
}

fn Holiday.wording(self) -> Text {
  match self {
    :fixed(month, day, shift) =>
      "{time.month_names[month - 1]} {real_day(month, day)}{shift?.wording() else ""}"
    :nth(nth, weekday, month, offset) => weekday_wording(ordinals[nth - 1], weekday, month, offset)
    :last(weekday, month, offset) => weekday_wording("last", weekday, month, offset)
    :easter(offset) => "{count_wording(offset)} Easter"
  }
}

fn weekday_wording(which: Str, weekday: Weekday, month: time.Month, offset: Offset) -> Text {
  named = "{which} {weekdays[weekday - 1]} of {time.month_names[month - 1]}"
  if offset == 0 { named } else { "{count_wording(offset)} the {named}" }
}

fn count_wording(offset: Offset) -> Text {
  "{offset.abs()} days {if offset < 0 { "before" } else { "after" }}"
}

// A generated February 31 stands for February 29.
fn real_day(month: time.Month, day: time.Day) -> Int { min(day, time.days_in_month(2028, month)) }

pub fn Rule.wording(self) -> Text {
  var text = "{@count} {@kind.unit} days {if @is_before { "before" } else { "after" }} service"
  if @kind.move > 0 { text += ", moved forward past weekends and holidays" }
  if @kind.move < 0 { text += ", moved back past weekends and holidays" }
  if @extra > 0 { text += ", plus {@extra} calendar days" }
  text
}

// Returns none outside the years 1583 to 9999.
pub fn plus(date: Date, days: Int) -> Date? {
  later = try date.plus_days(days)
  if later.year >= 1583 { later } else { none }
}

// A date that's up to 365 days off, for its month, day and weekday. Those repeat every 400 years.
fn near(date: Date, days: Int) -> Date {
  start = if date.year == 9999 { Date { ..date, year: 9599 } } else { date }
  start.plus_days(days) else panic("it's in the years 1582 to 9999")
}

// The year of a day that's at most 365 days off, which may be 1582 or 10000.
fn year_of(date: Date, days: Int) -> Int {
  near(date, days).year + if date.year == 9999 { 400 } else { 0 }
}

fn Years.have(self, year: Int) -> Bool {
  year >= (@from else 0) and year <= (@until else 99_999) and @except.all(other => other != year)
}

fn Line.closes(self, date: Date) -> Bool {
  match self {
    :yearly(holiday, years) => holiday.closes(years, date)
    :yearly_run(start, days, years) => {
      at = time.days_between(leap_date(0), Date { ..date, year: 2028 })
      start <= at < start + days and years.have(date.year)
        or at + 366 < start + days and years.have(date.year - 1)
    }
    :one_date(only) => date == only
    :dated_run(start, end) => start <= date and date <= end
    :opening(_) => false
  }
}

fn Holiday.closes(self, years: Years, date: Date) -> Bool {
  match self {
    // The nearest day of any name is at most three days off.
    :fixed(month, day, given) => [-3, -2, -1, 0, 1, 2, 3].any(days => {
      own = near(date, days)
      if own.month != month or own.day != real_day(month, day) { return false }
      if not years.have(year_of(date, days)) { return false }

      shift = given else usual_shift
      date.weekday() == match own.weekday() {
        6 => shift.saturday else 6
        7 => shift.sunday else 7
        else => own.weekday()
      }
    })
    :nth(nth, weekday, month, offset) => {
      own = near(date, -offset)
      own.month == month
        and own.weekday() == weekday
        and (own.day + 6) / 7 == nth
        and years.have(year_of(date, -offset))
    }
    :last(weekday, month, offset) => {
      own = near(date, -offset)
      own.month == month
        and own.weekday() == weekday
        and near(own, 7).month != month
        and years.have(year_of(date, -offset))
    }
    :easter(offset) => [date.year - 1, date.year, date.year + 1].any(year => {
      easter_number(year) + offset == date.day_number() and years.have(year)
    })
  }
}

pub fn is_closed(lines: [Line], date: Date) -> Bool {
  if date.weekday() >= 6 { return true }
  lines.any(line => line.closes(date)) and not lines.has(:opening(date))
}

fn moved(lines: [Line], start: Date, step: Int) -> Date? {
  var date = start
  while step != 0 and is_closed(lines, date) { date = try plus(date, step) }
  date
}

// The deadline before any extra days, or none if it leaves the years 1583 to 9999.
pub fn period_end(lines: [Line], event: Date, rule: Rule) -> Date? {
  var date = event, left: Int = rule.count
  while left > 0 {
    date = try plus(date, if rule.is_before { -1 } else { 1 })
    if rule.kind.unit != "court" or not is_closed(lines, date) { left -= 1 }
  }

  moved(lines, date, rule.kind.move)
}

// Returns none if the period or its extra days leave the years 1583 to 9999.
pub fn deadline(lines: [Line], event: Date, rule: Rule) -> Date? {
  step = if rule.is_before { -1 } else { 1 }
  var date = try period_end(lines, event, rule)
  for _ in 0..rule.extra { date = try plus(date, step) }
  date = try moved(lines, date, rule.kind.move)

  // SPEC.md never lets court days land on a closed day.
  if rule.kind.unit == "court" { moved(lines, date, step) } else { date }
}

// Whether a deadline was moved to its event's own day or beyond it, which only a count of zero may.
pub fn is_moved_too_far(event: Date, rule: Rule, date: Date) -> Bool {
  rule.count >= 1 and if rule.is_before { date >= event } else { date <= event }
}
