// Gregorian dates as day numbers, and the dates that holiday rules are built from.
pub module

import time

// Days are counted from 1970-01-01, as std/time counts them.
pub const earliest_day = -141_349  // 1583-01-01
pub const latest_day = 2_932_896   // 9999-12-31

pub type Day = Int where earliest_day <= it <= latest_day
pub type Year = Int where 1583 <= it <= 9999

// A holiday can shift across New Year, so rules are also applied to the year on either side. That
// takes in the year 10000, which a time.Date can't hold.
pub type RuleYear = Int where 1582 <= it <= 10_000

// From 1 for Monday to 7 for Sunday.
pub type Weekday = Int where 1 <= it <= 7
pub const saturday = 6
pub const sunday = 7

pub type Nth = Int where 1 <= it <= 5
pub data MonthDay { month: time.Month, day: time.Day }

pub fn date_of(day: Day) -> time.Date { time.Date.from_day_number(day) }

// Each caller words these for its own kind of file.
pub type BadDate = not_a_date | too_early(time.Date)

// What counts as a date in any input: it's written like 2027-03-01, and is in 1583 or later.
pub fn parse(text: Str) -> Day fails BadDate {
  claim if succeeds { time.Date.parse(text) == some(date_of(result)) }

  date = time.Date.parse(text) else fail BadDate.not_a_date
  Day.of(date.day_number()) else fail BadDate.too_early(date)
}

pub fn is_date(text: Str) -> Bool {
  _ = parse(text) catch _ { return false }
  true
}

// The calendar repeats every 400 years, weekdays and all, so claims let 9600 stand for 10000.
pub const days_in_400_years = 146_097

pub fn day_number(year: RuleYear, month: time.Month, day: time.Day) -> Int {
  claim if time.Date.of(year, month, day) is some(date) { result == date.day_number() }
  claim if year == 10_000 and time.Date.of(9600, month, day) is some(date) {
    result == date.day_number() + days_in_400_years
  }

  // Counting from March puts the leap day last.
  years = if month <= 2 { year - 1 } else { year }
  months = if month <= 2 { month + 9 } else { month - 3 }
  leap_days = years / 4 - years / 100 + years / 400
  years * 365 + leap_days + (153 * months + 2) / 5 + day - 719_469
}

// Day 0 was a Thursday.
pub fn weekday(day: Int) -> Weekday {
  claim if Day.of(day) is some(in_range) { result == date_of(in_range).weekday() }

  (day.floor_mod(7) + 3) % 7 + 1
}

// The church's full moon as a day of March, so that 32 is April 1. It's from the table of epacts as
// Knuth gives it, which is another method than the one that `easter` uses.
spec fn full_moon_in_march(year: RuleYear) -> Int {
  golden = year % 19 + 1
  century = year / 100 + 1
  age = (11 * golden + 20 + (8 * century + 5) / 25 - 5 - (3 * century / 4 - 12)).floor_mod(30)
  epact = if age == 24 or age == 25 and golden > 11 { age + 1 } else { age }
  if epact > 23 { 74 - epact } else { 44 - epact }
}

// Easter is the first Sunday after that full moon.
pub spec fn is_easter(year: RuleYear, day: Int) -> Bool {
  full_moon = day_number(year, 3, 1) - 1 + full_moon_in_march(year)
  full_moon < day <= full_moon + 7 and weekday(day) == sunday
}

// Western Easter Sunday, by the anonymous Gregorian algorithm (Meeus, Jones and Butcher).
pub fn easter(year: RuleYear) -> MonthDay {
  claim result.month == 3 and result.day >= 22 or result.month == 4 and result.day <= 25
  claim if year <= 9999 { is_on(year, result.month, result.day, sunday) }
  claim is_easter(year, day_number(year, result.month, result.day))

  lunar_year = year % 19
  century = year / 100
  in_century = year % 100
  moon_drift = (century - (century + 8) / 25 + 1) / 3
  to_full_moon = (19 * lunar_year + century - century / 4 - moon_drift + 15) % 30
  to_sunday = (32 + 2 * (century % 4) + 2 * (in_century / 4) - to_full_moon - in_century % 4) % 7
  weeks_early = (lunar_year + 11 * to_full_moon + 22 * to_sunday) / 451
  march_day = 22 + to_full_moon + to_sunday - 7 * weeks_early

  // The two methods find the same full moon.
  prove moon_drift == (8 * century + 13) / 25
  prove 3 * (century + 1) / 4 == century - century / 4
  spec is_day_early = to_full_moon == 29 or to_full_moon == 28 and lunar_year > 10
  prove full_moon_in_march(year) == 21 + to_full_moon - Int(is_day_early)
  prove weeks_early == Int(is_day_early and to_sunday == 6)

  proof weekday_of_march_first(year)
  prove weekday(day_number(year, 3, 1) + march_day - 1) == sunday

  if march_day <= 31 { return MonthDay { month: 3, day: march_day } }
  MonthDay { month: 4, day: march_day - 31 }
}

// The terms of `to_sunday` that depend on the year alone give the weekday of March 1.
proof fn weekday_of_march_first(year: RuleYear) {
  claim (
    day_number(year, 3, 1) + 1 + 2 * (year / 100 % 4) + 2 * (year % 100 / 4) - year % 4
  ).floor_mod(7) == 0
}

// Whether std/time has this date, and puts it on this weekday.
spec fn is_on(year: Int, month: Int, day: Int, wanted: Weekday) -> Bool {
  time.Date.of(year, month, day) is some(date) and date.weekday() == wanted
}

// Returns the day of the month, or none if the month has no fifth such weekday.
pub fn nth_weekday(year: RuleYear, month: time.Month, wanted: Weekday, nth: Nth) -> time.Day? {
  claim if result is some(day) { 7 * (nth - 1) < day <= 7 * nth }
  claim if year <= 9999 and result is some(day) { is_on(year, month, day, wanted) }
  claim if year <= 9999 and result is none {
    nth == 5 and every day in 29..=31 { not is_on(year, month, day, wanted) }
  }

  first = 1 + (wanted + 7 - weekday(day_number(year, month, 1))) % 7
  found = first + 7 * (nth - 1)
  if found <= time.days_in_month(year, month) { found } else { none }
}

// Returns the day of the month.
pub fn last_weekday(year: RuleYear, month: time.Month, wanted: Weekday) -> time.Day {
  claim time.days_in_month(year, month) - 7 < result <= time.days_in_month(year, month)
  claim if year <= 9999 { is_on(year, month, result, wanted) }

  last = time.days_in_month(year, month)
  last - (weekday(day_number(year, month, last)) + 7 - wanted) % 7
}
