// Parses the rule on one line of a court's calendar, which follows the line's name:
//
//     open DATE
//     DATE [through DATE]
//     YEARLY [, from YEAR] [, until YEAR] [, except YEAR [and YEAR …]]
//
// where DATE is like 2027-03-01, and YEARLY is one of these:
//
//     MONTH DAY [, not shifted | , Saturday|Sunday to WEEKDAY …]
//     MONTH DAY through MONTH DAY
//     [NUMBER days before|after [the]] first|second|third|fourth|fifth|last WEEKDAY of|in MONTH
//     [NUMBER days before|after] Easter
import time
import calendar/dates { Day, MonthDay, Weekday, Year }
import calendar/holidays { CalendarLine, Offset, Shift, ShiftDays, Yearly, Years }
import ./phrase { BadRule, Phrase }

const ordinals: [Str] = ["first", "second", "third", "fourth", "fifth"]
const short_ordinals: [Str] = ["1st", "2nd", "3rd", "4th", "5th"]

const weekdays: [Str] = [
  "Monday", "Tuesday", "Wednesday", "Thursday", "Friday", "Saturday", "Sunday",
]

// The clauses that may end a yearly line, each at most once and in this order. One is named for its
// first word. To add one, give it a case here, and the compiler will ask for its arm in
// `read_years`.
type YearClause = from | until | except

const after_shift_comma =
  `"not shifted", one shift for each of Saturday and Sunday, ` + year_clauses("or")

const after_years_comma = "only {year_clauses("and")} here, once each and in that order"

const a_leap_year = 2000
const max_run_days = 180

internal fn parse(text: Str) -> CalendarLine {
  // A holiday that's shifted is never lost on the other day of the weekend.
  claim if succeeds and result is :yearly(:fixed(_, _, shift), _) { lands_on_weekdays(shift) }

  // A court can't open on a weekend, so a line that says it does is never accepted and ignored.
  claim if succeeds and result is :opening(day) { dates.date_of(day).weekday() <= 5 }

  var words = Phrase(text)
  line = read_calendar_line(edit words)
  words.need_end()
  line
}

spec fn lands_on_weekdays(shift: Shift) -> Bool {
  (shift.saturday == 0 or weekday_after(dates.saturday, shift.saturday) <= 5)
    and (shift.sunday == 0 or weekday_after(dates.sunday, shift.sunday) <= 5)
}

spec fn weekday_after(from: Weekday, days: Int) -> Int { (from - 1 + days).floor_mod(7) + 1 }

fn read_calendar_line(edit words: Phrase) -> CalendarLine {
  if words.accept("open") { return read_opening(edit words) }
  if accept_date(edit words) is some(first) { return read_dated(edit words, first) }

  rule = read_yearly(edit words)
  :yearly(rule, read_years(edit words))
}

fn read_opening(edit words: Phrase) -> CalendarLine {
  day = read_date(edit words)
  weekday = dates.weekday(day)
  if weekday >= dates.saturday {
    fail BadRule {
      reason: "{dates.date_of(day)} is a {weekdays[weekday - 1]}, and can't be opened",
    }
  }

  refuse_years_and_shifts(words)
  :opening(day)
}

fn read_dated(edit words: Phrase, first: Day) -> CalendarLine {
  last = if words.accept("through") { read_date(edit words) } else { first }
  if last < first { fail BadRule { reason: "the run ends before it starts" } }
  refuse_years_and_shifts(words)
  :dated(first, last)
}

fn refuse_years_and_shifts(words: Phrase) {
  if words.peek() == "," {
    fail BadRule { reason: "a line with a full date can't have years or shifts" }
  }
}

fn read_date(edit words: Phrase) -> Day {
  accept_date(edit words) else fail words.expected("a date such as 2027-03-01")
}

fn accept_date(edit words: Phrase) -> Day? {
  day = dates.parse(words.peek()) catch problem {
    match problem {
      :not_a_date => return none
      :too_early(date) => fail BadRule { reason: "{date} is before 1583" }
    }
  }

  words.skip()
  day
}

fn read_yearly(edit words: Phrase) -> Yearly {
  if words.accept_one_of(time.month_names) is some(at) {
    named = read_day_of(edit words, at + 1)
    if words.accept("through") { return read_run(edit words, named) }
    return :fixed(named.month, named.day, read_shift(edit words))
  }

  if accept_weekday(edit words, 0) is some(rule) { return rule }
  if words.accept("easter") { return :easter(0) }

  days = read_count(edit words)
  if words.accept("easter") { return :easter(offset_of(days, from: "Easter")) }

  _ = words.accept("the")
  accept_weekday(edit words, days)
    else fail words.expected(`"Easter", or a weekday such as "the last Monday of May"`)
}

// Reads a weekday of a month, such as "last Monday of May", for a holiday that's `days` after it.
fn accept_weekday(edit words: Phrase, days: Int) -> Yearly? {
  at = words.accept_one_of(ordinals) else words.accept_one_of(short_ordinals)
  if at is none and not words.accept("last") { return none }

  (weekday, month) = read_weekday_of_month(edit words)
  offset = offset_of(days, from: "its weekday")
  if at is some(nth) {
    :nth(nth + 1, weekday, month, offset)
  } else {
    :last(weekday, month, offset)
  }
}

fn read_day_of(edit words: Phrase, month: time.Month) -> MonthDay {
  day = words.accept_number() else fail words.expected("a day of the month")
  if time.Date.of(a_leap_year, month, day) is none {
    fail BadRule { reason: "{time.month_names[month - 1]} has no day {day}" }
  }

  MonthDay { month, day }
}

fn read_run(edit words: Phrase, first: MonthDay) -> Yearly {
  month = words.accept_one_of(time.month_names) else fail words.expected("a month")
  last = read_day_of(edit words, month + 1)

  // A run is longest if it starts or ends in a leap year.
  for year in [a_leap_year - 1, a_leap_year] {
    span = holidays.run_days(year, first, last)
    if span.last - span.first + 1 > max_run_days {
      fail BadRule {
        reason: "a yearly run can't last more than {max_run_days} days (are its ends swapped?)",
      }
    }
  }

  :run(first, last)
}

fn read_shift(edit words: Phrase) -> Shift {
  claim if succeeds { lands_on_weekdays(result) }

  if not accept_shift_comma(edit words) { return Shift { saturday: -1, sunday: 1 } }

  var shift = Shift { saturday: 0, sunday: 0 }
  if words.accept("not") {
    words.need("shifted")
    return shift
  }

  loop {
    invariant lands_on_weekdays(shift)

    if shift.saturday == 0 and words.accept("saturday") {
      shift.saturday = read_target(edit words, dates.saturday)
    } else if shift.sunday == 0 and words.accept("sunday") {
      shift.sunday = read_target(edit words, dates.sunday)
    } else {
      fail words.expected(after_shift_comma)
    }

    if not accept_shift_comma(edit words) { return shift }
  }
}

// Moves past a comma, unless it begins the line's years.
fn accept_shift_comma(edit words: Phrase) -> Bool {
  words.peek() == "," and YearClause.from_name(words.peek(1)) is none and words.accept(",")
}

// Reads "to Monday", and returns how far off the nearest such day is.
fn read_target(edit words: Phrase, from: Weekday) -> ShiftDays {
  claim if succeeds { weekday_after(from, result) <= 5 }

  words.need("to")
  at = words.accept_one_of(weekdays[..5]) else fail words.expected("a day from Monday to Friday")
  days_to_nearest(from, at + 1)
}

fn days_to_nearest(from: Weekday, to: Weekday) -> ShiftDays {
  claim weekday_after(from, result) == to

  (to - from + 3).floor_mod(7) - 3
}

fn read_weekday_of_month(edit words: Phrase) -> (Weekday, time.Month) {
  weekday = words.accept_one_of(weekdays) else fail words.expected("a day of the week")
  if not words.accept("in") { words.need("of") }
  month = words.accept_one_of(time.month_names) else fail words.expected("a month")
  (weekday + 1, month + 1)
}

// Reads "2 days before", and returns how many days later that is.
fn read_count(edit words: Phrase) -> Int {
  days = words.accept_number() else fail words.expected(
    `a date such as "July 4", "2027-03-01", "last Monday of May" or "1 day after Easter"`
  )
  words.need_days()
  is_before = words.accept("before")
  if not (is_before or words.accept("after")) { fail words.expected("\"before\" or \"after\"") }
  if is_before { -days } else { days }
}

fn offset_of(days: Int, from: Str) -> Offset {
  Offset.of(days) else fail BadRule { reason: "a holiday has to be within 365 days of {from}" }
}

fn read_years(edit words: Phrase) -> Years {
  var years = Years {}
  if words.is_done() { return years }

  for clause in YearClause.all {
    if not accept_clause(edit words, clause) { continue }
    match clause {
      :from => years.from = read_year(edit words)
      :until => years.until = read_year(edit words)
      :except => {
        years.except.push(read_year(edit words))
        while words.accept("and") { years.except.push(read_year(edit words)) }
      }
    }
  }

  if words.accept(",") { fail words.expected(after_years_comma) }

  if years.from is some(first) and years.until is some(last) and first > last {
    fail BadRule { reason: "from {first} is later than until {last}" }
  }

  years
}

// Moves past a comma and this clause's first word, if both come next.
fn accept_clause(edit words: Phrase, clause: YearClause) -> Bool {
  words.peek(1) == clause.name and words.accept(",") and words.accept(clause.name)
}

fn year_clauses(conjunction: Str) -> Text {
  phrase.quoted_list(YearClause.all.map(clause => clause.name), conjunction)
}

fn read_year(edit words: Phrase) -> Year {
  if words.peek().parse_digits(10) is some(digits) and Year.of(digits) is some(year) {
    words.skip()
    return year
  }

  fail words.expected("a year from 1583 to 9999")
}
