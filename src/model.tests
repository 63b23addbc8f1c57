// A slow, plain model of SPEC.md. It calls none of the program's code, and asks of each date in
// turn whether a holiday's description fits it.
import time { Date }

pub type Weekday = Int where 1 <= it <= 7
pub type Nth = Int where 1 <= it <= 5
pub type Offset = Int where -365 <= it <= 365
pub type Count = Int where 1 <= it <= 45

pub table Shift | text: Str                                 | saturday: Int | sunday: Int {
  usual         | ""                                        | -1            | 1
  stays         | ", not shifted"                           | 0             | 0
  later         | ", Saturday to Monday, Sunday to Tuesday" | 2             | 2
  only_sunday   | ", Sunday to Friday"                      | 0             | -2
}

pub type Holiday =
  | fixed(time.Month, time.Day, Shift)
  | nth(Nth, Weekday, time.Month)
  | last(Weekday, time.Month)
  | easter(Offset)

pub table Kind  | text: Str {
  court         | "court days"
  calendar      | "calendar days"
  moved_forward | "calendar days"
  moved_back    | "calendar days"
}

pub data Rule { count: Count, kind: Kind, is_before: Bool }

const weekdays = ["Monday", "Tuesday", "Wednesday", "Thursday", "Friday", "Saturday", "Sunday"]
const ordinals = ["first", "second", "third", "fourth", "fifth"]

// From the published tables, for 2025 to 2030.
const easters = ["2025-04-20", "2026-04-05", "2027-03-28", "2028-04-16", "2029-04-01", "2030-04-21"]

pub fn Holiday.wording(self) -> Text {
  match self {
    :fixed(month, day, shift) => "{time.month_names[month - 1]} {real_day(month, day)}{shift.text}"
    :nth(nth, weekday, month) =>
      "{ordinals[nth - 1]} {weekdays[weekday - 1]} of {time.month_names[month - 1]}"
    :last(weekday, month) => "last {weekdays[weekday - 1]} of {time.month_names[month - 1]}"
    :easter(offset) => "{offset.abs()} days {if offset < 0 { "before" } else { "after" }} Easter"
  }
}

// A generated February 31 stands for February 29.
fn real_day(month: time.Month, day: time.Day) -> Int { min(day, time.days_in_month(2028, month)) }

pub fn Rule.wording(self) -> Text {
  counted = "{@count} {@kind.text} {if @is_before { "before" } else { "after" }} service"
  match @kind {
    :court | :calendar => counted
    :moved_forward => "{counted}, moved forward past weekends and holidays"
    :moved_back => "{counted}, moved back past weekends and holidays"
  }
}

pub fn plus(date: Date, days: Int) -> Date { date.plus_days(days) else panic("it's near 2027") }

fn Holiday.closes(self, date: Date) -> Bool {
  match self {
    :fixed(month, day, shift) => [-2, -1, 0, 1, 2].any(moved => {
      own = plus(date, -moved)
      due = match own.weekday() {
        6 => shift.saturday
        7 => shift.sunday
        else => 0
      }

      own.month == month and own.day == real_day(month, day) and moved == due
    })
    :nth(nth, weekday, month) =>
      date.month == month and date.weekday() == weekday and (date.day + 6) / 7 == nth
    :last(weekday, month) =>
      date.month == month and date.weekday() == weekday and plus(date, 7).month != month
    :easter(offset) => easters.any(easter => easter == "{plus(date, -offset)}")
  }
}

fn is_closed(holidays: [Holiday], date: Date) -> Bool {
  date.weekday() >= 6 or holidays.any(holiday => holiday.closes(date))
}

pub fn deadline(holidays: [Holiday], event: Date, rule: Rule) -> Date {
  var date = event, left: Int = rule.count
  while left > 0 {
    date = plus(date, if rule.is_before { -1 } else { 1 })
    if rule.kind is not :court or not is_closed(holidays, date) { left -= 1 }
  }

  while rule.kind is :moved_forward and is_closed(holidays, date) { date = plus(date, 1) }
  while rule.kind is :moved_back and is_closed(holidays, date) { date = plus(date, -1) }
  date
}
