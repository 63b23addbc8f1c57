// A plain model of the wordings that README.md allows. It calls none of the parsers, and matches a
// rule's words as a whole, so it says exactly which texts are rejected and what the others mean.
import time
import calendar/dates { MonthDay, Year }
import calendar/deadlines { Direction, ExtraDays, Rule }
import calendar/holidays { CalendarLine, Shift, Yearly, Years }

pub const small = words_of(
  "zero one two three four five six seven eight nine ten eleven twelve thirteen fourteen fifteen"
    + " sixteen seventeen eighteen nineteen"
)

pub const tens = words_of("twenty thirty forty fifty sixty seventy eighty ninety")
pub const ordinals = words_of("first second third fourth fifth 1st 2nd 3rd 4th 5th")
pub const weekdays = words_of("monday tuesday wednesday thursday friday saturday sunday")

pub const months =
  words_of("january february march april may june july august september october november december")

pub fn words_of(text: Str) -> List<Text> {
  var words: List<Text> = [""]
  for c in text.chars {
    if c is ',' {
      words += [",", ""]
    } else if c is ' ' | '\t' | '\n' | '\u{c}' | '\r' | '\u{a0}' {
      words.push("")
    } else {
      words[words.size - 1].push_char(c.lower_ascii())
    }
  }

  words.retain(word => not word.is_empty())
  if words.last() is some(last) and last.ends_with(".") {
    _ = words[words.size - 1].pop()
    words.retain(word => not word.is_empty())
  }

  words
}

// Every way to write a number below a thousand in words.
fn spellings(number: Int) -> List<Text> {
  if number < 20 { return [small[number]] }
  if number < 100 {
    (round, ones) = (tens[number / 10 - 2], small[number % 10])
    return if number % 10 == 0 { [round] } else { ["{round}-{ones}", "{round} {ones}"] }
  }

  hundreds = "{small[number / 100]} hundred"
  var found: List<Text> = if number % 100 == 0 { [hundreds] } else { [] }
  for rest in spellings(number % 100) { found += ["{hundreds} {rest}", "{hundreds} and {rest}"] }
  found
}

fn all_spellings() -> Map<Text, Int> {
  var found = Map<Text, Int>()
  for number in 0..1000 {
    for spelling in spellings(number) { found[spelling] = number }
  }

  found
}

pub const numbers = all_spellings()

fn number_in(words: [Text]) -> Int? {
  text = words.join(" ")
  if text.bytes.all(byte => byte.is_digit()) { return Size.of(try text.to_int()) }
  try numbers.get(text)
}

fn is_event(words: [Text]) -> Bool {
  start = if words.first() == "the" { 1 } else { 0 }
  name = words.get(start) else return false
  rest = words[start + 1..]
  name.chars.all(c => c is 'a'..='z' | '-' | '\'')
    and (rest.is_empty() or rest[0] == "of" and is_event(rest[1..]))
}

// What a deadline's rule means, or none if it has to be rejected.
pub fn rule_in(text: Str) -> Rule? {
  var words = words_of(text), moved: Direction? = none, extra_days: ExtraDays? = none
  if take_clause(edit words, "plus") is some(clause) {
    (number, some("day" | "days")) = clause.cut_text(" calendar ") else return none
    extra_days = try ExtraDays.of(try number_in([number]))
  }

  if words.last_items(6) is ["moved", way, "past", "weekends", "and", "holidays"] {
    if not ["forward", "back", "backward"].has(way) { return none }
    moved = if way == "forward" { :later } else { :earlier }
    words.truncate(words.size - 6)
    if words.last() == "," { _ = words.pop() }
  }

  unit = try words.find_where(word => word == "court" or word == "calendar")
  count = try number_in(words[..unit])
  direction: Direction = match words[unit + 1..] {
    ["day" | "days"] => :later
    ["day" | "days", "after", ..] if is_event(words[unit + 3..]) => :later
    ["day" | "days", "before", ..] if is_event(words[unit + 3..]) => :earlier
    else => return none
  }

  if words[unit] == "calendar" {
    return Rule { period: :calendar_days(count, direction, moved), extra_days }
  }

  if count == 0 {
    none
  } else {
    Rule { period: :court_days(count, direction, moved), extra_days }
  }
}

// What a calendar line's rule means, or none if it has to be rejected.
pub fn calendar_line_in(text: Str) -> CalendarLine? {
  var words = words_of(text), years = Years {}
  if words is ["open", date] {
    day = try day_in(date)
    return if time.Date.from_day_number(day).weekday() <= 5 { :opening(day) } else { none }
  }

  if words is [only] and day_in(only) is some(day) { return :dated(day, day) }
  if words is [start, "through", end] {
    (first, last) = (try day_in(start), try day_in(end))
    return if first <= last { :dated(first, last) } else { none }
  }

  // The years are taken off the end, so the last kind comes first.
  if take_clause(edit words, "except") is some(listed) {
    for year in listed.split_text(" and ") { years.except.push(try year_in(year)) }
  }

  if take_clause(edit words, "until") is some(year) { years.until = try year_in(year) }
  if take_clause(edit words, "from") is some(year) { years.from = try year_in(year) }
  if (years.from else 1583) > (years.until else 9999) { return none }
  :yearly(try yearly_in(words), years)
}

// Removes what follows the last comma, if it begins with this word, and returns the rest of it.
fn take_clause(edit words: List<Text>, first: Str) -> Text? {
  comma = try words.find_last_where(word => word == ",")
  if words.get(comma + 1) != first { return none }
  words.split_off(comma)[2..].join(" ")
}

pub fn day_in(text: Str) -> Int? {
  date = try time.Date.parse(text)
  if date.year >= 1583 { date.day_number() } else { none }
}

fn year_in(text: Str) -> Year? {
  if text.bytes.all(byte => byte.is_digit()) { Year.of(try text.to_int()) } else { none }
}

fn yearly_in(words: [Text]) -> Yearly? {
  if weekday_in(words, 0) is some(rule) { return rule }
  if words is ["easter"] { return :easter(0) }
  if words.find_where(word => word == "day" or word == "days") is some(unit) {
    (days, side) = (try number_in(words[..unit]), try words.get(unit + 1))
    if days > 365 or not ["before", "after"].has(side) { return none }

    offset = if side == "before" { -days } else { days }
    return match words[unit + 2..] {
      ["easter"] => :easter(offset)
      ["the", ..] => weekday_in(words[unit + 3..], offset)
      else => weekday_in(words[unit + 2..], offset)
    }
  }

  if words.find("through") is some(at) {
    (first, last) = (try leap_date_in(words[..at]), try leap_date_in(words[at + 1..]))
    if time.days_between(first, last).floor_mod(366) >= 180 { return none }
    return :run(
      MonthDay { month: first.month, day: first.day },
      MonthDay { month: last.month, day: last.day },
    )
  }

  comma = words.find(",") else words.size
  date = try leap_date_in(words[..comma])
  :fixed(date.month, date.day, try shift_in(words[comma..]))
}

fn weekday_in(words: [Text], offset: Int) -> Yearly? {
  [which, weekday, "of" | "in", month] = words else return none
  (day, in_month) = (1 + try weekdays.find(weekday), 1 + try months.find(month))
  if which == "last" { return :last(day, in_month, offset) }
  :nth(1 + (try ordinals.find(which)) % 5, day, in_month, offset)
}

// A month and its day, as a date in a leap year.
fn leap_date_in(words: [Text]) -> time.Date? {
  month = 1 + try months.find(try words.first())
  time.Date.of(2028, month, try number_in(words[1..]))
}

fn shift_in(words: [Text]) -> Shift? {
  match words {
    [] => Shift { saturday: -1, sunday: 1 }
    [",", "not", "shifted"] => Shift { saturday: 0, sunday: 0 }
    [",", "saturday", "to", day] => Shift { saturday: try from_saturday(day), sunday: 0 }
    [",", "sunday", "to", day] => Shift { saturday: 0, sunday: try from_sunday(day) }
    [",", "saturday", "to", first, ",", "sunday", "to", second]
      | [",", "sunday", "to", second, ",", "saturday", "to", first] => Shift {
        saturday: try from_saturday(first),
        sunday: try from_sunday(second),
      }
    else => none
  }
}

fn from_saturday(day: Str) -> Int? { [2, 3, -3, -2, -1][try weekdays[..5].find(day)] }

fn from_sunday(day: Str) -> Int? { [1, 2, 3, -3, -2][try weekdays[..5].find(day)] }
