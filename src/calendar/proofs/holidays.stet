// Why `Holiday.observed` misses no day that `Holiday.falls_on` describes.
part of holidays

spec fn is_observed_near(holiday: Holiday, year: Year, day: Int) -> Bool {
  holiday.observed(year - 1) == some(day)
    or holiday.observed(year) == some(day)
    or holiday.observed(year + 1) == some(day)
}

// A year's holidays all come from it, or from a year beside it.
proof fn three_years_suffice(holiday: Holiday, year: Year) {
  claim every day in new_year(year)..new_year(year + 1) {
    holiday.falls_on(day) == is_observed_near(holiday, year, day)
  } by {
    day_is_found(holiday, year, day)
  }
}

proof fn day_is_found(holiday: Holiday, year: Year, day: Day) {
  require new_year(year) <= day < new_year(year + 1)
  claim if holiday.falls_on(day) { is_observed_near(holiday, year, day) }

  match holiday {
    :fixed(month, day_of_month, shift) => {
      date_is_near(year, day, month, day_of_month)
      date_is_near(year, day - shift.saturday, month, day_of_month)
      date_is_near(year, day - shift.sunday, month, day_of_month)
    }
    :nth(nth, weekday, month) => {
      date = dates.date_of(day)
      prove date.year == year and dates.day_number(year, date.month, date.day) == day
      prove if holiday.falls_on(day) {
        dates.nth_weekday(year, month, weekday, nth) == some(date.day)
      }
    }
    :last(weekday, month) => {
      date = dates.date_of(day)
      prove date.year == year and dates.day_number(year, date.month, date.day) == day
      prove if holiday.falls_on(day) { dates.last_weekday(year, month, weekday) == date.day }
    }
    :easter(offset) => {
      prove every own: RuleYear {
        if dates.is_easter(own, day - offset) {
          year - 1 <= own <= year + 1 and holiday.observed(own) == some(day)
        }
      }
    }
  }
}

spec fn is_date_in(year: RuleYear, day: Int, month: time.Month, day_of_month: time.Day) -> Bool {
  day_of_month <= time.days_in_month(year, month)
    and dates.day_number(year, month, day_of_month) == day
}

proof fn date_is_near(year: Year, day: Int, month: time.Month, day_of_month: time.Day) {
  require new_year(year) - 3 <= day < new_year(year + 1) + 3
  claim if is_date(day, month, day_of_month) {
    is_date_in(year - 1, day, month, day_of_month)
      or is_date_in(year, day, month, day_of_month)
      or is_date_in(year + 1, day, month, day_of_month)
  }
}
