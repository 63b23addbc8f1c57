// Why `Yearly.observed` gives just the days that `Yearly.is_observed_on` describes.
part of holidays

// A year's holidays all come from it, or from a year beside it.
proof fn three_years_suffice(rule: Yearly, year: Year) {
  claim every own: RuleYear {
    every day in new_year(year)..new_year(year + 1) {
      if rule.is_observed_on(own, day) {
        own == year or not rule.stays_in_its_year() and year - 1 <= own <= year + 1
      }
    }
  } by {
    own_year_is_near(rule, year, own, day)
  }
}

proof fn own_year_is_near(rule: Yearly, year: Year, own: RuleYear, day: Day) {
  require new_year(year) <= day < new_year(year + 1)
  claim if rule.is_observed_on(own, day) {
    own == year or not rule.stays_in_its_year() and year - 1 <= own <= year + 1
  }

  span = rule.observed(own) else return
  prove rule.is_observed_on(own, day) == (span.first <= day <= span.last)
  prove if rule.stays_in_its_year() {
    new_year(own) <= span.first and span.last <= dates.day_number(own, 12, 31)
  }

  years_are_in_order(own, year)
}

proof fn years_are_in_order(one: RuleYear, other: Year) {
  claim if one > other { new_year(one) >= new_year(other + 1) }
  claim if one < other { dates.day_number(one, 12, 31) < new_year(other) }
  claim if one > other + 1 { new_year(one) - 365 >= new_year(other + 1) }
  claim if one < other - 1 { dates.day_number(one, 12, 31) + 365 < new_year(other) }
}

// Says what `is_observed_on` asks of a day's date in terms of day numbers, which `observed` works
// in.
proof fn observed_on_by_number(rule: Yearly, year: RuleYear, day: Day) {
  claim match rule {
    :fixed(month, day_of_month, shift) => rule.is_observed_on(year, day)
      == (day_of_month <= time.days_in_month(year, month)
        and day == shift.applied_to(dates.day_number(year, month, day_of_month)))
    :nth(nth, weekday, month, offset) => rule.is_observed_on(year, day)
      == (dates.nth_weekday(year, month, weekday, nth) is some(found)
        and day - offset == dates.day_number(year, month, found))
    :last(weekday, month, offset) => rule.is_observed_on(year, day)
      == (day - offset == dates.day_number(year, month, dates.last_weekday(year, month, weekday)))
    :easter(offset) => rule.is_observed_on(year, day)
      == (day - offset == dates.day_number(year, dates.easter(year).month, dates.easter(year).day))
    :run(first, last) => rule.is_observed_on(year, day)
      == (StartYear.of(year) is some(start)
        and run_days(start, first, last).first <= day <= run_days(start, first, last).last)
  }

  match rule {
    :fixed(month, day_of_month, shift) => {
      named = MonthDay { month, day: day_of_month }
      date_has_one_number(day, year, named)
      date_has_one_number(day - shift.saturday, year, named)
      date_has_one_number(day - shift.sunday, year, named)
      prove dates.weekday(day) == dates.date_of(day).weekday()
    }
    :nth(nth, weekday, month, offset) => nth_by_number(day - offset, year, nth, weekday, month)
    :last(weekday, month, offset) => last_by_number(day - offset, year, weekday, month)
    :easter(_) => {}
    :run(first, last) => {
      dates_are_in_order(day, year, first)
      if year <= 9999 {
        dates_are_in_order(day, year, last)
        dates_are_in_order(day, year + 1, last)
      }
    }
  }
}

proof fn date_in_has_its_number(year: RuleYear, day: Int) {
  claim if date_in(year, day) is some(date) {
    dates.day_number(year, date.month, date.day) == day
      and date.weekday() == dates.weekday(day)
      and time.days_in_month(date.year, date.month) == time.days_in_month(year, date.month)
  }
}

proof fn date_has_one_number(day: Int, year: RuleYear, named: MonthDay) {
  claim is_date(day, year, named)
    == (named.day <= time.days_in_month(year, named.month)
      and day == dates.day_number(year, named.month, named.day))

  date_in_has_its_number(year, day)
}

proof fn nth_by_number(day: Int, year: RuleYear, nth: Nth, weekday: Weekday, month: time.Month) {
  claim (date_in(year, day) is some(date)
      and date.month == month
      and date.weekday() == weekday
      and 7 * (nth - 1) < date.day <= 7 * nth)
    == (dates.nth_weekday(year, month, weekday, nth) is some(found)
      and day == dates.day_number(year, month, found))

  date_in_has_its_number(year, day)
  if dates.nth_weekday(year, month, weekday, nth) is some(found) {
    date_has_one_number(day, year, MonthDay { month, day: found })
  }
}

proof fn last_by_number(day: Int, year: RuleYear, weekday: Weekday, month: time.Month) {
  claim (date_in(year, day) is some(date)
      and date.month == month
      and date.weekday() == weekday
      and date.day > time.days_in_month(date.year, month) - 7)
    == (day == dates.day_number(year, month, dates.last_weekday(year, month, weekday)))

  date_in_has_its_number(year, day)
  date_has_one_number(day, year, MonthDay { month, day: dates.last_weekday(year, month, weekday) })
}

// Dates compare as their numbers do, even with one that the year lacks.
proof fn dates_are_in_order(day: Day, year: RuleYear, named: MonthDay) {
  spec date = dates.date_of(day)
  spec is_missing = named.day > time.days_in_month(year, named.month)
  claim ((date.year, date.month, date.day) <= (year, named.month, named.day))
    == (day <= on_or_before(year, named))
  claim ((year, named.month, named.day) <= (date.year, date.month, date.day))
    == (on_or_before(year, named) + Int(is_missing) <= day)

  prove 1583 <= date.year and dates.day_number(date.year, date.month, date.day) == day
  years_are_in_order(year, date.year)
}
