// Why `Yearly.observed` misses no day that `Yearly.falls_on` describes.
part of holidays

// A year's holidays all come from it, or from a year beside it.
proof fn three_years_suffice(rule: Yearly, year: Year) {
  claim every own: RuleYear {
    every day in new_year(year)..new_year(year + 1) {
      if rule.falls_on(own, day) {
        own == year or not rule.stays_in_its_year() and year - 1 <= own <= year + 1
      }
    }
  }
}
