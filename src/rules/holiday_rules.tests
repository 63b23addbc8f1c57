fn refusal(text: Str) -> Text {
  _ = parse(text) catch e { return e.reason }
  "accepted"
}

test "fixed dates and their shifts" {
  expect parse("July 4") == :fixed(7, 4, Shift { saturday: -1, sunday: 1 })
  expect parse("february 29, not shifted") == :fixed(2, 29, Shift { saturday: 0, sunday: 0 })
  expect parse("May 1, Sunday to Monday") == :fixed(5, 1, Shift { saturday: 0, sunday: 1 })
  expect parse("December 26, Saturday to Monday, Sunday to Tuesday")
    == :fixed(12, 26, Shift { saturday: 2, sunday: 2 })
  expect parse("December 24, Sunday to Friday, Saturday to Thursday")
    == :fixed(12, 24, Shift { saturday: -2, sunday: -2 })
}

test "weekdays of a month" {
  expect parse(each("fourth Thursday of November", "4th Thursday in November")) == :nth(4, 4, 11)
  expect parse("last Monday of May") == :last(1, 5)
}

test "offsets from Easter" {
  expect parse("Easter") == :easter(0)
  expect parse("two days before Easter") == :easter(-2)
  expect parse("365 days after Easter") == :easter(365)
}

test "a rejected holiday says why" {
  expect refusal("February 30") == "February has no day 30"
  expect refusal("July 0") == "July has no day 0"
  expect refusal("July 4 2027") == `expected the end of the rule, but found "2027"`
  expect refusal("July 4, Saturday to Sunday")
    == `expected a day from Monday to Friday, but found "sunday"`
  expect refusal("July 4, Sunday to Monday, Sunday to Friday")
    == `expected "not shifted", or one shift for each of Saturday and Sunday, but found "sunday"`
  expect refusal("sixth Monday of May").starts_with("expected a date such as")
  expect refusal("last Monday of Mai") == `expected a month, but found "mai"`
  expect refusal("Easter Monday") == `expected the end of the rule, but found "monday"`
  expect refusal("1 day after Thanksgiving") == `expected "easter", but found "thanksgiving"`
  expect refusal("366 days before Easter") == "a holiday has to be within 365 days of Easter"
}

test "any text is either read or rejected" (text: Text) { _ = refusal(text) }
