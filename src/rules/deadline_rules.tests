fn refusal(text: Str) -> Text {
  _ = parse(text) catch e { return e.reason }
  "accepted"
}

// The period of a rule that has no extra days.
fn plain_period(text: Str) -> deadlines.Period {
  rule = parse(text)
  expect rule.extra_days is none
  rule.period
}

test "the spec's rules" {
  expect plain_period("fourteen court days after service") == :court_days(14, :later, none)
  expect plain_period("thirty calendar days, moved forward past weekends and holidays")
    == :calendar_days(30, :later, :later)
}

test "other ways to write a rule" {
  expect plain_period(" 1  Court\u{a0}Day. ") == :court_days(1, :later, none)
  expect plain_period("5 court days before the pretrial-conference")
    == :court_days(5, :earlier, none)
  expect plain_period("5 court days, moved back past weekends and holidays")
    == :court_days(5, :later, :earlier)
  expect plain_period("0 calendar days after service of the complaint")
    == :calendar_days(0, :later, none)
  expect plain_period("7 calendar days before trial moved back past weekends and holidays")
    == :calendar_days(7, :earlier, :earlier)
}

test "a rejected rule says what was expected" {
  expect refusal("") == "expected a number of days, but the rule ends"
  expect refusal("14 days") == `expected "court" or "calendar", but found "days"`
  expect refusal("2 calendar weeks") == `expected "days", but found "weeks"`
  expect refusal("2 court days after") == "expected the event's name, but the rule ends"
  expect refusal("2 calendar days, moved") == `expected "forward" or "back", but the rule ends`
  expect refusal("zero court days") == "court days are counted from one"
}

test "no part of a rule is ignored" {
  expect refusal("14 court days after service plus 3 days")
    == `expected the end of the rule, but found "plus"`
  expect refusal("14 court days after service+3")
    == `expected the event's name, but found "service+3"`
  expect refusal("14 court days after service, or 21 by mail")
    == `expected "moved" or "plus", but found "or"`
  expect refusal("30 calendar days, moved forward past weekends")
    == `expected "past weekends and holidays", but the rule ends`
}

test "any rule may end with extra days" {
  expect parse("ten court days after service, plus five calendar days")
    == Rule { period: :court_days(10, :later, none), extra_days: 5 }
  expect parse("0 calendar days before trial,PLUS 1 Calendar Day.")
    == Rule { period: :calendar_days(0, :earlier, none), extra_days: 1 }
  expect parse("2 court days, moved back past weekends and holidays, plus 3 calendar days")
    == Rule { period: :court_days(2, :later, :earlier), extra_days: 3 }
}

test "extra days have one wording, and come once and last" {
  start = each("14 court days", "14 calendar days, moved back past weekends and holidays")
  expect refusal("{start}, plus 3 days") == `expected "calendar", but found "days"`
  expect refusal("{start}, plus 2 court days") == `expected "calendar", but found "court"`
  expect refusal("{start}, plus") == "expected a number of extra days, but the rule ends"
  expect refusal("{start}, plus zero calendar days") == "extra days are counted from one"
  expect refusal("{start} plus 3 calendar days") == `expected the end of the rule, but found "plus"`
  expect refusal("{start}, plus 3 calendar days after service")
    == `expected the end of the rule, but found "after"`
  for more in ["plus 2 calendar days", "moved forward past weekends and holidays"] {
    expect refusal("{start}, plus 3 calendar days, {more}")
      == `expected the end of the rule, but found ","`
  }
}

test "after a comma, just the clauses that may still come are expected" {
  moved = "moved back past weekends and holidays"
  expect refusal("1 court day,") == `expected "moved" or "plus", but the rule ends`
  expect refusal("1 court day, {moved}, {moved}") == `expected "plus", but found "moved"`
  expect refusal("1 court day {moved} {moved}") == `expected the end of the rule, but found "moved"`
}

test "any text is either read or rejected" (text: Text) { _ = refusal(text) }
