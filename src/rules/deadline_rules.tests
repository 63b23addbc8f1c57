fn refusal(text: Str) -> Text {
  _ = parse(text) catch e { return e.reason }
  "accepted"
}

// The period of a rule that has no extra days.
fn plain_period(text: Str) -> deadlines.Period {
  rule = parse(text)
  expect rule.extra_days is none
  rule.period
}

test "the spec's rules" {
  expect plain_period("fourteen court days after service") == :court_days(14, :later, none)
  expect plain_period("thirty calendar days, moved forward past weekends and holidays")
    == :calendar_days(30, :later, :later)
}

test "other ways to write a rule" {
  expect plain_period(" 1  Court\u{a0}Day. ") == :court_days(1, :later, none)
  expect plain_period("5 court days before the pretrial-conference")
    == :court_days(5, :earlier, none)
  expect plain_period("5 court days, moved back past weekends and holidays")
    == :court_days(5, :later, :earlier)
  expect plain_period("0 calendar days after service of the complaint")
    == :calendar_days(0, :later, none)
  expect plain_period("7 calendar days before trial moved back past weekends and holidays")
    == :calendar_days(7, :earlier, :earlier)
}

test "a rejected rule says what was expected" {
  expect refusal("") == "expected a number of days, but the rule ends"
  expect refusal("14 days") == `expected "court" or "calendar", but found "days"`
  expect refusal("2 calendar weeks") == `expected "days", but found "weeks"`
  expect refusal("2 court days after") == "expected the event's name, but the rule ends"
  expect refusal("2 calendar days, moved") == `expected "forward" or "back", but the rule ends`
  expect refusal("zero court days") == "court days are counted from one"
}

test "no part of a rule is ignored" {
  expect refusal("14 court days after service plus 3 days")
    == `expected the end of the rule, but found "plus"`
  expect refusal("14 court days after service+3")
    == `expected the event's name, but found "service+3"`
  expect refusal("14 court days after service, or 21 by mail") == `expected "moved", but found "or"`
  expect refusal("30 calendar days, moved forward past weekends")
    == `expected "past weekends and holidays", but the rule ends`
}

test "any text is either read or rejected" (text: Text) { _ = refusal(text) }
