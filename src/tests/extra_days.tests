// Worked cases of rules that end with extra days.
import server/scenarios { CommandResult, read_file }
import ../main {
  docket_of, expect_mistakes, expect_moves, moved_too_far, moves_header, out_of_range, run_on,
  with_tool,
}
import ./wordings { memorial_day, moved_back, moved_forward, winter_recess }

const four_holidays = """
  [A]
  New Year's Day: January 1
  Memorial Day: last Monday of May
  Independence Day: July 4
  Christmas: December 25
  """

const by_mail = "{moved_forward}, plus 3 calendar days"

test "extra days follow the move, so they aren't the same as a longer count" with scenarios {
  expect_moves(
    four_holidays,
    [
      "e1,A,2027-05-10,\"21 calendar days after service, {by_mail}\",2027-06-03",
      "e2,A,2027-05-07,\"21 calendar days after service, {by_mail}\",2027-05-28",
      "e3,A,2027-05-10,\"24 calendar days after service, {moved_forward}\",2027-06-03",
    ],
    ["2,e1,A,2027-06-03,2027-06-04,1", "3,e2,A,2027-05-28,2027-06-01,4"],
  )
}

test "extra days go the way that court days are counted" with scenarios {
  expect_moves(
    four_holidays,
    [
      `e1,A,2027-05-20,"ten court days after service, plus five calendar days",2027-06-04`,
      `e2,A,2027-07-21,"16 court days before the hearing, plus 5 calendar days",2027-06-28`,
    ],
    ["2,e1,A,2027-06-04,2027-06-09,5", "3,e2,A,2027-06-28,2027-06-23,-5"],
  )
}

test "extra days never leave court days on a weekend or a holiday" with scenarios {
  expect_moves(
    four_holidays,
    [
      `a,A,2027-05-10,"ten court days after service, plus five calendar days",2027-05-29`,
      `b,A,2027-06-29,"16 court days before the hearing, plus 7 calendar days",2027-05-31`,
      "c,A,2027-05-10,\"ten court days, {moved_back}, plus five calendar days\",2027-05-29",
    ],
    [
      "2,a,A,2027-05-29,2027-06-01,3",
      "3,b,A,2027-05-31,2027-05-28,-3",
      "4,c,A,2027-05-29,2027-05-28,-1",
    ],
  )
}

test "extra days may end before their event, if the rule's own count is zero" with scenarios {
  expect_moves(
    memorial_day,
    [
      `a,A,2027-05-10,"ten court days after service, plus five calendar days",2027-05-29`,
      `b,A,2027-06-08,"1 court day before the hearing, plus 7 calendar days",2027-05-31`,
      "c,A,2027-05-29,\"0 calendar days after service, {moved_back}, plus 1 calendar day\","
        + "2027-05-29",
    ],
    [
      "2,a,A,2027-05-29,2027-06-01,3",
      "3,b,A,2027-05-31,2027-05-28,-3",
      "4,c,A,2027-05-29,2027-05-28,-1",
    ],
  )
}

test "entries with extra days are written, listed and counted like any others" with scenarios {
  starts = [
    `e1,A,2027-03-03,"14 calendar days after service, plus 3 calendar days",`,
    `e2,A,2027-03-03,"Ten Calendar Days, PLUS ONE CALENDAR DAY",`,
    `e3,A,2027-03-03,"14 calendar days, plus 5 calendar days",`,
  ]

  docket = docket_of(["{starts[0]}2027-03-17", "{starts[1]}2027-03-13", starts[2]])
  with_tool(() => {
    expect run_on(four_holidays, docket) == CommandResult {
      stdout: moves_header + "2,e1,A,2027-03-17,2027-03-20,3\n3,e2,A,2027-03-13,2027-03-14,1\n",
      stderr: "3 entries: 2 moved, 1 new, 0 unchanged (0 court-years expanded)\n",
    }

    expect read_file("out")
      == "id,court,event_date,rule,deadline\n"
        + "{starts[0]}2027-03-20\n{starts[1]}2027-03-14\n{starts[2]}2027-03-22\n"
  })
}

test "the move after extra days passes holidays and runs, and stops at an opening" with scenarios {
  expect_moves(
    "{four_holidays}\n{winter_recess}, until 2026\nSpecial sitting: open 2026-12-29\n",
    [
      "e1,A,2027-07-12,\"7 calendar days before trial, {moved_back}, plus 5 calendar days\","
        + "2027-07-02",
      "e2,A,2026-12-04,\"14 calendar days after service, {by_mail}\",2026-12-21",
      "e3,A,2026-12-08,\"14 calendar days after service, {by_mail}\",2026-12-28",
    ],
    [
      "2,e1,A,2027-07-02,2027-06-25,-7",
      "3,e2,A,2026-12-21,2026-12-29,8",
      "4,e3,A,2026-12-28,2027-01-08,11",
    ],
  )
}

test "a row with extra days is a mistake for its wording, its range or its period" with scenarios {
  (row, message) = each(
    (
      "2027-03-03,\"14 calendar days after service, plus 3 days\"",
      "in:3: can't parse the rule: expected \"calendar\", but found \"days\"",
    ),
    (
      "2027-03-03,\"14 calendar days after service, plus 3 calendar days, {moved_forward}\"",
      "in:3: can't parse the rule: expected the end of the rule, but found \",\"",
    ),
    ("9999-12-15,\"14 calendar days after service, plus 3 calendar days\"", out_of_range(3)),
    (
      "2027-03-05,\"1 calendar day after service, {moved_back}, plus 5 calendar days\"",
      moved_too_far(3, "2027-03-05"),
    ),
  )

  good = `e1,A,2027-03-03,"14 calendar days, plus 5 calendar days",`
  expect_mistakes(four_holidays, docket_of([good, "e2,A,{row},"]), [message])
}
