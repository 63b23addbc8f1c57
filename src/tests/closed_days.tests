// Worked cases of the days that each form of line closes or opens.
import server/scenarios { run_command, write_file }
import ../main { docket_of, expect_mistakes, expect_moves, moves_header, with_tool }
import ./wordings { moved_forward, winter_recess }

test "a holiday may be for some years only" with scenarios {
  expect_moves(
    """
      [A]
      Juneteenth: June 19, from 2021
      New Year's Day: January 1, from 2022
      Columbus Day: second Monday of October, until 2020
      Boxing Day: December 26, Saturday to Monday, Sunday to Tuesday, from 2020, until 2021
      """,
    [
      "a,A,2020-06-18,1 court day after service,2020-06-22",
      "b,A,2021-06-17,1 court day after service,2021-06-18",
      "c,A,2020-12-31,1 court day after service,2021-01-04",
      "d,A,2021-12-30,1 court day after service,2021-12-31",
      "e,A,2020-10-09,1 court day after service,2020-10-12",
      "f,A,2021-10-08,1 court day after service,2021-10-12",
      "g,A,2021-12-27,1 court day after service,2021-12-28",
      "h,A,2022-12-23,1 court day after service,2022-12-27",
    ],
    [
      "2,a,A,2020-06-22,2020-06-19,-3",
      "3,b,A,2021-06-18,2021-06-21,3",
      "4,c,A,2021-01-04,2021-01-01,-3",
      "5,d,A,2021-12-31,2022-01-03,3",
      "6,e,A,2020-10-12,2020-10-13,1",
      "7,f,A,2021-10-12,2021-10-11,-1",
      "8,g,A,2021-12-28,2021-12-29,1",
      "9,h,A,2022-12-27,2022-12-26,-1",
    ],
  )
}

test "a date or a run of dates is closed just once, and never shifts" with scenarios {
  expect_moves(
    """
      [A]
      Early May: first Monday of May, except 2020
      VE Day: 2020-05-08
      Spring holiday: last Monday of May, except 2012 and 2022
      Jubilee: 2022-06-02 through 2022-06-03
      State funeral: 2022-09-19
      A Saturday: 2023-05-06
      """,
    [
      "a,A,2020-05-01,1 court day after service,2020-05-05",
      "b,A,2020-05-07,1 court day after service,2020-05-08",
      "c,A,2022-05-27,4 court days after service,2022-06-03",
      "d,A,2022-08-20,\"30 calendar days, {moved_forward}\",2022-09-19",
      "e,A,2023-05-04,2 court days after service,2023-05-08",
      "f,A,2023-09-18,1 court day after service,2023-09-19",
      "g,A,2021-05-28,1 court day after service,2021-06-01",
      "h,A,2012-05-25,1 court day after service,2012-05-29",
    ],
    [
      "2,a,A,2020-05-05,2020-05-04,-1",
      "3,b,A,2020-05-08,2020-05-11,3",
      "4,c,A,2022-06-03,2022-06-06,3",
      "5,d,A,2022-09-19,2022-09-20,1",
      "9,h,A,2012-05-29,2012-05-28,-1",
    ],
  )
}

test "court days skip a yearly run, moves pass it, and plain calendar days ignore it"
    with scenarios {
  expect_moves(
    """
      [A]
      Winter recess: December 21 through January 7, until 2026
      [B]
      The longest: January 1 through June 28
      [C]
      Leap: FEBRUARY 29 THROUGH MARCH 2
      """,
    [
      "a,A,2026-12-18,1 court day after service,2026-12-21",
      "b,A,2027-12-20,1 court day after service,2028-01-10",
      "c,A,2027-01-11,2 court days before trial,2027-01-07",
      "d,A,2026-12-01,30 calendar days,2026-12-31",
      "e,A,2026-12-01,\"30 calendar days, {moved_forward}\",2026-12-31",
      "f,B,2026-12-31,1 court day after service,2027-01-01",
      "g,C,2027-02-25,2 court days after service,2027-03-01",
      "h,C,2028-02-25,2 court days after service,2028-02-29",
    ],
    [
      "2,a,A,2026-12-21,2027-01-08,18",
      "3,b,A,2028-01-10,2027-12-21,-20",
      "4,c,A,2027-01-07,2026-12-18,-20",
      "6,e,A,2026-12-31,2027-01-08,8",
      "7,f,B,2027-01-01,2027-06-29,179",
      "8,g,C,2027-03-01,2027-03-03,2",
      "9,h,C,2028-02-29,2028-03-03,3",
    ],
    options: "--cache 600",
  )
}

test "a yearly run that's too long in a leap year is a mistake" with scenarios {
  expect_mistakes(
    "[A]\nToo long in a leap year: January 1 through June 29\n",
    docket_of(["a,A,2027-12-20,1 court day after service,2027-12-21"]),
    ["rules:2: a yearly run can't last more than 180 days (are its ends swapped?)"],
  )
}

test "a holiday may be counted from a weekday" with scenarios {
  expect_moves(
    """
      [A]
      Thanksgiving: fourth Thursday of November
      Day after Thanksgiving: 1 day after the fourth Thursday of November
      Election Day: one day after first Monday of November, except 2027
      Stocktaking: 7 days after the last Monday of December, until 2026
      Training: 2 days before fifth Friday of April
      """,
    [
      "a,A,2024-11-27,1 court day after service,2024-11-29",
      "b,A,2024-11-21,1 court day after service,2024-11-25",
      "c,A,2022-11-07,1 court day after service,2022-11-08",
      "d,A,2027-11-01,1 court day after service,2027-11-02",
      "e,A,2027-01-01,1 court day after service,2027-01-04",
      "f,A,2027-12-31,1 court day after service,2028-01-03",
      "g,A,2027-04-27,1 court day after service,2027-04-28",
      "h,A,2026-04-21,7 court days after service,2026-04-30",
    ],
    [
      "2,a,A,2024-11-29,2024-12-02,3",
      "3,b,A,2024-11-25,2024-11-22,-3",
      "4,c,A,2022-11-08,2022-11-09,1",
      "6,e,A,2027-01-04,2027-01-05,1",
      "8,g,A,2027-04-28,2027-04-29,1",
    ],
  )
}

test "an opening makes a court day, in its own court alone" with scenarios {
  expect_moves(
    """
      [A]
      Special sitting: open 2027-12-28
      Winter recess: December 21 through January 7
      Independence Day: July 4
      Order 9: open 2027-07-05
      Order 10: open 2027-03-02
      [B]
      Winter recess: December 21 through January 7
      """,
    [
      "a,A,2027-12-20,1 court day after service,2028-01-10",
      "b,A,2027-12-20,2 court days after service,2028-01-11",
      "c,B,2027-12-20,1 court day after service,2028-01-10",
      "d,A,2027-07-02,1 court day after service,2027-07-06",
      "e,A,2028-12-20,1 court day after service,2029-01-08",
      "f,A,2027-03-01,1 court day after service,2027-03-02",
    ],
    [
      "2,a,A,2028-01-10,2027-12-28,-13",
      "3,b,A,2028-01-11,2028-01-10,-1",
      "5,d,A,2027-07-06,2027-07-05,-1",
    ],
  )
}

test "opening a Saturday is a mistake" with scenarios {
  expect_mistakes(
    "[A]\n{winter_recess}\nSpecial sitting: open 2028-01-08\n",
    docket_of(["a,A,2027-12-20,1 court day after service,2027-12-21"]),
    ["rules:3: 2028-01-08 is a Saturday, and can't be opened"],
  )
}

test "Easter's holidays follow it from year to year, in each file's own court" with scenarios {
  with_tool(() => {
    write_file("a", "[A]\nGood Friday: 2 days before Easter\nEaster Monday: 1 day after Easter\n")
    write_file("b", "[High Court]\nWhit Monday: fifty days after Easter\n")
    docket = docket_of([
      "a,A,2027-03-25,1 court day,2027-03-26",
      "b,a,2038-04-22,1 court day,2038-04-23",
      "c,A,2285-03-24,1 court day before trial,2285-03-23",
      "d,high court,2027-05-14,1 court day,2027-05-17",
      "e,High Court,2027-03-25,1 court day,2027-03-26",
    ])
    write_file("in", docket)

    ran = run_command("in a b --out out")
    expect ran.exit_code == 0
    expect ran.stdout
      == moves_header
        + "2,a,A,2027-03-26,2027-03-30,4\n3,b,A,2038-04-23,2038-04-27,4\n"
        + "4,c,A,2285-03-23,2285-03-19,-4\n5,d,High Court,2027-05-17,2027-05-18,1\n"
  })
}

test "a holiday shifts only as its line says, and two that meet close one day" with scenarios {
  expect_moves(
    """
      [A]
      Christmas: December 25, Sunday to Monday
      [B]
      Christmas: December 25
      Boxing Day: December 26
      [C]
      Independence Day: July 4, not shifted
      """,
    [
      "a,A,2027-12-23,1 court day,2027-12-27",
      "b,A,2022-12-23,1 court day,2022-12-26",
      "c,B,2022-12-23,1 court day,2022-12-28",
      "d,C,2027-07-02,1 court day,2027-07-06",
    ],
    [
      "2,a,A,2027-12-27,2027-12-24,-3",
      "3,b,A,2022-12-26,2022-12-27,1",
      "4,c,B,2022-12-28,2022-12-27,-1",
      "5,d,C,2027-07-06,2027-07-05,-1",
    ],
  )
}
