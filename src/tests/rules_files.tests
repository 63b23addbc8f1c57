// Worked cases of what a rules file may say: its names, its comments and its courts.
import server/scenarios { run_command, write_file }
import ../main { docket_of, expect_mistakes, expect_moves, rejected_with, with_tool }
import ./wordings { columbus_day, memorial_day, ten_court_days }

const bad_name = "a holiday's name has to begin with a letter or a digit (comments begin with #)"

test "a holiday that's commented out with another mark than # is rejected" with scenarios {
  rules = "[A]\nChristmas: December 25\n{each("; ", "// ", "-- ", "* ")}{columbus_day}\n"
  expect_mistakes(rules, docket_of([ten_court_days]), ["rules:3: {bad_name}"])
}

test "a holiday with no name is rejected too" with scenarios {
  rules = "[A]\n//{columbus_day}\nChristmas: December 25\n: July 4\n"
  expect_mistakes(rules, docket_of([ten_court_days]), [
    "rules:2: {bad_name}",
    "rules:4: {bad_name}",
  ])
}

test "a holiday's name may begin with a letter or a digit of any script" with scenarios {
  expect_moves(
    "[A]\n# {columbus_day}\n  Épiphanie: January 6\n4th of July: July 4\n文化の日: November 3\n",
    [
      ten_court_days,
      "b,A,2027-01-05,1 court day after service,2027-01-06",
      "c,A,2027-07-02,1 court day after service,2027-07-05",
      "d,A,2027-11-02,1 court day after service,2027-11-03",
    ],
    [
      "2,a,A,2027-10-18,2027-10-15,-3",
      "3,b,A,2027-01-06,2027-01-07,1",
      "4,c,A,2027-07-05,2027-07-06,1",
      "5,d,A,2027-11-03,2027-11-04,1",
    ],
  )
}

test "a line that's named Open, but would close its day, is a mistake" with scenarios {
  expect_mistakes(
    "{memorial_day}Open: 2027-06-01\n",
    docket_of(["1,A,2027-05-28,1 court day,2027-06-01"]),
    [
      `rules:3: this line closes days, but its name says "open"`
        + ` (an opening is written like "Special sitting: open 2027-06-01")`,
    ],
  )
}

test "a line that only describes the calendar closes its days" with scenarios {
  (line, move) = each(
    ("Updated: 2027-01-07", "2,a,A,2027-01-07,2027-01-08,1"),
    ("Term: January 4 through March 26", "2,a,A,2027-01-07,2027-03-29,81"),
  )

  expect_moves("[A]\n{line}\n", ["a,A,2027-01-06,1 court day,2027-01-07"], [move])
}

test "a court can't have rules in two files" with scenarios {
  with_tool(() => {
    write_file("a", memorial_day)
    write_file("b", "# This year's\n[a]\nIndependence Day: July 4\n")
    write_file("in", docket_of(["a,A,2027-05-28,1 court day,2027-05-31"]))
    expect run_command("in a b --out out")
      == rejected_with([`b:2: the court "a" already has rules`])
  })
}

test "a holiday whose court is commented out doesn't go to the court above" with scenarios {
  expect_mistakes(
    "[A]\nChristmas: December 25\n\n# [B]\n# Its own days\n{columbus_day}\n",
    docket_of([ten_court_days]),
    ["rules:6: this holiday's court is commented out"],
  )
}

test "a court may be commented out with its holidays, and other comments end none" with scenarios {
  expect_moves(
    "[A]\n# See order [12]\nChristmas: December 25\n##[B]\n# {columbus_day}\n"
      + "[C]\n# [12] is the order\n{columbus_day}\n",
    [ten_court_days, "b,C,2027-10-01,10 court days after service,2027-10-15"],
    ["2,a,A,2027-10-18,2027-10-15,-3", "3,b,C,2027-10-15,2027-10-18,3"],
  )
}

test "an event's name adds no days, and a line that's run onto a comment is lost" with scenarios {
  expect_moves(
    "[A]\n# Autumn{columbus_day}\n",
    [ten_court_days.replace("service", "service-plus-three-days")],
    ["2,a,A,2027-10-18,2027-10-15,-3"],
  )
}
