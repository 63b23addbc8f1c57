// Worked cases of how far a deadline may be moved, and of entries that have none.
import server/scenarios { CommandResult, read_file, run_command, write_file }
import ../main {
  docket_of, expect_mistakes, expect_moves, moved_too_far, out_of_range, sample_docket, with_tool,
}
import ./wordings { columbus_day, moved_back, moved_forward, winter_recess }

test "a deadline before a trial can't be moved to the trial's day" with scenarios {
  row = "a,A,2027-10-12,\"3 calendar days before trial, {moved_forward}\","
  expect_mistakes("[A]\n{columbus_day}\n", docket_of([row]), [moved_too_far(2, "2027-10-12")])
}

test "a deadline after service can't be moved to before it" with scenarios {
  row = "a,A,2027-10-09,\"2 calendar days after service, {moved_back}\",2027-10-08"
  expect_mistakes("[A]\n{columbus_day}\n", docket_of([row]), [moved_too_far(2, "2027-10-08")])
}

test "a run can't move a deadline past its event" with scenarios {
  row = "a,A,2028-01-05,\"10 calendar days before trial, {moved_forward}\",2027-12-27"
  expect_mistakes("[A]\n{winter_recess}\n", docket_of([row]), [moved_too_far(2, "2028-01-10")])
}

test "a move may stop short of its event, and a count of zero may move either way" with scenarios {
  expect_moves(
    "[A]\n{columbus_day}\n",
    [
      "a,A,2027-10-13,\"4 calendar days before trial, {moved_forward}\",2027-10-11",
      "b,A,2027-10-12,\"3 calendar days before trial, {moved_back}\",2027-10-12",
      "c,A,2027-10-09,\"0 calendar days after service, {moved_back}\",2027-10-09",
      "d,A,2027-10-07,\"4 calendar days after service, {moved_back}\",2027-10-11",
      "e,A,2027-10-08,\"0 calendar days before trial, {moved_forward}\",2027-10-08",
    ],
    [
      "2,a,A,2027-10-11,2027-10-12,1",
      "3,b,A,2027-10-12,2027-10-08,-4",
      "4,c,A,2027-10-09,2027-10-08,-1",
      "5,d,A,2027-10-11,2027-10-08,-3",
    ],
  )
}

test "a deadline after 9999 is rejected" with scenarios {
  with_tool(() => {
    write_file("in", sample_docket("", "") + "c,South,9999-12-31,1 calendar day,\n")
    expect run_command("in north south -o out") == CommandResult {
      exit_code: 1,
      stderr: "in:4: the deadline is outside the years 1583 to 9999\n"
        + "docket: 1 mistake, so nothing was written\n",
    }

    expect read_file("out") is none
  })
}

test "every row with no deadline is listed, once there's no other mistake" with scenarios {
  rules = "[A]\n{columbus_day}\n"
  rows = [
    "a,A,9999-12-01,60 calendar days after service,",
    "b,A,2027-10-01,10 court days after service,",
    "c,A,2027-10-09,\"2 calendar days after service, {moved_back}\",",
    "d,A,1583-01-03,1 court day before trial,",
  ]

  match each(0..3) {
    0 => expect_mistakes(rules, docket_of(rows), [
      out_of_range(2),
      moved_too_far(4, "2027-10-08"),
      out_of_range(5),
    ])
    1 => expect_mistakes(rules + "x: May 32", docket_of(rows), ["rules:3: May has no day 32"])
    else => expect_mistakes(rules, docket_of(rows + ["e,B,2027-10-01,1 court day,"]), [
      `in:6: no rules file has the court "B"`,
    ])
  }
}
