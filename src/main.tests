// Runs the real main on a simulated machine. The tests in src/tests use these helpers, and have a
// file for each subject.
import server/scenarios { CommandResult, read_file, run_command, write_file }

pub const moves_header = "line,id,court,old_deadline,new_deadline,days_moved\n"

pub fn sample_docket(first: Str, second: Str) -> Text {
  "id,court,event_date,rule,deadline\n"
    + "a,North,2027-11-15,fourteen court days after service,{first}\n"
    + "b,South,2027-12-01,\"thirty calendar days, moved forward past weekends and holidays\","
    + "{second}\n"
}

pub fn with_tool(scene: fn()) {
  docket = sample_docket("2027-12-03", "")
  scenarios.run(
    main,
    autostart: false,
    files: [
      ("in", docket),
      ("north", "[North]\nThanksgiving: fourth Thursday of November\n"),
      ("south", "[South]\nNew Year's Day: January 1\n"),
    ],
    scene,
  )
}

// These rows below the usual header.
pub fn docket_of(rows: [Str]) -> Text { "id,court,event_date,rule,deadline\n{rows.join("\n")}\n" }

pub fn run_on(rules: Str, docket: Str, options: Str = "") -> CommandResult {
  write_file("rules", rules)
  write_file("in", docket)
  run_command("in rules -o out {options}")
}

pub fn rejected_with(messages: [Text]) -> CommandResult {
  count = messages.size.with_noun("mistake", "mistakes")
  stderr = "{messages.join("\n")}\ndocket: {count}, so nothing was written\n"
  CommandResult { exit_code: 1, stderr }
}

pub fn refused(exit_code: u8, message: Str) -> CommandResult {
  CommandResult { exit_code, stderr: "docket: {message}\n" }
}

pub fn moved_too_far(line: Int, landed: Str) -> Text {
  "in:{line}: moving the deadline to {landed} would reach or pass its event"
}

pub fn out_of_range(line: Int) -> Text {
  "in:{line}: the deadline is outside the years 1583 to 9999"
}

pub fn expect_mistakes(rules: Str, docket: Str, messages: [Text]) {
  with_tool(() => {
    expect run_on(rules, docket) == rejected_with(messages)
    expect read_file("out") is none
  })
}

pub fn expect_moves(rules: Str, rows: [Str], moves: [Str], options: Str = "") {
  with_tool(() => {
    ran = run_on(rules, docket_of(rows), options)
    expect (ran.exit_code, ran.stdout) == (0, "{moves_header}{moves.join("\n")}\n")
  })
}

test "it writes the deadlines and lists the moves, and a second run moves nothing" with scenarios {
  with_tool(() => {
    expect run_command("in north south --out out") == CommandResult {
      stdout: moves_header + "2,a,North,2027-12-03,2027-12-06,3\n",
      stderr: "2 entries: 1 moved, 1 new, 0 unchanged (3 court-years expanded)\n",
    }

    expect read_file("out") == sample_docket("2027-12-06", "2028-01-03")

    expect run_command("out south north -o again --cache 1K") == CommandResult {
      stdout: moves_header,
      stderr: "2 entries: 0 moved, 0 new, 2 unchanged (3 court-years expanded)\n",
    }

    expect read_file("again") == read_file("out")
  })
}

test "mistakes in every file are listed, and nothing is written" with scenarios {
  with_tool(() => {
    write_file("out", "earlier")
    write_file("south", "[South]\n\nx: January 32\n")
    in_rules = "south:3: January has no day 32\n"
    expect run_command("in north south -o out") == CommandResult {
      exit_code: 1,
      stderr: in_rules + "docket: 1 mistake, so nothing was written\n",
    }

    write_file("in", sample_docket("", "") + "c,South,2027-01-01,soon,\n")
    expect run_command("in north south -o out") == CommandResult {
      exit_code: 1,
      stderr: in_rules
        + "in:4: can't parse the rule: expected a number of days, but found \"soon\"\n"
        + "docket: 2 mistakes, so nothing was written\n",
    }

    expect read_file("out") == "earlier"
  })
}
