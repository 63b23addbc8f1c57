// Runs the real main on a simulated machine. The tests in src/tests use these helpers, and have a
// file for each subject.
import sim
import time
import calendar/deadlines
import docket/entries { Entry }
import ./layout { Layout }
import ./model
import ./reading
import ./tests/wordings { columbus_day, memorial_day, moved_back, moved_forward, winter_recess }
import server/scenarios {
  CommandResult, check_all_or_nothing, read_file, run_command, start_command, write_file,
}

pub const moves_header = "line,id,court,old_deadline,new_deadline,days_moved\n"

pub fn sample_docket(first: Str, second: Str) -> Text {
  "id,court,event_date,rule,deadline\n"
    + "a,North,2027-11-15,fourteen court days after service,{first}\n"
    + "b,South,2027-12-01,\"thirty calendar days, moved forward past weekends and holidays\","
    + "{second}\n"
}

pub fn with_tool(scene: fn()) {
  docket = sample_docket("2027-12-03", "")
  scenarios.run(
    main,
    autostart: false,
    files: [
      ("in", docket),
      ("north", "[North]\nThanksgiving: fourth Thursday of November\n"),
      ("south", "[South]\nNew Year's Day: January 1\n"),
    ],
    scene,
  )
}

pub fn run_on(rules: Str, rows: [Str], options: Str = "") -> CommandResult {
  write_file("rules", rules)
  write_file("in", "id,court,event_date,rule,deadline\n{rows.join("\n")}\n")
  run_command("in rules -o out {options}")
}

pub fn rejected_with(messages: [Text]) -> CommandResult {
  count = messages.size.with_noun("mistake", "mistakes")
  stderr = "{messages.join("\n")}\ndocket: {count}, so nothing was written\n"
  CommandResult { exit_code: 1, stderr }
}

pub fn refused(exit_code: u8, message: Str) -> CommandResult {
  CommandResult { exit_code, stderr: "docket: {message}\n" }
}

pub fn reaches_event(line: Int, landed: Str) -> Text {
  "in:{line}: moving the deadline to {landed} would reach or pass its event"
}

pub fn out_of_range(line: Int) -> Text {
  "in:{line}: the deadline is outside the years 1583 to 9999"
}

pub fn expect_mistakes(rules: Str, rows: [Str], messages: [Text]) {
  with_tool(() => {
    expect run_on(rules, rows) == rejected_with(messages)
    expect read_file("out") is none
  })
}

pub fn expect_docket_mistakes(docket: Str, messages: [Text]) {
  with_tool(() => {
    write_file("rules", memorial_day)
    write_file("in", docket)
    expect run_command("in rules -o out") == rejected_with(messages)
    expect read_file("out") is none
  })
}

pub fn expect_moves(rules: Str, rows: [Str], moves: [Str], options: Str = "") {
  with_tool(() => {
    ran = run_on(rules, rows, options)
    expect (ran.exit_code, ran.stdout) == (0, "{moves_header}{moves.join("\n")}\n")
  })
}

test "it writes the deadlines and lists the moves, and a second run moves nothing" with scenarios {
  with_tool(() => {
    expect run_command("in north south --out out") == CommandResult {
      stdout: moves_header + "2,a,North,2027-12-03,2027-12-06,3\n",
      stderr: "2 entries: 1 moved, 1 new, 0 unchanged (3 court-years expanded)\n",
    }

    expect read_file("out") == sample_docket("2027-12-06", "2028-01-03")

    expect run_command("out south north -o again --cache 1K") == CommandResult {
      stdout: moves_header,
      stderr: "2 entries: 0 moved, 0 new, 2 unchanged (3 court-years expanded)\n",
    }

    expect read_file("again") == read_file("out")
  })
}

test "mistakes in every file are listed, and nothing is written" with scenarios {
  with_tool(() => {
    write_file("out", "earlier")
    write_file("south", "[South]\n\nx: January 32\n")
    in_rules = "south:3: January has no day 32\n"
    expect run_command("in north south -o out") == CommandResult {
      exit_code: 1,
      stderr: in_rules + "docket: 1 mistake, so nothing was written\n",
    }

    write_file("in", sample_docket("", "") + "c,South,2027-01-01,soon,\n")
    expect run_command("in north south -o out") == CommandResult {
      exit_code: 1,
      stderr: in_rules
        + "in:4: can't parse the rule: expected a number of days, but found \"soon\"\n"
        + "docket: 2 mistakes, so nothing was written\n",
    }

    expect read_file("out") == "earlier"
  })
}

data SampleCourt { holidays: List<model.Line>, rule: model.Rule }

type FirstYear = Int where 1583 <= it <= 9998

fn rules_text(name: Str, holidays: [model.Line]) -> Text {
  "[{name}]\n" + holidays.map(holiday => "x: {holiday.wording()}\n").join("")
}

// Each court has an entry for every fifth day of two years, so that its holidays are met. A long
// count meets them with fewer. The old deadlines are those of a calendar with no holidays.
fn compare_with_model(sample_courts: [SampleCourt], year: FirstYear, cache: Str) {
  header = "court,event_date,rule,deadline\n"
  var rules = "", before = copy header, after = copy header, moves = copy moves_header, line = 1
  var every_row = copy header, rows_so_far = 0, mistakes = List<Text>()
  for name, court in sample_courts { rules += rules_text("{name}", court.holidays) }

  for days in 0..731 by 5 {
    event = model.plus(time.Date { year, month: 1, day: 1 }, days) else break
    for name, court in sample_courts {
      if days / 5 % (1 + court.rule.count / 46) != 0 { continue }
      start = "{name},{event},\"{court.rule.wording()}\","
      every_row += "{start}\n"
      rows_so_far += 1
      if model.period_end(court.holidays, event, court.rule) is some(end)
          and model.reaches_event(event, court.rule, end) {
        mistakes.push(reaches_event(rows_so_far + 1, "{end}"))
        continue
      }

      to = model.deadline(court.holidays, event, court.rule) else {
        mistakes.push(out_of_range(rows_so_far + 1))
        continue
      }

      from = model.deadline([], event, court.rule) else to
      line += 1
      before += "{start}{from}\n"
      after += "{start}{to}\n"
      if from != to {
        moves += "{line},,{name},{from},{to},{time.days_between(from, to)}\n"
      }
    }
  }

  with_tool(() => {
    write_file("in", before)
    write_file("rules", rules)
    ran = run_command("in rules -o out --cache {cache}")
    expect (ran.exit_code, ran.stdout) == (0, moves)
    expect read_file("out") == after

    expect run_command("out rules -o again").stdout == moves_header
    expect read_file("again") == after

    if mistakes.is_empty() { return }
    write_file("in", every_row)
    expect run_command("in rules -o none") == rejected_with(mistakes)
    expect read_file("none") is none
  })
}

test "matches a simple model" (
  first: (List<model.Holiday>, model.Rule),
  second: (List<model.Holiday>, model.Rule),
  year: FirstYear,
  is_cache_tiny: Bool,
) with scenarios {
  // Few generated rules have no extra days, so each is tried without them too.
  sample_courts = [first, second].flat_map(((days, rule)) => [0, rule.extra].map(extra => {
    SampleCourt { holidays: model.every_year(days), rule: model.Rule { ..rule, extra } }
  }))

  compare_with_model(sample_courts, year, if is_cache_tiny { "600" } else { "1M" })
}

// Compares every day of the four years from `first`, and of the year on either side.
fn expect_days_as_modeled(lines: [model.Line], first: model.Year) {
  var known = Catalog()
  expect known.add_file(rules_text("a", lines)) == []

  var calendars = Calendars(known.courts, 1 << 20)
  for days in -366..5 * 366 {
    date = model.plus(time.Date { year: first, month: 1, day: 1 }, days) else continue
    expect (date, calendars.is_open(0, date.day_number()))
      == (date, not model.is_closed(lines, date))
  }
}

type FirstOfFour = Int where 1583 <= it <= 9996

test "lines of every form close just the model's days" (
  lines: List<model.Line>,
  year: FirstOfFour,
) {
  // Each line is tried alone too, since another could hide its days.
  moved = lines.map(line => line.moved_to(year))
  expect_days_as_modeled(moved, year)
  for line in moved.first_items(3) { expect_days_as_modeled([line], year) }
}

test "matches the model at both ends of the calendar, and where a century ends" with scenarios {
  holidays = model.every_year([
    :fixed(1, 1, none),
    :fixed(2, 29, none),
    :nth(5, 5, 12, 0),
    :last(1, 2, 0),
    :nth(1, 1, 1, -10),
    :last(5, 12, 12),
    :easter(-100),
    :easter(270),
  ])
  is_before = each(false, true)
  rules = [
    model.Rule { count: 5, kind: :court, is_before },
    model.Rule { count: 600, kind: :court, is_before },
    model.Rule { count: 0, kind: :moved_forward, is_before },
    model.Rule { count: 2, kind: :moved_forward, is_before },
    model.Rule { count: 3, kind: :moved_back, is_before },
  ]

  sample_courts = rules.map(rule => SampleCourt { holidays, rule })
  compare_with_model(sample_courts, each(1583, 1999, 2099, 9998), "1200")
}

fn date_in(year: Int, month: Int, day: Int) -> time.Date { time.Date { year, month, day } }

test "every form together matches the model, in either order, at both ends of the calendar"
    with scenarios {
  year = each(1583, 2099, 9998)
  holidays: List<model.Line> = [
    :opening(date_in(year + 1, 1, 4).monday()),
    :yearly_run(start: 355, days: 18, years: model.Years { until: year }),
    :yearly_run(start: 59, days: 3, years: model.Years {}),
    :yearly(:fixed(1, 1, none), model.Years { from: year + 1 }),
    :yearly(:last(5, 12, 12), model.Years { except: [year] }),
    :one_date(date_in(year, 9, 19)),
    :dated_run(date_in(year, 6, 2), date_in(year, 7, 20)),
    :opening(date_in(year, 6, 20).monday()),
  ]

  sample_courts = [
    SampleCourt { holidays, rule: model.Rule { count: 5, kind: :court, is_before: false } },
    SampleCourt { holidays, rule: model.Rule { count: 9, kind: :moved_back, is_before: false } },
    SampleCourt {
      holidays: holidays.reversed(),
      rule: model.Rule { count: 5, kind: :court, is_before: true },
    },
    SampleCourt {
      holidays: holidays.reversed(),
      rule: model.Rule { count: 2, kind: :moved_forward, is_before: false },
    },
  ]

  compare_with_model(sample_courts, year, "600")
}

test "extra days on every kind of rule match the model, at both ends of the calendar"
    with scenarios {
  holidays = model.every_year([:fixed(1, 1, none), :last(1, 5, 0), :easter(-2)])
    + [model.Line.yearly_run(start: 355, days: 18, years: model.Years {})]
  (is_before, extra) = (each(false, true), each(1, 3, 5))
  var sample_courts = List<SampleCourt>()
  for kind in model.Kind.all {
    for count in if kind.unit == "court" { [1, 10] } else { [0, 2] } {
      rule = model.Rule { count, kind, is_before, extra }
      sample_courts.push(SampleCourt { holidays, rule })
    }
  }

  compare_with_model(sample_courts, if is_before { 1583 } else { 9998 }, "600")
}

// In twelve years, a date falls on both days of the weekend.
test "every shift that a line can give matches the model, across New Year" {
  shift = model.Shift {
    saturday: model.Workday.of(each(0..=5)),
    sunday: model.Workday.of(each(0..=5)),
  }

  for (month, day) in [(12, 29), (12, 31), (1, 1), (1, 3)] {
    holidays = model.every_year([:fixed(month, day, shift)])
    var known = Catalog()
    expect known.add_file(rules_text("a", holidays)) == []

    var calendars = Calendars(known.courts, 1 << 20)
    for first_year in [1582, 9988] {
      for year in first_year..first_year + 12 {
        for days in -7..=7 {
          date = model.plus(time.Date { year, month: 12, day: 31 }, days) else continue
          expect calendars.is_open(0, date.day_number()) != model.is_closed(holidays, date)
        }
      }
    }
  }
}

fn check_layout(docket: Layout) {
  expected = docket.expected()
  with_tool(() => {
    write_file("in", expected.before)
    ran = run_command("in north -o out")
    expect (ran.exit_code, ran.stdout) == (0, moves_header + expected.moves)
    expect read_file("out") == expected.after

    expect run_command("out north -o again").stdout == moves_header
    expect read_file("again") == expected.after

    if expected.entry_lines.is_empty() { return }
    write_file("in", expected.before.replace("calendar days", "calendar moons"))
    messages = run_command("in north -o rejected").stderr.lines()
    reason = `can't parse the rule: expected "days", but found "moons"`
    expect messages[..messages.size - 1].map(message => copy message)
      == expected.entry_lines.map(line => "in:{line}: {reason}")
  })
}

test "in any layout, each deadline goes to its own cell, and each line is counted" (docket: Layout)
    with scenarios {
  check_layout(docket)
}

test "a deadline may be in any column, after any kind of row" with scenarios {
  var first_columns: List<layout.Column> = [:note, :rule, :id, :court, :event_date]
  first_columns.insert(each(0, 1, 5), :deadline)
  (style, ending) = (each(layout.Style.all), each(layout.Ending.all))
  rows: List<layout.Row> = [
    :empty_line,
    :entry(1, none, :plain, :lines, style),
    :entry(2, 1, :crlf, :date, style),
    :blank_cells(style),
    :entry(3, 0, :empty, :quote, style),
    :spaces,
    :entry(4, -3, :quote, :crlf, style),
    :entry(5, none, :comma, :empty, style),
  ]

  check_layout(Layout {
    first_columns,
    has_byte_order_mark: true,
    has_empty_first_line: each(false, true),
    header_style: style,
    header_ending: ending,
    rows: rows.map(row => (row, ending)),
    has_last_ending: false,
  })
}

fn text_of(file: Str) -> Text { read_file(file) else panic("it was written") }

// The counting is proved, so a test of the reading can use it.
fn with_deadlines(docket: [Entry], all_courts: [courts.Court]) -> List<Entry> {
  var calendars = Calendars(copy all_courts, 1 << 20), found = copy docket
  for edit entry in found {
    entry.deadline = deadlines.deadline(edit calendars, entry.court, entry.event, entry.rule)
  }

  found
}

// Changes one byte of a valid input, or cuts the input off there.
test "damaged input is recomputed or rejected" (in_rules: Bool, position: u16, byte: u8?)
    with scenarios {
  with_tool(() => {
    name = if in_rules { "south" } else { "in" }
    var damaged = copy text_of(name).bytes
    at = Int(position) % damaged.size
    if byte is some(new) { damaged[at] = new } else { damaged.truncate(at) }
    write_file(name, damaged)

    ran = run_command("in north south -o out")
    was_written = read_file("out") is not none
    expect ran.exit_code == if damaged.utf8() is none { 2 } else if was_written { 0 } else { 1 }
    if damaged.utf8() is none {
      line = 1 + damaged[..at].count(before => before == '\n')
      expect ran == refused(2, "{name}:{line}: this line isn't UTF-8 text")
      return
    }

    // It rejects just the lines that the model does, and otherwise keeps every entry.
    north = reading.rules_in(text_of("north"))
    south = reading.rules_in(text_of("south"), north.courts)
    rows = reading.rows_in(text_of("in"), south.courts)
    places = south.bad_lines.map(line => "south:{line}") + rows.bad_lines.map(line => "in:{line}")
    messages = ran.stderr.lines()
    expect messages[..messages.size - 1].map(message => copy message.cut_text(": ").0) == places
    expect was_written == places.is_empty()
    if was_written {
      expect reading.rows_in(text_of("out"), south.courts).entries
        == with_deadlines(rows.entries, south.courts)
    }
  })
}
