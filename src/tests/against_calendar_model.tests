// Compares the program's deadlines and closed days with those of models/calendar.tests.
import time
import rules/catalog { calendars_of }
import server/scenarios { read_file, run_command, write_file }
import ../main { moved_too_far, moves_header, out_of_range, rejected_with, with_tool }
import ./models/calendar as model

data SampleCourt { lines: List<model.Line>, rule: model.Rule }

type FirstYear = Int where 1583 <= it <= 9998

type FirstOfFour = Int where 1583 <= it <= 9996

fn date_in(year: Int, month: Int, day: Int) -> time.Date { time.Date { year, month, day } }

fn rules_text(name: Str, lines: [model.Line]) -> Text {
  "[{name}]\n" + lines.map(line => "x: {line.wording()}\n").join("")
}

// Each court has an entry for every fifth day of two years, so that its holidays are met. A long
// count meets them with fewer. The old deadlines are those of a calendar with no holidays.
fn compare_with_model(sample_courts: [SampleCourt], year: FirstYear, cache: Str) {
  header = "court,event_date,rule,deadline\n"
  var rules = "", before = copy header, after = copy header, moves = copy moves_header, line = 1
  var every_row = copy header, rows_so_far = 0, mistakes = List<Text>()
  for name, court in sample_courts { rules += rules_text("{name}", court.lines) }

  for days in 0..731 by 5 {
    event = model.plus(time.Date { year, month: 1, day: 1 }, days) else break
    for name, court in sample_courts {
      if days / 5 % (1 + court.rule.count / 46) != 0 { continue }
      start = "{name},{event},\"{court.rule.wording()}\","
      every_row += "{start}\n"
      rows_so_far += 1
      if model.period_end(court.lines, event, court.rule) is some(end)
          and model.is_moved_too_far(event, court.rule, end) {
        mistakes.push(moved_too_far(rows_so_far + 1, "{end}"))
        continue
      }

      to = model.deadline(court.lines, event, court.rule) else {
        mistakes.push(out_of_range(rows_so_far + 1))
        continue
      }

      from = model.deadline([], event, court.rule) else to
      line += 1
      before += "{start}{from}\n"
      after += "{start}{to}\n"
      if from != to {
        moves += "{line},,{name},{from},{to},{time.days_between(from, to)}\n"
      }
    }
  }

  with_tool(() => {
    write_file("in", before)
    write_file("rules", rules)
    ran = run_command("in rules -o out --cache {cache}")
    expect (ran.exit_code, ran.stdout) == (0, moves)
    expect read_file("out") == after

    expect run_command("out rules -o again").stdout == moves_header
    expect read_file("again") == after

    if mistakes.is_empty() { return }
    write_file("in", every_row)
    expect run_command("in rules -o none") == rejected_with(mistakes)
    expect read_file("none") is none
  })
}

// Compares every day of the four years from `first`, and of the year on either side.
fn expect_days_as_modeled(lines: [model.Line], first: model.Year) {
  var calendars = calendars_of(rules_text("a", lines))
  for days in -366..5 * 366 {
    date = model.plus(time.Date { year: first, month: 1, day: 1 }, days) else continue
    expect (date, calendars.is_open(0, date.day_number()))
      == (date, not model.is_closed(lines, date))
  }
}

test "matches a simple model" (
  first: (List<model.Holiday>, model.Rule),
  second: (List<model.Holiday>, model.Rule),
  year: FirstYear,
  is_cache_tiny: Bool,
) with scenarios {
  // Few generated rules have no extra days, so each is tried without them too.
  sample_courts = [first, second].flat_map(((days, rule)) => [0, rule.extra].map(extra => {
    SampleCourt { lines: model.every_year(days), rule: model.Rule { ..rule, extra } }
  }))

  compare_with_model(sample_courts, year, if is_cache_tiny { "600" } else { "1M" })
}

test "matches the model at both ends of the calendar, and where a century ends" with scenarios {
  lines = model.every_year([
    :fixed(1, 1, none),
    :fixed(2, 29, none),
    :nth(5, 5, 12, 0),
    :last(1, 2, 0),
    :nth(1, 1, 1, -10),
    :last(5, 12, 12),
    :easter(-100),
    :easter(270),
  ])
  is_before = each(false, true)
  rules = [
    model.Rule { count: 5, kind: :court, is_before },
    model.Rule { count: 600, kind: :court, is_before },
    model.Rule { count: 0, kind: :moved_forward, is_before },
    model.Rule { count: 2, kind: :moved_forward, is_before },
    model.Rule { count: 3, kind: :moved_back, is_before },
  ]

  sample_courts = rules.map(rule => SampleCourt { lines, rule })
  compare_with_model(sample_courts, each(1583, 1999, 2099, 9998), "1200")
}

test "every form together matches the model, in either order, at both ends of the calendar"
    with scenarios {
  year = each(1583, 2099, 9998)
  lines: List<model.Line> = [
    :opening(date_in(year + 1, 1, 4).monday()),
    :yearly_run(start: 355, days: 18, years: model.Years { until: year }),
    :yearly_run(start: 59, days: 3, years: model.Years {}),
    :yearly(:fixed(1, 1, none), model.Years { from: year + 1 }),
    :yearly(:last(5, 12, 12), model.Years { except: [year] }),
    :one_date(date_in(year, 9, 19)),
    :dated_run(date_in(year, 6, 2), date_in(year, 7, 20)),
    :opening(date_in(year, 6, 20).monday()),
  ]

  sample_courts = [
    SampleCourt { lines, rule: model.Rule { count: 5, kind: :court, is_before: false } },
    SampleCourt { lines, rule: model.Rule { count: 9, kind: :moved_back, is_before: false } },
    SampleCourt {
      lines: lines.reversed(),
      rule: model.Rule { count: 5, kind: :court, is_before: true },
    },
    SampleCourt {
      lines: lines.reversed(),
      rule: model.Rule { count: 2, kind: :moved_forward, is_before: false },
    },
  ]

  compare_with_model(sample_courts, year, "600")
}

test "extra days on every kind of rule match the model, at both ends of the calendar"
    with scenarios {
  lines = model.every_year([:fixed(1, 1, none), :last(1, 5, 0), :easter(-2)])
    + [model.Line.yearly_run(start: 355, days: 18, years: model.Years {})]
  (is_before, extra) = (each(false, true), each(1, 3, 5))
  var sample_courts = List<SampleCourt>()
  for kind in model.Kind.all {
    for count in if kind.unit == "court" { [1, 10] } else { [0, 2] } {
      rule = model.Rule { count, kind, is_before, extra }
      sample_courts.push(SampleCourt { lines, rule })
    }
  }

  compare_with_model(sample_courts, if is_before { 1583 } else { 9998 }, "600")
}

test "lines of every form close just the model's days" (
  lines: List<model.Line>,
  year: FirstOfFour,
) {
  // Each line is tried alone too, since another could hide its days.
  moved = lines.map(line => line.moved_to(year))
  expect_days_as_modeled(moved, year)
  for line in moved.first_items(3) { expect_days_as_modeled([line], year) }
}

// In twelve years, a date falls on both days of the weekend.
test "every shift that a line can give matches the model, across New Year" {
  shift = model.Shift {
    saturday: model.Workday.of(each(0..=5)),
    sunday: model.Workday.of(each(0..=5)),
  }

  for (month, day) in [(12, 29), (12, 31), (1, 1), (1, 3)] {
    lines = model.every_year([:fixed(month, day, shift)])
    var calendars = calendars_of(rules_text("a", lines))
    for first_year in [1582, 9988] {
      for year in first_year..first_year + 12 {
        for days in -7..=7 {
          date = model.plus(time.Date { year, month: 12, day: 31 }, days) else continue
          expect calendars.is_open(0, date.day_number()) != model.is_closed(lines, date)
        }
      }
    }
  }
}
