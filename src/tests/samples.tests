// The sample calendars and the docket in examples/.
import time { Date }
import rules/catalog { calendars_of }
import server/scenarios { CommandResult, run_command, write_file }
import ../main { moves_header, with_tool }

const england: [u8] = embed "../../examples/england.rules"
const federal: [u8] = embed "../../examples/federal.rules"
const docket: [u8] = embed "../../examples/docket.csv"

// The Mondays to Fridays of a year on which a sample's court is closed, as MM-DD.
fn holidays_of(sample: [u8], year: Int) -> Text {
  var calendars = calendars_of(sample.utf8() else panic("it's text")), found = List<Text>()
  for date in Date { year, month: 1, day: 1 }.through(Date { year, month: 12, day: 31 }) {
    if date.weekday() <= 5 and not calendars.is_open(0, date.day_number()) {
      found.push("{date}"[5..])
    }
  }

  found.join(" ")
}

test "the sample calendars have England's holidays of 2022, and no Juneteenth before 2021" {
  expect holidays_of(england, 2022) == "01-03 04-15 04-18 05-02 06-02 06-03 08-29 09-19 12-26 12-27"
  expect holidays_of(federal, 2020) == "01-01 01-20 02-17 05-25 07-03 09-07 10-12 11-11 11-26 12-25"
  expect holidays_of(federal, 2021).contains("06-18")
}

test "the English sample has the two days that replaced 2012's spring holiday" {
  expect holidays_of(england, 2012) == "01-02 04-06 04-09 05-07 06-04 06-05 08-27 12-25 12-26"
}

test "the example in README.md runs as shown" with scenarios {
  with_tool(() => {
    for (name, contents) in [("in", docket), ("england", england), ("federal", federal)] {
      write_file(name, contents)
    }

    expect run_command("in england federal --out out") == CommandResult {
      stdout: moves_header
        + "2,27-cv-101,N.D. Cal.,2027-06-25,2027-06-28,3\n"
        + "4,KB-27-7,High Court,2027-03-26,2027-03-24,-2\n",
      stderr: "4 entries: 2 moved, 1 new, 1 unchanged (3 court-years expanded)\n",
    }
  })
}
