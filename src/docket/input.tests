import calendar/deadlines { Rule }
import rules/catalog { catalog_of, listed }

const header = "id,court,event_date,rule,deadline\n"
const court_names = "[A]\n[B]"

// What comes of reading a docket, which has either entries or mistakes.
pub data Attempt { entries: List<Entry> = [], mistakes: List<Mistake> = [] }

pub fn try_docket(text: Str, known: Catalog) -> Attempt {
  docket = read(text, known) catch e { return Attempt { mistakes: e.mistakes } }
  Attempt { entries: docket.entries }
}

fn mistakes_in(text: Str) -> List<Text> {
  listed(try_docket(text, catalog_of(court_names)).mistakes)
}

test "columns are found by name, and others are passed over" {
  text =
    "\u{feff}Deadline,note,Rule,Event Date,Court\r\n,\"two\nlines\",1 court day,1970-01-02,b\r\n"
      + ",,,,\r\n\r\n 1970-01-09 ,,2 calendar days,1970-01-03,A"
  docket = read(text, catalog_of(court_names))
  expect docket.deadline_column == 0
  expect docket.entries == [
    Entry {
      line: 2,
      row: 2,
      id: "",
      court: 1,
      event: 1,
      rule: Rule { period: :court_days(1, :later, none) },
      deadline: none,
    },
    Entry {
      line: 6,
      row: 5,
      id: "",
      court: 0,
      event: 2,
      rule: Rule { period: :calendar_days(2, :later, none) },
      deadline: 8,
    },
  ]
}

test "a docket may have no entries" { expect read(header, catalog_of(court_names)).entries == [] }

test "a bad header" {
  expect mistakes_in("") == ["1: there's no header row"]
  expect mistakes_in("\ncourt,event_date,rule,due\n") == [`2: there's no "deadline" column`]
  expect mistakes_in("court,event_date,rule,Rule,deadline")
    == [`1: there's more than one "rule" column`]
}

test "every bad row is given with its line" {
  rows = """
    1,A,2027-01-04,ten moons,
    2,C,2027-01-04,1 court day,
    3,A,2027-02-29,1 court day,
    4,A,2027-01-04,1 court day,
    5,A,1582-12-31,1 court day,
    6,A,2027-01-04,1 court day,1/5/27
    7,A,2027-01-04,30 calendar days, moved forward past weekends and holidays,
    8,A
    9,A,2027-01-04,"1 court day,
    """
  expect mistakes_in(header + rows) == [
    `2: can't parse the rule: expected "court" or "calendar", but found "moons"`,
    `3: no rules file has the court "C"`,
    `4: the event date "2027-02-29" isn't a date such as 2027-03-01`,
    "6: the event date 1582-12-31 is before 1583",
    `7: the deadline "1/5/27" isn't a date such as 2027-03-01`,
    "8: expected 5 cells, but found 6 (a rule with a comma needs quotes)",
    "9: expected 5 cells, but found 2",
    "10: a quote isn't closed",
  ]
}
