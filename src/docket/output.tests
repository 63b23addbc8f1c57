import calendar/courts { Calendars }
import rules/catalog { catalog_of }

// The new docket, the moves and the summary, for a court with no holidays.
fn outputs(text: Str) -> (Text, Text, Text) {
  known = catalog_of("[Smith, J.]")
  docket = input.read(text, known)
  var calendars = Calendars(known.courts, 1 << 20)
  outcome = entries.recompute(edit calendars, docket.entries)
  (
    docket_text(docket, outcome),
    moves_text(docket, outcome, known.courts),
    summary(docket, outcome),
  )
}

// A docket as a spreadsheet might save it, with an id that would clear a terminal.
fn awkward_docket(first: Str, second: Str, third: Str) -> Text {
  start = `"smith, j.",2027-01-08,1 court day`
  "\u{feff}id,court,event_date,rule,deadline,note\r\na\u{1b}[2J,{start},{first},\"two\r\nlines\"\r\n"
    + "\r\n,,,,,\r\nb,{start},{second}, é \r\nc,{start},\"{third}\","
}

test "only the deadlines change" {
  (docket, moves, counts) = outputs(awkward_docket("2027-01-12", "", "2027-01-09"))
  expect docket == awkward_docket("2027-01-11", "2027-01-11", "2027-01-11")
  expect moves.lines() == [
    "line,id,court,old_deadline,new_deadline,days_moved",
    "2,a\u{fffd}[2J,\"Smith, J.\",2027-01-12,2027-01-11,-1",
    `7,c,"Smith, J.",2027-01-09,2027-01-11,2`,
  ]

  expect counts == "3 entries: 2 moved, 1 new, 0 unchanged"
}

test "a docket that's up to date comes back byte for byte" {
  text = awkward_docket("2027-01-11", " 2027-01-11 ", "2027-01-11")
  (docket, moves, counts) = outputs(text)
  expect docket == text
  expect moves.lines().size == 1
  expect counts == "3 entries: 0 moved, 0 new, 3 unchanged"
}

fn four_rows(first: Str, second: Str) -> Text { "id,deadline\n{first}\n,\n{second}\n" }

test "reading back notices a docket that was written wrongly" {
  before = four_rows("a,", "b,1970-01-09")
  right = four_rows("a,1970-01-02", "b,1970-01-03")
  expect reads_back(right, before, 1, [1, 2])

  wrong = each(
    four_rows("a,1970-01-03", "b,1970-01-02"),
    four_rows("a,1970-01-02", "b,1970-01-09"),
    four_rows("a,1970-01-02", "c,1970-01-03"),
    four_rows("a,1970-01-02", "b,1970-01-03,"),
    four_rows("a,1970-01-02", ""),
    right.replace("\n,\n", "\n,1970-01-03\n"),
    right.replace("id", "ID"),
    right + "c,1970-01-04\n",
  )
  expect not reads_back(wrong, before, 1, [1, 2])
}
