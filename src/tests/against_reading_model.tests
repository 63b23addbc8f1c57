// Compares how damaged files are read with models/reading.tests.
import calendar/courts { Calendars }
import calendar/deadlines
import docket/entries { Entry }
import docket/input { try_docket }
import rules/catalog { Catalog, catalog_of, try_files }
import server/scenarios { read_file, run_command, write_file }
import ../main { refused, with_tool }
import ./models/reading { Rows, Rules, rows_in, rules_in }
import ./quotes { Column, with_ditto_marks }
import ./wordings { sample_rules }

const varied_docket = "id,court,event_date,rule,deadline,note\n"
  + "a,North,2027-11-15,14 court days after service,2027-12-03,\"two\nlines\"\r\n,,,,,\n"
  + "b,South,1583-01-01,\"two calendar days, moved back past weekends and holidays\",,\n"

// Each copy of the text that's cut off, or has one character added, changed or left out.
fn for_each_damage(text: Str, check: fn(Str)) {
  for at in 0..=text.size {
    check(text[..at])
    for wrong in [
      "",
      " ",
      "\n",
      "\r",
      "\u{2028}",
      "\u{feff}",
      "#",
      "[",
      "]",
      ":",
      ",",
      "\"",
      "0",
      "2",
      "x",
    ] {
      check("{text[..at]}{wrong}{text[at..]}")
      if at < text.size { check("{text[..at]}{wrong}{text[at + 1..]}") }
    }
  }
}

fn expect_rules_as_modeled(text: Str) {
  attempt = try_files([text])
  bad_lines = attempt.mistakes.map(mistake => mistake.line)
  expect (text, Rules { courts: attempt.courts, bad_lines }) == (text, rules_in(text))
}

fn expect_rows_as_modeled(text: Str, known: Catalog) {
  attempt = try_docket(text, known)
  bad_lines = attempt.mistakes.map(mistake => mistake.line)
  expect (text, Rows { entries: attempt.entries, bad_lines }) == (text, rows_in(text, known.courts))
}

fn text_of(file: Str) -> Text { read_file(file) else panic("it was written") }

// The counting is proved, so a test of the reading can use it.
fn with_deadlines(docket: [Entry], all_courts: [courts.Court]) -> List<Entry> {
  var calendars = Calendars(copy all_courts, 1 << 20), found = copy docket
  for edit entry in found {
    entry.deadline = deadlines.deadline(edit calendars, entry.court, entry.event, entry.rule)
  }

  found
}

test "each line of a damaged rules file is read as the model reads it, or is rejected" {
  expect rules_in(sample_rules).bad_lines == []
  expect rules_in(sample_rules).courts.map(court => court.lines.size) == [2, 2]
  for_each_damage(sample_rules, text => expect_rules_as_modeled(text))
}

test "each row of a damaged docket is read as the model reads it, or is rejected" {
  known = catalog_of(sample_rules)
  expect rows_in(varied_docket, known.courts).entries.size == 2
  for_each_damage(varied_docket, text => expect_rows_as_modeled(text, known))
}

test "ditto marks in several columns are rejected on just the model's lines" {
  columns: List<Column> = each(
    [:court, :event_date, :deadline, :notes, :rule, :notes, :notes, :notes],
    [:court, :notes, :rule, :notes, :notes, :event_date, :deadline, :notes],
    [:notes, :notes, :court, :event_date, :notes, :deadline, :rule, :notes],
  )

  known = catalog_of("[A]")
  for text in with_ditto_marks(columns, 2, each("\n", "\r\n")) {
    expect_rows_as_modeled(text, known)
  }
}

// Changes one byte of a valid input, or cuts the input off there.
test "damaged input is recomputed or rejected" (in_rules: Bool, position: u16, byte: u8?)
    with scenarios {
  with_tool(() => {
    name = if in_rules { "south" } else { "in" }
    var damaged = copy text_of(name).bytes
    at = Int(position) % damaged.size
    if byte is some(new) { damaged[at] = new } else { damaged.truncate(at) }
    write_file(name, damaged)

    ran = run_command("in north south -o out")
    was_written = read_file("out") is not none
    expect ran.exit_code == if damaged.utf8() is none { 2 } else if was_written { 0 } else { 1 }
    if damaged.utf8() is none {
      line = 1 + damaged[..at].count(before => before == '\n')
      expect ran == refused(2, "{name}:{line}: this line isn't UTF-8 text")
      return
    }

    // It rejects just the lines that the model does, and otherwise keeps every entry.
    north = rules_in(text_of("north"))
    south = rules_in(text_of("south"), north.courts)
    rows = rows_in(text_of("in"), south.courts)
    places = south.bad_lines.map(line => "south:{line}") + rows.bad_lines.map(line => "in:{line}")
    messages = ran.stderr.lines()
    expect messages[..messages.size - 1].map(message => copy message.cut_text(": ").0) == places
    expect was_written == places.is_empty()
    if was_written {
      expect rows_in(text_of("out"), south.courts).entries
        == with_deadlines(rows.entries, south.courts)
    }
  })
}
