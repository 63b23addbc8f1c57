// Dockets as spreadsheets and people lay them out, each with the exact text that has to come of it.
// This builds its CSV by hand, and counts its own lines.
import server/scenarios { CommandResult, read_file, run_command, write_file }
import ../main { moves_header, run_on, with_tool }
import ./wordings { memorial_day }

type Column = id | court | event_date | rule | deadline | note

table Ending | text: Str {
  lf         | "\n"
  crlf       | "\r\n"
}

// Text for a cell that the program doesn't read, and how it's shown in the list of moves.
table Filler | text: Str        | listed: Str {
  empty      | ""               | ""
  plain      | "é 1"            | "é 1"
  date       | "2027-01-08"     | "2027-01-08"
  comma      | "a,b"            | "\"a,b\""
  quote      | "\"a\""          | "\"\"\"a\"\"\""
  lines      | "a\n\nb"         | "a\u{fffd}\u{fffd}b"
  crlf       | "a\r\n,,,,\r\nb" | "\"a\u{fffd}\u{fffd},,,,\u{fffd}\u{fffd}b\""
}

type Style = bare | quoted | padded | quoted_and_padded

type Count = Int where 1 <= it <= 18
type Staleness = Int where -3 <= it <= 3

type Row =
  // It's due `count` days after January 10, and the docket has it `stale` days later, or not at
  // all.
  | entry(count: Count, stale: Staleness?, id: Filler, note: Filler, style: Style)
  | empty_line
  | spaces
  | blank_cells(Style)

type Rows = List<(Row, Ending)> where it.size <= 12

data Layout {
  first_columns: List<Column>,  // The rest of those that are needed follow these.
  has_byte_order_mark: Bool,
  has_empty_first_line: Bool,
  header_style: Style,
  header_ending: Ending,
  rows: Rows,
  has_last_ending: Bool,
}

data Expected { before: Text, after: Text, moves: Text, entry_lines: List<Int> }

fn cell(text: Str, style: Style) -> Text {
  padded = if style is :padded | :quoted_and_padded { " {text}\t" } else { copy text }
  needs_quotes = style is :quoted | :quoted_and_padded or text.chars.any(c => c is ',' | '"' | '\n')
  if needs_quotes { "\"{padded.replace("\"", "\"\"")}\"" } else { padded }
}

fn date(days: Int) -> Text { "2027-01-{(10 + days).zero_pad(2)}" }

// The entries are in the court North, and each has "calendar days" in its rule.
fn Layout.expected(self) -> Expected {
  var columns = List<Column>()
  for column in @first_columns + [:court, :event_date, :rule, :deadline] {
    _ = columns.push_unique(column)
  }

  var before = "", moves = "", entry_lines = List<Int>(), ending = @header_ending
  if @has_byte_order_mark { before += "\u{feff}" }
  if @has_empty_first_line { before += ending.text }
  before += columns.map(column => cell(column.name, @header_style)).join(",")

  var after = copy before
  for (row, own_ending) in @rows {
    line = before.count("\n") + 2
    (old_row, new_row) = row.texts(columns)
    before += ending.text + old_row
    after += ending.text + new_row
    ending = own_ending

    :entry(count, stale, id, _, _) = row else continue
    entry_lines.push(line)
    if stale is some(days) and days != 0 {
      listed = if columns.has(:id) { id.listed } else { "" }
      moves += "{line},{listed},North,{date(count + days)},{date(count)},{-days}\n"
    }
  }

  last = if @has_last_ending { ending.text } else { "" }
  Expected { before: before + last, after: after + last, moves, entry_lines }
}

// The row before the run and after it. A cell that's rewritten keeps its quotes, but not its
// spaces.
fn Row.texts(self, columns: [Column]) -> (Text, Text) {
  match self {
    :empty_line => ("", "")
    :spaces => ("  ", "  ")
    :blank_cells(style) => {
      text = columns.map(_ => cell("", style)).join(",")
      (text, text)
    }
    :entry(count, stale, id, note, style) => {
      old_cells = columns.map(
        column => cell(
          match column {
            :id => copy id.text
            :court => "North"
            :event_date => date(0)
            :rule => "{count} calendar days"
            :deadline => if stale is some(days) { date(count + days) } else { "" }
            :note => copy note.text
          },
          style,
        )
      )

      var new_cells = copy old_cells
      if stale != 0 and columns.find(:deadline) is some(at) {
        new_cells[at] = cell(date(count), if style is :bare | :padded { :bare } else { :quoted })
      }

      (old_cells.join(","), new_cells.join(","))
    }
  }
}

fn check_layout(docket: Layout) {
  expected = docket.expected()
  with_tool(() => {
    write_file("in", expected.before)
    ran = run_command("in north -o out")
    expect (ran.exit_code, ran.stdout) == (0, moves_header + expected.moves)
    expect read_file("out") == expected.after

    expect run_command("out north -o again").stdout == moves_header
    expect read_file("again") == expected.after

    if expected.entry_lines.is_empty() { return }
    write_file("in", expected.before.replace("calendar days", "calendar moons"))
    messages = run_command("in north -o rejected").stderr.lines()
    reason = `can't parse the rule: expected "days", but found "moons"`
    expect messages[..messages.size - 1].map(message => copy message)
      == expected.entry_lines.map(line => "in:{line}: {reason}")
  })
}

test "in any layout, each deadline goes to its own cell, and each line is counted" (docket: Layout)
    with scenarios {
  check_layout(docket)
}

test "a deadline may be in any column, after any kind of row" with scenarios {
  var first_columns: List<Column> = [:note, :rule, :id, :court, :event_date]
  first_columns.insert(each(0, 1, 5), :deadline)
  (style, ending) = (each(Style.all), each(Ending.all))
  rows: List<Row> = [
    :empty_line,
    :entry(1, none, :plain, :lines, style),
    :entry(2, 1, :crlf, :date, style),
    :blank_cells(style),
    :entry(3, 0, :empty, :quote, style),
    :spaces,
    :entry(4, -3, :quote, :crlf, style),
    :entry(5, none, :comma, :empty, style),
  ]

  check_layout(Layout {
    first_columns,
    has_byte_order_mark: true,
    has_empty_first_line: each(false, true),
    header_style: style,
    header_ending: ending,
    rows: rows.map(row => (row, ending)),
    has_last_ending: false,
  })
}

test "a spreadsheet's docket with no ids is recomputed, and then stays as it is" with scenarios {
  docket = "\u{feff}Deadline,Notes,Rule,Event Date,Court\r\n"
    + "2027-05-31,\"two\r\nlines\",1 court day,2027-05-28,A\r\n,,,,\r\n\r\n"
    + ",,2 court days,2027-05-28,A\r\n"
    + " 2027-06-03 ,,Three Court Days before the hearing,2027-06-03,A"

  with_tool(() => {
    expect run_on(memorial_day, docket) == CommandResult {
      stdout: moves_header + "2,,A,2027-05-31,2027-06-01,1\n7,,A,2027-06-03,2027-05-28,-6\n",
      stderr: "3 entries: 2 moved, 1 new, 0 unchanged (1 court-year expanded)\n",
    }

    expect run_command("out rules -o again --cache 600") == CommandResult {
      stdout: moves_header,
      stderr: "3 entries: 0 moved, 0 new, 3 unchanged (1 court-year expanded)\n",
    }

    expect read_file("again") == read_file("out")
  })
}
