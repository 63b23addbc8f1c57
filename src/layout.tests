// Dockets as spreadsheets and people lay them out, each with the exact text that has to come of it.
// This builds its CSV by hand, and counts its own lines.

pub type Column = id | court | event_date | rule | deadline | note

pub table Ending | text: Str {
  lf             | "\n"
  crlf           | "\r\n"
}

// Text for a cell that the program doesn't read, and how it's shown in the list of moves.
pub table Filler | text: Str        | listed: Str {
  empty          | ""               | ""
  plain          | "é 1"            | "é 1"
  date           | "2027-01-08"     | "2027-01-08"
  comma          | "a,b"            | "\"a,b\""
  quote          | "\"a\""          | "\"\"\"a\"\"\""
  lines          | "a\n\nb"         | "a\u{fffd}\u{fffd}b"
  crlf           | "a\r\n,,,,\r\nb" | "\"a\u{fffd}\u{fffd},,,,\u{fffd}\u{fffd}b\""
}

pub type Style = bare | quoted | padded | quoted_and_padded

pub type Count = Int where 1 <= it <= 18
pub type Staleness = Int where -3 <= it <= 3

pub type Row =
  // It's due `count` days after January 10, and the docket has it `stale` days later, or not at
  // all.
  | entry(count: Count, stale: Staleness?, id: Filler, note: Filler, style: Style)
  | empty_line
  | spaces
  | blank_cells(Style)

pub type Rows = List<(Row, Ending)> where it.size <= 12

pub data Layout {
  first_columns: List<Column>,  // The rest of those that are needed follow these.
  has_byte_order_mark: Bool,
  has_empty_first_line: Bool,
  header_style: Style,
  header_ending: Ending,
  rows: Rows,
  has_last_ending: Bool,
}

pub data Expected { before: Text, after: Text, moves: Text, entry_lines: List<Int> }

fn cell(text: Str, style: Style) -> Text {
  padded = if style is :padded | :quoted_and_padded { " {text}\t" } else { copy text }
  needs_quotes = style is :quoted | :quoted_and_padded or text.chars.any(c => c is ',' | '"' | '\n')
  if needs_quotes { "\"{padded.replace("\"", "\"\"")}\"" } else { padded }
}

fn date(days: Int) -> Text { "2027-01-{(10 + days).zero_pad(2)}" }

// The entries are in the court North, and each has "calendar days" in its rule.
pub fn Layout.expected(self) -> Expected {
  var columns = List<Column>()
  for column in @first_columns + [:court, :event_date, :rule, :deadline] {
    _ = columns.push_unique(column)
  }

  var before = "", moves = "", entry_lines = List<Int>(), ending = @header_ending
  if @has_byte_order_mark { before += "\u{feff}" }
  if @has_empty_first_line { before += ending.text }
  before += columns.map(column => cell(column.name, @header_style)).join(",")

  var after = copy before
  for (row, own_ending) in @rows {
    line = before.count("\n") + 2
    (old_row, new_row) = row.texts(columns)
    before += ending.text + old_row
    after += ending.text + new_row
    ending = own_ending

    :entry(count, stale, id, _, _) = row else continue
    entry_lines.push(line)
    if stale is some(days) and days != 0 {
      listed = if columns.has(:id) { id.listed } else { "" }
      moves += "{line},{listed},North,{date(count + days)},{date(count)},{-days}\n"
    }
  }

  last = if @has_last_ending { ending.text } else { "" }
  Expected { before: before + last, after: after + last, moves, entry_lines }
}

// The row before the run and after it. A cell that's rewritten keeps its quotes, but not its
// spaces.
fn Row.texts(self, columns: [Column]) -> (Text, Text) {
  match self {
    :empty_line => ("", "")
    :spaces => ("  ", "  ")
    :blank_cells(style) => {
      text = columns.map(_ => cell("", style)).join(",")
      (text, text)
    }
    :entry(count, stale, id, note, style) => {
      old_cells = columns.map(
        column => cell(
          match column {
            :id => copy id.text
            :court => "North"
            :event_date => date(0)
            :rule => "{count} calendar days"
            :deadline => if stale is some(days) { date(count + days) } else { "" }
            :note => copy note.text
          },
          style,
        )
      )

      var new_cells = copy old_cells
      if stale != 0 and columns.find(:deadline) is some(at) {
        new_cells[at] = cell(date(count), if style is :bare | :padded { :bare } else { :quoted })
      }

      (old_cells.join(","), new_cells.join(","))
    }
  }
}
