// Dockets with stray or missing quotes, or with line breaks in a cell. They're built by hand, so
// what has to come of them doesn't depend on how CSV pairs their quotes.
import docket/input { try_docket }
import rules/catalog { catalog_of }

const court_line = "[A]"

data Lines { entries: List<Int> = [], mistakes: List<Int> = [] }

fn lines_read(text: Str) -> Lines {
  attempt = try_docket(text, catalog_of(court_line))
  Lines {
    entries: attempt.entries.map(entry => entry.line),
    mistakes: attempt.mistakes.map(mistake => mistake.line),
  }
}

pub table Column | cell: Str {
  court          | "A"
  event_date     | "2027-05-28"
  rule           | "1 court day"
  deadline       | "2027-05-31"
  notes          | "by mail"
}

// A header, and then this many good entries.
fn good_rows(columns: [Column], entries: Size) -> List<List<Text>> {
  [columns.map(column => copy column.name)]
    + List.filled(entries, columns.map(column => copy column.cell))
}

fn text_of(rows: [List<Text>], ending: Str = "\n") -> Text {
  rows.map(row => row.join(",") + ending).join("")
}

// The dockets with a ditto mark in each choice of the cells under "notes", headings included.
pub fn with_ditto_marks(columns: [Column], entries: Size, ending: Str = "\n") -> List<Text> {
  good = good_rows(columns, entries)
  List.filled_by(1 << (good.size * columns.count(column => column == :notes)), chosen => {
    var rows = copy good, left = chosen
    for edit row in rows {
      for at, column in columns {
        if column != :notes { continue }
        if left % 2 == 1 { row[at] = "\"" }
        left /= 2
      }
    }

    text_of(rows, ending)
  })
}

fn expect_no_entry_hidden(columns: [Column], entries: Size, ending: Str = "\n") {
  every_entry = Lines { entries: List.filled_by(entries, at => at + 2) }
  expect lines_read(text_of(good_rows(columns, entries), ending)) == every_entry

  for text in with_ditto_marks(columns, entries, ending) {
    found = lines_read(text)
    if found.mistakes.is_empty() { expect (text, found) == (text, every_entry) }
  }
}

test "ditto marks in any one column never hide an entry" {
  var columns: List<Column> = [:court, :event_date, :deadline]
  columns.insert(each(0..=3), :rule)
  columns.insert(each(0..=4), :notes)
  expect_no_entry_hidden(columns, 6, each("\n", "\r\n"))
}

test "ditto marks in several columns never hide an entry" {
  var columns = List.filled(4, Column.notes)
  columns.insert(each(0..=4), :rule)
  columns.insert(each(0..=5), :event_date)
  columns.insert(each(0, 3, 6), :deadline)
  columns.insert(0, :court)
  expect_no_entry_hidden(columns, each(1, 2))
}

table Piece   | text: Str {
  empty       | ""
  words       | "by mail"
  date        | "2027-05-28"
  spaced_date | "\u{a0}2027-05-28\t"
  no_date     | "2027-02-29"
  about_date  | "on 2027-05-28"
  rule        | "1 court day"
  spaced_rule | " Ten Calendar Days after service. "
  no_rule     | "1 day"
  about_rule  | "was 1 court day"
}

// Every text of `count` pieces with a comma or a line break between each two, and those pieces.
fn notes_of(count: Int) -> List<(Text, List<Piece>)> {
  if count == 1 { return Piece.all.map(piece => (copy piece.text, [piece])) }

  var found = List<(Text, List<Piece>)>()
  for (start, pieces) in notes_of(count - 1) {
    for gap in [",", "\n", "\r\n", "\r"] {
      for piece in Piece.all { found.push((start + gap + piece.text, pieces + [piece])) }
    }
  }

  found
}

test "a cell in any row or column is a mistake just if it has a line break, a date and a rule" {
  (row, column) = (each(0, 1), each(0..=4))
  var columns: List<Column> = [:court, :event_date, :rule, :deadline]
  columns.insert(column, :notes)

  for (note, pieces) in notes_of(3) {
    var rows = good_rows(columns, 2)
    rows[row][column] = "\"{note}\""

    is_mistake = (note.has('\n') or note.has('\r'))
      and pieces.any(piece => piece is :date | :spaced_date)
      and pieces.any(piece => piece is :rule | :spaced_rule)
    breaks = note.count("\n")
    expected = if is_mistake {
      Lines { mistakes: [row + 1] }
    } else {
      Lines { entries: [if row == 0 { 2 + breaks } else { 2 }, 3 + breaks] }
    }

    expect (note, lines_read(text_of(rows))) == (note, expected)
  }
}

// Both lines of such a row may have a date and a rule, but they aren't both whole rows.
test "a note between lone quotes is kept, even with an earlier rule and date beside it" {
  var rows = good_rows([:court, :event_date, :rule, :deadline], 1)
  rows[0] += ["old_court", "old_event_date", "old_rule", "old_deadline"]
  rows[1] += copy rows[1]
  column = each(0..=8)
  heading = each("notes", "\"\nnotes\n\"")
  rows[0].insert(column, heading)
  rows[1].insert(column, each("\"\n\"", "\"\nby mail\n\"", "\",\n1 court day,\""))
  expect lines_read(text_of(rows)) == Lines { entries: [2 + heading.count("\n")] }
}

const rules_with_commas: [Str] = [
  "14 calendar days, plus 3 calendar days",
  "ten court days before the hearing,PLUS Five Calendar Day.",
  "30 calendar days,\u{a0}Moved\tback past weekends and holidays",
  "1 court day moved forward past weekends and holidays , plus\u{a0}1 calendar day",
  "21 calendar days after service, moved forward past weekends and holidays, plus 3 calendar days",
]

test "wherever a rule is cut at a comma, and however many cells follow, the row asks for quotes" {
  var columns: List<Column> = [:court, :event_date, :deadline]
  column = each(0..=3)
  columns.insert(column, :rule)
  columns.grow_by(each(0..=3), :notes)

  parts = rules_with_commas[each(0..rules_with_commas.size)].split(',').list()
  for cut in 1..parts.size {
    (start, end) = (parts[..cut].join(","), parts[cut..].join(","))
    for rule in [
      "{start},{end}",
      "\"{start}\",{end}",
      "{start},\"{end}\"",
      "\"{start}\",\"{end}\"",
    ] {
      for cells_kept in column + 1..=columns.size {
        var rows = good_rows(columns, 1)
        rows[1][column] = rule
        rows[1].truncate(cells_kept)

        text = text_of(rows)
        mistakes = try_docket(text, catalog_of(court_line)).mistakes
        expect (text, mistakes.map(mistake => mistake.reason.contains("a comma needs quotes")))
          == (text, [true])
      }
    }
  }
}

test "a note is kept unless it comes just after the rule, and would be the rest of it" {
  (rule, next, last) = each(
    ("1 court day", "moved by order", ""),
    ("1 court day", "plus costs", ""),
    ("1 court day", "plus 3 days", ""),
    ("1 court day", "plus 3 calendar days if mailed", ""),
    ("1 court day", "", "plus 3 calendar days"),
    ("\"1 court day, plus 3 calendar days\"", "plus 3 calendar days", ""),
  )

  text = "court,event_date,deadline,rule,notes,more\nA,2027-05-28,,{rule},{next},{last}\n"
  expect lines_read(text) == Lines { entries: [2] }
}

// Each cell is broken in each way, with other rows' quotes and line breaks above it and below it.
test "broken quoting is listed at the line where its row begins, and nowhere else" {
  var columns: List<Column> = [:court, :event_date, :deadline, :rule]
  note_at = each(0, 2, 4)
  columns.insert(note_at, :notes)

  var good = good_rows(columns, 3)
  note = each("by mail", `"Lee, Kim"`, `"the ""old"" one"`, "\"two\nlines\"", "\"a\r\n\r\nb\"")
  for edit row in good { row[note_at] = note }

  (start, ending) = each(("", "\n"), ("\u{feff}\r\n", "\r\n\r\n"))
  for row in 0..good.size {
    line = 1 + (start + text_of(good[..row], ending)).count("\n")
    for column in 0..columns.size {
      for broken in [`"a`, `"a, b`, "\"a\nb", `a"`, `a "b"`, ` "a"`, `"a" `, "\"a\nb\"c", `"a""`] {
        var rows = copy good
        rows[row][column] = broken
        text = start + text_of(rows, ending)
        expect (text, lines_read(text)) == (text, Lines { mistakes: [line] })
      }
    }
  }
}
