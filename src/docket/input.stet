// Reads a docket from CSV.
pub module

import csv
import time
import unicode
import calendar/dates { Day }
import rules/catalog { Catalog }
import rules/deadline_rules
import rules/mistakes { Mistake }
import ./dittos
import ./entries { Entry }

// The text is kept so that all but the deadlines can be written back as it came.
pub data Docket { text: Str, deadline_column: Size, entries: List<Entry> }

pub data BadDocket { mistakes: List<Mistake> }

type BadRow { reason: Text }

const needs_quotes = " (a rule with a comma needs quotes)"

const hidden_entry =
  "an entry seems to be hidden between quotes (is one a ditto mark, or is a quote missing?)"

internal data Columns {
  count: Size,
  id: Size?,
  court: Size,
  event_date: Size,
  rule: Size,
  deadline: Size,
}

// Whether a deadline can be written without overwriting what it's counted from.
internal spec fn Columns.has_own_deadline(self) -> Bool {
  @deadline != @court and @deadline != @event_date and @deadline != @rule
}

// Spreadsheets save an empty row as a line of commas.
pub fn is_blank_row(row: [Text]) -> Bool {
  // The claims below use this too, so it has to be said that no row with any text is skipped.
  claim result == every cell in row { cell.is_blank() }

  row.all(cell => cell.is_blank())
}

pub spec fn filled(rows: [List<Text>]) -> [List<Text>] { rows.filter(row => not is_blank_row(row)) }

// Whether the reader has read `count` rows of this text, all of them well formed.
internal spec fn has_read(reader: csv.Reader, text: Str, count: Int) -> Bool {
  whole = csv.without_bom(text, true)
  table = csv.table_of(whole, ',')
  reader.separator_byte() == ','
    and not reader.is_exact()
    and reader.names.size == 0
    and reader.max_cells == csv.reader(text, ',').max_cells
    and 0 <= count <= table.size
    and csv.table_of(reader.remaining(), ',') == table[count..]
    and csv.is_table(reader.remaining(), ',', reader.max_cells)
      == csv.is_table(whole, ',', reader.max_cells)
}

// Whether a cell has this day, or is blank if there's none.
pub spec fn shows(cell: Str, day: Day?) -> Bool {
  if cell.size > Size.max_items() { return false }  // Only a proof's text can be so long.
  trimmed = unicode.trim(cell)
  if day is some(number) {
    time.Date.parse(trimmed) == some(dates.date_of(number))
  } else {
    trimmed == ""
  }
}

internal spec fn is_read_from(entry: Entry, row: [Text], columns: Columns, known: Catalog) -> Bool {
  opaque
  row.size == columns.count
    and row.get(columns.court) is some(court)
    and known.find(unicode.trim(court)) == some(entry.court)
    and row.get(columns.event_date) is some(event)
    and shows(event, entry.event)
    and row.get(columns.rule) is some(wording)
    and deadline_rules.parse(unicode.trim(wording)) returns rule
    and rule == entry.rule
    and row.get(columns.deadline) is some(deadline)
    and shows(deadline, entry.deadline)
}

internal spec fn are_read_from(
  found: [Entry],
  rows: [List<Text>],
  columns: Columns,
  known: Catalog,
) -> Bool {
  found.size == filled(rows).size
    and every at in 0..found.size { is_read_from(found[at], filled(rows)[at], columns, known) }
}

// Fails with a mistake for each bad row. A bad header or broken quoting ends the search for more.
pub fn read(text: Str, known: Catalog) -> Docket fails BadDocket {
  claim if succeeds {
    every entry in result.entries { entry.court < known.courts.size }
  }

  // Each row that isn't blank is one entry, which has what that row's cells say. Without
  // `returns _`, other proofs would have to allow for `find_columns` never returning.
  claim if succeeds {
    csv.rows(text, ',') returns rows
      and rows.size > 0
      and find_columns(rows[0]) returns _
      and find_columns(rows[0]) returns named
      and result.text == text
      and result.deadline_column == named.deadline
      and are_read_from(result.entries, rows[1..], named, known)
  }

  var reader = csv.reader(text, ','), found = List<Entry>(), mistakes = List<Mistake>()
  if not next_row(edit reader, mistakes) { fail ending_with(mistakes, 1, "there's no header row") }

  finder =
    dittos.Finder.below(reader.row) else fail ending_with(mistakes, reader.line, hidden_entry)
  columns = find_columns(reader.row) catch e { fail ending_with(mistakes, reader.line, e.reason) }

  prove if csv.rows(text, ',') returns rows { rows.size > 0 and rows[0] == reader.row }
  spec var done = 1
  while next_row(edit reader, mistakes) {
    invariant done >= 1 and has_read(reader, text, done)
    invariant every entry in found { entry.court < known.courts.size }
    invariant if mistakes.is_empty() and csv.rows(text, ',') returns rows {
      are_read_from(found, rows[1..done], columns, known)
    }

    prove if csv.rows(text, ',') returns rows { done < rows.size and rows[done] == reader.row }
    spec done += 1
    if is_blank_row(reader.row) { continue }

    entry = {
      check_shape(reader.row, columns, finder)
      read_entry(reader, columns, known)
    } catch e {
      mistakes.push(Mistake { line: reader.line, reason: e.reason })
      continue
    }

    found.push(entry)
  }

  if not mistakes.is_empty() { fail BadDocket { mistakes } }
  Docket { text, deadline_column: columns.deadline, entries: found }
}

fn next_row(edit reader: csv.Reader, so_far: [Mistake]) -> Bool {
  reader.next() catch e {
    // A missing quote may only be noticed at the next one, in a row where nothing is wrong.
    hint = if e.line > reader.line { " (quotes carry this row on to line {e.line})" } else { "" }
    fail ending_with(so_far, reader.line, "{e.kind.message()}{hint}")
  }
}

fn ending_with(so_far: [Mistake], line: Int, reason: Str) -> BadDocket {
  BadDocket { mistakes: so_far + [Mistake { line, reason }] }
}

internal fn find_columns(header: [Text]) -> Columns {
  claim if succeeds { result.has_own_deadline() }

  Columns {
    count: header.size,
    id: find_column(header, "id"),
    court: need_column(header, "court"),
    event_date: need_column(header, "event_date"),
    rule: need_column(header, "rule"),
    deadline: need_column(header, "deadline"),
  }
}

fn find_column(header: [Text], name: Str) -> Size? {
  claim if succeeds and result is some(at) { at < header.size and heading_key(header[at]) == name }

  headings = header.map(heading => heading_key(heading))
  if headings.count(heading => heading == name) > 1 {
    fail BadRow { reason: "there's more than one \"{name}\" column" }
  }

  headings.find(name)
}

fn heading_key(heading: Str) -> Text { unicode.name_key(heading).replace(" ", "_") }

fn need_column(header: [Text], name: Str) -> Size {
  find_column(header, name) else fail BadRow { reason: "there's no \"{name}\" column" }
}

// Refuses a row unless it's one entry with a cell for each column. Only a row's first mistake is
// listed, so the slips that can upset the count of cells come before it, and say what to mend.
fn check_shape(row: [Text], columns: Columns, finder: dittos.Finder) {
  claim if succeeds { row.size == columns.count }

  if finder.finds_entry_in(row) { fail BadRow { reason: hidden_entry } }

  // A rule's comma that isn't quoted usually shows as a cell too many.
  if row.size > columns.count {
    fail BadRow { reason: wrong_count(row, columns) + needs_quotes }
  }

  // It doesn't if the row also leaves off its last cells.
  if row.get(columns.rule + 1) is some(next)
      and deadline_rules.is_split_rule(unicode.trim(row[columns.rule]), unicode.trim(next)) {
    fail BadRow { reason: "the rule goes on in the next cell{needs_quotes}" }
  }

  if row.size < columns.count { fail BadRow { reason: wrong_count(row, columns) } }
}

fn wrong_count(row: [Text], columns: Columns) -> Text {
  "expected {columns.count} cells, but found {row.size}"
}

fn read_entry(reader: csv.Reader, columns: Columns, known: Catalog) -> Entry {
  require reader.row.size == columns.count
  claim if succeeds { is_read_from(result, reader.row, columns, known) }
  claim if succeeds {
    result.row == reader.row_number and result.line == reader.line
  }

  row = reader.row
  rule = deadline_rules.parse(unicode.trim(row[columns.rule])) catch e {
    fail BadRow { reason: "can't parse the rule: {e.reason}" }
  }

  name = unicode.trim(row[columns.court])
  court = known.find(name) else fail BadRow { reason: "no rules file has the court \"{name}\"" }
  deadline = unicode.trim(row[columns.deadline])

  Entry {
    line: reader.line,
    row: reader.row_number,
    id: if columns.id is some(at) { unicode.trim(row[at]) } else { "" },
    court,
    event: read_day(unicode.trim(row[columns.event_date]), "event date"),
    rule,
    deadline: if deadline.is_empty() { none } else { read_day(deadline, "deadline") },
  }
}

fn read_day(cell: Str, what: Str) -> Day {
  claim if succeeds { time.Date.parse(cell) == some(dates.date_of(result)) }

  dates.parse(cell) catch problem {
    reason = match problem {
      :not_a_date => "the {what} \"{cell}\" isn't a date such as 2027-03-01"
      :too_early(date) => "the {what} {date} is before 1583"
    }

    fail BadRow { reason }
  }
}
