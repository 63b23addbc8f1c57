// Writes the recomputed docket, and the list of deadlines that moved.
pub module

part proofs/output

import csv
import printf
import time
import unicode
import calendar/courts { Court }
import calendar/dates { Day }
import rules/catalog { Catalog }
import ./entries { Entry, Outcome }
import ./input { Columns, Docket }

// Only the deadline cells that changed are rewritten. Every other byte stays as it was.
pub fn docket_text(docket: Docket, outcome: Outcome) -> Text {
  claim is_rewritten(result, docket.text, docket.deadline_column, outcome.deadlines)

  var changes = List<csv.Change>()
  for at, entry in docket.entries {
    day = outcome.deadlines[at]
    if entry.deadline != day {
      changes.push(:set(entry.row, docket.deadline_column, "{dates.date_of(day)}"))
    }
  }

  text = csv.with_changes(docket.text, csv.Writer.for_programs(','), changes) catch _ {
    panic("these rows were read from this text")
  }

  // The csv package claims nothing of row numbers or of `with_changes`, so the text is read back.
  is_right = reads_back(text, docket.text, docket.deadline_column, outcome.deadlines) catch _ {
    false
  }

  if not is_right { panic("each deadline was written to its own cell") }
  text
}

// Whether `text` has the header and entries of `original`, but with these deadlines in `column`.
pub spec fn is_rewritten(text: Str, original: Str, column: Size, deadlines: [Day]) -> Bool {
  csv.rows(text, ',') returns after
    and csv.rows(original, ',') returns before
    and after.size == before.size > 0
    and after[0] == before[0]
    and are_rewritten(input.filled(after[1..]), input.filled(before[1..]), column, deadlines)
}

spec fn are_rewritten(
  after: [List<Text>],
  before: [List<Text>],
  column: Size,
  deadlines: [Day],
) -> Bool {
  after.size == before.size == deadlines.size
    and every at, day in deadlines { is_row_rewritten(after[at], before[at], column, day) }
}

spec fn is_row_rewritten(after: [Text], before: [Text], column: Size, day: Day) -> Bool {
  opaque
  column < after.size == before.size
    and input.shows(after[column], day)
    and every at in 0..after.size { at == column or after[at] == before[at] }
}

fn reads_back(text: Str, original: Str, column: Size, deadlines: [Day]) -> Bool {
  claim if succeeds and result { is_rewritten(text, original, column, deadlines) }

  var after = csv.reader(text, ','), before = csv.reader(original, ','), at = 0
  if not (before.next() and after.next() and after.row == before.row) { return false }

  prove if csv.rows(text, ',') returns rows { rows.size > 0 and rows[0] == after.row }
  prove if csv.rows(original, ',') returns rows { rows.size > 0 and rows[0] == before.row }
  spec var done = 1
  while before.next() {
    invariant input.has_read(after, text, done) and input.has_read(before, original, done)
    invariant 1 <= done and 0 <= at <= deadlines.size
    invariant if csv.rows(text, ',') returns new_rows and csv.rows(original, ',') returns old_rows {
      are_rewritten(
        input.filled(new_rows[1..done]),
        input.filled(old_rows[1..done]),
        column,
        deadlines[..at],
      )
    }

    if not after.next() { return false }
    prove if csv.rows(text, ',') returns rows { done < rows.size and rows[done] == after.row }
    prove if csv.rows(original, ',') returns rows { done < rows.size and rows[done] == before.row }
    spec done += 1

    is_blank = input.is_blank_row(before.row)
    if input.is_blank_row(after.row) != is_blank { return false }
    if is_blank { continue }

    day = deadlines.get(at) else return false
    if not row_reads_back(after.row, before.row, column, day) { return false }
    at += 1
  }

  at == deadlines.size and not after.next()
}

fn row_reads_back(after: [Text], before: [Text], column: Size, day: Day) -> Bool {
  claim result == is_row_rewritten(after, before, column, day)

  column < after.size
    and after.size == before.size
    and after[..column] == before[..column]
    and after[column + 1..] == before[column + 1..]
    and time.Date.parse(unicode.trim(after[column])) == dates.date_of(day)
}

// With an unchanged calendar, a docket that was written reads back with all of its entries, and
// each is up to date. So by the last claim of `entries.recompute`, no deadline changes.
pub proof fn saved_docket_is_up_to_date(text: Str, saved: Str, known: Catalog, days: [Day]) {
  claim if input.read(text, known) returns first
      and entries.are_due(known.courts, first.entries, days)
      and is_rewritten(saved, text, first.deadline_column, days)
      and input.read(saved, known) returns again {
    again.entries.size == first.entries.size and entries.is_up_to_date(known.courts, again.entries)
  }

  if input.read(text, known) returns first
      and input.read(saved, known) returns again
      and csv.rows(text, ',') returns before
      and csv.rows(saved, ',') returns after
      and is_rewritten(saved, text, first.deadline_column, days)
      and input.find_columns(before[0]) returns columns {
    prove input.find_columns(after[0]) == columns
    prove input.are_read_from(first.entries, before[1..], columns, known)
    prove input.are_read_from(again.entries, after[1..], columns, known)
    prove are_rewritten(input.filled(after[1..]), input.filled(before[1..]), columns.deadline, days)
    rows_keep_entries(again.entries, first.entries, after[1..], before[1..], columns, known, days)
    prove again.entries.size == first.entries.size
    prove if entries.are_due(known.courts, first.entries, days) {
      entries.is_up_to_date(known.courts, again.entries)
    }
  }
}

// This goes to the terminal, so no control character from the input is passed on.
pub fn moves_text(docket: Docket, outcome: Outcome, all_courts: [Court]) -> Text {
  var writer = csv.Writer.for_programs(',', line_ending: :lf)
  writer.write_row(["line", "id", "court", "old_deadline", "new_deadline", "days_moved"])
  for move in outcome.moves {
    entry = docket.entries[move.at]
    writer.write_row([
      "{entry.line}",
      printf.replace_control_chars(entry.id),
      printf.replace_control_chars(all_courts[entry.court].name),
      "{dates.date_of(move.from)}",
      "{dates.date_of(move.to)}",
      "{move.days}",
    ])
  }

  writer.take_text()
}

pub fn summary(docket: Docket, outcome: Outcome) -> Text {
  total = docket.entries.size
  moved = outcome.moves.size
  added = docket.entries.count(entry => entry.deadline is none)
  unchanged = total - moved - added
  counts =
    "{moved.with_commas()} moved, {added.with_commas()} new, {unchanged.with_commas()} unchanged"
  "{total.with_noun("entry", "entries")}: {counts}"
}
