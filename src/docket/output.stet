// Writes the recomputed docket, and the list of deadlines that moved.
pub module

import csv
import printf
import calendar/courts { Court }
import calendar/dates
import ./entries { Outcome }
import ./input { Docket }

// Only the deadline cells that changed are rewritten. Every other byte stays as it was.
pub fn docket_text(docket: Docket, outcome: Outcome) -> Text {
  var changes = List<csv.Change>()
  for at, entry in docket.entries {
    day = outcome.deadlines[at]
    if entry.deadline != day {
      changes.push(:set(entry.row, docket.deadline_column, "{dates.date_of(day)}"))
    }
  }

  csv.with_changes(docket.text, csv.Writer.for_programs(','), changes) catch _ {
    panic("these rows were read from this text")
  }
}

// This goes to the terminal, so no control character from the input is passed on.
pub fn moves_text(docket: Docket, outcome: Outcome, all_courts: [Court]) -> Text {
  var writer = csv.Writer.for_programs(',', line_ending: :lf)
  writer.write_row(["line", "id", "court", "old_deadline", "new_deadline", "days_moved"])
  for move in outcome.moves {
    entry = docket.entries[move.at]
    writer.write_row([
      "{entry.line}",
      printf.replace_control_chars(entry.id),
      printf.replace_control_chars(all_courts[entry.court].name),
      "{dates.date_of(move.from)}",
      "{dates.date_of(move.to)}",
      "{move.days}",
    ])
  }

  writer.take_text()
}

pub fn summary(docket: Docket, outcome: Outcome) -> Text {
  total = docket.entries.size
  moved = outcome.moves.size
  added = docket.entries.count(entry => entry.deadline is none)
  unchanged = total - moved - added
  counts =
    "{moved.with_commas()} moved, {added.with_commas()} new, {unchanged.with_commas()} unchanged"
  "{total.with_noun("entry", "entries")}: {counts}"
}
