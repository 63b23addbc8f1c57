// Finds entries that have been taken into another row. To CSV, a ditto mark (a lone ") opens a
// quoted cell, which runs on to the next one, however many rows away that is.
import time
import unicode
import calendar/dates
import rules/deadline_rules

const line_breaks = ascii_set("\r\n")
const separators = ascii_set(",\r\n")

internal fn hides_entry(row: [Text]) -> Bool {
  row.any(cell => has_line_break(cell) and has_date_and_rule(cell.split_in(separators)))
}

fn has_line_break(cell: Str) -> Bool { cell.find_in(line_breaks) is not none }

fn has_date_and_rule(pieces: [Str]) -> Bool {
  pieces.any(piece => is_date(unicode.trim(piece)))
    and pieces.any(piece => deadline_rules.is_rule(unicode.trim(piece)))
}

fn is_date(text: Str) -> Bool {
  time.Date.parse(text) is some(date) and dates.day_of(date) is not none
}
