// Finds entries that have been taken into another row. To CSV, a ditto mark (a lone ") opens a
// quoted cell, which runs on to the next one, however many rows away that is.
import unicode
import calendar/dates
import rules/deadline_rules

const line_breaks = ascii_set("\r\n")
const separators = ascii_set(",\r\n")

// Looks for hidden entries in the rows below one header. `typed_width` is how many cells a whole
// row has as it was typed, which isn't CSV's count if the header has ditto marks of its own.
internal type Finder { typed_width: Size }

// Returns none if the header itself hides an entry.
internal fn Finder.below(header: [Text]) -> Finder? {
  // If the header has taken in a row, CSV's count may include some of that row's cells. So until
  // that's ruled out, only the header's first typed row can be gone by.
  first_row_width = rows_as_typed(header)[0].size
  if hides_entry(header, first_row_width) { return none }

  // For the rows below, either count may be too low: CSV's if two headings are ditto marks, and the
  // first typed row's if a heading begins and ends with a line break.
  Finder { typed_width: max(header.size, first_row_width) }
}

internal fn Finder.finds_entry_in(self, row: [Text]) -> Bool { hides_entry(row, @typed_width) }

fn hides_entry(row: [Text], typed_width: Size) -> Bool {
  if row.any(cell => has_line_break(cell) and has_date_and_rule(cell.split_in(separators))) {
    return true
  }

  // Marks in several columns can leave an entry's dates in one cell, and its rule in another.
  if not row.any(cell => has_line_break(cell) and is_between_lone_quotes(cell)) { return false }
  whole = rows_as_typed(row).filter(cells => cells.size == typed_width)
  whole.size > 1 and whole[1..].any(cells => has_date_and_rule(cells))
}

// The rows that this one would be, if each pair of lone quotes in it were two blank cells.
fn rows_as_typed(row: [Text]) -> List<List<Str>> {
  var rows = List<List<Str>>(), cells = List<Str>()
  for cell in row {
    if not is_between_lone_quotes(cell) {
      cells.push(cell)
      continue
    }

    for at, line in cell.split_in(line_breaks) {
      if at > 0 { rows.push(replace(edit cells, [])) }
      cells += line.split(',').list()
    }
  }

  rows.push(cells)
  rows
}

fn is_between_lone_quotes(cell: Str) -> Bool {
  pieces = cell.split_in(separators)
  pieces[0].is_blank() and pieces[pieces.size - 1].is_blank()
}

fn has_line_break(cell: Str) -> Bool { cell.find_in(line_breaks) is not none }

fn has_date_and_rule(pieces: [Str]) -> Bool {
  pieces.any(piece => dates.is_date(unicode.trim(piece)))
    and pieces.any(piece => deadline_rules.is_rule(unicode.trim(piece)))
}
