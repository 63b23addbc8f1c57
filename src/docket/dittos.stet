// Finds entries that have been taken into another row. To CSV, a ditto mark (a lone ") opens a
// quoted cell, which runs on to the next one, however many rows away that is.
import unicode
import calendar/dates
import rules/deadline_rules

const line_breaks = ascii_set("\r\n")
const separators = ascii_set(",\r\n")

internal fn header_hides_entry(header: [Text]) -> Bool {
  hides_entry(header, rows_as_typed(header)[0].size)
}

// How many cells a whole row has. CSV counts too few if two of the headings are ditto marks.
internal fn full_width(header: [Text]) -> Size { max(header.size, rows_as_typed(header)[0].size) }

internal fn hides_entry(row: [Text], width: Size) -> Bool {
  if row.any(cell => has_line_break(cell) and has_date_and_rule(cell.split_in(separators))) {
    return true
  }

  // Marks in several columns can leave an entry's dates in one cell, and its rule in another.
  if not row.any(cell => has_line_break(cell) and is_between_lone_quotes(cell)) { return false }
  whole = rows_as_typed(row).filter(cells => cells.size == width)
  whole.size > 1 and whole[1..].any(cells => has_date_and_rule(cells))
}

// The rows that this one would be, if each pair of lone quotes in it were two blank cells.
fn rows_as_typed(row: [Text]) -> List<List<Str>> {
  var rows = List<List<Str>>(), cells = List<Str>()
  for cell in row {
    if not is_between_lone_quotes(cell) {
      cells.push(cell)
      continue
    }

    for at, line in cell.split_in(line_breaks) {
      if at > 0 { rows.push(replace(edit cells, [])) }
      cells += line.split(',').list()
    }
  }

  rows.push(cells)
  rows
}

fn is_between_lone_quotes(cell: Str) -> Bool {
  pieces = cell.split_in(separators)
  pieces[0].is_blank() and pieces[pieces.size - 1].is_blank()
}

fn has_line_break(cell: Str) -> Bool { cell.find_in(line_breaks) is not none }

fn has_date_and_rule(pieces: [Str]) -> Bool {
  pieces.any(piece => dates.is_date(unicode.trim(piece)))
    and pieces.any(piece => deadline_rules.is_rule(unicode.trim(piece)))
}
