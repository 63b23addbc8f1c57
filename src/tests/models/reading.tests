// A plain model of how the two kinds of file are read, which says what each line has to come to.
// The model uses the program's types, and none of its functions.
import csv
import unicode
import calendar/courts { Court }
import docket/entries { Entry }
import ./grammar

pub data Rules { courts: List<Court>, bad_lines: List<Int> }

fn court_named(all_courts: [Court], name: Str) -> Size? {
  all_courts.find_where(court => unicode.name_key(court.name) == unicode.name_key(name))
}

fn is_not_text(c: Char) -> Bool {
  c == '\u{feff}' or c != '\t' and ["Cc", "Zl", "Zp"].has(unicode.category(c).label)
}

fn unpaired_brackets(name: Str) -> Text {
  var brackets = name.chars.filter(c => c is '[' | ']').map(c => "{c}").join("")
  while brackets.contains("[]") { brackets = brackets.replace("[]", "") }
  brackets
}

fn from_first_seen(text: Str) -> Str {
  var line = unicode.trim(text)
  while line.chars.first() is some(c) and unicode.is_default_ignorable(c) {
    line = unicode.trim(line[c.utf8_size()..])
  }

  line
}

fn name_in(line: Str) -> Str? {
  if not (line.starts_with("[") and line.ends_with("]")) { return none }
  name = unicode.trim(line[1..line.size - 1])
  if name != "" and unpaired_brackets(name) == "" { name } else { none }
}

fn says_open(name: Str) -> Bool {
  letters =
    name.chars.map(c => if unicode.category(c).label.starts_with("L") { "{c}" } else { " " })
  " {letters.join("")} ".lower_ascii().contains(" open ")
}

// `earlier` has the courts of the files before this one.
pub fn rules_in(text: Str, earlier: [Court] = []) -> Rules {
  var all_courts = copy earlier, bad_lines = List<Int>(), is_in_court = false
  for index, whole_line in text.split('\n').list() {
    var line = from_first_seen(whole_line)
    if line.chars.any(c => is_not_text(c)) {
      bad_lines.push(index + 1)
    } else if name_in(line) is some(name) {
      if court_named(all_courts, name) is not none { bad_lines.push(index + 1) }
      all_courts.push(Court { name, lines: [] })
      is_in_court = true
    } else if line.starts_with("#") {
      while line.starts_with("#") { line = from_first_seen(line[1..]) }
      if name_in(line) is not none { is_in_court = false }
    } else if line != "" {
      if is_in_court
          and line.chars.first() is some(first)
          and ["Lu", "Ll", "Lt", "Lm", "Lo", "Nd"].has(unicode.category(first).label)
          and line.find(':') is some(colon)
          and grammar.calendar_line_in(line[colon + 1..]) is some(calendar_line)
          and (calendar_line is :opening(_) or not says_open(line[..colon])) {
        all_courts[all_courts.size - 1].lines.push(calendar_line)
      } else {
        bad_lines.push(index + 1)
      }
    }
  }

  if all_courts.size == earlier.size and bad_lines.is_empty() { bad_lines.push(1) }
  Rules { courts: all_courts, bad_lines }
}

// A docket that has a bad line has no entries.
pub data Rows { entries: List<Entry> = [], bad_lines: List<Int> = [] }

pub fn rows_in(text: Str, all_courts: [Court]) -> Rows {
  var reader = csv.reader(text, ','), found = Rows {}
  has_header = reader.next() catch _ { return Rows { bad_lines: [broken_row_line(text)] } }
  if not has_header { return Rows { bad_lines: [1] } }

  typed_headings = typed_rows(reader.row)[0].size
  header = reader.row.map(cell => unicode.name_key(cell).replace(" ", "_"))
  if ["court", "event_date", "rule", "deadline"].any(name => header.count(h => h == name) != 1)
      or header.count(h => h == "id") > 1
      or hides_entry(reader.row, typed_headings) {
    return Rows { bad_lines: [reader.line] }
  }

  while reader.next() catch _ {
    return Rows { bad_lines: found.bad_lines + [broken_row_line(text)] }
  } {
    if reader.row.join("").is_blank() { continue }
    if not hides_entry(reader.row, max(header.size, typed_headings))
        and entry_in(reader, header, all_courts) is some(entry) {
      found.entries.push(entry)
    } else {
      found.bad_lines.push(reader.line)
    }
  }

  if found.bad_lines.is_empty() { found } else { Rows { bad_lines: found.bad_lines } }
}

// The row that isn't CSV begins after the most lines that are.
fn broken_row_line(text: Str) -> Int {
  lines = text.split('\n').list()
  for count in reverse 1..lines.size {
    _ = csv.rows(lines[..count].join("\n") + "\n", ',') catch _ { continue }
    return count + 1
  }

  1
}

fn breaks_as(replacement: Str, cell: Str) -> Text {
  cell.replace("\r", replacement).replace("\n", replacement)
}

fn has_date_and_rule(pieces: [Str]) -> Bool {
  pieces.any(piece => grammar.day_in(unicode.trim(piece)) is not none)
    and pieces.any(piece => grammar.rule_in(unicode.trim(piece)) is not none)
}

// Stands for a comma that's really inside a cell. No docket that's tested has this character.
const quoted_comma = "\u{e000}"

// Writes the row out again without its lone quotes, and cuts that into lines and cells.
fn typed_rows(row: [Text]) -> List<List<Text>> {
  typed = row
    .map(cell => {
      one_line = breaks_as(",", cell)
      if one_line.trim().starts_with(",") and one_line.trim().ends_with(",") {
        breaks_as("\n", cell)
      } else {
        breaks_as(" ", cell).replace(",", quoted_comma)
      }
    })
    .join(",")

  typed.split('\n').map(line => line.split(',').map(cell => cell.replace(quoted_comma, ",")))
}

// An entry is hidden either in one cell, or by marks in several columns, which make one row of two.
fn hides_entry(row: [Text], whole_size: Int) -> Bool {
  for cell in row {
    one_line = breaks_as(",", cell)
    if one_line != cell and has_date_and_rule(one_line.split(',').list()) { return true }
  }

  whole_rows = typed_rows(row).filter(cells => cells.size == whole_size)
  any at in 1..whole_rows.size { has_date_and_rule(whole_rows[at].map(cell => cell[..])) }
}

fn entry_in(reader: csv.Reader, header: [Text], all_courts: [Court]) -> Entry? {
  if reader.row.size != header.size { return none }
  var cells = Map<Text, Text>()
  for at, name in header { cells[name] = unicode.trim(reader.row[at]) }

  if reader.row.get(1 + try header.find("rule")) is some(next)
      and grammar.rule_in("{try cells.get("rule")},{unicode.trim(next)}") is not none {
    return none
  }

  deadline = try cells.get("deadline")
  Entry {
    line: reader.line,
    row: reader.row_number,
    id: cells.get("id") else "",
    court: try court_named(all_courts, try cells.get("court")),
    event: try grammar.day_in(try cells.get("event_date")),
    rule: try grammar.rule_in(try cells.get("rule")),
    deadline: if deadline == "" { none } else { try grammar.day_in(deadline) },
  }
}
