// A plain model of how the two kinds of file are read, which says what each line has to come to.
// The model uses the program's types, and none of its functions.
import csv
import unicode
import calendar/courts { Court }
import docket/entries { Entry }
import ./grammar

pub data Rules { courts: List<Court>, bad_lines: List<Int> }

fn court_named(all_courts: [Court], name: Str) -> Size? {
  all_courts.find_where(court => unicode.name_key(court.name) == unicode.name_key(name))
}

fn is_not_text(c: Char) -> Bool {
  c == '\u{feff}' or c != '\t' and ["Cc", "Zl", "Zp"].has(unicode.category(c).label)
}

fn unpaired_brackets(name: Str) -> Text {
  var brackets = name.chars.filter(c => c is '[' | ']').map(c => "{c}").join("")
  while brackets.contains("[]") { brackets = brackets.replace("[]", "") }
  brackets
}

fn from_first_seen(text: Str) -> Str {
  var line = unicode.trim(text)
  while line.chars.first() is some(c) and unicode.is_default_ignorable(c) {
    line = unicode.trim(line[c.utf8_size()..])
  }

  line
}

fn name_in(line: Str) -> Str? {
  if not (line.starts_with("[") and line.ends_with("]")) { return none }
  name = unicode.trim(line[1..line.size - 1])
  if name != "" and unpaired_brackets(name) == "" { name } else { none }
}

fn says_open(name: Str) -> Bool {
  letters =
    name.chars.map(c => if unicode.category(c).label.starts_with("L") { "{c}" } else { " " })
  " {letters.join("")} ".lower_ascii().contains(" open ")
}

// `earlier` has the courts of the files before this one.
pub fn rules_in(text: Str, earlier: [Court] = []) -> Rules {
  var all_courts = copy earlier, bad_lines = List<Int>(), is_in_court = false
  for index, whole_line in text.split('\n').list() {
    var line = from_first_seen(whole_line)
    if line.chars.any(c => is_not_text(c)) {
      bad_lines.push(index + 1)
    } else if name_in(line) is some(name) {
      if court_named(all_courts, name) is not none { bad_lines.push(index + 1) }
      all_courts.push(Court { name, holidays: [] })
      is_in_court = true
    } else if line.starts_with("#") {
      while line.starts_with("#") { line = from_first_seen(line[1..]) }
      if name_in(line) is not none { is_in_court = false }
    } else if line != "" {
      if is_in_court
          and line.chars.first() is some(first)
          and ["Lu", "Ll", "Lt", "Lm", "Lo", "Nd"].has(unicode.category(first).label)
          and line.find(':') is some(colon)
          and grammar.holiday_in(line[colon + 1..]) is some(holiday)
          and (holiday is :opening(_) or not says_open(line[..colon])) {
        all_courts[all_courts.size - 1].holidays.push(holiday)
      } else {
        bad_lines.push(index + 1)
      }
    }
  }

  if all_courts.size == earlier.size and bad_lines.is_empty() { bad_lines.push(1) }
  Rules { courts: all_courts, bad_lines }
}

// A docket that has a bad line has no entries.
pub data Rows { entries: List<Entry> = [], bad_lines: List<Int> = [] }

pub fn rows_in(text: Str, all_courts: [Court]) -> Rows {
  var reader = csv.reader(text, ','), found = Rows {}
  has_header = reader.next() catch _ { return Rows { bad_lines: [broken_row_line(text)] } }
  if not has_header { return Rows { bad_lines: [1] } }

  header = reader.row.map(cell => unicode.name_key(cell).replace(" ", "_"))
  if ["court", "event_date", "rule", "deadline"].any(name => header.count(h => h == name) != 1)
      or header.count(h => h == "id") > 1
      or reader.row.any(cell => holds_entry(cell)) {
    return Rows { bad_lines: [reader.line] }
  }

  while reader.next() catch _ {
    return Rows { bad_lines: found.bad_lines + [broken_row_line(text)] }
  } {
    if reader.row.join("").is_blank() { continue }
    match entry_in(reader, header, all_courts) {
      some(entry) => found.entries.push(entry)
      none => found.bad_lines.push(reader.line)
    }
  }

  if found.bad_lines.is_empty() { found } else { Rows { bad_lines: found.bad_lines } }
}

// The row that isn't CSV begins after the most lines that are.
fn broken_row_line(text: Str) -> Int {
  lines = text.split('\n').list()
  for count in reverse 1..lines.size {
    _ = csv.rows(lines[..count].join("\n") + "\n", ',') catch _ { continue }
    return count + 1
  }

  1
}

fn holds_entry(cell: Str) -> Bool {
  one_line = cell.replace("\r", ",").replace("\n", ",")
  pieces = one_line.split(',').map(piece => unicode.trim(piece))
  one_line != cell
    and pieces.any(piece => grammar.day_in(piece) is not none)
    and pieces.any(piece => grammar.rule_in(piece) is not none)
}

fn entry_in(reader: csv.Reader, header: [Text], all_courts: [Court]) -> Entry? {
  if reader.row.size != header.size or reader.row.any(cell => holds_entry(cell)) { return none }
  var cells = Map<Text, Text>()
  for at, name in header { cells[name] = unicode.trim(reader.row[at]) }

  if reader.row.get(1 + try header.find("rule")) is some(next)
      and grammar.rule_in("{try cells.get("rule")},{unicode.trim(next)}") is not none {
    return none
  }

  deadline = try cells.get("deadline")
  Entry {
    line: reader.line,
    row: reader.row_number,
    id: cells.get("id") else "",
    court: try court_named(all_courts, try cells.get("court")),
    event: try grammar.day_in(try cells.get("event_date")),
    rule: try grammar.rule_in(try cells.get("rule")),
    deadline: if deadline == "" { none } else { try grammar.day_in(deadline) },
  }
}
