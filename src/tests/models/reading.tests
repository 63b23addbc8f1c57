// A plain model of how the two kinds of file are read, which says what each line has to come to.
// The model uses the program's types, and none of its functions.
import csv
import unicode
import calendar/courts { Court }
import calendar/holidays { every_year }
import docket/entries { Entry }
import docket/input
import rules/catalog { Catalog }
import ./grammar

pub data Rules { courts: List<Court>, bad_lines: List<Int> }

fn court_named(all_courts: [Court], name: Str) -> Size? {
  all_courts.find_where(court => unicode.name_key(court.name) == unicode.name_key(name))
}

fn is_not_text(c: Char) -> Bool {
  c == '\u{feff}' or c != '\t' and ["Cc", "Zl", "Zp"].has(unicode.category(c).label)
}

fn unpaired_brackets(name: Str) -> Text {
  var brackets = name.chars.filter(c => c is '[' | ']').map(c => "{c}").join("")
  while brackets.contains("[]") { brackets = brackets.replace("[]", "") }
  brackets
}

fn from_first_seen(text: Str) -> Str {
  var line = unicode.trim(text)
  while line.chars.first() is some(c) and unicode.is_default_ignorable(c) {
    line = unicode.trim(line[c.utf8_size()..])
  }

  line
}

fn name_in(line: Str) -> Str? {
  if not (line.starts_with("[") and line.ends_with("]")) { return none }
  name = unicode.trim(line[1..line.size - 1])
  if name != "" and unpaired_brackets(name) == "" { name } else { none }
}

fn says_open(name: Str) -> Bool {
  letters =
    name.chars.map(c => if unicode.category(c).label.starts_with("L") { "{c}" } else { " " })
  " {letters.join("")} ".lower_ascii().contains(" open ")
}

// `earlier` has the courts of the files before this one.
pub fn rules_in(text: Str, earlier: [Court] = []) -> Rules {
  var all_courts = copy earlier, bad_lines = List<Int>(), is_in_court = false
  for index, whole_line in text.split('\n').list() {
    var line = from_first_seen(whole_line)
    if line.chars.any(c => is_not_text(c)) {
      bad_lines.push(index + 1)
    } else if name_in(line) is some(name) {
      if court_named(all_courts, name) is not none { bad_lines.push(index + 1) }
      all_courts.push(Court { name, holidays: [] })
      is_in_court = true
    } else if line.starts_with("#") {
      while line.starts_with("#") { line = from_first_seen(line[1..]) }
      if name_in(line) is not none { is_in_court = false }
    } else if line != "" {
      if is_in_court
          and line.chars.first() is some(first)
          and ["Lu", "Ll", "Lt", "Lm", "Lo", "Nd"].has(unicode.category(first).label)
          and line.find(':') is some(colon)
          and grammar.holiday_in(line[colon + 1..]) is some(holiday)
          and (holiday is :opening(_) or not says_open(line[..colon])) {
        all_courts[all_courts.size - 1].holidays.push(holiday)
      } else {
        bad_lines.push(index + 1)
      }
    }
  }

  if all_courts.size == earlier.size and bad_lines.is_empty() { bad_lines.push(1) }
  Rules { courts: all_courts, bad_lines }
}

// A docket that has a bad line has no entries.
pub data Rows { entries: List<Entry> = [], bad_lines: List<Int> = [] }

pub fn rows_in(text: Str, all_courts: [Court]) -> Rows {
  var reader = csv.reader(text, ','), found = Rows {}
  has_header = reader.next() catch _ { return Rows { bad_lines: [broken_row_line(text)] } }
  if not has_header { return Rows { bad_lines: [1] } }

  header = reader.row.map(cell => unicode.name_key(cell).replace(" ", "_"))
  if ["court", "event_date", "rule", "deadline"].any(name => header.count(h => h == name) != 1)
      or header.count(h => h == "id") > 1
      or reader.row.any(cell => holds_entry(cell)) {
    return Rows { bad_lines: [reader.line] }
  }

  while reader.next() catch _ {
    return Rows { bad_lines: found.bad_lines + [broken_row_line(text)] }
  } {
    if reader.row.join("").is_blank() { continue }
    match entry_in(reader, header, all_courts) {
      some(entry) => found.entries.push(entry)
      none => found.bad_lines.push(reader.line)
    }
  }

  if found.bad_lines.is_empty() { found } else { Rows { bad_lines: found.bad_lines } }
}

// The row that isn't CSV begins after the most lines that are.
fn broken_row_line(text: Str) -> Int {
  lines = text.split('\n').list()
  for count in reverse 1..lines.size {
    _ = csv.rows(lines[..count].join("\n") + "\n", ',') catch _ { continue }
    return count + 1
  }

  1
}

fn holds_entry(cell: Str) -> Bool {
  one_line = cell.replace("\r", ",").replace("\n", ",")
  pieces = one_line.split(',').map(piece => unicode.trim(piece))
  one_line != cell
    and pieces.any(piece => grammar.day_in(piece) is not none)
    and pieces.any(piece => grammar.rule_in(piece) is not none)
}

fn entry_in(reader: csv.Reader, header: [Text], all_courts: [Court]) -> Entry? {
  if reader.row.size != header.size or reader.row.any(cell => holds_entry(cell)) { return none }
  var cells = Map<Text, Text>()
  for at, name in header { cells[name] = unicode.trim(reader.row[at]) }

  if reader.row.get(1 + try header.find("rule")) is some(next)
      and grammar.rule_in("{try cells.get("rule")},{unicode.trim(next)}") is not none {
    return none
  }

  deadline = try cells.get("deadline")
  Entry {
    line: reader.line,
    row: reader.row_number,
    id: cells.get("id") else "",
    court: try court_named(all_courts, try cells.get("court")),
    event: try grammar.day_in(try cells.get("event_date")),
    rule: try grammar.rule_in(try cells.get("rule")),
    deadline: if deadline == "" { none } else { try grammar.day_in(deadline) },
  }
}

const sample_rules = "# Two courts: a sample\n[North]\nNew Year: January 1\r\n"
  + "Good Friday: 2 days before Easter\n\n# x: May 1\n[South]\nx: last Monday of May\n"
  + "y: July 4, Sunday to Monday\n"

const sample_docket = "id,court,event_date,rule,deadline,note\n"
  + "a,North,2027-11-15,14 court days after service,2027-12-03,\"two\nlines\"\r\n,,,,,\n"
  + "b,South,1583-01-01,\"two calendar days, moved back past weekends and holidays\",,\n"

// Each copy of the text that's cut off, or has one character added, changed or left out.
fn for_each_damage(text: Str, check: fn(Str)) {
  for at in 0..=text.size {
    check(text[..at])
    for wrong in [
      "",
      " ",
      "\n",
      "\r",
      "\u{2028}",
      "\u{feff}",
      "#",
      "[",
      "]",
      ":",
      ",",
      "\"",
      "0",
      "2",
      "x",
    ] {
      check("{text[..at]}{wrong}{text[at..]}")
      if at < text.size { check("{text[..at]}{wrong}{text[at + 1..]}") }
    }
  }
}

fn expect_rules_as_modeled(text: Str) {
  var known = Catalog()
  bad_lines = known.add_file(text).map(mistake => mistake.line)
  expect (text, Rules { courts: known.courts, bad_lines }) == (text, rules_in(text))
}

fn rows_read(text: Str, known: Catalog) -> Rows {
  docket = input.read(text, known) catch e {
    return Rows { bad_lines: e.mistakes.map(mistake => mistake.line) }
  }

  Rows { entries: docket.entries }
}

test "each line of a damaged rules file is read as the model reads it, or is rejected" {
  expect rules_in(sample_rules).bad_lines == []
  expect rules_in(sample_rules).courts.map(court => court.holidays.size) == [2, 2]
  for_each_damage(sample_rules, text => expect_rules_as_modeled(text))
}

test "each row of a damaged docket is read as the model reads it, or is rejected" {
  var known = Catalog()
  expect known.add_file(sample_rules) == []
  expect rows_in(sample_docket, known.courts).entries.size == 2
  for_each_damage(sample_docket, text => {
    expect (text, rows_read(text, known)) == (text, rows_in(text, known.courts))
  })
}

// This doesn't rely on the model, which could share a mistake with the program.
test "two lines that have run together are rejected, unless the first is blank or a comment" {
  lines = sample_rules.lines()
  for at in 1..lines.size {
    if lines[at - 1] == "" or lines[at - 1].starts_with("#") or lines[at] == "" { continue }
    text = lines[..at].join("\n") + each("", " ", "\r") + lines[at..].join("\n")
    var known = Catalog()
    expect known.add_file(text).first()?.line == at
  }
}

fn characters_with(property: Str) -> List<Char> {
  var found = List<Char>()
  ranges = unicode.property_ranges(property) else panic("Unicode has this property")
  for range in ranges.chunks(2) {
    for code in range[0]..=range[1] {
      found.push(Char.of(u32(code)) else panic("it's a character"))
    }
  }

  found
}

fn catalog_of(text: Str) -> (List<Court>, List<catalog.Mistake>) {
  var known = Catalog()
  mistakes = known.add_file(text)
  (known.courts, mistakes)
}

// This doesn't rely on the model either.
test "what can't be seen in front of a line doesn't change how it's read" {
  lines = sample_rules.lines() + ["[West] x: May 1", "x: May 32", "July 4"]
  expected = catalog_of(lines.join("\n"))
  for c in characters_with("Default_Ignorable_Code_Point") + [' ', '\t', '\u{a0}', '\u{3000}'] {
    for start in ["{c}", "{c} {c}"] {
      expect (start, catalog_of(start + lines.join("\n{start}"))) == (start, expected)
    }
  }
}

// The characters of these Unicode categories that can be seen.
fn visible_characters(categories: [Str]) -> List<Char> {
  categories
    .flat_map(name => characters_with(name))
    .filter(c => not unicode.is_default_ignorable(c))
}

test "no mark in front of a holiday leaves it counting, and any but # is rejected with a hint" {
  (gap, name) = (each("", " "), each("x", ""))
  for c in visible_characters(["P", "S", "M", "Nl", "No", "Cf"]).filter(c => c != '#') {
    (found, mistakes) = catalog_of("[A]\n{gap}{c}{gap}{name}: July 4")
    hints =
      mistakes.map(mistake => (mistake.line, mistake.reason.contains("comments begin with #")))
    expect (c, found, hints) == (c, [Court { name: "A", holidays: [] }], [(2, true)])
  }
}

test "every letter and digit can begin a holiday's name" {
  for c in visible_characters(["L", "Nd"]) {
    expect (c, catalog_of("[A]\n{c}: Easter"))
      == (c, ([Court { name: "A", holidays: [:yearly(:easter(0), every_year)] }], []))
  }
}

test "no line with the word open in its name closes a day, and any name can open one" {
  rule = each(
    "2027-06-01",
    "2027-06-01 through 2027-06-04",
    "June 1, from 2027",
    "December 21 through January 7",
    "1 day after the last Monday of May",
    "Easter",
    "open 2027-06-01",
  )

  word = each("open", "Open", "OPEN", "oPEn")
  with_word = ["", "Court ", "Re-", "2", "Opening (", "Tribunal\u{a0}", "Court’s_"].flat_map(
    start => ["", " ", " day", "2", ")", "’s", "\u{200b}", "—late"].map(end => "{start}{word}{end}")
  )

  without_word = [
    "{word}ing of the year",
    "Re{word}",
    "C{word}hagen",
    "é{word}",
    "{word}日",
    "O pen",
  ]
  for name in with_word + without_word {
    (found, mistakes) = catalog_of("[Open Court]\n# Open: {rule}\n{name}: {rule}")
    if with_word.has(name) and not rule.starts_with("open") {
      expect (name, found[0].holidays, mistakes.map(mistake => mistake.line)) == (name, [], [3])
    } else {
      expect (name, found[0].holidays.get(0), mistakes) == (name, grammar.holiday_in(rule), [])
    }
  }
}

test "no line, not even a comment, can hide the next behind a character that isn't text" {
  lines = sample_rules.lines().filter(line => line != "")
  joins = ["Cc", "Zl", "Zp"].flat_map(category => characters_with(category)) + ['\u{feff}']
  for c in joins.filter(c => c is not '\t' | '\n') {
    for at in 1..lines.size {
      text = "{lines[..at].join("\n")}{c}{lines[at..].join("\n")}"
      expect (Int(c), catalog_of(text).1.first()?.line) == (Int(c), some(at))
    }
  }
}

// Every text of up to `most` of these pieces, apart from the empty one.
fn texts_of(pieces: [Str], most: Int) -> List<Text> {
  if most == 0 { return [] }
  rests = [""] + texts_of(pieces, most - 1)
  pieces.flat_map(first => rests.map(rest => "{first}{rest}"))
}

test "whatever a court's line is, it's rejected if anything follows it" {
  accepted = texts_of(["[", "]", "a"], 7).filter(line => catalog_of(line).1.is_empty())
  expect ["[a]", "[a[a]]", "[[a]a]", "[[][a]]"].all(line => accepted.has(line))

  for more in texts_of(["[", "]", "a", " x: May 1"], 3) {
    for line in accepted {
      expect (line, more, catalog_of(line + more).1.map(mistake => mistake.line))
        == (line, more, [1])
    }
  }
}

// This doesn't rely on the model. It comments out every choice of a file's lines.
test "commenting lines out never gives a court another's holiday, and just strays are rejected" {
  marks = each("#", "# ", "## ", " # #\t", "#\u{a0}", "\u{200b}#\u{200b}")
  sample = [("[A]", 2), ("[ B [2] ]", 2), ("[C]", 1)]
  for chosen in 0..1 << 8 {
    var lines = List<Text>(), kept = List<Court>(), strays = List<Int>()
    for (heading, holiday_count) in sample {
      is_court_out = (chosen >> lines.size & 1) == 1
      lines.push(if is_court_out { marks + heading } else { copy heading })
      if not is_court_out {
        kept.push(Court { name: heading[1..heading.size - 1].trim(), holidays: [] })
      }

      for _ in 0..holiday_count {
        days = lines.size
        is_out = (chosen >> lines.size & 1) == 1
        lines.push("{if is_out { marks } else { "" }}x: {days} days after Easter")
        if is_out { continue }

        if is_court_out {
          strays.push(lines.size)
        } else {
          kept[kept.size - 1].holidays.push(:yearly(:easter(days), every_year))
        }
      }
    }

    if kept.is_empty() and strays.is_empty() { strays.push(1) }  // A file needs a court.
    (found, mistakes) = catalog_of(lines.join("\n"))
    expect (lines, found, mistakes.map(mistake => mistake.line)) == (lines, kept, strays)
  }
}
