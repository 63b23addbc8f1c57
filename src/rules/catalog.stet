// Reads rules files, and finds a court by its name. A file has one or more courts, each like this:
//
//     # A comment
//     [Court's name]
//     Holiday's name: rule
pub module

import unicode
import calendar/courts { Court, CourtId }
import calendar/holidays { CalendarLine }
import ./holiday_rules
import ./mistakes { Mistake }

pub type Catalog { pub readonly courts: List<Court> = [], ids: Map<Text, CourtId> = Map() }
  claim every key, id in @ids {
    id < @courts.size and unicode.name_key(@courts[id].name) == key
  }
  claim every court in @courts { @ids.has(unicode.name_key(court.name)) }

pub fn Catalog.new() -> Catalog { Catalog {} }

pub spec fn is_named(court: Court, name: Str) -> Bool {
  unicode.name_key(court.name) == unicode.name_key(name)
}

pub fn Catalog.find(self, name: Str) -> CourtId? {
  claim if result is some(id) { id < @courts.size and is_named(@courts[id], name) }
  claim if result is none {
    every court in @courts { not is_named(court, name) }
  }

  @ids.get(unicode.name_key(name))
}

// Adds a file's courts, and returns all of its mistakes. A court with a mistake is still added, so
// that its docket entries can be checked, but it's missing a line and mustn't be counted on.
pub fn Catalog.add_file(edit self, text: Str) -> List<Mistake> {
  spec all_lines = text.lines().map(line => read_line(line))

  // A line that can't be read is never skipped.
  claim every index, line in all_lines {
    if line is :unreadable(_) {
      any mistake in result { mistake.line == index + 1 }
    }
  }

  // A file that's accepted adds just its own courts, each with just the calendar below its name.
  claim if result.is_empty() { adds_courts(@courts, old @courts, all_lines) }

  // Nor does a court get a line from below a name that's commented out.
  claim every index, line in all_lines {
    if line is :calendar_line(_) and ends_in_commented_court(all_lines[..index]) {
      any mistake in result { mistake.line == index + 1 }
    }
  }

  // No calendar is hidden behind another of the same name, in this file or an earlier one.
  claim if result.is_empty() and (old self).finds_each_court() { @finds_each_court() }

  lines = text.lines().map(line => read_line(line))
  var mistakes = List<Mistake>(), section = Section.top
  for index, line in lines {
    invariant every done in 0..index {
      if lines[done] is :unreadable(_) {
        any mistake in mistakes { mistake.line == done + 1 }
      }
    }

    invariant every done in 0..index {
      if lines[done] is :calendar_line(_) and ends_in_commented_court(lines[..done]) {
        any mistake in mistakes { mistake.line == done + 1 }
      }
    }

    invariant @courts.size == old @courts.size + count_courts(lines[..index])
    invariant (section is :commented_court) == ends_in_commented_court(lines[..index])
    invariant if section is :court(id) { old @courts.size <= id and id == @courts.size - 1 }
    invariant if mistakes.is_empty() { adds_courts(@courts, old @courts, lines[..index]) }
    invariant if mistakes.is_empty() and (old self).finds_each_court() { @finds_each_court() }

    if @add_line(edit section, line) is some(reason) {
      mistakes.push(Mistake { line: index + 1, reason })
    }
  }

  if not lines.any(line => line is :court(_)) and mistakes.is_empty() {
    mistakes.push(Mistake { line: 1, reason: "the file has no [court] line" })
  }

  mistakes
}

spec fn Catalog.finds_each_court(self) -> Bool {
  every id, court in @courts { @find(court.name) == some(id) }
}

spec fn count_courts(lines: [Line]) -> Int { lines.count(line => line is :court(_)) }

// Whether the last court's name in these lines is one that's commented out.
spec fn ends_in_commented_court(lines: [Line]) -> Bool {
  last = lines.last() else return false
  if last is :court(_) { return false }
  last is :commented_court or ends_in_commented_court(lines[..lines.size - 1])
}

// The calendar lines that have exactly `nth` courts' names above them, in order.
spec fn calendar_below(lines: [Line], nth: Int) -> [CalendarLine] {
  claim if nth > count_courts(lines) { result.size == 0 }

  last = lines.last() else return []
  above = lines[..lines.size - 1]
  earlier = calendar_below(above, nth)
  if last is :calendar_line(calendar_line) and count_courts(above) == nth {
    earlier + [calendar_line]
  } else {
    earlier
  }
}

// Whether `after` is `before` and then the courts in these lines, and no calendar line was left
// over.
spec fn adds_courts(after: [Court], before: [Court], lines: [Line]) -> Bool {
  after.size == before.size + count_courts(lines)
    and after[..before.size] == before
    and calendar_below(lines, 0).size == 0
    and (every id in before.size..after.size {
      after[id].lines == calendar_below(lines, id - before.size + 1)
    })
    and every at, line in lines {
      if line is :court(name) { after[before.size + count_courts(lines[..at])].name == name }
    }
}

// What one line of a rules file says.
type Line =
  | nothing
  | court(name: Text)
  | commented_court
  | calendar_line(CalendarLine)
  | unreadable(reason: Text)

fn read_line(whole_line: Str) -> Line {
  // The first character that can be seen says what kind of line it is. Pasted text may begin with a
  // zero-width space, and each of several files that were joined with a byte-order mark.
  (_, from_first_seen) = unicode.split_prefix_where(whole_line, c => is_unseen(c))
  line = unicode.trim(from_first_seen)

  // What follows one would be lost in a comment or a name, though an editor shows it as a line.
  if line.chars.any(c => c is '\u{b}'..='\r' | '\u{85}' | '\u{2028}' | '\u{2029}') {
    return :unreadable("this line has a line break that isn't LF or CR LF")
  }

  // So would what follows one of these, which show where files were joined or damaged.
  if line.chars.any(c => c != '\t' and c is '\u{0}'..='\u{1f}' | '\u{7f}'..='\u{9f}' | '\u{feff}') {
    return :unreadable("this line has a control character or a byte-order mark inside it")
  }

  if line.is_empty() { return :nothing }
  if line.starts_with("#") {
    (_, comment) = unicode.split_prefix_where(line, c => c == '#' or is_unseen(c))
    return if heading(comment) is none { :nothing } else { :commented_court }
  }

  if heading(line) is some(name) { return :court(name) }

  (label, some(rule)) =
    line.cut(':') else return :unreadable("expected \"[court]\" or \"holiday's name: rule\"")

  // Taking this for a holiday would give the court's holidays to the court above it.
  if line.starts_with("[") {
    return :unreadable("expected \"[court]\" alone on its line (comments begin with #)")
  }

  // Any other mark, such as ";" or "//", may have been meant to comment the holiday out.
  if not begins_with_letter_or_digit(line) {
    return :unreadable(
      "a holiday's name has to begin with a letter or a digit (comments begin with #)"
    )
  }

  calendar_line = holiday_rules.parse(rule) catch e { return :unreadable(e.reason) }
  if calendar_line is not :opening(_) and says_open(label) {
    return :unreadable(
      `this line closes days, but its name says "open"`
        + ` (an opening is written like "Special sitting: open 2027-06-01")`
    )
  }

  :calendar_line(calendar_line)
}

fn says_open(name: Str) -> Bool {
  words = unicode.split_where(name, c => not unicode.is_letter(c))
  words.any(word => word.equals_no_case_ascii("open"))
}

fn is_unseen(c: Char) -> Bool { c.is_space() or unicode.is_default_ignorable(c) }

fn begins_with_letter_or_digit(line: Str) -> Bool {
  line.chars.first() is some(c) and (unicode.is_letter(c) or unicode.is_digit(c))
}

fn heading(line: Str) -> Str? {
  name = unicode.trim(try (try line.strip_prefix("[")).strip_suffix("]"))
  if name.is_empty() or not has_paired_brackets(name) { none } else { name }
}

fn has_paired_brackets(name: Str) -> Bool {
  var depth = 0
  for byte in name.bytes {
    if byte == '[' { depth += 1 }
    if byte == ']' { depth -= 1 }
    if depth < 0 { return false }
  }

  depth == 0
}

// The part of a file that a line is in, which is set by the nearest court's name above it.
type Section = top | court(CourtId) | commented_court

// Returns why the line is a mistake, if it is.
fn Catalog.add_line(edit self, edit section: Section, line: Line) -> Text? {
  match line {
    :nothing => none
    :unreadable(reason) => reason
    :court(name) => {
      section = :court(@courts.size)
      if @add_court(name) { none } else { "the court \"{name}\" already has rules" }
    }
    :commented_court => {
      section = :commented_court
      none
    }
    :calendar_line(calendar_line) => match section {
      :top => "this holiday has no [court] line above it"
      :commented_court => "this holiday's court is commented out"
      :court(id) => {
        @courts[id].lines.push(calendar_line)
        none
      }
    }
  }
}

// Returns false if the name is taken, in which case it still finds the earlier court.
fn Catalog.add_court(edit self, name: Str) -> Bool {
  id = @courts.size
  @courts.push(Court { name, lines: [] })
  @ids.get_or_insert(unicode.name_key(name), id) == id
}
