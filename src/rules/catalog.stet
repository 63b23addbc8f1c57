// Reads rules files, and finds a court by its name. A file has one or more courts, each like this:
//
//     # A comment
//     [Court's name]
//     Holiday's name: rule
pub module

import unicode
import calendar/courts { Court, CourtId }
import calendar/holidays { Holiday }
import ./holiday_rules

// Something that's wrong in an input file. Lines are counted from 1.
pub data Mistake { line: Int, reason: Text }

pub type Catalog { pub readonly courts: List<Court> = [], ids: Map<Text, CourtId> = Map() }
  claim every _, id in @ids { id < @courts.size }

pub fn Catalog.new() -> Catalog { Catalog {} }

pub fn Catalog.find(self, name: Str) -> CourtId? {
  claim if result is some(id) { id < @courts.size }

  @ids.get(unicode.name_key(name))
}

// Adds a file's courts, and returns all of its mistakes. A court with a mistake is still added, so
// that its docket entries can be checked, but it's missing a holiday and mustn't be counted on.
pub fn Catalog.add_file(edit self, text: Str) -> List<Mistake> {
  var mistakes = List<Mistake>(), current: CourtId? = none
  for index, line in text.lines() {
    if @add_line(edit current, read_line(line)) is some(reason) {
      mistakes.push(Mistake { line: index + 1, reason })
    }
  }

  if current is none and mistakes.is_empty() {
    mistakes.push(Mistake { line: 1, reason: "the file has no [court] line" })
  }

  mistakes
}

// What one line of a rules file says.
type Line = nothing | court(name: Text) | holiday(Holiday) | unreadable(reason: Text)

fn read_line(whole_line: Str) -> Line {
  // Each of several files that were joined may have begun with a byte-order mark.
  line = unicode.trim(whole_line.trim_prefix("\u{feff}"))

  // What follows one would be lost in a comment or a name, though an editor shows it as a line.
  if line.chars.any(c => c is '\u{b}'..='\r' | '\u{85}' | '\u{2028}' | '\u{2029}') {
    return :unreadable("this line has a line break that isn't LF or CR LF")
  }

  if line.is_empty() or line.starts_with("#") { return :nothing }
  if heading(line) is some(name) { return :court(name) }

  (_, some(rule)) =
    line.cut(':') else return :unreadable("expected \"[court]\" or \"holiday's name: rule\"")

  // Taking this for a holiday would give the court's holidays to the court above it.
  if line.starts_with("[") { return :unreadable("expected \"[court]\" alone on its line") }

  holiday = holiday_rules.parse(rule) catch e { return :unreadable(e.reason) }
  :holiday(holiday)
}

fn heading(line: Str) -> Str? {
  name = unicode.trim(try (try line.strip_prefix("[")).strip_suffix("]"))
  (before, after) = name.cut(']')
  is_closed_early = after is not none and not before.has('[')
  if name.is_empty() or is_closed_early { none } else { name }
}

// Returns why the line is a mistake, if it is. `current` is the file's latest court.
fn Catalog.add_line(edit self, edit current: CourtId?, line: Line) -> Text? {
  match line {
    :nothing => none
    :unreadable(reason) => reason
    :court(name) => {
      current = @courts.size
      if @add_court(name) { none } else { "the court \"{name}\" already has rules" }
    }
    :holiday(holiday) => {
      id = current else return "this holiday has no [court] line above it"
      @courts[id].holidays.push(holiday)
      none
    }
  }
}

// Returns false if the name is taken, in which case it still finds the earlier court.
fn Catalog.add_court(edit self, name: Str) -> Bool {
  id = @courts.size
  @courts.push(Court { name, holidays: [] })
  @ids.get_or_insert(unicode.name_key(name), id) == id
}
