// Reads rules files, and finds a court by its name. A file has one or more courts, each like this:
//
//     # A comment
//     [Court's name]
//     Holiday's name: rule
pub module

import unicode
import calendar/courts { Court, CourtId }
import ./holiday_rules
import ./phrase { BadRule }

// Something that's wrong in an input file. Lines are counted from 1.
pub data Mistake { line: Int, reason: Text }

pub type Catalog { pub readonly courts: List<Court> = [], ids: Map<Text, CourtId> = Map() }
  claim every _, id in @ids { id < @courts.size }

pub fn Catalog.new() -> Catalog { Catalog {} }

pub fn Catalog.find(self, name: Str) -> CourtId? {
  claim if result is some(id) { id < @courts.size }

  @ids.get(unicode.name_key(name))
}

// Adds a file's courts, and returns all of its mistakes. A court with a mistake is still added, so
// that its docket entries can be checked, but it's missing a holiday and mustn't be counted on.
pub fn Catalog.add_file(edit self, text: Str) -> List<Mistake> {
  var mistakes = List<Mistake>(), current: CourtId? = none
  for index, whole_line in text.trim_prefix("\u{feff}").lines() {
    line = unicode.trim(whole_line)
    if line.is_empty() or line.starts_with("#") { continue }

    if heading(line) is some(name) {
      current = @courts.size
      if not @add_court(name) {
        mistakes.push(Mistake { line: index + 1, reason: "the court \"{name}\" already has rules" })
      }
    } else {
      @add_holiday(current, line) catch e {
        mistakes.push(Mistake { line: index + 1, reason: e.reason })
      }
    }
  }

  if current is none and mistakes.is_empty() {
    mistakes.push(Mistake { line: 1, reason: "the file has no [court] line" })
  }

  mistakes
}

fn heading(line: Str) -> Str? {
  name = unicode.trim(try (try line.strip_prefix("[")).strip_suffix("]"))
  if name.is_empty() { none } else { name }
}

// Returns false if the name is taken, in which case it still finds the earlier court.
fn Catalog.add_court(edit self, name: Str) -> Bool {
  id = @courts.size
  @courts.push(Court { name, holidays: [] })
  @ids.get_or_insert(unicode.name_key(name), id) == id
}

fn Catalog.add_holiday(edit self, court: CourtId?, line: Str) {
  (_, some(rule)) = line.cut(':')
    else fail BadRule { reason: "expected \"[court]\" or \"holiday's name: rule\"" }

  id = court else fail BadRule { reason: "this holiday has no [court] line above it" }
  @courts[id].holidays.push(holiday_rules.parse(rule))
}
