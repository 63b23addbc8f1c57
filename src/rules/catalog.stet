// Gathers the courts of rules files, each with its own lines, and finds a court by its name.
pub module

import unicode
import calendar/courts { Court, CourtId }
import calendar/holidays { CalendarLine }
import ./file_lines { FileLine }
import ./mistakes { Mistake }

pub type Catalog { pub readonly courts: List<Court> = [], ids: Map<Text, CourtId> = Map() }
  claim every key, id in @ids {
    id < @courts.size and unicode.name_key(@courts[id].name) == key
  }
  claim every court in @courts { @ids.has(unicode.name_key(court.name)) }

pub fn Catalog.new() -> Catalog { Catalog {} }

pub spec fn is_named(court: Court, name: Str) -> Bool {
  unicode.name_key(court.name) == unicode.name_key(name)
}

pub fn Catalog.find(self, name: Str) -> CourtId? {
  claim if result is some(id) { id < @courts.size and is_named(@courts[id], name) }
  claim if result is none {
    every court in @courts { not is_named(court, name) }
  }

  @ids.get(unicode.name_key(name))
}

// Adds a file's courts, and returns all of its mistakes. A court with a mistake is still added, so
// that its docket entries can be checked, but it's missing a line and mustn't be counted on.
pub fn Catalog.add_file(edit self, text: Str) -> List<Mistake> {
  spec all_lines = text.lines().map(line => file_lines.parse(line))

  // A line that can't be read is never skipped.
  claim every index, line in all_lines {
    if line is :unreadable(_) {
      any mistake in result { mistake.line == index + 1 }
    }
  }

  // A file that's accepted adds just its own courts, each with just the calendar below its name.
  claim if result.is_empty() { adds_courts(@courts, old @courts, all_lines) }

  // Nor does a court get a line from below a name that's commented out.
  claim every index, line in all_lines {
    if line is :calendar_line(_) and ends_in_commented_court(all_lines[..index]) {
      any mistake in result { mistake.line == index + 1 }
    }
  }

  // No calendar is hidden behind another of the same name, in this file or an earlier one.
  claim if result.is_empty() and (old self).finds_each_court() { @finds_each_court() }

  lines = text.lines().map(line => file_lines.parse(line))
  var mistakes = List<Mistake>(), section = Section.top
  for index, line in lines {
    invariant every done in 0..index {
      if lines[done] is :unreadable(_) {
        any mistake in mistakes { mistake.line == done + 1 }
      }
    }

    invariant every done in 0..index {
      if lines[done] is :calendar_line(_) and ends_in_commented_court(lines[..done]) {
        any mistake in mistakes { mistake.line == done + 1 }
      }
    }

    invariant @courts.size == old @courts.size + count_courts(lines[..index])
    invariant (section is :commented_court) == ends_in_commented_court(lines[..index])
    invariant if section is :court(id) { old @courts.size <= id and id == @courts.size - 1 }
    invariant if mistakes.is_empty() { adds_courts(@courts, old @courts, lines[..index]) }
    invariant if mistakes.is_empty() and (old self).finds_each_court() { @finds_each_court() }

    if @add_line(edit section, line) is some(reason) {
      mistakes.push(Mistake { line: index + 1, reason })
    }
  }

  if not lines.any(line => line is :court(_)) and mistakes.is_empty() {
    mistakes.push(Mistake { line: 1, reason: "the file has no [court] line" })
  }

  mistakes
}

spec fn Catalog.finds_each_court(self) -> Bool {
  every id, court in @courts { @find(court.name) == some(id) }
}

spec fn count_courts(lines: [FileLine]) -> Int { lines.count(line => line is :court(_)) }

// Whether the last court's name in these lines is one that's commented out.
spec fn ends_in_commented_court(lines: [FileLine]) -> Bool {
  last = lines.last() else return false
  if last is :court(_) { return false }
  last is :commented_court or ends_in_commented_court(lines[..lines.size - 1])
}

// The calendar lines that have exactly `nth` courts' names above them, in order.
spec fn calendar_below(lines: [FileLine], nth: Int) -> [CalendarLine] {
  claim if nth > count_courts(lines) { result.size == 0 }

  last = lines.last() else return []
  above = lines[..lines.size - 1]
  earlier = calendar_below(above, nth)
  if last is :calendar_line(calendar_line) and count_courts(above) == nth {
    earlier + [calendar_line]
  } else {
    earlier
  }
}

// Whether `after` is `before` and then the courts in these lines, and no calendar line was left
// over.
spec fn adds_courts(after: [Court], before: [Court], lines: [FileLine]) -> Bool {
  after.size == before.size + count_courts(lines)
    and after[..before.size] == before
    and calendar_below(lines, 0).size == 0
    and (every id in before.size..after.size {
      after[id].lines == calendar_below(lines, id - before.size + 1)
    })
    and every at, line in lines {
      if line is :court(name) { after[before.size + count_courts(lines[..at])].name == name }
    }
}

// The part of a file that a line is in, which is set by the nearest court's name above it.
type Section = top | court(CourtId) | commented_court

// Returns why the line is a mistake, if it is.
fn Catalog.add_line(edit self, edit section: Section, line: FileLine) -> Text? {
  match line {
    :nothing => none
    :unreadable(reason) => reason
    :court(name) => {
      section = :court(@courts.size)
      if @add_court(name) { none } else { "the court \"{name}\" already has rules" }
    }
    :commented_court => {
      section = :commented_court
      none
    }
    :calendar_line(calendar_line) => match section {
      :top => "this holiday has no [court] line above it"
      :commented_court => "this holiday's court is commented out"
      :court(id) => {
        @courts[id].lines.push(calendar_line)
        none
      }
    }
  }
}

// Returns false if the name is taken, in which case it still finds the earlier court.
fn Catalog.add_court(edit self, name: Str) -> Bool {
  id = @courts.size
  @courts.push(Court { name, lines: [] })
  @ids.get_or_insert(unicode.name_key(name), id) == id
}
