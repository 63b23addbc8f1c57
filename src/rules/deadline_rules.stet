// Parses a docket entry's rule:
//
//     NUMBER court|calendar days [after|before EVENT]
//       [, moved forward|back past weekends and holidays] [, plus NUMBER calendar days]
pub module

import calendar/deadlines { CourtDays, Direction, ExtraDays, Rule }
import ./phrase { BadRule, Phrase }

pub fn parse(text: Str) -> Rule fails BadRule {
  var words = Phrase(text)
  count = words.accept_number() else fail words.expected("a number of days")
  is_court_days = words.accept("court")
  if not (is_court_days or words.accept("calendar")) {
    fail words.expected("\"court\" or \"calendar\"")
  }

  words.need_days()
  direction = read_direction(edit words)
  moved = read_move(edit words)
  extra_days = read_extra_days(edit words)
  words.need_end()

  if not is_court_days {
    return Rule { period: :calendar_days(count, direction, moved), extra_days }
  }

  court_days = CourtDays.of(count) else fail BadRule { reason: "court days are counted from one" }
  Rule { period: :court_days(court_days, direction, moved), extra_days }
}

pub fn is_rule(text: Str) -> Bool {
  // Most of what's asked about is notes, and this is much quicker than failing to parse them.
  if not text.lower_ascii().contains("day") { return false }

  _ = parse(text) catch _ { return false }
  true
}

// Whether `start`, a comma and `rest` are together a rule. `rest` has to be trimmed.
pub fn is_split_rule(start: Str, rest: Str) -> Bool {
  // Only these words can follow a comma, and looking for them saves parsing every rule twice.
  ["moved", "plus"].any(word => rest.first_bytes(word.size).equals_no_case_ascii(word))
    and is_rule("{start},{rest}")
}

fn read_direction(edit words: Phrase) -> Direction {
  is_before = words.accept("before")
  if is_before or words.accept("after") { skip_event(edit words) }
  if is_before { :earlier } else { :later }
}

// An event's name is single words joined by "of", as in "service of the complaint". If any text
// would do, "after service plus three days" would lose its three days without a word of warning.
fn skip_event(edit words: Phrase) {
  loop {
    _ = words.accept("the")
    if not is_name(words.peek()) { fail words.expected("the event's name") }
    words.skip()
    if not words.accept("of") { return }
  }
}

fn is_name(word: Str) -> Bool {
  not word.is_empty() and word.bytes.all(byte => byte.is_letter() or byte is '-' | '\'')
}

fn read_move(edit words: Phrase) -> Direction? {
  if words.peek() == "," and words.peek(ahead: 1) == "plus" { return none }
  if not words.accept(",") and words.peek() != "moved" { return none }

  if not words.accept("moved") { fail words.expected("\"moved\" or \"plus\"") }
  is_forward = words.accept("forward")
  if not (is_forward or words.accept("back") or words.accept("backward")) {
    fail words.expected("\"forward\" or \"back\"")
  }

  words.need("past weekends and holidays")
  if is_forward { :later } else { :earlier }
}

fn read_extra_days(edit words: Phrase) -> ExtraDays? {
  if not words.accept(",") { return none }

  words.need("plus")
  count = words.accept_number() else fail words.expected("a number of extra days")
  words.need("calendar")
  words.need_days()
  extra_days = ExtraDays.of(count) else fail BadRule { reason: "extra days are counted from one" }
  extra_days
}
