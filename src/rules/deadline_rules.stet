// Parses a docket entry's rule:
//
//     NUMBER court|calendar days [after|before EVENT]
//       [, moved forward|back past weekends and holidays] [, plus NUMBER calendar days]
pub module

import calendar/deadlines { CourtDays, Direction, ExtraDays, Rule }
import ./phrase { BadRule, Phrase }

// All that may follow a comma, each at most once and in this order. A clause is named for its first
// word. To add one, give it a row here, and the compiler will ask for its arm in `parse`.
table Clause | needs_comma: Bool {
  moved      | false
  plus       | true
}

// For each number of clauses that have been passed, the first words of those that are left.
const words_left = List.filled_by(Clause.all.size, passed => {
  phrase.quoted_list(Clause.all[passed..].map(clause => clause.name), "or")
})

pub fn parse(text: Str) -> Rule fails BadRule {
  var words = Phrase(text)
  count = words.accept_number() else fail words.expected("a number of days")
  is_court_days = words.accept("court")
  if not (is_court_days or words.accept("calendar")) {
    fail words.expected("\"court\" or \"calendar\"")
  }

  words.need_days()
  direction = read_direction(edit words)

  var moved: Direction? = none, extra_days: ExtraDays? = none, clauses_passed = 0
  while accept_clause(edit words, clauses_passed) is some(clause) {
    clauses_passed = Int(clause) + 1
    match clause {
      :moved => moved = read_move(edit words)
      :plus => extra_days = read_extra_days(edit words)
    }
  }

  words.need_end()

  if not is_court_days {
    return Rule { period: :calendar_days(count, direction, moved), extra_days }
  }

  court_days = CourtDays.of(count) else fail BadRule { reason: "court days are counted from one" }
  Rule { period: :court_days(court_days, direction, moved), extra_days }
}

pub fn is_rule(text: Str) -> Bool {
  // Most of what's asked about is notes, and this is much quicker than failing to parse them.
  if not text.lower_ascii().contains("day") { return false }

  _ = parse(text) catch _ { return false }
  true
}

// Whether `start`, a comma and `rest` are together a rule. `rest` has to be trimmed.
pub fn is_split_rule(start: Str, rest: Str) -> Bool {
  // Looking for a clause's first word saves parsing every rule twice.
  Clause.all.any(clause => rest.first_bytes(clause.name.size).equals_no_case_ascii(clause.name))
    and is_rule("{start},{rest}")
}

fn read_direction(edit words: Phrase) -> Direction {
  is_before = words.accept("before")
  if is_before or words.accept("after") { skip_event(edit words) }
  if is_before { :earlier } else { :later }
}

// An event's name is single words joined by "of", as in "service of the complaint". If any text
// would do, "after service plus three days" would lose its three days without a word of warning.
fn skip_event(edit words: Phrase) {
  loop {
    _ = words.accept("the")
    if not is_name(words.peek()) { fail words.expected("the event's name") }
    words.skip()
    if not words.accept("of") { return }
  }
}

fn is_name(word: Str) -> Bool {
  not word.is_empty() and word.bytes.all(byte => byte.is_letter() or byte is '-' | '\'')
}

// Moves past the comma and the first word of a clause, if one that hasn't been passed comes next.
fn accept_clause(edit words: Phrase, passed: Size) -> Clause? {
  if words.is_done() or passed == Clause.all.size { return none }

  has_comma = words.accept(",")
  for clause in Clause.all[passed..] {
    if (has_comma or not clause.needs_comma) and words.accept(clause.name) { return clause }
  }

  if has_comma { fail words.expected(words_left[passed]) }
  none
}

fn read_move(edit words: Phrase) -> Direction {
  is_forward = words.accept("forward")
  if not (is_forward or words.accept("back") or words.accept("backward")) {
    fail words.expected("\"forward\" or \"back\"")
  }

  words.need("past weekends and holidays")
  if is_forward { :later } else { :earlier }
}

fn read_extra_days(edit words: Phrase) -> ExtraDays {
  count = words.accept_number() else fail words.expected("a number of extra days")
  words.need("calendar")
  words.need_days()
  ExtraDays.of(count) else fail BadRule { reason: "extra days are counted from one" }
}
