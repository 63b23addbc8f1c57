// Recomputes a docket's deadlines, and finds the ones that moved.
pub module

import calendar/courts { Calendars, Court, CourtId }
import calendar/dates { Day }
import calendar/deadlines { Problem, Rule }

pub data Entry {
  line: Size,  // where it starts in the file
  row: Size,   // its number as a CSV row, which is less if earlier cells have line breaks
  id: Text,
  court: CourtId,
  event: Day,
  rule: Rule,
  deadline: Day?,  // what the docket says now, or none for a new entry
}

// `at` is the entry's position, and `days` is negative if its deadline is now earlier.
pub data Move { at: Size, from: Day, to: Day, days: Int }

// There's a deadline for each entry, in the same order.
pub data Outcome { deadlines: List<Day>, moves: List<Move> }

// The entry on this line has no deadline.
pub data BadEntry { line: Size, problem: Problem }

pub data BadEntries { entries: List<BadEntry> }

spec fn due(all_courts: [Court], entry: Entry) -> Day? {
  if entry.court >= all_courts.size { return none }
  deadlines.due_day(all_courts[entry.court], entry.event, entry.rule)
}

// Each entry that has no deadline, in order, with the reason.
spec fn bad_entries(all_courts: [Court], entries: [Entry]) -> [BadEntry] {
  entries.filter_map(entry => BadEntry {
    line: entry.line,
    problem: try deadlines.problem_with(try all_courts.get(entry.court), entry.event, entry.rule),
  })
}

pub spec fn are_due(all_courts: [Court], entries: [Entry], days: [Day]) -> Bool {
  entries.size == days.size
    and every at, entry in entries { due(all_courts, entry) == some(days[at]) }
}

pub spec fn is_up_to_date(all_courts: [Court], entries: [Entry]) -> Bool {
  every entry in entries {
    entry.deadline is not none and entry.deadline == due(all_courts, entry)
  }
}

// Whether `moves` has each entry whose deadline differs, once and in order, and no other.
spec fn lists_moves(moves: [Move], entries: [Entry], days: [Day]) -> Bool {
  entries.size == days.size
    and (every move in moves {
      move.at < entries.size
        and entries[move.at].deadline == some(move.from)
        and move.to == days[move.at]
        and move.from + move.days == move.to
        and move.days != 0
    })
    and (every at in 0..entries.size {
      if entries[at].deadline is some(from) and from != days[at] {
        any move in moves { move.at == at }
      }
    })
    and every at in 1..moves.size { moves[at - 1].at < moves[at].at }
}

pub fn recompute(edit calendars: Calendars, entries: [Entry]) -> Outcome fails BadEntries {
  proved require every entry in entries { entry.court < calendars.courts.size }
  claim calendars.courts == old calendars.courts
  claim fails == any entry in entries { due(calendars.courts, entry) is none }
  claim if fails BadEntries(bad) { bad.entries == bad_entries(calendars.courts, entries) }
  claim if succeeds {
    lists_moves(result.moves, entries, result.deadlines)
      and are_due(calendars.courts, entries, result.deadlines)
  }

  // Nothing that has to precede a trial is due once it has begun, nor is an answer before service.
  claim if succeeds {
    every at, entry in entries {
      deadlines.is_on_counted_side(entry.event, entry.rule.period, result.deadlines[at])
    }
  }

  // If the docket holds what an earlier run gave with these courts, nothing changes.
  claim if is_up_to_date(calendars.courts, entries) {
    succeeds
      and result.moves.is_empty()
      and every at in 0..entries.size { entries[at].deadline == some(result.deadlines[at]) }
  }

  var days = List<Day>(), refused = List<BadEntry>()
  for at, entry in entries {
    invariant calendars.courts == old calendars.courts
    invariant refused == bad_entries(calendars.courts, entries[..at])
    invariant if refused.is_empty() {
      are_due(calendars.courts, entries[..at], days)
    } else {
      any done in 0..at { due(calendars.courts, entries[done]) is none }
    }

    day = deadlines.deadline(edit calendars, entry.court, entry.event, entry.rule) catch problem {
      refused.push(BadEntry { line: entry.line, problem })
      continue
    }

    days.push(day)
  }

  if not refused.is_empty() { fail BadEntries { entries: refused } }

  moves = find_moves(entries, days)
  Outcome { deadlines: days, moves }
}

fn find_moves(entries: [Entry], days: [Day]) -> List<Move> {
  require entries.size == days.size
  claim lists_moves(result, entries, days)

  var moves = List<Move>()
  for at, entry in entries {
    invariant lists_moves(moves, entries[..at], days[..at])

    if entry.deadline is some(from) and from != days[at] {
      moves.push(Move { at, from, to: days[at], days: days[at] - from })
    }
  }

  moves
}
