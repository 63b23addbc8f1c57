// Why a row that was rewritten is read as the same entry, with its new deadline.
part of output

spec fn is_updated(entry: Entry, original: Entry, day: Day) -> Bool {
  entry.court == original.court
    and entry.event == original.event
    and entry.rule == original.rule
    and entry.deadline == some(day)
}

proof fn rows_keep_entries(
  again: [Entry],
  first: [Entry],
  after: [List<Text>],
  before: [List<Text>],
  columns: Columns,
  known: Catalog,
  days: [Day],
) {
  claim if columns.has_own_deadline()
      and are_rewritten(input.filled(after), input.filled(before), columns.deadline, days)
      and input.are_read_from(first, before, columns, known)
      and input.are_read_from(again, after, columns, known) {
    every at, entry in again { is_updated(entry, first[at], days[at]) }
  } by {
    prove every at, entry in again { is_updated(entry, first[at], days[at]) } by {
      row_keeps_entry(
        entry,
        first[at],
        input.filled(after)[at],
        input.filled(before)[at],
        columns,
        known,
        days[at],
      )
    }
  }
}

proof fn row_keeps_entry(
  entry: Entry,
  original: Entry,
  after: [Text],
  before: [Text],
  columns: Columns,
  known: Catalog,
  day: Day,
) {
  require columns.has_own_deadline(),
    is_row_rewritten(after, before, columns.deadline, day),
    input.is_read_from(original, before, columns, known),
    input.is_read_from(entry, after, columns, known)
  claim is_updated(entry, original, day)

  prove after[columns.court] == before[columns.court]
  prove after[columns.event_date] == before[columns.event_date]
  prove after[columns.rule] == before[columns.rule]
}
