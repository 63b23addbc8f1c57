// Which days each court is open. A court-year's holidays are expanded when they're first needed,
// and kept until the memory cap forces out the least recently used.
pub module

import lru
import ./dates { Day, Year }
import ./holidays { CalendarLine, HolidaySet }

pub data Court { name: Text, lines: List<CalendarLine> }

// A position in the list of courts.
pub type CourtId = Size

type CourtYear { court: CourtId, year: Year }

// A HolidaySet takes about 175 bytes with its key and its place in the cache, and twice that just
// after the cache's lists have doubled. While they grow, the old lists are there too.
pub const bytes_per_set = 600

pub type MemoryCap = Int where it >= bytes_per_set

pub type Calendars {
  pub readonly courts: List<Court>,
  pub readonly memory_cap: MemoryCap,
  pub readonly expansions: Int = 0,  // how many times a court-year has been worked out
  sets: lru.Lru<CourtYear, HolidaySet>,
}
  claim lru.is_well_formed(@sets) and lru.is_within_limits(@sets)
  claim @sets.max_entries == @memory_cap / bytes_per_set

  // The sets that are kept fit in the cap.
  claim @sets.size() * bytes_per_set <= @memory_cap

  // A set that's kept is the right one for its court and year.
  claim every key: CourtYear {
    if lru.value_of(@sets, key) is some(set) {
      key.court < @courts.size and set.year == key.year and set.is_for(@courts[key.court].lines)
    }
  }

pub fn Calendars.new(take courts: List<Court>, memory_cap: MemoryCap) -> Calendars {
  claim result.courts == old courts and result.memory_cap == memory_cap

  sets = lru.Lru<CourtYear, HolidaySet>.new(memory_cap / bytes_per_set, memory_cap)
  Calendars { courts, memory_cap, sets }
}

// A court day is a Monday to Friday that isn't one of the court's holidays.
pub spec fn is_court_day(court: Court, day: Int) -> Bool {
  dates.earliest_day <= day <= dates.latest_day
    and dates.date_of(day).weekday() <= 5
    and not holidays.is_holiday(court.lines, day)
}

pub fn Calendars.is_open(edit self, court: CourtId, day: Day) -> Bool {
  require court < @courts.size
  claim @courts == old @courts
  claim result == is_court_day(@courts[court], day)

  if dates.weekday(day) >= dates.saturday { return false }
  not @holiday_set(CourtYear { court, year: dates.date_of(day).year }).has(day)
}

fn Calendars.holiday_set(edit self, key: CourtYear) -> HolidaySet {
  require key.court < @courts.size
  claim @courts == old @courts
  claim result.year == key.year and result.is_for(@courts[key.court].lines)

  if @sets.get(key) is some(kept) { return kept }

  set = holidays.expand(@courts[key.court].lines, key.year)
  @expansions += 1
  _ = @sets.put(key, set, weight: bytes_per_set)  // A MemoryCap always has room for one.
  set
}
