// The cache's memory, which tests in src/calendar aren't allowed to measure.
import bytes
import sim
import calendar/courts { Calendars, Court, MemoryCap }
import calendar/dates
import server/scenarios { run_command, write_file }
import ../main { with_tool }

// Three times as many court-years as the largest of these holds still fit in the calendar.
type SampleCap = Int where courts.bytes_per_set <= it <= 1_600_000

fn empty_cache(cap: MemoryCap) -> Calendars { Calendars([Court { name: "a", lines: [] }], cap) }

// The bytes that a cache asks the heap for, spare capacity and all, as it's filled and then turned
// over twice.
fn heap_used(cap: MemoryCap) -> Int {
  var calendars = empty_cache(cap)
  sim.bytes_allocated(() => {
    for years in 0..3 * (cap / courts.bytes_per_set) {
      _ = calendars.is_open(0, dates.earliest_day + 2 + years * 53 * 7)  // a Monday
    }
  })
}

test "a full cache takes no more memory than its cap" {
  var calendars = empty_cache(600_000)
  for day in 0..dates.day_number(4000, 1, 1) by 100 { _ = calendars.is_open(0, day) }
  expect calendars.expansions > 2000
  expect bytes.memory_size(calendars) is some(size) and size <= 600_000
}

test "each court-year takes no more than its share of a cap, however small" {
  cap = each(1, 2, 3, 17, 129) * courts.bytes_per_set
  var calendars = empty_cache(cap)
  empty = bytes.memory_size(calendars) else panic("it can be measured")
  for day in 0..dates.day_number(2200, 1, 1) by 100 { _ = calendars.is_open(0, day) }
  expect bytes.memory_size(calendars) is some(size) and size - empty <= cap
}

test "a cache whose lists have just doubled is still within its cap" {
  expect heap_used(160_000) <= 160_000
}

test "whatever the cap, the cache never asks for more" (cap: SampleCap) {
  expect heap_used(cap) <= cap
}

test "no cache of up to 140 court-years asks for more than its cap" {
  cap = each(1..=140) * courts.bytes_per_set
  expect heap_used(cap) <= cap
}

test "--cache sets how many court-years are kept" with scenarios {
  with_tool(() => {
    rows = "North,2027-03-01,1 court day,\nSouth,2027-03-01,1 court day,\n"
    write_file("in", "court,event_date,rule,deadline\n" + rows.repeat(3))
    for (option, expanded) in [("--cache 1199", 6), ("--cache 1200", 2), ("", 2)] {
      expect run_command("in north south -o out {option}").stderr
        == "6 entries: 0 moved, 6 new, 0 unchanged ({expanded} court-years expanded)\n"
    }
  })
}
