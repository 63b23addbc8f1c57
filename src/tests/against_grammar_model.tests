// Compares the parsers of both kinds of rule with models/grammar.tests.
import calendar/deadlines { ExtraDays, Rule }
import calendar/holidays { CalendarLine }
import rules/catalog { try_files }
import rules/deadline_rules
import ./models/grammar {
  calendar_line_in, months, numbers, ordinals, rule_in, small, tens, weekdays, words_of,
}

fn parsed_rule(text: Str) -> Rule? {
  deadline_rules.parse(text) catch _ { none }
}

fn parsed_calendar_line(text: Str) -> CalendarLine? {
  attempt = try_files(["[a]\nx: {text}"])
  if attempt.mistakes.is_empty() { attempt.courts[0].lines[0] } else { none }
}

// Each text is tried as both kinds of rule.
fn expect_as_modeled(text: Str) {
  expect (text, parsed_rule(text)) == (text, rule_in(text))
  expect (text, parsed_calendar_line(text)) == (text, calendar_line_in(text))
}

const samples: [Str] = [
  "fourteen court days after service",
  "1 court day",
  "One hundred and twenty five calendar days before the entry of the final-judgment.",
  "thirty calendar days, moved forward past weekends and holidays",
  "two hundred court days before trial moved back past weekends and holidays",
  "21 calendar days after service, moved forward past weekends and holidays, plus 3 calendar days",
  "ten court days before the hearing, plus twenty five calendar days",
  "1 court day moved back past weekends and holidays, plus one calendar day.",
  "July 4",
  "February twenty-nine, not shifted",
  "May 1, Sunday to Thursday",
  "December 26, Saturday to Tuesday, Sunday to Wednesday",
  "December 31, Sunday to Friday, Saturday to Wednesday",
  "fourth Thursday of November",
  "last Monday in May",
  "Easter",
  "three hundred sixty-five days before Easter",
  "June 19, from 2021",
  "May 1, not shifted, until 1583",
  "May 1, Sunday to Monday, from 2021, until 2021, except 9999",
  "last Monday of May, except 2012 and 2022 and 2002",
  "2022-09-19",
  "2022-06-02 through 2022-06-03",
  "December 21 through January 7, until 2026",
  "February twenty-nine through August 26",
  "1 day after the fourth Thursday of November",
  "twenty days before last Monday in May, except 2022",
  "open 2026-12-29",
]

// Every word that the rules use, and some that they don't.
const vocabulary = small
  + tens
  + ordinals
  + weekdays
  + months
  + words_of(
    "hundred and court calendar day days after before the of in moved forward back backward past"
      + " weekends holidays not shifted to last easter , . 0 1 29 30 31 32 365 366 007 -1 +1 1.5 6th"
      + " twenty-one twenty- thirty-ten thousand plus or business weeks service+3 party's é #"
      + " from until except since 1582 1583 2020 2022 9999 10000"
      + " open through 1582-12-31 1583-01-01 2022-06-01 2022-06-02 2022-06-04 2023-02-29 9999-12-31"
  )

test "the samples are accepted, and read as the model reads them" {
  for sample in samples {
    expect (rule_in(sample) is none) != (calendar_line_in(sample) is none)
    expect_as_modeled(sample)
  }
}

test "every number has its value, however it's spelled" {
  for spelling, number in numbers {
    expect parsed_rule("{spelling} calendar days")
      == Rule { period: :calendar_days(number, :later, none) }
    expect parsed_rule("1 court day, plus {spelling} calendar days")?.extra_days
      == ExtraDays.of(number)
  }
}

// A place is taken modulo the number of places that the rule has.
type Slip =
  | insert(at: u8, word: Word)
  | replace(at: u8, word: Word)
  | drop(at: u8)
  | swap(at: u8)
  | join(at: u8)
  | cut_off(at: u8)

type Word = Int where 0 <= it < vocabulary.size
type Sample = Int where 0 <= it < samples.size
type Slips = List<Slip> where it.size <= 3

fn with_slips(sample: Str, slips: [Slip]) -> Text {
  var words = sample.replace(",", " ,").words().map(word => copy word)
  for slip in slips {
    size = words.size
    match slip {
      :insert(at, word) => words.insert(Int(at) % (size + 1), vocabulary[word])
      :replace(at, word) => if size > 0 { words[Int(at) % size] = vocabulary[word] }
      :drop(at) => if size > 0 { _ = words.remove(Int(at) % size) }
      :swap(at) => if size > 1 { words.swap(Int(at) % (size - 1), Int(at) % (size - 1) + 1) }
      :join(at) => if size > 1 {
        second = words.remove(Int(at) % (size - 1) + 1)
        words[Int(at) % (size - 1)] += second
      }
      :cut_off(at) => words.truncate(Int(at) % (size + 1))
    }
  }

  words.join(" ")
}

test "a rule with any one slip is rejected, unless it's another rule" {
  sample = samples[each(0..samples.size)]
  for place in 0..=words_of(sample).size {
    at = u8(place)
    var slips: List<Slip> = [:drop(at), :swap(at), :join(at), :cut_off(at)]
    for word in 0..vocabulary.size { slips += [:insert(at, word), :replace(at, word)] }
    for slip in slips { expect_as_modeled(with_slips(sample, [slip])) }
  }
}

test "a rule with several slips is rejected, unless it's another rule" (
  sample: Sample,
  slips: Slips,
) {
  expect_as_modeled(with_slips(samples[sample], slips))
}

test "a rule with a wrong character is rejected, unless it's another rule" {
  sample = samples[each(0..samples.size)]
  for at in 0..=sample.size {
    for wrong in ["", " ", "\t", "\u{a0}", ",", ".", "-", "'", "0", "s", "S", "é", ":", "#"] {
      expect_as_modeled("{sample[..at]}{wrong}{sample[at..]}")
      if at < sample.size { expect_as_modeled("{sample[..at]}{wrong}{sample[at + 1..]}") }
    }
  }
}
