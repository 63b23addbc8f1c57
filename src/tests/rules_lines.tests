// Tries whole kinds of slip in the lines of a rules file. These tests don't use
// models/reading.tests, which could share a mistake with the program.
import unicode
import calendar/courts { Court }
import calendar/holidays { every_year }
import rules/catalog { catalog_of, try_files }
import ./models/grammar
import ./wordings { sample_rules }

fn characters_with(property: Str) -> List<Char> {
  var found = List<Char>()
  ranges = unicode.property_ranges(property) else panic("Unicode has this property")
  for range in ranges.chunks(2) {
    for code in range[0]..=range[1] {
      found.push(Char.of(u32(code)) else panic("it's a character"))
    }
  }

  found
}

// The characters of these Unicode categories that can be seen.
fn visible_characters(categories: [Str]) -> List<Char> {
  categories
    .flat_map(name => characters_with(name))
    .filter(c => not unicode.is_default_ignorable(c))
}

// Every text of up to `most` of these pieces, apart from the empty one.
fn texts_of(pieces: [Str], most: Int) -> List<Text> {
  if most == 0 { return [] }
  rests = [""] + texts_of(pieces, most - 1)
  pieces.flat_map(first => rests.map(rest => "{first}{rest}"))
}

test "two lines that have run together are rejected, unless the first is blank or a comment" {
  lines = sample_rules.lines()
  for at in 1..lines.size {
    if lines[at - 1] == "" or lines[at - 1].starts_with("#") or lines[at] == "" { continue }
    text = lines[..at].join("\n") + each("", " ", "\r") + lines[at..].join("\n")
    expect try_files([text]).mistakes.first()?.line == at
  }
}

test "what can't be seen in front of a line doesn't change how it's read" {
  lines = sample_rules.lines() + ["[West] x: May 1", "x: May 32", "July 4"]
  expected = try_files([lines.join("\n")])
  for c in characters_with("Default_Ignorable_Code_Point") + [' ', '\t', '\u{a0}', '\u{3000}'] {
    for start in ["{c}", "{c} {c}"] {
      expect (start, try_files([start + lines.join("\n{start}")])) == (start, expected)
    }
  }
}

test "no mark in front of a holiday leaves it counting, and any but # is rejected with a hint" {
  (gap, name) = (each("", " "), each("x", ""))
  for c in visible_characters(["P", "S", "M", "Nl", "No", "Cf"]).filter(c => c != '#') {
    found = try_files(["[A]\n{gap}{c}{gap}{name}: July 4"])
    hints = found.mistakes.map(
      mistake => (mistake.line, mistake.reason.contains("comments begin with #"))
    )
    expect (c, found.courts, hints) == (c, [Court { name: "A", lines: [] }], [(2, true)])
  }
}

test "every letter and digit can begin a holiday's name" {
  for c in visible_characters(["L", "Nd"]) {
    expect (c, catalog_of("[A]\n{c}: Easter").courts)
      == (c, [Court { name: "A", lines: [:yearly(:easter(0), every_year)] }])
  }
}

test "no line with the word open in its name closes a day, and any name can open one" {
  rule = each(
    "2027-06-01",
    "2027-06-01 through 2027-06-04",
    "June 1, from 2027",
    "December 21 through January 7",
    "1 day after the last Monday of May",
    "Easter",
    "open 2027-06-01",
  )

  word = each("open", "Open", "OPEN", "oPEn")
  with_word = ["", "Court ", "Re-", "2", "Opening (", "Tribunal\u{a0}", "Court’s_"].flat_map(
    start => ["", " ", " day", "2", ")", "’s", "\u{200b}", "—late"].map(end => "{start}{word}{end}")
  )

  without_word = [
    "{word}ing of the year",
    "Re{word}",
    "C{word}hagen",
    "é{word}",
    "{word}日",
    "O pen",
  ]
  for name in with_word + without_word {
    found = try_files(["[Open Court]\n# Open: {rule}\n{name}: {rule}"])
    if with_word.has(name) and not rule.starts_with("open") {
      expect (name, found.courts[0].lines, found.mistakes.map(mistake => mistake.line))
        == (name, [], [3])
    } else {
      expect (name, found.courts[0].lines.get(0), found.mistakes)
        == (name, grammar.calendar_line_in(rule), [])
    }
  }
}

test "no line, not even a comment, can hide the next behind a character that isn't text" {
  lines = sample_rules.lines().filter(line => line != "")
  joins = ["Cc", "Zl", "Zp"].flat_map(category => characters_with(category)) + ['\u{feff}']
  for c in joins.filter(c => c is not '\t' | '\n') {
    for at in 1..lines.size {
      text = "{lines[..at].join("\n")}{c}{lines[at..].join("\n")}"
      expect (Int(c), try_files([text]).mistakes.first()?.line) == (Int(c), some(at))
    }
  }
}

test "whatever a court's line is, it's rejected if anything follows it" {
  accepted = texts_of(["[", "]", "a"], 7).filter(line => try_files([line]).mistakes.is_empty())
  expect ["[a]", "[a[a]]", "[[a]a]", "[[][a]]"].all(line => accepted.has(line))

  for more in texts_of(["[", "]", "a", " x: May 1"], 3) {
    for line in accepted {
      expect (line, more, try_files([line + more]).mistakes.map(mistake => mistake.line))
        == (line, more, [1])
    }
  }
}

// This comments out every choice of a file's lines.
test "commenting lines out never gives a court another's holiday, and just strays are rejected" {
  marks = each("#", "# ", "## ", " # #\t", "#\u{a0}", "\u{200b}#\u{200b}")
  sample = [("[A]", 2), ("[ B [2] ]", 2), ("[C]", 1)]
  for chosen in 0..1 << 8 {
    var lines = List<Text>(), kept = List<Court>(), strays = List<Int>()
    for (heading, holiday_count) in sample {
      is_court_out = (chosen >> lines.size & 1) == 1
      lines.push(if is_court_out { marks + heading } else { copy heading })
      if not is_court_out {
        kept.push(Court { name: heading[1..heading.size - 1].trim(), lines: [] })
      }

      for _ in 0..holiday_count {
        days = lines.size
        is_out = (chosen >> lines.size & 1) == 1
        lines.push("{if is_out { marks } else { "" }}x: {days} days after Easter")
        if is_out { continue }

        if is_court_out {
          strays.push(lines.size)
        } else {
          kept[kept.size - 1].lines.push(:yearly(:easter(days), every_year))
        }
      }
    }

    if kept.is_empty() and strays.is_empty() { strays.push(1) }  // A file needs a court.
    found = try_files([lines.join("\n")])
    expect (lines, found.courts, found.mistakes.map(mistake => mistake.line))
      == (lines, kept, strays)
  }
}
