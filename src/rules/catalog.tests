import calendar/courts { Calendars }
import calendar/holidays { every_year }

// What comes of reading some rules files, whether or not they have mistakes.
pub data Attempt { courts: List<Court>, mistakes: List<Mistake> }

pub fn try_files(files: [Str]) -> Attempt {
  var known = Catalog(), mistakes = List<Mistake>()
  for file in files { mistakes += known.add_file(file) }
  Attempt { courts: known.courts, mistakes }
}

// The file has to have no mistakes.
pub fn catalog_of(text: Str) -> Catalog {
  var known = Catalog()
  expect known.add_file(text) == []
  known
}

pub fn calendars_of(text: Str) -> Calendars { Calendars(catalog_of(text).courts, 1 << 20) }

// Each mistake as "LINE: reason".
pub fn listed(mistakes: [Mistake]) -> List<Text> {
  mistakes.map(mistake => "{mistake.line}: {mistake.reason}")
}

fn mistakes_in(files: [Str]) -> List<Text> { listed(try_files(files).mistakes) }

test "each holiday belongs to the court above it" {
  var catalog = Catalog()
  expect catalog.add_file(
    "\u{feff}# Two\r\n[A]\r\nx: Easter\r\n\r\n [ Île B ] \r\ny: last Monday of May"
  ) == []
  expect catalog.add_file("[C]\n") == []
  expect catalog.courts == [
    Court { name: "A", lines: [:yearly(:easter(0), every_year)] },
    Court { name: "Île B", lines: [:yearly(:last(1, 5, 0), every_year)] },
    Court { name: "C", lines: [] },
  ]

  expect catalog.find(" île b") == 1
  expect catalog.find("D") is none
}

test "every mistake is given with its line" {
  expect mistakes_in(["x: Easter\n[A]\n\n# no\nx: June 31\nJuly 4\n[]\nx: July 4 # why\n"]) == [
    "1: this holiday has no [court] line above it",
    "5: June has no day 31",
    `6: expected "[court]" or "holiday's name: rule"`,
    `7: expected "[court]" or "holiday's name: rule"`,
    `8: expected the end of the rule, but found "#"`,
  ]
}

test "a court has one set of rules" {
  expect mistakes_in(["[A]", "\n[a]"]) == [`2: the court "a" already has rules`]
}

test "a file's holidays don't go to the last file's court" {
  expect mistakes_in(["[A]", "x: Easter"]) == ["1: this holiday has no [court] line above it"]
}

test "a file needs a court" {
  expect mistakes_in([each("", "# nothing", "# [A]\n# x: Easter")])
    == ["1: the file has no [court] line"]
}

test "each holiday of a court that's commented out is a mistake, up to the next court" {
  expect mistakes_in([
    "# [A]\nx: Easter\n[B]\nx: Easter\n#[B]\nx: Easter\n\ny: Easter\n[C]\nx: May 1",
  ]) == [2, 6, 8].map(line => "{line}: this holiday's court is commented out")
}

test "a dated line or an opening needs a name and a court, like any holiday" {
  rule = each("2022-09-19", "2022-06-02 through 2022-06-03", "open 2026-12-29")
  expect mistakes_in(["x: {rule}\n[A]\n{rule}\n; x: {rule}\n# [B]\nx: {rule}"]) == [
    "1: this holiday has no [court] line above it",
    `3: expected "[court]" or "holiday's name: rule"`,
    "4: a holiday's name has to begin with a letter or a digit (comments begin with #)",
    "6: this holiday's court is commented out",
  ]
}

test "a file may end in a court that's commented out, and the next file starts afresh" {
  expect mistakes_in(["[A]\n# [B]", "x: Easter\n[B]\nx: Easter"])
    == ["1: this holiday has no [court] line above it"]
}

test "a comment that wouldn't be a court's line ends no court" {
  comment =
    each("#", "# See [12]", "# [12] says so", "# []", "# [ ]", "# [B] [C]", "# [B", "# ; [B]")
  expect catalog_of("[A]\n{comment}\nx: Easter").courts
    == [Court { name: "A", lines: [:yearly(:easter(0), every_year)] }]
}

test "a court's line with more after it isn't taken for a holiday, or for another court" {
  line = each("[B] New Year: January 1", "[B: January 1", "[B] x: July 4 [sic]")
  expect mistakes_in(["[A]\n{line}\nx: Easter"])
    == [`2: expected "[court]" alone on its line (comments begin with #)`]
  expect mistakes_in(["[A] [B]"]) == [`1: expected "[court]" or "holiday's name: rule"`]
}

test "a holiday's name is checked before its rule, and after what can't be seen" {
  line =
    each("'Id al-Fitr: March 9", "; x: June 31", " : July 4", "\u{3164}: July 4", "\u{200b}* x:")
  expect mistakes_in(["[A]\n{line}"])
    == ["2: a holiday's name has to begin with a letter or a digit (comments begin with #)"]
  expect mistakes_in(["[A]\n \u{200b}Id al-Fitr: March 9"]) == []
}

test "a name may have brackets in it" {
  expect catalog_of("[High Court [KB]]\nEaster [Western]: Easter").courts
    == [Court { name: "High Court [KB]", lines: [:yearly(:easter(0), every_year)] }]
}

test "nothing can follow a court's line when its name has brackets, either" {
  expect mistakes_in(["[High Court [KB]] [County]\nx: Easter"]).first()
    == `1: expected "[court]" or "holiday's name: rule"`
  expect mistakes_in(["[High Court [KB]] x: July 4 [sic]"])
    == [`1: expected "[court]" alone on its line (comments begin with #)`]
}

// An editor may show these as two or three lines.
test "another kind of line break can't hide a holiday" {
  line = each("# note|x: July 4", "July 4|x: Easter", "[B]|x: July 4|[C]")
    .replace("|", each("\r", "\u{b}", "\u{c}", "\u{85}", "\u{2028}", "\u{2029}"))
  expect mistakes_in(["[A]\n{line}\n"]) == ["2: this line has a line break that isn't LF or CR LF"]
}

test "files that were joined may each begin with a byte-order mark" {
  expect catalog_of("\u{feff}[A]\n\u{feff}# x: July 4\n\u{feff}[B]\n").courts
    == [Court { name: "A", lines: [] }, Court { name: "B", lines: [] }]
}

test "a character that can't be seen doesn't turn a comment or a court's line into a holiday" {
  unseen = each("\u{200b}", "\u{200e}", "\u{feff}\u{feff}", " \u{feff}")
  expect catalog_of("[A]\n{unseen}# x: July 4").courts == [Court { name: "A", lines: [] }]
  expect mistakes_in(["[A]\n{unseen}[B] x: July 4"])
    == [`2: expected "[court]" alone on its line (comments begin with #)`]
}

test "a comment at the end of one file can't hide the court that begins the next" {
  expect mistakes_in(["[A]\n# The end" + "\u{feff}[B]\nx: July 4"])
    == ["2: this line has a control character or a byte-order mark inside it"]
}

test "a comment can't hide lines that were overwritten with zeros" {
  expect mistakes_in(["[A]\n# Holi{"\u{0}".repeat(30)}y 4\nx: Easter"])
    == ["2: this line has a control character or a byte-order mark inside it"]
}
