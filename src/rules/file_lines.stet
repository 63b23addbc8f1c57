// Reads one line of a rules file, by itself. A file has one or more courts, each like this:
//
//     # A comment
//     [Court's name]
//     Holiday's name: rule
import unicode
import calendar/holidays { CalendarLine }
import ./holiday_rules

internal type FileLine =
  | nothing
  | court(name: Text)
  | commented_court
  | calendar_line(CalendarLine)
  | unreadable(reason: Text)

internal fn parse(whole_line: Str) -> FileLine {
  // The first character that can be seen says what kind of line it is. Pasted text may begin with a
  // zero-width space, and each of several files that were joined with a byte-order mark.
  (_, from_first_seen) = unicode.split_prefix_where(whole_line, c => is_unseen(c))
  line = unicode.trim(from_first_seen)

  if damage_in(line) is some(reason) { return :unreadable(reason) }
  if line.is_empty() { return :nothing }
  if line.starts_with("#") { return read_comment(line) }
  if heading(line) is some(name) { return :court(name) }
  read_calendar_line(line)
}

// Returns why the line can't be trusted to be one whole line, if it can't. What follows such a
// character would be lost in a comment or a name.
fn damage_in(line: Str) -> Str? {
  if not line.chars.any(c => is_control(c) or is_line_break(c)) { return none }

  if line.chars.any(c => is_line_break(c)) {
    "this line has a line break that isn't LF or CR LF"
  } else {
    "this line has a control character or a byte-order mark inside it"
  }
}

// An editor shows what follows one of these as another line.
fn is_line_break(c: Char) -> Bool { c is '\u{b}'..='\r' | '\u{85}' | '\u{2028}' | '\u{2029}' }

// These show where files were joined or damaged.
fn is_control(c: Char) -> Bool {
  c != '\t' and c is '\u{0}'..='\u{1f}' | '\u{7f}'..='\u{9f}' | '\u{feff}'
}

fn read_comment(line: Str) -> FileLine {
  (_, comment) = unicode.split_prefix_where(line, c => c == '#' or is_unseen(c))
  if heading(comment) is none { :nothing } else { :commented_court }
}

fn read_calendar_line(line: Str) -> FileLine {
  (name, some(rule)) =
    line.cut(':') else return :unreadable("expected \"[court]\" or \"holiday's name: rule\"")
  if fault_in_name(name) is some(reason) { return :unreadable(reason) }

  calendar_line = holiday_rules.parse(rule) catch e { return :unreadable(e.reason) }
  if calendar_line is not :opening(_) and says_open(name) {
    return :unreadable(
      `this line closes days, but its name says "open"`
        + ` (an opening is written like "Special sitting: open 2027-06-01")`
    )
  }

  :calendar_line(calendar_line)
}

fn fault_in_name(name: Str) -> Str? {
  // Taking this for a holiday would give the court's holidays to the court above it.
  if name.starts_with("[") {
    return "expected \"[court]\" alone on its line (comments begin with #)"
  }

  // Any other mark, such as ";" or "//", may have been meant to comment the holiday out.
  if not begins_with_letter_or_digit(name) {
    return "a holiday's name has to begin with a letter or a digit (comments begin with #)"
  }

  none
}

fn heading(line: Str) -> Str? {
  name = unicode.trim(try (try line.strip_prefix("[")).strip_suffix("]"))
  if name.is_empty() or not has_paired_brackets(name) { none } else { name }
}

fn has_paired_brackets(name: Str) -> Bool {
  var depth = 0
  for byte in name.bytes {
    if byte == '[' { depth += 1 }
    if byte == ']' { depth -= 1 }
    if depth < 0 { return false }
  }

  depth == 0
}

fn says_open(name: Str) -> Bool {
  words = unicode.split_where(name, c => not unicode.is_letter(c))
  words.any(word => word.equals_no_case_ascii("open"))
}

fn is_unseen(c: Char) -> Bool { c.is_space() or unicode.is_default_ignorable(c) }

fn begins_with_letter_or_digit(name: Str) -> Bool {
  name.chars.first() is some(c) and (unicode.is_letter(c) or unicode.is_digit(c))
}
