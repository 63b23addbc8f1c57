// docket DOCKET RULES... --out FILE [--cache SIZE]
//
// This is the only module that touches files or the terminal.
import cli
import io
import printf
import settings
import system
import calendar/courts { Calendars, MemoryCap }
import calendar/dates
import docket/entries { BadEntry }
import docket/input
import docket/output
import rules/catalog { Catalog }
import rules/mistakes { Mistake }

// Recomputes a docket's deadlines from the courts' holiday rules, and prints those that moved.
data Options {
  docket: cli.File,     // a CSV file with the columns court, event_date, rule and deadline
  rules: RulesFiles,    // the courts' holiday rules
  out: OutFile,         // where to write the docket with its new deadlines
  cache: Text = "16M",  // the most memory to use for holiday sets
}

type RulesFiles = List<cli.File> where it.size > 0

// If its name is forgotten, `--out *.rules` takes a rules file, which is then no longer an input.
type OutFile = cli.File
  where not it.text().lower_ascii().ends_with(".rules"),
    "can't end in .rules, since that names a rules file"

Options is cli.Cli {
  docket as "DOCKET", rules as "RULES", out as "-o --out FILE", cache as "--cache SIZE"
}

type Failure =
  | rejected(List<Text>)  // a message for each mistake in the input
  | cannot_start(Text)
  | write_failed(Text)

data Report { docket: Text, moves: Text, summary: Text }

fn run(options: Options) {
  // Input that's rejected leaves no output, since part of a docket could pass for all of it.
  claim before io.save_or_print(_, _) { recompute returned _ }

  // Nothing else writes a file, and --out is checked before it's written.
  claim never uses files except [files.read, io.save_or_print]
  claim before io.save_or_print(_, _) {
    refuse_to_overwrite_input returned _ and refuse_to_overwrite_moves returned _
  }

  memory_cap = parse_cap(options.cache)
  refuse_to_overwrite_input(options)
  refuse_to_overwrite_moves(options.out)
  report = recompute(options, memory_cap)

  io.save_or_print(options.out.path(), add => add(report.docket)) catch e {
    fail Failure.write_failed("{e}")
  }

  io.write_stdout(report.moves) catch e {
    fail Failure.write_failed("the docket was saved, but the list of moves is incomplete: {e}")
  }

  io.print_error(report.summary)
}

fn parse_cap(text: Str) -> MemoryCap {
  if settings.SizeBase.binary.parse_size(text) is some(size) and MemoryCap.of(size) is some(cap) {
    return cap
  }

  least = courts.bytes_per_set
  fail Failure.cannot_start("--cache has to be a size such as 16M, of at least {least} bytes")
}

// The old docket is the only record of what moved, if the list is lost.
fn refuse_to_overwrite_input(options: Options) {
  for file in [options.docket] + options.rules {
    is_input = io.is_same_file(file.path(), options.out.path()) catch e {
      fail Failure.cannot_start("{e}")
    }

    if is_input { fail Failure.cannot_start("--out is one of the inputs") }
  }
}

// Saving replaces a file, so what's printed to it afterward is lost. A pipe or a terminal can take
// both.
fn refuse_to_overwrite_moves(out: cli.File) {
  printed = io.stat("/dev/stdout") catch e { fail Failure.cannot_start("{e}") }
  if printed?.kind != :file { return }

  is_same = io.is_same_file("/dev/stdout", out.path()) catch e { fail Failure.cannot_start("{e}") }
  if is_same {
    fail Failure.cannot_start("--out is the file that the moves are printed to")
  }
}

fn recompute(options: Options, memory_cap: MemoryCap) -> Report {
  // Every rules file is read, and no deadline is counted if any of them has a mistake.
  claim if succeeds { Catalog.add_file.calls.size == options.rules.size }
  claim if succeeds {
    every Catalog.add_file(_, _) returned mistakes { mistakes.is_empty() }
  }

  var known = Catalog(), messages = List<Text>()
  for file in options.rules { messages += located(file, known.add_file(read_input(file))) }

  text = read_input(options.docket)
  docket = input.read(text, known) catch e {
    fail Failure.rejected(messages + located(options.docket, e.mistakes))
  }

  if not messages.is_empty() { fail Failure.rejected(messages) }

  var calendars = Calendars(known.courts, memory_cap)
  outcome = entries.recompute(edit calendars, docket.entries) catch e {
    fail Failure.rejected(located(options.docket, e.entries.map(entry => mistake_in(entry))))
  }

  expanded = calendars.expansions.with_noun("court-year", "court-years")
  Report {
    docket: output.docket_text(docket, outcome),
    moves: output.moves_text(docket, outcome, known.courts),
    summary: "{output.summary(docket, outcome)} ({expanded} expanded)",
  }
}

fn mistake_in(entry: BadEntry) -> Mistake {
  reason = match entry.problem {
    :out_of_range => "the deadline is outside the years 1583 to 9999"
    :moved_too_far(landed) =>
      "moving the deadline to {dates.date_of(landed)} would reach or pass its event"
  }

  Mistake { line: entry.line, reason }
}

fn read_input(file: cli.File) -> Text {
  contents = io.read(file.path()) catch e { fail Failure.cannot_start("{e}") }
  if contents.utf8() is some(text) { return text }

  index = contents.split('\n').list().find_where(line => line.utf8() is none)
    else panic("a line break is never part of another character")
  fail Failure.cannot_start("{file.text()}:{index + 1}: this line isn't UTF-8 text")
}

fn located(file: cli.File, mistakes: [Mistake]) -> List<Text> {
  mistakes.map(mistake => "{file.text()}:{mistake.line}: {mistake.reason}")
}

fn report_error(exit_code: u8, message: Str) -> u8 {
  io.report(exit_code, "docket: {system.unquoted_line(message)}")
}

fn main() -> u8 {
  claim never uses files except [run]

  options = cli.read<Options>("docket") catch e { return cli.report(e) }
  run(options) catch failure {
    return match failure {
      :rejected(messages) => {
        for message in messages { io.print_error(printf.replace_control_chars(message)) }
        report_error(1, "{messages.size.with_noun("mistake", "mistakes")}, so nothing was written")
      }
      :cannot_start(message) => report_error(2, message)
      :write_failed(message) => report_error(3, message)
    }
  }

  0
}
