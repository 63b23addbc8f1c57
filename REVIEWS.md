# Reviews

## 2027-01-07, at e3fa425
No computed deadline was wrong by the rules in README.md. Two dockets that NOTES.md allows are
refused. Both are small bugs, since the run stops with a message and writes nothing.

### What was tried
- 270,000 random entries against a separate model, with every form of rule and holiday, extra days,
  the years 1583 and 9999, and caches from 600 bytes up. Deadlines, moves and refused rows all
  agreed, and a second run changed nothing.
- Odd text: line endings, byte-order marks, stray quotes, a docket twice or inside a cell, files cut
  short, near misses of each wording, and the largest numbers.
- Files: links, pipes, the command piped into itself, a docket replaced during a run, a full disk.
- Size: a million entries (2.5 s), 200,000 courts, 200,000 holidays, 16,384 columns, a 20 MB cell.

### Bugs
Run each as `docket d.csv a.rules --out new.csv`, with this a.rules:

    [A]
    Memorial Day: last Monday of May

1. **A space beside a quoted cell rejects the docket.**

       id,court,event_date,rule,deadline
       1, A, 2027-05-28, "3 calendar days, plus 3 calendar days", 2027-05-31

   The deadline should move to 2027-06-03, since NOTES.md says that spaces around a cell don't
   matter, and a rule with extra days has to be quoted. The program exits with 1 and
   `d.csv:2: an unquoted cell contains a quote`. It accepts the row without that one space. A space
   after the closing quote is refused too, with `there's text after a cell's closing quote`.

2. **A row of blank cells above the header rejects the docket.** A spreadsheet whose first row is
   empty is saved like this:

       ,,,,
       id,court,event_date,rule,deadline
       1,A,2027-05-28,1 court day,2027-05-31

   The deadline should move to 2027-06-01, since NOTES.md says that rows of blank cells are kept,
   and not counted. The program exits with 1 and `d.csv:1: there's no "court" column`. It accepts
   the same row below the header, and an empty line above it.

### For the owner to decide
These follow the documents, or aren't covered by them, but could hurt a user. No warning is given.

Named in README.md or NOTES.md:
- **Extra days after court days move without being told to.** From 2027-05-10, `ten court days
  after service, plus five calendar days` ends on June 1. By the ticket's words it's Saturday May
  29, which SPEC.md forbids. If the ticket was meant, the date given is three days late.
- **A count of zero with extra days can end before its event.** From Saturday 2027-05-29,
  `0 calendar days after service, moved back past weekends and holidays, plus 1 calendar day` ends
  on May 28.
- **A move back can take all the extra days away.** From 2027-05-07, `21 calendar days after
  service, moved back past weekends and holidays` ends on May 28, with or without 2 extra days.
- **A very long run is slow.** With `Closed: 2027-06-01 through 9999-12-31`, as one might write
  "until further notice", 2,000 entries that reach it took 135 s to be refused.
- **A slip in a run's year is accepted.** `2027-05-31 through 2207-06-01` gave a new entry a
  deadline in 2207. New entries aren't listed, so that slip didn't show in the moves either.
- **A court can get a holiday that wasn't meant for it,** which makes its deadlines late. That
  happens below `# [B] closed`, below a `[B]` that has run onto a comment, and with `REM` in front.
- **An event's name can look like part of the rule.** `14 calendar days after
  service-plus-three-days` counts 14 days.

Not named:
- **`Open: 2027-05-31` closes that day.** It's read as a holiday called "Open", and is only a colon
  away from an opening's words. One court day after May 28 becomes June 1, a day late.
- **Two ditto marks hide an entry.** If two rows in turn have a lone `"` in a last column of notes,
  CSV makes the second row part of the first one's note. It keeps its stale deadline, and only the
  count of entries shows it.
- **A file that's cut short can still be accepted.** `May 31` cut to `May 3` is another holiday. If
  the rule is a docket's last column, one that's cut to `3 calendar days after serv` loses its move.

## 2027-01-07, second review, at 408c33b
The code is the same, so all of the above still stands. This review looked elsewhere, and found no
deadline that's wrong by README.md's rules. It found two more small bugs. In both, the run stops
with a message and writes nothing.

### What was tried
- 60,000 small dockets in odd layouts, 40% of them damaged. None panicked, and no undamaged one was
  refused. In each that was accepted, another CSV reader found only the deadlines changed, and a
  second run changed nothing.
- Names of events and courts, and ids, with digits, accents and other scripts.
- Options and streams: `--cache` up to the largest number, odd file names, other spellings of an
  input as `--out`, closed or full streams, a socket and a terminal.
- Signals while counting and while saving, and four runs saving to one file at once. The output was
  always the old file or a whole new one.
- Size: 20,000 rules files with more court-years than the cache holds (1.7 s), five million entries
  (5.5 s, 2 GB), and 200,000 counts of 2,500 court days (14 s).

### Bugs
Run each as above, with the same a.rules.

3. **A rule that lacks its closing quote is blamed on another line.**

       id,court,event_date,rule,deadline
       1,A,2027-05-28,"3 calendar days, plus 3 calendar days,
       2,A,2027-05-28,1 court day,
       3,A,2027-05-28,"3 calendar days, plus 3 calendar days",

   The message should name line 2, since SPEC.md and rule 6 in NOTES.md say that a rule which can't
   be read is rejected with its line number. The only mistake listed is `d.csv:4: there's text after
   a cell's closing quote`, and line 4 is correct. With 5,000 plain rows between the two, it names
   line 5003. It names the right line if no later row has a quote.

4. **An event's name is refused if it has a curly apostrophe, an accent or a digit.**

       id,court,event_date,rule,deadline
       1,A,2027-05-28,14 court days after service of defendant’s-answer,
       2,A,2027-05-28,14 court days after notification of the arrêt,
       3,A,2027-05-28,14 court days after the Rule-26-conference,

   Each deadline should be 2027-06-18, as it is with a straight apostrophe. README.md asks only for
   single words, joined by "of" or by hyphens, and NOTES.md says that a name is only a label. The
   program exits with 1, and says of each row `expected the event's name, but found "…"`, quoting
   the name. The owner might want digits refused, but no document says that they are.

### For the owner to decide
Each of these exits with 0 and gives no warning, except the last.

Named in README.md or NOTES.md:
- **Ordinary wording can pass as an event's name.** From 2027-05-10, `30 calendar days after the end
  of the month of service` gives June 9, where its words mean June 30. No hyphen is needed for this.
- **Two holidays that shift onto one day close just that day.** With `December 25` and `December 26`
  and the default shifts, Tuesday 2022-12-27 is a court day.
- **Giving one shift drops the other.** With `December 25, Sunday to Monday`, Friday 2027-12-24 is a
  court day. And `Saturday to Wednesday` closes the Wednesday before, December 22.
- **A slip in an `except` year is accepted.** With `last Monday of May, except 2202`, meant for
  2022, one court day after 2022-05-27 is May 31, a day late.
- **A recess `from 2027` leaves January 2027 open,** if it's `December 21 through January 7`.
- **Easter is the Western one, whatever the line is called.** `Orthodox Good Friday: 2 days before
  Easter` closes 2027-03-26, and not April 30.
- **A comment can look just like a commented-out court, and not be one.** If a zero-width space
  follows `# [B]`, the holidays below it go to the court above.

Not named:
- **A line that describes the calendar closes the court.** One court day after 2027-01-06 becomes
  January 8 with `Updated: 2027-01-07`, March 29 with `Term: January 4 through March 26`, and
  2028-01-03 with `Valid: 2027-01-01 through 2027-12-31`.
- **An unquoted rule can lose its move or its extra days to the next column.** That happens if the
  row also leaves off its empty last cell. Under `id,court,event_date,deadline,rule,notes`, the row
  `1,A,2027-05-10,2027-05-27,14 calendar days, plus 3 calendar days` moves to May 24.
- **A docket that's partly overwritten with zeros can be accepted,** though a rules file can't. I
  zeroed one 4 KB block at a time in 1,000 rows with a column of notes. In 4 of 19 tries the run
  succeeded with 956 entries.
- **Leaving out the name after `--out` can destroy a rules file.** `docket d.csv --out *.rules`
  replaces the first of them with the docket, if no entry needs that file's courts.
- **The English sample has the special days of 2012 and 2022 alone.** It opens on 2011-04-29,
  2020-05-08 and 2023-05-08, which were bank holidays, and closes on 2020-05-04, which wasn't.
- **An id such as `=1+1` goes into the list of moves as it is,** where a spreadsheet would run it.
- **An interrupted save leaves part of the docket in a hidden file** beside `--out`, until the next
  save there.
- **Case matters for the Turkish i.** `DİYARBAKIR` is refused as having no rules, though there's a
  `[Diyarbakır]`. NOTES.md says that case doesn't matter, with no exception.
