# Reviews

## 2027-01-07, at e3fa425
No computed deadline was wrong by the rules in README.md. Two dockets that NOTES.md allows are
refused. Both are small bugs, since the run stops with a message and writes nothing.

### What was tried
- 270,000 random entries against a separate model, with every form of rule and holiday, extra days,
  the years 1583 and 9999, and caches from 600 bytes up. Deadlines, moves and refused rows all
  agreed, and a second run changed nothing.
- Odd text: line endings, byte-order marks, stray quotes, a docket twice or inside a cell, files cut
  short, near misses of each wording, and the largest numbers.
- Files: links, pipes, the command piped into itself, a docket replaced during a run, a full disk.
- Size: a million entries (2.5 s), 200,000 courts, 200,000 holidays, 16,384 columns, a 20 MB cell.

### Bugs
Run each as `docket d.csv a.rules --out new.csv`, with this a.rules:

    [A]
    Memorial Day: last Monday of May

1. **A space beside a quoted cell rejects the docket.**

       id,court,event_date,rule,deadline
       1, A, 2027-05-28, "3 calendar days, plus 3 calendar days", 2027-05-31

   The deadline should move to 2027-06-03, since NOTES.md says that spaces around a cell don't
   matter, and a rule with extra days has to be quoted. The program exits with 1 and
   `d.csv:2: an unquoted cell contains a quote`. It accepts the row without that one space. A space
   after the closing quote is refused too, with `there's text after a cell's closing quote`.

2. **A row of blank cells above the header rejects the docket.** A spreadsheet whose first row is
   empty is saved like this:

       ,,,,
       id,court,event_date,rule,deadline
       1,A,2027-05-28,1 court day,2027-05-31

   The deadline should move to 2027-06-01, since NOTES.md says that rows of blank cells are kept,
   and not counted. The program exits with 1 and `d.csv:1: there's no "court" column`. It accepts
   the same row below the header, and an empty line above it.

### For the owner to decide
These follow the documents, or aren't covered by them, but could hurt a user. No warning is given.

Named in README.md or NOTES.md:
- **Extra days after court days move without being told to.** From 2027-05-10, `ten court days
  after service, plus five calendar days` ends on June 1. By the ticket's words it's Saturday May
  29, which SPEC.md forbids. If the ticket was meant, the date given is three days late.
- **A count of zero with extra days can end before its event.** From Saturday 2027-05-29,
  `0 calendar days after service, moved back past weekends and holidays, plus 1 calendar day` ends
  on May 28.
- **A move back can take all the extra days away.** From 2027-05-07, `21 calendar days after
  service, moved back past weekends and holidays` ends on May 28, with or without 2 extra days.
- **A very long run is slow.** With `Closed: 2027-06-01 through 9999-12-31`, as one might write
  "until further notice", 2,000 entries that reach it took 135 s to be refused.
- **A slip in a run's year is accepted.** `2027-05-31 through 2207-06-01` gave a new entry a
  deadline in 2207. New entries aren't listed, so that slip didn't show in the moves either.
- **A court can get a holiday that wasn't meant for it,** which makes its deadlines late. That
  happens below `# [B] closed`, below a `[B]` that has run onto a comment, and with `REM` in front.
- **An event's name can look like part of the rule.** `14 calendar days after
  service-plus-three-days` counts 14 days.

Not named:
- **`Open: 2027-05-31` closes that day.** It's read as a holiday called "Open", and is only a colon
  away from an opening's words. One court day after May 28 becomes June 1, a day late.
- **Two ditto marks hide an entry.** If two rows in turn have a lone `"` in a last column of notes,
  CSV makes the second row part of the first one's note. It keeps its stale deadline, and only the
  count of entries shows it.
- **A file that's cut short can still be accepted.** `May 31` cut to `May 3` is another holiday. If
  the rule is a docket's last column, one that's cut to `3 calendar days after serv` loses its move.
