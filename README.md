# docket

Recomputes the filing deadlines in a docket from each court's holiday rules. It writes the docket
with its new deadlines, and prints the ones that moved. Build it with `stet release -o out/docket`.

    $ out/docket examples/docket.csv examples/*.rules --out out/new.csv
    line,id,court,old_deadline,new_deadline,days_moved
    2,27-cv-101,N.D. Cal.,2027-06-25,2027-06-28,3
    4,KB-27-7,High Court,2027-03-26,2027-03-24,-2
    4 entries: 2 moved, 1 new, 1 unchanged (3 court-years expanded)

The last line goes to standard error, so the list can be saved as CSV. Each court-year's holidays
are worked out once and kept, in at most 16 MiB, or the size given by `--cache`, such as `512K`. A
docket of 200,000 entries takes about half a second and 100 MB.

Mistakes in the input are listed as `FILE:LINE: reason`, nothing is written, and the exit code is 1.
It's 2 for a bad option or a file that can't be read, and 3 if the output couldn't be written.

## The docket
It's a UTF-8 CSV file with the columns `court`, `event_date`, `rule` and `deadline`, and optionally
`id`. Other columns are kept. Dates are like 2027-03-01, from 1583 to 9999. Leave a new entry's
deadline blank. A rule is like one of these, with its number in digits or in words:

    fourteen court days after service
    5 court days before the hearing
    21 calendar days after entry of judgment
    thirty calendar days, moved forward past weekends and holidays
    7 calendar days before trial, moved back past weekends and holidays

The event's own day isn't counted, and a rule with no "after" or "before" counts forward. An event's
name is single words joined by "of", so write a longer one with hyphens, as in `final-judgment`.

## A rules file
It has one or more courts. A fixed date on a Saturday is observed on Friday, and one on a Sunday on
Monday, unless its line gives other shifts.

    # A comment has a line to itself.
    [Example County]
    Independence Day: July 4
    Boxing Day: December 26, Saturday to Monday, Sunday to Tuesday
    May Day: May 1, not shifted
    Thanksgiving: fourth Thursday of November
    Memorial Day: last Monday of May
    Good Friday: 2 days before Easter

## What's proved
- Easter is a Sunday from March 22 to April 25, in every year from 1583 to 9999.
- The nth weekday of a month is in that month, on that weekday and in the nth seven days, and it's
  found whenever it exists. The last weekday is on that weekday, in the month's final seven days.
- A deadline that's counted in court days, or moved past weekends and holidays, never lands on a
  weekend or on a day when one of its court's holidays is observed, even another year's. A count of
  court days is exact, and every count ends.
- A deadline depends only on its court's holidays, its event and its rule, whatever the cache holds.
  So recomputing with an unchanged calendar gives the same deadlines, and no moves.
- The moves are exactly the entries whose deadline changed, each once, with the right distance.
- The cache stays within its cap, at 600 bytes for each court-year.

## What's only tested
- That Easter is the right Sunday, against a second method for every year.
- The day on which a holiday is observed, once its weekend shift or Easter offset is applied.
- Reading rules and CSV, finding an entry's court, the line numbers of mistakes, and the text that's
  written. The whole command is compared with a plain model on generated calendars.
- That a court-year is expanded only once while there's room, and really fits in 600 bytes.
- That bad input writes nothing, and a crash or a failing disk never leaves half an output file.

The code is in three layers: src/calendar does the arithmetic, src/rules parses rules, and
src/docket reads, recomputes and writes entries. Only src/main.stet touches files.
