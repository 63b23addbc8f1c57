# docket

When a court changes its holidays, the filing deadlines that were counted from the old calendar may
be wrong. This command recomputes them. It reads a docket, which is a CSV file with a row for each
deadline, and files that give each court's holidays as rules. It writes a new docket, and prints the
deadlines that moved.

## Running it
The folder examples/ has two courts' rules, with lines such as `Juneteenth: June 19, from 2021`, and
this docket:

    $ cat examples/docket.csv
    id,court,event_date,rule,deadline
    27-cv-101,N.D. Cal.,2027-06-07,fourteen court days after service,2027-06-25
    27-cv-102,N.D. Cal.,2027-12-01,"thirty calendar days, moved forward past weekends and holidays",2028-01-03
    KB-27-7,High Court,2027-03-31,three court days before the hearing,2027-03-26
    KB-27-8,High Court,2027-12-23,two court days after filing,

Build the command, and run it from the top of the project:

    $ stet release -o out/docket
    $ out/docket examples/docket.csv examples/*.rules --out out/new.csv
    line,id,court,old_deadline,new_deadline,days_moved
    2,27-cv-101,N.D. Cal.,2027-06-25,2027-06-28,3
    4,KB-27-7,High Court,2027-03-26,2027-03-24,-2
    4 entries: 2 moved, 1 new, 1 unchanged (3 court-years expanded)

The first entry moved three calendar days later because of Juneteenth, and the third moved two days
earlier because of Easter. The last had no deadline, so it counts as new and isn't listed. The file
out/new.csv is the same docket with those three deadlines written in, and nothing else is changed.
The summary goes to standard error, so the list of moves can be saved as CSV.

`--out` can't be one of the inputs, or the file that the moves are printed to, and its name can't
end in `.rules`, in any case. Each court's holidays for a year are worked out once and kept, in at
most 16 MiB, or in the size given by `--cache`, such as `512K`.

If the input has any mistakes, they are listed as `FILE:LINE: reason`, nothing is written, and the
exit code is 1. A docket's mistake is listed at the line where its row begins. The code is 2 for a
bad option or a file that can't be read, and 3 if the output couldn't be written. A file that isn't
UTF-8 can't be read, and its first bad line is named.

## The docket
A docket has the columns `court`, `event_date`, `rule` and `deadline`, in any order, and may have an
`id`. Other columns are kept. Dates are written like 2027-03-01. Leave a new entry's deadline blank,
and put quotes around a rule that has a comma. Case doesn't matter in rules, courts' names or
headings.

A rule is like one of these, with its number in digits or in words:

    fourteen court days after service
    5 court days before the hearing
    21 calendar days after entry of judgment
    thirty calendar days, moved forward past weekends and holidays
    7 calendar days before trial, moved back past weekends and holidays
    ten court days after service, plus five calendar days
    16 court days before the hearing, plus 5 calendar days
    21 calendar days after service, moved forward past weekends and holidays, plus 3 calendar days

Court days are the Mondays to Fridays that aren't holidays, and a deadline that's counted in them
never lands on a closed day. Calendar days may end on any day, unless the rule names a move.

The count starts from `event_date`, and that day itself isn't counted. A rule with no "after" or
"before" counts forward. The event's name is only a label. It's single words joined by "of", so
write a longer one with hyphens, as in `final-judgment`.

"Moved forward" always means later, and "moved back" earlier. If the count is one or more, and the
move would take the deadline to its event's own day or beyond it, that row is a mistake. A count of
zero may move either way, even if it has extra days.

Any rule may end with `, plus N calendar days`, once, for extra days such as those for service by
mail. N is at least one, and "day" will do for "days". Any other wording, such as `plus 3 days`, is
a mistake. The deadline is first worked out without them, with its move, and a row that's a mistake
then is still one. The extra days are counted on from there, weekends and holidays included, in the
direction of the count. If the rule names a move, it's then made again. So from 2027-05-10, the last
rule above reaches Memorial Day, moves to June 1, and ends on June 4.

If extra days after court days end on a closed day, and the rule names no move, the deadline goes on
to the next court day in the direction of its count.

## A rules file
A rules file has one or more courts, each with the lines of its calendar below its name.

    # A comment has a line to itself.
    [Example County]
    Independence Day: July 4
    Boxing Day: December 26, Saturday to Monday, Sunday to Tuesday
    May Day: May 1, not shifted
    Thanksgiving: fourth Thursday of November
    Memorial Day: last Monday of May
    Good Friday: 2 days before Easter
    Day after Thanksgiving: 1 day after the fourth Thursday of November
    Winter recess: December 21 through January 7, until 2026
    Juneteenth: June 19, from 2021
    Spring holiday: last Monday of May, except 2012 and 2022
    State funeral: 2022-09-19
    Jubilee: 2022-06-02 through 2022-06-03
    Special sitting: open 2026-12-29

Every day that a line closes is a holiday. Lines may overlap, and their order doesn't matter.

- **A fixed date** that falls on a Saturday is observed on Friday, and one on a Sunday on Monday,
  unless its line gives other shifts. Nothing else shifts, so a shift on another line is a mistake.
- **A count** is up to 365 days before or after Easter, or an nth or last weekday, with or without
  "the". A count from a fifth weekday closes nothing in a year that lacks it.
- **A run** closes both its ends, which are two full dates, or two months with their days. The first
  kind can't end before it starts. The second comes every year, goes over New Year if its end is
  the earlier, and can't be longer than 180 days, counting February 29. That day may be either end,
  and is left out of the years that lack it.
- **Some years only.** A line with no full date may end, after any shifts, with `, from YEAR`,
  `, until YEAR` and `, except YEAR and YEAR …`, each at most once and in that order. Years are in
  digits, from 1583 to 9999. `from` and `until` include their years, and `from` can't be the later.
  The year that counts is that of the day named, before any shift or count, or that of a run's
  start. So `January 1, from 2022` closes Friday 2021-12-31, and the recess above closes 2027-01-07.
- **A full date** closes just that day, and its line has no years or shifts.
- **An opening** makes one full date a court day in its court, whatever the other lines close. It
  can't be a Saturday or a Sunday.

Only `#` begins a comment. To comment out a court, comment out the lines below it too.

## Slips that are refused
These are mistakes, because reading them could lose an entry or give a wrong deadline.

- **A rule can't go on in the next cell.** A row is a mistake if its rule, a comma and the next cell
  would together be a rule, quoted or not. So a note just after the rule can't be
  `plus 3 calendar days`, but `moved by order` is fine.
- **Ditto marks can't hide an entry.** To CSV, all that's between one lone `"` and the next is a
  single cell, even if it's another entry. So a cell in any column, or in the header, is a mistake
  if it has a line break, and its pieces between commas and line breaks, spaces aside, include both
  a date and a rule. A piece has to be the date or the rule alone, so `served 2027-05-28` is fine.
  Marks in several columns can split an entry among cells, so a row is also a mistake if its lone
  quotes, read as cells, would make it two or more whole rows, and a later one has a date and a
  rule.
- **A holiday's name has to begin with a letter or a digit,** in any script. So `; Columbus Day: …`
  is a mistake, and `'Id al-Fitr` has to be written without its first mark.
- **A line that closes days can't have the word "open" in its name,** in any case. So
  `Open: 2027-06-01` and `Court open` are refused, and `Opening of the legal year` isn't. An opening
  may have any name.
- **A line can't follow a court that's commented out.** A comment such as `# [B]`, which would be a
  court's line without its leading `#` marks and spaces, ends the court above it. Each line that
  closes or opens days from there to the next court is a mistake.

## Limits
**Some input can't be written, or is refused though it's harmless.**
- Dates and deadlines have to be in the years 1583 to 9999. Weekends are Saturday and Sunday in
  every court, and Easter is the Western one.
- An event's name may have only A to Z, in either case, hyphens and straight apostrophes, so a
  digit, an accent or a curly apostrophe is a mistake.
- Case is matched by no one language's rules, so `İ` isn't `i`.
- A space outside a cell's quotes is a mistake, and so is a row of blank cells above the header.
- A real note of several lines is refused if it has both a date and a rule, as a hidden entry would.
  Reword it, or put it on one line.

**Some slips aren't noticed, or are listed at the wrong line.**
- A file that's cut short may be accepted, as when `May 31` becomes `May 3`. So may a docket that's
  partly overwritten with zeros.
- An event's name never adds days, even if it's `service-plus-three-days`.
- A misworded ending, such as `plus 3 days`, passes for a note if the row leaves off both the rule's
  quotes and its own last cell.
- A holiday's name is only a label, so `Updated: 2027-01-07` or `Term: January 4 through March 26`
  closes those days. Such a line belongs in a comment.
- A run between full dates may be of any length, so 2202 for 2022 shows only in the deadlines.
- All that follows `#` on a comment's line is the comment, so a line that's run onto it is lost. If
  that was a `[court]` line, its holidays go to the court above. So do those below a comment such as
  `# [B] closed`, which ends no court.
- Quotes are paired as CSV pairs them. So if the next quote after a missing one begins a note that
  starts with a line break, the rest of that note is listed as a mistake. The row that lacks its
  quote is listed before it, unless that row has taken in no entry and is valid.

**Take care with these files.**
- An id such as `=1+1` is listed in the moves as it is, where a spreadsheet would run it.
- An interrupted save leaves a hidden file beside `--out`.
- The check for `.rules` stops `--out *.rules` from replacing a rules file, but it goes by the name
  alone. A rules file with another ending, or behind a link, is safe only if it's one of the inputs.
- The English sample has the special days of 2012 and 2022 alone.

**Large input takes time and memory.**
- The docket is read whole, and `--cache` covers only the holidays. A docket of 200,000 entries
  takes about half a second and 100 MB.
- Counts and moves go a day at a time, so each entry that crosses a run of thousands of years takes
  up to about 60 ms.

## What's proved
The proofs rely on the claims of Stet's own libraries, for dates, CSV, Unicode and the cache. They
also depend on three jobs that are only tested. The first is understanding the text: what a rule or
a line of a rules file means, which column is which, and whether quotes have hidden an entry or
split a rule. The second is passing each step's answer to the next. The third is printing the moves
and the mistakes, with their ids and line numbers.

**Holidays**
- Easter is the first Sunday after the church's full moon, and falls from March 22 to April 25, in
  every year from 1583 to 9999.
- The nth weekday of a month is in that month, on that weekday and in the nth seven days, and it's
  found whenever it exists. The last weekday is on that weekday, in the month's final seven days.
- A court is closed on weekends, on the days that its lines close and don't open, and on no others.
  That covers shifts, counts, dates, runs and each line's years, even across New Year. A holiday
  that's shifted lands on a Monday to Friday, and only a Monday to Friday can be opened.
- Adding a line closes or opens no day but its own, and never changes a deadline whose count and
  moves reach none of those days. The order of a court's lines never changes a deadline.

**Deadlines**
- A deadline that's counted in court days, or moved past weekends and holidays, never lands on a day
  when its court is closed, with or without extra days. A count of court days is exact, a move stops
  at the first court day, and every count ends.
- Extra days are counted exactly, from the deadline that the rule gives without them. They never
  shorten a period, though a move that's made after them, against the count, can cancel them. A row
  that's refused without them is refused with them.
- A rule without extra days ends just where its count and its move do.
- A deadline that's counted one or more days after its event is after it, and one that's counted
  before is before. This doesn't cover a count of zero, even with extra days.
- Once an entry has been read, it's refused only if it would break the rule above, or if its count,
  its extra days or a move leaves the years 1583 to 9999. Each such entry is found, with its reason.
- A deadline depends only on its court's holidays, its event and its rule, whatever the cache holds.
- The moves are exactly the entries that had a deadline and now have another, each once, with the
  right distance.

**Files and memory**
- A line of a rules file that can't be read, or whose court is commented out, is a mistake, and then
  no docket is saved. Otherwise each court gets just the lines below its name, and no two courts
  share a name.
- In a docket that's accepted, each CSV row below the header that isn't blank is one entry, with the
  court, dates and rule from its own cells. A row whose rule can't be read is never accepted.
- If a saved docket is accepted again with the same calendar, it has as many entries, and no
  deadline changes. That rests on the check below. That it is accepted again is only tested.
- No file is written until the input and `--out` have been checked. It's only tested that a mistake
  in the docket then stops the save, and that `--out` is refused if it's an input or the file that
  the moves are printed to.
- The cache keeps at most one court-year for each 600 bytes of its cap. That a court-year fits in
  600 bytes is only tested.

## What's checked on every run
The new docket is read back before it's saved. Each deadline has to be in its own entry's cell, and
the header and the entries' other cells have to be as they were. The check is proved, but the
writing isn't. If the check ever failed, the command would exit with 101, and write nothing.

## What's only tested
- The parsers are compared with a model of the grammar, on every number below 1,000, and on sample
  rules with a word or a character wrong. The limit of 180 days is tried on every yearly run that
  can be written.
- Damaged files are compared with a model, for which lines are rejected and what the others mean.
  Every visible letter, digit, punctuation mark and symbol is tried at the start of a holiday's
  name.
- Dockets are generated with their columns in any order and line breaks in their cells. They show
  that headings are matched, that line numbers are right, and that quotes, spaces, blank rows and
  line endings are kept.
- Ditto marks are tried in every choice of up to four columns, to see that they hide no entry, and
  that notes which only look like them are kept. Other tests show that a rule which is cut at any
  comma is refused, and that broken quoting in any cell is listed where its row begins.
- Tests show that a line with "open" in its name closes nothing, and that `--out` can't end in
  `.rules`.
- The whole command is compared with a plain model in any year, with any shift, and with up to 1,200
  days in a count and as many extra. Generated lines of every form are compared with it day by day.
- Tests show that `--cache` sets the cap, and that a court-year is expanded only once while there's
  room. They count what the cache allocates, spare capacity and all, to see that one fits in 600
  bytes.
- Simulations show that bad input writes nothing, and that a crash or a failing disk never leaves
  half of a docket at `--out`.

## Working on it
The code is in three layers: src/calendar does the arithmetic, src/rules parses rules, and
src/docket reads, recomputes and writes entries. Only src/main.stet touches files. NOTES.md has the
rules that must always hold, and the finer ones that this page leaves out.

A module's own tests are beside it. Those that span modules are in src/tests, with a file for each
subject, and the models that they compare with are in src/tests/models. The scripts in test/ run the
built command. To check a change, run `stet prove --thorough` and `stet test --thorough --scripts`.
