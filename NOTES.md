# Notes

## Rules that must always hold
1. Easter falls between March 22 and April 25, in every year from 1583 to 9999.
2. The nth weekday of a month, when it exists, is in that month and on that weekday. The last
   weekday of a month is within its final seven days.
3. A deadline counted in court days never lands on a weekend, or on a closed day that wasn't opened,
   even one that has shifted, run or been counted in from another year, and even after extra days.
4. Recomputing with an unchanged calendar reproduces every deadline exactly, whatever the cache
   holds.
5. Every deadline that moved is listed, with how far it moved, and no other is.
6. The holiday sets that are kept stay within the memory cap.
7. A line closes or opens no day but its own, wherever it stands among its court's lines. So their
   order never changes a deadline, and adding one never moves a deadline whose count and moves reach
   none of its days.
8. A court never gets a holiday from below another court's name, even a name that's commented out.
9. A deadline counted one or more days after its event is after that event, and one counted one or
   more days before is before it. This goes by the rule's own count, so a count of zero with extra
   days is still a count of zero.
10. Extra days never shorten a period. They never make a deadline earlier when it's counted forward,
    or later when it's counted back, though a move against the count can undo them.
11. A rule that can't be read is never guessed at or skipped. It's rejected with its line number.
12. In a docket whose entries are otherwise good, ditto marks never hide one. So a row that they
    have made out of several whole rows is refused, even if no one cell has a date and a rule.
13. Broken quoting is never blamed on a later row than the one where it begins, with one exception.
    Quotes are paired as CSV pairs them, so a missing quote is made up by the next one if that
    begins a note which starts with a line break. The rest of that note is then listed as a mistake.

## Other rules
**Holidays**
- A shift goes to the nearest day of that name. If a line gives a shift for only one weekend day,
  the holiday stays put on the other.
- A holiday is never sent to another day because a second one falls on it, or an opening overrides
  it.
- February 29, or a fifth weekday, is a holiday only in the years that have it.
- A holiday may be 0 days from the Easter or the weekday that it's counted from. "The" can only come
  between a count and its weekday.
- A line with no `from` also applies to 1582, and one with no `until` to 10000, since their days can
  reach the calendar. So `January 1` closes Friday 9999-12-31, and `January 1, until 9999` doesn't.
- A year after `except` may be given twice, or be outside `from` and `until`.
- A run may start and end on the same day, even February 29.
- A yearly run's length goes by its two ends alone, even if its years include no leap year. So
  `January 1 through June 29, from 2021, until 2023` is a mistake.

**Rules files**
- A court that's given rules twice is a mistake, and so is an entry whose court has none, or a rules
  file with no court, even if its only court is commented out. A court with no holidays is fine.
- Nothing can follow a `[court]` on its line. Any brackets in a court's name have to be in pairs.
- A court that's commented out ends the court above it, even if the two have the same name.
- In a holiday's name, a letter is one of Unicode's category L, and a digit one of Nd, so `Ⅳ` and
  `½` can't begin it. Anything but a letter ends a word, so `Re-open` has the word "open". A word
  such as `REM` is part of the name, and comments nothing out.
- A line ends in LF or CR LF. Any other line break inside one is a mistake, even in a comment, and
  so is a byte-order mark or any control character but a tab.
- Invisible characters at the start of a line, such as a byte-order mark or a zero-width space, are
  ignored. So are those among a comment's leading `#` marks and spaces.

**Dockets**
- A count of court days has to be at least one.
- The comma before `plus` is needed, though the one before `moved` isn't.
- Spaces around a cell's text don't matter. Below the header, rows of blank cells are kept, and not
  counted. Above it, empty lines are allowed.
- For finding a hidden entry, a line break in a cell is LF, CR LF or CR, and a date is one that an
  entry could have.
- A row's first mistake is the one that's listed. A bad header, even one that hides an entry, hides
  the mistakes below it. So does broken quoting, or a stray CR outside quotes.
- A deadline that leaves 1583 to 9999 is a mistake, even if it would be moved back inside.
- Rows whose deadline is out of range, or is moved to its event or beyond, are found once there's no
  other mistake. Each is listed, in order of line. One that's both is listed as out of range,
  unless it's only the extra days that would take it there.

**The command**
- The new docket and the list of moves can share a pipe or a terminal.
- A command line with no rules file is refused for that, even if its `--out` ends in `.rules`.
- The cap has to hold at least one court-year.
