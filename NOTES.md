# Notes

## Rules that must always hold
1. Easter falls between March 22 and April 25, in every year from 1583 to 9999.
2. The nth weekday of a month, when it exists, is in that month and on that weekday. The last
   weekday of a month is within its final seven days.
3. A deadline counted in court days never lands on a weekend, or on a closed day that wasn't opened,
   even one that has shifted, run or been counted in from another year, and even after extra days.
   If those end on such a day, and the rule names no move, it goes on in the count's direction.
4. Recomputing with an unchanged calendar reproduces every deadline exactly, whatever the cache
   holds.
5. Every deadline that moved is listed, with how far it moved, and no other is.
6. A rule that can't be read is never guessed at or skipped. It's rejected with its line number.
7. The holiday sets that are kept stay within the memory cap.
8. A court never gets a holiday from below another court's name, even a name that's commented out.
   That's a comment which would be a court's line without its leading `#` marks and spaces. Any
   other is an ordinary comment, such as `# [B] closed in 2026`, and ends no court.
9. A deadline counted one or more days after its event is after that event, and one counted one or
   more days before is before it. This goes by the rule's own count, so a count of zero with extra
   days is still a count of zero.
10. A line for some years or dates closes or opens no other day, so adding it never moves a deadline
    whose count and moves reach none of its days.
11. The order of a court's lines never changes a deadline.
12. Extra days never shorten a period. They never make a deadline earlier when it's counted forward,
    or later when it's counted back.
13. In a docket whose entries are otherwise good, ditto marks never hide one. So a row that they
    have made out of several whole rows is refused, even if no one cell has a date and a rule.
14. Broken quoting is never blamed on a later row than the one where it begins, with one exception.
    Quotes are paired as CSV pairs them, so a missing quote is made up by the next one if that
    begins a note which starts with a line break. The rest of that note is then listed as a mistake.

## Other rules
- One mistake rejects the whole run, since a docket that's partly stale looks like a finished one.
- By default, a fixed holiday shifts from Saturday to Friday, and from Sunday to Monday.
- An event's name is only a label, from no list.
- All that follows `#` on a comment's line is the comment, even a line that was run onto it.
- Weekends are Saturday and Sunday in every court, and Easter is the Western one.
- A shift goes to the nearest day of that name. If a line gives a shift for only one weekend day,
  the holiday stays put on the other.
- Two holidays that fall on the same day close just that day.
- February 29, or a fifth weekday, is a holiday only in the years that have it.
- A holiday has to be within 365 days of the Easter or the weekday that it's counted from, and may
  be 0 days from it. "The" can only come between such a count and its weekday.
- A count of court days has to be at least one.
- A line with no `from` also applies to 1582, and one with no `until` to 10000, since their days can
  reach the calendar. So `January 1` closes Friday 9999-12-31, and `January 1, until 9999` doesn't.
- A year after `except` may be given twice, or be outside `from` and `until`.
- A run may start and end on the same day. `February 29 through February 29` closes nothing in the
  years that lack it.
- A run between full dates has no limit, so a slip such as 2202 for 2022 shows only in the moves.
- A yearly run's length goes by its two ends alone, even if its years include no leap year. So
  `January 1 through June 29, from 2021, until 2023` is a mistake.
- An opening doesn't send the holiday that it overrides to another day.
- Plain calendar days can end on a weekend or a holiday, with or without extra days.
- The comma before `plus` is needed, though the one before `moved` isn't.
- A move against the count can undo the extra days, and leave the deadline where it was.
- Spaces around a cell's text don't matter, though one outside its quotes is a mistake.
- A court that's given rules twice is a mistake, and so is an entry whose court has none, or a rules
  file with no court, even if its only court is commented out. A court with no holidays is fine.
- The letter or digit that begins a holiday's name is one by Unicode's categories L and Nd, so `Ⅳ`
  and `½` aren't. A word such as `REM` is part of the name, and comments nothing out.
- In looking for "open" in a name, anything outside category L ends a word, so `Re-open` has it.
- Nothing can follow a `[court]` on its line. Any brackets in a court's name have to be in pairs.
- A line of a rules file ends in LF or CR LF. Any other line break inside one is a mistake, even in
  a comment, and so is a byte-order mark or any control character but a tab.
- Invisible characters at the start of a rules line, such as a byte-order mark or a zero-width
  space, are ignored. So are those among a comment's leading `#` marks and spaces.
- A court that's commented out ends the court above it, even if the two have the same name.
- A docket row's first mistake is the one that's listed. Broken CSV quoting hides any later ones.
  So does a stray CR outside quotes, which is also listed at the line where its row begins.
- For finding a hidden entry, a line break in a cell is LF, CR LF or CR, and a date is one that an
  entry could have. One that's hidden in the header hides later mistakes, as any bad header does.
- A deadline outside 1583 to 9999 is a mistake, even if it would be moved back inside.
- Rows whose deadline is out of range, or is moved to its event or beyond, are found once there's no
  other mistake. Each is listed, in order of line. One that's both is listed as out of range,
  unless it's only the extra days that would take it there.
- Only the deadline cells that changed are rewritten. Below the header, rows of blank cells are
  kept, and not counted. Above it, only empty lines are allowed.
- A move is measured in calendar days, and is negative if the deadline is now earlier. An entry that
  had no deadline counts as new, and isn't listed.
- `--out` can't be one of the inputs, since the old docket is the only other record of what moved.
  Nor can it be the file that the moves are printed to, though they can share a pipe or a terminal.
- A command line with no rules file is refused for that, even if its `--out` ends in `.rules`.
- The cap covers holiday sets alone, and has to hold at least one. The docket is read whole.
