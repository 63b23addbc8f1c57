# Notes

## Open questions about the spec
- **Does one bad rule stop the whole run?** SPEC.md only says that it's rejected. Here every mistake
  is listed and nothing is written, since a docket that's partly stale looks like a finished one.
- **Where does a fixed holiday shift to?** SPEC.md doesn't say. Saturday goes to Friday and Sunday to
  Monday, as in the US federal courts, unless the holiday's line says otherwise.
- **What does "moved forward" mean for a count before an event?** Here it always means later, so
  such a deadline can land on or after its event. "Moved back" is there for these rules.
- **Should a holiday apply to just some years?** SPEC.md's three kinds come every year, so adding
  one moves old entries' deadlines too. One-off closures and "the day after Thanksgiving" can't be
  written, and are rejected.

## Rules that must always hold
1. Easter falls between March 22 and April 25, in every year from 1583 to 9999.
2. The nth weekday of a month, when it exists, is in that month and on that weekday. The last
   weekday of a month is within its final seven days.
3. A deadline counted in court days never lands on a weekend or on one of its court's holidays,
   even one that has shifted in from another year.
4. Recomputing with an unchanged calendar reproduces every deadline exactly, whatever the cache
   holds.
5. Every deadline that moved is listed, with how far it moved, and no other is.
6. A rule that can't be read is never guessed at or skipped. It's rejected with its line number.
7. The holiday sets that are kept stay within the memory cap.
