#!/bin/sh
# Recomputes a large docket with the built program, $PROGRAM. It runs in an empty folder.
set -eu

# 200 courts with ten holidays each, and 200,000 entries spread over four years.
awk 'BEGIN {
  split("January February March April May June July August September October", months, " ")
  for (court = 0; court < 200; court++) {
    print "[court " court "]"
    for (m = 1; m <= 8; m++) print "fixed: " months[m] " " (court + m) % 28 + 1
    print "last: last Monday of October"
    print "easter: " court % 60 " days after Easter"
  }
}' > courts.rules
awk 'BEGIN {
  print "id,court,event_date,rule,deadline"
  for (i = 0; i < 200000; i++) {
    n = int(i / 200)
    rule = i % 3 ? " court days after service" : " calendar days, moved forward past weekends and holidays"
    printf "%d,court %d,%d-%02d-%02d,\"%d%s\",\n", i, i % 200, 2025 + n % 4, n % 7 + 1, n % 27 + 1, i % 59 + 1, rule
  }
}' > docket.csv

"$PROGRAM" docket.csv courts.rules --out first.csv > moves.csv 2> summary
echo '200,000 entries: 0 moved, 200,000 new, 0 unchanged (800 court-years expanded)' | diff - summary

# The same calendar gives the same file, even if the cache holds just one court-year.
"$PROGRAM" first.csv courts.rules --out second.csv --cache 600 > moves.csv 2> summary
cmp first.csv second.csv
[ "$(wc -l < moves.csv)" -eq 1 ]

# One more holiday for the last court. The list has just the rows that differ.
echo 'new: second Tuesday of June' >> courts.rules
"$PROGRAM" first.csv courts.rules --out third.csv > moves.csv 2> summary
diff first.csv third.csv | sed -n 's/^> \([0-9]*\),court 199,.*/\1/p' > changed
[ -s changed ]
tail -n +2 moves.csv | cut -d, -f2 | diff changed -

# The longest count that there can be: every weekday of the calendar after its first.
echo '[bare]' > bare.rules
printf 'court,event_date,rule,deadline\nbare,1583-01-03,2195889 court days,\n' > long.csv
"$PROGRAM" long.csv bare.rules --out longest.csv > moves.csv 2> summary
grep -q ',9999-12-31$' longest.csv

# None of 200,000 entries has a deadline, and each is listed. Half have a count that can never fit.
awk 'BEGIN {
  print "court,event_date,rule,deadline"
  for (i = 0; i < 100000; i++) {
    print "bare,2027-10-11,\"2 calendar days before trial, moved forward past weekends and holidays\","
    print "bare,2027-10-11,99999999 court days " (i % 2 ? "before" : "after") " trial,"
  }
}' > bad.csv
awk 'BEGIN {
  for (line = 2; line <= 200000; line += 2) {
    print "bad.csv:" line ": moving the deadline to 2027-10-11 would reach or pass its event"
    print "bad.csv:" line + 1 ": the deadline is outside the years 1583 to 9999"
  }
  print "docket: 200,000 mistakes, so nothing was written"
}' > expected
code=0
"$PROGRAM" bad.csv bare.rules --out rejected.csv > moves.csv 2> errors || code=$?
[ "$code" = 1 ]
cmp expected errors
[ ! -e rejected.csv ]

# A run for each year of the calendar closes the same days as one yearly run, and so does a yearly
# run that leaves out each year of the calendar, if those are then given one by one.
printf '[bare]\nx: June 2 through June 30\n' > yearly.rules
awk 'BEGIN {
  print "[bare]"
  printf "x: June 2 through June 30, except 1583"
  for (year = 1584; year <= 9999; year++) printf " and %d", year
  print ""
  for (year = 1583; year <= 9999; year++) print "x: " year "-06-02 through " year "-06-30"
}' > dated.rules
printf 'court,event_date,rule,deadline\nbare,1583-01-03,2000000 court days,\n' > long.csv
"$PROGRAM" long.csv yearly.rules --out yearly.csv > moves.csv 2> summary
"$PROGRAM" long.csv dated.rules --out dated.csv --cache 600 > moves.csv 2> summary
cmp yearly.csv dated.csv
grep -q ',9910-03-30$' dated.csv

# The longest run that there can be closes the whole calendar, but for the one day that's opened.
printf '[bare]\nx: open 9999-12-31\nx: 1583-01-01 through 9999-12-31\n' > closed.rules
printf 'court,event_date,rule,deadline\nbare,1583-01-01,1 court day,\n' > one.csv
"$PROGRAM" one.csv closed.rules --out opened.csv > moves.csv 2> summary
grep -q ',9999-12-31$' opened.csv

# With extra days on all 200,000 entries, no deadline is earlier, and a second run changes nothing.
sed 's/",/, plus 3 calendar days",/' third.csv > mail.csv
"$PROGRAM" mail.csv courts.rules --out mailed.csv > moves.csv 2> summary
grep -q '^200,000 entries: 200,000 moved, 0 new, 0 unchanged' summary
awk -F, 'NR > 1 && $6 < 3 { exit 1 }' moves.csv
"$PROGRAM" mailed.csv courts.rules --out again.csv --cache 600 > moves.csv 2> summary
cmp mailed.csv again.csv

# The most extra days that there can be, and the longest move after them.
printf 'court,event_date,rule,deadline\nbare,1583-01-01,"0 calendar days, plus 3074245 calendar days",\n' > long.csv
"$PROGRAM" long.csv bare.rules --out longest.csv > moves.csv 2> summary
grep -q ',9999-12-31$' longest.csv
echo 'x: open 1583-01-03' >> closed.rules
printf 'court,event_date,rule,deadline\nbare,1583-01-01,"1 court day, plus 1 calendar day",\n' > one.csv
"$PROGRAM" one.csv closed.rules --out opened.csv > moves.csv 2> summary
grep -q ',9999-12-31$' opened.csv

# A note of two lines on all 200,000 entries changes no deadline.
awk 'NR == 1 { print $0 ",notes"; next } { print $0 ",\"Served by mail,\n2027-05-28, on Lee\"" }' third.csv > noted.csv
"$PROGRAM" noted.csv courts.rules --out renoted.csv > moves.csv 2> summary
grep -q '^200,000 entries: 0 moved, 0 new, 200,000 unchanged' summary
cmp noted.csv renoted.csv

# Writes 200,000 entries whose first, other and last notes are these, and expects them to be refused.
refuse_notes() {
  awk -v first="$1" -v other="$2" -v last="$3" 'BEGIN {
    print "court,event_date,deadline,rule,notes"
    for (i = 1; i <= 200000; i++) {
      print "bare,2027-05-28,,1 court day," (i == 1 ? first : i == 200000 ? last : other)
    }
  }' > slips.csv
  code=0
  "$PROGRAM" slips.csv bare.rules --out rejected.csv > moves.csv 2> errors || code=$?
  [ "$code" = 1 ]
  [ ! -e rejected.csv ]
  grep '^slips.csv:' errors | cut -d: -f2 > lines
}

# Each pair of ditto marks and each split rule is listed, and a quote is found however far it runs.
refuse_notes '"' '"' '"'
seq 2 2 200000 | cmp - lines
refuse_notes 'plus 1 calendar day' 'plus 1 calendar day' 'plus 1 calendar day'
seq 2 200001 | cmp - lines
refuse_notes '"' '' '"'
echo 2 | cmp - lines
refuse_notes '"by mail' '' '"by mail"'
echo 2 | cmp - lines
