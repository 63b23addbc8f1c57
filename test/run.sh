#!/bin/sh
# Tests the output and exit codes of the built program, $PROGRAM. It runs in an empty folder.
set -eu

printf '[North]\nGood Friday: 2 days before Easter\n' > north.rules
printf 'court,event_date,rule,deadline\nNorth,2027-03-25,one court day,2027-03-26\n' > old.csv

"$PROGRAM" old.csv north.rules --out new.csv > moves.csv
printf 'court,event_date,rule,deadline\nNorth,2027-03-25,one court day,2027-03-29\n' | diff - new.csv
printf 'line,id,court,old_deadline,new_deadline,days_moved\n2,,North,2027-03-26,2027-03-29,3\n' |
  diff - moves.csv

echo 'North,2027-03-25,soon,' >> old.csv
code=0
"$PROGRAM" old.csv north.rules --out rejected.csv 2> errors || code=$?
[ "$code" = 1 ]
grep -q "^old.csv:3: can't parse the rule" errors
[ ! -e rejected.csv ]

# The new docket would replace the file that the moves are printed to.
head -n 2 old.csv > good.csv
code=0
"$PROGRAM" good.csv north.rules --out both.csv > both.csv 2> errors || code=$?
[ "$code" = 2 ]
echo 'docket: --out is the file that the moves are printed to' | diff - errors
