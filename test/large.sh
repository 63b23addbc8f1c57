#!/bin/sh
# Runs the largest inputs through the built program, $PROGRAM. Each check has an empty folder of its
# own, and writes all the files that it uses.
set -eu

# 200 courts with ten holidays each, in courts.rules, and 200,000 new entries spread over four
# years, in docket.csv.
write_large_input() {
  awk 'BEGIN {
    split("January February March April May June July August September October", months, " ")
    for (court = 0; court < 200; court++) {
      print "[court " court "]"
      for (m = 1; m <= 8; m++) print "fixed: " months[m] " " (court + m) % 28 + 1
      print "last: last Monday of October"
      print "easter: " court % 60 " days after Easter"
    }
  }' > courts.rules
  awk 'BEGIN {
    print "id,court,event_date,rule,deadline"
    for (i = 0; i < 200000; i++) {
      n = int(i / 200)
      rule = i % 3 ? " court days after service" : " calendar days, moved forward past weekends and holidays"
      printf "%d,court %d,%d-%02d-%02d,\"%d%s\",\n", i, i % 200, 2025 + n % 4, n % 7 + 1, n % 27 + 1, i % 59 + 1, rule
    }
  }' > docket.csv
}

# The same, and those entries with their deadlines, in current.csv.
write_current_docket() {
  write_large_input
  recompute docket.csv courts.rules --out current.csv
}

recompute() { "$PROGRAM" "$@" > moves.csv 2> summary; }

# The court [A], with these lines, in a.rules.
write_court() { printf '%s\n' '[A]' "$@" > a.rules; }

# Expects an entry with this event date and rule to get this deadline from a.rules. Any more
# arguments are options.
expect_deadline() {
  printf 'court,event_date,rule,deadline\nA,%s,"%s",\n' "$1" "$2" > one.csv
  printf 'court,event_date,rule,deadline\nA,%s,"%s",%s\n' "$1" "$2" "$3" > expected.csv
  shift 3
  recompute one.csv a.rules --out new.csv "$@"
  cmp expected.csv new.csv
}

# Expects this docket to be rejected with a.rules, and leaves the messages in errors.
expect_rejected() {
  code=0
  "$PROGRAM" "$1" a.rules --out rejected.csv > moves.csv 2> errors || code=$?
  [ "$code" = 1 ]
  [ ! -e rejected.csv ]
}

# Expects 200,000 entries, whose first, other and last notes are these, to be rejected. Leaves the
# numbers of the lines that were listed in lines.
expect_notes_rejected() {
  write_court
  awk -v first="$1" -v other="$2" -v last="$3" 'BEGIN {
    print "court,event_date,deadline,rule,notes"
    for (i = 1; i <= 200000; i++) {
      print "A,2027-05-28,,1 court day," (i == 1 ? first : i == 200000 ? last : other)
    }
  }' > slips.csv
  expect_rejected slips.csv
  grep '^slips.csv:' errors | cut -d: -f2 > lines
}

check_each_court_year_is_expanded_once() {
  write_large_input
  recompute docket.csv courts.rules --out new.csv
  echo '200,000 entries: 0 moved, 200,000 new, 0 unchanged (800 court-years expanded)' | diff - summary
}

check_the_smallest_cache_changes_nothing() {
  write_current_docket
  recompute current.csv courts.rules --out new.csv --cache 600
  cmp current.csv new.csv
  [ "$(wc -l < moves.csv)" -eq 1 ]
}

# The holiday is the last court's, and the list has just the rows that differ.
check_a_new_holiday() {
  write_current_docket
  echo 'new: second Tuesday of June' | cat courts.rules - > new.rules
  recompute current.csv new.rules --out new.csv
  diff current.csv new.csv | sed -n 's/^> \([0-9]*\),court 199,.*/\1/p' > changed
  [ -s changed ]
  tail -n +2 moves.csv | cut -d, -f2 | diff changed -
}

# No deadline is earlier, and a second run changes nothing.
check_extra_days_on_every_entry() {
  write_current_docket
  sed 's/",/, plus 3 calendar days",/' current.csv > mail.csv
  recompute mail.csv courts.rules --out new.csv
  grep -q '^200,000 entries: 200,000 moved, 0 new, 0 unchanged' summary
  awk -F, 'NR > 1 && $6 < 3 { exit 1 }' moves.csv
  recompute new.csv courts.rules --out again.csv --cache 600
  cmp new.csv again.csv
}

check_a_note_of_two_lines_on_every_entry() {
  write_current_docket
  awk 'NR == 1 { print $0 ",notes"; next } { print $0 ",\"Served by mail,\n2027-05-28, on Lee\"" }' current.csv > noted.csv
  recompute noted.csv courts.rules --out new.csv
  grep -q '^200,000 entries: 0 moved, 0 new, 200,000 unchanged' summary
  cmp noted.csv new.csv
}

# That's every weekday of the calendar after its first.
check_the_longest_count() {
  write_court
  expect_deadline 1583-01-03 '2195889 court days' 9999-12-31
}

check_the_most_extra_days() {
  write_court
  expect_deadline 1583-01-01 '0 calendar days, plus 3074245 calendar days' 9999-12-31
}

# It closes the whole calendar, but for the one day that's opened.
check_the_longest_run() {
  write_court 'x: open 9999-12-31' 'x: 1583-01-01 through 9999-12-31'
  expect_deadline 1583-01-01 '1 court day' 9999-12-31
}

check_the_longest_move_after_extra_days() {
  write_court 'x: open 9999-12-31' 'x: 1583-01-01 through 9999-12-31' 'x: open 1583-01-03'
  expect_deadline 1583-01-01 '1 court day, plus 1 calendar day' 9999-12-31
}

# A yearly run closes the same days as one that leaves out each year of the calendar, if those are
# then given one by one.
check_a_run_for_each_year() {
  write_court 'x: June 2 through June 30'
  expect_deadline 1583-01-03 '2000000 court days' 9910-03-30

  awk 'BEGIN {
    print "[A]"
    printf "x: June 2 through June 30, except 1583"
    for (year = 1584; year <= 9999; year++) printf " and %d", year
    print ""
    for (year = 1583; year <= 9999; year++) print "x: " year "-06-02 through " year "-06-30"
  }' > a.rules
  expect_deadline 1583-01-03 '2000000 court days' 9910-03-30 --cache 600
}

# Half of the 200,000 have a count that can never fit.
check_every_entry_without_a_deadline_is_listed() {
  write_court
  awk 'BEGIN {
    print "court,event_date,rule,deadline"
    for (i = 0; i < 100000; i++) {
      print "A,2027-10-11,\"2 calendar days before trial, moved forward past weekends and holidays\","
      print "A,2027-10-11,99999999 court days " (i % 2 ? "before" : "after") " trial,"
    }
  }' > bad.csv
  awk 'BEGIN {
    for (line = 2; line <= 200000; line += 2) {
      print "bad.csv:" line ": moving the deadline to 2027-10-11 would reach or pass its event"
      print "bad.csv:" line + 1 ": the deadline is outside the years 1583 to 9999"
    }
    print "docket: 200,000 mistakes, so nothing was written"
  }' > expected
  expect_rejected bad.csv
  cmp expected errors
}

check_every_pair_of_ditto_marks_is_listed() {
  expect_notes_rejected '"' '"' '"'
  seq 2 2 200000 | cmp - lines
}

check_every_split_rule_is_listed() {
  expect_notes_rejected 'plus 1 calendar day' 'plus 1 calendar day' 'plus 1 calendar day'
  seq 2 200001 | cmp - lines
}

check_ditto_marks_far_apart() {
  expect_notes_rejected '"' '' '"'
  echo 2 | cmp - lines
}

check_a_missing_quote_far_from_the_next() {
  expect_notes_rejected '"by mail' '' '"by mail"'
  echo 2 | cmp - lines
}

# Runs each function above whose name begins with check_. The last name printed is one that failed.
checks=$(grep -o '^check_[a-z_]*' "$0")
for check in $checks; do
  echo "$check"
  mkdir "$check"
  (cd "$check"; "$check")
done
