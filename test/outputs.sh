#!/bin/sh
# Tries each name for --out with each name for standard output. A run that succeeds has to leave
# both the docket and the list of moves, whole. If one file would have to hold both, it's refused.
set -eu

printf '[North]\n' > north.rules
printf 'court,event_date,rule,deadline\nNorth,2027-03-25,one court day,2027-03-25\n' > old.csv
sed 's/25$/26/' old.csv > docket
printf 'line,id,court,old_deadline,new_deadline,days_moved\n2,,North,2027-03-25,2027-03-26,1\n' > moves

names="a ./a folder/../a link_to_a hard_link_to_a b"
mkdir folder
for out in $names /dev/stdout /dev/fd/1; do
  for printed in $names; do
    rm -f a b link_to_a hard_link_to_a
    touch a b
    ln -s a link_to_a
    ln a hard_link_to_a

    expected=0
    case $out in
      /dev/*) expected=2 ;;
      *) if [ "$out" -ef "$printed" ]; then expected=2; fi ;;
    esac

    code=0
    "$PROGRAM" old.csv north.rules --out "$out" > "$printed" 2> errors || code=$?
    [ "$code" = "$expected" ] || { echo "--out $out > $printed exited with $code"; exit 1; }
    if [ "$code" = 0 ]; then
      cmp docket "$out"
      cmp moves "$printed"
    else
      [ ! -s "$printed" ]
    fi
  done
done

# A pipe takes one after the other, and both can be thrown away to just check the input.
"$PROGRAM" old.csv north.rules --out /dev/stdout 2> errors | cat > piped
cat docket moves | cmp - piped
"$PROGRAM" old.csv north.rules --out /dev/null > /dev/null 2> errors
