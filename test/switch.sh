#!/bin/sh
# Switches the store on a real disk while the built program, $PROGRAM, is saving a year into it. It
# starts in an empty folder.
set -eu

awk 'BEGIN {
  split("31 28 31 30 31 30 31 31 30 31 30 31", days)
  for (month = 1; month <= 12; month++) for (day = 1; day <= days[month]; day++)
    printf "a,2026-%02d-%02dT08:00:00Z,10\n", month, day
}' > year.csv
echo b,2026-12-31T08:00:00Z,48 | "$PROGRAM" B/. add
cp -R B before

# Returns once the add has saved its second day.
start_add() {
  "$PROGRAM" data add year.csv > printed &
  pid=$!
  while [ ! -e data/2026-01-02.day ] && kill -0 "$pid" 2> /dev/null; do :; done
}

# The whole year has to be in the first of these stores, and the second has to be as it was.
check_stores() {
  wait "$pid"
  [ "$(cat printed)" = 'added 365 readings, 0 already stored' ]
  [ "$("$PROGRAM" "$1" history a | grep -c ,reading,)" -eq 365 ]
  diff -r before "$2"
}

mkdir A
ln -s A data
start_add
ln -sfn B data
check_stores A B

rm data
start_add
mv data old
mv B data
check_stores old data
