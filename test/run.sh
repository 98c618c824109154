#!/bin/sh
# Runs the built program, $PROGRAM, on a real disk. It starts in an empty folder.
set -eu

# Runs a command on the store db, and compares what it prints with standard input.
expect_output() {
  "$PROGRAM" db "$@" > out < /dev/null
  diff - out
}

cat > readings.csv <<END
sensor,time,temperature
bin1/3m,2020-03-01T08:10:00Z,18.5
bin1/3m,2020-03-01T08:40:00Z,31.25
bin1/6m,2020-03-01T08:10:00Z,17
END
echo 'added 3 readings, 0 already stored' | expect_output add readings.csv
echo 'added 0 readings, 3 already stored' | expect_output add readings.csv
