#!/bin/sh
# Runs the built program, $PROGRAM, on a real disk. It starts in an empty folder.
set -eu

# Runs a command on the store db, and compares what it prints with standard input.
expect_output() {
  "$PROGRAM" db "$@" > out < /dev/null
  diff - out
}

cat > readings.csv <<END
sensor,time,temperature
bin1/3m,2020-03-01T08:10:00Z,18.5
bin1/3m,2020-03-01T08:40:00Z,31.25
bin1/6m,2020-03-01T08:10:00Z,17
END
echo 'added 3 readings, 0 already stored' | expect_output add readings.csv
echo 'added 0 readings, 3 already stored' | expect_output add readings.csv

echo 'folded 1 day into hourly summaries and 0 into daily ones' |
  expect_output rollup --today 2020-03-20
expect_output history bin1/3m <<END
sensor,span,start,count,sum,min,max,mean
bin1/3m,hour,2020-03-01T08:00:00Z,2,49.75,18.5,31.25,24.875
END

echo 'folded 0 days into hourly summaries and 1 into daily ones' | expect_output rollup
echo 'bin1/3m,2020-03-01T02:00:00Z,16.25' | "$PROGRAM" db add
expect_output hot-spots --above 30 <<END
sensor,span,start,count,sum,min,max,mean
bin1/3m,day,2020-03-01T00:00:00Z,3,66,16.25,31.25,22
END
