#!/bin/sh
# Kills the built program, $PROGRAM, in the middle of adding and rolling up 800,000 readings, and
# compares each sensor's days and rises with what awk works out. It starts in an empty folder.
set -eu

# 200 sensors report about every ten minutes for 28 days. Whole degrees keep awk's sums exact.
awk 'BEGIN {
  for (day = 1; day <= 28; day++) for (minute = 0; minute < 1440; minute += 10)
    for (sensor = 0; sensor < 200; sensor++)
      printf "s%03d,2020-02-%02dT%02d:%02d:%02dZ,%d\n",
        sensor, day, minute / 60, minute % 60, rand() * 5, rand() * rand() * 70 - 10
}' > readings.csv

awk -F, '{
  key = $1 ",day," substr($2, 1, 10) "T00:00:00Z"
  if (!(key in count) || $3 < low[key]) low[key] = $3
  if (!(key in count) || $3 > high[key]) high[key] = $3
  count[key]++
  sum[key] += $3
} END {
  for (key in count) print key "," count[key] "," sum[key] "," low[key] "," high[key]
}' readings.csv | sort > expected

# What `warming --rise 2` reports. Every mean is positive, and is kept in ten-thousandths.
awk -F, '
  function degrees(units,    text) {
    text = sprintf("%.4f", units / 10000)
    sub(/\.?0+$/, "", text)
    return text
  }
  {
    day = substr($3, 9, 2) + 0
    units = int($5 * 10000 / $4)
    twice_left = 2 * ($5 * 10000 - units * $4)
    if (twice_left > $4 || (twice_left == $4 && units % 2)) units++
    mean[day] = units
    base = 0
    for (earlier = day - 7; earlier < day; earlier++)
      if (earlier >= 1 && (!base || mean[earlier] <= mean[base])) base = earlier
    if (base && units - mean[base] > 20000)
      printf "%s,2020-02-%02d,%s,%d,2020-02-%02d,%s,%s\n",
        $1, day, degrees(units), $7, base, degrees(mean[base]), degrees(units - mean[base])
  }' expected | sort -t, -k2,2 -k1,1 > expected_rises
[ "$(wc -l < expected_rises)" -gt 1000 ]

check_totals() {
  "$PROGRAM" db hot-spots --above -273.15 > table
  tail -n +2 table | cut -d, -f1-7 | sort | cmp - expected
  "$PROGRAM" db warming --rise 2 --min-readings 144 > table
  tail -n +2 table | cmp - expected_rises
}

# Kills a command as soon as it has replaced or made the given day's file, unless it ends first.
kill_after_day() {
  file=db/2020-02-$1.day
  shift
  before=$(ls -i "$file" 2> /dev/null || true)
  "$PROGRAM" db "$@" > printed 2>&1 &
  pid=$!
  while [ ! -s printed ] && [ "$(ls -i "$file" 2> /dev/null || true)" = "$before" ]; do
    kill -0 "$pid" 2> /dev/null || break
  done
  kill -9 "$pid" 2> /dev/null || true
  code=0
  wait "$pid" 2> /dev/null || code=$?
  [ "$code" = 137 ] || [ "$code" = 0 ] || { cat printed; exit 1; }
  echo "$1 ended with $code"
  rm printed
}

kill_after_day 03 add readings.csv
"$PROGRAM" db add readings.csv
check_totals
raw_bytes=$(cat db/*.day | wc -c)

for day in 02 09 16; do
  kill_after_day "$day" rollup --today 2020-04-01
  check_totals
done

for day in 02 09 16; do
  kill_after_day "$day" rollup --today 2021-01-01
  check_totals
done

"$PROGRAM" db rollup --today 2021-01-01
[ "$("$PROGRAM" db add readings.csv)" = 'added 0 readings, 806400 already stored' ]
check_totals

# With --fault, every line that has a code is skipped, and named under its sensor.
"$PROGRAM" db add readings.csv --fault -10 --fault -9 > printed 2> named
skipped=$(grep -c -E ',-(10|9)$' readings.csv)
[ "$(cat printed)" = "added 0 readings, $((806400 - skipped)) already stored, $skipped skipped" ]
[ "$(awk '{ lines += $3 } END { print NR, lines }' named)" = "200 $skipped" ]
check_totals

# The same readings on the clocks of Chicago, six hours behind, are all repeats.
awk -F, '{
  hours = substr($2, 9, 2) * 24 + substr($2, 12, 2) - 6
  date = hours < 24 ? "01-31" : sprintf("02-%02d", hours / 24)
  printf "%s,2020-%s %02d%s,%s\n", $1, date, hours % 24, substr($2, 14, 6), $3
}' readings.csv > local.csv
"$PROGRAM" db add local.csv --zone America/Chicago > printed
[ "$(cat printed)" = 'added 0 readings, 806400 already stored' ]
check_totals

# Only the times are left of the readings, and no killed save has left a file behind.
[ "$(cat db/*.day | wc -c)" -lt $((raw_bytes / 2)) ]
[ "$(ls -A db | wc -l)" -eq 28 ]
