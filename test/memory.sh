#!/bin/sh
# Checks that the peak memory of the built program, $PROGRAM, follows the ground that was measured,
# and not the area that it's spread over, the number of points or the number of dates.
set -eu

if ! /usr/bin/time -f %M taskset -V > /dev/null 2>&1; then
  echo "it needs GNU time and taskset" > "$SKIP_FILE"
  exit 0
fi

# Each core holds some parts of a file, so the runs get one core, whatever the machine has.
core=$(taskset -cp $$ | sed 's/.*: //; s/[-,].*//')

# Prints the most kilobytes that a run had in memory.
peak() {
  /usr/bin/time -f %M -o peak taskset -c "$core" "$PROGRAM" --error 0.01 --map map "$@" > out
  cat peak
}

expect_at_most() {
  echo "$1: $2 KB, of at most $3"
  [ "$2" -le "$3" ]
}

# Prints $1 strips of 40 by 100 cells, on a grid of $2 meters. A tenth of each rises with date $3.
survey() {
  awk -v strips="$1" -v gap="$2" -v date="$3" 'BEGIN {
    for (strip = 0; strip < strips; strip++) for (row = 0; row < 100; row++) {
      west = (strip % 25 - 12) * gap
      y = (int(strip / 25) - 10) * gap + row / 2
      for (cell = 0; cell < 40; cell++) printf "%.1f %.1f 0.%d\n", west + cell / 2, y, (row < 10) * date
    }
  }'
}

for date in 0 1; do
  survey 1 52 $date > tiny$date
  survey 125 52 $date > quarter$date &
  survey 500 52 $date > near$date &
  survey 500 80000000 $date > far$date &
done
wait

tiny=$(peak tiny0 tiny1)
quarter=$(peak quarter0 quarter1)
near=$(peak near0 near1)
grep -qF '2,000,000 cells measured both times' out
far=$(peak far0 far1)
grep -qF '2,000,000 cells measured both times' out
dates=$(peak quarter0 quarter1 quarter0 quarter1 quarter0 quarter1 quarter0 quarter1 quarter0 quarter1)
short_season=$(peak --season quarter0 quarter1 quarter1)
long_season=$(peak --season quarter0 $(yes quarter1 | head -n 29))
grep -qE '^ *125 +30 +400 +400 ' out
for date in 0 1; do
  for pass in 1 2 3 4 5 6 7 8; do cat quarter$date; done > dense$date
done
dense=$(peak dense0 dense1)

expect_at_most "two surveys of 2 million cells, at 16 bytes a cell" $((near - tiny)) $((4000000 * 16 / 1024))
expect_at_most "the same ground, spread over 2 million km" "$far" $((near * 5 / 4))
expect_at_most "a quarter of the ground" $((quarter - tiny)) $(((near - tiny) / 2))
expect_at_most "that quarter on ten dates" "$dates" $((quarter * 3 / 2))
expect_at_most "that quarter in a season of three dates" "$short_season" $((quarter * 3 / 2))
expect_at_most "that quarter in a season of thirty" "$long_season" $((short_season * 5 / 4))
expect_at_most "that quarter with eight points in a cell" "$dense" $((quarter * 3 / 2))
