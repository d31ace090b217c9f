#!/bin/sh
# Runs the built program, $PROGRAM, on three surveys of 3 million points each, whose changes are
# known. A dense grid over their area would need hundreds of billions of cells.
set -eu

# Prints ten winding strips that lie 50 km apart, each 40 cells wide and 2,500 rows long, with three
# points in a cell. In every 100 rows, the first 30 sink 5 cm from one date to the next, and 20
# others rise 8 cm. The noise stays within 2 cm, and some points are birds.
survey() {
  awk -v date="$1" 'BEGIN {
    for (strip = 0; strip < 10; strip++) for (row = 0; row < 2500; row++) {
      west = 100000 + 50000 * strip + int(60 * sin(row / 50)) / 2
      y = 3800000 + 50000 * strip + row / 2 + 0.25
      part = row % 100
      z = part < 30 ? -0.05 * date : part >= 50 && part < 70 ? 0.08 * date : 0.01 * (date % 3)
      for (cell = 0; cell < 40; cell++) for (point = 0; point < 3; point++) {
        bird = point == date && (row * 40 + cell) % 1000 == 0 ? 2 : 0
        printf "%.3f %.3f %.3f\n", west + cell / 2 + point / 10, y, z + bird
      }
    }
  }'
}

for date in 0 1 2; do survey $date > date$date & done
wait

"$PROGRAM" --error 0.02 --map map date0 date1 date2 > out

expect_lines() {
  found=$(grep -cF -- "$2" out || true)
  [ "$found" = "$1" ] || { echo "expected '$2' $1 times, but got:"; head -n 12 out; exit 1; }
}

expect_lines 3 '3,000,000 points read, 1,000 points and 0 cells rejected as spikes, 1,000,000 cells'
expect_lines 2 '1,000,000 cells measured both times'
expect_lines 2 'erosion: 250 patches, 300,000 cells, 3750000000000 mm3 (3750.000 m3)'
expect_lines 2 'buildup: 250 patches, 200,000 cells, 4000000000000 mm3 (4000.000 m3)'

for size in 1 64; do
  "$PROGRAM" --error 0.02 --tile $size --map other_map date0 date1 date2 > other_out
  cmp out other_out
  cmp map other_map
done

# A pipe is cut into parts in another way than a file.
"$PROGRAM" --error 0.02 --stats date0 /dev/stdin < date1 > from_file
cat date1 | "$PROGRAM" --error 0.02 --stats date0 /dev/stdin > from_pipe
cmp from_file from_pipe

# A survey that's given twice over has the same heights, and loses both copies of each bird.
cat date1 date1 | "$PROGRAM" --error 0.02 --map other_map date0 /dev/stdin date2 > doubled
grep -qF '6,000,000 points read, 2,000 points and 0 cells rejected as spikes' doubled
cmp map other_map

# Exports with more columns give the same report and map, from files or from a pipe.
mkdir exports
cp date0 exports
awk '{ print $0, NR % 65536, NR % 10 }' date1 > exports/date1
awk -v OFS=, '{ print $1, $2, $3, "", NR "e999", "갯벌\r" }' date2 > exports/date2
(cd exports && "$PROGRAM" --error 0.02 --extra-columns --map map date0 date1 date2) | cmp out -
cmp map exports/map
cat exports/date1 | "$PROGRAM" --error 0.02 --extra-columns --stats date0 /dev/stdin | cmp from_file -

# In a season with an error of 5 cm, the hollows only count on the last date.
season() {
  "$PROGRAM" --error 0.05 --season "$@" > season
  sed 's/, [^ ]*:/:/' season | tr -s ' '
}

season date0 date1 date2 > out
expect_lines 1 'all 2 500000 200000 4000000000000 4000.000 0.032'
expect_lines 1 'all 3 500000 500000 500000000000 500.000 0.004'
expect_lines 250 ' 2 800 800 16000000000 16.000 0.080'
expect_lines 250 ' 3 800 800 32000000000 32.000 0.160'
expect_lines 250 ' 2 1200 0 0 0.000 0.000'
expect_lines 250 ' 3 1200 1200 -30000000000 -30.000 -0.100'
for size in 1 64; do season --tile $size date0 date1 date2 | cmp out -; done

# Any of its surveys can be a pipe, or all of them.
cat date1 | season date0 /dev/stdin date2 | cmp out -
for date in 0 1 2; do
  mkfifo pipe$date
  cat date$date > pipe$date &
done
season pipe0 pipe1 pipe2 | cmp out -
wait

season --min-area 300 date0 date1 date2 > out
expect_lines 1 'small buildup: 250 patches, 200,000 cells, 8000000000000 mm3 (8000.000 m3)'
expect_lines 1 'all 3 300000 300000 -7500000000000 -7500.000 -0.100'

# A long report is written on several cores, and its rows still come in order.
for height in 0 1; do
  awk -v z=$height 'BEGIN { for (x = 0; x < 30000; x++) print x, 0, z }' > posts$height
done
"$PROGRAM" --error 0 posts0 posts1 > long
awk 'NR > 7 && ($1 != NR - 7 || $7 != NR - 8) { bad = 1 } END { exit bad || NR != 30007 }' long
"$PROGRAM" --error 0 --season posts0 posts0 posts1 | sed '1,/^ *all *3/d' > long
awk '$1 != int((NR + 1) / 2) || $2 != 3 - NR % 2 || $4 != $2 - 2 { bad = 1 }
  END { exit bad || NR != 60000 }' long
if [ -w /dev/full ]; then
  code=0
  "$PROGRAM" --error 0 posts0 posts1 > /dev/full 2> err || code=$?
  [ "$code" = 3 ] || { echo "expected exit code 3 for a full disk, but got $code"; exit 1; }
fi

# Tiles hold less than twice the measured cells, and a point only needs a lookup if it's the first
# in its tile, or jumps back across the strip to begin one of the 25,000 rows.
"$PROGRAM" --error 0.02 --stats date0 date1 | sed -n 2p | tr -d , > stats
awk '{ ok = $1 * 64 < 2000000 && $(NF - 3) <= $1 + 25000 } END { exit !ok }' stats || { cat stats; exit 1; }
