#!/bin/sh
# Compares the built program, $PROGRAM, with a model in awk that has no tiles. The four surveys are
# large enough to be read in several parts and compared in several jobs, for every tile size, and
# each of them misses ground that the others have.
set -eu
export LC_ALL=C

# Prints three strips that wander with the date, across the origin and across a corner of the 100 km
# grid. They have gaps and holes, and points and whole cells that stand out, alone and in groups. Odd
# dates are flown backward, and the third is the shortest, so it doesn't fill the memory that it gets
# from the first. Some points are repeated, at once or at the end of the file.
survey() {
  awk -v date="$1" 'BEGIN {
    srand(date + 1)
    rows = date == 2 ? 900 : 1200
    for (pass = 0; pass < 3; pass++) for (line = 0; line < rows; line++) {
      strip = (pass + date) % 3
      row = date % 2 ? rows - line : line
      if ((row + 50 * date) % 300 < 10) continue
      west = 200000 * (strip - 1) + int(30 * sin(row / 60 + strip) + 6 * sin(row / 25 + date))
      for (x = west; x < west + 32; x++) {
        if (rand() < 0.05) continue
        y = 200000 * (1 - strip) + row - 600
        z = 0.06 * sin(x / 5 + date) * sin(y / 9 + 2 * date) + (rand() < 0.01 ? rand() - 0.5 : 0)
        if ((x + 1000) % 16 < 3 && row % 16 < 2) z += 3 * rand()
        is_flock = rand() < 0.01
        for (points = 1 + int(3 * rand()) + 3 * is_flock; points > 0; points--) {
          noise = rand() < (is_flock ? 0.4 : 0.01) ? 2 * rand() : 0.02 * rand()
          point = sprintf("%.3f %.3f %.3f", (x + rand()) / 2, (y + rand()) / 2, z + noise)
          print point
          if (rand() < 0.1) print point
          if (rand() < 0.1) repeats[++repeat_count] = point
        }
      }
    }
    for (i = 1; i <= repeat_count; i++) print repeats[i]
  }'
}

# Prints each measured cell's row, column and height, for cells of 500 mm and spikes of over 300 mm.
ground() {
  awk '
    function floor(n) { return n < int(n) ? int(n) - 1 : int(n) + 0 }
    function mm(meters) { return floor(meters * 1000 + 0.5) }
    function stands_out(z, others, count,  i, above, below) {
      for (i = 1; i <= count; i++) { above += z > others[i] + 300; below += z < others[i] - 300 }
      return count > 0 && (above == count || below == count)
    }
    { cell = floor(mm($2) / 500) " " floor(mm($1) / 500); points[cell] = points[cell] " " mm($3) }
    END {
      for (cell in points) {
        size = split(points[cell], zs)
        kept = sum = 0
        for (i = 1; i <= size; i++) {
          count = 0
          for (j = 1; j <= size; j++) if (zs[j] != zs[i]) others[++count] = zs[j]
          if (size - count <= size / 2 && stands_out(zs[i], others, count)) continue
          if (!kept || zs[i] < low) low = zs[i]
          if (!kept || zs[i] > high) high = zs[i]
          kept++
          sum += zs[i]
        }
        if (kept == size || kept && high - low <= 300) means[cell] = floor(sum / kept + 0.5)
      }
      for (cell in means) {
        split(cell, at)
        count = 0
        for (north = -1; north <= 1; north++) for (east = -1; east <= 1; east++) {
          beside = (at[1] + north) " " (at[2] + east)
          if (beside != cell && beside in means) others[++count] = means[beside]
        }
        for (i = 1; i <= count; i++) if ((means[cell] - others[i]) ^ 2 <= 300 ^ 2) backed_up[cell] = 1
        if (!stands_out(means[cell], others, count)) continue
        spikes[cell] = 1
        for (north = -1; north <= 1; north++) for (east = -1; east <= 1; east++) {
          near_spike[(at[1] + north) " " (at[2] + east)] = 1
        }
      }
      for (cell in means) {
        if (cell in spikes || cell in near_spike && !(cell in backed_up)) continue
        print cell, means[cell]
      }
    }'
}

# Prints the map's lines from survey $1 to the next, for an error of 30 mm. Cells are visited from the
# south and then the west, so a patch is flooded from its first cell.
changes() {
  awk 'NR == FNR { was[$1 " " $2] = $3; next }
    ($1 " " $2) in was { change = $3 - was[$1 " " $2]; if (change ^ 2 > 900) print $1, $2, change }
  ' ground$1 ground$(($1 + 1)) | sort -k1,1n -k2,2n | awk '
    { cells[NR] = $1 " " $2; change[$1 " " $2] = $3 }
    END {
      for (i = 1; i <= NR; i++) {
        if (!(cells[i] in patch)) { patch[cells[i]] = i; stack[top = 1] = cells[i] }
        while (top > 0) {
          cell = stack[top--]
          depth[i] += change[cell] < 0 ? -change[cell] : change[cell]
          split(cell, at)
          for (north = -1; north <= 1; north++) for (east = -1; east <= 1; east++) {
            beside = (at[1] + north) " " (at[2] + east)
            if (!(beside in change) || beside in patch || change[beside] * change[cell] < 0) continue
            patch[beside] = i
            stack[++top] = beside
          }
        }
        print depth[patch[cells[i]]], patch[cells[i]], cells[i], change[cells[i]]
      }
    }' | sort -k1,1nr -k2,2n -k3,3n -k4,4n | awk -v from="$1" '
    $2 != last { number++; last = $2 }
    { printf "%d,%d,%d,%.3f,%.3f,%d\n", from, from + 1, number, $4 / 2, $3 / 2, $5 }'
}

for number in 1 2 3 4; do survey $((number - 1)) | tee date$number | ground > ground$number & done
wait
{ echo from,to,patch,west,south,change_mm; for from in 1 2 3; do changes $from; done; } > expected

# Each patch's comparison, number, cells and volume.
awk -F, 'NR > 1 { patch = $1 " " $3; cells[patch]++; depth[patch] += $6 < 0 ? -$6 : $6 }
  END { for (patch in cells) printf "%s %d %.0f\n", patch, cells[patch], depth[patch] * 250000 }
' expected | sort > expected_rows

# A job is 65,536 slots, and a part is 2 MB.
[ "$(wc -l < ground3)" -gt 65536 ]
[ "$(wc -c < date3)" -gt 2097152 ]
[ "$(wc -l < expected_rows)" -gt 1000 ]

for size in 1 2 4 8 16 32 64; do
  "$PROGRAM" --error 0.03 --tile $size --map map date1 date2 date3 date4 > out
  cmp expected map
  awk '/both times/ { from = $2 } $1 ~ /^[0-9]+$/ { print from, $1, $3, $4 }' out | sort > rows
  cmp expected_rows rows
done
