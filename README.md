# Mudflat Change Mapper

This command shows researchers where a tidal flat has lost or gained ground between surveys. You give it one file of height points for each date. It averages the points in square cells, rejects spikes such as birds, and reports each patch of erosion or buildup with its volume. It only uses memory where the ground was measured, so it suits narrow strips across a very large area.

Read [Limits](#limits) before you rely on a result.

## Running it
Build it in this folder:

    stet release -o out/mudflat

A survey is a text file with `x y z`, in meters, on each line. Name two or more surveys, earliest first, and each is compared with the next. This example makes two small surveys, ignores differences of up to 3 cm, and saves the changed cells in map.csv:

    printf '0 0 1.00\n0.5 0 1.00\n1 0 1.00\n1.5 0 1.00\n2 0 1.00\n' > march.xyz
    printf '0 0 0.90\n0.5 0 0.92\n1 0 1.03\n1.5 0 1.10\n2.5 0 1.20\n' > june.xyz
    out/mudflat --error 0.03 --map map.csv march.xyz june.xyz

It prints:

    Survey 1, march.xyz: 5 points read, 0 points and 0 cells rejected as spikes, 5 cells kept
    Survey 2, june.xyz: 5 points read, 0 points and 0 cells rejected as spikes, 5 cells kept

    Survey 1 to 2: 4 cells measured both times
    erosion: 1 patch, 2 cells, 45000000 mm3 (0.045 m3)
    buildup: 1 patch, 1 cell, 25000000 mm3 (0.025 m3)
    patch  kind     cells  volume_mm3  volume_m3  depth_m   west  south   east  north
        1  erosion      2    45000000      0.045    0.100  0.000  0.000  1.000  0.500
        2  buildup      1    25000000      0.025    0.100  1.500  0.000  2.000  0.500

The largest volume comes first. `volume_mm3` is exact, `depth_m` is the largest change in the patch, and the last four columns are its bounds.

| Option | Meaning |
|-|-|
| `--error METERS` | This is the measuring error of a difference between two surveys, and you have to give it. Differences up to and including it are ignored. |
| `--cell METERS` | This is a cell's edge, 0.5 by default. Make it no smaller than the spacing of the points, or spikes can pass and volumes will be too small. |
| `--spike METERS` | This is how far a spike stands out, 0.3 by default. |
| `--extra-columns` | It ignores any columns after `x y z`, in every survey. Without it, a fourth column is a bad line. |
| `--min-area M2` | It only lists patches whose cells cover at least this many square meters, from 0 to 1,000,000,000 with at most three decimal places. Smaller ones are left out of the table, the map and the `erosion:` and `buildup:` lines, and are added up in `small erosion:` and `small buildup:`. |
| `--season` | It only compares the first survey with the last, and gives the listed patches' history. |
| `--map FILE` | It also writes each cell of the listed patches as CSV: `from,to,patch,west,south,change_mm`. It only replaces a file that's empty or whose whole first line is that heading, ended by LF, CR LF or the end of the file. That goes for a link's target too. A map with a column added is refused, and left as it is. |
| `--tile CELLS` | This is a tile's edge, a power of two up to 64, and 8 by default. It only affects speed and memory. |
| `--stats` | It also says how many tiles each survey took, and how many points needed a lookup. |

The command exits with 1 for a bad line or a survey with no points, which it names, with 2 for a wrong option, an unreadable file or a `--map` file that isn't a map, and with 3 if output couldn't be written. If a survey fails, no report is printed. A closed pipe, as with `| head`, ends it with 141, and running out of memory with 102. A survey whose points are all rejected as spikes is no error.

## Exports with more columns
Intensity, class, color or time often follow the height. With `--extra-columns`, if a blank, a tab or a comma follows the height, the rest of the line is ignored. It may hold numbers of any size, times, words in any language, or nothing. Lines with just three columns are still read, so old and new surveys can be compared.

    printf '0 0 1.2\n0.5 0 1.15\n' > old.xyz
    printf 'x,y,z,intensity,place\n0,0,1.3,120,ground\n0.5,0,1.25,,갯벌\n' > new.csv
    out/mudflat --error 0.05 --extra-columns old.xyz new.csv

This reports one patch of buildup, 0.1 m deep. `0 0 1.2m 7` and `0,0,,7` are bad lines, and so is a header with a digit in it. Extra columns have to be text, as comments and headers do: a byte 0xff, or one below 0x20 other than a tab, may be damage that hides points, and makes the line bad.

A comma may also be a decimal comma or a thousands separator. So a line with extra columns is bad if just one of the two separators between x, y and z has a comma, as in `270,000.25 3,930,000.25 1.00`, or if neither has and a comma directly follows the height, as in `0 0 1,99`. Commas further on don't matter, and a line that's good without the option is good with it.

**Check that the first three numbers are x, y and z,** since some wrong lines still pass. [Limits](#limits) lists them.

## Following a season
Slow change can stay within the error from each date to the next. `--season` finds it by comparing the first survey with the last, and `--min-area` sets the specks aside.

    printf '0 0 1.00\n0.5 0 1.00\n1 0 1.00\n1.5 0 1.00\n' > april.xyz
    printf '0 0 1.03\n0.5 0 1.03\n1 0 1.00\n1.5 0 0.98\n' > may.xyz
    printf '0 0 1.06\n1 0 1.00\n1.5 0 0.95\n' > june.xyz
    printf '0 0 1.09\n0.5 0 1.09\n1 0 1.00\n1.5 0 0.93\n' > july.xyz
    out/mudflat --error 0.05 --season --min-area 0.5 april.xyz may.xyz june.xyz july.xyz

This prints:

    Survey 1, april.xyz: 4 points read, 0 points and 0 cells rejected as spikes, 4 cells kept
    Survey 2, may.xyz: 4 points read, 0 points and 0 cells rejected as spikes, 4 cells kept
    Survey 3, june.xyz: 3 points read, 0 points and 0 cells rejected as spikes, 3 cells kept
    Survey 4, july.xyz: 4 points read, 0 points and 0 cells rejected as spikes, 4 cells kept

    Survey 1 to 4: 4 cells measured both times
    erosion: 0 patches, 0 cells, 0 mm3 (0.000 m3)
    buildup: 1 patch, 2 cells, 45000000 mm3 (0.045 m3)
    small erosion: 1 patch, 1 cell, 17500000 mm3 (0.018 m3)
    small buildup: 0 patches, 0 cells, 0 mm3 (0.000 m3)
    patch  kind     cells  volume_mm3  volume_m3  depth_m   west  south   east  north
        1  buildup      2    45000000      0.045    0.090  0.000  0.000  1.000  0.500

    History since survey 1
    patch  survey  measured  changed   net_mm3  net_m3  mean_m
      all       2         2        0         0   0.000   0.000
      all       3         1        1  15000000   0.015   0.060
      all       4         2        2  45000000   0.045   0.090
        1       2         2        0         0   0.000   0.000
        1       3         1        1  15000000   0.015   0.060
        1       4         2        2  45000000   0.045   0.090

If any patch is listed, the history has `all` the listed cells together, and then each patch, in every survey from the second on. A patch has the same cells in all its rows.
- `measured` counts those cells that the survey kept, after its spikes were rejected.
- `changed` counts the measured ones that differ from survey 1 by more than `--error`, in either direction.
- `net_mm3` is the sum of the changed cells' differences, times a cell's area, and `net_m3` is the same in cubic meters. Erosion is negative.
- `mean_m` is that sum divided by `measured`, so dates with different ground under water can be compared.

The last two columns round halves away from zero. Where `measured` is 0, the last three are `-`.

**Change that came and went only appears without `--season`,** unless it's in a listed patch.

The last survey is read second. Any survey can be a pipe, but give each its own writer, as `<(zcat may.xyz.gz)` does. One program that fills named pipes in the order of their dates would wait forever, and so would the season.

## How it decides
1. **Points.** Each line has `x y z` in meters, split by blanks, tabs or commas, in the same projection and datum for every survey. A tab or a comma before x makes a bad line, and so do two tabs or two commas between x and y or between y and z, since they leave a column empty. So columns can't be lined up with several tabs. Only blanks and tabs may follow the height, except with `--extra-columns`. Blank lines, `#` comments and a first line with no digits are skipped. Lines end with LF or CR LF. Numbers are rounded to the nearest millimeter. x and y may be up to a million kilometers from 0, and z from -500 m to 9,000 m after rounding. So a "no data" mark of -999 or -9999 is a bad line.
2. **Cells.** Cells are counted from (0, 0), and include their south and west edges. A cell's points at its highest height are all dropped if they're more than `--spike` above all its other points, and are at most half of its points. The same goes for those at its lowest height, below the others. Every copy of a point counts as read, and as rejected if it's dropped. The cell's height is the mean of the rest, to the nearest millimeter. Halves always round up. But a spike may hide a lesser stray. So if a cell lost a point, and the rest span more than `--spike`, the cell is unmeasured and all its points count as rejected. A cell that lost no point keeps its height, however steep it is.
3. **Spikes among cells.** A cell that stands out in the same way from all the measured cells among its eight neighbors becomes unmeasured. So does a cell that touches such a spike, by an edge or a corner, unless one of its own neighbors is within `--spike` of it. All of this is judged on the heights from step 2, and it goes no further, so a steep bank isn't eaten away. A point or a cell with nothing to compare it with is kept.
4. **Patches.** A cell has changed if both surveys measured it and the heights differ by more than `--error`. Cells that changed in the same direction join if they share an edge or a corner. A patch's volume is the sum of its cells' whole differences, times a cell's area.

## Speed
Each core reads its own 2 MB parts of a file, parses them with vector instructions and tallies them in tiles of its own. The parts are merged in order, at eight bytes for an ordinary cell. One comparison's patches are joined and saved while the next survey is read.

On four cores, twelve surveys of 10 million points each (3.6 GB, already in the system's cache) take about 0.5 s and 80 MB with `--error 0.05` and `--map`. bench/surveys.sh writes such surveys. Lines are read fastest if they have at most 32 bytes and three decimal places, and points if they come in the order that they were scanned and are within `--spike` of the others in their cell.

Extra columns usually make lines longer than that. Two of those surveys take about 0.1 s as they are, 0.4 s with two more numbers on each line, and 0.6 s with lines of 80 bytes.

A season of those surveys takes about the same time and memory. It holds two surveys and one comparison, whatever the number of dates, and 24 bytes for each row of the history. If all the ground has changed by the last date, but none from one date to the next, it takes half as long again as a run without `--season`.

## Limits
Apart from running out of memory, none of these gives a warning.

### Good surveys that give a wrong answer
- **A bank that hasn't moved can show change,** unless `--error` allows for the slope across a cell. The dates' points fall at different places in a cell, and on a slope of 1 in 5, heights in one 0.5 m cell differ by 0.1 m.
- **Points that are two cells or more apart get no spike rejection, and too small a volume.** Their cells don't touch, and the ground between them counts as unmeasured. Points 1 m apart give a quarter of the true volume with the default `--cell`, so give them `--cell 1`.
- **Differences are judged after rounding.** With heights finer than a millimeter, a difference that's less than 1 mm inside the error can be reported.

### Strays that can still show up
Heights alone can't always tell a bird from a bank, so these can be reported as change:
- **Strays that agree,** to within `--spike`, with each other or with any height around them. That goes for cells that touch, and for points in a cell if their heights differ, even by a millimeter.
- **Strays at one height that outnumber the rest of their cell.** Of points at 1, 6 and 6 m, the two at 6 m are kept.
- **A stray with nothing measured around it,** even if that's because step 2 left its neighbors unmeasured.
- **A stray between a higher height and a lower one, with no spike to cast doubt on it.** That's a point in a cell that lost none, or a cell that touches no spike. Of cells at 1, 1, 4, 8 and 15 m, the one at 4 m is kept.
- **A stray point that's left between two spikes.** Of points at 1, 6 and 15 m in one cell, the one at 6 m is kept, since a single point on the ground is a spike too.
- **Strays that are half of a cell whose ground points tie.** The rule treats both ends alike, so the ground is dropped. Points at 1, 1, 6 and 15 m give 6 m, and 1, 1, 6 and 6.2 m give 6.1 m.

### Wrong input that passes
- Degrees pass as meters, so places that are far apart share a cell. Project a survey to meters first.
- A "no data" mark from -500 to 9,000, such as -99, is taken as ground.
- A tab next to a comma is one separator, so `0,0,\t120` has the height 120.
- A pipe that's cut short can pass if any of its points got through, so check how many were read.
- The last line may lack its ending, so a file that's cut off inside its last height, as `1.25` to `1`, gives a wrong point.

With `--extra-columns`, these can pass too, and give wrong points:
- Another column comes before x, as in `id,x,y,z`.
- An x, y or z is left empty between blanks, since several blanks are one separator.
- Commas are both inside numbers and between them. `1,5,2,5,3,5` is the point 1, 5, 2.
- An x has two thousands separators. `1,270,000.25 3,930,000.25 1.00` is the point 1, 270, 0.25.
- Blanks are thousands separators. `270 000.25 3 930 000.25 1.00` is the point 270, 0.25, 3.
- Lines are joined by a lost ending, as when `cat` joins a file that has no last one. `0 0 1` and `20 0 1` then give one point, at a height of 120 m.
- A map is named as a survey, as by `*.csv`. Its `from,to,patch` are read as x, y and z.
- A lone CR comes before the third number, where it counts as a blank. `0 0\r0.5 0 1` is the point 0, 0, 0.5.
- A quoted column has a line break. If its second line begins with three numbers, they're read as a point.

### Memory and output
- Memory is at its worst when each point gets a tile of its own. Two surveys of a million such points take 1 GB with the default tiles, or 0.3 GB with `--tile 2`.
- **`--tile 64` on scattered points goes far past that.** Two surveys of just 50,000 points that are 40 m apart take 2.4 GB with it, and 59 MB without.
- A run that runs out of memory exits with 102, and leaves the old map.
- A strip that's one cell wide takes about 80 bytes a cell.
- A line is held whole, so a damaged file with no line endings takes its own size in memory before it's refused.
- A report that's redirected to the map's own file is lost.

## What's proved and what's tested
A proved rule holds for every input. A tested one has only been tried, on examples and on random surveys.

Once a survey's points have been read, these are **proved**:
- Each cell's height follows from the points by the steps in [How it decides](#how-it-decides), and just the spikes that those steps name are rejected.
- Ground that's missing from either survey is never in a patch, and nor is a difference within the error. Every other cell is in exactly one patch, with its exact difference.
- Each patch has the right cells, kind and volume, wherever the tile boundaries fall.
- The totals are right, and so are a season's counts of cells and sums of differences.

**Reading the files, applying the options and writing the report and the map are only tested,** apart from the pieces below. So are the order of the patches, their bounds, `depth_m`, `net_m3`, `mean_m`, and the counts of spikes and of cells kept or measured both times. No proof can say that the rules suit your ground, so see [Limits](#limits) too.

### In more detail
The proofs are about the code that the program runs, whenever it returns. They don't show that it ends, or that it never panics. Indexes, arithmetic and preconditions that aren't proved are checked at run time, and would stop the program.

A line goes to one of three readers. The *vector reader* takes short lines whose form it has learned from an earlier one. The *eight-digit reader* takes most other plain decimals, and so most lines with extra columns. The *general reader* takes the rest.

| Subject | Proved | Only tested |
|-|-|-|
| Heights | Each point counts once, in its own cell. No height depends on the tile size, the order of the points, how they were cut into parts, an earlier date, or whether every point is given twice. | A file or a pipe is cut into parts correctly, and each part reaches the survey once. |
| Spikes | If a cell loses a point, any height that it gets is within the range of its other points, and within `--spike` of each one kept. Two touching cells that differ by more than `--spike` are both rejected if both are more than that above the rest around them, or below. Step 3 never rejects a cell that has a neighbor within `--spike`. | Rejected points and cells are counted correctly. |
| Small patches | A patch is small exactly if it covers less than the least area. Listed and small patches add up to the totals with no least area. | `--min-area` is converted to that area correctly. |
| History | Each row's `measured`, `changed` and sum of differences are as defined above, for `all` too. A patch's row for the last survey has exactly its cells and their signed sum. | The right dates are compared, with or without `--season`, and the history gets them in order. |
| Numbers | The vector reader gives exactly a line's first three numbers, read as plain decimals, or passes the line on. The eight-digit reader never panics. | **The eight-digit and general readers give the right numbers.** The vector reader only learns from a good line with no exponent, and the three readers' points are put together correctly. |
| Columns | In the general reader, `--extra-columns` changes no good line, and text after a good `x y z` and a separator gives the same point, unless the rule for commas refuses it. That reader never fills an empty column between tabs or commas. | The faster readers keep those rules, and a tab at a line's start reaches the check. The right lines are skipped or refused. Extra columns change nothing in the report or the map. |
| The map | Only the map's code writes to files, and only after the path has passed its check. A file that the check reads only passes if it's empty, or if its first line is exactly a map's heading. | The check reads any ordinary file that would be replaced, passes what it should, and is made before and after the surveys are read. A failed run leaves the old map or the whole new one. |
| Failures | Every survey that's used had at least one point. | The exit code, the survey that's blamed and a bad line's number are right. A failed read or a wiped stretch of a file stops the run. |
| Tiles | The directory finds every tile that was added, and no other. Tiles are linked exactly if they touch. The plain way to place a point makes no tile but its own. | The vector code makes the same tiles, and takes ordinary lines and points. `--stats` is right. Speed and memory are only measured. |

The claims are beside the code in src/, and their lemmas are in src/proofs/. `stet prove --thorough` proves them, and `stet test --thorough --scripts` runs the tests. These try the whole program:
- src/main.tests and the files in src/command/ run it on a simulated machine. One of them compares its patches, maps and histories with a slow model that has no tiles, on random surveys.
- test/model.sh compares it with a second model, in awk, and test/run.sh tries real pipes and devices.
- test/large.sh runs nine million points with known changes, also as a season, from pipes and with extra columns.
- test/memory.sh checks that strips 40 cells wide take at most 16 bytes a cell, however far apart they are, and that a season of thirty dates takes at most a quarter more than one of three. It's skipped on a machine without GNU time and taskset.
