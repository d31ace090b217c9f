# Mudflat Change Mapper

Compares surveys of a tidal flat, and reports patches of erosion and buildup with their volumes. Heights go into small dense tiles, found through a hash directory, so memory is only used where the ground was measured.

## Running it
Build it with `stet release -o out/mudflat`. Then name two or more surveys, earliest first, and each is compared with the next.

    printf '0 0 1.00\n0.5 0 1.00\n1 0 1.00\n1.5 0 1.00\n2 0 1.00\n' > march.xyz
    printf '0 0 0.90\n0.5 0 0.92\n1 0 1.03\n1.5 0 1.10\n2.5 0 1.20\n' > june.xyz
    out/mudflat --error 0.03 --map map.csv march.xyz june.xyz

prints

    Survey 1, march.xyz: 5 points read, 0 points and 0 cells rejected as spikes, 5 cells kept
    Survey 2, june.xyz: 5 points read, 0 points and 0 cells rejected as spikes, 5 cells kept

    Survey 1 to 2: 4 cells measured both times
    erosion: 1 patch, 2 cells, 45000000 mm3 (0.045 m3)
    buildup: 1 patch, 1 cell, 25000000 mm3 (0.025 m3)
    patch  kind     cells  volume_mm3  volume_m3  depth_m   west  south   east  north
        1  erosion      2    45000000      0.045    0.100  0.000  0.000  1.000  0.500
        2  buildup      1    25000000      0.025    0.100  1.500  0.000  2.000  0.500

The largest volume comes first. `volume_mm3` is exact, `depth_m` is the largest change in the patch, and the last four columns are its bounds.

| Option | Meaning |
|-|-|
| `--error METERS` | The measuring error. Differences up to and including it are ignored. Required. |
| `--cell METERS` | A cell's edge, 0.5 by default. Make it no smaller than the spacing of the points, or cells won't touch. |
| `--spike METERS` | How far a spike stands out, 0.3 by default. |
| `--map FILE` | Also writes each changed cell as CSV: `from,to,patch,west,south,change_mm`. |
| `--tile CELLS` | A tile's edge, a power of two up to 64, and 8 by default. It only affects speed and memory. |
| `--stats` | Also says how many tiles each survey took, and how many points needed a lookup. |

It exits with 1 for a bad line, which it names, with 2 for a wrong option or an unreadable file, and with 3 if output couldn't be written. After a bad line, no report is printed.

## How it decides
1. **Points.** Each line has exactly `x y z` in meters, split by blanks or commas, in the same projection and datum for every survey. Blank lines, `#` comments and a first line with no digits are skipped. Numbers are rounded to the nearest millimeter. x and y may be up to a million kilometers from 0, and z up to 9,000 m, so a "no data" mark of -9999 is refused.
2. **Cells.** Cells are counted from (0, 0), and include their south and west edges. A point that's more than `--spike` above all the others in its cell, or below them all, is dropped. The cell's height is the mean of the rest, to the nearest millimeter. Halves always round up.
3. **Spikes among cells.** A cell that stands out in the same way from all the measured cells among its eight neighbors becomes unmeasured. A point or a cell with nothing to compare it with is kept.
4. **Patches.** A cell has changed if both surveys measured it and the heights differ by more than `--error`. Cells that changed in the same direction join if they share an edge or a corner. A patch's volume is the sum of its cells' whole differences, times a cell's area.

## Speed
Each core reads its own 2 MB parts of a file, parses them with vector instructions and tallies them in tiles of its own. The parts are merged in order, at eight bytes for an ordinary cell. One comparison's patches are joined and saved while the next survey is read.

On four cores, twelve surveys of 10 million points each (3.6 GB, already in the system's cache) take about 0.5 s and 75 MB with `--error 0.05` and `--map`. bench/surveys.sh writes such surveys. Lines are read fastest if they have at most 32 bytes and three decimal places, and points if they come in the order that they were scanned.

The worst case is points that each get a tile of their own. Two surveys of a million such points take 1 GB, or 0.3 GB with `--tile 2`.

## What's proved and what's tested
Proved, for every input:
- When two tiles are compared, a cell that's missing from either has no change, and nor does one within the measuring error. Any other cell gets its exact difference. Finding the matching tile, passing it the error, and carrying the changes into patches and the report, are only tested.
- The plain way to place a point assigns it to the cell that contains it, and a cell's tile and its position in that tile identify it exactly, for every tile size. Most points are placed by vector code instead, which is only tested against that.
- The spike rule never rejects a height that's within the limit of another one around it. Gathering those heights, and the shortcuts that skip the rule where heights are close, are only tested.
- The reader that takes eight digits at a time never panics. The numbers that it reads are only tested, against the general reader. So is all of the vector reader, which gets most lines.

Tested:
- Patches have the same cells and volumes wherever the tile boundaries fall. The whole program is compared with a model that has no tiles, on random surveys at random places, for every tile size.
- A survey is the same however its file is cut into parts, and a packed cell gives the height that all its points would.
- The report's table and its numbers are compared with plain versions.
- Spike rejection, the directory, the links between tiles, bad input, and that a failed run leaves the map file whole.
- Nine million points with known changes, including how many tiles and lookups they take.

Other indexes and arithmetic are checked at run time wherever the compiler can't show that they're safe.
