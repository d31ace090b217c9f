# Notes

## Open questions
SPEC.md is a brief, so these were decided here. README.md has the rules in full.
- **Should ground points that tie be dropped, if strays are half of their cell?** They are, since the rule for spikes treats both ends alike. So points at 1, 1, 6 and 15 m give the height 6 m, as 1, 6 and 15 do, and 1, 1, 6 and 6.2 m give 6.1 m.
- **What do the surveys look like?** One text file for each date, with `x y z` in meters on each line. Without `--extra-columns` a fourth column is refused, since it may mean that the first three are something else.
- **Which dates are compared?** Each one with the next, in the order that they're named, unless `--season` is given.
- **Is the stated error that of one survey, or of a difference?** Of a difference. A cell beyond it counts with its whole difference, and not just the excess.
- **Do cells that meet only at a corner join?** Yes, or a narrow strip that runs diagonally would fall apart.
- **What's the unit of a whole-number volume?** The cubic millimeter, in which nothing has to be rounded.

## Rules that must always hold
1. Ground that's missing or rejected in either survey is never reported as changed.
2. A difference within the stated measuring error is ignored, and every larger one is in exactly one patch.
3. A patch has the same cells and the same whole-number volume wherever the tile boundaries fall.
4. An isolated spike never shows up as erosion or buildup. That's a height more than `--spike` above all of those around it, or below them all. Nor does a height near one that README.md's steps 2 and 3 distrust.
5. Memory grows with the ground that was measured, and not with the area that it's spread over.
6. A line that can't be read stops the run. It's never skipped or guessed at.
7. Which cells are rejected doesn't depend on the tile boundaries or on the order of the points.
8. `--map` only ever replaces a file that is empty, or whose first line is exactly a map's heading.
9. A history never counts ground that its survey missed or rejected, nor a difference within the error.
10. A patch's last row in a history has exactly its cells and its signed volume, wherever the tile boundaries fall.
11. Listed and small patches add up to exactly the totals without `--min-area`.
12. Apart from the history's rows, a season's memory doesn't grow with the number of dates.
13. What's in an export's extra columns never changes a height, a count or a volume.
14. A run that succeeds without `--extra-columns` gives the same report and map with it.
15. With tabs or commas, an empty x, y or z is never filled from the next column.
16. A survey with no points stops the run, on any date.
17. Giving every point of a survey twice changes no cell's height, and no patch.

## Other rules
- A single point between two spikes is trusted, as the owner decided.
- A stray whose neighbors were all left unmeasured passes, as the owner decided.
- A season may wait for its last survey before it reads the middle ones, so each pipe needs its own writer, as the owner decided.
- If several surveys are bad, unreadable or without points, the earliest named decides the message and the exit code, even in a season. Any failing survey means no report, and leaves a saved map as it was.
- Differences are judged after rounding, as the owner decided. With input finer than a millimeter, one that's less than 1 mm inside the error can be reported.
- The last line may lack its ending, as the owner decided. A file that's cut off inside its last height, as `1.25` to `1`, gives a wrong point.
- Patches of equal volume are listed by their first cell, from the south and then from the west. The map lists a patch's cells in the same order.
- `--stats` counts how points would find their tiles in one pass over the file, so it's the same on any number of cores. The first point in a tile counts as a lookup.
- A comment or a header may be in UTF-8, CP949 or the like. It's a bad line if it has a byte 0xff, or one below 0x20 other than a tab, since those can hide points, and the owner decided to keep that. A CR at either end is only a blank.
- Bytes that aren't text are refused in extra columns too, as the owner decided.
- A header with a digit, as in `x,y,z,band1`, is a bad line unless it begins with `#`, as the owner decided.
- A tab next to a comma is one separator, so `0,0,\t120` has the height 120.
- With `--extra-columns`, two lines that have lost the ending between them can pass as one, since the second looks like more columns.
- `--map` is refused if it names one of the surveys, or a file that can't be read, even an empty one.
- The file at the map's path is checked before any survey is read, and again just before it's replaced. What another program puts there during the map's last write and sync can still be lost.
- A link to wherever standard output or standard error goes counts as that stream, as /dev/stdout does. The map is written to it, even if it's redirected to a file that isn't a map.
- The map is saved before the report is printed, so it's new even if printing then fails. A report that's redirected to the map's own file is lost, which the owner accepted as a limit.
- A run that's interrupted or killed leaves a hidden file beside the map. The next run that saves that map removes it.
- A survey that's cut short while its parts are being read stops the run.
- Lengths and areas on the command line have at most three decimal places, not counting zeros at the end, and are never rounded.
