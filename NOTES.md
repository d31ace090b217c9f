# Notes
No question about the spec is open.

## Rules that must always hold
1. Ground that's missing or rejected in either of two surveys never counts as changed, in a patch or in a history, and nor does a difference within the stated measuring error. Every larger difference in a comparison is in exactly one patch. Differences are judged after rounding, so with input finer than a millimeter, one that's less than 1 mm inside the error can be reported.
2. Which cells are rejected, the heights of the rest, and each patch's cells and whole-number volume are the same wherever the tile boundaries fall, in any order of the points, and if every point of a survey is given twice.
3. An isolated spike never shows up as erosion or buildup. That's a height more than `--spike` above all of those around it, or below them all. Nor does a height near one that README.md's steps 2 and 3 distrust. The exceptions are the strays under README.md's "Limits".
4. Listed and small patches add up to exactly the totals without `--min-area`.
5. A patch's last row in a history has exactly its cells and its signed volume.
6. Memory grows with the ground that was measured, in whole tiles, and not with the area that it's spread over. Apart from the history's rows, a season's memory doesn't grow with the number of dates.
7. A line that can't be read stops the run, and so does a survey with no points, on any date. Such a line is never skipped or guessed at, so with tabs or commas, an empty x, y or z is never filled from the next column. The exceptions are the lines under README.md's "Limits" that pass and give a wrong point, such as `0,0,\t120`.
8. Extra columns within one line never change a height, a count or a volume, and a run that succeeds without `--extra-columns` gives the same report and map with it. What follows a line break in a quoted column is read as another line.
9. `--map` only ever replaces a file that is empty, or whose first line is exactly a map's heading. The file is checked before any survey is read, and again just before it's replaced. What another program puts there during the map's last write and sync can still be lost.

## Other rules
- If several surveys are bad, unreadable or without points, the earliest named decides the message and the exit code, even in a season. But with `--map`, a later survey that's a loop of links is reported before an earlier bad line.
- Any failing survey leaves a saved map as it was.
- A survey that's cut short while its parts are being read stops the run.
- A comment or a header may be in UTF-8, CP949 or the like. A CR at either end of a line is only a blank.
- Patches of equal volume are listed by their first cell, from the south and then from the west. The map lists a patch's cells in the same order.
- `--stats` counts how points would find their tiles in one pass over the file, so it's the same on any number of cores. The first point in a tile counts as a lookup.
- `--map` is refused if it names one of the surveys, or a file that can't be read, even an empty one.
- A link to wherever standard output or standard error goes counts as that stream, as /dev/stdout does. The map is written to it, even if it's redirected to a file that isn't a map.
- The map is saved before the report is printed, so it's new even if printing then fails.
- A run that's interrupted or killed leaves a hidden file beside the map, which the next run that saves that map removes. But the file can stay if two runs were saving the same map.
- Lengths and areas on the command line have at most three decimal places, not counting zeros at the end, and are never rounded.
