# Reviews

## 2027-01-08, at a00844f
Two small bugs, neither of which changes a report or a map. The gaps listed after them can cost a user more.

### What was tried
- About 12,700 random runs of the built program, against a new model of README.md's rules. They mixed every option and tile size, the limits of x, y, z and `--cell`, number formats, extra columns, pipes and bad lines, and 44 had surveys of 80,000 to 250,000 points. Every report, map, history, `--stats` line and bad line's number matched.
- Surveys of 10 million points: in strips, on one diagonal, shuffled, as pure noise and all in one cell. Also 3,001 dates, and a line of 1 GB. Nothing panicked. The slowest run took 31 s, for four shuffled surveys with `--tile 1`.
- Surveys that were cut short or replaced during a run, links, odd file names, a full device, two runs at once, killed runs, and each gap in reading lines or rejecting spikes that README.md and NOTES.md name.

### Bugs
Both use these files:

    printf '0 0 1\n0.5 0 1\n' > a; printf '0 0 1.2\n0.5 0 1.2\n' > b; printf '0 0 1\noops\n' > bad

1. **A run that's interrupted while another is saving the same map leaves its hidden file for good.**

       mudflat --error 0.05 --map m.csv a <(sleep 2; cat b) &
       sleep 0.5; timeout -s INT 0.5 mudflat --error 0.05 --map m.csv a <(sleep 2; cat b); wait
       mudflat --error 0.05 --map m.csv a b; ls -A

   No hidden file should be left, since NOTES.md says "The next run that saves that map removes it." But `.m.csv.<hash>-2.saving~` was still there after three more runs. SIGTERM and SIGKILL do the same. With surveys of 10 million points, the file that stayed had 343 MB.
2. **With `--map`, a later survey that's a loop of links is reported before an earlier bad one.**

       ln -s loop loop; mudflat --error 0.05 --map m.csv bad loop

   It should name `bad:2` and exit with 1, as it does without `--map`, since NOTES.md says "the earliest named decides the message and the exit code". It printed `loop: the path or the operation is invalid` and exited with 2, in a season too.

### Gaps for the owner to decide
Each of these exits with 0 and no warning. The first five are with `--extra-columns`, and are refused without it.
1. **An empty height between tabs is filled from the next column.** Against `a`, the lines `0\t0\t\t120\t2` and `0.5\t0\t\t120\t2` give 59.5 m3 of buildup, 119 m deep. README.md warns of it, but it goes against rule 13: an intensity has become a height.
2. **Decimal commas lose a height's fraction.** In lines like `200000\t4000000\t1,99`, a rise from `1,99` to `2,00` is reported as 1 m, and one from `1,10` to `1,90` isn't reported. README.md warns of decimal commas.
3. **A lost line ending changes a height, and hides points.** `0 0 1` and `20 0 1`, joined as `cat` joins a file with no last ending, give one point at 120 m. Ten million points with blanks for endings are read as one. NOTES.md says that two such lines can pass as one, and README.md doesn't.
4. **A map passes as a survey,** as it would if `*.csv` matched it. Its `from,to,patch` are read as x, y and z, and the dates on either side of it aren't compared with each other. Neither page names this.
5. **A lone CR before the third number counts as a blank.** `0 0\r0.5 0 1` is the point 0, 0, 0.5, which is 0.5 m of erosion against `a`. Neither page names this.
6. **A pipe whose writer failed can pass as a whole survey.** A cut-off archive in `<(zcat may.xyz.gz)` passed for three of eight cuts, with about 23,900 of 200,000 points. A missing archive is an empty survey, and so is a file that says just `Not Found`. Only the count of points, or zcat's own message, shows it.
7. **Two touching strays that agree are reported.** Against `a`, heights of 5 and 5.1 m give 2.025 m3 of buildup, and two "no data" marks of -99 give 50 m3 of erosion. So is the cell at 4 m among 1, 1, 4, 8 and 15 m. README.md lists all three.

The gaps that the owner has already accepted are as described: a point between two spikes, a stray with no measured neighbor, and a file that's cut off inside its last height.

## 2027-01-08, at 8f2b6b8
No new bug. The code hasn't changed since the review above, so its bugs and gaps stand. This one looked elsewhere, and adds seven gaps. The first three give false change from well-formed surveys.

### What was tried
- About 66,000 runs with one altered line among lines that look like it, against a new exact parser. In 26,000, that line was at or near 64 KB, 128 KB, 2 MB or 4 MB into the file or pipe, and some lines had megabytes of blanks or comment. Every height, count of points and bad line's number matched.
- 1,418 runs in which strace made a system call fail, with an I/O error, no permission, a full disk or an interruption. None exited with 0 and a wrong answer, left part of a map, or replaced a file that isn't a map.
- Stalls of 130 s in a survey's pipe, the map's pipe, the report's reader, a sync and the whole process. Also closed and nonblocking streams, a terminal, limits on memory, file size and open files, and 40 runs saving one map at once.
- `STET_CORES` from 1 to 64, and a run under valgrind, which has no AVX-512. The reports and maps were the same.
- 4.4 billion points in one cell, a file of 4.6 GB, a wiped stretch of 4.4 GB, and a million tiles at strides that might crowd the hash directory. The slowest took 19 s.
- Odd spellings of option values, CP949 and 255-byte file names, and `--map` through `..`, a dangling link, a hard link and a descriptor.

Real file permissions are still untried, since this session also ran as root.

### Gaps for the owner to decide
All are with `--error 0.05`, and `a` and `b` are as above. The first six exit with 0 and no warning.
1. **A bank that hasn't moved is reported as changed,** if the dates' points fall at different places in its cells. On the slope z = 1 + x/5, `0.05 0 1.01` against `0.45 0 1.09` is 0.08 m of buildup, though both heights are exact. Two random scans of one such bank, 4 m by 1 km at 16 points a square meter, gave 458 patches, with 3.7 m3 of erosion and 3.4 m3 of buildup. A slope of 1 in 2 gave about 60 m3 of each, and 1 in 20 gave none. Neither README.md nor NOTES.md says that `--error` has to allow for the slope across a cell.
2. **Points that are given twice let their strays through,** as when overlapping exports are joined.

       printf '0 0 1\n0.1 0 1\n0.2 0 1\n0.3 0 2\n0.5 0 1\n' > s
       mudflat --error 0.05 s <(cat s s)

   This reports 0.25 m of buildup between a survey and itself. With bench/surveys.sh's 0.xyz, it's 121 patches and 13.2 m3, and the points rejected fall from 5,154 to 0. README.md lists "strays that agree", but doesn't say that a stray's own copy is enough.
3. **Points that are two cells or more apart get no spike rejection, and too small a volume.** Take a flat grid of 10 by 10 points, 1 m apart, with the default `--cell`. One point that's 8 m too high is reported as 2 m3 of buildup, and a rise of 0.2 m everywhere as 5 m3. With `--cell 1` the spike is rejected and the rise is 20 m3. README.md's line on `--cell` only warns that "cells won't touch".
4. **More files that aren't `x y z` in meters pass, and show no change.** In degrees, `126.6001 37.4001` and `126.6101 37.4001` are 880 m apart but share a cell, so a rise of 0.1 m at one cancels a fall at the other. With `--extra-columns`, `270,000.25\t3,930,000.25\t1.00` has the height 3, so its rise to `1.20` is missed. So is a rise in `1,0,2,1.0` under the header `id,x,y,z`. README.md asks for meters and says to check the first three numbers, but doesn't name thousands separators.
5. **A quoted extra column with a line break in it can change a volume,** against rule 13. With `--extra-columns`, `0,0,1,"reset stake at\n0.5,0,1.2, see log"\n0.5,0,1,ok` is two rows of CSV with the heights of `a`. It's read as three points, and 0.025 m3 of buildup. That needs a note whose second line begins with three numbers.
6. **Running a command again can lose work.** If a user has added a column to a map, so that it begins `from,to,patch,west,south,change_mm,note`, `--map` replaces it and the notes are gone, as rule 8 allows. And with `a` and `b` as 04.txt and 05.txt, a second `--season *.txt > report.txt` takes its own emptied report for the last survey, and reports no change.
7. **Memory can go well past README.md's worst case.** Two surveys of 50,000 points that are 40 m apart take 2.4 GB with `--tile 64`, and 59 MB by default. A run that's refused memory leaves the old map, but prints a stack trace and exits with 102, which README.md doesn't list.
