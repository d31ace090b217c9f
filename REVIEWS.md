# Reviews

## 2027-01-08, at a00844f
Two small bugs, neither of which changes a report or a map. The gaps listed after them can cost a user more.

### What was tried
- About 12,700 random runs of the built program, against a new model of README.md's rules. They mixed every option and tile size, the limits of x, y, z and `--cell`, number formats, extra columns, pipes and bad lines, and 44 had surveys of 80,000 to 250,000 points. Every report, map, history, `--stats` line and bad line's number matched.
- Surveys of 10 million points: in strips, on one diagonal, shuffled, as pure noise and all in one cell. Also 3,001 dates, and a line of 1 GB. Nothing panicked. The slowest run took 31 s, for four shuffled surveys with `--tile 1`.
- Surveys that were cut short or replaced during a run, links, odd file names, a full device, two runs at once, killed runs, and each gap in reading lines or rejecting spikes that README.md and NOTES.md name.

### Bugs
Both use these files:

    printf '0 0 1\n0.5 0 1\n' > a; printf '0 0 1.2\n0.5 0 1.2\n' > b; printf '0 0 1\noops\n' > bad

1. **A run that's interrupted while another is saving the same map leaves its hidden file for good.**

       mudflat --error 0.05 --map m.csv a <(sleep 2; cat b) &
       sleep 0.5; timeout -s INT 0.5 mudflat --error 0.05 --map m.csv a <(sleep 2; cat b); wait
       mudflat --error 0.05 --map m.csv a b; ls -A

   No hidden file should be left, since NOTES.md says "The next run that saves that map removes it." But `.m.csv.<hash>-2.saving~` was still there after three more runs. SIGTERM and SIGKILL do the same. With surveys of 10 million points, the file that stayed had 343 MB.
2. **With `--map`, a later survey that's a loop of links is reported before an earlier bad one.**

       ln -s loop loop; mudflat --error 0.05 --map m.csv bad loop

   It should name `bad:2` and exit with 1, as it does without `--map`, since NOTES.md says "the earliest named decides the message and the exit code". It printed `loop: the path or the operation is invalid` and exited with 2, in a season too.

### Gaps for the owner to decide
Each of these exits with 0 and no warning. The first five are with `--extra-columns`, and are refused without it.
1. **An empty height between tabs is filled from the next column.** Against `a`, the lines `0\t0\t\t120\t2` and `0.5\t0\t\t120\t2` give 59.5 m3 of buildup, 119 m deep. README.md warns of it, but it goes against rule 13: an intensity has become a height.
2. **Decimal commas lose a height's fraction.** In lines like `200000\t4000000\t1,99`, a rise from `1,99` to `2,00` is reported as 1 m, and one from `1,10` to `1,90` isn't reported. README.md warns of decimal commas.
3. **A lost line ending changes a height, and hides points.** `0 0 1` and `20 0 1`, joined as `cat` joins a file with no last ending, give one point at 120 m. Ten million points with blanks for endings are read as one. NOTES.md says that two such lines can pass as one, and README.md doesn't.
4. **A map passes as a survey,** as it would if `*.csv` matched it. Its `from,to,patch` are read as x, y and z, and the dates on either side of it aren't compared with each other. Neither page names this.
5. **A lone CR before the third number counts as a blank.** `0 0\r0.5 0 1` is the point 0, 0, 0.5, which is 0.5 m of erosion against `a`. Neither page names this.
6. **A pipe whose writer failed can pass as a whole survey.** A cut-off archive in `<(zcat may.xyz.gz)` passed for three of eight cuts, with about 23,900 of 200,000 points. A missing archive is an empty survey, and so is a file that says just `Not Found`. Only the count of points, or zcat's own message, shows it.
7. **Two touching strays that agree are reported.** Against `a`, heights of 5 and 5.1 m give 2.025 m3 of buildup, and two "no data" marks of -99 give 50 m3 of erosion. So is the cell at 4 m among 1, 1, 4, 8 and 15 m. README.md lists all three.

The gaps that the owner has already accepted are as described: a point between two spikes, a stray with no measured neighbor, and a file that's cut off inside its last height.
