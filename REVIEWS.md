# Reviews

## 2027-01-06, at 270c3ab

One bug, of speed. No wrong answer, lost data or panic was found.

### Bug: with a wide D, bridging loose segments takes cubic time

**Input.** The table has just `road,road`. This drawing is 1,500 short segments, scattered over a
square of side 2,000:

    printf 'layer,joins\nroad,road\n' > roads.csv
    python3 -c "
    import random
    r = random.Random(1).randrange
    print('x1,y1,x2,y2,layer')
    for i in range(1500):
        x, y = r(2000), r(2000)
        print(x, y, x + 1 + r(30), y + r(61) - 30, 'road', sep=',')" > loose.csv
    tmp/main loose.csv --joins roads.csv --bridge 4000 > /dev/null

This one is 1,000 spokes that stop short of their hub. D is small beside their length of 999,000:

    python3 -c "
    from math import *
    n = 1000
    print('x1,y1,x2,y2,layer')
    for i in range(n):
        ends = [round(r * f(2 * pi * i / n)) for r in (1000, 1000000) for f in (cos, sin)]
        print(*ends, 'road', sep=',')" > spokes.csv
    tmp/main spokes.csv --joins roads.csv --bridge 2000 > /dev/null

**The right answer.** Under about 10 seconds for either. README.md says that time "grows with the
square of the segments" when most are within D, and that "a D that spans a whole plan of 3,000"
takes about 30 seconds. Those are the times that the owner accepted in the ticket for specks. A
drafter who gives a large D to have everything connected, or who guesses the units wrongly, gets
here.

**What it did.** Twice the segments take eight times as long:

| Drawing | Segments | Seconds |
|-|-|-|
| loose | 750 | 22 |
| loose | 1,500 | 167 |
| loose | 3,000 | stopped after 500, with another run beside it |
| spokes | 250 | 1.2 |
| spokes | 500 | 9 |
| spokes | 1,000 | 76 |

The answers are small: 1,401 bridges for the 1,500, and 999 for the 1,000 spokes, with none blocked.
It isn't just a slow machine: a street plan of 3,120 that's mostly connected already took 46 seconds
with a D that spans it. Smaller Ds are quick: the 1,500 take 0.2 seconds with D = 100, and 2.5 with
D = 300.

### For the owner to decide

Each of these follows NOTES.md, and its open questions cover the first two. In the examples, road
and rail each join only themselves.

1. **A speck can keep a real gap open, and then be dropped.** Take `0,0,10,0,road`,
   `14,0,24,0,road` and `12,-1,12,1,rail`, with `--bridge 4 --drop-specks 2`. The roads stay in two
   parts, with nothing left between them. A second run, on the drawing without the speck, would
   bridge them.
2. **A dropped speck is still named and counted.** `0,0,10,0,road` and `5,-1,5,1,rail`, with
   `--drop-specks 2`, give `1 segment, 1 piece, 0 junctions, 1 meeting, 1 forbidden, 1 dropped`. The
   ticket says "the totals count only what's left". The drafter is sent to a forbidden crossing
   that's gone, and a reader that looks for segment 2 in `pieces` won't find it.
3. **A short stub is dropped if its bridge is blocked.** Take `0,0,10,0,road`, `14,0,16,0,road` and
   `12,-10,12,10,rail`, with `--bridge 4 --drop-specks 2`. Segment 2 may be where the road goes on
   past the rail, but it's dropped.
4. **A speck can close a gap that's wider than D.** Take `0,0,10,0,road`, `14,0,24,0,road` and
   `12,0,12,1,road`, with `--bridge 2 --drop-specks 2`. Both roads are bridged to the speck, so a gap
   of 4 is closed and nothing is dropped. The ticket asks for this order, but README.md's "choose D
   smaller than any gap that's meant to be there" isn't enough to prevent it.

### What was tried

- About 11,000 random drawings of up to 90 segments, against a new model in exact fractions that
  tries every pair. They had ties, overlaps, near misses, coordinates at both 64-bit limits, up to
  four layers, and D and L from 0 to the largest. Every list, its order and the totals agreed.
- Odd files: a byte order mark, CRLF and lone CRs, UTF-16, quotes, control characters, a layer name
  of 3 MB, odd numbers, an empty file, one cut short, the same one twice, a link, pipes, and the
  program's own output. Each was read rightly or refused. A file that's cut inside its last layer
  name is still valid CSV, and is read with the shorter name.
- Bad and extreme values for both options, and a full or closed output.
- Large drawings: 100,000 segments that are scattered, parallel, identical, through one point, in
  rings or in a comb; a million crossings, with small and with 64-bit coordinates; 3,000 staggered
  overlaps; and a table of a million rows. Run times were near README.md's, and `--drop-specks`
  added none.
- Each sentence that README.md calls proved, against its claims and their callers. None is false.
  That the command passes on its options and prints what the proved functions return is only tested,
  which README.md now says.

## 2027-01-06, a second review, at bb0292c

Two more bugs of speed, both with a small D and blocked bridges. No wrong answer or panic was found.
The code is the same as in the review above, so its bug is still open. The examples use this table:

    printf 'layer,joins\nroad,road\nrail,rail\n' > table.csv

### Bug 1: one blocked gap beside a hub takes cubic time, even with D = 1

**Input.** 4,000 roads and rails share one end, and one more road stops a unit short of it:

    python3 -c "
    from math import *
    n = 4000
    print('x1,y1,x2,y2,layer')
    for i in range(n):
        end = [round(1000000 * f(2 * pi * (i + 0.5) / n)) for f in (cos, sin)]
        print(0, 0, *end, ['road', 'rail'][i % 2], sep=',')
    print('1,0,1000000,0,road')" > hub.csv
    tmp/main hub.csv --joins table.csv --bridge 1 > /dev/null

**The right answer.** About 5 seconds. README.md says that time grows with the square, and that
"5,000 that share one end take about 8 seconds". The answer is small: no bridges, and 4,000 blocked.

**What it did.** It took over six minutes. Twice the segments take seven or eight times as long:

| n | Seconds | Seconds if the last road starts at 0,0 |
|-|-|-|
| 1,000 | 6.5 | 0.3 |
| 2,000 | 53 | 1.4 |
| 4,000 | 377 | 4.4 |

### Bug 2, a lesser one: long diagonals on two layers take minutes

**Input.** 10,000 long diagonals side by side, road and rail by turns:

    python3 -c "
    print('x1,y1,x2,y2,layer')
    for i in range(10000):
        print(2 * i, 0, 2 * i + 100000, 100000, ['road', 'rail'][i % 2], sep=',')" > diagonals.csv
    tmp/main diagonals.csv --joins table.csv --bridge 10 > /dev/null

**The right answer.** README.md says that "10,000 long diagonal ones side by side take about 20"
seconds, and the owner accepted that. With every segment a road, the same run takes 29.

**What it did.** It took 155 seconds, for no bridges and 99,964 blocked. With D = 4 it took 74, and
with D = 2, where none is blocked, 22.

### For the owner to decide

Each of these follows NOTES.md or common practice, so none is counted as a bug.

1. **Ditto marks lose segments, with no warning.** A `"` alone in a cell opens a quoted cell that
   runs to the next one, even in a column that's ignored. This is valid CSV, and gives `2 segments`,
   `0 forbidden` and exit code 0. Without the marks it gives 4 segments, and 1 forbidden.

       x1,y1,x2,y2,layer,note
       0,0,10,0,road,new
       2,-1,2,1,road,"
       4,-1,4,1,road,
       6,-1,6,1,rail,"

2. **A table that says "no" allows the join.** With the header `layer,joins,allowed` and the row
   `road,rail,no`, the third column is ignored. A road and a rail that cross are joined, and nothing
   is reported as forbidden.
3. **A second `--joins` replaces the first, with no warning.** The two tables aren't combined.
4. **A misspelt layer can have a whole traced line dropped.** `0,0,2,0,Road`, `2,0,4,1,Road` and
   `4,1,6,1,Road`, with `--drop-specks 3`, are all dropped, since the table has `road`. Their shared
   ends are listed as forbidden, but nothing says that the table never names `Road`.
5. **The smallest speck stops the run.** `5,5,5,5,road` has the drawing refused even with
   `--drop-specks 3`, so dots have to be weeded out by hand, and each run names only the first.
6. **A speck that's drawn twice stays.** Two rows of `0,0,1,0,road` join each other, so
   `--drop-specks 3` drops neither.
7. **A road with another layer drawn along it can't be bridged to.** Take `0,0,10,0,road`,
   `12,-5,12,5,road` and `12,-50,12,50,boundary`, with `--bridge 2`. The boundary blocks the bridge,
   though it isn't between the roads. Drawn to touch, the roads would join.

### What was tried

- Numbers of every size between the small and the 64-bit. 2,000 random drawings of 20 to 62 bits had
  their crossings compared with exact fractions. 3,000 crowded ones, on up to eight layers, gave the
  same network after their rows were shuffled and they were sheared by numbers of 1 to 59 bits.
- 300 drawings of 100 to 250 segments, with both options. Turning, mirroring and moving each gave
  the same bridges, blocked bridges, parts and specks. Adding its bridges to the drawing gave the
  same network.
- Every Unicode character in a layer name, each of which came back from the JSON. Tables with extra
  columns, lists and comments, and an error's line number after blank lines and a cell of two lines.
- Slow, non-blocking pipes in and out, a closed input, a closed or full standard error, signals, odd
  file names, a folder, `..` through a link, the two files swapped, and both on standard input.
- Speed: 3,000 layers at one point, 200 layers along one line, a fan under 50,000 parallels, and
  100,000 segments of broken curves with D up to 40. Those took 1 to 19 seconds. A comb of 100,000
  teeth that stop a unit short of its spine takes 3 seconds to bridge if they're all as long, but 25
  if they run from 100 to 100,000,000 long, and that time grows with the square.

Times were taken with up to three runs at once, on four cores.
