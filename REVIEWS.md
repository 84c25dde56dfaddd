# Reviews

## 2027-01-06, at 270c3ab

One bug, of speed. No wrong answer, lost data or panic was found.

### Bug: with a wide D, bridging loose segments takes cubic time

**Input.** The table has just `road,road`. This drawing is 1,500 short segments, scattered over a
square of side 2,000:

    printf 'layer,joins\nroad,road\n' > roads.csv
    python3 -c "
    import random
    r = random.Random(1).randrange
    print('x1,y1,x2,y2,layer')
    for i in range(1500):
        x, y = r(2000), r(2000)
        print(x, y, x + 1 + r(30), y + r(61) - 30, 'road', sep=',')" > loose.csv
    tmp/main loose.csv --joins roads.csv --bridge 4000 > /dev/null

This one is 1,000 spokes that stop short of their hub. D is small beside their length of 999,000:

    python3 -c "
    from math import *
    n = 1000
    print('x1,y1,x2,y2,layer')
    for i in range(n):
        ends = [round(r * f(2 * pi * i / n)) for r in (1000, 1000000) for f in (cos, sin)]
        print(*ends, 'road', sep=',')" > spokes.csv
    tmp/main spokes.csv --joins roads.csv --bridge 2000 > /dev/null

**The right answer.** Under about 10 seconds for either. README.md says that time "grows with the
square of the segments" when most are within D, and that "a D that spans a whole plan of 3,000"
takes about 30 seconds. Those are the times that the owner accepted in the ticket for specks. A
drafter who gives a large D to have everything connected, or who guesses the units wrongly, gets
here.

**What it did.** Twice the segments take eight times as long:

| Drawing | Segments | Seconds |
|-|-|-|
| loose | 750 | 22 |
| loose | 1,500 | 167 |
| loose | 3,000 | stopped after 500, with another run beside it |
| spokes | 250 | 1.2 |
| spokes | 500 | 9 |
| spokes | 1,000 | 76 |

The answers are small: 1,401 bridges for the 1,500, and 999 for the 1,000 spokes, with none blocked.
It isn't just a slow machine: a street plan of 3,120 that's mostly connected already took 46 seconds
with a D that spans it. Smaller Ds are quick: the 1,500 take 0.2 seconds with D = 100, and 2.5 with
D = 300.

### For the owner to decide

Each of these follows NOTES.md, and its open questions cover the first two. In the examples, road
and rail each join only themselves.

1. **A speck can keep a real gap open, and then be dropped.** Take `0,0,10,0,road`,
   `14,0,24,0,road` and `12,-1,12,1,rail`, with `--bridge 4 --drop-specks 2`. The roads stay in two
   parts, with nothing left between them. A second run, on the drawing without the speck, would
   bridge them.
2. **A dropped speck is still named and counted.** `0,0,10,0,road` and `5,-1,5,1,rail`, with
   `--drop-specks 2`, give `1 segment, 1 piece, 0 junctions, 1 meeting, 1 forbidden, 1 dropped`. The
   ticket says "the totals count only what's left". The drafter is sent to a forbidden crossing
   that's gone, and a reader that looks for segment 2 in `pieces` won't find it.
3. **A short stub is dropped if its bridge is blocked.** Take `0,0,10,0,road`, `14,0,16,0,road` and
   `12,-10,12,10,rail`, with `--bridge 4 --drop-specks 2`. Segment 2 may be where the road goes on
   past the rail, but it's dropped.
4. **A speck can close a gap that's wider than D.** Take `0,0,10,0,road`, `14,0,24,0,road` and
   `12,0,12,1,road`, with `--bridge 2 --drop-specks 2`. Both roads are bridged to the speck, so a gap
   of 4 is closed and nothing is dropped. The ticket asks for this order, but README.md's "choose D
   smaller than any gap that's meant to be there" isn't enough to prevent it.

### What was tried

- About 11,000 random drawings of up to 90 segments, against a new model in exact fractions that
  tries every pair. They had ties, overlaps, near misses, coordinates at both 64-bit limits, up to
  four layers, and D and L from 0 to the largest. Every list, its order and the totals agreed.
- Odd files: a byte order mark, CRLF and lone CRs, UTF-16, quotes, control characters, a layer name
  of 3 MB, odd numbers, an empty file, one cut short, the same one twice, a link, pipes, and the
  program's own output. Each was read rightly or refused. A file that's cut inside its last layer
  name is still valid CSV, and is read with the shorter name.
- Bad and extreme values for both options, and a full or closed output.
- Large drawings: 100,000 segments that are scattered, parallel, identical, through one point, in
  rings or in a comb; a million crossings, with small and with 64-bit coordinates; 3,000 staggered
  overlaps; and a table of a million rows. Run times were near README.md's, and `--drop-specks`
  added none.
- Each sentence that README.md calls proved, against its claims and their callers. None is false.
  That the command passes on its options and prints what the proved functions return is only tested,
  which README.md now says.
