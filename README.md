# Line Crossing Sweep

Finds every crossing, touch and shared stretch among line segments, and splits them into a network
at exact fractional points, wherever their layers may join.

    stet build
    tmp/main example/drawing.csv --joins example/joins.csv

## Input

Both files are CSV with a header row. The drawing may be `-`, for standard input. Its coordinates
are whole numbers of up to 64 bits, with a sign.

    x1,y1,x2,y2,layer
    0,0,10,0,road
    2,-1,3,2,path
    10,0,10,6,road
    8,-2,8,3,rail

The table has a row for each pair of layers that may join, in either order. Any other pair may not,
so **a layer joins itself only if it's listed with itself.**

    layer,joins
    road,road
    road,path
    rail,rail

The table may also have any number of `note` columns, which are ignored. **A table with any other
column is refused,** even one with no name. The drawing's other columns are all ignored.

**Each row has to be on one line.** In either file, a cell that holds a line feed or a carriage
return is a mistake, even in the header or an ignored column. So is a lone `"` for a ditto mark,
which CSV writes as `""""`. The message names the line where the row starts.

## Output

The network goes to standard output as JSON, and a line of totals to standard error.

    {"pieces":[
    {"segment":1,"layer":"road","from":["0","0"],"to":["7/3","0"],"to_junction":1},
    {"segment":1,"layer":"road","from":["7/3","0"],"to":["10","0"],"from_junction":1,"to_junction":2},
    {"segment":2,"layer":"path","from":["2","-1"],"to":["7/3","0"],"to_junction":1},
    {"segment":2,"layer":"path","from":["7/3","0"],"to":["3","2"],"from_junction":1},
    {"segment":3,"layer":"road","from":["10","0"],"to":["10","6"],"from_junction":2},
    {"segment":4,"layer":"rail","from":["8","-2"],"to":["8","3"]}
    ],"junctions":[
    {"id":1,"at":["7/3","0"],"segments":[1,2]},
    {"id":2,"at":["10","0"],"segments":[1,3]}
    ],"meetings":[
    {"kind":"crossing","at":["7/3","0"],"segments":[1,2]},
    {"kind":"crossing","at":["8","0"],"segments":[1,4]},
    {"kind":"shared_end","at":["10","0"],"segments":[1,3]}
    ],"forbidden":[
    {"kind":"crossing","at":["8","0"],"segments":[1,4],"layers":[["rail","road"]]}
    ]}

Segments are numbered from 1, in the drawing's order. Each coordinate is a fraction in lowest terms.

- `pieces` go in the direction that their segment was drawn. An end with no junction is loose.
- `junctions` are where segments join. Follow their ids, and not their coordinates, since a road
  junction and a rail junction can be at the same point.
- `meetings` has every meeting, allowed or not, with all the segments that are there. It's a
  `crossing` if two of them cross, or else a `t` if one ends on the side of another, or else a
  `shared_end`. An `overlap` is a shared stretch, and has `from` and `to` in place of `at`.
- `forbidden` repeats each meeting that has layers that may not join, and names those pairs.

It exits with 0 once the network is written, even if some meetings are forbidden. 1 is a mistake in
a file, 2 a wrong option or a file that can't be read, and 3 output that couldn't be written. If
its reader goes away, as `head` does, it exits with 141. Giving `--joins`, `--bridge` or
`--drop-specks` twice is a wrong option, even with the same value.

100,000 short segments take under a second. A crowded drawing takes 5 to 25 seconds and about 300 MB
for each million meetings, and larger coordinates are the slower. Time also grows with the square of
the number of segments that one vertical line cuts: 100,000 long parallel ones take under 2 seconds,
and 400,000 take about 25.

## Bridging gaps

    tmp/main example/drawing.csv --joins example/joins.csv --bridge 2

`--bridge D` closes gaps with new segments, called bridges. D is a whole number from 0 to
9223372036854775807. **Choose D smaller than any gap that's meant to be there.** The drawing's
segments never move, and a near miss is still no meeting.

Each end is bridged to the segments that it may join and that are a straight-line distance of D or
less from it, unless they're already connected nearby. A bridge that would meet a layer that it may
not join is blocked, and isn't made. NOTES.md has the exact rules.

Bridges are numbered on from the last segment, and count as segments in the four lists above and in
the totals. Three more lists follow `forbidden`:

    ],"bridges":[
    {"segment":5,"layer":"main","from":["10","2"],"to":["10","0"],"links":[2,1]}
    ],"blocked":[
    {"layer":"main","from":["25","-2"],"to":["25","0"],"links":[4,1],"by":[3]}
    ],"parts":[
    {"segments":[1,2,5]},
    {"segments":[3]},
    {"segments":[4]}
    ]}

- `bridges` are in the order that they were made. `links` is the end's segment, and then its target.
- `blocked` are in the order that they were tried, and `by` has the segments in the way. A gap may
  be blocked from both sides, and is then listed twice. They don't change the exit code.
- `parts` are the largest sets of segments that junctions connect. The one with the most segments is
  first, and on a tie the one with the lowest segment. `--bridge 0` just reports the parts.

The totals gain, for example, `, 1 bridge, 1 blocked, 3 parts`.

With a small D, 100,000 short segments take 1 to 3 seconds. Each end is compared with every segment
whose upright bounding box is within D of it, so time grows with the square of the segments when
most are.

| Drawing | D | Seconds |
|-|-|-|
| 800, 1,600 and 3,200 loose segments | spans them all | 0.5, 1.7 and 7 |
| A connected plan of 3,000 | spans it all | 3 |
| 1,000 and 2,000 spokes that stop short of their hub | spans the hub | 0.5 and 1.8 |
| 2,000 and 4,000 that share one end, with a blocked gap beside it | 1 | 1.1 and 4 |
| 5,000 that share one end | 1 | 4 |
| 10,000 long diagonals side by side | 10 | 16 |
| 1,000 long diagonals across 100,000 short segments | 5 | 23 |

Each bridge that's tried is also compared with every segment whose bounding box touches its own, so
**very many blocked bridges take longer.** With road and rail by turns, those 10,000 diagonals have
100,000 blocked, and take about 100 seconds. If a rail divides the 800 loose segments in two, they
have 640,000 blocked and take 9 seconds, which is six times as long as 400 do.

## Dropping specks

    tmp/main example/drawing.csv --joins example/joins.csv --drop-specks 5

`--drop-specks L` drops each of the drawing's segments that's in no junction, and whose exact length
is L or less. L is a whole number from 0 to 9223372036854775807. Short segments that join each other
aren't specks, and the segments that stay keep their numbers. With `--bridge D`, the bridges are
worked out and numbered first, so a short segment that a bridge joins stays too.

A dropped segment has no pieces, and is in no part. One more list comes last, even if it's empty,
and has each of them as it was drawn, in ascending order:

    ],"dropped":[
    {"segment":4,"layer":"rail","from":["8","-2"],"to":["8","3"]}
    ]}

**Dropping hides no forbidden meeting and no blocked bridge.** `meetings`, `forbidden` and `blocked`
are just as they are without the option, so they may name a segment that's in `dropped`. A speck
can still block a bridge.

The totals leave out the dropped segments, with their pieces and parts, and end with, for example,
`, 1 dropped`. A run takes about as long as it does without the option.

## What's proved, and what's tested

These are proved of the network that the command builds, for any drawing and any table. The claims
are on `build` in src/network.stet and `Chain.pieces` in src/chain.stet.

- Wherever two segments have a point in common, a meeting covers that point and lists them both.
- Every meeting is really there, so a near miss makes none. It has its exact place and the kind
  that's described above. It lists the segments that are on the whole of it, and no others.
- An overlap starts and stops at segments' ends along its line, with no such end in between. It's
  listed only once.
- Where two segments have only one point in common, that point has exactly one crossing, T or shared
  end, however many more segments are there. No other point has one.
- In every meeting, each pair of layers that may not join is reported as forbidden, and no other.
- A segment is split only where it meets one whose layer it may join.
- Two segments that may join share a junction wherever they cross or touch. If they overlap, they
  share one at each end of the stretch that they have in common.
- Layers share a junction only if allowed joins link them there. So two that may not join can still
  share one, through a third (see NOTES.md). No segment is in two junctions at one point.
- A segment's pieces run from its start to its end along its own line, with no gap, no doubling
  back and no empty piece. Each junction that lists the segment is named by the pieces that end
  there, and they name no others.
- Meetings and junctions are listed from left to right, and upward where x is the same. An overlap
  is listed at its later end, before any meeting at that point.

They rest on a proof that the sweep stops once at every end and crossing, with all the segments that
are there. src/proofs/active.stet gives the argument.

With `--bridge D`, those hold of the drawing with its bridges added, and these are proved too, for
any D. The claims are on `build` in src/bridges.stet.

- The drawing's segments never move. The network is the one that's built without the option, from
  the drawing with the bridges added at its end.
- Any two of the drawing's segments that may join and come within D of each other end up in one
  part, or are the `links` of a blocked bridge.
- No bridge meets a segment or bridge whose layer it may not join.
- Each bridge, made or blocked, starts at an end of one of the drawing's segments and reaches
  another, its target. The two may join, and the target is within D of that end. The bridge has the
  end's layer if that may join itself, and otherwise the target's.
- A blocked bridge names at least one segment in `by`. Each is really in its way, and is on a layer
  that the bridge may not join.
- Each segment is in exactly one part. A part lists, in ascending order, all the segments that
  junctions connect to each other, and no others.

With `--drop-specks L`, all of those hold of the network before the specks' pieces and parts are
left out, and these are proved too, for any L. The claims are in src/specks.stet and
src/proofs/specks.stet.

- Every segment of the drawing that's in no junction and is no longer than L is dropped. Nothing
  else is.
- Each segment is kept or dropped, and never both. Both lists are in ascending order. Without the
  option, all are kept.
- A dropped segment touches no segment or bridge that it may join.
- The parts that are left have all the kept segments and no dropped one. No part is split or merged,
  and their order stays the same.

Dropping only reads the network, so it can't change a junction, a meeting or a piece.

The proofs start with the segments and the table as they've been read, and stop at the network in
memory. They assume the claims of Stet's own libraries, and only cover a run that finishes.

Checked at run time, and the run stops if one fails: that an overlap which ends had begun, that a
printed fraction's denominator is positive, that a bridge has some length and its end fits in 64
bits, and some indexes and sums.

Only tested:

- That a run finishes, and passes those checks.
- The order of overlaps that end at one point, and of junctions at one point. That a forbidden
  meeting names its pairs of layers in order, and once each.
- The order of turns and of targets, and that a target which is connected nearby is skipped, but not
  one that's only connected further away. That a bridge ends at the rounded nearest point.
- That `by` has all that was in the way, in order, and the order of `blocked` and of `parts`.
- That the `pieces` which are written are just those of the kept segments, and that `dropped` and
  the totals agree with them.
- That the command passes D and L to the proved code, and prints what that returns.
- Reading the CSV, including that each line is read as one segment or pair, or is refused.
- Reducing fractions, writing the JSON and the exit codes.
- How the time to bridge grows, which test/speed.py measures.

The whole network, in its order, is compared with a model that tries every pair. test/large.py does
the same for the built program's meetings and junctions, on thousands of segments, and on Ts,
overlaps and near misses with 64-bit coordinates. Both compare the bridges, the blocked ones and the
parts too. The specks are compared with the model's, and test/large.py checks that dropping them
changes nothing else in the output.
