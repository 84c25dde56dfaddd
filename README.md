# Line Crossing Sweep

This command turns a drafter's loose line segments into a connected network. It finds every
crossing, touch and shared stretch among them, and splits them there at exact fractional points,
wherever their layers may join. Where layers that may not join meet, such as a road and a rail, it
reports a forbidden meeting. It can also bridge small gaps, and drop specks, which are short
segments that join nothing.

## Making a network

Run `stet build` in this folder, which builds the command as tmp/main. In the examples, a line that
starts with `$` is one to type here, and the lines under it are what it prints.

The command reads two CSV files, each with a header row. The first is the drawing, which has each
segment's two ends and its layer. Its coordinates are whole numbers of up to 64 bits, with a sign.

    $ cat example/drawing.csv
    x1,y1,x2,y2,layer
    0,0,10,0,road
    2,-1,3,2,path
    10,0,10,6,road
    8,-2,8,3,rail

The second is the table, which has a row for each pair of layers that may join, in either order. Any
other pair may not, so **a layer joins itself only if it's listed with itself.**

    $ cat example/joins.csv
    layer,joins
    road,road
    road,path
    rail,rail

Name the drawing, or `-` for standard input, and give the table with `--joins`. The network goes to
standard output as JSON, and the last line, with the totals, goes to standard error.

    $ tmp/main example/drawing.csv --joins example/joins.csv
    {"pieces":[
    {"segment":1,"layer":"road","from":["0","0"],"to":["7/3","0"],"to_junction":1},
    {"segment":1,"layer":"road","from":["7/3","0"],"to":["10","0"],"from_junction":1,"to_junction":2},
    {"segment":2,"layer":"path","from":["2","-1"],"to":["7/3","0"],"to_junction":1},
    {"segment":2,"layer":"path","from":["7/3","0"],"to":["3","2"],"from_junction":1},
    {"segment":3,"layer":"road","from":["10","0"],"to":["10","6"],"from_junction":2},
    {"segment":4,"layer":"rail","from":["8","-2"],"to":["8","3"]}
    ],"junctions":[
    {"id":1,"at":["7/3","0"],"segments":[1,2]},
    {"id":2,"at":["10","0"],"segments":[1,3]}
    ],"meetings":[
    {"kind":"crossing","at":["7/3","0"],"segments":[1,2]},
    {"kind":"crossing","at":["8","0"],"segments":[1,4]},
    {"kind":"shared_end","at":["10","0"],"segments":[1,3]}
    ],"forbidden":[
    {"kind":"crossing","at":["8","0"],"segments":[1,4],"layers":[["rail","road"]]}
    ]}
    4 segments, 6 pieces, 2 junctions, 3 meetings, 1 forbidden

Here the path and the first road are split where they cross, and the two roads join at their shared
end. The rail may not join the road, so neither is split there, and their crossing is forbidden.

### The files

Beside `layer` and `joins`, the table may have any number of `note` columns, which are ignored. **A
table with any other column is refused,** even one with no name. The drawing may have any columns
beside the five above, and they're all ignored.

**Each row has to be on one line.** In either file, a cell that holds a line feed or a carriage
return is a mistake, even in the header or an ignored column. So is a lone `"` for a ditto mark,
which CSV writes as `""""`. The message names the line where the row starts.

### The output

Segments are numbered from 1, in the drawing's order. Each coordinate is a fraction in lowest terms.

- `pieces` go in the direction that their segment was drawn. An end with no junction is loose.
- `junctions` are where segments join. Follow their ids, and not their coordinates, since a road
  junction and a rail junction can be at the same point.
- `meetings` has every meeting, allowed or not, with all the segments that are there. It's a
  `crossing` if two of them cross, or else a `t` if one ends on the side of another, or else a
  `shared_end`. An `overlap` is a shared stretch, and has `from` and `to` in place of `at`.
- `forbidden` repeats each meeting that has layers that may not join, and names those pairs.

Meetings and junctions are listed from left to right. NOTES.md has the finer rules of the files, of
overlaps and of the order.

### Exit codes

The command exits with 0 once the network is written, even if some meetings are forbidden. It exits
with 1 for a mistake in a file, with 2 for a wrong option or a file that can't be read, and with 3
if the output couldn't be written. If its reader goes away, as `head` does, it exits with 141.
Giving `--joins`, `--bridge` or `--drop-specks` twice is a wrong option, even with the same value.

### Time and memory

100,000 short segments take under a second. A crowded drawing takes 5 to 25 seconds and about 300 MB
for each million meetings, and larger coordinates are the slower. Time also grows with the square of
the number of segments that one vertical line cuts: 100,000 long parallel ones take under 2 seconds,
and 400,000 take about 25.

## Bridging gaps

`--bridge D` closes gaps with new segments, called bridges. D is a whole number from 0 to
9223372036854775807. The drawing's segments never move, and a near miss is still no meeting.

**Choose D smaller than any gap that's meant to be there.** Even then, a speck lying in a gap can be
bridged from both sides, and so close a gap that's wider than D. `--drop-specks` doesn't prevent
that, since the bridges are made first.

Each end is bridged to the segments that it may join and that are a straight-line distance of D or
less from it, unless they're already connected nearby. A bridge that would meet a layer that it may
not join is blocked, and isn't made. NOTES.md has the exact rules.

In this drawing, two paths stop 2 short of a road. The first is bridged to it, but a rail is in the
second one's way.

    $ cat example/gaps.csv
    x1,y1,x2,y2,layer
    0,0,30,0,road
    10,10,10,2,path
    20,-1,30,-1,rail
    25,-10,25,-2,path

    $ tmp/main example/gaps.csv --joins example/joins.csv --bridge 2
    {"pieces":[
    {"segment":1,"layer":"road","from":["0","0"],"to":["10","0"],"to_junction":1},
    {"segment":1,"layer":"road","from":["10","0"],"to":["30","0"],"from_junction":1},
    {"segment":2,"layer":"path","from":["10","10"],"to":["10","2"],"to_junction":2},
    {"segment":3,"layer":"rail","from":["20","-1"],"to":["30","-1"]},
    {"segment":4,"layer":"path","from":["25","-10"],"to":["25","-2"]},
    {"segment":5,"layer":"road","from":["10","2"],"to":["10","0"],"from_junction":2,"to_junction":1}
    ],"junctions":[
    {"id":1,"at":["10","0"],"segments":[1,5]},
    {"id":2,"at":["10","2"],"segments":[2,5]}
    ],"meetings":[
    {"kind":"t","at":["10","0"],"segments":[1,5]},
    {"kind":"shared_end","at":["10","2"],"segments":[2,5]}
    ],"forbidden":[
    ],"bridges":[
    {"segment":5,"layer":"road","from":["10","2"],"to":["10","0"],"links":[2,1]}
    ],"blocked":[
    {"layer":"road","from":["25","-2"],"to":["25","0"],"links":[4,1],"by":[3]}
    ],"parts":[
    {"segments":[1,2,5]},
    {"segments":[3]},
    {"segments":[4]}
    ]}
    5 segments, 6 pieces, 2 junctions, 2 meetings, 0 forbidden, 1 bridge, 1 blocked, 3 parts

Bridges are numbered on from the last segment, and count as segments in the first four lists and in
the totals. Three more lists follow `forbidden`, and the totals count those too.

- `bridges` are in the order that they were made. `links` is the end's segment, and then its target.
- `blocked` are in the order that they were tried, and `by` has the segments in the way. A gap may
  be blocked from both sides, and is then listed twice. They don't change the exit code.
- `parts` are the largest sets of segments that junctions connect. The one with the most segments is
  first, and on a tie the one with the lowest segment. `--bridge 0` just reports the parts.

### The time to bridge

With a small D, 100,000 short segments take 1 to 3 seconds. Each end is compared with every segment
whose upright bounding box is within D of it, so time grows with the square of the segments when
most are.

| Drawing | D | Seconds |
|-|-|-|
| 800, 1,600 and 3,200 loose segments | spans them all | 0.5, 1.7 and 7 |
| A connected plan of 3,000 | spans it all | 3 |
| 1,000 and 2,000 spokes that stop short of their hub | spans the hub | 0.5 and 1.8 |
| 2,000 and 4,000 that share one end, with a blocked gap beside it | 1 | 1.1 and 4 |
| 5,000 that share one end | 1 | 4 |
| 10,000 long diagonals side by side | 10 | 16 |
| 1,000 long diagonals across 100,000 short segments | 5 | 23 |

Each bridge that's tried is also compared with every segment whose bounding box touches its own, so
**very many blocked bridges take longer.** With road and rail by turns, those 10,000 diagonals have
100,000 blocked, and take about 100 seconds. If a rail divides the 800 loose segments in two, they
have 640,000 blocked and take 9 seconds, which is six times as long as 400 do.

## Dropping specks

`--drop-specks L` drops the specks, which are the drawing's segments that are in no junction and
whose exact length is L or less. L is a whole number from 0 to 9223372036854775807. Short segments
that join each other aren't specks, and the segments that stay keep their numbers. With
`--bridge D`, the bridges are worked out and numbered first, so a short segment that a bridge joins
stays too.

In the first drawing, the rail is 5 long and joins nothing, so it's dropped.

    $ tmp/main example/drawing.csv --joins example/joins.csv --drop-specks 5
    {"pieces":[
    {"segment":1,"layer":"road","from":["0","0"],"to":["7/3","0"],"to_junction":1},
    {"segment":1,"layer":"road","from":["7/3","0"],"to":["10","0"],"from_junction":1,"to_junction":2},
    {"segment":2,"layer":"path","from":["2","-1"],"to":["7/3","0"],"to_junction":1},
    {"segment":2,"layer":"path","from":["7/3","0"],"to":["3","2"],"from_junction":1},
    {"segment":3,"layer":"road","from":["10","0"],"to":["10","6"],"from_junction":2}
    ],"junctions":[
    {"id":1,"at":["7/3","0"],"segments":[1,2]},
    {"id":2,"at":["10","0"],"segments":[1,3]}
    ],"meetings":[
    {"kind":"crossing","at":["7/3","0"],"segments":[1,2]},
    {"kind":"crossing","at":["8","0"],"segments":[1,4]},
    {"kind":"shared_end","at":["10","0"],"segments":[1,3]}
    ],"forbidden":[
    {"kind":"crossing","at":["8","0"],"segments":[1,4],"layers":[["rail","road"]]}
    ],"dropped":[
    {"segment":4,"layer":"rail","from":["8","-2"],"to":["8","3"]}
    ]}
    3 segments, 5 pieces, 2 junctions, 3 meetings, 1 forbidden, 1 dropped

A dropped segment has no pieces, and is in no part. The list `dropped` comes last, even if it's
empty, and has each of them as it was drawn, in ascending order.

**Dropping hides no forbidden meeting and no blocked bridge.** `meetings`, `forbidden` and `blocked`
are just as they are without the option, so they may name a segment that's in `dropped`. A speck
can still block a bridge.

The totals leave out the dropped segments, with their pieces and parts, and end with how many were
dropped. A run takes about as long as it does without the option.

## What's proved, and what's tested

It's proved that the network has every meeting at its exact place, that segments are split only
where their layers may join, and that their pieces add back up. Reading the files, passing on the
options and writing the answer are only tested.

`stet prove --thorough` checks the proofs, and `stet test --thorough --scripts` runs the tests.

### Proved

These are proved of the network that the command builds, for any drawing and any table. The claims
are on `build` in src/network.stet and `Chain.pieces` in src/chain.stet.

- Wherever two segments have a point in common, a meeting covers that point and lists them both.
- Every meeting is really there, so a near miss makes none. It has its exact place and the kind
  that's described above. It lists the segments that are on the whole of it, and no others.
- An overlap starts and stops at segments' ends along its line, with no such end in between. It's
  listed only once.
- Where two segments have only one point in common, that point has exactly one crossing, T or shared
  end, however many more segments are there. No other point has one.
- In every meeting, each pair of layers that may not join is reported as forbidden, and no other.
- A segment is split only where it meets one whose layer it may join.
- Two segments that may join share a junction wherever they cross or touch. If they overlap, they
  share one at each end of the stretch that they have in common.
- Layers share a junction only if allowed joins link them there. So two that may not join can still
  share one, through a third (see NOTES.md). No segment is in two junctions at one point.
- A segment's pieces run from its start to its end along its own line, with no gap, no doubling
  back and no empty piece. Each junction that lists the segment is named by the pieces that end
  there, and they name no others.
- Meetings and junctions are listed from left to right, and upward where x is the same. An overlap
  is listed at its later end, before any meeting at that point.

They rest on a proof that the sweep stops once at every end and crossing, with all the segments that
are there. src/proofs/active.stet gives the argument.

With `--bridge D`, those hold of the drawing with its bridges added, and these are proved too, for
any D. The claims are on `build` in src/bridges.stet.

- The drawing's segments never move. The network is the one that's built without the option, from
  the drawing with the bridges added at its end.
- Any two of the drawing's segments that may join and come within D of each other end up in one
  part, or are the `links` of a blocked bridge.
- No bridge meets a segment or bridge whose layer it may not join.
- Each bridge, made or blocked, starts at an end of one of the drawing's segments and reaches
  another, its target. The two may join, and the target is within D of that end. The bridge has the
  end's layer if that may join itself, and otherwise the target's.
- A blocked bridge names at least one segment in `by`. Each is really in its way, and is on a layer
  that the bridge may not join.
- Each segment is in exactly one part. A part lists, in ascending order, all the segments that
  junctions connect to each other, and no others.

With `--drop-specks L`, all of those hold of the network before the specks' pieces and parts are
left out, and these are proved too, for any L. The claims are in src/specks.stet and
src/proofs/specks.stet.

- Every segment of the drawing that's in no junction and is no longer than L is dropped. Nothing
  else is.
- Each segment is kept or dropped, and never both. Both lists are in ascending order. Without the
  option, all are kept.
- A dropped segment touches no segment or bridge that it may join.
- The parts that are left have all the kept segments and no dropped one. No part is split or merged,
  and their order stays the same.

Dropping only reads the network, so it can't change a junction, a meeting or a piece.

The proofs start with the segments and the table as they've been read, and stop at the network in
memory. They assume the claims of Stet's own libraries, and only cover a run that finishes.

### Checked on every run

The run stops if one of these checks fails. An overlap that ends must have begun, and a printed
fraction's denominator must be positive. A bridge must have some length, and its end must fit in 64
bits. Some indexes and sums are checked too.

### Only tested

- A run finishes, and passes those checks.
- The CSV is read correctly, and each line is read as one segment or pair, or is refused.
- The command passes D and L to the proved code, and prints what that returns.
- Overlaps that end at one point are in the right order, and so are junctions at one point. A
  forbidden meeting names its pairs of layers in order, and once each.
- Ends take their turns, and try their targets, in the right order. A target that's connected nearby
  is skipped, but not one that's only connected further away. A bridge ends at the rounded nearest
  point.
- `by` has all that was in the way, in order, and `blocked` and `parts` are in the right order.
- The `pieces` that are written are just those of the kept segments, and `dropped` and the totals
  agree with them.
- Fractions are in lowest terms, and the JSON and the exit codes are as described above.
- The time to bridge loose segments, or a gap beside a hub, grows with the square of the segments.
  test/speed.py measures that.

The whole network, in its order, is compared with a model that tries every pair. test/large.py does
the same for the built program's meetings and junctions, on thousands of segments, and on Ts,
overlaps and near misses with 64-bit coordinates. Both compare the bridges, the blocked ones and the
parts too. The specks are compared with the model's, and test/large.py checks that dropping them
changes nothing else in the output.

The tests of the whole command are in src/main.tests, and src/command/ has a file for `--bridge`,
one for `--drop-specks` and one for what's refused. test/readme.py runs the examples on this page.
