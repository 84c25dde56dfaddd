# Line Crossing Sweep

Finds every crossing, touch and shared stretch among line segments, and splits them into a network
at exact fractional points, wherever their layers may join.

    stet build
    tmp/main example/drawing.csv --joins example/joins.csv

## Input

Both files are CSV with a header row. The drawing may be `-`, for standard input. Its coordinates
are whole numbers of up to 64 bits, with a sign.

    x1,y1,x2,y2,layer
    0,0,10,0,road
    2,-1,3,2,path
    10,0,10,6,road
    8,-2,8,3,rail

The table has a row for each pair of layers that may join, in either order. Any other pair may not,
so **a layer joins itself only if it's listed with itself.**

    layer,joins
    road,road
    road,path
    rail,rail

## Output

The network goes to standard output as JSON, and a line of totals to standard error.

    {"pieces":[
    {"segment":1,"layer":"road","from":["0","0"],"to":["7/3","0"],"to_junction":1},
    {"segment":1,"layer":"road","from":["7/3","0"],"to":["10","0"],"from_junction":1,"to_junction":2},
    {"segment":2,"layer":"path","from":["2","-1"],"to":["7/3","0"],"to_junction":1},
    {"segment":2,"layer":"path","from":["7/3","0"],"to":["3","2"],"from_junction":1},
    {"segment":3,"layer":"road","from":["10","0"],"to":["10","6"],"from_junction":2},
    {"segment":4,"layer":"rail","from":["8","-2"],"to":["8","3"]}
    ],"junctions":[
    {"id":1,"at":["7/3","0"],"segments":[1,2]},
    {"id":2,"at":["10","0"],"segments":[1,3]}
    ],"meetings":[
    {"kind":"crossing","at":["7/3","0"],"segments":[1,2]},
    {"kind":"crossing","at":["8","0"],"segments":[1,4]},
    {"kind":"shared_end","at":["10","0"],"segments":[1,3]}
    ],"forbidden":[
    {"kind":"crossing","at":["8","0"],"segments":[1,4],"layers":[["rail","road"]]}
    ]}

Segments are numbered from 1, in the drawing's order. Each coordinate is a fraction in lowest terms.

- `pieces` go in the direction that their segment was drawn. An end with no junction is loose.
- `junctions` are where segments join. Follow their ids, and not their coordinates, since a road
  junction and a rail junction can be at the same point.
- `meetings` has every meeting, allowed or not, with all the segments that are there. It's a
  `crossing` if two of them cross, or else a `t` if one ends on the side of another, or else a
  `shared_end`. An `overlap` is a shared stretch, and has `from` and `to` in place of `at`.
- `forbidden` repeats each meeting that has layers that may not join, and names those pairs.

It exits with 0 once the network is written, even if some meetings are forbidden. 1 is a mistake in
a file, 2 a wrong option or a file that can't be read, and 3 output that couldn't be written.

100,000 short segments take under a second. A crowded drawing takes 3 to 20 seconds and about 300 MB
for each million meetings, and larger coordinates are the slower.

## What's proved, and what's tested

Proved, for all inputs:

- For any two segments, a crossing is found if there is one, and it's exactly inside both. So a near
  miss is never taken for a crossing. The tests of which side of a line a point is on, which point
  comes first and which slope is steeper are exact too.
- Given the segments at a point, their meeting gets the kind that's described above.
- Given the layers in a meeting, every pair that may not join is named, and no other.
- Given the layers at a point, any two segments that may join are grouped together, and a segment
  is only in a group with at least one that it may join.
- A segment's pieces run from its start to its end along its own line, with no gap, no doubling
  back and no empty piece. This rests on a check, at every cut, that the point is inside the
  segment and past the last cut.

Only tested:

- That the sweep finds every meeting, once, with all of its segments, and where overlaps begin and
  end. That unrelated groups stay apart, and that the groups become the right junctions and cuts.
  These are compared with a model that tries every pair, and test/large.py checks the built program
  on thousands of segments.
- Reading the CSV, reducing fractions and writing the JSON.
