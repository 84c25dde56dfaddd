# Notes

## Rules that always hold

1. Every crossing, touch and shared stretch is found, and at its exact place. A near miss is never
   a meeting, however near it is.
2. Any number of segments through one point make a single meeting.
3. A segment is split only where it meets one whose layer it may join.
4. Each segment is either in `pieces` or listed whole in `dropped`, and never in both. Its pieces
   add back up to exactly the original, with no gap, no doubling back and no empty piece.
5. No meeting of layers that may not join goes unreported.

With `--bridge D`:

6. The drawing's segments never move: adding the bridges to the end of the drawing, and running
   without the option, gives the same pieces, junctions, meetings and forbidden meetings.
7. Any two of the drawing's segments that may join and come within D of each other end up in one
   part, or are the `links` of a blocked bridge.
8. No bridge meets a segment or bridge whose layer it may not join.

With `--drop-specks L`:

9. Only a segment of the drawing that's in no junction, and is no longer than L, is ever dropped.
   A bridge never is, however short it is.
10. Dropping changes no junction, and no piece of a segment that stays.

In either file:

11. Each line after the header, unless it's blank, is read as exactly one segment or one pair of
    layers, or else the run is refused.

Of speed:

12. With a D that spans a drawing of loose segments, or with a blocked gap beside a hub, twice the
    segments take about four times as long to bridge. Apart from that hub, this doesn't cover
    drawings where most bridges are blocked.

## Other rules

### The files

- Columns may come in any order and any case, but each that's read only once.
- A line is blank, and is ignored, if it's empty or has only spaces. So is one whose only cell is
  quoted and is empty or all spaces, such as a line of just `""`.
- A quoted cell can't have a space outside its quotes.
- Layer names are compared exactly, with their case, once the spaces around them are dropped,
  including Unicode's. A blank one is refused. The table may name layers that the drawing doesn't
  use.
- A segment whose two ends are the same point has the drawing refused. So does a row of only commas,
  for its first blank cell.
- The first mistake in either file stops the run, with its line, and no network is printed. The
  table is read first. A file that isn't UTF-8 is refused as a whole, with no line.

### Meetings and junctions

- If A may join B, and B may join C, but A may not join C, and all three meet at a point, they share
  one junction, and the meeting is also reported as forbidden for A and C.
- Only the pairs of segments that have just one point in common decide the kind of the meeting
  there. So the ends of an overlap aren't also a T or a shared end.
- Two segments that continue each other in a straight line have a shared end, and aren't merged.
- An overlap ends wherever the set of segments that cover it changes, so three staggered segments
  make several overlaps. A segment that crosses an overlap doesn't end it.
- Overlapping segments that may join are split at the ends of the whole stretch that they share, and
  at each junction that either has along it. So where a listed overlap ends just because of a
  segment that neither may join, they aren't split. Each keeps its own pieces, so duplicates aren't
  removed.
- Overlaps that end at one point are listed from the lowest slope up, with a vertical one last.
  Junctions at one point are listed by the first of their layers' names, in byte order.
- Forbidden meetings are in the meetings' order. Each names its pairs of layers once, in byte order.
  The segments of a meeting or a junction are in ascending order.

### Bridges

- Each end of the drawing's segments, loose or not, takes a turn, in the drawing's order and start
  before end. Its targets are the drawing's other segments that are within D of it and whose layer
  its own may join. They're taken nearest first, and on a tie the lowest number first. Bridges take
  no turn, and are never targets.
- A target is skipped if it's already connected nearby: a chain leads to it from the end's segment,
  in which each segment or earlier bridge comes within D of that end, and meets and may join the
  next. The places where they meet needn't be within D.
- A bridge runs from the end to the target's nearest point. Each coordinate that isn't whole is
  rounded away from the end's, so a bridge may poke through its target, and be longer than D.
- Any segment or earlier bridge can block a bridge, even one that's further than D from the end.
  Between two layers that don't join themselves, the target itself blocks it. The next target is
  then tried, and the blocked bridge stays listed even if a later one connects the two.

### Specks

- A short segment that only meets layers that it may not join, or whose bridges are all blocked, is
  in no junction, so it's a speck. Its meetings, forbidden meetings and blocked bridges still count
  in the totals.
