# Notes

## Open questions

- **Is a line of just `""` blank?** A line whose only cell is quoted, and is empty or all spaces, is
  skipped as blank, since it holds nothing that could be lost. The owner could have it refused.
- **Should rule 15 cover drawings where most bridges are blocked?** It's taken not to, since their
  `blocked` list alone grows with the square. README.md gives their times.

## Rules that always hold

1. Every crossing, touch and shared stretch is found, and at its exact place.
2. A near miss is never a meeting, however near it is.
3. Any number of segments through one point make a single meeting.
4. A segment is split only where it meets one whose layer it may join.
5. The pieces of each segment add back up to exactly the original, with no gap, no doubling back
   and no empty piece. A dropped segment has none, and is listed whole (rule 12).
6. No meeting of layers that may not join goes unreported.

With `--bridge D`:

7. The drawing's segments never move.
8. Any two of the drawing's segments that may join and come within D of each other end up in one
   part, or are the `links` of a blocked bridge.
9. No bridge meets a segment or bridge whose layer it may not join.
10. Adding the bridges to the end of the drawing, and running without the option, gives the same
    pieces, junctions, meetings and forbidden meetings.

With `--drop-specks L`:

11. Only a segment that's in no junction, and is no longer than L, is ever dropped.
12. Each of the drawing's segments is in `pieces` or in `dropped`, and never in both.
13. Dropping changes no junction, and no piece of a segment that stays.

In either file:

14. Each line after the header, unless it's blank, is read as exactly one segment or one pair of
    layers, or else the run is refused.

Of speed:

15. With a D that spans a drawing of loose segments, or with a blocked gap beside a hub, twice the
    segments take about four times as long to bridge.

## Other rules

- If A may join B, and B may join C, but A may not join C, and all three meet at a point, they share
  one junction, and the meeting is also reported as forbidden for A and C.
- A segment whose two ends are the same point has the drawing refused. So does a row of only commas,
  for its first blank cell.
- An overlap ends wherever the set of segments that cover it changes, so three staggered segments
  make several overlaps. A segment that crosses an overlap doesn't end it.
- The ends of an overlap aren't also a T or a shared end. A point is a meeting only if two segments
  have just that point in common, and only such pairs decide its kind.
- Two segments that continue each other in a straight line have a shared end, and aren't merged.
- Overlapping segments that may join are split at the ends of the whole stretch that they share, and
  at each junction that either has along it. So where a listed overlap ends just because of a
  segment that neither may join, they aren't split. Each keeps its own pieces, so duplicates aren't
  removed.
- Meetings and junctions are listed from left to right, and upward where x is the same. An overlap
  is listed at its later end, before any meeting at that point.
- Overlaps that end at one point are listed from the lowest slope up, with a vertical one last.
  Junctions at one point are listed by the first of their layers' names, in byte order.
- Forbidden meetings are in the meetings' order. Each names its pairs of layers once, in byte order.
  The segments of a meeting or a junction are in ascending order.
- Layer names are compared exactly, with their case, once the spaces around them are dropped,
  including Unicode's. A blank one is refused. The table may name layers that the drawing doesn't
  use.
- Columns may come in any order and any case, but each that's read only once. Lines that are empty
  or have only spaces are ignored.
- A quoted cell can't have a space outside its quotes.
- The first mistake in either file stops the run, with its line, and no network is printed. The
  table is read first. A file that isn't UTF-8 is refused as a whole, with no line.

### Bridges

- Each end of the drawing's segments, loose or not, takes a turn, in the drawing's order and start
  before end. Its targets are the drawing's other segments that are within D of it and whose layer
  its own may join. They're taken nearest first, and on a tie the lowest number first.
- A target is skipped if it's already connected nearby: a chain leads to it from the end's segment,
  in which each segment or earlier bridge comes within D of that end, and meets and may join the
  next. The places where they meet needn't be within D.
- A bridge runs from the end to the target's nearest point. Each coordinate that isn't whole is
  rounded away from the end's, so a bridge may poke through its target, and be longer than D.
- A bridge takes the end's layer if that may join itself, and otherwise the target's.
- A bridge that would meet any segment or earlier bridge whose layer it may not join is blocked,
  even by one that's further than D from the end. It's listed but not made, and the next target is
  tried. It stays listed if a later bridge connects the two, and a gap that's blocked from both
  sides is listed twice. Between two layers that don't join themselves, the target itself blocks it.
- Bridges take no turn, and are never targets.

### Specks

- A short segment that only meets layers that it may not join, or whose bridges are all blocked, is
  in no junction, so it's a speck.
- A dropped speck's meetings, forbidden meetings and blocked bridges still count in the totals.
- A bridge is never a speck, however short it is.
