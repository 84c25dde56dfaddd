# Notes

## Open questions

- **May a layer join itself without being listed?** No. The table is taken literally, so `road,road`
  needs a row like any other pair. That lets a table forbid a layer from touching itself, and a
  forgotten row shows up as forbidden meetings.
- **What if A may join B, and B may join C, but A may not join C, and all three meet at a point?**
  They share one junction, since both allowed joins are made, and the meeting is also reported as
  forbidden for A and C. The alternative, joining nothing there, would drop joins that the table
  allows.
- **Is a segment whose two ends are the same point an error?** Yes. It has no direction and no
  pieces, so the drawing is refused, with the number of that line.
- **Is a row of only commas, as a spreadsheet writes for an empty row, a blank line?** No. It's
  refused for its first blank cell. The alternative is to skip it.

## Rules that always hold

1. Every crossing, touch and shared stretch is found, and at its exact place.
2. A near miss is never a meeting, however near it is.
3. Any number of segments through one point make a single meeting.
4. A segment is split only where it meets one whose layer it may join.
5. The pieces of each segment add back up to exactly the original, with no gap, no doubling back
   and no empty piece.
6. No meeting of layers that may not join goes unreported.

## Other rules

- An overlap ends wherever the set of segments that cover it changes, so three staggered segments
  make several overlaps. A segment that crosses an overlap doesn't end it.
- The ends of an overlap aren't also a T or a shared end. A point is a meeting only if two segments
  have just that point in common, and only such pairs decide its kind.
- Two segments that continue each other in a straight line have a shared end, and aren't merged.
- Overlapping segments that may join are split at the ends of the whole stretch that they share, and
  at each junction that either has along it. So where a listed overlap ends just because of a
  segment that neither may join, they aren't split. Each keeps its own pieces, so duplicates aren't
  removed.
- Meetings and junctions are listed from left to right, and upward where x is the same. An overlap
  is listed at its later end, before any meeting at that point.
- Overlaps that end at one point are listed from the lowest slope up, with a vertical one last.
  Junctions at one point are listed by the first of their layers' names, in byte order.
- Forbidden meetings are in the meetings' order. Each names its pairs of layers once, in byte order.
  The segments of a meeting or a junction are in ascending order.
- Layer names are compared exactly, with their case, once the spaces around them are dropped,
  including Unicode's. A blank one is refused. The table may name layers that the drawing doesn't
  use.
- Columns may come in any order and any case, but each only once. Other columns are ignored,
  whatever their names, and so are lines that are empty or have only spaces.
- A quoted cell can't have a space outside its quotes.
- The first mistake in either file stops the run, with its line, and no network is printed. The
  table is read first. A file that isn't UTF-8 is refused as a whole, with no line.
