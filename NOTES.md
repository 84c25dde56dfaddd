# Notes

## Open questions

- **May a layer join itself without being listed?** No. The table is taken literally, so `road,road`
  needs a row like any other pair. That lets a table forbid a layer from touching itself, and a
  forgotten row shows up as forbidden meetings.
- **What if A may join B, and B may join C, but A may not join C, and all three meet at a point?**
  They share one junction, since both allowed joins are made, and the meeting is also reported as
  forbidden for A and C. The alternative, joining nothing there, would drop joins that the table
  allows.
- **Is a segment whose two ends are the same point an error?** Yes. It has no direction and no
  pieces, so the drawing is refused, with the number of that line.

## Rules that always hold

1. Every crossing, touch and shared stretch is found, and at its exact place.
2. A near miss is never a meeting, however near it is.
3. Any number of segments through one point make a single meeting.
4. A segment is split only where it meets one whose layer it may join.
5. The pieces of each segment add back up to exactly the original, with no gap, no doubling back
   and no empty piece.
6. No meeting of layers that may not join goes unreported.
