#!/usr/bin/env python3
"""Runs the built program on thousands of segments, and checks it with Python's exact fractions."""
import json
import os
import random
import subprocess
from fractions import Fraction
from itertools import combinations

JOINS = {("road", "road"), ("path", "road")}


def run(segments, stdout=subprocess.PIPE):
    with open("joins.csv", "w") as file:
        file.write("layer,joins\n" + "".join(f"{a},{b}\n" for a, b in JOINS))
    rows = "".join(f"{a[0]},{a[1]},{b[0]},{b[1]},{layer}\n" for a, b, layer in segments)
    return subprocess.run(
        [os.environ["PROGRAM"], "-", "--joins", "joins.csv"],
        input="x1,y1,x2,y2,layer\n" + rows,
        stdout=stdout, stderr=subprocess.PIPE, text=True, check=True, timeout=300,
    )


def point(texts):
    assert [str(Fraction(text)) for text in texts] == texts, f"{texts} isn't in lowest terms"
    return tuple(map(Fraction, texts))


def turn(a, b, p):
    return (b[0] - a[0]) * (p[1] - a[1]) - (b[1] - a[1]) * (p[0] - a[0])


def common_points(a, b, c, d):
    """No points for a miss, the one point that ab and cd share, or the ends of their overlap."""
    at_a, at_b = turn(c, d, a), turn(c, d, b)
    if at_a == at_b == 0:
        low, high = max(min(a, b), min(c, d)), min(max(a, b), max(c, d))
        return {low, high} if low <= high else set()
    if at_a * at_b > 0 or turn(a, b, c) * turn(a, b, d) > 0:
        return set()
    t = Fraction(at_a, at_a - at_b)
    return {(a[0] + t * (b[0] - a[0]), a[1] + t * (b[1] - a[1]))}


def pairs_in(meetings):
    return {pair for meeting in meetings for pair in combinations(meeting["segments"], 2)}


def check(segments):
    network = json.loads(run(segments).stdout)
    meeting_pairs, forbidden_pairs, points, cuts = set(), set(), set(), set()
    for (i, (a, b, first)), (j, (c, d, second)) in combinations(enumerate(segments, 1), 2):
        if max(a[0], b[0]) < min(c[0], d[0]) or max(c[0], d[0]) < min(a[0], b[0]):
            continue
        common = common_points(a, b, c, d)
        if not common:
            continue
        meeting_pairs.add((i, j))
        if len(common) == 1:
            points |= common
        if (first, second) in JOINS or (second, first) in JOINS:
            cuts |= {(number, p) for number in (i, j) for p in common}
        else:
            forbidden_pairs.add((i, j))

    assert len(meeting_pairs) > len(segments), "the drawing is too sparse to show much"
    assert pairs_in(network["meetings"]) == meeting_pairs
    assert sorted(point(m["at"]) for m in network["meetings"] if "at" in m) == sorted(points)
    assert pairs_in(network["forbidden"]) >= forbidden_pairs
    assert all(pairs_in([meeting]) & forbidden_pairs for meeting in network["forbidden"])

    reached = {number: a for number, (a, _, _) in enumerate(segments, 1)}
    for piece in network["pieces"]:
        number, start, end = piece["segment"], point(piece["from"]), point(piece["to"])
        a, b, layer = segments[number - 1]
        assert start == reached[number] and piece["layer"] == layer
        assert turn(a, b, end) == 0 and (start < end if a < b else start > end)
        reached[number] = end
        for side, at in (("from", start), ("to", end)):
            if f"{side}_junction" in piece:
                junction = network["junctions"][piece[f"{side}_junction"] - 1]
                assert junction["at"] == piece[side] and number in junction["segments"]
                cuts.discard((number, at))
            else:
                assert at in (a, b), "a segment was cut where it has no junction"
    assert all(reached[number] == b for number, (_, b, _) in enumerate(segments, 1))
    assert not cuts, "an allowed join wasn't made"


def scatter(count, extent, reach):
    rng, segments = random.Random(1), []
    while len(segments) < count:
        a = tuple(rng.randrange(-extent + reach, extent - reach) for _ in "xy")
        b = tuple(n + rng.randint(-reach, reach) for n in a)
        if a != b:
            segments.append((a, b, rng.choice(["road", "road", "path", "rail"])))
    return segments


def expect_summary(segments, expected):
    summary = run(segments, subprocess.DEVNULL).stderr
    assert summary == expected + "\n", summary


check(scatter(3000, 50, 4))  # This is full of touches, overlaps and verticals.
check(scatter(2000, 2**63, 2**60))

expect_summary(
    [((-i, -7), (i + 1, 8), "road") for i in range(10_000)],
    "10,000 segments, 20,000 pieces, 1 junction, 1 meeting, 0 forbidden",
)
expect_summary(
    [((0, i), (1001, i), "road") for i in range(1, 1001)]
    + [((i, 0), (i, 1001), "path") for i in range(1, 1001)],
    "2,000 segments, 2,002,000 pieces, 1,000,000 junctions, 1,000,000 meetings, 0 forbidden",
)
