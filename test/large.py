#!/usr/bin/env python3
"""Runs the built program on thousands of segments, and checks it with Python's exact fractions."""
import json
import math
import os
import random
import subprocess
from collections import defaultdict
from fractions import Fraction
from itertools import combinations, zip_longest

JOINS = {("road", "road"), ("path", "road"), ("pipe", "pipe")}


def run(segments, stdout=subprocess.PIPE, reach=None, limit=None):
    with open("joins.csv", "w") as file:
        file.write("layer,joins\n" + "".join(f"{a},{b}\n" for a, b in JOINS))
    rows = "".join(f"{a[0]},{a[1]},{b[0]},{b[1]},{layer}\n" for a, b, layer in segments)
    options = [] if reach is None else ["--bridge", str(reach)]
    options += [] if limit is None else ["--drop-specks", str(limit)]
    return subprocess.run(
        [os.environ["PROGRAM"], "-", "--joins", "joins.csv", *options],
        input="x1,y1,x2,y2,layer\n" + rows,
        stdout=stdout, stderr=subprocess.PIPE, text=True, check=True, timeout=300,
    )


def point(texts):
    assert [str(Fraction(text)) for text in texts] == texts, f"{texts} isn't in lowest terms"
    return tuple(map(Fraction, texts))


def turn(a, b, p):
    return (b[0] - a[0]) * (p[1] - a[1]) - (b[1] - a[1]) * (p[0] - a[0])


def common_points(a, b, c, d):
    """No points for a miss, the one point that ab and cd share, or the ends of their overlap."""
    at_a, at_b = turn(c, d, a), turn(c, d, b)
    if at_a == at_b == 0:
        low, high = max(min(a, b), min(c, d)), min(max(a, b), max(c, d))
        return {low, high} if low <= high else set()
    if at_a * at_b > 0 or turn(a, b, c) * turn(a, b, d) > 0:
        return set()
    t = Fraction(at_a, at_a - at_b)
    return {(a[0] + t * (b[0] - a[0]), a[1] + t * (b[1] - a[1]))}


def pairs_in(meetings):
    return {pair for meeting in meetings for pair in combinations(meeting["segments"], 2)}


def may_join(first, second):
    return (first, second) in JOINS or (second, first) in JOINS


def touching_pairs(segments):
    """Each pair of segments that meet, by their numbers, with their common points."""
    for (i, (a, b, _)), (j, (c, d, _)) in combinations(enumerate(segments, 1), 2):
        if max(a[0], b[0]) < min(c[0], d[0]) or max(c[0], d[0]) < min(a[0], b[0]):
            continue
        if common := common_points(a, b, c, d):
            yield i, j, common


def texts(at):
    return [str(n) for n in at]


def overlaps_of(touching):
    """Each stretch that the same two or more segments cover, as (from, to, their numbers)."""
    shared, overlaps = defaultdict(dict), set()
    for i, j, common in touching:
        if len(common) == 2:
            shared[i][j] = shared[j][i] = sorted(common)
    for number, others in shared.items():
        marks = sorted({end for ends in others.values() for end in ends})
        for start, end in zip(marks, marks[1:]):
            cover = [other for other, (low, high) in others.items() if low <= start and end <= high]
            if cover:
                overlaps.add((start, end, tuple(sorted(cover + [number]))))
    return overlaps


def segments_at(touching):
    """For each point that two segments share, or where an overlap ends, every segment on it."""
    present = defaultdict(set)
    for i, j, common in touching:
        for at in common:
            present[at] |= {i, j}
    return present


def expected_meetings(segments, touching):
    """The meetings' records, in the order that NOTES.md gives."""
    present, most_passing, keyed = segments_at(touching), defaultdict(int), {}
    for i, j, common in touching:
        if len(common) == 1:
            (at,) = common
            passing = sum(at not in segments[number - 1][:2] for number in (i, j))
            most_passing[at] = max(most_passing[at], passing)
    for start, end, numbers in overlaps_of(touching):
        across, up = end[0] - start[0], end[1] - start[1]
        keyed[end, 0, Fraction(up, across) if across else math.inf] = {
            "kind": "overlap", "from": texts(start), "to": texts(end), "segments": list(numbers),
        }
    for at, passing in most_passing.items():
        kind = ["shared_end", "t", "crossing"][passing]
        keyed[at, 1, 0] = {"kind": kind, "at": texts(at), "segments": sorted(present[at])}
    return [keyed[key] for key in sorted(keyed)]


def expected_forbidden(segments, meetings):
    for meeting in meetings:
        layers = sorted(segments[number - 1][2] for number in meeting["segments"])
        if pairs := {pair for pair in combinations(layers, 2) if not may_join(*pair)}:
            yield {**meeting, "layers": sorted(map(list, pairs))}


def expected_junctions(segments, touching):
    """The junctions' records, in the order that NOTES.md gives."""
    layer = {number: segment[2] for number, segment in enumerate(segments, 1)}
    present, joining, listed = segments_at(touching), set(), set()
    for i, j, common in touching:
        if may_join(layer[i], layer[j]):
            joining |= {(at, i) for at in common}
    for at, first in joining:
        members = {first}
        for _ in present[at]:
            members |= {i for i in present[at] for j in members if may_join(layer[i], layer[j])}
        listed.add((at, min(layer[i] for i in members), tuple(sorted(members))))
    for number, (at, _, members) in enumerate(sorted(listed), 1):
        yield {"id": number, "at": texts(at), "segments": list(members)}


def expect_records(found, expected):
    for record, wanted in zip_longest(found, expected):
        assert record == wanted, f"got {record} in place of {wanted}"


def check(segments):
    """Checks the program's whole network, and returns its meetings."""
    network = json.loads(run(segments).stdout)
    touching = list(touching_pairs(segments))
    meetings = expected_meetings(segments, touching)
    expect_records(network["meetings"], meetings)
    expect_records(network["forbidden"], expected_forbidden(segments, meetings))
    expect_records(network["junctions"], expected_junctions(segments, touching))

    meeting_pairs, forbidden_pairs, points, cuts = set(), set(), set(), set()
    for i, j, common in touching:
        meeting_pairs.add((i, j))
        if len(common) == 1:
            points |= common
        if may_join(segments[i - 1][2], segments[j - 1][2]):
            cuts |= {(number, p) for number in (i, j) for p in common}
        else:
            forbidden_pairs.add((i, j))

    assert len(meeting_pairs) > len(segments), "the drawing is too sparse to show much"
    assert pairs_in(network["meetings"]) == meeting_pairs
    assert sorted(point(m["at"]) for m in network["meetings"] if "at" in m) == sorted(points)
    assert pairs_in(network["forbidden"]) >= forbidden_pairs
    assert all(pairs_in([meeting]) & forbidden_pairs for meeting in network["forbidden"])

    reached = {number: a for number, (a, _, _) in enumerate(segments, 1)}
    for piece in network["pieces"]:
        number, start, end = piece["segment"], point(piece["from"]), point(piece["to"])
        a, b, layer = segments[number - 1]
        assert start == reached[number] and piece["layer"] == layer
        assert turn(a, b, end) == 0 and (start < end if a < b else start > end)
        reached[number] = end
        for side, at in (("from", start), ("to", end)):
            if f"{side}_junction" in piece:
                junction = network["junctions"][piece[f"{side}_junction"] - 1]
                assert junction["at"] == piece[side] and number in junction["segments"]
                cuts.discard((number, at))
            else:
                assert at in (a, b), "a segment was cut where it has no junction"
    assert all(reached[number] == b for number, (_, b, _) in enumerate(segments, 1))
    assert not cuts, "an allowed join wasn't made"
    return meetings


def scatter(count, extent, reach):
    rng, segments = random.Random(1), []
    while len(segments) < count:
        a = tuple(rng.randrange(-extent + reach, extent - reach) for _ in "xy")
        b = tuple(n + rng.randint(-reach, reach) for n in a)
        if a != b:
            segments.append((a, b, rng.choice(["road", "road", "path", "rail"])))
    return segments


def lattice(count, across, up, nudged=0.0):
    """Segments between the points of a 24 by 24 lattice that spans most of the 64-bit range.

    It's coarse, so they touch, overlap and cross several at a point. A share of their ends are
    then moved by one, which makes near misses, and crossings that are almost at the same point.
    """
    rng = random.Random(2)

    def place(p):
        at = [p[0] * across[axis] + p[1] * up[axis] for axis in (0, 1)]
        if rng.random() < nudged:
            at[rng.randrange(2)] += rng.choice([-1, 1])
        return tuple(at)

    layers = ["road", "path", "rail", "pipe"]
    return [(place(a), place(b), rng.choice(layers)) for a, b, _ in scatter(count, 12, 3)]


def expect_every_kind(meetings):
    assert {m["kind"] for m in meetings} == {"crossing", "t", "shared_end", "overlap"}
    assert any(len(m["segments"]) > 2 and "/" in "".join(m.get("at", [])) for m in meetings)


def nearest_point(a, b, p):
    across, up = b[0] - a[0], b[1] - a[1]
    t = Fraction((p[0] - a[0]) * across + (p[1] - a[1]) * up, across**2 + up**2)
    t = min(max(t, 0), 1)
    return a[0] + t * across, a[1] + t * up


def near_to(end, reach, segments):
    """The segments within reach of an end, as (the distance's square, number, nearest point)."""
    x, y = end
    for number, (a, b, _) in enumerate(segments, 1):
        if (a[0] < x - reach > b[0]) or (a[0] > x + reach < b[0]):
            continue
        if (a[1] < y - reach > b[1]) or (a[1] > y + reach < b[1]):
            continue
        at = nearest_point(a, b, end)
        if (square := (at[0] - x) ** 2 + (at[1] - y) ** 2) <= reach**2:
            yield square, number, at


def connected(first, neighbors_of):
    reached = [first]
    for number in reached:
        reached += set(neighbors_of(number)) - set(reached)
    return sorted(reached)


def expected_bridges(drawing, reach):
    """The records of the bridges and the blocked ones, and the drawing with its bridges added."""
    segments, made, blocked = list(drawing), [], []

    def joined(i, j):
        first, second = segments[i - 1], segments[j - 1]
        return may_join(first[2], second[2]) and common_points(*first[:2], *second[:2])

    for source, (*ends, own) in enumerate(drawing, 1):
        for end in ends:
            near = sorted(near_to(end, reach, segments))
            numbers = [number for _, number, _ in near]
            for _, target, at in near:
                theirs = segments[target - 1][2]
                if target > len(drawing) or not may_join(own, theirs):
                    continue
                if target in connected(source, lambda i: [j for j in numbers if joined(i, j)]):
                    continue
                to = tuple(math.ceil(n) if n > was else math.floor(n) for n, was in zip(at, end))
                layer = own if may_join(own, own) else theirs
                record = {"layer": layer, "from": texts(end), "to": texts(to)}
                record["links"] = [source, target]
                by = [
                    number for number, (a, b, other) in enumerate(segments, 1)
                    if not may_join(layer, other) and common_points(end, to, a, b)
                ]
                if by:
                    blocked.append({**record, "by": by})
                else:
                    segments.append((end, to, layer))
                    numbers.append(len(segments))
                    made.append({"segment": len(segments), **record})
    return made, blocked, segments


def expected_parts(count, junctions):
    neighbors = defaultdict(set)
    for junction in junctions:
        for number in junction["segments"]:
            neighbors[number].update(junction["segments"])
    left, parts = set(range(1, count + 1)), []
    while left:
        parts.append(connected(min(left), lambda number: neighbors[number]))
        left -= set(parts[-1])
    return [{"segments": part} for part in sorted(parts, key=lambda part: (-len(part), part))]


def check_bridges(drawing, reach):
    """Checks the three lists that --bridge adds, and rules 6 to 8 of NOTES.md."""
    network = json.loads(run(drawing, reach=reach).stdout)
    made, blocked, segments = expected_bridges(drawing, reach)
    assert len(made) > 20 and len(blocked) > 20, "the drawing has too few gaps to show much"
    expect_records(network.pop("bridges"), made)
    expect_records(network.pop("blocked"), blocked)
    parts = network.pop("parts")
    expect_records(parts, expected_parts(len(segments), network["junctions"]))
    assert network == json.loads(run(segments).stdout)

    for i, j, _ in touching_pairs(segments):
        assert j <= len(drawing) or may_join(segments[i - 1][2], segments[j - 1][2])

    part_of = {number: part["segments"][0] for part in parts for number in part["segments"]}
    excused = {frozenset(record["links"]) for record in blocked}
    for i, (a, b, layer) in enumerate(drawing, 1):
        for _, j, _ in [*near_to(a, reach, drawing), *near_to(b, reach, drawing)]:
            if may_join(layer, drawing[j - 1][2]):
                assert part_of[i] == part_of[j] or {i, j} in excused


def check_specks(drawing, limit, reach=None):
    """Checks that --drop-specks takes out just the specks' pieces and parts, and lists them."""
    whole = json.loads(run(drawing, reach=reach).stdout)
    joined = {number for junction in whole["junctions"] for number in junction["segments"]}
    specks = {
        number: {"segment": number, "layer": layer, "from": texts(a), "to": texts(b)}
        for number, (a, b, layer) in enumerate(drawing, 1)
        if number not in joined and (b[0] - a[0]) ** 2 + (b[1] - a[1]) ** 2 <= limit**2
    }
    assert len(specks) > 20, "the drawing has too few specks to show much"
    assert any(specks.keys() & meeting["segments"] for meeting in whole["forbidden"])

    expected = {**whole, "dropped": list(specks.values())}
    expected["pieces"] = [piece for piece in whole["pieces"] if piece["segment"] not in specks]
    if reach is not None:
        assert any(specks.keys() & record["links"] for record in whole["blocked"])
        expected["parts"] = [p for p in whole["parts"] if not specks.keys() & p["segments"]]

    network = json.loads(run(drawing, reach=reach, limit=limit).stdout)
    assert list(network) == list(expected)
    for name, records in expected.items():
        expect_records(network[name], records)


def expect_summary(segments, expected, reach=None, limit=None):
    summary = run(segments, subprocess.DEVNULL, reach, limit).stderr
    assert summary == expected + "\n", summary


check(scatter(3000, 50, 4))  # This is full of touches, overlaps and verticals.
check(scatter(2000, 2**63, 2**60))

STEP = 2**63 // 12
expect_every_kind(check(lattice(600, (STEP - 1, 0), (0, STEP - 7))))  # This has verticals.
expect_every_kind(check(lattice(600, (STEP // 2, STEP // 3), (-STEP // 5, STEP // 2 + 1))))
expect_every_kind(check(lattice(600, (STEP - 1, 0), (0, STEP - 7), nudged=0.2)))

expect_summary(
    [((-i, -7), (i + 1, 8), "road") for i in range(10_000)],
    "10,000 segments, 20,000 pieces, 1 junction, 1 meeting, 0 forbidden",
)
expect_summary(
    [((0, i), (1001, i), "road") for i in range(1, 1001)]
    + [((i, 0), (i, 1001), "path") for i in range(1, 1001)],
    "2,000 segments, 2,002,000 pieces, 1,000,000 junctions, 1,000,000 meetings, 0 forbidden",
)

check_bridges(scatter(1000, 50, 4), 2)
check_bridges(scatter(600, 2**63, 2**60), 2**58)
check_bridges(lattice(600, (STEP - 1, 0), (0, STEP - 7), nudged=0.5), 1)

# Each row's 500 dashes are joined by 499 bridges, and the rows are out of each other's reach.
expect_summary(
    [((10 * i, 4 * row), (10 * i + 7, 4 * row), "road") for row in range(200) for i in range(500)],
    "199,800 segments, 199,800 pieces, 199,600 junctions, 199,600 meetings, 0 forbidden, "
    "99,800 bridges, 0 blocked, 200 parts",
    reach=3,
)

check_specks(scatter(3000, 100, 4), 3)
check_specks(scatter(3000, 100, 4), 3, reach=2)
check_specks(scatter(2000, 2**63, 2**59), 2**59)
check_specks(scatter(2000, 2**63, 2**59), 2**59, reach=2**57)

# Each row is 250 dashes end to end, with a speck above each that's out of a bridge's reach.
expect_summary(
    [((10 * i, 4 * row), (10 * i + 10, 4 * row), "road") for row in range(200) for i in range(250)]
    + [((10 * i, y), (10 * i + 3, y), "road") for y in range(2, 800, 4) for i in range(250)],
    "50,000 segments, 50,000 pieces, 49,800 junctions, 49,800 meetings, 0 forbidden, "
    "0 bridges, 0 blocked, 200 parts, 50,000 dropped",
    reach=1,
    limit=10,
)
