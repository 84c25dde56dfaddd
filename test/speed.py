#!/usr/bin/env python3
"""Times --bridge on drawings where most segments are within D of many ends.

It counts processor time, since other scripts run beside this one.
"""
import hashlib
import math
import os
import random
import resource
import subprocess
import sys

LAYERS = ["road", "rail"]
failures = []


def run(rows, reach, limit):
    """Returns the seconds taken and the network, which is None if it took more than the limit."""
    before = resource.getrusage(resource.RUSAGE_CHILDREN).ru_utime
    done = subprocess.run(
        [os.environ["PROGRAM"], "-", "--joins", "joins.csv", "--bridge", str(reach)],
        input="x1,y1,x2,y2,layer\n" + "".join(",".join(map(str, row)) + "\n" for row in rows),
        capture_output=True, text=True,
        preexec_fn=lambda: resource.setrlimit(resource.RLIMIT_CPU, (math.ceil(limit) + 2,) * 2),
    )
    seconds = resource.getrusage(resource.RUSAGE_CHILDREN).ru_utime - before
    if seconds > limit:
        return seconds, None
    assert done.returncode == 0, done.stderr
    return seconds, done.stdout


def on_circle(radius, turns):
    return [round(radius * f(2 * math.pi * turns)) for f in (math.cos, math.sin)]


def lattice(count):
    side = range(math.isqrt(count))
    return [(50 * i, 50 * j, 50 * i + 10, 50 * j + 5, "road") for j in side for i in side]


def spokes(count):
    angles = [i / count for i in range(count)]
    return [(*on_circle(1000, angle), *on_circle(10**6, angle), "road") for angle in angles]


def hub_with_gap(count):
    hub = [(0, 0, *on_circle(10**6, (i + 0.5) / count), LAYERS[i % 2]) for i in range(count)]
    return hub + [(1, 0, 10**6, 0, "road")]


def hub_with_cut_off_fan(count):
    return hub_with_gap(count) + [(1, 0, 10**6, i, "road") for i in range(1, 4)]


def loose(count):
    below, width = random.Random(count).randrange, 50 * math.isqrt(count)
    starts = [(below(width), below(width)) for _ in range(count)]
    return [(x, y, x + 1 + below(30), y + below(61) - 30, "road") for x, y in starts]


def loose_with_one_fenced_off(count):
    corners = [(-60, -60), (-40, -60), (-50, -40)]
    fence = [(*corners[i - 1], *corners[i], "rail") for i in range(3)]
    return loose(count) + fence + [(-51, -55, -49, -55, "road")]


def expect_in_time(draw, count, reach, limit, digest):
    seconds, network = run(draw(count), reach, limit)
    print(f"{draw.__name__}: {seconds:.1f} s for {count}")
    if network is None:
        failures.append(f"{draw.__name__}: {count} took over {limit} s")
    elif not hashlib.md5(network.encode()).hexdigest().startswith(digest):
        failures.append(f"{draw.__name__}: the network has changed")


def expect_square_growth(draw, count, reach_for):
    """Four times the segments should take about 16 times as long, and not 64. This allows 32."""

    def run_shuffled(size, limit):
        rows = draw(size)
        random.Random(1).shuffle(rows)
        return run(rows, reach_for(size), limit)

    small = sum(run_shuffled(count, 30)[0] for _ in range(3)) / 3
    large, network = run_shuffled(4 * count, 32 * small)
    print(f"{draw.__name__}: {small:.2f} s for {count}, and {large:.2f} s for {4 * count}")
    if network is None:
        failures.append(f"{draw.__name__}: 4 times the segments took over 32 times as long")


with open("joins.csv", "w") as file:
    file.write("layer,joins\nroad,road\nrail,rail\n")

expect_in_time(lattice, 1600, reach=4000, limit=30, digest="1b61e922")
expect_in_time(spokes, 1000, reach=2000, limit=30, digest="9bad2cd3")
expect_in_time(hub_with_gap, 2000, reach=1, limit=8, digest="5c340537")

expect_square_growth(lattice, 400, lambda _: 4000)
expect_square_growth(loose, 400, lambda count: 25 * math.isqrt(count))  # This is half its width.
expect_square_growth(loose_with_one_fenced_off, 400, lambda _: 4000)
expect_square_growth(spokes, 400, lambda _: 1000)  # This reaches a third of them.
expect_square_growth(hub_with_gap, 500, lambda _: 1)
expect_square_growth(hub_with_cut_off_fan, 400, lambda _: 1)

sys.exit("\n".join(failures) or 0)
