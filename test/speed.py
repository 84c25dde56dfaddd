#!/usr/bin/env python3
"""Times --bridge on drawings where most segments are within D of many ends.

It counts processor time, since other scripts run beside this one.
"""
import hashlib
import math
import os
import resource
import subprocess
import sys

LAYERS = ["road", "rail"]
failures = []


def run(rows, reach, limit):
    """Returns the seconds taken and the network, which is None if it took more than the limit."""
    before = resource.getrusage(resource.RUSAGE_CHILDREN).ru_utime
    done = subprocess.run(
        [os.environ["PROGRAM"], "-", "--joins", "joins.csv", "--bridge", str(reach)],
        input="x1,y1,x2,y2,layer\n" + "".join(",".join(map(str, row)) + "\n" for row in rows),
        capture_output=True, text=True,
        preexec_fn=lambda: resource.setrlimit(resource.RLIMIT_CPU, (math.ceil(limit) + 2,) * 2),
    )
    seconds = resource.getrusage(resource.RUSAGE_CHILDREN).ru_utime - before
    if seconds > limit:
        return seconds, None
    assert done.returncode == 0, done.stderr
    return seconds, done.stdout


def on_circle(radius, turns):
    return [round(radius * f(2 * math.pi * turns)) for f in (math.cos, math.sin)]


def lattice(count):
    side = range(math.isqrt(count))
    return [(50 * i, 50 * j, 50 * i + 10, 50 * j + 5, "road") for j in side for i in side]


def spokes(count):
    return [(*on_circle(1000, i / count), *on_circle(10**6, i / count), "road") for i in range(count)]


def hub_with_gap(count):
    hub = [(0, 0, *on_circle(10**6, (i + 0.5) / count), LAYERS[i % 2]) for i in range(count)]
    return hub + [(1, 0, 10**6, 0, "road")]


def expect_in_time(draw, count, reach, limit, digest):
    seconds, network = run(draw(count), reach, limit)
    print(f"{draw.__name__}: {seconds:.1f} s for {count}")
    if network is None:
        failures.append(f"{draw.__name__}: {count} took over {limit} s")
    elif not hashlib.md5(network.encode()).hexdigest().startswith(digest):
        failures.append(f"{draw.__name__}: the network has changed")


with open("joins.csv", "w") as file:
    file.write("layer,joins\nroad,road\nrail,rail\n")

expect_in_time(lattice, 1600, reach=4000, limit=30, digest="1b61e922")
expect_in_time(spokes, 1000, reach=2000, limit=30, digest="9bad2cd3")
expect_in_time(hub_with_gap, 2000, reach=1, limit=8, digest="5c340537")

sys.exit("\n".join(failures) or 0)
