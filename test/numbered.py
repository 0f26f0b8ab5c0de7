#!/usr/bin/env -S python3 -B
"""Packs a canton of numbered MULTIPOLYGONs, and fetches a thousand with their neighbors."""
import itertools
import os
import pathlib
import random

from support import canton
from support.program import run


def edges_of(parts):
    return canton.edges(ring for rings in parts for ring in rings)


rng = random.Random(1)
polygons = canton.polygons(480_000)
parcels = [[first, *itertools.islice(polygons, 2 if rng.random() < 0.02 else 0)]
           for first in polygons]
numbers = [f"{4001 + at // 2700}/{1 + at % 2700}" for at in range(len(parcels))]
geometries = list(map(canton.multi_wkt, parcels))
lines = [f"{number}\t{geometry}" for number, geometry in zip(numbers, geometries)]

extract = pathlib.Path("in.wkt")
extract.write_text("".join(geometries))
run("pack", "in.wkt", "-o", "bare")
extract.write_text("".join(lines))
run("pack", "--numbered", "in.wkt", "-o", "packed")
assert os.path.getsize("packed") - os.path.getsize("bare") <= 2 * len(parcels)
run("unpack", "packed", "-o", "out.wkt")
assert pathlib.Path("out.wkt").read_bytes() == extract.read_bytes()

asked = rng.sample(range(len(parcels)), 1000)
edges = {edge for at in asked for a, b in edges_of(parcels[at]) if a != b
         for edge in ((a, b), (b, a))}
touched = {at for at, parts in enumerate(parcels) if not edges.isdisjoint(edges_of(parts))}
neighbors = sorted(touched - set(asked))
assert len(neighbors) > 2000
fetched = run("get", "--neighbors", "packed", *(numbers[at] for at in asked)).stdout.decode()
assert fetched == "".join(lines[at] for at in asked + neighbors)

# The two lines are read by different cores.
with extract.open("a") as file:
    file.write(lines[6] + "not a parcel\n")
assert run("pack", "--numbered", "in.wkt", "-o", "packed", code=1).stderr.decode() == (
    f'parcelpack: line {len(lines) + 1}, column 1: the number "4001/7" is already on line 7\n')
