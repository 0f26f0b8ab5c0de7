#!/usr/bin/env -S python3 -B
"""Packs a whole canton, and large extracts whose shapes would show up any quadratic work."""
import filecmp
import os
import random

from support import canton
from support.program import run


def round_trip(name, polygons):
    """Returns the size of the packed file."""
    with open("in.wkt", "w") as file:
        file.writelines(map(canton.wkt, polygons))
    run("pack", "in.wkt", "-o", "packed")
    run("unpack", "packed", "-o", "out.wkt")
    assert filecmp.cmp("in.wkt", "out.wkt", shallow=False), name
    size = os.path.getsize("packed")
    print(f"{name}: {os.path.getsize('in.wkt'):,} to {size:,} bytes")
    return size


assert round_trip("canton", canton.polygons(480_000)) < 16_000_000
assert round_trip("shuffled canton", canton.polygons(160_000, shuffled=True)) < 7_000_000

slices = [[[(0, 0), (i, 10**6), (i + 1, 10**6)]] for i in range(300_000)]
random.Random(1).shuffle(slices)
round_trip("one junction", slices)

round_trip("one ring", [[[(i << 32, i % 2 << 32) for i in range(1_000_000)]]])

# After the first, a copy of a parcel takes a few bits, however many vertices it has.
parcel = [[(i * 1000, i * i % 977) for i in range(100)]]
assert round_trip("copies", [parcel] * 10_000) < 10_000
