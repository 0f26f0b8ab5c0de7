#!/usr/bin/env -S python3 -B
"""Counts the stored edges of an extract whose neighbors are mostly read by different cores."""
import pathlib
import random
import re

from support import canton
from support.program import run

polygons = list(canton.polygons(80_000))
random.Random(1).shuffle(polygons)
text = "".join(map(canton.wkt, polygons)).encode()
pathlib.Path("in.wkt").write_bytes(text)
run("pack", "in.wkt", "-o", "packed")
assert run("unpack", "packed").stdout == text

edges = {(min(edge), max(edge)) for rings in polygons for edge in canton.edges(rings)}
assert int(re.search(rb"stored edges: (\d+)", run("info", "packed").stdout)[1]) == len(edges)
