#!/usr/bin/env python3
"""Counts the stored edges of an extract whose neighbors are mostly read by different cores."""
import os
import pathlib
import random
import re
import subprocess
import sys

sys.dont_write_bytecode = True
sys.path.insert(0, str(pathlib.Path(__file__).resolve().parent / "support"))
import canton


def output_of(*arguments):
    return subprocess.check_output([os.environ["PROGRAM"], *arguments], text=True, timeout=45)


polygons = list(canton.polygons(80_000))
random.Random(1).shuffle(polygons)
text = "".join(map(canton.wkt, polygons))
pathlib.Path("in.wkt").write_text(text)
output_of("pack", "in.wkt", "-o", "packed")
assert output_of("unpack", "packed") == text

edges = {(min(edge), max(edge)) for rings in polygons for ring in rings
         for edge in zip(ring, ring[1:] + ring[:1])}
assert int(re.search(r"stored edges: (\d+)", output_of("info", "packed"))[1]) == len(edges)
