#!/usr/bin/env -S python3 -B
"""Reads the built program's files with a second reader, which checks each arc's predictor too."""
import pathlib
import random
import re

from support import canton, plain_reader
from support.program import run


def check(polygons):
    text = "".join(map(canton.wkt, polygons)).encode()
    file = run("pack", input=text).stdout
    unpacked, arcs = plain_reader.read(file)
    assert unpacked == polygons

    sent = {frozenset(edge) for rings in polygons for edge in canton.edges(rings)}
    stored = [frozenset(edge) for arc in arcs for edge in zip(arc, arc[1:])]
    assert set(stored) == sent and len(stored) == len(sent)


def parse(line):
    return [[tuple(map(int, point.split())) for point in ring.split(",")][:-1]
            for ring in re.findall(r"\(([^()]+)\)", line)]


street = pathlib.Path(__file__).resolve().parent.parent / "examples/street.wkt"
check([parse(line) for line in street.read_text().splitlines()])

rng = random.Random(1)
villages = list(canton.polygons(3200))
check(villages)
check(rng.sample(villages, len(villages) // 2))

# Scribbles over a few coordinates, some of which are at the edges of the arithmetic.
for values in ([0, 1], [0, 1, 2, 3, 5], [-2**63, -2**30, -1, 0, 7, 2**30, 2**30 + 1, 2**63 - 1]):
    for parcels in (1, 2, 3, 5, 8, 200):
        check([[[(rng.choice(values), rng.choice(values)) for _ in range(rng.randint(1, 9))]
                for _ in range(rng.randint(0, 2))] for _ in range(parcels)])

numbers = [f"4001/{at}" for at in range(1, 130)]
numbers += [f"{at}-9 b" for at in range(1, 220)] + ["~" * 64, " "]
for options, names in (([], [""] * 50), (["--numbered"], numbers)):
    parcels = [rng.choice([(name, "POLYGON", rng.choice(villages)),
                           (name, "MULTIPOLYGON", rng.sample(villages, rng.randint(0, 4)))])
               for name in names]
    spell = {"POLYGON": canton.wkt, "MULTIPOLYGON": canton.multi_wkt}
    text = "".join((name and name + "\t") + spell[keyword](rest) for name, keyword, rest in parcels)
    file = run("pack", *options, input=text.encode()).stdout
    assert plain_reader.read_labeled(file) == parcels
