#!/usr/bin/env -S python3 -B
"""Packs a canton in meters, with any number of decimals, and unpacks it in meters."""
import pathlib
import random

from support import canton
from support.program import run


def three_decimals(millimeters):
    digits = str(millimeters)
    return f"{digits[:-3]}.{digits[-3:]}"


def fewest_decimals(millimeters):
    return three_decimals(millimeters).rstrip("0").rstrip(".")


def six_decimals(millimeters):
    return three_decimals(millimeters) + "000"


def line_of(number, rings, spell):
    return f"{number}\t" + canton.wkt([[(spell(x), spell(y)) for x, y in ring] for ring in rings])


rng = random.Random(1)
in_millimeters, in_meters, exported = bytearray(), bytearray(), bytearray()
for at, rings in enumerate(canton.polygons(480_000)):
    number = f"{at}.5"
    in_millimeters += f"{number}\t{canton.wkt(rings)}".encode()
    in_meters += line_of(number, rings, three_decimals).encode()
    exported += line_of(number, rings, rng.choice((fewest_decimals, six_decimals))).encode()

packed = run("pack", "--numbered", input=in_millimeters).stdout
pathlib.Path("in.wkt").write_bytes(exported)
run("pack", "--meters", "--numbered", "in.wkt", "-o", "packed")
assert pathlib.Path("packed").read_bytes() == packed

assert run("unpack", "--meters", "packed").stdout == in_meters
assert run("pack", "--meters", "--numbered", input=in_meters).stdout == packed

lines = in_meters.splitlines(keepends=True)
asked = rng.sample(range(len(lines)), 1000)
fetched = run("get", "--meters", "packed", *(f"{at}.5" for at in asked)).stdout
assert fetched == b"".join(lines[at] for at in asked)

with open("in.wkt", "a") as file:
    file.write("x\tPOLYGON ((0 0, 12.0004 0, 0 0))\n")
refusal = run("pack", "--meters", "--numbered", "in.wkt", "-o", "packed", code=1).stderr.decode()
assert refusal.startswith(f"parcelpack: line {len(lines) + 1}, column 18: "), refusal
assert pathlib.Path("packed").read_bytes() == packed
