#!/usr/bin/env -S python3 -B
"""However the input and the output are named, one file is never both, and two files are never
taken for one."""
import itertools
import os
import pathlib

from support import canton
from support.program import run

NAMES = ["in", "./in", "soft", "hard"]
INPUTS = [[], ["-"], ["/dev/stdin"]] + [[name] for name in NAMES]


def run_redirected(*arguments, code=0):
    with open("in", "rb") as file:
        return run(*arguments, stdin=file, code=code)


source = pathlib.Path("in")
source.touch()
os.symlink("in", "soft")
os.link("in", "hard")

# The first extract is left to the plain code, and the second isn't.
for parcels in (4, 1600):
    text = "".join(map(canton.wkt, canton.polygons(parcels))).encode()
    packed = run("pack", input=text).stdout
    lines = [b"%d\t%s" % pair for pair in enumerate(text.splitlines(keepends=True))]
    numbered = run("pack", "--numbered", input=b"".join(lines)).stdout
    cases = list(itertools.product([("pack", text, packed), ("unpack", packed, text)], INPUTS))
    cases += [(("get", numbered, lines[2]), [*file, "2"]) for file in INPUTS if file]
    for (command, given, wanted), operands in cases:
        source.write_bytes(given)
        for output in NAMES:
            case = [command, *operands, "-o", output]
            refusal = run_redirected(*case, code=2)
            assert pathlib.Path(output).read_bytes() == given, case
            assert refusal.stderr == b"parcelpack: the output would replace the input\n", case

        pathlib.Path("out").write_bytes(given)
        assert b"a packed file" in run_redirected(command, *operands, "-o", "out", code=2).stderr
        pathlib.Path("out").write_bytes(wanted[:-1])
        run_redirected(command, *operands, "-o", "out")
        assert pathlib.Path("out").read_bytes() == wanted
        assert run_redirected(command, *operands).stdout == wanted
