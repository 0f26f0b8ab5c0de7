#!/usr/bin/env python3
"""However the input and the output are named, one file is never both, and two files are never
taken for one."""
import itertools
import os
import pathlib
import subprocess
import sys

sys.dont_write_bytecode = True
sys.path.insert(0, str(pathlib.Path(__file__).resolve().parent / "support"))
import canton

NAMES = ["in", "./in", "soft", "hard"]
INPUTS = [[], ["-"], ["/dev/stdin"]] + [[name] for name in NAMES]


def run(*arguments):
    with open("in", "rb") as redirected:
        return subprocess.run([os.environ["PROGRAM"], *arguments], stdin=redirected,
                              capture_output=True, timeout=45)


source = pathlib.Path("in")
source.touch()
os.symlink("in", "soft")
os.link("in", "hard")

# The first extract is left to the plain code, and the second isn't.
for parcels in (4, 1600):
    text = "".join(map(canton.wkt, canton.polygons(parcels))).encode()
    packed = subprocess.check_output([os.environ["PROGRAM"], "pack"], input=text)
    lines = [b"%d\t%s" % pair for pair in enumerate(text.splitlines(keepends=True))]
    numbered = subprocess.check_output([os.environ["PROGRAM"], "pack", "--numbered"],
                                       input=b"".join(lines))
    cases = list(itertools.product([("pack", text, packed), ("unpack", packed, text)], INPUTS))
    cases += [(("get", numbered, lines[2]), [*file, "2"]) for file in INPUTS if file]
    for (command, given, wanted), operands in cases:
        source.write_bytes(given)
        for output in NAMES:
            case = [command, *operands, "-o", output]
            refusal = run(*case)
            assert pathlib.Path(output).read_bytes() == given, case
            assert refusal.returncode == 2, case
            assert refusal.stderr == b"parcelpack: the output would replace the input\n", case

        pathlib.Path("out").write_bytes(given)
        assert b"a packed file" in run(command, *operands, "-o", "out").stderr
        pathlib.Path("out").write_bytes(wanted[:-1])
        assert run(command, *operands, "-o", "out").returncode == 0
        assert pathlib.Path("out").read_bytes() == wanted == run(command, *operands).stdout
