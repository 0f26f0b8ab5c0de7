#!/usr/bin/env -S python3 -B
"""However the input arrives and the output is named, -o only replaces a file of its own kind,
and never with an empty extract."""
import itertools
import os
import pathlib

from support import canton
from support.program import run, shell

# Each is an operand, and the shell line around the command.
INPUTS = [("in", "{}"), ("-", "{} < in"), ("-", "{} <> in"), ("-", "cat in | {}"),
          ("/dev/stdin", "cat in | {}"), ("-", "(read header; {}) < headed")]
PACKED = [b"PARC\1", b"PARC\2cut short"]
OTHERS = [b"\n", b"PARC", b"PARC\3", b"PARC\tPOLYGON EMPTY\n"]


def objection(command, earlier):
    if not command.startswith("pack"):
        return "is a packed file" if earlier in PACKED else None
    if earlier in OTHERS:
        return "is not a packed file"
    return "no parcels" if earlier and os.path.getsize("in") == 0 else None


def try_files(command, wanted):
    for (operand, line), name, earlier in itertools.product(
            INPUTS, ["out", "soft"], [b"", *PACKED, *OTHERS]):
        out.write_bytes(earlier)
        result = shell(line.format(f'"$PROGRAM" {command.format(operand)} -o {name}'))
        reason = objection(command, earlier)
        assert out.read_bytes() == (earlier if reason else wanted), (result.args, earlier)
        assert result.returncode == (2 if reason else 0), result
        message = result.stderr.decode()
        assert not reason or f'"{name}"' in message and reason in message


def try_streams(command, wanted):
    for ending in ("/dev/stdout | cat > out", "/dev/stdout > out", "fifo & cat fifo > out; wait $!"):
        result = shell(f'"$PROGRAM" {command.format("in")} -o {ending}')
        assert (result.returncode, result.stderr, out.read_bytes()) == (0, b"", wanted), result
    assert shell(f'"$PROGRAM" {command.format("in")} -o /dev/null').returncode == 0


def try_command(command, given):
    """Returns what the command writes."""
    pathlib.Path("in").write_bytes(given)
    pathlib.Path("headed").write_bytes(b"a header\n" + given)
    wanted = run(*command.format("in").split()).stdout
    try_files(command, wanted)
    try_streams(command, wanted)
    return wanted


out = pathlib.Path("out")
os.symlink("out", "soft")
os.mkfifo("fifo")

# The first extract is left to the plain code, and the second isn't.
for parcels in (4, 1600):
    text = "".join(f"{at}\t{canton.wkt(rings)}" for at, rings in enumerate(canton.polygons(parcels)))
    packed = try_command("pack --numbered {}", text.encode())
    assert try_command("unpack {}", packed) == text.encode()
    try_command("get {} 2", packed)

for options in ("", "--numbered", "--meters", "--numbered --meters"):
    assert try_command("unpack {}", try_command("pack {} " + options, b"")) == b""

assert sorted(os.listdir()) == ["fifo", "headed", "in", "out", "soft"]
