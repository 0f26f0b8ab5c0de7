"""Runs the built program, whose path is in PROGRAM."""
import os
import subprocess
import time

TIME_LIMIT = 45  # seconds


def run(*arguments, input=b"", stdin=None, code=0):
    """Runs the program, checks its exit code, and prints its time if that's noticeable. It reads
    `input` through a pipe, unless `stdin` is an open file."""
    start = time.monotonic()
    result = subprocess.run([os.environ["PROGRAM"], *arguments], input=None if stdin else input,
                            stdin=stdin, capture_output=True, timeout=TIME_LIMIT)
    seconds = time.monotonic() - start
    if seconds >= 0.1:
        print(f"{' '.join(arguments[:3])}: {seconds:.2f} s")
    assert result.returncode == code, (arguments, result.returncode, result.stderr)
    return result


def shell(line):
    """Runs a shell line that calls "$PROGRAM", and leaves the exit code to the caller."""
    return subprocess.run(line, shell=True, stdin=subprocess.DEVNULL, capture_output=True,
                          timeout=TIME_LIMIT)
