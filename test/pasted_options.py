#!/usr/bin/env python3
"""Whatever a list is named, a real shell reads the report's options back as the same lessons."""
import os
import pathlib
import random
import subprocess


def screen(command):
    run = subprocess.run(command, input=b"/solve\n/solve\n", capture_output=True)
    assert run.returncode == 0, (command, run.stderr)
    return run.stdout


# Every byte that a name can have, at its start and inside it, and then mixtures of the worst.
symbols = [bytes([byte]) for byte in range(1, 256) if byte != ord("/")]
names = [symbol + b"x" for symbol in symbols] + [b"x" + symbol + b"x" for symbol in symbols]
worst = [b"'", b"\\", b'"', b" ", b"\n", b"-", b"$x", b"*", b"\xff", "é".encode(), "\U0010feff".encode()]
rng = random.Random(1)
names += [b"".join(rng.choices(worst, k=rng.randint(2, 6))) for _ in range(200)]

for name in names:
    pathlib.Path(os.fsdecode(name)).write_text("cold cord card ward warm word worm")
    first = screen([os.environ["PROGRAM"], "--lessons=2", "--seed=-3", b"--words=" + name])
    options = first.partition(b"\nApprenticeship: ")[2].partition(b"\nLesson 1: ")[0]
    assert screen(["sh", "-c", b'"$PROGRAM" ' + options]) == first, name
