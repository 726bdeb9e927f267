#!/usr/bin/env python3
"""Par's ladder, as one run shows it, wins another."""
import re

from large_list import play, write_list


def wins_at_par(par, options):
    options = f"--par {par} {options}"
    ladder = next(line for line in play(options, ["/solve"]).splitlines() if " > " in line)
    screen = play(options, re.findall("[A-Z]+", ladder)[1:])
    assert f"That's par, in {par} rungs" in screen, screen


for seed in [1, 2, 3]:
    wins_at_par(4, f"--seed {seed}")
wins_at_par(12, "--seed 4")

write_list()
wins_at_par(6, "--seed 1 --words large")
