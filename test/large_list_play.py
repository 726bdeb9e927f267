#!/usr/bin/env python3
"""A list with more entries than a large dictionary has gives hints, and lessons that resume."""
from large_list import play, write_list

write_list()
screen = play("--seed 1 --words large", ["/hint"])
assert "You can finish in 4 rungs" in screen, screen

play("--lessons 3 --seed 1 --words large --save place", ["/hint", "/solve"])
screen = play("--words large --save place", ["/solve", "/solve"])
assert "par 2, given up, hints 1, marks 0" in screen and "Total: 0 of 30" in screen, screen
