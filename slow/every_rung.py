#!/usr/bin/env python3
"""The hint on each rung below the dead end in test/far_hint.py comes in time, and keeps its words.

This takes about three minutes. Run it in an empty folder, with the built program in $PROGRAM.
"""
import pathlib
import sys

sys.path.append(str(pathlib.Path(__file__).resolve().parent.parent / "test"))
from large_list import WANDER, Game, write_list

# The rungs that are left, the next word and its flock, from the start upward.
HINTS = [
    (22, "OCTE", 9), (25, "OUCTR", 7), (24, "OUTAR", 9), (26, "OUCTR", 11), (26, "OCTE", 21),
    (25, "OCTA", 18), (24, "TCTA", 20), (26, "EMTA", 19), (28, "AMIA", 21), (29, "UDMIC", 24),
    (31, "EMIN", 27), (30, "AMON", 24), (30, "UNMIN", 22), (30, "UNMON", 22), (29, "UNMIN", 19),
    (29, "UNMON", 19), (28, "UNMIN", 16), (30, "INMNN", 18), (30, "NMON", 24), (30, "UNMON", 20),
    (29, "NMON", 21), (28, "NMEN", 18), (29, "SMEN", 22), (31, "SLUN", 26), (30, "SLUN", 23),
    (31, "LLIN", 27), (31, "LLAN", 27), (34, "ELARN", 30), (33, "LLARN", 25), (32, "LLAUN", 27),
    (31, "LLAN", 28), (33, "LNRAN", 26), (35, "LNRNDI", 24), (34, "LNRND", 25),
]


def counted(count, noun):
    return f"{count} {noun}" + ("" if count == 1 else "s")


write_list()
with Game(seed=1, par=22) as game:
    for height, (left, word, flock) in enumerate(HINTS):
        step = f"First say {word}, for {counted(flock, 'duck')}"
        expected = f'The eldest duck mutters: "You can finish in {left} rungs. {step}."'
        if height > 0:
            expected += f"\nFor par, undo {counted(height, 'rung')}, to OUCTE with 8 ducks."

        hint = game.hint()
        assert hint == expected, hint
        game.answer(WANDER[height])
