#!/usr/bin/env python3
"""Wherever a player wanders on a large list, a hint comes in time.

The arguments are the first wander and the one to stop before, for a longer search by hand.
"""
import random
import re
import sys

from large_list import Game, write_list


def moves(game):
    return re.findall("[A-Z]+", game.answer("/moves").partition("you can say:")[2])


write_list()
for number in range(*map(int, sys.argv[1:] or [0, 5])):
    rng = random.Random(number)
    with Game(seed=rng.randrange(1000), par=rng.randint(2, 26)) as game:
        # A wander ends after its last step, or sooner where it's stuck once it's half done.
        steps = rng.choice([30, 100, 300, 1000])
        for step in range(steps):
            words = moves(game)
            if not words and step >= steps / 2:
                break
            assert "takes hold" not in game.answer(rng.choice(words) if words else "/undo")

        hint = game.hint()
        assert "You can finish in" in hint, hint
