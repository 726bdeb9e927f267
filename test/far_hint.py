#!/usr/bin/env python3
"""A hint at a far dead end of a large list comes in time."""
from large_list import WANDER, Game, write_list

write_list()
with Game(seed=1, par=22) as game:
    for word in WANDER:
        game.answer(word)

    hint = game.hint()
    assert hint.splitlines() == [
        'The eldest duck sighs: "This is a dead end. Undo 1 rung, to LNRNDI with 24 ducks.',
        'Then say LNRND, for 25 ducks. You can finish in 34 rungs from there."',
        "For par, undo 34 rungs, to OUCTE with 8 ducks.",
    ], hint
