#!/usr/bin/env python3
# Checks that a stall changes no point and no hold of a line, wherever it comes in whatever stroke.
import random

from strokes import DESKTOP, HOLD, PHONE, draw, faults, session

with session():
    for seed, window in enumerate([DESKTOP, PHONE] * 3):
        chance = random.Random(seed)
        spots = sorted(chance.sample(range(50, 950, 50), 6))
        stroke = [(x, chance.choice([10, 70, 76, 84, 90, 200])) for x in spots]
        stroke.insert(chance.randrange(1, len(stroke) + 1), HOLD)
        pixels = chance.choice([4, 9] if window == DESKTOP else [2, 3])
        stall = chance.choice(spots[:-1]), chance.uniform(0.2, 1.5)
        calm, busy = (draw(window, stroke, pixels, stall=it)["line"] for it in (None, stall))
        if busy != calm:
            faults.append(f"{stroke} in {window} is another line after a stall of {stall}")
