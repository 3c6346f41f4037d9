#!/usr/bin/env python3
# Checks that a phone reads a hump or a hold on the right side of the grass's tips.
from strokes import HOLD, PHONE, check, draw, session

with session():
    for top in range(160, 231, 10):
        stroke = [(100, 10), (300, top), (350, 70), HOLD, (600, 70)]
        check(f"a hold just in the grass, from {top}", draw(PHONE, stroke),
              "jump pause walk", [100, 350])

    for top, moves, pins in [(84, "walk jump walk", [300, 380]), (76, "walk", [])]:
        stroke = [(100, 10), (300, 10), (340, top), (380, 10), (600, 10)]
        check(f"a hump {top} high", draw(PHONE, stroke), moves, pins)

    stroke = [(100, 10), (300, 10), (340, 84), HOLD, (400, 200), (500, 10)]
    check("a hold just above the grass", draw(PHONE, stroke), "walk jump", [300, 500])
