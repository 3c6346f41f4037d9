#!/usr/bin/env python3
# Checks that the line is what the hand drew, however busy the page is or quick the hand.
from strokes import DESKTOP, HOLD, check, draw, faults, session

with session():
    leap = [(100, 10), (420, 10), (500, 200), (580, 10), (900, 10)]
    for seconds in (1, 0.5):
        name, drawn = f"a stall of {seconds} s", draw(DESKTOP, leap, 4, stall=(400, seconds))
        check(name, drawn, "walk jump walk", [420, 580])
        peak = max(point["height"] for point in drawn["line"]) / 10
        frames = sum(length for _, length in drawn["actions"])
        if abs(peak - 200) > 5 or abs(frames - 159) > 3:
            faults.append(f"{name}: the line is {peak} cm high, and takes {frames} frames")

    name, stroke = "a stall as the hand lets go", leap[:-1] + [(620, 10)]
    drawn = draw(DESKTOP, stroke, 4, stall=(560, 1.5))
    check(name, drawn, "walk jump walk", [420, 580])
    frames = sum(length for _, length in drawn["actions"])
    if abs(frames - 114) > 3:
        faults.append(f"{name}: the line takes {frames} frames")

    check("a stall in a walk", draw(DESKTOP, [(100, 10), (900, 10)], 4, stall=(400, 1)), "walk")
    stroke = [(100, 10), (300, 10), HOLD, (500, 10)]
    check("a stall in a hold", draw(DESKTOP, stroke, 4, stall=(300, 0.5)), "walk pause walk")

    for kept in ("undefined", "() => []"):
        setup = f"PointerEvent.prototype.getCoalescedEvents = {kept}"
        check(setup, draw(DESKTOP, leap, 2, setup=setup), "walk jump walk", [420, 580])

    stroke = [(50 + 45 * i, 300 if i % 2 else 10) for i in range(21)]
    check("ten quick humps", draw(DESKTOP, stroke, 6, 0.004), " ".join(["jump"] * 10),
          [x for hump in range(10) for x in (50 + 90 * hump, 140 + 90 * hump)])
