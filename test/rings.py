#!/usr/bin/env python3
# Checks that a slider's focus ring is whole. A page test can't read pixels, so this compares
# pictures of the page with the focus on the slider and off it. What differs there is the ring.
import functools
import re
import struct
import subprocess
import sys
import zlib

# A ring reaches this many pixels past its thumb on every side.
REACH = 4

# Chromium smooths edges a little differently from one picture to the next.
NOISE = 64

# The window's width, the slider's label, its thumb's size, and a value partway and at each end.
SLIDERS = [
    (1400, "Frame", (4, 38), [10, 1, 167]),
    (390, "Frame", (4, 38), [84, 1, 167]),
    (1400, "Gravity", (16, 16), [100, 15, 200]),
]


# Saves the pictures, and returns the columns and rows of pixels that are on or near the slider.
def photograph(window, label, values):
    steps = [f'tab = open_tab("/"); tab.resize({window}, 900); tab.click("Stop")']
    for value in values:
        steps += [
            f'tab.type("{label}", "{value}"); tab.click(css("h1")); wait(1s)',
            f'tab.screenshot("ring-{value}-off")',
            f'tab.press_in("{label}", "shift"); wait(1s); tab.screenshot("ring-{value}-on")',
        ]
    steps.append(f'tab.bounding_box("{label}")')
    said = subprocess.check_output(["stet", "eval", "site/src/app.stet"],
                                   input="; ".join(steps), text=True)
    box = re.search(r"BoundingBox \{ x: (.*?), y: (.*?), width: (.*?), height: (.*?) \}", said)
    x, y, width, height = (round(float(number)) for number in box.groups())
    return range(x - 2 * REACH, x + width + 2 * REACH), range(y - 2 * REACH, y + height + 2 * REACH)


# Undoes a PNG's filter on one row. Most rows are the same in every picture.
@functools.cache
def unfiltered(filtered, above):
    kind, row, above = filtered[0], bytearray(3) + filtered[1:], bytes(3) + above
    for i in range(3, len(row)):
        left, up, corner = row[i - 3], above[i], above[i - 3]
        if kind < 4:
            guess = (0, left, up, (left + up) // 2)[kind]
        else:
            guess = min(left, up, corner, key=lambda near: abs(left + up - corner - near))
        row[i] = (row[i] + guess) % 256
    return bytes(row[3:])


# Returns the top left part of a picture, as rows that have three bytes to a pixel.
def read_picture(name, width, height):
    with open(f"tmp/screenshots/{name}.png", "rb") as file:
        png = file.read()
    whole_width, _, depth, color = struct.unpack(">IIBB", png[16:26])
    assert (depth, color) == (8, 2)
    at, packed = 8, b""
    while at < len(png):
        size, kind = struct.unpack(">I4s", png[at:at + 8])
        if kind == b"IDAT":
            packed += png[at + 8:at + 8 + size]
        at += size + 12

    filtered, stride = zlib.decompress(packed), 3 * whole_width + 1
    rows = [bytes(3 * width)]
    for start in range(0, height * stride, stride):
        rows.append(unfiltered(filtered[start:start + 1 + 3 * width], rows[-1]))
    return rows[1:]


# Returns the ring's top and bottom row in each of its columns.
def outline(value, xs, ys):
    off, on = (read_picture(f"ring-{value}-{focus}", xs.stop, ys.stop) for focus in ("off", "on"))
    columns = [
        [y for y in ys if any(abs(off[y][i] - on[y][i]) > NOISE for i in range(3 * x, 3 * x + 3))]
        for x in xs
    ]
    return [(column[0], column[-1]) for column in columns if column]


faults = []
for window, label, thumb, values in SLIDERS:
    xs, ys = photograph(window, label, values)
    whole = tuple(side + 2 * REACH for side in thumb)
    rings = [outline(value, xs, ys) for value in values]
    for value, ring in zip(values, rings):
        size = len(ring), max(bottom for _, bottom in ring) - min(top for top, _ in ring) + 1
        where = f"{label} at {value}, in a window {window} wide"
        if size != whole:
            faults.append(f"{where}: the ring's size is {size}, and not {whole}")
        elif ring != rings[0]:
            faults.append(f"{where}: the ring's shape isn't as it is at {values[0]}")

sys.exit("\n".join(faults) or None)
