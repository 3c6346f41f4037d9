#!/usr/bin/env python3
# Checks that only the left mouse button draws. A page test can't drag with another.
from strokes import DESKTOP, drag, faults, read, session

SEEN = """{
    actions: document.querySelectorAll('.strip div').length,
    is_drawing: document.querySelector('.drawing') != null,
    is_saved: 'work' in localStorage,
    has_message: document.body.innerText.includes('Keep the pointer down'),
    can_undo: !document.querySelector('[aria-label=Undo]').disabled,
}"""

hump = [(100, 10), (200, 200), (300, 10)]
untouched = dict(actions=9, is_drawing=False, is_saved=False, has_message=False, can_undo=False)

with session():
    for button, stroke, expected in [
        ("right", hump, untouched),
        ("middle", hump, untouched),
        ("left", hump, dict(untouched, actions=3, is_saved=True, can_undo=True)),
        ("left", hump[:1], dict(untouched, has_message=True)),
    ]:
        drag(DESKTOP, stroke, 4, button=button)
        if (seen := read(SEEN)) != expected:
            faults.append(f"The {button} button, through {stroke}, leaves {seen}")
