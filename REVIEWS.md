# Reviews

## 2027-01-08, after "Take out a pause"

I drove the built page in Chromium with mouse, key and touch events, and found two bugs. Both need a condition that I had to set up, and I found none in taking out a pause.

### Bugs

**1. If the page stalls during a stroke, it adds a pause that nobody held, and can lose a jump.**

- Input: on Lifelike, draw (100, 10), (420, 10), (500, 200), (580, 10), (900, 10), in centimeters. Take 2 s, with a mouse movement every 8 ms, and never stop. At about 400 across, keep the page busy for 0.5 s. I did that with a loop run from the debugger. The browser still had every movement, and no two were over 11 ms apart.
- Right answer: walk 1–55, crouch 56–64, jump 65–95, squash 96–102 and walk 103–157, as it gives without the stall. README.md says that only a hand that moves by less than 5 pixels is holding still, and this hump clears the grass.
- What it did: walk 1–53, **pause 54–65**, walk 66–148, with no jump and no message. A flat line gets the same pause.
- How likely it is: it takes a busy device. The page never did this to itself, even with the processor slowed six times and 40 humps drawn.

**2. If the browser's storage is nearly full, changing a link destroys your saved work, and the page says that it was kept.**

- Input: set the pounce's first crouch to 18 frames. Fill the site's local storage, under another key, until 1,000 characters are free. Open `#gvwBGLSkA_9ui61-5BhkGegDABhkGbgLGBgZ0AcZoA8AGGQZiBMAhLkiTC2mpcTrGQQBGL4FFA`, remove its pause, and reload.
- Right answer: the pounce is still there, in Earlier work or as the saved work. README.md says that what was there before a link goes in that menu.
- What it did: it said both "What was saved before is now in the menu beside Undo and Redo" and "Your changes couldn't be saved on this device". After the reload it's the other way round. The changed link was saved, there's no Earlier work menu, and the pounce is gone for good.
- How likely it is: the page's own work can't fill the storage, so it takes another page on the same site, or a browser that allows little.

### For the owner to decide

I saw each of these, and each may be deliberate.

- **Should a double click on Remove pause take out two pauses?** Start a stroke with a hold of 1 s at (100, 10), hold again at (110, 10), and go on to (600, 10). A double click on the first pause removes both, which takes two Undos to put right.
- **Should leaving the field make a pause?** Draw along the grass and off the right edge, and keep moving right for 0.8 s before letting go. The line ends with a pause, though the hand never stopped.
- **Should small changes in two tabs push other work out of Earlier work?** Six presses of Longer in each of two tabs, by turns, filled all ten places with versions of one line. The only copy of a different line dropped off, with no warning.
- **Should a line that's drawn over go in Earlier work?** As README.md says, it's gone after a reload. So one stray stroke of 30 cm and a reload lose a line and all its lengths.
- **Should the page say when a removal drops a length?** In the ticket's case 3, time the first walk at 100 frames, and remove the pause. The joined walk has 69, and there's no message. This is README.md's open question.

### What I tried, and found right

- The ticket's cases 1 to 6, case 7's link, reload and Earlier work, and a removal by touch at three phone sizes.
- 110 random lines on the rules' edges, with lengths set by hand and 215 removals. I checked the frames, spots, heights and pauses on the page, and each removal's Undo, Redo, save and link.
- 1,520 random steps among removals, lengths, presets, examples, Undo, Redo, links, Back, Forward and Earlier work. Nothing panicked, and the page matched its address or its save.
- A frozen tab, and a page that Back restored, saving over another tab's work. Both set that work aside.
- Damaged links, odd text in the Length box, and a half-typed number followed by Remove pause.
- A download of 1,234 frames, played in Chromium and checked at every seventh frame.
- The largest lines, with automatic lengths. One with 400 jumps opens in under 2 s. One with 800 holds opens in about 4 s, and loses a pause in 2 s.

I didn't try another browser, or a real pen or phone.

## 2027-01-08, a second look

I drove the built page in Chromium again, where the review above didn't go: drawing at a phone's size, changes while it plays, the keyboard's focus, the chart and the display's settings. I found five bugs. None loses saved work, and the last three are small. I didn't retry the two above, and the code hasn't changed since.

### Bugs

**1. On a phone, a hold or a hump near the tips of the grass can be read as on the wrong side of them.**

- Input: in a window of 390 by 800, on Lifelike, draw each of these by touch, a pixel at a time. Points are in centimeters, and the grass is 80 tall.

| Stroke | Right answer | What it did |
|-|-|-|
| (100, 10), (300, 190), (350, 70), hold for 1 s, (600, 70) | A jump to 350, a pause and a walk | **No pause**, and the jump lands at 363 |
| (100, 10), (300, 10), (340, 90), (380, 10), (600, 10) | A walk, a jump and a walk | **No jump.** It's one walk, whose note says "The line only rises to 0.78 m" |
| (100, 10), (300, 10), (340, 88), hold for 1 s, (400, 200), (500, 10) | A walk, and a jump from about 300 | **A pause** at 335, and the jump takes off there |

- Why: README.md says to hold still in the grass to pause, to rise above it to jump, and that a hold above it is ignored. The last two strokes come out right with a mouse at 1400 by 900, and the first does on the phone if its top is at 180 or 200.
- How likely it is: it needs no set-up, but the finger has to stop or turn within 5 pixels of the dashed line. On this phone that's 13 cm, or a sixth of the grass. Of eight tops from 160 to 230 for the first stroke, two lost the pause. There's no message.

**2. Dragging a timing slider freezes an animation that's playing.**

- Input: while the pounce plays, drag Gravity to and fro for 2 s, a pixel every 30 ms.
- Right answer: it plays on through about 48 frames, as it does if the thumb is held still. Nothing stopped it, and the button still offers Stop.
- What it did: it was on frame 16 at the start of the drag, and on frame 16 at the end. At Quarter speed, a pixel every 100 ms is enough. It plays again when the hand slows or stops.

**3. Pressing the preset that's already on replaces your saved work with an opened link.**

- Input: choose Moon for the pounce. Open `#gvwBGLSkA_9ui61-5BhkGegDABhkGbgLGBgZ0AcZoA8AGGQZiBMAhLkiTC2mpcTrGQQBGL4FFA`, which is on Cartoon, and press Cartoon.
- Right answer: the pounce is still the saved work. README.md says that a link doesn't replace it "until you change something", and nothing changed.
- What it did: it saved the link's work, took the link out of the address, and said that the pounce is now in Earlier work.

**4. Two key presses that disable a button leave the focus on nothing.**

- Input: stop on the pounce's pause, type 2 in the Length box, and press Tab. Then Tab on to Automatic, and press Ctrl+Z.
- Right answer: the focus is in the box, both times. README.md says "If a key press disables Shorter, Longer or Automatic, the focus goes to the box."
- What it did: both times, no control had the focus. The next Tab does go on from the right place.

**5. A narrow jump's first and last frame numbers are printed over each other in the chart.**

- Input: on Lifelike, draw (490, 10), (500, 200), (500, 10), which is a pounce straight up.
- Right answer: 10 and 40 can each be read under the arc.
- What it did: they run together as "1040". In a line that also has a long walk, they're right on top of each other. The row's title still has both.

### For the owner to decide

- **Should a scroll that starts on a slider retime the work?** On a phone, a swipe down that began on Gravity's track scrolled the page, and also set Gravity from 100 to 25. That's how Chromium's sliders behave, but here it's saved at once, and Undo leaves the sliders alone.
- **Should a pinch on the field draw?** Two fingers spread on the sky didn't zoom. They replaced the pounce with one jump, which Undo can take back only until a reload.
- **Should a pen win over a palm?** If a palm touches the field first, the pen's whole stroke is ignored, and the page then says "Keep the pointer down, and drag to draw a line."
- **Should looking at earlier work lose any?** With ten pieces in the menu, I opened the first and pressed Undo. The tenth was gone for good, though I'd made nothing new. The menu has no pictures, so opening a piece is the only way to see it.
- **Should the timeline show in high contrast?** With forced colors, it has no playhead, strip or stripes, and the chart's current row has a white title on pale pink.
- **Should README.md give Undo's limit?** After 105 steps, only 100 could be undone.

### What I tried, and found right

- 80 random lines, with heights on the rules' edges, sliders at their ends and lengths set by hand: 24,844 frames and 209 jumps. I checked each arc and each walk's and jump's marks against my own sums, and the notes' hang time and gravity.
- Strokes at 300 to 3,000 pixels a second, and Escape, Undo or a second mouse button partway through one.
- The keys while Help, a menu or the speed list has the focus.
- A link that's opened, changed and reloaded under a folder, at index.html and after a query.
- The largest work, with 800 holds and every length at its longest. Its 575,520 frames open in about 1 s, and its link comes back the same through the real clipboard.
- A download of just a minute, which shows the right drawing at both ends of its loop. One frame more is refused.
- Storage that's blocked altogether. The page works, and says that it couldn't save.
- Dark mode, reduced motion, a window 320 wide, and a phone on its side.

Touch and pen were Chromium's emulation. I didn't try another browser.
