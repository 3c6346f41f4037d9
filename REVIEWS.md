# Reviews

## 2027-01-08, after "Take out a pause"

I drove the built page in Chromium with mouse, key and touch events, and found two bugs. Both need a condition that I had to set up, and I found none in taking out a pause.

### Bugs

**1. If the page stalls during a stroke, it adds a pause that nobody held, and can lose a jump.**

- Input: on Lifelike, draw (100, 10), (420, 10), (500, 200), (580, 10), (900, 10), in centimeters. Take 2 s, with a mouse movement every 8 ms, and never stop. At about 400 across, keep the page busy for 0.5 s. I did that with a loop run from the debugger. The browser still had every movement, and no two were over 11 ms apart.
- Right answer: walk 1–55, crouch 56–64, jump 65–95, squash 96–102 and walk 103–157, as it gives without the stall. README.md says that only a hand that moves by less than 5 pixels is holding still, and this hump clears the grass.
- What it did: walk 1–53, **pause 54–65**, walk 66–148, with no jump and no message. A flat line gets the same pause.
- How likely it is: it takes a busy device. The page never did this to itself, even with the processor slowed six times and 40 humps drawn.

**2. If the browser's storage is nearly full, changing a link destroys your saved work, and the page says that it was kept.**

- Input: set the pounce's first crouch to 18 frames. Fill the site's local storage, under another key, until 1,000 characters are free. Open `#gvwBGLSkA_9ui61-5BhkGegDABhkGbgLGBgZ0AcZoA8AGGQZiBMAhLkiTC2mpcTrGQQBGL4FFA`, remove its pause, and reload.
- Right answer: the pounce is still there, in Earlier work or as the saved work. README.md says that what was there before a link goes in that menu.
- What it did: it said both "What was saved before is now in the menu beside Undo and Redo" and "Your changes couldn't be saved on this device". After the reload it's the other way round. The changed link was saved, there's no Earlier work menu, and the pounce is gone for good.
- How likely it is: the page's own work can't fill the storage, so it takes another page on the same site, or a browser that allows little.

### For the owner to decide

I saw each of these, and each may be deliberate.

- **Should a double click on Remove pause take out two pauses?** Start a stroke with a hold of 1 s at (100, 10), hold again at (110, 10), and go on to (600, 10). A double click on the first pause removes both, which takes two Undos to put right.
- **Should leaving the field make a pause?** Draw along the grass and off the right edge, and keep moving right for 0.8 s before letting go. The line ends with a pause, though the hand never stopped.
- **Should small changes in two tabs push other work out of Earlier work?** Six presses of Longer in each of two tabs, by turns, filled all ten places with versions of one line. The only copy of a different line dropped off, with no warning.
- **Should a line that's drawn over go in Earlier work?** As README.md says, it's gone after a reload. So one stray stroke of 30 cm and a reload lose a line and all its lengths.
- **Should the page say when a removal drops a length?** In the ticket's case 3, time the first walk at 100 frames, and remove the pause. The joined walk has 69, and there's no message. This is README.md's open question.

### What I tried, and found right

- The ticket's cases 1 to 6, case 7's link, reload and Earlier work, and a removal by touch at three phone sizes.
- 110 random lines on the rules' edges, with lengths set by hand and 215 removals. I checked the frames, spots, heights and pauses on the page, and each removal's Undo, Redo, save and link.
- 1,520 random steps among removals, lengths, presets, examples, Undo, Redo, links, Back, Forward and Earlier work. Nothing panicked, and the page matched its address or its save.
- A frozen tab, and a page that Back restored, saving over another tab's work. Both set that work aside.
- Damaged links, odd text in the Length box, and a half-typed number followed by Remove pause.
- A download of 1,234 frames, played in Chromium and checked at every seventh frame.
- The largest lines, with automatic lengths. One with 400 jumps opens in under 2 s. One with 800 holds opens in about 4 s, and loses a pause in 2 s.

I didn't try another browser, or a real pen or phone.
