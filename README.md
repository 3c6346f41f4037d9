# The Pouncing Line

Scribble a rough path over tall grass, and it becomes a serval's animated leaps. It's for beginning animators, who know where a character should go before they know how to time it.

- **Draw** across the field with a mouse, a pen or a finger. Rise above the grass to jump, stay in it to walk, and hold still there to pause. Each stroke replaces the line, and Undo brings the last one back. Without a pointer, start from the Examples.
- **Read the spacing chart.** It has a row for each action, and a mark for each frame. Choose a row, or stop on any frame, for a close-up and a note on why it's timed that way.
- **Retime it** with the sliders, turn on the onion skin, or compare it with a serval that has no timing at all.
- **Time one action by hand.** Stop on it, and type its Length in the close-up, or press Shorter or Longer. The sliders then leave it alone, until you press Automatic or All automatic.
- **Take out a pause** that you didn't mean. Stop on it, and press Remove pause in the close-up.
- **Keep it.** Your work is saved in the browser. You can also copy a link to it, or download an SVG that plays by itself.

Space plays and stops, and the arrow keys step through the frames.

The page is written in Stet, whose pages are experimental. It has only been tried in Chromium.

    stet run --watch    # serves it, with Node 22.15 or later
    stet test           # some of the tests need Chromium, and --scripts needs Python 3 too
    stet prove
    stet release        # writes the site to site/dist

## The rules

These are **proved**, for every line, every setting of the sliders and any lengths that are set by hand. They're about what the page works out, and [Where the proofs stop](#where-the-proofs-stop) says what that leaves out.

An *action* is a walk, a pause, a crouch, a jump or a squash, and its *stretch* is the part of the line that it comes from. A *spot* is a place along the ground, and a *hold* is a point of the line where the pen rested.

### Frames

- Every line can be made into an animation, without a crash or a hang.
- Every frame belongs to exactly one action. Each action starts on the frame after the one before it, and from the spot where that one ended.
- The serval starts where the line starts, and ends where it ends, except that it leaves out a *slip*. That's the line before the first pause or after the last, if all of it stays in the grass and within 20 cm across of that pause. The serval then starts or ends with the pause.
- Every jump has a crouch before it and a squash after it.
- No walk takes fewer than 6 frames.
- A walk gets within 25 cm of every spot on its stretch.
- Every hold in the grass makes one pause at its spot, and nothing else makes a pause. It lasts as long as the hold, unless it's timed by hand, and for at least two frames.

### Where a jump begins and ends

These go by the line's points, and not by the ink between them. The line is *steep* where it slopes by more than one in six, and *level* elsewhere.

A hump's *side* runs down through the grass to its *foot*, which is steeply below all the rest of that side. A side never has over 1 m of unbroken level line, counting both ways if it doubles back. At a takeoff or in a dip over 1 m wide, it also gets no more than about 25 cm above a slope of one in six down from its top.

A *run-up* is line in the grass just before a foot, and a *run-out* is just after one. Each stays within 20 cm across of where it begins.

Taking off:

- Every jump's stretch rises above the grass, and every point above the grass is part of a jump.
- Before it clears the grass, a jump takes in only a run-up and its hump's side. So a takeoff is no further across from the side's top than 20 cm plus six times the climb to it.
- A walk never ends on a steep climb, unless the line pauses, ends or turns back there.

Landing:

- A jump lands in a *wide dip*, where the line comes back into the grass and spreads over more than 1 m of ground. It takes in only its hump's side and a run-out there.
- It does the same in a *deep dip*, where the line in the grass gets 25 cm or more below the hump's top. The exception is a *shake*, where the line comes out of the grass again and, within 1 m, falls steeply on down.
- A dip between two points that are above the grass always splits a jump, if it's 25 cm or more below both.
- A jump lands only at a pause, at the line's end, or in a dip that's over 1 m wide or at least 25 cm below the hump's top.
- Unless it lands at a pause or the end, the line has stopped falling steeply there. If that's above the grass, the line goes on to climb 25 cm.
- A jump that doesn't land at a pause never stops just a run-out short of one, or of the line's end. So such a run-out is never a walk of its own.

Level line in the grass:

- A jump starts with no more of it than a run-up. If it lands in a wide dip, or a deep one that isn't a shake, it ends with no more than a run-out.
- No jump takes in level line whose ends are over 1 m apart. Shaky line counts too, if all of it is level as seen from both of its ends.

### The arc

- A jump's first and last frames are on the ground, directly under the two ends of its stretch.
- Its middle frame is just as high as that stretch's highest point, up to 3.2 m, and no frame is higher.
- It crosses at an even pace, to within a millimeter, and falls with steady gravity, to within rounding.
- No action overshoots its ends or takes the serval's position below the ground.

### Lengths

- An action that's given a length in its range lasts exactly those frames, whatever the sliders say then or later.
- Every other action has the length that it would have if nothing were timed by hand.
- The lengths change no action's kind or order, no spot and no jump's height.
- If an action can't have the length that you ask for, it gets the next one up that it can have, or else its longest.

### After a pause is taken out

- Taking out a hold changes nothing else in the line, and no slider. It never crashes or hangs.
- That hold's pause is gone, and every other pause keeps its spot and its length.
- An action whose stretch hasn't changed keeps any length that you gave it, and otherwise stays automatic. The stretches beside the pause often do change, and what becomes of those actions' lengths is only tested.
- No length goes to another kind of action, or to one that has none of the same stretch.

### What's shown and shared

- The chart has a row for each action, with as many marks as it has frames.
- In a walk's or a jump's row, each mark shows where the serval is on that frame, and is inside the row. All those rows use the same scale. In the other rows, the marks run from left to right and don't leave the sides.
- Given marks that are inside its row, a jump's first and last frame numbers are inside it too, with a gap between them. The first is on the takeoff's side, or on the left if the jump lands where it took off. This takes a digit to be up to 7 pixels wide, and a number to have up to six.
- The serval's drawing for a frame is placed at its position on that frame, in the field and in a download.
- A link reads back as the same line, timing and lengths, also after a pause is taken out, as long as each length is one that its action can have. A link with any other length is refused.
- The text that's made for a save reads back as the same line, timing and lengths.
- After each movement that the pen is given, its line ends on the same side of the grass's tips as that movement, however small it was. That holds until it runs out of ink, and then no movement or wait changes its line.
- The point that a full pen picks to take back is never an end of the line, a hold, or a hump's only point above the grass.
- Work that's put in the Earlier work list comes first there, and nothing drops off until the list reaches ten.

### Where the proofs stop

No proof covers:

- **Your hand.** Turning its movements into points and holds isn't proved, apart from the two rules about the pen, and nor is getting them from the browser. So the rules are true of the line that was recorded, which may not be all that you drew.
- **The controls.** It isn't proved that a button, a slider or the Length box acts on the right action or pause, with the right number, or that Undo puts things back.
- **The pictures.** Places and marks are proved as they're worked out, and not as they're drawn on the page or written in the SVG. Nor is it proved that playing an animation or laying it out never crashes.
- **The browser's storage.** It isn't proved that your work, or the Earlier work list, gets stored.

These are **only tested**, on generated lines as well as fixed ones:

- that the chart and the field draw every frame's mark in its place, and that the serval stands on them
- that a number in a note stays with its "m" or "s"
- that a download has every frame at its time and in its place
- that no one frame takes a walk more than a third of its way
- that a short run-up joins its jump
- that a ledge of 1 m or less stays part of its hump
- that a shake on a hump's side doesn't split its jump
- that a jump over the same humps keeps its lengths when a pause is removed
- that with two tabs and little room, no saved or earlier work is lost, and the messages about saving are true
- that a hand that stops makes one hold of that length, however it trembles on one side of the tips
- that at any size of window, a line that isn't full crosses the tips as often as the hand did, and each hold is on the hand's side of them
- that a stall changes no point and no hold of a line
- that an animation plays on at its speed while any timing slider is dragged

These are **only tested**, on chosen cases:

- which foot a hump gets if it levels out more than once
- just how many frames a walk, a crouch, a jump or a squash gets automatically, and where a walk turns
- the poses, and how far the chart's rings dip
- drawing with a pointer, also in a browser that hasn't kept the missed movements
- that a quick stroke doesn't run out of ink, and keeps its humps and holds
- the Length box and its buttons, by mouse, keyboard and touch, and that they fit the window
- Remove pause, by mouse, keyboard and touch: when it shows, that it fits the window, where the playhead stops, and that Undo brings back the work as it was
- that a walk whose ends move at a removal keeps its length, and that two walks or jumps that become one are automatic
- that a hand-timed walk starts and stops gently
- that a link is refused wherever it's cut short
- that a full Earlier work list loses just its oldest piece
- that a jump's three frame numbers, as they're drawn, are inside its row and clear of each other and of its hang time
- the notes, the marks on hand-timed actions, and the rest of what the field and the chart show
- that the focus ring is whole on the timeline and on a timing slider, at each end and partway
- Undo, saving, when work is set aside, and opening or copying a link. A refused clipboard is tested with a fake one.

## Other rules and limits

- The field is 10 m wide, its grass is 80 cm tall, and there are 24 frames a second. A hump that only touches the tips of the grass is a walk.
- A keyboard reaches every control, but doesn't draw. Its lines are the examples, links and earlier work.
- The first pointer to touch the field is the one that draws. So a pinch there draws and doesn't zoom, and a palm that lands first blocks the pen.
- Outside the field, a stroke runs along its edge. A hand that keeps moving straight away from it counts as holding still, and can make a pause.
- A spot is a place along the ground. If the line starts, ends or bounces in the air, the serval uses the ground directly below.
- Take the line's points from where it comes back into the grass until it next rises above it, or ends. If they spread over more than 1 m of ground, or get 25 cm or more below the hump's top, the jump lands at the foot of its hump, however low that was. Otherwise, or above the grass, a dip of less than 25 cm is a wobble, and doesn't split a jump.
- A shake at the tips of the grass doesn't split a jump either, however far below the top it is. That's a narrow dip after which the line comes out of the grass, and then falls below it all by over one in six. On the way, it mustn't pause, climb 25 cm or cover more than 1 m of ground.
- A hump's foot is where the line levels out, to a slope of one in six or less, whichever way it runs from there. Line that stays level never moves a foot, even if it passes back under the hump, or goes out and comes back at another height. It's walked, and turns where any walk would. A side that bulges, and curves back under its hump while it's still steep, is all part of the hump.
- A ledge of 1 m or less partway down a side is part of the hump, if the drop after it makes the two together steeper than one in six. A longer ledge is walked, and a later drop is no part of the hump. If it goes to and fro, the way back counts as much as the way out.
- Every takeoff, even the line's first, finds its foot by those same rules, backward.
- A run-up of 20 cm or less counts as part of the jump. So does a run-out: if the line goes on from a hump's foot to a pause or to its end, and stays in the grass and within 20 cm across of that foot, the serval lands at the pause or the end.
- The line after the last pause is a slip of the hand if all of it stays in the grass, and within 20 cm across of that pause. So is the line before the first pause. A slip makes no action and no frames. It's still part of the line, so it's shown, saved and linked, it counts in a dip's width and depth, and the serval with no timing follows it.
- A walk turns where the line has gone 25 cm or more from the walk's start, and then comes 25 cm back. So pacing within 25 cm of where a walk began doesn't turn, however long it goes on.
- A walk's automatic frames come from its distance and the pace, but it always gets at least 6. A step between two pauses is walked, however short it is.
- A jump is as high as its hump, up to 3.2 m. Its automatic time in the air comes from that height and from gravity.
- The crouch and the squash are actions of their own.
- Each notch of a timing slider keeps the playhead at the same part of the same action. An animation that's playing goes on at its speed, and loops, all through a drag. If the page is slow to draw, it skips frames to keep time.
- On a phone, a scroll that starts on a slider can move it too. That's saved at once, and Undo doesn't take it back.
- In high contrast, with forced colors, the timeline has no playhead, strip or stripes, and the title of the chart's current row is hard to read.
- A hold of 0.4 s or more is a pause, which lasts as long, up to 3 s, unless it's timed by hand. A hand that moves by less than 5 pixels is holding still, unless it crosses the tips of the grass. A hold above the grass is ignored.
- Crossing the tips is always a movement, however small, in any size of window. So a finger that trembles across them isn't holding still. Each time that it's above them is part of a jump, and it makes a pause only where it stays under them for 0.4 s.
- The line has the movements that came while the page was busy, each at its own time. Some browsers don't keep those, and some only keep them for an https address. Drawing still works there, but a stall leaves a straight line, which can lose a hump, and one of 0.4 s or more is read as a hold.
- A line has at most 800 points. When it's full, the pen takes back the point that matters least among those that came quickly, so only a long stroke runs out of ink.
- A download lasts at most a minute.
- One piece of work is saved, which is the last that was changed in any tab. Opening a link doesn't replace it until you change something, or press a preset, even the one that's already on. If a change replaces what another tab saved, or what was there before a link, that goes in the Earlier work menu, which keeps the latest ten.
- When that menu is full, its oldest piece goes with no warning. Small changes in two tabs, by turns, can fill it with versions of one line. Opening a piece from it sets the saved work aside, so that can lose the oldest too, even if you then press Undo.
- If there's no room for a change, or for what it would put in Earlier work, all that's stored stays as it was. The change shows on the page, which says that it couldn't be saved, and a reload loses it. Once there's room, the next change is saved as usual, and the message goes.
- Undo and Redo leave the sliders alone, except that a link or earlier work comes and goes with its own timing. They go back 100 steps, and don't outlast a reload. A line that you drew over doesn't go in Earlier work, so it's gone once the page is closed or reloaded.
- If the browser won't copy a link, it's put in the address bar, and the animation stays where it was.

### Timing by hand

| Action | Frames |
|-|-|
| Walk | 6 to 480 |
| Pause | 2 to 240 |
| Crouch or squash | 3 to 48 |
| Jump | 7 to 121, odd |

- A typed number counts on Enter, or on leaving the box, and goes to the action that it was typed for. A press or a touch anywhere else is leaving the box.
- A number outside the range becomes its nearest end, even if it's negative, and an even number for a jump becomes the next one up. Anything but digits, with or without a sign, changes nothing. Nor does a number that comes to the present length.
- An action stays timed by hand even if it's set back to its old number. The playhead stays at the same part of the same action.
- If a key press disables Shorter, Longer or Automatic, the focus goes to the box, with two exceptions. If it's a Tab out of the box, or the keys for Undo or Redo, the focus can be left on nothing, and the next Tab goes on from the right place.
- The keys for Undo and Redo work in the box too, unless a number is being typed.
- The chart marks such an action with a hand, and the timeline with stripes. Its note gives the frames that it would get automatically, and a jump's gives the gravity that its time in the air stands for.
- Setting a length is a step for Undo, and so are Automatic and All automatic. Setting the same action several times running is one step. Any other step ends the run, and so does Undo or Redo, but moving the playhead or a slider doesn't. Undoing or redoing these keeps the playhead's place.
- A new stroke or an example starts all automatic, even if it's the same line, and Undo brings back the old line with its lengths.
- The lengths are saved, linked, kept in Earlier work and downloaded, and count toward a download's minute. Setting one is a change to an opened link. Work from before there were lengths opens all automatic.
- A link is refused if it's cut short, or has a length that its action can't have, or one for no action. Saved or earlier work that has such a length opens without it, so that its line isn't lost.

### Taking out a pause

- Remove pause is in the close-up while the animation is stopped on a pause, and at no other time. After a press by key, the focus goes to the Length box.
- If another pause comes next, a double click on Remove pause can take out both, which takes two Undos.
- It takes that one hold out of the line, and changes nothing else there. The line is then read as if the pen had never rested at that point.
- The animation stays stopped, on the frame number where the pause began, or on the last frame if there are now fewer.
- Each removal is a step of its own. Undo brings back the line and its lengths, and stops on the pause's first frame. Redo does as the button did. Both stop an animation that's playing, and go by the sliders as they are now, without moving them.
- The corrected line is what's saved, linked and downloaded. A removal is a change to an opened link.
- It's still the same work, so an action that's timed by hand keeps its length, even if its ends move. It carries on as the action of its kind that has the most of its stretch of the line.
- A length goes if its action does, as the pause's own does. Two walks or two jumps that become one are a new action, which is automatic, and so are such a jump's crouch and squash. There's no message when a length goes.

## The code

It's all in site/src.

| Files | Their job |
|-|-|
| rules | States what every scene has to keep |
| line, pen, slips, humps, moves | Take a stroke, and divide it into walks, pauses and jumps |
| timing, actions, scene | Turn those into frames, automatically or by hand |
| heirs | Keeps each length with its action when a pause is removed |
| poses, acting, serval, effects, field, shapes | Turn a frame into shapes |
| spacing, lessons, film, work, shelf, examples | Make the chart's layout, the notes, the download, the link, the list of earlier work and the examples |
| studio, player, drawing, keys | Hold the page's state |
| saving | Keeps the saved work and the earlier work in the browser |
| copying | Puts the clipboard behind a port, which a test can fake |
| app and the rest | Draw the views |

It uses Stet's look, icons, menus, dialog, toasts, tooltips, shortcuts and extra/undo. It leaves out extra/data_table, since the chart is a list of drawings that only makes sense in order of time; extra/zoomable, since a drag on the field has to draw and not pan; and extra/panes, since the chart has a fixed scale and moves below the field on a phone.
