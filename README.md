# The Pouncing Line

The Pouncing Line is a web page for beginning animators, who often know where a character should go before they know how to time it. You scribble a rough path over tall grass, and the page turns it into the walks, pauses and leaps of a serval, a long-legged wild cat. A spacing chart marks where the cat is on every frame.

## Make an animation

You need Stet, and Node 22.15 or later. Run this in the project's folder, and open http://127.0.0.1:8080.

    stet run --watch

On a first visit, the page plays "The pounce", an example with 167 frames. Try these steps on it.

1. Choose the first Jump in the chart. The animation stops on frame 57, and the close-up says why it's timed that way.
2. Type 49 in the Length box, and press Enter. The jump hangs for longer, and there are now 179 frames.
3. Choose the Pause in the chart, and press Remove pause. That leaves 155 frames.
4. Press Moon, and then Play. Everything slows down except the jump that you timed, and there are 244 frames.

To make your own, drag across the field with a mouse, a pen or a finger. Stay in the grass to walk, rise above it to jump, and hold still in it to pause. Each stroke replaces the line, and Undo brings the last one back. You can retime it with the sliders, turn on the onion skin, or compare it with a serval that has no timing.

Your work is saved in the browser. You can also copy a link to it, or download an SVG that plays by itself.

## What's proved, and what's only tested

It's **proved**, for every line, every setting of the sliders and any lengths set by hand, that:

- every frame belongs to exactly one action, with no gaps
- a hump is a jump only if it clears the grass, and the jump is a falling arc between the spots that were drawn
- an action that you time by hand lasts just those frames, and taking out a pause loses no other
- the chart's marks are where the serval is, and a link or a save reads back as the same work

The proofs are about what the page works out from the line that it recorded, which may not be all that you drew. These are **only tested**:

- turning your hand's movements into points and holds, apart from two rules about the pen
- that each control acts on the right action with the right number, and that Undo puts things back
- the poses, the notes, all that's drawn on the page or in a download, and that playing or laying it out never crashes
- that your work and the Earlier work list get stored
- which foot a hump gets if it levels out twice, where a walk turns, and how many frames a walk, a crouch, a jump or a squash gets automatically

## The rules

Only the rules marked **Proved** are proved. Search site/src for the name after one to find its claim.

The field is 10 m wide, its grass is 80 cm tall, and there are 24 frames a second. An *action* is a walk, a pause, a crouch, a jump or a squash, and its *stretch* is the part of the line that it comes from. A *spot* is a place along the ground, and a *hold* is a point where the pen rested.

### Drawing

- A hand that moves by less than 5 pixels is holding still. A stop of 0.4 s or more is a hold that lasts as long, up to 3 s.
- Crossing the tips of the grass is always a movement, in any size of window. So a finger that trembles across them makes a jump, and a pause only where it stays under them for 0.4 s.
- Outside the field, a stroke runs along its edge. Moving straight away from it counts as holding still.
- The line has the movements that came while the page was busy, each at its own time.
- A line has at most 800 points. A full pen takes back the least important of those that came quickly, so only a long stroke runs out of ink.
- **Proved:** The point that it picks is never an end, a hold, or a hump's only point above the grass. (`Pen.spare_point`)
- **Proved:** The line ends on the same side of the tips as the pen's latest movement, until the ink runs out. Then nothing changes it. (`Pen.move_to`, `Pen.wait_until`)

### Frames, walks and pauses

- **Proved:** Every line can be made into an animation, without a crash or a hang. (`Work.scene`)
- **Proved:** Every frame belongs to exactly one action, which starts on the frame after the one before it, and from the spot where that ended. (`Scene.index_at`, `has_no_gaps`)
- **Proved:** No action overshoots its ends or takes the serval's position below the ground. (`Action.position`)
- **Proved:** A walk takes at least 6 frames, and gets within 25 cm of every spot on its stretch. (`is_well_formed`, `skips_no_turn`)
- A walk's automatic frames come from its distance and the pace. It starts and stops gently, and no frame takes it over a third of its way. A step between two pauses is walked, however short.
- A walk turns where the line has gone 25 cm or more from its start, and then comes 25 cm back.
- **Proved:** Every hold in the grass makes one pause at its spot, and nothing else does. It lasts as long as the hold, unless it's timed by hand, and at least two frames. (`keeps_hold`, `is_as_long_as_held`)
- **Proved:** The serval starts and ends where the line does, except that it leaves out a *slip*. That's the line before the first pause or after the last, if it all stays in the grass and within 20 cm across of that pause. (`leaves_out_just_slips`)
- A slip is still shown, saved and linked. It counts in a dip's width and depth, and the serval with no timing follows it.

### Jumps

- **Proved:** Every jump's stretch rises above the grass, and every point above the grass is part of a jump. Touching the tips isn't enough. (`is_faithful`, `only_slips_are_lost`)
- **Proved:** Every jump has a crouch before it and a squash after it. (`crouches_and_squashes`)
- **Proved:** Its first and last frames are on the ground, directly under the ends of its stretch. (`jumps_play_as_drawn`)
- **Proved:** Its middle frame is as high as that stretch's highest point, up to 3.2 m, and no frame is higher. (`jumps_rise_as_drawn`)
- **Proved:** It crosses at an even pace, to within a millimeter, and falls with steady gravity, to within rounding. (`crosses_evenly`, `falls_freely`)
- Its automatic time in the air comes from its height and from gravity.

### Where a jump takes off and lands

These rules go by the line's points, and not by the ink between them. The line is *steep* where it slopes by more than one in six, and *level* elsewhere.

A hump's *side* runs down through the grass, and its *foot* is where that side levels out, whichever way the line runs from there. A jump goes from foot to foot. Every takeoff finds its foot as a landing does, but backward.

- **Proved:** A foot is steeply below all the rest of its side. At a takeoff or in a wide dip, the side gets no more than about 25 cm above a slope of one in six down from its top. (`falls_to`, `is_side`)
- Level line past a foot is walked, even if it passes back under the hump or comes back at another height. A side that bulges under its hump while it's still steep is part of the hump.
- **Proved:** A walk never ends on a steep climb, unless the line pauses, ends or turns back there. (`climbs_no_hump`)

A *ledge* is unbroken level line partway down a side. If it goes to and fro, both ways count.

- A ledge of 1 m or less is part of the hump, if the drop after it makes the two together steep. A longer one is walked, with any later drop.
- **Proved:** No side has a longer ledge. Nor does any part of a jump have level line in the grass whose ends are over 1 m apart, or such a length of shaky line that's all level as seen from both ends. (`skips_no_long_ledge`, `skips_no_wide_flat`)

A *run-up* is line in the grass just before a foot, and a *run-out* is just after one. Each stays within 20 cm across of where it begins.

- A run-up is part of its jump. So is a run-out that leads to a pause or to the line's end.
- **Proved:** Before it clears the grass, a jump takes in only a run-up and its hump's side. So it starts with no other level line, and no further across from the side's top than 20 cm plus six times the climb. (`takes_off_at_foot`)
- **Proved:** Unless a jump lands at a pause, it never stops just a run-out short of one, or of the line's end. (`leaves_no_run_out`)

A *dip* in the grass runs from where the line comes back into it until it next rises above it, or ends. The first row that fits says what it is.

| Dip | What the line does | The jump |
|-|-|-|
| Wide | It spreads over more than 1 m of ground. | Lands |
| Wobble | It stays less than 25 cm below the hump's top. | Flies on |
| Shake | It comes out of the grass again, and falls steeply below all of the dip, before it pauses, climbs 25 cm or covers more than 1 m of ground. | Flies on |
| Deep | It does anything else. | Lands |

- **Proved:** In a wide dip or a deep one, a jump takes in only its hump's side and a run-out, and ends with no other level line. This leaves out a dip that would be a shake but for its climb. (`lands_in_wide_dips`, `lands_in_deep_dips`)
- **Proved:** A dip between two points above the grass always splits a jump, if it's 25 cm or more below both. (`skips_no_bounce`)
- **Proved:** Unless it's at a pause or the end, a jump lands only where the line has stopped falling steeply, in a dip that's wide or gets 25 cm below the hump's top. If that's above the grass, the line goes on to climb 25 cm. (`has_come_down`)

### Timing

A slider or a new length keeps the playhead at the same part of the same action. An animation that's playing goes on at its speed, and loops, all through a drag. A slow page skips frames to keep time.

By hand, a walk can have 6 to 480 frames, a pause 2 to 240, a crouch or a squash 3 to 48, and a jump an odd number from 7 to 121.

- **Proved:** An action that's given a length in its range lasts exactly those frames, whatever the sliders say. (`sliders_leave_a_length_alone`)
- **Proved:** That changes no other length, no action's kind or order, no spot and no jump's height. (`is_retimed`)
- **Proved:** Any other number becomes the next one up that the action can have, or else its longest. (`Kind.nearest_length`)
- A typed number counts on Enter, or on leaving the box by a key, a press or a touch, and goes to the action that it was typed for. Anything but digits, with or without a sign, changes nothing. Nor does a number that comes to the present length.
- An action stays timed by hand, even at its old number, until you press Automatic or All automatic. A new stroke or an example starts all automatic, even if it's the same line.
- The chart marks such an action with a hand, and the timeline with stripes. Its note gives the frames that it would get automatically, and a jump's gives the gravity that its length stands for.

### Taking out a pause

- Remove pause shows only while the animation is stopped on a pause. The line is then read, saved, linked and downloaded as if the pen had never rested there.
- **Proved:** That pause goes, and every other keeps its spot and its length. Nothing else in the line changes, nor does a slider, and it never crashes or hangs. (`Work.without_hold`, `a_removal_loses_no_other_pause`)
- **Proved:** An action whose stretch hasn't changed keeps its length if you set one, and otherwise stays automatic. No length goes to another kind of action, or to one with none of the same stretch. (`Work.without_hold`)
- If an action's ends move, its length goes to the action of its kind that has the most of its stretch. If the action goes, so does its length, with no message. Two walks or two jumps that become one are automatic, and so are such a jump's crouch and squash.
- The animation stays stopped, on the frame number where the pause began, or on the last frame if there are now fewer.
- If another pause comes next, a double click can take out both, as two steps.

### Undo and Redo

| Step | After Undo or Redo |
|-|-|
| A stroke or an example | The line starts over, with the lengths that it had. |
| A link or earlier work | It starts over too, with its own timing. |
| A length, Automatic or All automatic | The playhead keeps its place. |
| Remove pause | Undo brings back the line and its lengths, and stops on the pause's first frame. Redo does as the button did. |

- Moving a slider isn't a step, and only a link or earlier work moves the sliders back.
- Setting the same action several times running is one step. Any other step ends the run, and so does Undo or Redo, but moving the playhead or a slider doesn't.
- Undo goes back 100 steps, and doesn't outlast a reload.

### The chart and the download

- **Proved:** The chart has a row for each action, and a mark for each frame. A walk's or a jump's marks show where the serval is, inside the row, and all to one scale. Other marks run from left to right, and don't leave the sides. (`fn rows`)
- **Proved:** Given marks inside its row, a jump's first and last frame numbers are inside it too, and apart. The first is on the takeoff's side, or on the left if it lands where it took off. This assumes up to six digits, each up to 7 pixels wide. (`Row.key_frames`)
- A jump's three frame numbers are drawn clear of each other and of its hang time. A number in a note stays with its "m" or "s".
- **Proved:** The serval's drawing for a frame is placed at its position, in the field and in a download. (`fn cel`)
- A download has every frame, with any lengths that you set, and lasts at most a minute.

### Links and saving

- **Proved:** A link reads back as the same line, timing and lengths, also after a removal, if each length is one that its action can have. A link with any other length is refused. (`a_link_keeps_its_work`, `a_removal_spoils_no_link`, `Work.from_code`)
- **Proved:** The text that's made for a save reads back the same too. (`a_save_keeps_its_work`)
- A link that's cut short is refused. Saved or earlier work with a length that doesn't fit opens without it, and work from before there were lengths opens all automatic.
- If the browser won't copy a link, it's put in the address bar, and the animation stays where it was.
- One piece of work is saved, which is the last that was changed in any tab. Opening a link doesn't replace it until you change something, or press a preset, even the one that's already on.
- If a change replaces what another tab saved, or what was there before a link, that goes in the Earlier work menu. So does the saved work when you open a piece from there. A line that you drew over doesn't, so a reload loses it.
- **Proved:** Work that's put in that list comes first, and nothing drops off until it reaches ten. (`EarlierWork.put`)
- A full list loses its oldest piece with no warning, even if you only open a piece and press Undo. Small changes in two tabs, by turns, can fill it with versions of one line.
- If there's no room for a change, or for what it would put in Earlier work, all that's stored stays as it was. The page shows the change and says that it couldn't be saved, and a reload loses it. The next change that fits is saved, and the message goes.

### The keyboard

- A keyboard reaches every control, but doesn't draw. Space plays and stops, and the arrows step through the frames.
- The keys for Undo and Redo work in the Length box too, unless a number is being typed.
- If a key presses Remove pause, or disables Shorter, Longer or Automatic, the focus goes to the box. A Tab out of the box, or the keys for Undo or Redo, can leave it on nothing instead, and the next Tab goes on from the right place.

### Phones and browsers

- Stet's pages are experimental, and this one has only been tried in Chromium.
- The first pointer to touch the field draws. So a pinch there doesn't zoom, and a palm that lands first blocks the pen.
- On a phone, a scroll that starts on a slider can move it too. That's saved at once, and Undo doesn't take it back.
- Some browsers don't keep the movements that a busy page missed, or keep them only for an https address. There a stall leaves a straight line, which can lose a hump, and one of 0.4 s or more is a hold.
- With forced colors, the timeline has no playhead, strip or stripes, and the title of the chart's current row is hard to read.

## The code

    stet test            # some tests need Chromium
    stet test --scripts  # runs test/ too, which needs Python 3
    stet prove
    stet release         # writes the site to site/dist

The program and its tests are in site/src.

| Topic | .stet files | .tests files |
|-|-|-|
| What every scene has to keep | rules, with a part for each topic in rules/ | |
| Drawing | pen, drawing | pen, drawing |
| Dividing a line into walks, pauses and jumps | line, slips, moves | slips, moves |
| Takeoffs and landings | humps, humps_lemmas | humps |
| Frames and their lengths | timing, actions, scene, action_controls | actions, scene, lengths |
| Playing | player, dials, transport | player, dials, transport |
| Taking out a pause | work, heirs | removal, heirs |
| Undo, and when work is saved | studio | undo |
| Links, and a clipboard that a test can fake | work, copying | links, old_formats |
| Saving | saving, stored_work, stored_earlier, earlier_work | saving, earlier_work |
| The chart, the notes and the download | spacing, chart, lessons, close_up, film | chart, lessons, close_up, film |
| Turning a frame into shapes | poses, acting, serval, effects, field, shapes | acting, serval, effects |
| The rest of the page | app, and the rest | app, stage, layers, keys, examples |

Many tests try generated lines or random runs of steps, as well as chosen cases. They share the helpers in sketches.tests, which writes lines, and visitor.tests, which works the page.

The scripts in test/ check what a page test can't. Through strokes.py, tips.py draws on a phone, stalls.py and any_stall.py draw on a busy page, and buttons.py tries each mouse button. rings.py compares pictures, to see that a slider's focus ring is whole.

The page uses Stet's look, icons, menus, dialog, toasts, tooltips, shortcuts and extra/undo. It leaves out extra/data_table, since the chart is a list of drawings that only makes sense in order of time; extra/zoomable, since a drag on the field has to draw and not pan; and extra/panes, since the chart has a fixed scale and moves below the field on a phone.
