// Playing, stepping, and keeping the playhead's place while the timing changes.
import random
import test_tabs { BrowserTab, open_blank_tab, open_tab, wait }

import ./sketches { in_centimeters, work_of }
import ./visitor { counter, link_to, rows, serval }

with test_tabs

// ## Playing and stepping

// The first example has walks of 27 and 24 frames, a pause of 20, jumps of 37 and 27, and two
// crouches of 9 and squashes of 7.
test "it plays at 24 frames a second, or more slowly if that's chosen" {
  tab = open_tab("/")
  wait(1050ms)
  expect counter(tab) == "26 / 167"
  tab.type("Playback speed", "Quarter speed")
  wait(2s)
  expect counter(tab) == "38 / 167"
  tab.click("Stop")
  wait(1s)
  expect counter(tab) == "38 / 167"
}

test "it holds the last frame for half a second, and then loops" {
  tab = open_tab("/")
  tab.type("Frame", "167")
  tab.click("Play")
  wait(500ms)
  expect counter(tab) == "167 / 167"
  wait(550ms)
  expect counter(tab) == "13 / 167"
}

test "stepping stops the animation, moves the serval, and wraps round" {
  tab = open_tab("/")
  tab.click("Previous frame")
  wait(1s)
  expect counter(tab) == "167 / 167" and serval(tab) == "translate(910.0 440.0) scale(1.0 -1)"
  tab.click("Next frame")
  expect counter(tab) == "1 / 167" and serval(tab) == "translate(90.0 440.0) scale(1.0 -1)"
}

test "it waits to be played for someone who prefers less motion" {
  tab = open_blank_tab()
  tab.set_reduced_motion(true)
  tab.visit("/")
  wait(1s)
  expect counter(tab) == "1 / 167" and tab.is_visible("Play")
}

test "a tab that was hidden for a while goes on from about where it was" {
  tab = open_tab("/")
  tab.hide()
  wait(3s)
  tab.show()
  wait(100ms)
  expect ["3 / 167", "4 / 167", "5 / 167"].has(counter(tab))
}

// ## Moving a slider while it's stopped

test "a serval that's stopped at the top of a jump stays there when the timing changes" {
  tab = open_tab("/")
  tab.type("Frame", "75")
  at_the_top = serval(tab)
  tab.type("Gravity", "25")
  expect tab.value("Frame") == "92" and serval(tab) == at_the_top
}

test "shortening the scene on its last frame shows the new last frame" {
  tab = open_tab("/")
  tab.type("Frame", "167")
  tab.type("Crouch length", "3")
  expect counter(tab) == "155 / 155"
}

test "dragging a slider down and back leaves a stopped serval on its frame" {
  tab = open_tab("/")
  tab.type("Frame", "51")
  for frames in [8, 7, 6, 5, 4, 3, 4, 5, 6, 7, 8, 9] { tab.type("Crouch length", "{frames}") }
  expect counter(tab) == "51 / 167"
}

test "a drag leaves the serval where one leap would, whichever frame it was put on" {
  (label, from, to, frames) = each(
    ("Gravity", 100, 80, [60, 88]),
    ("Crouch length", 9, 24, [49, 54]),
    ("Squash length", 7, 20, [95, 99]),
    ("Walking pace", 150, 125, [8, 20]),
  )

  dragged = open_tab("/")
  for frame in frames {
    leaped = open_tab("/", browser: "{frame}")
    leaped.type("Frame", "{frame}")
    leaped.type(label, "{to}")
    dragged.type(label, "{from}")
    dragged.type("Frame", "{frame}")
    for notch in 1..=(to - from).abs() {
      dragged.type(label, "{if to > from { from + notch } else { from - notch }}")
    }

    expect counter(dragged) == counter(leaped)
  }
}

// ## Dragging a slider while it plays

fn frame_shown(tab: BrowserTab) -> Int {
  tab.value("Frame").to_int() else panic("a frame is a number")
}

// Goes to and fro between 100 and 115.
fn nudge_gravity(tab: BrowserTab, notch: Int) {
  tab.type("Gravity", "{115 - (notch % 30 - 15).abs()}")
}

test "the animation plays on, and loops, while Gravity is dragged" {
  set_time_limit(120s)
  tab = open_tab("/")
  var has_looped = false
  for notch in 1..=333 {
    before = frame_shown(tab)
    nudge_gravity(tab, notch)
    wait(30ms)
    if notch == 67 { expect (frame_shown(tab) - 49).abs() <= 3 }
    if before > 150 and frame_shown(tab) == 1 { has_looped = true }
  }

  expect has_looped and tab.is_visible("Stop")
}

test "a drag doesn't hold up an animation at Quarter speed either" {
  tab = open_tab("/")
  tab.type("Playback speed", "Quarter speed")
  for notch in 1..=20 {
    nudge_gravity(tab, notch)
    wait(100ms)
  }

  expect (frame_shown(tab) - 13).abs() <= 2
}

// An action's length changes under the playhead, so the time is counted in parts of an action.
// Those come from the chart, and the rest between two loops is one more, of 12 frames.
data Part { action: Int, done: F64 }

fn lengths(tab: BrowserTab) -> List<Int> {
  ends = rows(tab).split(' ').list().filter_map(row => row.cut_text("–").1?.to_int())
  List.filled_by(ends.size, i => ends[i] - if i == 0 { 0 } else { ends[i - 1] }) + [12]
}

fn Part.play(edit self, frames: F64, lengths: [Int]) {
  var left = @done * F64(lengths[@action]) + frames
  while left >= F64(lengths[@action]) {
    left -= F64(lengths[@action])
    @action = (@action + 1) % lengths.size
  }

  @done = left / F64(lengths[@action])
}

fn Part.frame(self, lengths: [Int]) -> Int {
  step = (@done * F64(lengths[@action])).floor().to_int() else panic("a step is finite")
  min(lengths[..@action].sum() + step + 1, lengths.sum() - 12)
}

test "however any slider is dragged, it plays on at its speed from the same part of its action" {
  set_time_limit(120s)
  (label, least, most) = each(
    ("Gravity", 60, 200),
    ("Crouch length", 3, 12),
    ("Squash length", 3, 12),
    ("Walking pace", 100, 300),
  )

  // A long line on a slow device draws only a few times a second during a drag.
  (choice, rate, draws) = each(("Full speed", 24.0, 60), ("Half speed", 12.0, 4))
  line = in_centimeters([(100, 10), (200, 10), (250, 100), (300, 10)])
  tab = open_tab(link_to(work_of(line)))
  tab.type("Playback speed", choice)
  tab.set_frame_rate(draws)
  var chance = random.new(1), part = Part { action: 0, done: 0.0 }
  for _ in 0..80 {
    tab.type(label, "{least + chance.below(most - least + 1)}")
    time = 1 + chance.below(150) + 1000 / draws * chance.below(2)
    wait(Duration.from_ms(time))
    now = lengths(tab)
    part.play(F64(time) / 1000.0 * rate, now)

    // The first frame is next to the last.
    apart = (frame_shown(tab) - part.frame(now)).abs()
    expect min(apart, now.sum() - 12 - apart) <= 1
  }

  expect tab.is_visible("Stop")
}
