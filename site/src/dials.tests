import random
import test_tabs { BrowserTab, css, open_tab, wait }

import ./sketches { in_centimeters, work_of }
import ./visitor { counter, link_to, lit_presets }

with test_tabs

test "each slider retimes its own action" {
  tab = open_tab("/")
  tab.type("Walking pace", "70")
  tab.type("Crouch length", "3")
  tab.type("Gravity", "25")
  tab.type("Squash length", "24")
  expect tab.texts(css(".reading")) == ["25% of Earth's", "3 frames", "24 frames", "70 cm/s"]
  expect tab.texts(css(".chart-row .title"))[..5]
    == ["Walk 1–53", "Pause 54–73", "Crouch 74–76", "Jump 77–147", "Squash 148–171"]
}

test "every slider works at both of its ends" {
  tab = open_tab("/")
  for label in ["Gravity", "Crouch length", "Squash length", "Walking pace"] {
    for end in ["min", "max"] {
      limit = tab.attribute(label, end) else panic("a slider has both limits")
      tab.type(label, limit)
      expect tab.attribute(label, "aria-valuetext")?.starts_with(limit) == true
    }
  }
}

test "a preset sets the sliders, and is lit until one of them moves" {
  tab = open_tab("/")
  tab.click("Moon")
  expect lit_presets(tab) == ["Moon"] and tab.value("Gravity") == "17"
  tab.type("Gravity", "18")
  expect lit_presets(tab) == []
}

test "a serval that's stopped at the top of a jump stays there when the timing changes" {
  tab = open_tab("/")
  tab.type("Frame", "75")
  at_the_top = visitor.serval(tab)
  tab.type("Gravity", "25")
  expect tab.value("Frame") == "92" and visitor.serval(tab) == at_the_top
}

test "shortening the scene on its last frame shows the new last frame" {
  tab = open_tab("/")
  tab.type("Frame", "167")
  tab.type("Crouch length", "3")
  expect counter(tab) == "155 / 155"
}

test "dragging a slider down and back leaves a stopped serval on its frame" {
  tab = open_tab("/")
  tab.type("Frame", "51")
  for frames in [8, 7, 6, 5, 4, 3, 4, 5, 6, 7, 8, 9] { tab.type("Crouch length", "{frames}") }
  expect counter(tab) == "51 / 167"
}

test "a drag leaves the serval where one leap would, whichever frame it was put on" {
  (label, from, to, frames) = each(
    ("Gravity", 100, 80, [60, 88]),
    ("Crouch length", 9, 24, [49, 54]),
    ("Squash length", 7, 20, [95, 99]),
    ("Walking pace", 150, 125, [8, 20]),
  )

  dragged = open_tab("/")
  for frame in frames {
    leaped = open_tab("/", browser: "{frame}")
    leaped.type("Frame", "{frame}")
    leaped.type(label, "{to}")
    dragged.type(label, "{from}")
    dragged.type("Frame", "{frame}")
    for notch in 1..=(to - from).abs() {
      dragged.type(label, "{if to > from { from + notch } else { from - notch }}")
    }

    expect counter(dragged) == counter(leaped)
  }
}

fn frame(tab: BrowserTab) -> Int {
  tab.value("Frame").to_int() else panic("a frame is a number")
}

// Goes to and fro between 100 and 115.
fn nudge_gravity(tab: BrowserTab, notch: Int) {
  tab.type("Gravity", "{115 - (notch % 30 - 15).abs()}")
}

test "the animation plays on, and loops, while Gravity is dragged" {
  set_time_limit(120s)
  tab = open_tab("/")
  var has_looped = false
  for notch in 1..=333 {
    before = frame(tab)
    nudge_gravity(tab, notch)
    wait(30ms)
    if notch == 67 { expect (frame(tab) - 49).abs() <= 3 }
    if before > 150 and frame(tab) == 1 { has_looped = true }
  }

  expect has_looped and tab.is_visible("Stop")
}

test "a drag doesn't hold up an animation at Quarter speed either" {
  tab = open_tab("/")
  tab.type("Playback speed", "Quarter speed")
  for notch in 1..=20 {
    nudge_gravity(tab, notch)
    wait(100ms)
  }

  expect (frame(tab) - 13).abs() <= 2
}

// An action's length changes under the playhead, so the time is counted in parts of an action.
// Those come from the chart, and the rest between two loops is one more, of 12 frames.
data Part { action: Int, done: F64 }

fn lengths(tab: BrowserTab) -> List<Int> {
  ends = visitor.rows(tab).split(' ').list().filter_map(row => row.cut_text("–").1?.to_int())
  List.filled_by(ends.size, i => ends[i] - if i == 0 { 0 } else { ends[i - 1] }) + [12]
}

fn Part.play(edit self, frames: F64, lengths: [Int]) {
  var left = @done * F64(lengths[@action]) + frames
  while left >= F64(lengths[@action]) {
    left -= F64(lengths[@action])
    @action = (@action + 1) % lengths.size
  }

  @done = left / F64(lengths[@action])
}

fn Part.frame(self, lengths: [Int]) -> Int {
  step = (@done * F64(lengths[@action])).floor().to_int() else panic("a step is finite")
  min(lengths[..@action].sum() + step + 1, lengths.sum() - 12)
}

test "however any slider is dragged, it plays on at its speed from the same part of its action" {
  set_time_limit(120s)
  (label, least, most) = each(
    ("Gravity", 60, 200),
    ("Crouch length", 3, 12),
    ("Squash length", 3, 12),
    ("Walking pace", 100, 300),
  )

  // A long line on a slow device draws only a few times a second during a drag.
  (speed, rate, draws) = each(("Full speed", 24.0, 60), ("Half speed", 12.0, 4))
  line = in_centimeters([(100, 10), (200, 10), (250, 100), (300, 10)])
  tab = open_tab(link_to(work_of(line)))
  tab.type("Playback speed", speed)
  tab.set_frame_rate(draws)
  var chance = random.new(1), part = Part { action: 0, done: 0.0 }
  for _ in 0..80 {
    tab.type(label, "{least + chance.below(most - least + 1)}")
    time = 1 + chance.below(150) + 1000 / draws * chance.below(2)
    wait(Duration.from_ms(time))
    now = lengths(tab)
    part.play(F64(time) / 1000.0 * rate, now)

    // The first frame is next to the last.
    apart = (frame(tab) - part.frame(now)).abs()
    expect min(apart, now.sum() - 12 - apart) <= 1
  }

  expect tab.is_visible("Stop")
}
