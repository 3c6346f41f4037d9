// Where the playhead goes, and what it finds there, when a pause is taken out or brought back.
import test_tabs { BrowserTab, css, open_tab, wait }

import ./visitor {
  choose_row, counter, lit_presets, marked, move_through, remove_pause, rows, set_length, strip,
}

with test_tabs

fn is_stopped_on(tab: BrowserTab, frame: Int, frames: Int) -> Bool {
  counter(tab) == "{frame} / {frames}" and tab.is_visible("Play")
}

// Where the serval is on a frame, in centimeters.
fn spot_on(tab: BrowserTab, frame: Int) -> F64 {
  tab.type("Frame", "{frame}")
  visitor.place_in(visitor.serval(tab), "translate(", ")").x
}

fn rings(tab: BrowserTab) -> Int { tab.count(css(".stage .hold")) }

// Draws through the points, holds still for a second, and goes on to `end`.
fn draw_with_hold(tab: BrowserTab, points: [(Int, Int)], end: (Int, Int)) {
  visitor.start_stroke(tab, points)
  wait(1s)
  move_through(tab, [end])
  tab.pointer_up()
}

test "Remove pause is there only while the animation is stopped on a pause" {
  tab = open_tab("/")
  for (frame, is_there) in [(27, false), (28, true), (47, true), (48, false), (40, true)] {
    tab.type("Frame", "{frame}")
    expect tab.is_visible(css(".close-up button", text: "Remove pause")) == is_there
  }

  tab.click("Play")
  expect tab.has_text(css("figcaption"), "Pause") and not tab.is_visible("Remove pause")
}

test "without its pause, the pounce's first jump finds its own foot" {
  tab = open_tab("/")
  tab.type("Frame", "40")
  ink = visitor.attribute(tab, ".ink", "d")
  expect rings(tab) == 1
  tab.click("Remove pause")
  expect strip(tab) == "walk crouch jump squash crouch jump squash walk"
  expect rows(tab) == "1–23 24–32 33–69 70–76 77–85 86–112 113–119 120–143"
  expect is_stopped_on(tab, 28, 143) and rings(tab) == 0 and not tab.is_visible("Remove pause")
  expect visitor.attribute(tab, ".ink", "d") == ink
  expect spot_on(tab, 33) == 203.5 and spot_on(tab, 69) == 560.0
}

test "Undo and Redo stop where the pause is under today's sliders, even if it was playing" {
  tab = open_tab("/")
  remove_pause(tab, 2)
  tab.click("Cartoon")
  expect counter(tab).ends_with(" / 127")
  was_playing = each(false, true)
  for (button, frames, holds) in [("Undo", 149, 1), ("Redo", 127, 0)] {
    tab.type("Frame", "100")
    if was_playing { tab.click("Play") }
    tab.click(button)
    expect is_stopped_on(tab, 18, frames) and rings(tab) == holds and tab.is_disabled(button)
    expect lit_presets(tab) == ["Cartoon"]
    expect counter(open_tab("/")) == "1 / {frames}"
  }
}

test "two walks that go the same way become one" {
  tab = open_tab("/")
  draw_with_hold(tab, [(100, 10), (300, 10)], (500, 10))
  expect rows(tab) == "1–37 38–61 62–98"
  remove_pause(tab, 2)
  expect strip(tab) == "walk" and is_stopped_on(tab, 38, 69)
  expect spot_on(tab, 1) == 100.0 and spot_on(tab, 69) == 500.0
}

test "each removal is a step of its own, and the stroke before them is undone as a stroke" {
  tab = open_tab("/")
  visitor.start_stroke(tab, [(100, 10), (300, 10)])
  for (time, x) in [(1s, 500), (500ms, 200)] {
    wait(time)
    move_through(tab, [(x, 10)])
  }

  tab.pointer_up()
  expect counter(tab).ends_with(" / 163")
  remove_pause(tab, 4)
  expect strip(tab) == "walk pause walk walk" and rows(tab) == "1–37 38–61 62–98 99–151"
  expect is_stopped_on(tab, 99, 151) and rings(tab) == 1
  remove_pause(tab, 2)
  expect strip(tab) == "walk walk" and rows(tab) == "1–69 70–122"
  for (frame, frames) in [(38, 151), (99, 163)] {
    tab.click("Undo")
    expect is_stopped_on(tab, frame, frames)
  }

  tab.click("Undo")
  expect counter(tab) == "1 / 167" and tab.is_visible("Stop")
}

test "a slip becomes a run-out, and the playhead goes to the last frame if there are too few" {
  tab = open_tab("/")
  draw_with_hold(tab, [(100, 10), (200, 200), (300, 10)], (310, 10))
  expect strip(tab) == "crouch jump squash pause" and spot_on(tab, 71) == 300.0
  tab.click("Remove pause")
  expect is_stopped_on(tab, 47, 47)
  for (button, frame, frames) in [("Undo", 48, 71), ("Redo", 47, 47)] {
    tab.click(button)
    expect is_stopped_on(tab, frame, frames)
  }

  expect spot_on(tab, 40) == 310.0
}

test "a line that was only a pause becomes a walk over its slips" {
  tab = open_tab("/")
  draw_with_hold(tab, [(282, 10), (300, 10)], (318, 10))
  expect strip(tab) == "pause" and rows(tab) == "1–24"
  remove_pause(tab, 1)
  expect strip(tab) == "walk" and is_stopped_on(tab, 1, 10)
  expect spot_on(tab, 1) == 282.0 and spot_on(tab, 10) == 318.0
}

test "the other actions keep their lengths, and Undo brings back the pause's too" {
  tab = open_tab("/")
  visitor.set_both_crouches(tab)
  set_length(tab, 1, 30)
  set_length(tab, 2, 60)
  before = tab.stored(:local, "work")
  tab.click("Remove pause")
  after = "1–30 31–48 49–85 86–92 93–96 97–123 124–130 131–154"
  expect rows(tab) == after and marked(tab) == [1, 2, 5] and is_stopped_on(tab, 31, 154)

  // The crouch has the pause's old number, but setting it isn't part of that run.
  tab.click("Longer")
  tab.click("Undo")
  expect rows(tab) == after
  tab.click("Undo")
  expect marked(tab) == [1, 2, 3, 6] and is_stopped_on(tab, 31, 214)
  expect tab.stored(:local, "work") == before
  tab.click("Redo")
  expect rows(tab) == after and marked(tab) == [1, 2, 5]
}

test "a number that was being typed for the pause goes to no other action" {
  tab = open_tab("/")
  choose_row(tab, 2)
  tab.type("Length", "30")
  tab.click("Remove pause")
  expect is_stopped_on(tab, 28, 143) and marked(tab) == [] and tab.value("Length") == "9"
  tab.click("Undo")
  expect is_stopped_on(tab, 28, 177)
}

test "choosing the example again is a new stroke, though it only brings back the hold" {
  tab = open_tab("/")
  remove_pause(tab, 2)
  visitor.choose_example(tab, "The pounce")
  tab.click("Undo")
  expect counter(tab) == "1 / 143" and tab.is_visible("Stop")
}
