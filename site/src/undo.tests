// Undo and Redo: what makes a step, and what becomes of the sliders and the playhead.
import test_tabs { open_tab, wait }

import ./visitor {
  choose_example, choose_row, counter, is_stopped_on, lit_presets, marked, move_through, old_link,
  playhead, remove_pause, rings, rows, set_length, start_stroke, strip,
}

with test_tabs

test "Undo and Redo move the playhead as each kind of step calls for" {
  tab = open_tab("/")
  choose_example(tab, "There and back")
  expect counter(tab) == "1 / 215"
  set_length(tab, 3, 41)
  expect counter(tab).ends_with(" / 231")
  remove_pause(tab, 6)
  expect playhead(tab) == "stopped 120 / 205"
  set_length(tab, 1, 20)
  expect counter(tab) == "1 / 188"
  tab.visit(old_link)
  expect counter(tab) == "1 / 95"

  for expected in [
    "playing 1 / 188", "playing 1 / 205", "stopped 120 / 231", "stopped 104 / 215",
    "playing 1 / 167",
  ] {
    tab.click("Undo")
    expect playhead(tab) == expected
  }

  for expected in [
    "playing 1 / 215", "playing 1 / 231", "stopped 120 / 205", "stopped 103 / 188",
    "playing 1 / 95",
  ] {
    tab.click("Redo")
    expect playhead(tab) == expected
    if expected.ends_with("188") { expect marked(tab) == [1, 3] }
  }
}

test "Undo goes back 100 steps, and no further" {
  set_time_limit(120s)
  tab = open_tab("/")
  for press in 0..105 {
    choose_row(tab, 1 + press % 2)
    tab.click("Longer")
  }

  expect counter(tab) == "1 / 272"
  for _ in 0..100 { tab.click("Undo") }
  expect tab.is_disabled("Undo") and counter(tab) == "1 / 172"
  expect rows(tab).starts_with("1–30 31–52 ")
}

test "Undo and Redo stop where the pause is under today's sliders, even if it was playing" {
  tab = open_tab("/")
  remove_pause(tab, 2)
  tab.click("Cartoon")
  expect counter(tab).ends_with(" / 127")
  was_playing = each(false, true)
  for (button, frames, holds) in [("Undo", 149, 1), ("Redo", 127, 0)] {
    tab.type("Frame", "100")
    if was_playing { tab.click("Play") }
    tab.click(button)
    expect is_stopped_on(tab, 18, frames) and rings(tab) == holds and tab.is_disabled(button)
    expect lit_presets(tab) == ["Cartoon"]
    expect counter(open_tab("/")) == "1 / {frames}"
  }
}

test "each removal is a step of its own, and the stroke before them is undone as a stroke" {
  tab = open_tab("/")
  start_stroke(tab, [(100, 10), (300, 10)])
  for (time, x) in [(1s, 500), (500ms, 200)] {
    wait(time)
    move_through(tab, [(x, 10)])
  }

  tab.pointer_up()
  expect counter(tab).ends_with(" / 163")
  remove_pause(tab, 4)
  expect strip(tab) == "walk pause walk walk" and rows(tab) == "1–37 38–61 62–98 99–151"
  expect is_stopped_on(tab, 99, 151) and rings(tab) == 1
  remove_pause(tab, 2)
  expect strip(tab) == "walk walk" and rows(tab) == "1–69 70–122"
  for (frame, frames) in [(38, 151), (99, 163)] {
    tab.click("Undo")
    expect is_stopped_on(tab, frame, frames)
  }

  tab.click("Undo")
  expect counter(tab) == "1 / 167" and tab.is_visible("Stop")
}

test "choosing the example again is a new stroke, though it only brings back the hold" {
  tab = open_tab("/")
  remove_pause(tab, 2)
  choose_example(tab, "The pounce")
  tab.click("Undo")
  expect counter(tab) == "1 / 143" and tab.is_visible("Stop")
}
