// Undo and Redo: what makes a step, and what becomes of the sliders and the playhead.
import test_tabs { open_tab, wait }

import ./sketches { pounce_with }
import ./visitor {
  bounding, choose_example, choose_row, counter, draw, friends_link, ink_and_gravity, is_stopped_on,
  link_to, link_to_walk, lit_presets, marked, move_through, near_miss, old_link, playhead,
  remove_pause, rings, rows, rows_with_both_crouches, set_length, start_stroke, strip,
}

with test_tabs

// ## Any kind of step

test "Undo and Redo move the playhead as each kind of step calls for" {
  tab = open_tab("/")
  choose_example(tab, "There and back")
  expect counter(tab) == "1 / 215"
  set_length(tab, 3, 41)
  expect counter(tab).ends_with(" / 231")
  remove_pause(tab, 6)
  expect playhead(tab) == "stopped 120 / 205"
  set_length(tab, 1, 20)
  expect counter(tab) == "1 / 188"
  tab.visit(old_link)
  expect counter(tab) == "1 / 95"

  for expected in [
    "playing 1 / 188", "playing 1 / 205", "stopped 120 / 231", "stopped 104 / 215",
    "playing 1 / 167",
  ] {
    tab.click("Undo")
    expect playhead(tab) == expected
  }

  for expected in [
    "playing 1 / 215", "playing 1 / 231", "stopped 120 / 205", "stopped 103 / 188",
    "playing 1 / 95",
  ] {
    tab.click("Redo")
    expect playhead(tab) == expected
    if expected.ends_with("188") { expect marked(tab) == [1, 3] }
  }
}

test "Undo goes back 100 steps, and no further" {
  set_time_limit(120s)
  tab = open_tab("/")
  for press in 0..105 {
    choose_row(tab, 1 + press % 2)
    tab.click("Longer")
  }

  expect counter(tab) == "1 / 272"
  for _ in 0..100 { tab.click("Undo") }
  expect tab.is_disabled("Undo") and counter(tab) == "1 / 172"
  expect rows(tab).starts_with("1–30 31–52 ")
}

test "Undo and Redo go through strokes, examples and lengths in order" {
  tab = open_tab("/")
  draw(tab, [(100, 10), (200, 200), (300, 10)])
  choose_row(tab, 1)
  expect counter(tab) == "1 / 47"
  for _ in 0..3 { tab.click("Longer") }
  expect counter(tab) == "1 / 50"
  set_length(tab, 3, 10)
  expect counter(tab) == "44 / 53"
  choose_example(tab, "Bounding")
  expect counter(tab) == "1 / 141" and marked(tab) == []
  for (button, frames) in [
    ("Undo", 53), ("Undo", 50), ("Undo", 47), ("Undo", 167), ("Redo", 47), ("Redo", 50),
    ("Redo", 53),
  ] {
    tab.click(button)
    expect counter(tab).ends_with(" / {frames}")
  }
}

test "undoing and redoing are saved too" {
  tab = open_tab("/")
  choose_example(tab, "Too low, then over")
  choose_example(tab, "Bounding")
  tab.click("Undo")
  expect strip(open_tab("/")) == near_miss
  tab.click("Redo")
  expect strip(open_tab("/")) == bounding
}

// ## A stroke or an example

test "a line that was replaced can be brought back" {
  tab = open_tab("/")
  first = strip(tab)
  expect tab.is_disabled("Undo") and tab.is_disabled("Redo")
  choose_example(tab, "Too low, then over")
  choose_example(tab, "Too low, then over")
  tab.click("Undo")
  expect strip(tab) == first and tab.is_disabled("Undo")
  tab.click("Redo")
  expect strip(tab) == "walk pause crouch jump squash walk"
}

test "undoing or redoing a line of your own leaves the sliders alone" {
  tab = open_tab("/")
  choose_example(tab, "Bounding")
  for (button, gravity) in [("Undo", "50"), ("Redo", "60")] {
    tab.type("Gravity", gravity)
    tab.click(button)
    expect tab.value("Gravity") == gravity
  }
}

test "a link's lengths are played, and an example starts all automatic until it's undone" {
  tab = open_tab(link_to(pounce_with([(2, 18), (5, 4)])))
  expect counter(tab) == "1 / 171"
  (example, frames) = each(("Bounding", 141), ("The pounce", 167))
  choose_example(tab, example)
  expect counter(tab) == "1 / {frames}"
  tab.click("Undo")
  tab.reload()
  expect rows(tab) == rows_with_both_crouches
}

// ## A length

test "Automatic gives a pause back to its hold, and is a step between two settings" {
  tab = open_tab("/")
  set_length(tab, 2, 60)
  tab.click(each("Automatic", "All automatic"))
  expect counter(open_tab("/")) == "1 / 167"
  tab.click("Longer")
  for frames in ["20", "60", "20"] {
    tab.click("Undo")
    expect tab.value("Length") == frames
  }

  expect tab.is_disabled("Undo")
}

test "a run of settings ends at another action, an Undo or a Redo, but not at a slider" {
  tab = open_tab("/")
  set_length(tab, 1, 30)
  tab.type("Squash length", "8")
  set_length(tab, 1, 31)
  set_length(tab, 2, 30)
  set_length(tab, 1, 40)
  tab.click("Undo")
  set_length(tab, 1, 50)
  expect tab.is_disabled("Redo")
  for button in ["Undo", "Redo"] { tab.click(button) }
  set_length(tab, 1, 60)
  for frames in [202, 183, 173, 169] {
    tab.click("Undo")
    expect counter(tab) == "1 / {frames}"
  }

  expect tab.is_disabled("Undo")
}

test "undoing a length doesn't stop or restart a playing animation, but undoing an example does" {
  tab = open_tab("/")
  set_length(tab, 3, 18)
  choose_example(tab, "The pounce")
  tab.type("Frame", "75")
  tab.click("Undo")
  expect counter(tab) == "1 / 176" and tab.is_visible("Stop")
  tab.type("Frame", "84")
  tab.click("Play")
  tab.click("Undo")
  expect counter(tab) == "75 / 167" and tab.is_visible("Stop")
}

test "a length that's set in a link is a step of its own, after the step that opened it" {
  tab = open_tab("/")
  set_length(tab, 2, 30)
  tab.visit(old_link)
  for frames in [12, 13] { set_length(tab, 2, frames) }
  for shown in ["24 / 95", "1 / 177", "1 / 167"] {
    tab.click("Undo")
    expect counter(tab) == shown
  }
}

// ## A removal

test "Undo and Redo stop where the pause is under today's sliders, even if it was playing" {
  tab = open_tab("/")
  remove_pause(tab, 2)
  tab.click("Cartoon")
  expect counter(tab).ends_with(" / 127")
  was_playing = each(false, true)
  for (button, frames, holds) in [("Undo", 149, 1), ("Redo", 127, 0)] {
    tab.type("Frame", "100")
    if was_playing { tab.click("Play") }
    tab.click(button)
    expect is_stopped_on(tab, 18, frames) and rings(tab) == holds and tab.is_disabled(button)
    expect lit_presets(tab) == ["Cartoon"]
    expect counter(open_tab("/")) == "1 / {frames}"
  }
}

test "each removal is a step of its own, and the stroke before them is undone as a stroke" {
  tab = open_tab("/")
  start_stroke(tab, [(100, 10), (300, 10)])
  for (time, x) in [(1s, 500), (500ms, 200)] {
    wait(time)
    move_through(tab, [(x, 10)])
  }

  tab.pointer_up()
  expect counter(tab).ends_with(" / 163")
  remove_pause(tab, 4)
  expect strip(tab) == "walk pause walk walk" and rows(tab) == "1–37 38–61 62–98 99–151"
  expect is_stopped_on(tab, 99, 151) and rings(tab) == 1
  remove_pause(tab, 2)
  expect strip(tab) == "walk walk" and rows(tab) == "1–69 70–122"
  for (frame, frames) in [(38, 151), (99, 163)] {
    tab.click("Undo")
    expect is_stopped_on(tab, frame, frames)
  }

  tab.click("Undo")
  expect counter(tab) == "1 / 167" and tab.is_visible("Stop")
}

test "choosing the example again is a new stroke, though it only brings back the hold" {
  tab = open_tab("/")
  remove_pause(tab, 2)
  choose_example(tab, "The pounce")
  tab.click("Undo")
  expect counter(tab) == "1 / 143" and tab.is_visible("Stop")
}

// ## A link

test "a link plays from its start, and Undo brings back your own line" {
  link = friends_link()
  tab = open_tab("/")
  choose_example(tab, "Too low, then over")
  tab.type("Frame", "40")
  tab.visit(link)
  expect strip(tab) == bounding and tab.value("Frame") == "1" and tab.is_visible("Stop")
  tab.click("Undo")
  expect strip(tab) == near_miss
}

test "Undo after a link brings back your own timing too" {
  link = friends_link()
  tab = open_tab("/")
  choose_example(tab, each("Too low, then over", "Bounding"))
  tab.type("Gravity", "50")
  own = strip(tab)
  tab.visit(link)
  tab.click("Undo")
  tab.reload()
  expect strip(tab) == own and tab.value("Gravity") == "50"
}

test "Undo and Redo go through each link's work as it was left, retimed or not" {
  visits = [(each(1, 2), each(false, true)), (2, each(false, true))]
  tab = open_tab(link_to_walk(1, 50))
  var left: List<(Text, Text)> = [ink_and_gravity(tab)]
  for i, (meters, is_retimed) in visits {
    tab.visit(link_to_walk(meters, 20 + i))
    if is_retimed { tab.type("Gravity", "{120 + i}") }
    left.push(ink_and_gravity(tab))
  }

  for i in reverse 0..visits.size {
    tab.click("Undo")
    expect ink_and_gravity(tab) == left[i]
  }

  for i in 1..=visits.size {
    tab.click("Redo")
    expect ink_and_gravity(tab) == left[i]
  }
}
