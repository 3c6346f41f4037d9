// Taking out a pause on the page. heirs.tests has which lengths are kept, and undo.tests has Undo.
import test_tabs { BrowserTab, css, open_tab, wait }

import ./sketches { pounce_with }
import ./visitor {
  attribute, choose_row, copy_link, counter, downloaded_frames, is_stopped_on, link_to, lit_presets,
  marked, move_through, old_link, open_phone, place_in, remove_pause, rings, rows, serval,
  set_both_crouches, set_length, start_stroke, strip, tab_to,
}

with test_tabs

// Where the serval is on a frame, in centimeters.
fn spot_on(tab: BrowserTab, frame: Int) -> F64 {
  tab.type("Frame", "{frame}")
  place_in(serval(tab), "translate(", ")").x
}

// Draws through the points, holds still for a second, and goes on to `end`.
fn draw_with_hold(tab: BrowserTab, points: [(Int, Int)], end: (Int, Int)) {
  start_stroke(tab, points)
  wait(1s)
  move_through(tab, [end])
  tab.pointer_up()
}

test "Remove pause is there only while the animation is stopped on a pause" {
  tab = open_tab("/")
  for (frame, is_there) in [(27, false), (28, true), (47, true), (48, false), (40, true)] {
    tab.type("Frame", "{frame}")
    expect tab.is_visible(css(".close-up button", text: "Remove pause")) == is_there
  }

  tab.click("Play")
  expect tab.has_text(css("figcaption"), "Pause") and not tab.is_visible("Remove pause")
}

test "without its pause, the pounce's first jump finds its own foot" {
  tab = open_tab("/")
  tab.type("Frame", "40")
  ink = attribute(tab, ".ink", "d")
  expect rings(tab) == 1
  tab.click("Remove pause")
  expect strip(tab) == "walk crouch jump squash crouch jump squash walk"
  expect rows(tab) == "1–23 24–32 33–69 70–76 77–85 86–112 113–119 120–143"
  expect is_stopped_on(tab, 28, 143) and rings(tab) == 0 and not tab.is_visible("Remove pause")
  expect attribute(tab, ".ink", "d") == ink
  expect spot_on(tab, 33) == 203.5 and spot_on(tab, 69) == 560.0
}

test "two walks that go the same way become one" {
  tab = open_tab("/")
  draw_with_hold(tab, [(100, 10), (300, 10)], (500, 10))
  expect rows(tab) == "1–37 38–61 62–98"
  remove_pause(tab, 2)
  expect strip(tab) == "walk" and is_stopped_on(tab, 38, 69)
  expect spot_on(tab, 1) == 100.0 and spot_on(tab, 69) == 500.0
}

test "a slip becomes a run-out, and the playhead goes to the last frame if there are too few" {
  tab = open_tab("/")
  draw_with_hold(tab, [(100, 10), (200, 200), (300, 10)], (310, 10))
  expect strip(tab) == "crouch jump squash pause" and spot_on(tab, 71) == 300.0
  tab.click("Remove pause")
  expect is_stopped_on(tab, 47, 47)
  for (button, frame, frames) in [("Undo", 48, 71), ("Redo", 47, 47)] {
    tab.click(button)
    expect is_stopped_on(tab, frame, frames)
  }

  expect spot_on(tab, 40) == 310.0
}

test "a line that was only a pause becomes a walk over its slips" {
  tab = open_tab("/")
  draw_with_hold(tab, [(282, 10), (300, 10)], (318, 10))
  expect strip(tab) == "pause" and rows(tab) == "1–24"
  remove_pause(tab, 1)
  expect strip(tab) == "walk" and is_stopped_on(tab, 1, 10)
  expect spot_on(tab, 1) == 282.0 and spot_on(tab, 10) == 318.0
}

test "the other actions keep their lengths, and Undo brings back the pause's too" {
  tab = open_tab("/")
  set_both_crouches(tab)
  set_length(tab, 1, 30)
  set_length(tab, 2, 60)
  before = tab.stored(:local, "work")
  tab.click("Remove pause")
  after = "1–30 31–48 49–85 86–92 93–96 97–123 124–130 131–154"
  expect rows(tab) == after and marked(tab) == [1, 2, 5] and is_stopped_on(tab, 31, 154)

  // The crouch has the pause's old number, but setting it isn't part of that run.
  tab.click("Longer")
  tab.click("Undo")
  expect rows(tab) == after
  tab.click("Undo")
  expect marked(tab) == [1, 2, 3, 6] and is_stopped_on(tab, 31, 214)
  expect tab.stored(:local, "work") == before
  tab.click("Redo")
  expect rows(tab) == after and marked(tab) == [1, 2, 5]
}

test "a number that was being typed for the pause goes to no other action" {
  tab = open_tab("/")
  choose_row(tab, 2)
  tab.type("Length", "30")
  tab.click("Remove pause")
  expect is_stopped_on(tab, 28, 143) and marked(tab) == [] and tab.value("Length") == "9"
  tab.click("Undo")
  expect is_stopped_on(tab, 28, 177)
}

test "a pause can be removed with the keyboard alone, which leaves the focus in the Length box" {
  tab = open_tab("/")
  tab.resize(1400, 900)
  tab.press("space")
  for _ in 1..40 { tab.press("right") }
  tab_to(tab, "Remove pause", "tab")
  tab.press(each("space", "enter"))
  expect counter(tab) == "28 / 143" and tab.is_visible("Play")
  expect tab.is_focused("Length") and tab.value("Length") == "9"
  tab.press("ctrl+z")
  expect counter(tab) == "28 / 167" and tab.value("Length") == "20"
}

test "the shortcuts still work after a click on Remove pause has taken that button away" {
  tab = open_tab("/")
  tab.resize(1400, 900)
  remove_pause(tab, 2)
  tab.press("right")
  expect counter(tab) == "29 / 143"
  tab.press("ctrl+z")
  expect counter(tab) == "28 / 167"
}

test "a finger removes a pause, even straight from the box, and doesn't bring up the keyboard" {
  tab = open_phone()
  tab.tap("Pause, frames 28 to 47")
  is_typing = each(false, true)
  if is_typing { tab.type("Length", "60") }
  tab.tap("Remove pause")
  expect counter(tab) == "28 / 143" and marked(tab) == []
  expect not tab.is_focused("Length")
}

test "a line without its pause is saved, linked and downloaded, and a link's removal is a change" {
  set_time_limit(120s)
  tab = open_tab("/")
  remove_pause(tab, 2)
  tab.reload()
  for later in [tab, open_tab(copy_link(tab), browser: "friend")] {
    expect counter(later) == "1 / 143" and later.count(css(".stage .hold")) == 0
  }

  tab.click("Download")
  expect downloaded_frames(tab).size == 143

  tab.visit(old_link)
  expect counter(tab) == "1 / 95" and not tab.is_visible("Earlier work")
  remove_pause(tab, 2)
  expect counter(tab) == "24 / 71" and tab.is_visible("Play") and tab.address() == "/"
  tab.reload()
  expect counter(tab) == "1 / 71"
  expect lit_presets(tab) == ["Cartoon"]
  tab.click("Earlier work")
  expect tab.texts(css("[role=menuitem]")) == ["2 walks, 0 pauses and 2 jumps, in 6.0 s"]
}

test "the lengths that outlast a removal outlast a reload too, and go with a link" {
  tab = open_tab(link_to(pounce_with([(1, 60), (2, 18), (8, 30)])))
  remove_pause(tab, 2)
  tab.reload()
  for later in [tab, open_tab(copy_link(tab), browser: "friend")] {
    expect rows(later) == "1–23 24–41 42–78 79–85 86–94 95–121 122–128 129–158"
    expect marked(later) == [2, 8]
  }
}
