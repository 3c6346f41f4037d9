import test_tabs { css, open_blank_tab, open_tab, wait }

import ./visitor { counter, serval }

with test_tabs

// The first example has walks of 27 and 24 frames, a pause of 20, jumps of 37 and 27, and two
// crouches of 9 and squashes of 7.
test "it plays at 24 frames a second, or more slowly if that's chosen" {
  tab = open_tab("/")
  wait(1050ms)
  expect counter(tab) == "26 / 167"
  tab.type("Playback speed", "Quarter speed")
  wait(2s)
  expect counter(tab) == "38 / 167"
  tab.click("Stop")
  wait(1s)
  expect counter(tab) == "38 / 167"
}

test "it holds the last frame for half a second, and then loops" {
  tab = open_tab("/")
  tab.type("Frame", "167")
  tab.click("Play")
  wait(500ms)
  expect counter(tab) == "167 / 167"
  wait(550ms)
  expect counter(tab) == "13 / 167"
}

test "stepping stops the animation, moves the serval, and wraps round" {
  tab = open_tab("/")
  tab.click("Previous frame")
  wait(1s)
  expect counter(tab) == "167 / 167" and serval(tab) == "translate(910.0 440.0) scale(1.0 -1)"
  tab.click("Next frame")
  expect counter(tab) == "1 / 167" and serval(tab) == "translate(90.0 440.0) scale(1.0 -1)"
}

test "it waits to be played for someone who prefers less motion" {
  tab = open_blank_tab()
  tab.set_reduced_motion(true)
  tab.visit("/")
  wait(1s)
  expect counter(tab) == "1 / 167" and tab.is_visible("Play")
}

test "each action's share of the timeline is its share of the frames" {
  tab = open_tab("/")
  frame_width = tab.bounding_box(css(".strip")).width / 167.0
  expect tab.bounding_boxes(css(".strip div")).map(box => (box.width / frame_width).round())
    == [27.0, 20.0, 9.0, 37.0, 7.0, 9.0, 27.0, 7.0, 24.0]
}

test "a tab that was hidden for a while goes on from about where it was" {
  tab = open_tab("/")
  tab.hide()
  wait(3s)
  tab.show()
  wait(100ms)
  expect ["3 / 167", "4 / 167", "5 / 167"].has(counter(tab))
}
