// Drawing with a pointer. pen.tests has how movements become points and holds.
import test_tabs { css, open_tab, wait }

import ./visitor {
  attribute, counter, draw, draw_one_jump, move_through, serval, start_stroke, strip,
}

with test_tabs

test "the dashed line is just where a hump becomes a jump" {
  tab = open_tab("/")
  expect attribute(tab, ".grass-tips", "d") == "M0 360H1000"
  draw(tab, [(200, 0), (300, 80), (400, 0)])
  expect strip(tab) == "walk"
  draw(tab, [(200, 0), (300, 81), (400, 0)])
  expect strip(tab) == "crouch jump squash"
}

test "holding still in the grass shows a growing pause, which lasts as long in the scene" {
  tab = open_tab("/")
  start_stroke(tab, [(400, 10), (250, 10)])
  wait(1s)
  expect tab.texts(css(".hold text")) == ["Pause 1.0 s"]
  wait(1s)
  move_through(tab, [(100, 10)])
  tab.pointer_up()
  expect strip(tab) == "walk pause walk" and counter(tab) == "1 / {29 + 48 + 29}"
  expect serval(tab) == "translate(400.0 440.0) scale(-1.0 -1)"
}

test "holding still in the air doesn't promise a pause" {
  tab = open_tab("/")
  start_stroke(tab, [(100, 10), (250, 200)])
  wait(1s)
  expect tab.count(css(".hold")) == 0
}

test "a click keeps the scene, and says how to draw" {
  tab = open_tab("/")
  draw_one_jump(tab)
  draw(tab, [(500, 200)])
  expect strip(tab) == "crouch jump squash"
  expect tab.is_visible("Keep the pointer down, and drag to draw a line.")
}

test "a stroke that leaves the field runs along its edge" {
  tab = open_tab("/")
  draw(tab, [(800, 10), (1015, -60)])
  expect attribute(tab, ".ink", "d") == "M800.0 430.0L1000.0 440.0"
}

test "a second finger doesn't disturb a stroke, and an interrupted one changes nothing" {
  tab = open_tab("/")
  tab.finger_down(css(".stage"), 100.0, 430.0)
  tab.finger_down(css(".stage"), 700.0, 100.0, finger: 2)
  tab.finger_move(css(".stage"), 800.0, 100.0, finger: 2)
  tab.finger_up(finger: 2)
  tab.finger_move(css(".stage"), 400.0, 430.0)
  tab.finger_up()
  expect strip(tab) == "walk"

  tab.finger_down(css(".stage"), 100.0, 430.0)
  tab.finger_move(css(".stage"), 400.0, 100.0)
  tab.cancel_touch()
  expect strip(tab) == "walk" and tab.count(css(".serval")) == 1
}

test "a jump's arc shows as soon as the pen clears the grass, while the old scene waits" {
  tab = open_tab("/")
  start_stroke(tab, [(100, 10), (200, 70)])
  expect tab.count(css(".stage .dots[data-kind=jump]")) == 0
  move_through(tab, [(250, 150)])
  expect tab.count(css(".stage .dots[data-kind=jump]")) == 1
  wait(1s)
  expect counter(tab) == "1 / 167"
}
