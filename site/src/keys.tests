import test_tabs { css, open_tab }

import ./visitor { counter, strip }

with test_tabs

test "Space plays and stops, and the arrows step" {
  tab = open_tab("/")
  tab.press("space")
  expect tab.is_visible("Play")
  for key in ["right", "right", "left"] { tab.press(key) }
  expect counter(tab) == "2 / 167"
  tab.click("Jump, frames 57 to 93")
  tab.press("right")
  expect counter(tab) == "58 / 167"
}

test "a control that has the focus keeps its own keys" {
  tab = open_tab("/")
  tab.press_in("Onion skin", "space")
  tab.press_in("Moon", "space")
  tab.press_in("Gravity", "right")
  expect tab.is_checked("Onion skin") and tab.value("Gravity") == "18" and tab.is_visible("Stop")
}

test "Escape gives up a stroke, and a finished one can be undone and redone" {
  tab = open_tab("/")
  first = strip(tab)
  visitor.start_stroke(tab, [(100, 10), (500, 10)])
  tab.press("escape")
  tab.pointer_up()
  expect strip(tab) == first

  visitor.draw_one_jump(tab)
  tab.press("ctrl+z")
  expect strip(tab) == first
  tab.press("ctrl+shift+z")
  expect strip(tab) == "crouch jump squash"
}

test "the help lists the keys, and Escape closes it" {
  tab = open_tab("/")
  tab.click("Help")
  expect tab.is_visible("Give up a stroke") and tab.is_visible("Time one action by hand")
  expect tab.has_text(css("dialog"), "press Remove pause in the close-up")
  tab.press("escape")
  expect not tab.is_visible("Give up a stroke")
}
