import test_tabs { css, open_tab, wait }

import ./visitor { counter, rows_with_both_crouches, strip, tab_to }

with test_tabs

test "Space plays and stops, and the arrows step" {
  tab = open_tab("/")
  tab.press("space")
  expect tab.is_visible("Play")
  for key in ["right", "right", "left"] { tab.press(key) }
  expect counter(tab) == "2 / 167"
  tab.click("Jump, frames 57 to 93")
  tab.press("right")
  expect counter(tab) == "58 / 167"
}

test "a control that has the focus keeps its own keys" {
  tab = open_tab("/")
  tab.press_in("Onion skin", "space")
  tab.press_in("Moon", "space")
  tab.press_in("Gravity", "right")
  expect tab.is_checked("Onion skin") and tab.value("Gravity") == "18" and tab.is_visible("Stop")
}

test "Escape gives up a stroke, and a finished one can be undone and redone" {
  tab = open_tab("/")
  first = strip(tab)
  visitor.start_stroke(tab, [(100, 10), (500, 10)])
  tab.press("escape")
  tab.pointer_up()
  expect strip(tab) == first

  visitor.draw_one_jump(tab)
  tab.press("ctrl+z")
  expect strip(tab) == first
  tab.press("ctrl+shift+z")
  expect strip(tab) == "crouch jump squash"
}

test "the help lists the keys, and Escape closes it" {
  tab = open_tab("/")
  tab.click("Help")
  expect tab.is_visible("Give up a stroke") and tab.is_visible("Time one action by hand")
  expect tab.has_text(css("dialog"), "press Remove pause in the close-up")
  tab.press("escape")
  expect not tab.is_visible("Give up a stroke")
}

test "both crouches can be timed with the keyboard alone, and the arrows move the box's cursor" {
  tab = open_tab("/")
  tab.resize(1400, 900)
  tab.press("space")
  for _ in 1..56 { tab.press("right") }
  tab_to(tab, "Length", "tab")
  for key in ["8", "left", "1", "right", "0", "backspace"] { tab.press(key) }
  expect tab.value("Length") == "18" and counter(tab) == "56 / 167"
  tab.press("enter")
  expect counter(tab) == "65 / 176"

  tab_to(tab, "Crouch, frames 110 to 118", "shift+tab")
  tab.press("enter")
  tab_to(tab, "Length", "tab")
  for key in ["2", "tab", "tab"] { tab.press(key) }
  tab_to(tab, "Longer", "shift+tab")
  for key in ["space", "enter"] { tab.press(key) }
  expect tab.is_focused("Longer") and tab.is_visible("Play")
  tab.press_in("Shorter", "space")
  expect visitor.rows(tab) == rows_with_both_crouches
}

test "a button that disables itself leaves the keyboard in the box, so Space doesn't then play" {
  tab = open_tab("/")
  tab.resize(1400, 900)
  visitor.set_length(tab, 3, 47)
  tab.focus(each("Longer", "Automatic"))
  for _ in 0..2 {
    tab.press("space")
    wait(100ms)
  }

  expect tab.is_visible("Play") and tab.is_focused("Length")
}

test "once a number has counted, Undo and Redo work from the box" {
  tab = open_tab("/")
  visitor.set_length(tab, 3, 18)
  tab.press("ctrl+z")
  expect counter(tab) == "48 / 167" and tab.value("Length") == "9"
  tab.press("ctrl+shift+z")
  expect counter(tab) == "48 / 176" and tab.value("Length") == "18"

  // While a number is being typed, the keys are the box's own.
  tab.type("Length", "30")
  tab.press("ctrl+z")
  expect counter(tab) == "48 / 176"
}
