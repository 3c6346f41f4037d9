import test_tabs { css, open_tab, wait }

import ./visitor { attribute }

with test_tabs

test "each checkbox switches its own layer" {
  tab = open_tab("/")
  for (label, layer) in [
    ("Drawn line", ".ink"),
    ("Frame marks", ".dots"),
    ("Onion skin", ".onion"),
    ("Compare with no timing", ".untimed"),
  ] {
    for _ in 0..2 {
      tab.click(label)
      expect (tab.count(css(layer)) > 0) == tab.is_checked(label)
    }
  }
}

test "the onion skin shows where the serval was on earlier frames" {
  tab = open_tab("/")
  tab.type("Frame", "66")
  earlier = visitor.serval(tab)
  tab.click("Onion skin")
  tab.type("Frame", "69")
  expect tab.count(css(".onion")) == 8
  expect attribute(tab, ".onion:has(+ .serval)", "transform") == earlier
}

test "the untimed serval finishes with the timed one, at the end of the drawn line" {
  tab = open_tab("/")
  tab.click("Compare with no timing")
  tab.type("Frame", "167")
  expect attribute(tab, ".untimed", "transform") == "translate(910.0 430.0) scale(1.0 -1)"
}

test "the keyboard can find out what the onion skin is" {
  tab = open_tab("/")
  tab.click("Stop")
  tab.press_in("Frame marks", "tab")
  wait(1s)
  expect tab.is_visible("Shows earlier drawings, as if through thin paper")
}
