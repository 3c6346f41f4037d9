import test_tabs { css, open_tab }

import ./visitor { attribute }

with test_tabs

test "each checkbox switches its own layer" {
  tab = open_tab("/")
  for (label, layer) in [
    ("Drawn line", ".ink"),
    ("Frame marks", ".dots"),
    ("Onion skin", ".onion"),
    ("Compare with no timing", ".untimed"),
  ] {
    for _ in 0..2 {
      tab.click(label)
      expect (tab.count(css(layer)) > 0) == tab.is_checked(label)
    }
  }
}

test "the onion skin shows where the serval was on earlier frames" {
  tab = open_tab("/")
  tab.type("Frame", "66")
  earlier = visitor.serval(tab)
  tab.click("Onion skin")
  tab.type("Frame", "69")
  expect tab.count(css(".onion")) == 8
  expect attribute(tab, ".onion:has(+ .serval)", "transform") == earlier
}
