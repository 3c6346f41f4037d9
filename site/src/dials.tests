import test_tabs { css, open_tab }

import ./visitor { lit_presets }

with test_tabs

test "each slider retimes its own action" {
  tab = open_tab("/")
  tab.type("Walking pace", "70")
  tab.type("Crouch length", "3")
  tab.type("Gravity", "25")
  tab.type("Squash length", "24")
  expect tab.texts(css(".reading")) == ["25% of Earth's", "3 frames", "24 frames", "70 cm/s"]
  expect tab.texts(css(".chart-row .title"))[..5]
    == ["Walk 1–53", "Pause 54–73", "Crouch 74–76", "Jump 77–147", "Squash 148–171"]
}

test "every slider works at both of its ends" {
  tab = open_tab("/")
  for label in ["Gravity", "Crouch length", "Squash length", "Walking pace"] {
    for end in ["min", "max"] {
      limit = tab.attribute(label, end) else panic("a slider has both limits")
      tab.type(label, limit)
      expect tab.attribute(label, "aria-valuetext")?.starts_with(limit) == true
    }
  }
}

test "a preset sets the sliders, and is lit until one of them moves" {
  tab = open_tab("/")
  tab.click("Moon")
  expect lit_presets(tab) == ["Moon"] and tab.value("Gravity") == "17"
  tab.type("Gravity", "18")
  expect lit_presets(tab) == []
}
