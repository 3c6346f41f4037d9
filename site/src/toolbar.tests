import test_tabs { open_tab }

import ./visitor { choose_example, strip }

with test_tabs

test "a line that was replaced can be brought back" {
  tab = open_tab("/")
  first = strip(tab)
  expect tab.is_disabled("Undo line") and tab.is_disabled("Redo line")
  choose_example(tab, "Too low, then over")
  choose_example(tab, "Too low, then over")
  tab.click("Undo line")
  expect strip(tab) == first and tab.is_disabled("Undo line")
  tab.click("Redo line")
  expect strip(tab) == "walk pause crouch jump squash walk"
}
