import test_tabs { open_tab }

import ./visitor { choose_example, strip }

with test_tabs

test "a line that was replaced can be brought back" {
  tab = open_tab("/")
  first = strip(tab)
  expect tab.is_disabled("Undo line") and tab.is_disabled("Redo line")
  choose_example(tab, "Too low, then over")
  choose_example(tab, "Too low, then over")
  tab.click("Undo line")
  expect strip(tab) == first and tab.is_disabled("Undo line")
  tab.click("Redo line")
  expect strip(tab) == "walk pause crouch jump squash walk"
}

test "the download has each frame once, at its time and in its place" {
  tab = open_tab("/")
  visitor.draw_one_jump(tab)
  tab.type("Squash length", "14")
  tab.click("Download")
  expect tab.downloads().map(file => file.name) == ["pouncing-line.svg"]

  svg = tab.downloads()[0].text()
  frames = svg.split_text("<animate ").list()[1..]
  expect frames.size == 48 and frames.all(frame => frame.contains(`dur="2s"`))
  expect frames[21].contains(`keyTimes="0;0.4375;0.4583`)
  expect frames[21].contains("translate(320.0 320.0)")
}

test "an animation of over a minute isn't downloaded, and the page says why" {
  tab = open_tab("/")
  visitor.draw(tab, List.filled_by(12, i => (50 + i % 2 * 900, 10)))
  tab.click("Download")
  expect tab.downloads().is_empty()
  expect tab.is_visible("Only an animation of up to a minute can be downloaded.")
}
