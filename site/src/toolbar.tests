import test_tabs { open_tab }

import ./visitor { downloaded_frames }

with test_tabs

test "the download has each frame once, at its time and in its place" {
  tab = open_tab("/")
  visitor.draw_one_jump(tab)
  tab.type("Squash length", "14")
  tab.click("Download")
  expect tab.downloads().map(file => file.name) == ["pouncing-line.svg"]

  frames = downloaded_frames(tab)
  expect frames.size == 48 and frames.all(frame => frame.contains(`dur="2s"`))
  expect frames[21].contains(`keyTimes="0;0.4375;0.4583`)
  expect frames[21].contains("translate(320.0 320.0)")
}

test "an animation of over a minute isn't downloaded, and the page says why" {
  tab = open_tab("/")
  visitor.draw(tab, List.filled_by(12, i => (50 + i % 2 * 900, 10)))
  tab.click("Download")
  expect tab.downloads().is_empty()
  expect tab.is_visible("Only an animation of up to a minute can be downloaded.")
}

test "hand-timed lengths are downloaded, and count toward the minute" {
  set_time_limit(120s)
  tab = open_tab("/")
  for (row, frames) in [(1, 480), (2, 240), (4, 121), (7, 121), (9, 447)] {
    visitor.set_length(tab, row, frames)
  }

  tab.click("Download")
  expect tab.downloads().is_empty()
  expect tab.is_visible("Only an animation of up to a minute can be downloaded.")

  tab.click("Shorter")
  tab.click("Download")
  frames = downloaded_frames(tab)
  expect frames.size == 1440 and frames.all(frame => frame.contains(`dur="60s"`))
  expect frames[480 + 240 + 9 + 60].contains("translate(395.0 176.2)")
}
