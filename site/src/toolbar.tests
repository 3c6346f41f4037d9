import test_tabs { open_tab }

import ./visitor { choose_example, downloaded_frames, strip }

with test_tabs

test "the download has each frame once, at its time and in its place" {
  tab = open_tab("/")
  visitor.draw_one_jump(tab)
  tab.type("Squash length", "14")
  tab.click("Download")
  expect tab.downloads().map(file => file.name) == ["pouncing-line.svg"]

  frames = downloaded_frames(tab)
  expect frames.size == 48 and frames.all(frame => frame.contains(`dur="2s"`))
  expect frames[21].contains(`keyTimes="0;0.4375;0.4583`)
  expect frames[21].contains("translate(320.0 320.0)")
}

test "an animation of over a minute isn't downloaded, and the page says why" {
  tab = open_tab("/")
  visitor.draw(tab, List.filled_by(12, i => (50 + i % 2 * 900, 10)))
  tab.click("Download")
  expect tab.downloads().is_empty()
  expect tab.is_visible("Only an animation of up to a minute can be downloaded.")
}

test "hand-timed lengths are downloaded, and count toward the minute" {
  set_time_limit(120s)
  tab = open_tab("/")
  for (row, frames) in [(1, 480), (2, 240), (4, 121), (7, 121), (9, 447)] {
    visitor.set_length(tab, row, frames)
  }

  tab.click("Download")
  expect tab.downloads().is_empty()
  expect tab.is_visible("Only an animation of up to a minute can be downloaded.")

  tab.click("Shorter")
  tab.click("Download")
  frames = downloaded_frames(tab)
  expect frames.size == 1440 and frames.all(frame => frame.contains(`dur="60s"`))
  expect frames[480 + 240 + 9 + 60].contains("translate(395.0 176.2)")
}

const copied = "Copied a link to this animation."
const not_copied = "This browser wouldn't copy the link, so it's in the address bar."

type RefusingCopier {}

RefusingCopier is Copier {
  fn write(self, _text: Str) -> Copier.write { :refused }
}

test "a link that's copied is a whole address, and the page's own stays as it was" {
  tab = open_tab("/")
  tab.click("Copy link")
  link = tab.copied() else panic("nothing was copied")
  expect link.starts_with("http") and link.contains("/#") and tab.address() == "/"
  expect tab.is_visible(copied) and not tab.is_visible(not_copied)
}

test "if the clipboard is refused, the link is in the address bar" with Copier = RefusingCopier {} {
  tab = open_tab("/")
  choose_example(tab, "Too low, then over")
  for gravity in ["50", "60"] {
    tab.type("Gravity", gravity)
    expect tab.address() == "/"
    tab.click("Copy link")
    expect tab.is_visible(not_copied) and not tab.is_visible(copied) and tab.copied() is none

    friend = open_tab(tab.address(), browser: "friend")
    expect strip(friend) == "walk pause crouch jump squash walk"
      and friend.value("Gravity") == gravity
  }
}

test "a refused copy keeps the frame that was being looked at, and what can be redone"
    with Copier = RefusingCopier {} {
  tab = open_tab("/")
  choose_example(tab, "Bounding")
  tab.click("Undo")
  tab.type("Frame", "75")
  tab.click("Copy link")
  expect tab.is_visible(not_copied)
  expect tab.is_disabled("Undo") and tab.is_enabled("Redo")
  expect visitor.counter(tab) == "75 / 167" and tab.is_visible("Play")
}
