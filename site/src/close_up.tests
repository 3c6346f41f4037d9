import test_tabs { css, open_tab }
import ./visitor

with test_tabs

test "while it plays, the note sums up the scene" {
  tab = open_tab("/")
  expect tab.is_visible(
    "This line has 2 walks, 1 pause and 2 jumps. That takes 167 frames, or 7.0\u{a0}s."
  )
}

test "when it's stopped, the note gives the figures of the current action" {
  tab = open_tab("/")
  for (frame, caption, title, words) in [
    (27, "Walk 27 of 27", "Slow in, slow out", "walks 1.40\u{a0}m in 27 frames"),
    (28, "Pause 1 of 20", "The moving hold", "listens for 0.8\u{a0}s."),
    (50, "Crouch 3 of 9", "Anticipation", "These 9 frames"),
    (93, "Jump 37 of 37", "Arcs and hang time", "so 19 of its 37 frames"),
    (94, "Squash 1 of 7", "Squash and stretch", "in 7 frames"),
  ] {
    tab.type("Frame", "{frame}")
    expect tab.texts(css("figcaption")) == [caption] and tab.texts(css(".lesson h2")) == [title]
    expect tab.has_text(css(".lesson"), words)
  }
}

test "the note says when a hump was too low, or too high" {
  tab = open_tab("/")
  visitor.draw(tab, [(100, 0), (200, 65), (300, 0), (400, 400), (550, 0)])
  tab.click("Stop")
  expect tab.has_text(
    css(".lesson"),
    "only rises to 0.65\u{a0}m, and the grass is 0.80\u{a0}m tall",
  )
  tab.click(css(".chart-row[data-kind=jump]"))
  expect tab.has_text(css(".lesson"), "2.50\u{a0}m long and 3.20\u{a0}m high, which is all")
}

test "the close-up has the same pose as the serval on the field" {
  tab = open_tab("/")
  tab.type("Frame", "75")
  expect visitor.attribute(tab, "figure g path:first-child", "d")
    == visitor.attribute(tab, ".serval path:first-child", "d")
}

test "the close-up's ground reaches its caption, however tall a narrow screen makes it" {
  tab = open_tab("/")
  for width in [1280, 390, 340, 280] {
    tab.resize(width, 800)
    (ground, caption) = (tab.bounding_box(css("figure rect")), tab.bounding_box(css("figcaption")))
    expect ground.y + ground.height >= caption.y
  }
}

test "a walk's note can't break 0.80 m over two lines" {
  tab = open_tab("/")
  tab.resize(1400, 900)
  tab.type("Frame", "10")
  expect tab.has_text(css(".lesson"), "the grass is 0.80\u{a0}m tall")
}

test "a hand-timed action's note says so, and gives the frames that it would get automatically" {
  tab = open_tab("/")
  for (row, frames, opening, automatic) in [
    (1, 6, "So the serval walks 1.40\u{a0}m. It takes 6 frames,", 27),
    (2, 60, "The serval listens for 2.5\u{a0}s.", 20),
    (3, 18, "These 18 frames", 9),
    (4, 49, "so 25 of its 49 frames", 37),
    (5, 10, "in 10 frames", 7),
    (6, 4, "These 4 frames", 9),
  ] {
    visitor.choose_row(tab, row)
    before = tab.texts(css(".lesson p")).join("")
    expect not before.contains("by hand") and before.contains("The pen rested") == (row == 2)
    visitor.enter_length(tab, "{frames}")
    note = tab.texts(css(".lesson p")).join("")
    expect tab.has_text(css(".lesson"), opening) and not note.contains("The pen rested")
    expect note.contains("It's timed by hand, and would get {automatic} frames automatically.")
    expect note.contains("of Earth's gravity") == (row == 4)
  }

  tab.click("Cartoon")
  expect tab.has_text(css(".lesson"), "would get 20 frames automatically")
}

// The jump is 2.638 m high. At 49 frames it falls for a second, so gravity is 5.276 m/s².
test "a hand-timed jump's note gives its gravity, whatever the slider says" {
  tab = open_tab("/")
  tab.click(each("Lifelike", "Moon"))
  for (frames, percent) in [(49, 54), (37, 96), (121, 9), (7, 3442)] {
    visitor.set_length(tab, 4, frames)
    expect tab.has_text(css(".lesson"), "stands for {percent}% of Earth's gravity.")
  }
}
