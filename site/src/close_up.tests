import test_tabs { css, open_tab }
import ./visitor

with test_tabs

test "while it plays, the note sums up the scene" {
  tab = open_tab("/")
  expect tab.is_visible(
    "This line has 2 walks, 1 pause and 2 jumps. That takes 167 frames, or 7.0\u{a0}s."
  )
}

test "when it's stopped, the note gives the figures of the current action" {
  tab = open_tab("/")
  for (frame, caption, title, words) in [
    (27, "Walk 27 of 27", "Slow in, slow out", "walks 1.40\u{a0}m in 27 frames"),
    (28, "Pause 1 of 20", "The moving hold", "listens for 0.8\u{a0}s."),
    (50, "Crouch 3 of 9", "Anticipation", "These 9 frames"),
    (93, "Jump 37 of 37", "Arcs and hang time", "so 19 of its 37 frames"),
    (94, "Squash 1 of 7", "Squash and stretch", "in 7 frames"),
  ] {
    tab.type("Frame", "{frame}")
    expect tab.texts(css("figcaption")) == [caption] and tab.texts(css(".lesson h2")) == [title]
    expect tab.has_text(css(".lesson"), words)
  }
}

test "the note says when a hump was too low, or too high" {
  tab = open_tab("/")
  visitor.draw(tab, [(100, 0), (200, 65), (300, 0), (400, 400), (550, 0)])
  tab.click("Stop")
  expect tab.has_text(
    css(".lesson"),
    "only rises to 0.65\u{a0}m, and the grass is 0.80\u{a0}m tall",
  )
  tab.click(css(".chart-row[data-kind=jump]"))
  expect tab.has_text(css(".lesson"), "2.50\u{a0}m long and 3.20\u{a0}m high, which is all")
}

test "the close-up has the same pose as the serval on the field" {
  tab = open_tab("/")
  tab.type("Frame", "75")
  expect visitor.attribute(tab, "figure g path:first-child", "d")
    == visitor.attribute(tab, ".serval path:first-child", "d")
}

test "the close-up's ground reaches its caption, however tall a narrow screen makes it" {
  tab = open_tab("/")
  for width in [1280, 390, 340, 280] {
    tab.resize(width, 800)
    (ground, caption) = (tab.bounding_box(css("figure rect")), tab.bounding_box(css("figcaption")))
    expect ground.y + ground.height >= caption.y
  }
}

test "a walk's note can't break 0.80 m over two lines" {
  tab = open_tab("/")
  tab.resize(1400, 900)
  tab.type("Frame", "10")
  expect tab.has_text(css(".lesson"), "the grass is 0.80\u{a0}m tall")
}
