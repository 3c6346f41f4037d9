import test_tabs { BrowserTab, css, open_tab }

import ./visitor {
  choose_row, counter, draw, enter_length, is_stopped_on, marked, open_phone, set_length,
}

with test_tabs

test "the page opens on an example that has two jumps" {
  tab = open_tab("/")
  expect tab.count(css(".stage .dots[data-kind=jump]")) == 2
}

test "the steps in README.md give the frames that it says" {
  tab = open_tab("/")
  expect counter(tab) == "1 / 167"
  tab.click("Jump, frames 57 to 93")
  expect is_stopped_on(tab, 57, 167)
  enter_length(tab, "49")
  expect is_stopped_on(tab, 57, 179)
  tab.click("Pause, frames 28 to 47")
  tab.click("Remove pause")
  expect is_stopped_on(tab, 28, 155)
  tab.click("Moon")
  expect counter(tab).ends_with(" / 244") and marked(tab) == [3]
  tab.click("Play")
  expect tab.is_visible("Stop")
}

test "the chart is beside the field on a wide screen, and nothing spills off a narrow one" {
  tab = open_tab("/")
  (stage, chart) = (tab.bounding_box(css(".stage")), tab.bounding_box(css(".chart")))
  expect chart.x >= stage.x + stage.width and chart.y <= stage.y
  for width in [340, 390, 900] {
    tab.resize(width, 800)
    expect not tab.overflows_horizontally(css("html, .panel"))
  }
}

test "no run of clicks and keys breaks the page" {
  set_time_limit(120s)
  tab = open_tab("/")
  tab.set_frame_rate(4)
  tab.run_random_steps(40)
  expect tab.count(css(".chart-row[aria-current=true]")) == 1
}

test "every tip is on a control that the keyboard can reach, or on the label of such a control" {
  tab = open_tab("/")
  expect tab.count(css("button[data-tip], input[data-tip], label[data-tip]:has(input[data-tip])"))
    == tab.count(css("[data-tip]"))
}

// A jump that's been lowered and slowed has the longest note.
fn show_longest_note(tab: BrowserTab) {
  draw(tab, [(100, 0), (500, 400), (900, 0)])
  set_length(tab, 2, 119)
}

test "at 1400 by 900, the field, the close-up and the Timing panel show without scrolling" {
  tab = open_tab("/")
  tab.resize(1400, 900)
  if each(false, true) { set_length(tab, 2, 240) } else { show_longest_note(tab) }
  for box in tab.bounding_boxes(css("h1, .panel, .lesson p, .desk button")) {
    expect box.y >= 0.0 and box.y + box.height <= 900.0
  }
}

test "on a phone, no control is cut off, and Longer doesn't move from under a finger" {
  tab = open_phone(width: each(390, 340))
  choose_row(tab, each(4, 2))  // A jump has the longest note, and a pause the most buttons.
  before = tab.bounding_box("Longer").y - tab.bounding_box(css(".desk")).y
  tab.tap("Longer")
  expect tab.bounding_box("Longer").y - tab.bounding_box(css(".desk")).y == before
  expect not tab.overflows_horizontally(css("html, .panel"))
  for panel in [".close-up", ".dials"] {
    outer = tab.bounding_box(css(panel))
    for box in tab.bounding_boxes(css("{panel} :is(button, input)")) {
      expect outer.x <= box.x and box.x + box.width <= outer.x + outer.width
      expect outer.y <= box.y and box.y + box.height <= outer.y + outer.height
    }
  }
}

test "Help opens at its top on a small screen" {
  tab = open_tab("/")
  tab.resize(390, 700)
  tab.click("Help")
  expect tab.bounding_box(css("dialog h2")).y >= 0.0
}
