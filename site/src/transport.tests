import test_tabs { css, open_tab }

with test_tabs

test "each action's share of the timeline is its share of the frames" {
  tab = open_tab("/")
  frame_width = tab.bounding_box(css(".strip")).width / 167.0
  expect tab.bounding_boxes(css(".strip div")).map(box => (box.width / frame_width).round())
    == [27.0, 20.0, 9.0, 37.0, 7.0, 9.0, 27.0, 7.0, 24.0]
}
