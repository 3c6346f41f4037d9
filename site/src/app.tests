import test_tabs { css, open_tab }

with test_tabs

test "the page opens on an example that has two jumps" {
  tab = open_tab("/")
  expect tab.count(css(".stage .dots[data-kind=jump]")) == 2
}

test "the chart is beside the field on a wide screen, and nothing spills off a narrow one" {
  tab = open_tab("/")
  (stage, chart) = (tab.bounding_box(css(".stage")), tab.bounding_box(css(".chart")))
  expect chart.x >= stage.x + stage.width and chart.y <= stage.y
  for width in [340, 390, 900] {
    tab.resize(width, 800)
    expect not tab.overflows_horizontally(css("html, .panel"))
  }
}

test "no run of clicks and keys breaks the page" {
  set_time_limit(120s)
  tab = open_tab("/")
  tab.set_frame_rate(4)
  tab.run_random_steps(40)
  expect tab.count(css(".chart-row[aria-current=true]")) == 1
}

test "every tip is on a control that the keyboard can reach, or on the label of such a control" {
  tab = open_tab("/")
  expect tab.count(css("button[data-tip], input[data-tip], label[data-tip]:has(input[data-tip])"))
    == tab.count(css("[data-tip]"))
}
