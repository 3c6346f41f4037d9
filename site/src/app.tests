import test_tabs { css, open_tab }

with test_tabs

test "the page opens on an example that has two jumps" {
  tab = open_tab("/")
  expect tab.count(css(".stage .dots[data-kind=jump]")) == 2
}
