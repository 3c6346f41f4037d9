// Undo and Redo: what makes a step, and what becomes of the sliders and the playhead.
import test_tabs { BrowserTab, open_tab }

import ./visitor { choose_example, choose_row, counter, marked, old_link, remove_pause, set_length }

with test_tabs

fn playhead(tab: BrowserTab) -> Text {
  "{if tab.is_visible("Stop") { "playing" } else { "stopped" }} {counter(tab)}"
}

test "Undo and Redo move the playhead as each kind of step calls for" {
  tab = open_tab("/")
  choose_example(tab, "There and back")
  expect counter(tab) == "1 / 215"
  set_length(tab, 3, 41)
  expect counter(tab).ends_with(" / 231")
  remove_pause(tab, 6)
  expect playhead(tab) == "stopped 120 / 205"
  set_length(tab, 1, 20)
  expect counter(tab) == "1 / 188"
  tab.visit(old_link)
  expect counter(tab) == "1 / 95"

  for expected in [
    "playing 1 / 188", "playing 1 / 205", "stopped 120 / 231", "stopped 104 / 215",
    "playing 1 / 167",
  ] {
    tab.click("Undo")
    expect playhead(tab) == expected
  }

  for expected in [
    "playing 1 / 215", "playing 1 / 231", "stopped 120 / 205", "stopped 103 / 188",
    "playing 1 / 95",
  ] {
    tab.click("Redo")
    expect playhead(tab) == expected
    if expected.ends_with("188") { expect marked(tab) == [1, 3] }
  }
}

test "Undo goes back 100 steps, and no further" {
  set_time_limit(120s)
  tab = open_tab("/")
  for press in 0..105 {
    choose_row(tab, 1 + press % 2)
    tab.click("Longer")
  }

  expect counter(tab) == "1 / 272"
  for _ in 0..100 { tab.click("Undo") }
  expect tab.is_disabled("Undo") and counter(tab) == "1 / 172"
  expect visitor.rows(tab).starts_with("1–30 31–52 ")
}
