// What's stored, and what the page says of it, when the browser has little room.
import test_tabs { BrowserTab, css, open_blank_tab }

import ./visitor { choose_earlier, counter }

with test_tabs

const not_saved = "Your changes couldn't be saved on this device."
const in_the_menu = "What was saved before is now in the menu beside Undo and Redo."
const link = "/#gvwBGLSkA_9ui61-5BhkGegDABhkGbgLGBgZ0AcZoA8AGGQZiBMAhLkiTC2mpcTrGQQBGL4FFA"

// How many characters Chromium stores for a site, counting the keys.
const quota = 5 * 1024 * 1024

// Reduced motion keeps the animation still, and runs the test in Chromium, which has a quota.
fn open_still(address: Str) -> BrowserTab {
  tab = open_blank_tab()
  tab.set_reduced_motion(true)
  tab.visit(address)
  tab
}

fn leave_room(tab: BrowserTab, characters: Int) {
  tab.store(:local, "filler", "")
  used = tab.stored_keys(:local).sum(key => key.size + (tab.stored(:local, key) else "").size)
  tab.store(:local, "filler", "x".repeat(quota - used - characters))
}

fn free_the_storage(tab: BrowserTab) { tab.store(:local, "filler", none) }

test "saved work that doesn't fit in Earlier work stays saved, until there's room" {
  set_time_limit(120s)
  tab = open_still("/")
  visitor.set_length(tab, 3, 18)
  leave_room(tab, 1000)
  tab.visit(link)
  visitor.remove_pause(tab, 2)
  expect counter(tab) == "24 / 71" and tab.is_visible(not_saved)
  expect counter(open_still("/")) == "1 / 176"
  expect not tab.is_visible(in_the_menu) and not tab.is_visible("Earlier work")

  free_the_storage(tab)
  tab.click("Moon")
  expect tab.is_visible(in_the_menu) and not tab.is_visible(not_saved)
  later = open_still("/")
  expect visitor.rows(later) == visitor.rows(tab) and later.value("Gravity") == "17"
  choose_earlier(later, 1)
  expect counter(later) == "1 / 176"
}
