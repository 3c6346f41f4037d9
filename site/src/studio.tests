import json
import random
import test_tabs { BrowserTab, css, open_blank_tab, open_tab }

import ./shelf { Shelf }
import ./sketches { pounce_with }
import ./visitor {
  bounding, choose_earlier, choose_example, friends_link, ink_and_gravity, link_to_walk, near_miss,
  strip,
}

with test_tabs

test "the line and its timing outlast a reload" {
  tab = open_tab("/")
  choose_example(tab, "Too low, then over")
  tab.type("Gravity", "50")
  tab.reload()
  expect strip(tab) == near_miss and tab.value("Gravity") == "50"
}

test "the page works if what's saved is damaged, and nothing more can be saved" {
  tab = open_blank_tab()
  tab.store(:local, "work", `{"line":[]}`)
  tab.set_storage_full(true)
  tab.visit("/")
  expect visitor.counter(tab) == "1 / 167"
  choose_example(tab, "Bounding")
  expect strip(tab) == bounding
}

test "two tabs keep their own work, and the latest change is the one that's saved" {
  (first, second) = (open_tab("/"), open_tab("/"))
  choose_example(first, "Bounding")
  choose_example(second, "Too low, then over")
  first.type("Gravity", "50")
  expect strip(first) == bounding and strip(second) == near_miss
  expect strip(open_tab("/")) == bounding
}

test "your work isn't lost if you retime a friend's link, or an old tab" {
  (tab, other) = (open_tab("/"), open_tab(each(friends_link(), "/")))
  choose_example(tab, "Too low, then over")
  tab.type("Gravity", "50")
  tab.close()
  other.click("Cartoon")
  other.reload()
  expect strip(other) != near_miss and other.is_visible("Earlier work")
  choose_earlier(other, 1)
  other.reload()
  expect strip(other) == near_miss and other.value("Gravity") == "50"

  // The work that made way for it is kept in turn.
  choose_earlier(other, 1)
  expect other.value("Gravity") == "190"
  expect other.is_visible("What was saved before is now in the menu beside Undo and Redo.")
  other.click("Earlier work")
  expect other.texts(css("[role=menuitem]"))[0] == "2 walks, 1 pause and 1 jump, in 6.5 s"
}

type Deed = retime | retime_a_link | choose_a_line | undo | redo

// Bringing work back changes what's saved, so this tries it on a copy of the browser's storage.
fn latest_set_aside(tab: BrowserTab, browser: Str) -> (Text, Text) {
  later = open_blank_tab(browser: browser)
  later.store(:local, "earlier", tab.stored(:local, "earlier") else "")
  later.visit("/")
  choose_earlier(later, 1)
  found = ink_and_gravity(later)
  later.close()
  found
}

test "whatever two tabs do, saved work is changed by someone who can see it, or else it's kept" {
  set_time_limit(120s)
  tabs = [open_tab("/"), open_tab("/")]
  tabs[0].type("Gravity", "99")
  var chance = random.new(each(1, 2, 3)), latest = ink_and_gravity(tabs[0])
  for i in 0..30 {
    (tab, deed) = (tabs[chance.below(2)], Deed.all[chance.below(Deed.all.size)])
    if deed is :undo and tab.is_disabled("Undo") { continue }
    if deed is :redo and tab.is_disabled("Redo") { continue }
    if deed is :retime_a_link { tab.visit(link_to_walk(1 + chance.below(3), 20 + i)) }
    before = ink_and_gravity(tab)
    match deed {
      :retime | :retime_a_link => tab.type("Gravity", "{120 + i}")
      :choose_a_line => choose_example(tab, "Bounding")
      :undo => tab.click("Undo")
      :redo => tab.click("Redo")
    }

    if latest != before and latest != ink_and_gravity(tab) {
      expect latest_set_aside(tab, "copy {i}") == latest
    }

    latest = ink_and_gravity(tab)
  }

  expect ink_and_gravity(open_tab("/")) == latest
}

test "changing your own work sets nothing aside, even if it can't be saved" {
  tab = open_tab(each("/", link_to_walk(1, 50)))
  choose_example(tab, "Bounding")
  tab.reload()
  tab.set_storage_full(each(false, true))
  for gravity in ["60", "70"] { tab.type("Gravity", gravity) }
  tab.visit(link_to_walk(2, 50))
  tab.click("Undo")
  expect not tab.is_visible("Earlier work")
}

test "saved or earlier work with a length that doesn't fit opens without it, and can be linked" {
  damaged = pounce_with([(2, 18), (3, 48), (9, 9)])
  tab = open_blank_tab()
  is_earlier = each(false, true)
  if is_earlier {
    tab.store(:local, "earlier", json.encode(Shelf { pieces: [damaged] }))
  } else {
    tab.store(:local, "work", json.encode(damaged))
  }

  tab.visit("/")
  if is_earlier { choose_earlier(tab, 1) }
  expect visitor.counter(tab) == "1 / 176"
  expect visitor.counter(open_tab(visitor.copy_link(tab), browser: "friend")) == "1 / 176"
}

test "if two tabs set lengths in the same line, neither's are lost" {
  (first, second) = (open_tab("/"), open_tab("/"))
  visitor.set_length(first, 3, 18)
  visitor.set_length(second, 6, 4)
  later = open_tab("/")
  expect visitor.marked(first) == [3] and visitor.marked(later) == [6]
  choose_earlier(later, 1)
  expect visitor.marked(later) == [3]
}

test "if one tab removes a pause while another times it, neither's work is lost" {
  (first, second) = (open_tab("/"), open_tab("/"))
  visitor.set_length(first, 2, 60)
  visitor.remove_pause(second, 2)
  later = open_tab("/")
  expect visitor.counter(first) == "28 / 207" and visitor.counter(later) == "1 / 143"
  choose_earlier(later, 1)
  expect visitor.counter(later) == "1 / 207"
}
