import json
import random
import test_tabs { BrowserTab, css, open_blank_tab, open_tab }

import ./shelf { Shelf }
import ./sketches { pounce_with }
import ./visitor {
  bounding, choose_earlier, choose_example, friends_link, ink_and_gravity, link_to, link_to_walk,
  lit_presets, near_miss, old_link, rows_with_both_crouches, strip,
}

with test_tabs

test "the line and its timing outlast a reload" {
  tab = open_tab("/")
  choose_example(tab, "Too low, then over")
  tab.type("Gravity", "50")
  tab.reload()
  expect strip(tab) == near_miss and tab.value("Gravity") == "50"
}

test "a link shows a friend's work, and looking at it doesn't replace your own" {
  link = friends_link()
  tab = open_tab("/")
  choose_example(tab, "Too low, then over")
  tab.visit(link)
  expect strip(tab) == bounding and tab.value("Gravity") == "17"
  tab.visit("/")
  expect strip(tab) == near_miss and tab.value("Gravity") == "100"
}

test "Back from a link shows your own work again" {
  link = friends_link()
  tab = open_tab("/")
  choose_example(tab, "Too low, then over")
  tab.visit(link)
  tab.back()
  expect tab.address() == "/" and strip(tab) == near_miss and tab.value("Gravity") == "100"
  tab.type("Gravity", "50")
  expect not tab.is_visible("Earlier work")
}

test "a change to a friend's work outlasts a reload" {
  tab = open_tab(friends_link())
  tab.type("Gravity", "50")
  tab.reload()
  expect strip(tab) == bounding and tab.value("Gravity") == "50"
}

test "Back and Forward show what each address showed before" {
  tab = open_tab("/")
  if each(false, true) { tab.type("Gravity", "60") }
  var seen: List<(Text, Text)> = [ink_and_gravity(tab)]
  for meters in [1, 2] {
    tab.visit(link_to_walk(meters, 50))
    seen.push(ink_and_gravity(tab))
  }

  for i in [1, 0] {
    tab.back()
    expect ink_and_gravity(tab) == seen[i]
  }

  for i in [1, 2] {
    tab.forward()
    expect ink_and_gravity(tab) == seen[i]
  }
}

test "a link to the line that's already open still brings its timing" {
  link = friends_link()
  tab = open_tab("/")
  choose_example(tab, "Bounding")
  tab.visit(link)
  expect tab.value("Gravity") == "17"
}

test "a link that was cut short says so" {
  tab = open_tab(friends_link().first_bytes(200))
  expect tab.is_visible("That link couldn't be read. It may have been cut short.")
  expect visitor.counter(tab) == "1 / 167"
}

test "the page works if what's saved is damaged, and nothing more can be saved" {
  tab = open_blank_tab()
  tab.store(:local, "work", `{"line":[]}`)
  tab.set_storage_full(true)
  tab.visit("/")
  expect visitor.counter(tab) == "1 / 167"
  choose_example(tab, "Bounding")
  expect strip(tab) == bounding
}

test "two tabs keep their own work, and the latest change is the one that's saved" {
  (first, second) = (open_tab("/"), open_tab("/"))
  choose_example(first, "Bounding")
  choose_example(second, "Too low, then over")
  first.type("Gravity", "50")
  expect strip(first) == bounding and strip(second) == near_miss
  expect strip(open_tab("/")) == bounding
}

test "your work isn't lost if you retime a friend's link, or an old tab" {
  (tab, other) = (open_tab("/"), open_tab(each(friends_link(), "/")))
  choose_example(tab, "Too low, then over")
  tab.type("Gravity", "50")
  tab.close()
  other.click("Cartoon")
  other.reload()
  expect strip(other) != near_miss and other.is_visible("Earlier work")
  choose_earlier(other, 1)
  other.reload()
  expect strip(other) == near_miss and other.value("Gravity") == "50"

  // The work that made way for it is kept in turn.
  choose_earlier(other, 1)
  expect other.value("Gravity") == "190"
  expect other.is_visible("What was saved before is now in the menu beside Undo and Redo.")
  other.click("Earlier work")
  expect other.texts(css("[role=menuitem]"))[0] == "2 walks, 1 pause and 1 jump, in 6.5 s"
}

type Deed = retime | retime_a_link | choose_a_line | undo | redo

// Bringing work back changes what's saved, so this tries it on a copy of the browser's storage.
fn latest_set_aside(tab: BrowserTab, browser: Str) -> (Text, Text) {
  later = open_blank_tab(browser: browser)
  later.store(:local, "earlier", tab.stored(:local, "earlier") else "")
  later.visit("/")
  choose_earlier(later, 1)
  found = ink_and_gravity(later)
  later.close()
  found
}

test "whatever two tabs do, saved work is changed by someone who can see it, or else it's kept" {
  set_time_limit(120s)
  tabs = [open_tab("/"), open_tab("/")]
  tabs[0].type("Gravity", "99")
  var chance = random.new(each(1, 2, 3)), latest = ink_and_gravity(tabs[0])
  for i in 0..30 {
    (tab, deed) = (tabs[chance.below(2)], Deed.all[chance.below(Deed.all.size)])
    if deed is :undo and tab.is_disabled("Undo") { continue }
    if deed is :redo and tab.is_disabled("Redo") { continue }
    if deed is :retime_a_link { tab.visit(link_to_walk(1 + chance.below(3), 20 + i)) }
    before = ink_and_gravity(tab)
    match deed {
      :retime | :retime_a_link => tab.type("Gravity", "{120 + i}")
      :choose_a_line => choose_example(tab, "Bounding")
      :undo => tab.click("Undo")
      :redo => tab.click("Redo")
    }

    if latest != before and latest != ink_and_gravity(tab) {
      expect latest_set_aside(tab, "copy {i}") == latest
    }

    latest = ink_and_gravity(tab)
  }

  expect ink_and_gravity(open_tab("/")) == latest
}

test "changing your own work sets nothing aside, even if it can't be saved" {
  tab = open_tab(each("/", link_to_walk(1, 50)))
  choose_example(tab, "Bounding")
  tab.reload()
  tab.set_storage_full(each(false, true))
  for gravity in ["60", "70"] { tab.type("Gravity", gravity) }
  tab.visit(link_to_walk(2, 50))
  tab.click("Undo")
  expect not tab.is_visible("Earlier work")
}

// Both hold the same line: a walk, a low hop, a walk, and a leap with a run-out of 6 cm.
const first_link = "/#gvwBGLSoA_9ui61-5Bm8Ahn0AQAZvAIZuAsAGYQDGawNABm8AhmgDwAZvAIZWBsAGdAHGUAfABhkGSgjABhkGWQjAIS5IkwtpqXE6xiWGGQHCQ"
const first_save = `{"line":[{"x":500,"height":700,"hold":0},{"x":3000,"height":700,"hold":0},{"x":3500,"height":900,"hold":0},{"x":4000,"height":700,"hold":0},{"x":7000,"height":700,"hold":0},{"x":8000,"height":2000,"hold":0},{"x":9000,"height":100,"hold":0},{"x":9060,"height":100,"hold":0}],"timing":{"gravity":100,"crouch":9,"squash":7,"pace":150}}`

test "work and links from the page's first version open, and are read by today's rules" {
  tab = open_blank_tab()
  is_saved = each(true, false)
  if is_saved { tab.store(:local, "work", first_save) }
  tab.visit(if is_saved { "/" } else { first_link })
  expect strip(tab) == "walk crouch jump squash walk crouch jump squash"
  expect visitor.counter(tab) == "1 / {45 + 37 + 53 + 47}"
}

// Both hold a line with a ledge of 105 cm before its only jump.
const ledge_link = "/#gvwBGLSnA_9ui61-5BmQARn0AQAZkAEZ0AcAGbwCGQIIABm8AhkcDAAZ0AcZ2A4AGGQZlBEAGGQZcBcAhLkiTC2mpcTrGJYYZAcJ"
const ledge_save = `{"line":[{"x":500,"height":400,"hold":0},{"x":2000,"height":400,"hold":0},{"x":2050,"height":700,"hold":0},{"x":3100,"height":700,"hold":0},{"x":3800,"height":2000,"hold":0},{"x":4500,"height":100,"hold":0},{"x":6000,"height":100,"hold":0}],"timing":{"gravity":100,"crouch":9,"squash":7,"pace":150}}`

test "old work and links whose first jump flew over a ledge open, and walk it" {
  tab = open_blank_tab()
  is_saved = each(true, false)
  if is_saved { tab.store(:local, "work", ledge_save) }
  tab.visit(if is_saved { "/" } else { ledge_link })
  expect visitor.attribute(tab, ".pins", "d") == "M310.0 448.0l6 10h-12ZM450.0 448.0l6 10h-12Z"
  expect visitor.counter(tab) == "1 / 122"
}

test "saved or earlier work with a length that doesn't fit opens without it, and can be linked" {
  damaged = pounce_with([(2, 18), (3, 48), (9, 9)])
  tab = open_blank_tab()
  is_earlier = each(false, true)
  if is_earlier {
    tab.store(:local, "earlier", json.encode(Shelf { pieces: [damaged] }))
  } else {
    tab.store(:local, "work", json.encode(damaged))
  }

  tab.visit("/")
  if is_earlier { choose_earlier(tab, 1) }
  expect visitor.counter(tab) == "1 / 176"
  expect visitor.counter(open_tab(visitor.copy_link(tab), browser: "friend")) == "1 / 176"
}

test "earlier work from before there were lengths opens all automatic" {
  tab = open_blank_tab()
  tab.store(:local, "earlier", `{"pieces":[` + ledge_save + "]}")
  tab.visit("/")
  choose_earlier(tab, 1)
  expect visitor.counter(tab) == "1 / 122"
}

test "lengths that were set outlast a reload, and go with a link unless it's cut short" {
  tab = open_tab("/")
  visitor.set_both_crouches(tab)
  link = visitor.copy_link(tab)
  tab.reload()
  for later in [tab, open_tab(link, browser: "friend")] {
    expect visitor.rows(later) == rows_with_both_crouches and visitor.marked(later) == [3, 6]
  }

  stranger = open_tab(link.first_bytes(link.size - each(1, 4, 8)), browser: "stranger")
  expect stranger.is_visible("That link couldn't be read. It may have been cut short.")
  expect visitor.counter(stranger) == "1 / 167"
}

test "a link with a length that doesn't fit gets the same message" {
  tab = open_tab(link_to(pounce_with([each((3, 48), (9, 9))])))
  expect tab.is_visible("That link couldn't be read. It may have been cut short.")
}

test "setting a length in an old link is a change, which sets hand-timed work aside whole" {
  tab = open_tab("/")
  visitor.set_both_crouches(tab)
  tab.visit(old_link)
  expect visitor.rows(tab) == "1–23 24–47 48–67 68–90 91–95" and visitor.marked(tab) == []
  expect lit_presets(tab) == ["Cartoon"]
  visitor.set_length(tab, 2, 24)
  expect not tab.is_visible("Earlier work")
  visitor.set_length(tab, 2, 12)
  expect visitor.counter(tab) == "24 / 83" and tab.address() == "/"

  tab.reload()
  expect visitor.counter(tab) == "1 / 83"
  tab.click("Earlier work")
  expect tab.texts(css("[role=menuitem]")) == ["2 walks, 1 pause and 2 jumps, in 7.1 s"]
  tab.click(css("[role=menuitem]"))
  expect visitor.rows(tab) == rows_with_both_crouches and visitor.marked(tab) == [3, 6]
}

test "if two tabs set lengths in the same line, neither's are lost" {
  (first, second) = (open_tab("/"), open_tab("/"))
  visitor.set_length(first, 3, 18)
  visitor.set_length(second, 6, 4)
  later = open_tab("/")
  expect visitor.marked(first) == [3] and visitor.marked(later) == [6]
  choose_earlier(later, 1)
  expect visitor.marked(later) == [3]
}

test "if one tab removes a pause while another times it, neither's work is lost" {
  (first, second) = (open_tab("/"), open_tab("/"))
  visitor.set_length(first, 2, 60)
  visitor.remove_pause(second, 2)
  later = open_tab("/")
  expect visitor.counter(first) == "28 / 207" and visitor.counter(later) == "1 / 143"
  choose_earlier(later, 1)
  expect visitor.counter(later) == "1 / 207"
}
