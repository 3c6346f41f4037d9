// What's saved, what goes in Earlier work, and what the page says of it.
import json
import random
import test_tabs { BrowserTab, css, open_blank_tab, open_tab, role, wait }

import ./earlier_work { EarlierWork }
import ./examples { Example }
import ./sketches { at, pounce_with, work_of }
import ./visitor {
  bounding, choose_earlier, choose_example, copy_link, counter, friends_link, ink_and_gravity,
  link_to, link_to_walk, marked, near_miss, old_link, remove_pause, rows, set_length, strip,
}

with test_tabs

const not_saved = "Your changes couldn't be saved on this device."
const in_the_menu = "What was saved before is now in the menu beside Undo and Redo."

// ## Opening what was saved

test "the line and its timing outlast a reload" {
  tab = open_tab("/")
  choose_example(tab, "Too low, then over")
  tab.type("Gravity", "50")
  tab.reload()
  expect strip(tab) == near_miss and tab.value("Gravity") == "50"
}

test "the page works if what's saved is damaged, and nothing more can be saved" {
  tab = open_blank_tab()
  tab.store(:local, "work", `{"line":[]}`)
  tab.set_storage_full(true)
  tab.visit("/")
  expect counter(tab) == "1 / 167"
  choose_example(tab, "Bounding")
  expect strip(tab) == bounding
}

test "saved or earlier work with a length that doesn't fit opens without it, and can be linked" {
  damaged = pounce_with([(2, 18), (3, 48), (9, 9)])
  tab = open_blank_tab()
  is_earlier = each(false, true)
  if is_earlier {
    tab.store(:local, "earlier", json.encode(EarlierWork { pieces: [damaged] }))
  } else {
    tab.store(:local, "work", json.encode(damaged))
  }

  tab.visit("/")
  if is_earlier { choose_earlier(tab, 1) }
  expect counter(tab) == "1 / 176"
  expect counter(open_tab(copy_link(tab), browser: "friend")) == "1 / 176"
}

test "an Earlier work list that can't be read is empty, and takes the next piece" {
  tab = open_blank_tab()
  walk = work_of([at(1000, 100), at(5000, 100)])
  tab.store(:local, "work", json.encode(walk))
  tab.store(:local, "earlier", "oops")
  tab.visit("/")
  expect counter(tab) == "1 / 69" and not tab.is_visible("Earlier work")
  tab.visit(old_link)
  tab.click("Moon")
  tab.reload()
  expect counter(tab) == "1 / 187" and tab.stored(:local, "earlier.unread") == "oops"
  tab.click("Earlier work")
  expect tab.texts(css("[role=menuitem]")) == ["1 walk, 0 pauses and 0 jumps, in 2.9 s"]
}

// ## Two tabs, and Earlier work

test "two tabs keep their own work, and the latest change is the one that's saved" {
  (first, second) = (open_tab("/"), open_tab("/"))
  choose_example(first, "Bounding")
  choose_example(second, "Too low, then over")
  first.type("Gravity", "50")
  expect strip(first) == bounding and strip(second) == near_miss
  expect strip(open_tab("/")) == bounding
}

test "your work isn't lost if you retime a friend's link, or an old tab" {
  (tab, other) = (open_tab("/"), open_tab(each(friends_link(), "/")))
  choose_example(tab, "Too low, then over")
  tab.type("Gravity", "50")
  tab.close()
  other.click("Cartoon")
  other.reload()
  expect strip(other) != near_miss and other.is_visible("Earlier work")
  choose_earlier(other, 1)
  other.reload()
  expect strip(other) == near_miss and other.value("Gravity") == "50"

  // The work that made way for it is kept in turn.
  choose_earlier(other, 1)
  expect other.value("Gravity") == "190"
  expect other.is_visible(in_the_menu)
  other.click("Earlier work")
  expect other.texts(css("[role=menuitem]"))[0] == "2 walks, 1 pause and 1 jump, in 6.5 s"
}

test "changing your own work puts nothing in Earlier work, even if it can't be saved" {
  tab = open_tab(each("/", link_to_walk(1, 50)))
  choose_example(tab, "Bounding")
  tab.reload()
  tab.set_storage_full(each(false, true))
  for gravity in ["60", "70"] { tab.type("Gravity", gravity) }
  tab.visit(link_to_walk(2, 50))
  tab.click("Undo")
  expect not tab.is_visible("Earlier work")
}

test "if two tabs set lengths in the same line, neither's are lost" {
  (first, second) = (open_tab("/"), open_tab("/"))
  set_length(first, 3, 18)
  set_length(second, 6, 4)
  later = open_tab("/")
  expect marked(first) == [3] and marked(later) == [6]
  choose_earlier(later, 1)
  expect marked(later) == [3]
}

test "if one tab removes a pause while another times it, neither's work is lost" {
  (first, second) = (open_tab("/"), open_tab("/"))
  set_length(first, 2, 60)
  remove_pause(second, 2)
  later = open_tab("/")
  expect counter(first) == "28 / 207" and counter(later) == "1 / 143"
  choose_earlier(later, 1)
  expect counter(later) == "1 / 207"
}

type Deed = retime | retime_a_link | choose_a_line | undo | redo

// Bringing work back changes what's saved, so this tries it on a copy of the browser's storage.
fn latest_earlier_work(tab: BrowserTab, browser: Str) -> (Text, Text) {
  later = open_blank_tab(browser: browser)
  later.store(:local, "earlier", tab.stored(:local, "earlier") else "")
  later.visit("/")
  choose_earlier(later, 1)
  found = ink_and_gravity(later)
  later.close()
  found
}

test "whatever two tabs do, saved work is changed by someone who can see it, or else it's kept" {
  set_time_limit(120s)
  tabs = [open_tab("/"), open_tab("/")]
  tabs[0].type("Gravity", "99")
  var chance = random.new(each(1, 2, 3)), latest = ink_and_gravity(tabs[0])
  for i in 0..30 {
    (tab, deed) = (tabs[chance.below(2)], Deed.all[chance.below(Deed.all.size)])
    if deed is :undo and tab.is_disabled("Undo") { continue }
    if deed is :redo and tab.is_disabled("Redo") { continue }
    if deed is :retime_a_link { tab.visit(link_to_walk(1 + chance.below(3), 20 + i)) }
    before = ink_and_gravity(tab)
    match deed {
      :retime | :retime_a_link => tab.type("Gravity", "{120 + i}")
      :choose_a_line => choose_example(tab, "Bounding")
      :undo => tab.click("Undo")
      :redo => tab.click("Redo")
    }

    if latest != before and latest != ink_and_gravity(tab) {
      expect latest_earlier_work(tab, "copy {i}") == latest
    }

    latest = ink_and_gravity(tab)
  }

  expect ink_and_gravity(open_tab("/")) == latest
}

// ## Little room

// How many characters Chromium stores for a site, counting the keys.
const quota = 5 * 1024 * 1024

// Reduced motion keeps the animation still, and runs the test in Chromium, which has a quota.
fn open_still(address: Str) -> BrowserTab {
  tab = open_blank_tab()
  tab.set_reduced_motion(true)
  tab.set_frame_rate(4)
  tab.visit(address)
  tab
}

// Up to 400 of them go to keys of Stet's own, which a test doesn't see.
fn leave_room(tab: BrowserTab, characters: Int) {
  tab.store(:local, "filler", "")
  used = tab.stored_keys(:local).sum(key => key.size + (tab.stored(:local, key) else "").size)
  tab.store(:local, "filler", "x".repeat(quota - used - characters))
}

fn free_the_storage(tab: BrowserTab) { tab.store(:local, "filler", none) }

data Stored { work: Work, earlier: List<Work> }

fn stored(tab: BrowserTab) -> Stored {
  Stored {
    work: json.decode<Work>(tab.stored(:local, "work") else panic("nothing is saved")),
    earlier: json.decode<EarlierWork>(tab.stored(:local, "earlier") else `{"pieces":[]}`).pieces,
  }
}

fn work_on_desk(tab: BrowserTab) -> Work {
  Work.from_code(copy_link(tab).replace("/#", "")) else panic("a link reads back")
}

// Each point takes about 30 characters to store.
fn walk_of(points: Int) -> Work { work_of(List.filled_by(points, i => at(i * 10, 0))) }

fn menu_size(tab: BrowserTab) -> Int {
  if not tab.is_visible("Earlier work") { return 0 }
  tab.click(role(:button, "Earlier work"))
  size = tab.count(css("[role=menuitem]"))
  tab.press("escape")
  size
}

test "saved work that doesn't fit in Earlier work stays saved, until there's room" {
  set_time_limit(120s)
  tab = open_still("/")
  set_length(tab, 3, 18)
  leave_room(tab, 1000)
  tab.visit(old_link)
  remove_pause(tab, 2)
  expect counter(tab) == "24 / 71" and tab.is_visible(not_saved)
  expect counter(open_still("/")) == "1 / 176"
  expect not tab.is_visible(in_the_menu) and not tab.is_visible("Earlier work")

  free_the_storage(tab)
  tab.click("Moon")
  expect tab.is_visible(in_the_menu) and not tab.is_visible(not_saved)
  later = open_still("/")
  expect rows(later) == rows(tab) and later.value("Gravity") == "17"
  choose_earlier(later, 1)
  expect counter(later) == "1 / 176"
}

test "a tab that couldn't save still keeps what another tab has saved since" {
  (first, second) = (open_tab("/"), open_tab("/"))
  first.type("Crouch length", "10")
  first.set_storage_full(true)
  first.type("Crouch length", "11")
  first.set_storage_full(false)
  choose_example(second, "Bounding")
  first.type("Crouch length", "12")
  choose_earlier(first, 1)
  expect counter(first) == "1 / 141"
}

test "after an Undo that couldn't be saved, the next link doesn't replace the last one's work" {
  tab = open_tab("/")
  tab.visit(old_link)
  tab.type("Crouch length", "10")
  tab.set_storage_full(true)
  tab.click("Undo")
  tab.set_storage_full(false)
  tab.visit(link_to(walk_of(50)))
  tab.type("Gravity", "50")
  choose_earlier(tab, 1)
  expect counter(tab) == "1 / 85"
}

test "Back from a link brings back a change that couldn't be saved" {
  tab = open_tab("/")
  tab.set_storage_full(true)
  tab.type("Gravity", "50")
  tab.visit(old_link)
  tab.back()
  expect tab.value("Gravity") == "50" and tab.is_visible(not_saved)
}

test "the warning comes back at each change that isn't saved, and goes with one that is" {
  tab = open_tab("/")
  tab.type("Gravity", "50")
  tab.set_storage_full(true)
  tab.visit(old_link)
  for gravity in ["60", "70", "80"] {
    tab.type("Gravity", gravity)
    expect tab.count(css("*", text: not_saved)) == 1
    if gravity == "70" {
      tab.click("OK")
      expect not tab.is_visible(not_saved)
    }
  }

  tab.click("Undo")
  expect tab.value("Gravity") == "50" and not tab.is_visible(not_saved)
}

test "a full Earlier work list loses nothing to a change that then doesn't fit" {
  set_time_limit(120s)
  tab = open_still("/")
  earlier = EarlierWork { pieces: List.filled_by(10, i => walk_of(2 + i)) }
  tab.store(:local, "earlier", json.encode(earlier))
  tab.store(:local, "work", json.encode(walk_of(12)))
  leave_room(tab, 1000)
  tab.type("Gravity", "50")
  expect stored(tab) == Stored { work: walk_of(12), earlier: earlier.pieces }
  expect tab.is_visible(not_saved) and not tab.is_visible(in_the_menu)
}

const ample_room = 100_000

type Change = retime | choose_a_line | retime_a_link | bring_back

test "whatever two tabs do, and however little room there is, no work is lost or misreported" {
  set_time_limit(240s)
  (seed, pieces) = each((1, 0), (2, 10))
  tabs = [open_still("/"), open_still("/")]
  tabs[0].store(:local, "work", json.encode(walk_of(50)))
  earlier = EarlierWork { pieces: List.filled_by(pieces, i => walk_of(2 + i)) }
  if pieces > 0 { tabs[0].store(:local, "earlier", json.encode(earlier)) }

  // The saved work that each tab's own is a later version of, if there is one.
  var chance = random.new(seed), revised: List<Work?> = [none, none]
  for i in 0..20 {
    (who, change) = (chance.below(2), Change.all[chance.below(Change.all.size)])
    (tab, room) = (tabs[who], [400, 1200, 2800, ample_room][chance.below(4)])
    before = stored(tab)
    if change is :bring_back and before.earlier.is_empty() { continue }
    leave_room(tab, room)
    was_shown = work_on_desk(tab)
    if change is :retime_a_link { tab.visit(link_to(walk_of(20 + 3 * i))) }
    match change {
      :retime | :retime_a_link => tab.type("Gravity", "{120 + i}")
      :choose_a_line => choose_example(tab, Example.all[i % Example.all.size].label)
      :bring_back => choose_earlier(tab, before.earlier.size)
    }

    (after, now_shown) = (stored(tab), work_on_desk(tab))
    if change is :retime_a_link | :bring_back and now_shown != was_shown { revised[who] = none }
    is_saved = after.work == now_shown
    is_kept = is_saved and before.work != now_shown and revised[who] != before.work
    expect is_saved or (after == before and room < ample_room)
    if is_kept {
      others = before.earlier.filter(piece => piece != before.work)
      expect after.earlier == [before.work] + others[..min(9, others.size)]
    } else {
      expect after.earlier == before.earlier
    }

    expect tab.is_visible(not_saved) == not is_saved
    expect tab.is_visible(in_the_menu) == is_kept
    expect tabs.all(it => menu_size(it) == after.earlier.size)
    if is_saved { revised[who] = after.work }
    wait(6s)  // For the messages that go by themselves.
  }
}
