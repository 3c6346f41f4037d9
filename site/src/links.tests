// Opening a link, refusing one, and copying one. old_formats.tests has links from earlier versions.
import test_tabs { open_tab }

import ./copying { Copier }
import ./sketches { pounce_with }
import ./visitor {
  bounding, choose_example, copy_link, counter, friends_link, ink_and_gravity, link_to,
  link_to_walk, marked, near_miss, rows, rows_with_both_crouches, set_both_crouches, strip,
}
import ./work { Work }

with test_tabs

const unreadable = "That link couldn't be read. It may have been cut short."

// ## Opening a link

test "a link shows a friend's work, and looking at it doesn't replace your own" {
  link = friends_link()
  tab = open_tab("/")
  choose_example(tab, "Too low, then over")
  tab.visit(link)
  expect strip(tab) == bounding and tab.value("Gravity") == "17"
  tab.visit("/")
  expect strip(tab) == near_miss and tab.value("Gravity") == "100"
}

test "Back from a link shows your own work again" {
  link = friends_link()
  tab = open_tab("/")
  choose_example(tab, "Too low, then over")
  tab.visit(link)
  tab.back()
  expect tab.address() == "/" and strip(tab) == near_miss and tab.value("Gravity") == "100"
  tab.type("Gravity", "50")
  expect not tab.is_visible("Earlier work")
}

test "Back and Forward show what each address showed before" {
  tab = open_tab("/")
  if each(false, true) { tab.type("Gravity", "60") }
  var seen: List<(Text, Text)> = [ink_and_gravity(tab)]
  for meters in [1, 2] {
    tab.visit(link_to_walk(meters, 50))
    seen.push(ink_and_gravity(tab))
  }

  for i in [1, 0] {
    tab.back()
    expect ink_and_gravity(tab) == seen[i]
  }

  for i in [1, 2] {
    tab.forward()
    expect ink_and_gravity(tab) == seen[i]
  }
}

test "a link to the line that's already open still brings its timing" {
  link = friends_link()
  tab = open_tab("/")
  choose_example(tab, "Bounding")
  tab.visit(link)
  expect tab.value("Gravity") == "17"
}

test "a change to a friend's work outlasts a reload" {
  tab = open_tab(friends_link())
  tab.type("Gravity", "50")
  tab.reload()
  expect strip(tab) == bounding and tab.value("Gravity") == "50"
}

test "lengths that were set outlast a reload, and go with a link unless it's cut short" {
  tab = open_tab("/")
  set_both_crouches(tab)
  link = copy_link(tab)
  tab.reload()
  for later in [tab, open_tab(link, browser: "friend")] {
    expect rows(later) == rows_with_both_crouches and marked(later) == [3, 6]
  }

  stranger = open_tab(link.first_bytes(link.size - each(1, 4, 8)), browser: "stranger")
  expect stranger.is_visible(unreadable)
  expect counter(stranger) == "1 / 167"
}

// ## Refusing a link

test "a link that was cut short says so" {
  tab = open_tab(friends_link().first_bytes(200))
  expect tab.is_visible(unreadable)
  expect counter(tab) == "1 / 167"
}

test "a link with a length that doesn't fit gets the same message" {
  tab = open_tab(link_to(pounce_with([each((3, 48), (9, 9))])))
  expect tab.is_visible(unreadable)
}

test "a link has every length, and is refused however much is cut from its end" {
  // These make codes of all three shapes that base64 can end in.
  work = pounce_with([(2, 18), (5, 4), (0, each(23, 24, 480))])
  code = work.code()
  expect Work.from_code(code) == work
  for size in 0..code.size { expect Work.from_code(code.first_bytes(size)) is none }
}

test "a link is refused if it has a length that its action can't have, or one for no action" {
  (index, frames) =
    each((0, 5), (0, 481), (1, 241), (2, 2), (3, 48), (3, 5), (3, 123), (4, 49), (9, 9), (-1, 9))
  expect Work.from_code(pounce_with([(5, 4), (index, frames)]).code()) is none
}

// ## Copying a link

const copied = "Copied a link to this animation."
const not_copied = "This browser wouldn't copy the link, so it's in the address bar."

type RefusingCopier {}

RefusingCopier is Copier {
  fn write(self, _text: Str) -> Copier.write { :refused }
}

test "a link that's copied is a whole address, and the page's own stays as it was" {
  tab = open_tab("/")
  tab.click("Copy link")
  link = tab.copied() else panic("nothing was copied")
  expect link.starts_with("http") and link.contains("/#") and tab.address() == "/"
  expect tab.is_visible(copied) and not tab.is_visible(not_copied)
}

test "if the clipboard is refused, the link is in the address bar" with Copier = RefusingCopier {} {
  tab = open_tab("/")
  choose_example(tab, "Too low, then over")
  for gravity in ["50", "60"] {
    tab.type("Gravity", gravity)
    expect tab.address() == "/"
    tab.click("Copy link")
    expect tab.is_visible(not_copied) and not tab.is_visible(copied) and tab.copied() is none

    friend = open_tab(tab.address(), browser: "friend")
    expect strip(friend) == "walk pause crouch jump squash walk"
      and friend.value("Gravity") == gravity
  }
}

test "a refused copy keeps the frame that was being looked at, and what can be redone"
    with Copier = RefusingCopier {} {
  tab = open_tab("/")
  choose_example(tab, "Bounding")
  tab.click("Undo")
  tab.type("Frame", "75")
  tab.click("Copy link")
  expect tab.is_visible(not_copied)
  expect tab.is_disabled("Undo") and tab.is_enabled("Redo")
  expect counter(tab) == "75 / 167" and tab.is_visible("Play")
}
