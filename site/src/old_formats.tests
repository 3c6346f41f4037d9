// Links and saves that earlier versions of the page wrote, which have to go on opening.
import test_tabs { css, open_blank_tab, open_tab }

import ./visitor {
  attribute, choose_earlier, counter, lit_presets, marked, old_link, rows, rows_with_both_crouches,
  set_both_crouches, set_length, strip,
}

with test_tabs

// Both hold the same line: a walk, a low hop, a walk, and a leap with a run-out of 6 cm.
const first_link = "/#gvwBGLSoA_9ui61-5Bm8Ahn0AQAZvAIZuAsAGYQDGawNABm8AhmgDwAZvAIZWBsAGdAHGUAfABhkGSgjABhkGWQjAIS5IkwtpqXE6xiWGGQHCQ"
const first_save = `{"line":[{"x":500,"height":700,"hold":0},{"x":3000,"height":700,"hold":0},{"x":3500,"height":900,"hold":0},{"x":4000,"height":700,"hold":0},{"x":7000,"height":700,"hold":0},{"x":8000,"height":2000,"hold":0},{"x":9000,"height":100,"hold":0},{"x":9060,"height":100,"hold":0}],"timing":{"gravity":100,"crouch":9,"squash":7,"pace":150}}`

test "work and links from the page's first version open, and are read by today's rules" {
  tab = open_blank_tab()
  is_saved = each(true, false)
  if is_saved { tab.store(:local, "work", first_save) }
  tab.visit(if is_saved { "/" } else { first_link })
  expect strip(tab) == "walk crouch jump squash walk crouch jump squash"
  expect counter(tab) == "1 / {45 + 37 + 53 + 47}"
}

// Both hold a line with a ledge of 105 cm before its only jump.
const ledge_link = "/#gvwBGLSnA_9ui61-5BmQARn0AQAZkAEZ0AcAGbwCGQIIABm8AhkcDAAZ0AcZ2A4AGGQZlBEAGGQZcBcAhLkiTC2mpcTrGJYYZAcJ"
const ledge_save = `{"line":[{"x":500,"height":400,"hold":0},{"x":2000,"height":400,"hold":0},{"x":2050,"height":700,"hold":0},{"x":3100,"height":700,"hold":0},{"x":3800,"height":2000,"hold":0},{"x":4500,"height":100,"hold":0},{"x":6000,"height":100,"hold":0}],"timing":{"gravity":100,"crouch":9,"squash":7,"pace":150}}`

test "old work and links whose first jump flew over a ledge open, and walk it" {
  tab = open_blank_tab()
  is_saved = each(true, false)
  if is_saved { tab.store(:local, "work", ledge_save) }
  tab.visit(if is_saved { "/" } else { ledge_link })
  expect attribute(tab, ".pins", "d") == "M310.0 448.0l6 10h-12ZM450.0 448.0l6 10h-12Z"
  expect counter(tab) == "1 / 122"
}

test "earlier work from before there were lengths opens all automatic" {
  tab = open_blank_tab()
  tab.store(:local, "earlier", `{"pieces":[` + ledge_save + "]}")
  tab.visit("/")
  choose_earlier(tab, 1)
  expect counter(tab) == "1 / 122"
}

test "setting a length in an old link is a change, which keeps earlier hand-timed work whole" {
  tab = open_tab("/")
  set_both_crouches(tab)
  tab.visit(old_link)
  expect rows(tab) == "1–23 24–47 48–67 68–90 91–95" and marked(tab) == []
  expect lit_presets(tab) == ["Cartoon"]
  set_length(tab, 2, 24)
  expect not tab.is_visible("Earlier work")
  set_length(tab, 2, 12)
  expect counter(tab) == "24 / 83" and tab.address() == "/"

  tab.reload()
  expect counter(tab) == "1 / 83"
  tab.click("Earlier work")
  expect tab.texts(css("[role=menuitem]")) == ["2 walks, 1 pause and 2 jumps, in 7.1 s"]
  tab.click(css("[role=menuitem]"))
  expect rows(tab) == rows_with_both_crouches and marked(tab) == [3, 6]
}
