// Timing one action by hand, on the page. undo.tests has what makes a step.
import test_tabs { css, open_blank_tab, open_tab, wait }

import ./visitor {
  choose_example, choose_row, copy_link, counter, enter_length, lit_presets, marked, open_phone,
  rows, rows_with_both_crouches, serval, set_both_crouches, set_length, strip, tab_to,
}

with test_tabs

test "each crouch can have its own length, and the playhead keeps its place" {
  tab = open_tab("/")
  expect not tab.is_visible("Length")
  tab.type("Frame", "56")
  expect tab.value("Length") == "9"
  enter_length(tab, "18")
  expect counter(tab) == "65 / 176" and tab.is_visible("Play")
  set_length(tab, 6, 4)
  expect rows(tab) == rows_with_both_crouches
  expect marked(tab) == [3, 6] and tab.value("Crouch length") == "9"
  expect lit_presets(tab) == ["Lifelike"]
}

test "a jump's length is odd and in range, and a run of changes is one step" {
  tab = open_tab("/")
  set_length(tab, 4, 48)
  expect tab.value("Length") == "49" and counter(tab) == "57 / 179"
  expect tab.texts(css("[aria-current=true] .title")) == ["Jump 57–105"]
  for (frame, place) in [(57, "230.0 440.0"), (81, "395.0 176.2"), (105, "560.0 440.0")] {
    tab.type("Frame", "{frame}")
    expect serval(tab).starts_with("translate({place})")
  }

  tab.click("Longer")
  expect tab.value("Length") == "51" and tab.is_focused("Longer")
  enter_length(tab, "1000")
  expect tab.value("Length") == "121" and tab.is_disabled("Longer") and tab.is_enabled("Shorter")
  tab.click("Shorter")
  expect tab.value("Length") == "119"
  for typed in ["0", "", "12.5"] {
    enter_length(tab, typed)
    expect tab.value("Length") == "7" and tab.is_disabled("Shorter") and tab.is_enabled("Longer")
  }

  tab.click("Undo")
  expect counter(tab) == "93 / 167" and tab.is_visible("Play") and tab.is_disabled("Undo")
  expect marked(tab) == []
}

test "a number past either end becomes that end, however large it is" {
  tab = open_tab("/")
  for (row, shortest, longest) in [(1, 6, 480), (2, 2, 240), (3, 3, 48), (4, 7, 121), (5, 3, 48)] {
    choose_row(tab, row)
    for (typed, frames) in [
      ("{shortest - 1}", shortest), (" {longest + 1} ", longest), ("-20", shortest),
      ("9".repeat(20), longest), ("-" + "9".repeat(20), shortest),
    ] {
      enter_length(tab, typed)
      expect tab.value("Length") == "{frames}"
      expect tab.is_disabled(if frames == longest { "Longer" } else { "Shorter" })
    }
  }
}

test "a number can have a plus sign" {
  tab = open_tab("/")
  choose_row(tab, 4)
  for (typed, length, frames) in [("+48", 49, 179), ("+0", 7, 137)] {
    enter_length(tab, typed)
    expect tab.value("Length") == "{length}" and counter(tab) == "57 / {frames}"
  }
}

test "what isn't a whole number, or comes to the present length, changes nothing" {
  tab = open_tab("/")
  choose_row(tab, 4)
  for typed in [
    "37",
    "36",
    "037",
    "",
    " ",
    "12.5",
    "1e2",
    "4 5",
    "45x",
    "-",
    "9".repeat(20) + "x",
  ] {
    enter_length(tab, typed)
    expect tab.value("Length") == "37" and tab.is_disabled("Undo")
  }

  expect tab.stored(:local, "work") is none
}

test "a number counts on leaving the box, for the action that it was typed for" {
  tab = open_tab("/")
  choose_row(tab, 2)
  tab.type("Length", "60")
  expect counter(tab) == "28 / 167"
  match each("row", "tab", "play", "longer") {
    "row" => {
      choose_row(tab, 9)
      expect counter(tab) == "184 / 207" and tab.value("Length") == "24"
    }
    "tab" => tab.press("tab")
    "play" => tab.click("Play")
    else => {
      tab.click("Longer")
      expect tab.value("Length") == "61"
      tab.click("Shorter")
    }
  }

  expect rows(tab) == "1–27 28–87 88–96 97–133 134–140 141–149 150–176 177–183 184–207"
}

test "on a phone, a number counts when a finger goes to the chart, the timeline or the field" {
  tab = open_phone()
  tab.tap("Pause, frames 28 to 47")
  tab.tap("Longer")
  expect counter(tab) == "28 / 168"
  tab.type("Length", "60")
  match each("chart", "timeline", "field") {
    "chart" => {
      tab.tap("Crouch, frames 49 to 57")
      expect counter(tab) == "88 / 207" and tab.value("Length") == "9"
    }
    "timeline" => {
      tab.finger_down("Frame", 300.0, 19.0)
      tab.finger_move("Frame", 340.0, 19.0)
      tab.finger_up()
      expect tab.value("Length") == "24"
    }
    else => {
      tab.finger_down(css(".stage"), 100.0, 430.0)
      tab.finger_move(css(".stage"), 500.0, 430.0)
      tab.finger_up()
      expect strip(tab) == "walk"
      tab.tap("Undo")
    }
  }

  expect rows(tab) == "1–27 28–87 88–96 97–133 134–140 141–149 150–176 177–183 184–207"
}

test "a half-typed number doesn't go to the line that Back brings" {
  friend = open_tab("/", browser: "friend")
  choose_example(friend, "Bounding")
  tab = open_blank_tab()
  tab.set_reduced_motion(true)
  tab.visit("/")
  tab.visit(copy_link(friend))
  tab.type("Length", "40")
  tab.back()
  expect tab.value("Length") == "27"
  tab.press_in("Length", "enter")
  expect counter(tab) == "1 / 167"
}

test "presets leave hand-timed actions alone, until they're made automatic" {
  tab = open_tab("/")
  choose_row(tab, 3)
  expect tab.is_disabled("Automatic") and tab.is_disabled("All automatic")
  set_both_crouches(tab)
  tab.click("Cartoon")
  expect rows(tab) == "1–17 18–37 38–55 56–82 83–87 88–91 92–110 111–115 116–131"
  tab.type("Frame", "55")
  tab.click("Automatic")
  expect counter(tab) == "57 / 133" and tab.value("Length") == "20" and tab.is_disabled("Automatic")
  tab.type("Frame", "133")
  tab.click("All automatic")
  expect counter(tab) == "149 / 149" and tab.is_disabled("All automatic")

  for (button, frames) in [("Undo", 133), ("Undo", 131), ("Redo", 133), ("Redo", 149)] {
    tab.click(button)
    expect counter(tab) == "{frames} / {frames}" and tab.is_visible("Play")
    expect lit_presets(tab) == ["Cartoon"]
    expect counter(open_tab("/")) == "1 / {frames}"
  }
}

test "an action that's set back to its old number is still timed by hand" {
  tab = open_tab("/")
  choose_row(tab, 1)
  tab.press_in("Length", "enter")
  expect marked(tab) == [] and tab.is_disabled("Undo")
  for button in ["Longer", "Shorter"] { tab.click(button) }
  expect tab.is_visible("Walk, frames 1 to 27, timed by hand") and marked(tab) == [1]
  tab.click("Moon")
  expect tab.value("Length") == "27" and counter(tab) == "1 / 294"

  tab.click("Lifelike")
  enter_length(tab, "3")
  expect tab.value("Length") == "6" and serval(tab).starts_with("translate(90.0 440.0)")
  tab.type("Frame", "6")
  expect serval(tab).starts_with("translate(230.0 440.0)")

  choose_row(tab, 2)
  tab.type("Length", "60")
  choose_row(tab, 9)
  expect counter(tab) == "163 / 186" and tab.value("Length") == "24" and marked(tab) == [1, 2]
}

test "on a narrow screen, the press that leaves the box still lands, though the note grows" {
  is_finger = each(true, false)
  tab = open_phone(has_touch: is_finger)
  choose_row(tab, 4)
  tab.type("Length", "49")
  if is_finger { tab.tap("Cartoon") } else { tab.click("Cartoon") }
  expect counter(tab) == "58 / 171" and marked(tab) == [4]

  wait(1s)
  (note, panel) = (tab.bounding_box(css(".lesson p")), tab.bounding_box(css(".close-up")))
  expect note.y + note.height <= panel.y + panel.height
}

// ## By keyboard

test "both crouches can be timed with the keyboard alone, and the arrows move the box's cursor" {
  tab = open_tab("/")
  tab.resize(1400, 900)
  tab.press("space")
  for _ in 1..56 { tab.press("right") }
  tab_to(tab, "Length", "tab")
  for key in ["8", "left", "1", "right", "0", "backspace"] { tab.press(key) }
  expect tab.value("Length") == "18" and counter(tab) == "56 / 167"
  tab.press("enter")
  expect counter(tab) == "65 / 176"

  tab_to(tab, "Crouch, frames 110 to 118", "shift+tab")
  tab.press("enter")
  tab_to(tab, "Length", "tab")
  for key in ["2", "tab", "tab"] { tab.press(key) }
  tab_to(tab, "Longer", "shift+tab")
  for key in ["space", "enter"] { tab.press(key) }
  expect tab.is_focused("Longer") and tab.is_visible("Play")
  tab.press_in("Shorter", "space")
  expect rows(tab) == rows_with_both_crouches
}

test "a button that disables itself leaves the keyboard in the box, so Space doesn't then play" {
  tab = open_tab("/")
  tab.resize(1400, 900)
  set_length(tab, 3, 47)
  tab.focus(each("Longer", "Automatic"))
  for _ in 0..2 {
    tab.press("space")
    wait(100ms)
  }

  expect tab.is_visible("Play") and tab.is_focused("Length")
}

test "once a number has counted, Undo and Redo work from the box" {
  tab = open_tab("/")
  set_length(tab, 3, 18)
  tab.press("ctrl+z")
  expect counter(tab) == "48 / 167" and tab.value("Length") == "9"
  tab.press("ctrl+shift+z")
  expect counter(tab) == "48 / 176" and tab.value("Length") == "18"

  // While a number is being typed, the keys are the box's own.
  tab.type("Length", "30")
  tab.press("ctrl+z")
  expect counter(tab) == "48 / 176"
}
