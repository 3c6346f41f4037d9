import test_tabs { css, open_tab, wait }

import ./sketches { at, in_centimeters, sheet, traced, work_of }
import ./visitor {
  attribute, counter, downloaded_frames, link_to, move_through, start_stroke, strip,
}

// A hold of a second, at this many centimeters across.
fn held(x: Int) -> List<Point> { [at(x * 10, 100, hold: 24)] }

// The line's sheet, which has to be the same when it has a point about every 5 cm.
fn timed(corners: Line) -> Text {
  expect sheet(traced(corners)) == sheet(corners)
  sheet(corners)
}

test "a slip after the last pause isn't walked, but 21 cm is" {
  leap = in_centimeters([(100, 10), (200, 200)]) + held(300)
  for end in [(294, 12), (280, 10), (320, 10), (300, 60)] {
    expect timed(leap + in_centimeters([end])) == "jump 300 (31), pause 300 (24): 71"
  }

  expect timed(leap + in_centimeters([(321, 10)]))
    == "jump 300 (31), pause 300 (24), walk 321 (6): 77"
}

test "a slip before the first pause isn't walked, but 21 cm is" {
  leap = held(100) + in_centimeters([(200, 200), (300, 10)])
  for start in [94, 80, 120] {
    expect timed(in_centimeters([(start, 10)]) + leap) == "pause 100 (24), jump 300 (31): 71"
  }

  expect timed(in_centimeters([(79, 10)]) + leap)
    == "walk 100 (6), pause 100 (24), jump 300 (31): 77"
}

test "it's how far the line strays that makes a slip, and not where it ends" {
  stroll = in_centimeters([(100, 10)]) + held(300)
  expect timed(stroll + in_centimeters([(320, 10), (305, 10)]))
    == "walk 300 (37), pause 300 (24): 61"
  expect timed(stroll + in_centimeters([(330, 10), (305, 10)]))
    == "walk 300 (37), pause 300 (24), walk 330 (8), walk 305 (8): 77"
}

test "a short step that strays too far for a slip takes 6 frames" {
  expect timed(in_centimeters([(100, 10)]) + held(300) + in_centimeters([(322, 10), (305, 10)]))
    == "walk 300 (37), pause 300 (24), walk 305 (6): 67"
}

test "a short step between two pauses is no slip, and takes 6 frames" {
  start = in_centimeters([(100, 10)]) + held(300) + [at(3060, 100, hold: 12)]
  pauses = "walk 300 (37), pause 300 (24), walk 306 (6), pause 306 (12)"
  expect timed(start + in_centimeters([(500, 10)])) == "{pauses}, walk 500 (36): 115"
  expect timed(start + in_centimeters([(310, 10)])) == "{pauses}: 79"
}

test "a line that leaves the grass is no slip" {
  expect timed(in_centimeters([(100, 10)]) + held(300) + in_centimeters([(305, 95)]))
    == "walk 300 (37), pause 300 (24), jump 305 (23): 100"
}

// The dip is only over 1 m wide if the slip counts.
test "leaving out a slip doesn't move a landing" {
  hop = in_centimeters([(100, 10), (150, 90), (200, 70)]) + [at(2900, 700, hold: 24), at(3050, 700)]
  expect timed(hop) == "jump 200 (21), walk 290 (19), pause 290 (24): 80"
}

test "a hand that slides as it lets go ends on its pause, and its line is kept whole"
    with test_tabs {
  tab = open_tab("/")
  start_stroke(tab, [(100, 10), (200, 200), (300, 10)])
  wait(1s)
  move_through(tab, [(294, 12)])
  tab.pointer_up()
  expect strip(tab) == "crouch jump squash pause" and counter(tab) == "1 / 71"
  expect tab.texts(css(".chart-row .title"))
    == ["Crouch 1–9", "Jump 10–40", "Squash 41–47", "Pause 48–71"]
  expect tab.has_text(css(".lesson"), "This line has 0 walks, 1 pause and 1 jump.")

  friend = open_tab(visitor.copy_link(tab), browser: "friend")
  tab.reload()
  for opened in [tab, friend] {
    expect attribute(opened, ".ink", "d") == "M100.0 430.0L200.0 240.0L300.0 430.0L294.0 428.0"
    opened.type("Frame", "71")
    expect counter(opened) == "71 / 71"
    expect visitor.serval(opened) == "translate(300.0 440.0) scale(1.0 -1)"
  }
}

test "a pause with a slip at each end plays, has one row, and can be downloaded" with test_tabs {
  line: Line = in_centimeters([(290, 10)]) + held(300) + in_centimeters([(300, 60)])
  expect timed(line) == "pause 300 (24): 24"

  tab = open_tab(link_to(work_of(line)))
  tab.click("Compare with no timing")
  wait(550ms)
  expect counter(tab) == "14 / 24" and tab.texts(css(".chart-row .title")) == ["Pause 1–24"]

  // The untimed serval shows the line as it was drawn, slips and all.
  for (frame, untimed) in [(1, "290.0 430.0"), (24, "300.0 380.0")] {
    tab.type("Frame", "{frame}")
    expect visitor.serval(tab) == "translate(300.0 440.0) scale(1.0 -1)"
    expect attribute(tab, ".untimed", "transform") == "translate({untimed}) scale(1.0 -1)"
  }

  tab.click("Download")
  frames = downloaded_frames(tab)
  expect frames.size == 24 and frames.all(frame => frame.contains("translate(300.0 440.0)"))
}
