import test_tabs { css, open_tab, wait }

import ./sketches { ShortLine, in_centimeters, traced, work_of }
import ./timing { Timing }
import ./visitor {
  attribute, counter, draw, draw_one_jump, link_to, move_through, start_stroke, strip,
}
import ./work { Work }

with test_tabs

test "a lopsided hump plays as an even arc, between the spots that were drawn" {
  tab = open_tab("/")
  draw_one_jump(tab)
  expect strip(tab) == "crouch jump squash" and counter(tab) == "1 / 41"
  expect attribute(tab, ".ink", "d") == "M200.0 430.0L230.0 320.0L440.0 420.0"
  expect attribute(tab, ".pins", "d") == "M200.0 448.0l6 10h-12ZM440.0 448.0l6 10h-12Z"

  dots = attribute(tab, ".stage .dots[data-kind=jump]", "d")
  expect dots.bytes.count(letter => letter == 'M') == 25
  for (frame, place) in [
    (10, "200.0 440.0"), (16, "260.0 350.0"), (22, "320.0 320.0"), (34, "440.0 440.0"),
  ] {
    tab.type("Frame", "{frame}")
    expect visitor.serval(tab) == "translate({place}) scale(1.0 -1)" and dots.contains(place)
  }
}

test "the dashed line is just where a hump becomes a jump" {
  tab = open_tab("/")
  expect attribute(tab, ".grass-tips", "d") == "M0 360H1000"
  draw(tab, [(200, 0), (300, 80), (400, 0)])
  expect strip(tab) == "walk"
  draw(tab, [(200, 0), (300, 81), (400, 0)])
  expect strip(tab) == "crouch jump squash"
}

test "holding still in the grass shows a growing pause, which lasts as long in the scene" {
  tab = open_tab("/")
  start_stroke(tab, [(400, 10), (250, 10)])
  wait(1s)
  expect tab.texts(css(".hold text")) == ["Pause 1.0 s"]
  wait(1s)
  move_through(tab, [(100, 10)])
  tab.pointer_up()
  expect strip(tab) == "walk pause walk" and counter(tab) == "1 / {29 + 48 + 29}"
  expect visitor.serval(tab) == "translate(400.0 440.0) scale(-1.0 -1)"
}

test "a click keeps the scene, and says how to draw" {
  tab = open_tab("/")
  draw_one_jump(tab)
  draw(tab, [(500, 200)])
  expect strip(tab) == "crouch jump squash"
  expect tab.is_visible("Keep the pointer down, and drag to draw a line.")
}

test "a stroke that leaves the field runs along its edge" {
  tab = open_tab("/")
  draw(tab, [(800, 10), (1015, -60)])
  expect attribute(tab, ".ink", "d") == "M800.0 430.0L1000.0 440.0"
}

test "a second finger doesn't disturb a stroke, and an interrupted one changes nothing" {
  tab = open_tab("/")
  tab.finger_down(css(".stage"), 100.0, 430.0)
  tab.finger_down(css(".stage"), 700.0, 100.0, finger: 2)
  tab.finger_move(css(".stage"), 800.0, 100.0, finger: 2)
  tab.finger_up(finger: 2)
  tab.finger_move(css(".stage"), 400.0, 430.0)
  tab.finger_up()
  expect strip(tab) == "walk"

  tab.finger_down(css(".stage"), 100.0, 430.0)
  tab.finger_move(css(".stage"), 400.0, 100.0)
  tab.cancel_touch()
  expect strip(tab) == "walk" and tab.count(css(".serval")) == 1
}

test "an example replaces the line, and plays from its start" {
  tab = open_tab("/")
  tab.type("Frame", "160")
  visitor.choose_example(tab, "Too low, then over")
  expect strip(tab) == "walk pause crouch jump squash walk"
  expect tab.value("Frame") == "1" and tab.is_visible("Stop")
}

test "a jump's arc shows as soon as the pen clears the grass, while the old scene waits" {
  tab = open_tab("/")
  start_stroke(tab, [(100, 10), (200, 70)])
  expect tab.count(css(".stage .dots[data-kind=jump]")) == 0
  move_through(tab, [(250, 150)])
  expect tab.count(css(".stage .dots[data-kind=jump]")) == 1
  wait(1s)
  expect counter(tab) == "1 / 167"
}

test "holding still in the air doesn't promise a pause" {
  tab = open_tab("/")
  start_stroke(tab, [(100, 10), (250, 200)])
  wait(1s)
  expect tab.count(css(".hold")) == 0
}

test "a hop and a leap each get their own pins, with the walk between them" {
  tab = open_tab("/")
  draw(tab, [
    (50, 65), (200, 65), (250, 88), (300, 65), (700, 65), (780, 250), (860, 10), (950, 10),
  ])
  expect strip(tab) == "walk crouch jump squash walk crouch jump squash walk"
  expect counter(tab) == "1 / 205" and tab.count(css(".pins")) == 2
  expect tab.count(css(`.pins[d="M200.0 448.0l6 10h-12ZM300.0 448.0l6 10h-12Z"]`)) == 1
  expect tab.count(css(`.pins[d="M700.0 448.0l6 10h-12ZM860.0 448.0l6 10h-12Z"]`)) == 1
}

test "a leap back the way it came has its pins at the two feet of the hump" {
  line = traced(in_centimeters([(50, 10), (600, 10), (400, 120), (200, 10)]))
  tab = open_tab(link_to(work_of(line)))
  expect attribute(tab, ".pins", "d") == "M600.0 448.0l6 10h-12ZM200.0 448.0l6 10h-12Z"
  expect strip(tab) == "walk crouch jump squash" and counter(tab) == "1 / 134"
}

test "for any line, the field has a dot for every frame, and the serval stands on them" (
  line: ShortLine,
  timing: Timing,
) {
  set_time_limit(120s)
  tab = open_tab(link_to(Work { line, timing }))
  scene = Scene(line, timing)
  expect tab.count(css(".stage .dots")) == scene.actions.size

  for i, action in scene.actions {
    dots = visitor.places(tab, ".stage :nth-child({i + 1} of .dots)")
    expect dots.size == action.length
    for step, dot in dots {
      serval = scene.position(action.start + step)
      expect visitor.is_at(dot, F64(serval.x) / 10.0, 440.0 - F64(serval.height) / 10.0)
    }

    chosen = action.length / 3
    tab.type("Frame", "{action.start + chosen + 1}")
    expect visitor.place_in(visitor.serval(tab), "(", ")") == dots[chosen]
  }
}
