import test_tabs { css, open_tab }

import ./sketches { ShortLine, in_centimeters, traced, work_of }
import ./timing { Timing }
import ./visitor { attribute, counter, draw, draw_one_jump, link_to, strip }
import ./work { Work }

with test_tabs

test "a lopsided hump plays as an even arc, between the spots that were drawn" {
  tab = open_tab("/")
  draw_one_jump(tab)
  expect strip(tab) == "crouch jump squash" and counter(tab) == "1 / 41"
  expect attribute(tab, ".ink", "d") == "M200.0 430.0L230.0 320.0L440.0 420.0"
  expect attribute(tab, ".pins", "d") == "M200.0 448.0l6 10h-12ZM440.0 448.0l6 10h-12Z"

  dots = attribute(tab, ".stage .dots[data-kind=jump]", "d")
  expect dots.bytes.count(letter => letter == 'M') == 25
  for (frame, place) in [
    (10, "200.0 440.0"), (16, "260.0 350.0"), (22, "320.0 320.0"), (34, "440.0 440.0"),
  ] {
    tab.type("Frame", "{frame}")
    expect visitor.serval(tab) == "translate({place}) scale(1.0 -1)" and dots.contains(place)
  }
}

test "an example replaces the line, and plays from its start" {
  tab = open_tab("/")
  tab.type("Frame", "160")
  visitor.choose_example(tab, "Too low, then over")
  expect strip(tab) == "walk pause crouch jump squash walk"
  expect tab.value("Frame") == "1" and tab.is_visible("Stop")
}

test "a hop and a leap each get their own pins, with the walk between them" {
  tab = open_tab("/")
  draw(tab, [
    (50, 65), (200, 65), (250, 88), (300, 65), (700, 65), (780, 250), (860, 10), (950, 10),
  ])
  expect strip(tab) == "walk crouch jump squash walk crouch jump squash walk"
  expect counter(tab) == "1 / 205" and tab.count(css(".pins")) == 2
  expect tab.count(css(`.pins[d="M200.0 448.0l6 10h-12ZM300.0 448.0l6 10h-12Z"]`)) == 1
  expect tab.count(css(`.pins[d="M700.0 448.0l6 10h-12ZM860.0 448.0l6 10h-12Z"]`)) == 1
}

test "a leap back the way it came has its pins at the two feet of the hump" {
  line = traced(in_centimeters([(50, 10), (600, 10), (400, 120), (200, 10)]))
  tab = open_tab(link_to(work_of(line)))
  expect attribute(tab, ".pins", "d") == "M600.0 448.0l6 10h-12ZM200.0 448.0l6 10h-12Z"
  expect strip(tab) == "walk crouch jump squash" and counter(tab) == "1 / 134"
}

test "for any line, the field has a dot for every frame, and the serval stands on them" (
  line: ShortLine,
  timing: Timing,
) {
  set_time_limit(120s)
  tab = open_tab(link_to(Work { line, timing }))
  scene = Scene(line, timing)
  expect tab.count(css(".stage .dots")) == scene.actions.size

  for i, action in scene.actions {
    dots = visitor.places(tab, ".stage :nth-child({i + 1} of .dots)")
    expect dots.size == action.length
    for step, dot in dots {
      serval = scene.position(action.start + step)
      expect visitor.is_at(dot, F64(serval.x) / 10.0, 440.0 - F64(serval.height) / 10.0)
    }

    chosen = action.length / 3
    tab.type("Frame", "{action.start + chosen + 1}")
    expect visitor.place_in(visitor.serval(tab), "(", ")") == dots[chosen]
  }
}
