import test_tabs { BoundingBox, BrowserTab, css, open_tab, wait }

import ./actions { Length }
import ./scene { Scene }
import ./shapes { Vec }
import ./sketches { ShortLine, in_centimeters, work_of }
import ./timing { Timing }
import ./visitor { attribute, counter, draw, draw_one_jump, is_at, link_to, place_in, places }
import ./work { Work }

with test_tabs

fn marks(tab: BrowserTab, row: Int) -> List<Vec> {
  places(tab, "#chart-rows li:nth-child({row}) .marks")
}

test "the rows cover every frame once, and have a mark for each" {
  tab = open_tab("/")
  expect tab.texts(css(".chart-row .title")) == [
    "Walk 1–27", "Pause 28–47", "Crouch 48–56", "Jump 57–93", "Squash 94–100", "Crouch 101–109",
    "Jump 110–136", "Squash 137–143", "Walk 144–167",
  ]
  expect List.filled_by(9, i => marks(tab, i + 1).size) == [27, 20, 9, 37, 7, 9, 27, 7, 24]
}

// The jump is 240 cm long and 120 cm high, which is 240 pixels by 48.
test "a jump's marks are even across and bunched at the top, where its hang time is counted" {
  tab = open_tab("/")
  draw_one_jump(tab)
  arc = marks(tab, 2).map(pair)
  expect [arc[0], arc[1], arc[6], arc[11], arc[12], arc[24]]
    == ["24.0 70.0", "34.0 62.4", "84.0 34.0", "134.0 22.4", "144.0 22.0", "264.0 70.0"]
  expect attribute(tab, ".ladder", "d").starts_with("M5.0 70.0h10M5.0 62.4h10")
  expect tab.texts(css(".key-frame")) == ["10", "22", "34"]
  expect tab.texts(css(".hang-label")) == ["13 frames hang"]
  expect (attribute(tab, ".hang", "y"), attribute(tab, ".hang", "height")) == ("18", "16")
}

test "rows share a scale, and a move to the left runs to the left" {
  tab = open_tab("/")
  draw(tab, [(100, 10), (900, 10), (700, 10)])
  expect marks(tab, 1).first() == vec(24.0, 22.0) and marks(tab, 1).last() == vec(264.0, 22.0)
  expect marks(tab, 2).first() == vec(84.0, 22.0) and marks(tab, 2).last() == vec(24.0, 22.0)
}

test "choosing a row goes to its first frame, and just the current frame is picked out" {
  tab = open_tab("/")
  tab.click("Jump, frames 57 to 93")
  expect counter(tab) == "57 / 167"
  expect attribute(tab, ".now", "transform") == "translate({pair(marks(tab, 4)[0])})"
  tab.click("Previous frame")
  expect tab.texts(css("[aria-current=true] .title")) == ["Crouch 48–56"]
  expect attribute(tab, ".now", "transform") == "translate({pair(marks(tab, 3)[8])})"
}

test "a long chart scrolls to keep the current row in view" {
  tab = open_tab("/")
  tab.set_reduced_motion(true)
  draw(tab, List.filled_by(13, i => (100 + i * 60, i % 2 * 300)))
  tab.click("Previous frame")
  wait(1s)
  expect tab.bounding_box(css(".now")).overlaps(tab.bounding_box(css("#chart-rows")))
}

// Standing is at 17. The body is 28 cm lower in a crouch and 30 in a squash, at two to a pixel.
test "the rings dip as the body does" {
  tab = open_tab("/")
  expect marks(tab, 2)[0] == vec(24.0, 17.0)
  expect marks(tab, 3)[7] == vec(94.0, 31.0)
  expect marks(tab, 5)[1] == vec(34.0, 32.0)
}

test "a hand that runs on as it stops adds no row" {
  tab = open_tab("/")
  draw(tab, [(100, 10), (200, 200), (300, 10), (306, 10)])
  expect tab.texts(css(".chart-row .title")) == ["Crouch 1–9", "Jump 10–40", "Squash 41–47"]
  expect attribute(tab, ".pins", "d") == "M100.0 448.0l6 10h-12ZM306.0 448.0l6 10h-12Z"
}

test "for any line, the chart marks where the serval is on every frame" (
  line: ShortLine,
  timing: Timing,
) {
  set_time_limit(120s)
  tab = open_tab(link_to(Work { line, timing }))
  scene = Scene(line, timing)
  widest = max(2400, scene.actions.map(it => (it.to - it.from).abs()).max() else 0)
  expect tab.count(css(".chart-row")) == scene.actions.size

  for i, action in scene.actions {
    drawn = marks(tab, i + 1)
    expect drawn.size == action.length
    for step, mark in drawn {
      serval = scene.position(action.start + step)
      if action.kind is :walk | :jump {
        across = F64((serval.x - min(action.from, action.to)) * 240) / F64(widest)
        expect is_at(mark, 24.0 + across, 22.0 + F64(action.peak - serval.height) / 25.0)
      } else {
        across = F64(step * 240) / F64(max(24, action.length - 1))
        expect is_at(mark, 24.0 + across, mark.y) and 0.0 < mark.y < 44.0
      }
    }

    chosen = action.length / 3
    tab.type("Frame", "{action.start + chosen + 1}")
    expect place_in(attribute(tab, ".now", "transform"), "(", ")") == drawn[chosen]
  }
}

// The only jump has its numbers inside its row, and clear of each other and its hang time.
fn expect_readable(tab: BrowserTab, numbers: List<Text>, is_first_on_the_left: Bool) {
  expect tab.texts(css(".key-frame")) == numbers
  row = tab.bounding_box(css(".chart-row[data-kind=jump] > svg"))
  boxes = tab.bounding_boxes(css(".key-frame")) + [tab.bounding_box(css(".hang-label"))]
  for i, box in boxes {
    expect row.x <= box.x and box.x + box.width <= row.x + row.width
    expect row.y <= box.y and box.y + box.height <= row.y + row.height
    padded = BoundingBox { ..box, x: box.x - 6.0, width: box.width + 12.0 }
    expect not boxes[..i].any(other => other.overlaps(padded))
  }

  expect (boxes[0].x < boxes[2].x) == is_first_on_the_left
}

test "a narrow jump's frame numbers can be read apart, with the first on the takeoff's side" {
  set_time_limit(120s)
  (points, first, is_first_on_the_left) = each<(List<(Int, Int)>, Int, Bool)>(
    ([(490, 10), (500, 200), (500, 10)], 10, true),
    ([(100, 10), (850, 10), (875, 200), (900, 10)], 135, true),
    ([(900, 10), (150, 10), (125, 200), (100, 10)], 135, false),
    ([(100, 10), (900, 10), (900, 200), (900, 10)], 143, true),
  )

  tab = open_tab(link_to(work_of(in_centimeters(points))))
  for (width, height) in [(1400, 900), (390, 800)] {
    tab.resize(width, height)
    expect_readable(tab, ["{first}", "{first + 15}", "{first + 30}"], is_first_on_the_left)
  }
}

// Each walk is 480 frames long. The jump is as wide as any of them, or goes straight up.
test "numbers of four and five digits are readable too, at either end of the row" {
  set_time_limit(120s)
  (walks, hump) = (each(3, 21), each((500, 100), (900, 900)))
  pacing = List.filled_by(walks + 1, i => (100 + i % 2 * 800, 10))
  line = in_centimeters(pacing + [(hump.0, 200), (hump.1, 10)])
  lengths = Map.of_pairs(List.filled_by(walks, i => (i, Length(480))))
  tab = open_tab(link_to(work_of(line, lengths: lengths)))
  first = 480 * walks + 10
  for (width, height) in [(1400, 900), (340, 800)] {
    tab.resize(width, height)
    expect_readable(tab, ["{first}", "{first + 15}", "{first + 30}"], hump.1 == 900)
  }
}
