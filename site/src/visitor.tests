// What page tests do to the page, and read back from it.
import test_tabs { BrowserTab, css }

pub fn counter(tab: BrowserTab) -> Text { tab.texts(css(".counter")).join("") }

pub fn attribute(tab: BrowserTab, selector: Str, name: Str) -> Text {
  tab.attribute(css(selector), name) else panic("the attribute is missing")
}

// Where the serval is in the field's picture, and which way it faces.
pub fn serval(tab: BrowserTab) -> Text { attribute(tab, ".serval", "transform") }

// Points are in centimeters, across and up from the ground.
pub fn move_through(tab: BrowserTab, points: [(Int, Int)]) {
  for (x, height) in points { tab.point_at(css(".stage"), F64(x), F64(440 - height)) }
}

pub fn start_stroke(tab: BrowserTab, points: [(Int, Int)]) {
  move_through(tab, points[..1])
  tab.pointer_down()
  move_through(tab, points[1..])
}

pub fn draw(tab: BrowserTab, points: [(Int, Int)]) {
  start_stroke(tab, points)
  tab.pointer_up()
}

// This makes a crouch of 9 frames, a jump of 25 from 2 m to 4.4 m, and a squash of 7.
pub fn draw_one_jump(tab: BrowserTab) { draw(tab, [(200, 10), (230, 120), (440, 20)]) }

pub fn choose_example(tab: BrowserTab, label: Str) {
  tab.click("Examples")
  tab.click(label)
}

// The kinds of the actions on the timeline.
pub fn strip(tab: BrowserTab) -> Text {
  List
    .filled_by(
      tab.count(css(".strip div")),
      i => attribute(tab, ".strip div:nth-child({i + 1})", "data-kind"),
    )
    .join(" ")
}
