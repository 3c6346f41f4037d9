// What page tests do to the page, and read back from it.
import test_tabs { BrowserTab, css, open_blank_tab, open_tab, role }

import ./shapes { Vec, vec }
import ./sketches { at }
import ./timing { Feel, Gravity, Timing }
import ./work { Work }

// A walk, a pause and a jump, which take 95 frames on Cartoon. It's from before there were lengths.
pub const old_link = "/#gvwBGLSkA_9ui61-5BhkGegDABhkGbgLGBgZ0AcZoA8AGGQZiBMAhLkiTC2mpcTrGQQBGL4FFA"

pub fn link_to(work: Work) -> Text { "/#{work.code()}" }

pub fn link_to_walk(meters: Int, gravity: Gravity) -> Text {
  timing = Timing { ..Feel.lifelike.timing, gravity }
  link_to(Work { line: [at(0, 0), at(meters * 1000, 0)], timing })
}

// "Bounding", on Moon, from another browser.
pub fn friends_link() -> Text {
  tab = open_tab("/", browser: "friend")
  choose_example(tab, "Bounding")
  tab.click("Moon")
  copy_link(tab)
}

pub fn open_phone(width: Int = 390, has_touch: Bool = true) -> BrowserTab {
  tab = open_blank_tab()
  if has_touch { tab.add_touch_screen() }
  tab.visit("/")
  tab.resize(width, 800)
  tab
}

pub fn counter(tab: BrowserTab) -> Text { tab.texts(css(".counter")).join("") }

// As in "stopped 28 / 167" or "playing 1 / 167".
pub fn playhead(tab: BrowserTab) -> Text {
  "{if tab.is_visible("Play") { "stopped" } else { "playing" }} {counter(tab)}"
}

pub fn is_stopped_on(tab: BrowserTab, frame: Int, frames: Int) -> Bool {
  playhead(tab) == "stopped {frame} / {frames}"
}

pub fn attribute(tab: BrowserTab, selector: Str, name: Str) -> Text {
  tab.attribute(css(selector), name) else panic("the attribute is missing")
}

// Reads the "x y" that's between `before` and `after`.
pub fn place_in(text: Str, before: Str, after: Str) -> Vec {
  rest = text.cut_text(before).1 else panic("there's no place")
  numbers = rest.cut_text(after).0.split(' ').list().filter_map(it => it.to_float())
  vec(numbers[0], numbers[1])
}

// Where each mark in a path of dots or ticks is.
pub fn places(tab: BrowserTab, selector: Str) -> List<Vec> {
  path = attribute(tab, selector, "d").replace("m0-5v10", "h0")
  path.split('M').list()[1..].map(mark => place_in("M{mark}", "M", "h"))
}

// Pictures are written to a tenth of a unit.
pub fn is_at(place: Vec, x: F64, y: F64) -> Bool {
  place.x.is_near(x, 0.0501) and place.y.is_near(y, 0.0501)
}

// Where the serval is in the field's picture, and which way it faces.
pub fn serval(tab: BrowserTab) -> Text { attribute(tab, ".serval", "transform") }

// The field has a ring for each pause.
pub fn rings(tab: BrowserTab) -> Int { tab.count(css(".stage .hold")) }

// Points are in centimeters, across and up from the ground.
pub fn move_through(tab: BrowserTab, points: [(Int, Int)]) {
  for (x, height) in points { tab.point_at(css(".stage"), F64(x), F64(440 - height)) }
}

pub fn start_stroke(tab: BrowserTab, points: [(Int, Int)]) {
  move_through(tab, points[..1])
  tab.pointer_down()
  move_through(tab, points[1..])
}

pub fn draw(tab: BrowserTab, points: [(Int, Int)]) {
  start_stroke(tab, points)
  tab.pointer_up()
}

// This makes a crouch of 9 frames, a jump of 25 from 2 m to 4.4 m, and a squash of 7.
pub fn draw_one_jump(tab: BrowserTab) { draw(tab, [(200, 10), (230, 120), (440, 20)]) }

pub fn tab_to(tab: BrowserTab, label: Str, key: Str) {
  for _ in 0..40 {
    if tab.is_focused(label) { return }
    tab.press(key)
  }

  panic("the keyboard can't get there")
}

pub fn choose_example(tab: BrowserTab, label: Str) {
  tab.click("Examples")
  tab.click(label)
}

// `place` counts from 1, which is the latest.
pub fn choose_earlier(tab: BrowserTab, place: Int) {
  tab.click(role(:button, "Earlier work"))
  tab.click(css("[role=menuitem]:nth-child({place})"))
}

// Stops on the first frame of a row of the chart. Rows count from 1.
pub fn choose_row(tab: BrowserTab, row: Int) {
  tab.click(css("#chart-rows li:nth-child({row}) button"))
}

pub fn enter_length(tab: BrowserTab, text: Str) {
  tab.type("Length", text)
  tab.press("enter")
}

pub fn set_length(tab: BrowserTab, row: Int, frames: Int) {
  choose_row(tab, row)
  enter_length(tab, "{frames}")
}

pub fn remove_pause(tab: BrowserTab, row: Int) {
  choose_row(tab, row)
  tab.click("Remove pause")
}

// This makes "The pounce" 171 frames long.
pub fn set_both_crouches(tab: BrowserTab) {
  set_length(tab, 3, 18)
  set_length(tab, 6, 4)
}

pub const rows_with_both_crouches =
  "1–27 28–47 48–65 66–102 103–109 110–113 114–140 141–147 148–171"

// Returns the address that another tab would open.
pub fn copy_link(tab: BrowserTab) -> Text {
  tab.click("Copy link")
  link = tab.copied() else panic("nothing was copied")
  "/#{link.cut('#').1 else ""}"
}

// Returns the markup of each frame in the first download.
pub fn downloaded_frames(tab: BrowserTab) -> List<Text> {
  tab.downloads()[0].text().split_text("<animate ").list()[1..].map(frame => "{frame}")
}

pub fn lit_presets(tab: BrowserTab) -> List<Text> { tab.texts(css(".dials [aria-pressed=true]")) }

// This tells one piece of work from another.
pub fn ink_and_gravity(tab: BrowserTab) -> (Text, Text) {
  (attribute(tab, ".ink", "d"), tab.value("Gravity"))
}

// The frames of each of the chart's rows, as in "1–27 28–47".
pub fn rows(tab: BrowserTab) -> Text { tab.texts(css(".chart-row small")).join(" ") }

// The rows that are marked as timed by hand. The chart, its labels and the timeline have to agree.
pub fn marked(tab: BrowserTab) -> List<Int> {
  var found = List<Int>()
  for row in 1..=tab.count(css(".chart-row")) {
    button = "#chart-rows li:nth-child({row}) button"
    is_marked = tab.is_visible(css("{button} .by-hand"))
    expect tab.name_of(css(button)).ends_with(", timed by hand") == is_marked
    expect tab.is_visible(css(".strip .by-hand:nth-child({row})")) == is_marked
    if is_marked { found.push(row) }
  }

  found
}

// The kinds of the actions on the timeline.
pub fn strip(tab: BrowserTab) -> Text {
  List
    .filled_by(
      tab.count(css(".strip div")),
      i => attribute(tab, ".strip div:nth-child({i + 1})", "data-kind"),
    )
    .join(" ")
}

// The strips of "Too low, then over" and "Bounding".
pub const near_miss = "walk pause crouch jump squash walk"
pub const bounding = "crouch jump squash crouch jump squash crouch jump squash"
