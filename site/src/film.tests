import test_tabs { open_tab }

import ./line { Line, Point }
import ./sketches { at }
import ./timing { Feel, Timing }
import ./visitor { downloaded_frames, draw, draw_one_jump, is_at, place_in, set_length }

fn between(text: Str, before: Str, after: Str) -> Text {
  rest = text.cut_text(before).1 else panic("that's not in the film")
  rest.cut_text(after).0
}

// Checks each drawing's turn in the loop, its place, and the way that it faces.
fn expect_every_frame(scene: Scene) {
  film = svg(scene) else panic("the scene is too long")
  frames = film.split_text(`<g display="none">`).list()[1..]
  expect frames.size == scene.length()

  for number, frame in frames {
    expect frame.contains(`attributeName="display" values="none;inline;none" calcMode="discrete"`)
    seconds = between(frame, `dur="`, "s").to_float() else panic("that's no duration")
    turn = between(frame, `keyTimes="0;`, `"`).split(';').list().filter_map(it => it.to_float())
    expect (turn[0] * seconds * 24.0).is_near(F64(number), 0.001)
    expect (turn[1] * seconds * 24.0).is_near(F64(number + 1), 0.001)

    position = scene.position(number)
    place = place_in(frame, "translate(", ")")
    expect is_at(place, F64(position.x) / 10.0, 440.0 - F64(position.height) / 10.0)
    expect place_in(frame, "scale(", ")") == shapes.vec(acting.cel(scene, number).facing, -1.0)
  }

  for action in scene.actions {
    middle = action.start + action.length / 2
    expect frames[middle].contains(paths(serval.draw(acting.cel(scene, middle).pose)))
  }
}

test "a film with every kind of action has each frame at its time and in its place" {
  line: Line = [at(1000, 0), at(3000, 0, hold: 12), at(2500, 4000), at(700, 0)]
  expect_every_frame(Scene(line, Feel.lifelike.timing))
}

test "a film of any three points has each frame at its time and in its place" (
  a: Point,
  b: Point,
  c: Point,
  timing: Timing,
) {
  expect_every_frame(Scene([a, b, c], timing))
}

test "a film may last a minute, and not a frame more" {
  (last_hold, length) = each((36, 1440), (37, 1441))
  holds = List.filled(18, at(500, 0, hold: 72)) + [at(500, 0, hold: last_hold)]
  scene = Scene(holds, Feel.lifelike.timing)
  expect scene.length() == length and (svg(scene) is none) == (length > 1440)
}

// ## The Download button

test "the download has each frame once, at its time and in its place" with test_tabs {
  tab = open_tab("/")
  draw_one_jump(tab)
  tab.type("Squash length", "14")
  tab.click("Download")
  expect tab.downloads().map(file => file.name) == ["pouncing-line.svg"]

  frames = downloaded_frames(tab)
  expect frames.size == 48 and frames.all(frame => frame.contains(`dur="2s"`))
  expect frames[21].contains(`keyTimes="0;0.4375;0.4583`)
  expect frames[21].contains("translate(320.0 320.0)")
}

test "an animation of over a minute isn't downloaded, and the page says why" with test_tabs {
  tab = open_tab("/")
  draw(tab, List.filled_by(12, i => (50 + i % 2 * 900, 10)))
  tab.click("Download")
  expect tab.downloads().is_empty()
  expect tab.is_visible("Only an animation of up to a minute can be downloaded.")
}

test "hand-timed lengths are downloaded, and count toward the minute" with test_tabs {
  set_time_limit(120s)
  tab = open_tab("/")
  for (row, frames) in [(1, 480), (2, 240), (4, 121), (7, 121), (9, 447)] {
    set_length(tab, row, frames)
  }

  tab.click("Download")
  expect tab.downloads().is_empty()
  expect tab.is_visible("Only an animation of up to a minute can be downloaded.")

  tab.click("Shorter")
  tab.click("Download")
  frames = downloaded_frames(tab)
  expect frames.size == 1440 and frames.all(frame => frame.contains(`dur="60s"`))
  expect frames[480 + 240 + 9 + 60].contains("translate(395.0 176.2)")
}
