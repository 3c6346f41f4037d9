import ./sketches { at }
import ./timing { Feel }

fn starts_and_lengths(scene: Scene) -> Text {
  scene.actions.map(action => "{action.kind.name} {action.start}+{action.length}").join(", ")
}

// A walk of 1.5 m takes a second, and five frames for easing. A fall of 1.226 m takes half of one.
test "each move gets its frames, and a jump gets a crouch and a squash" {
  line: Line = [at(0, 0), at(1500, 0, hold: 20), at(2000, 1226), at(4000, 0)]
  scene = Scene(line, Feel.lifelike.timing)
  expect starts_and_lengths(scene) == "walk 0+29, pause 29+20, crouch 49+9, jump 58+25, squash 83+7"
  expect scene.length() == 90
}

test "a lopsided hump becomes an even arc between the same two spots" {
  scene = Scene([at(1000, 100), at(1200, 1226), at(4000, 50)], Feel.lifelike.timing)
  expect scene.position(9) == Position { x: 1000, height: 0 }
  expect scene.position(21) == Position { x: 2500, height: 1226 }
  expect scene.position(33) == Position { x: 4000, height: 0 }
}

test "a quarter of the gravity keeps the serval up for twice as long" {
  timing = Timing { ..Feel.lifelike.timing, gravity: 25 }
  expect starts_and_lengths(Scene([at(0, 0), at(900, 1226), at(2000, 0)], timing))
    == "crouch 0+9, jump 9+49, squash 58+7"
}

test "a jump's way down takes as long as a real fall, to the nearest frame" {
  for gravity in 15..=200 {
    for drawn in 801..=4400 by 59 {
      timing = Timing { ..Feel.lifelike.timing, gravity }
      jump = Scene([at(0, 0), at(900, drawn), at(2000, 0)], timing).actions[1]
      fallen = [-0.5, 0.5].map(slack => {
        seconds = (F64(jump.length / 2) + slack) / 24.0
        98.1 * F64(gravity) * seconds * seconds / 2.0
      })

      expect fallen[0] <= F64(min(drawn, 3200)) <= fallen[1]
    }
  }
}

test "a hump that's too high is lowered" {
  expect Scene([at(0, 0), at(900, 4400), at(2000, 0)], Feel.moon.timing).actions[1].peak == 3200
}

test "the slowest walk can cross the whole field" {
  timing = Timing { ..Feel.moon.timing, pace: 60 }
  expect starts_and_lengths(Scene([at(10_000, 0), at(0, 0)], timing)) == "walk 0+405"
}

test "any line can be timed, and each action runs between its own ends" (
  line: Line,
  timing: Timing,
) {
  scene = Scene(line, timing)
  for action in scene.actions {
    expect scene.position(action.start).x == action.from
    expect scene.position(action.end() - 1).x == action.to
  }
}

type Step = Int where -1500 <= it <= 1500

// A third, and a millimeter for rounding.
test "no walk pops: at any pace, no one frame takes it more than a third of the way" (
  step: Step,
  timing: Timing,
) {
  walk = Scene([at(5000, 0), at(5000 + step, 0)], timing).actions[0].positions()
  for i in 1..walk.size {
    expect (walk[i].x - walk[i - 1].x).abs() <= step.abs() / 3 + 1
  }
}

test "a walk takes the time that its pace gives it, if that's 6 frames or more" {
  for (distance, frames) in [(0, 6), (187, 6), (249, 6), (250, 8), (313, 10), (375, 11)] {
    expect starts_and_lengths(Scene([at(0, 0), at(distance, 0)], Feel.lifelike.timing))
      == "walk 0+{frames}"
  }
}

fn walk_pause_and_jump() -> Scene {
  Scene([at(0, 0), at(1500, 0, hold: 20), at(2000, 1226), at(4000, 0)], Feel.lifelike.timing)
}

test "a length that's set by hand moves the later actions along, and changes no other length" {
  scene = walk_pause_and_jump().timed_by_hand(Map.of_pairs([(3, 49), (1, 240), (4, 7)]))
  expect starts_and_lengths(scene)
    == "walk 0+29, pause 29+240, crouch 269+9, jump 278+49, squash 327+7"
  expect scene.actions.map(action => action.automatic) == [none, 20, none, 25, 7]
  expect scene.position(302) == Position { x: 2750, height: 1226 }
}

test "a length that its action can't have, or one for no action, isn't used" {
  (index, frames) =
    each((0, 5), (0, 481), (1, 241), (2, 2), (3, 48), (3, 123), (4, 49), (5, 9), (-1, 9))
  expect walk_pause_and_jump().timed_by_hand(Map.of_pairs([(index, frames)]))
    == walk_pause_and_jump()
}

test "a walk of any length starts and stops gently" {
  for frames in 6..=480 {
    scene = Scene([at(0, 0), at(9000, 0)], Feel.lifelike.timing)
    walk = scene.timed_by_hand(Map.of_pairs([(0, frames)])).actions[0].positions()
    gaps = List.filled_by(frames - 1, i => walk[i + 1].x - walk[i].x)
    expect walk.size == frames and gaps.all(gap => gap <= 3000)
    expect gaps[0] < gaps[1] < gaps[2] and gaps[frames - 2] < gaps[frames - 3] < gaps[frames - 4]
  }
}
