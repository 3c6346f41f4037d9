import test_tabs { open_tab }

import ./examples { Example }
import ./line { Line }
import ./sketches { at }
import ./timing { Feel, Timing }
import ./visitor

fn cels(scene: Scene, index: Int) -> List<Cel> {
  List.filled_by(scene.actions[index].length, step => cel(scene, scene.actions[index].start + step))
}

fn lifelike(line: Line) -> Scene { Scene(line, Feel.lifelike.timing) }

test "the serval gets low before a jump and after it, whatever the timing" (timing: Timing) {
  scene = Scene([at(0, 0), at(1000, 2000), at(3000, 0)], timing)
  for index in [0, 2] {
    expect cels(scene, index).any(it => it.pose.middle().y < poses.standing.middle().y / 2.0)
  }
}

test "it rises head first, and comes down head first" {
  jump = cels(lifelike([at(0, 0), at(1000, 1226), at(3000, 0)]), 1)
  expect jump[..12].all(it => it.pose.shoulder.y > it.pose.hip.y)
  expect jump[17..].all(it => it.pose.shoulder.y < it.pose.hip.y)
}

test "it keeps facing forward through a pause, and turns as it crouches to jump back" {
  scene = lifelike([at(1000, 0), at(5000, 0, hold: 12), at(4000, 2000), at(2000, 0)])
  expect scene.actions.map(action => cel(scene, action.start + 1).facing)
    == [1.0, 1.0, -1.0, -1.0, -1.0]
}

test "it turns on the spot, and is half as wide for one frame" with test_tabs {
  tab = open_tab("/")
  visitor.choose_example(tab, "There and back")
  for (frame, width) in [(127, "1.0"), (128, "-0.5"), (129, "-1.0")] {
    tab.type("Frame", "{frame}")
    expect visitor.serval(tab) == "translate(870.0 440.0) scale({width} -1)"
  }
}

test "if it starts with a pause, it faces the way that it's about to go" {
  expect cel(lifelike([at(5000, 0, hold: 12), at(1000, 0)]), 0).facing == -1.0
}

test "a planted paw doesn't slide in the middle of a walk" {
  steps = cels(lifelike([at(0, 0), at(6000, 0)]), 0)
  var planted = 0
  for i in 10..80 {
    (before, after) = (steps[i].pose.hind.near, steps[i + 1].pose.hind.near)
    if before.y > 0.0 or after.y > 0.0 { continue }
    expect (steps[i].place.x + before.x).is_near(steps[i + 1].place.x + after.x, 0.001)
    planted += 1
  }

  expect planted > 20
}

test "no paw goes into the ground" {
  scene = Scene(Example.all[each(0..4)].line(), Feel.all[each(0..3)].timing)
  for frame in 0..scene.length() {
    drawn = cel(scene, frame)
    for paws in [drawn.pose.front, drawn.pose.hind] {
      expect drawn.place.y - min(paws.near.y, paws.far.y) <= field.ground + 0.001
    }
  }
}

test "at the shortest and longest lengths, it still gets low, and no paw goes into the ground" {
  automatic = lifelike(Example.all[each(0..4)].line())
  wanted = each(0, 1000)
  lengths = List.filled_by(
    automatic.actions.size,
    i => (i, automatic.actions[i].kind.nearest_length(wanted)),
  )
  scene = automatic.timed_by_hand(Map.of_pairs(lengths))
  for index, action in scene.actions {
    drawings = cels(scene, index)
    expect action.is_hand_timed()
    if action.kind is :crouch | :squash {
      expect drawings.any(it => it.pose.middle().y < poses.standing.middle().y / 2.0)
    }

    for drawn in drawings {
      for paws in [drawn.pose.front, drawn.pose.hind] {
        expect drawn.place.y - min(paws.near.y, paws.far.y) <= field.ground + 0.001
      }
    }
  }
}
