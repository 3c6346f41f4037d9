// What's drawn around the serval: its shadow, the dust that it raises, and an untimed double.
import ./acting { Cel }
import ./field
import ./poses
import ./scene { Scene }
import ./shapes { Shape, Vec, oval, vec }

const dust_frames = 10

// The shadow shrinks as the serval rises, which helps the eye to judge its height.
pub fn shadow(scene: Scene, frame: Int) -> Shape {
  position = scene.position(frame)
  size = 1.0 / (1.0 + F64(position.height) / 2000.0)
  Shape(:shadow, oval(field.place(position.x, -30), vec(50.0 * size, 0.0), 5.0 * size))
}

// Dust rises from the latest takeoff or landing.
pub fn dust(scene: Scene, frame: Int) -> Shape {
  impact = scene.actions.last_where(
    action => action.kind is :jump | :squash and action.start <= frame < action.start + dust_frames
  ) else return Shape(:dust, "")
  Shape(
    :dust,
    puffs(field.place(impact.from, 0), F64(frame - impact.start + 1) / F64(dust_frames + 1)),
  )
}

fn puffs(origin: Vec, age: F64) -> Text {
  var path = ""
  for side in [-1.0, 1.0] {
    for (drift, size) in [
      (vec(48.0, -7.0), 10.0), (vec(32.0, -19.0), 7.5), (vec(66.0, -21.0), 4.5),
    ] {
      middle = origin + (vec(30.0, 0.0) + drift * age.sqrt()).times(vec(side, 1.0))
      radius = size * (1.0 - age * age)
      path += oval(middle, vec(radius, 0.0), radius)
    }
  }

  path
}

// A serval that slides along the raw line at one speed, as a first attempt at animation often does.
pub fn untimed(scene: Scene, frame: Int) -> Cel {
  places = scene.line.map(point => field.place(point.x, point.height))
  steps = List.filled_by(places.size - 1, i => places[i + 1] - places[i])
  var left = steps.sum(step => step.length()) * F64(frame) / F64(scene.length() - 1), at = 0
  while at < steps.size - 1 and left > steps[at].length() {
    left -= steps[at].length()
    at += 1
  }

  // A slip at the line's end has no action, so there it faces as it does in the last pause.
  index = scene.actions.find_where(action => action.move.last > at) else (scene.actions.size - 1)
  Cel {
    place: places[at] + steps[at].normalize_or_zero() * left,
    facing: acting.facing(scene.actions, index),
    pose: poses.standing,
  }
}
