// Chooses the serval's pose on each frame, by making in-betweens of the key poses.
import ./actions { Action }
import ./field
import ./poses { Paws, Pose }
import ./scene { Scene }
import ./shapes { Vec, heading, pair, vec }

// How far a paw moves back under the body while it's on the ground.
const paw_travel = 44.0

// One frame's drawing of the serval. `facing` is 1 for right and -1 for left, and less in a turn.
pub data Cel { place: Vec, facing: F64, pose: Pose }

pub fn Cel.transform(self) -> Text { "translate({pair(@place)}) scale({@facing.to_fixed(1)} -1)" }

pub fn cel(scene: Scene, frame: Int) -> Cel {
  // The field and the download both draw the serval here, in centimeters from the top left corner.
  spec played = scene.position(frame)
  claim (result.place.x * 10.0 - F64(played.x)).abs() <= 0.001
  claim ((440.0 - result.place.y) * 10.0 - F64(played.height)).abs() <= 0.001

  index = scene.index_at(frame)
  step = frame - scene.actions[index].start
  position = scene.position(frame)
  side = facing(scene.actions, index)
  is_turning = step == 0 and index > 0 and facing(scene.actions, index - 1) != side
  Cel {
    place: field.place(position.x, position.height),
    facing: if is_turning { side * 0.5 } else { side },
    pose: pose(scene.actions, index, step),
  }
}

pub fn pose(actions: [Action], index: Int, step: Int) -> Pose {
  action = actions[index]
  match action.kind {
    :walk => walk(action, step)
    :pause => pause(action, step)
    :crouch => crouch(action, step, resting(actions, index - 1))
    :jump => jump(action, step)
    :squash => squash(action, step, resting(actions, index))
  }
}

// The serval faces the way that it last went, and turns for a jump as it crouches.
pub fn facing(actions: [Action], index: Int) -> F64 {
  known = if actions[index].kind == :crouch { index + 2 } else { index + 1 }
  leader = actions[..known].last_where(goes_somewhere)
    else actions.first_where(goes_somewhere)
    else return 1.0
  if leader.to < leader.from { -1.0 } else { 1.0 }
}

fn goes_somewhere(action: Action) -> Bool { action.distance() >= 200 }

// The pose after this action. Between two jumps, the serval doesn't stand all the way up.
fn resting(actions: [Action], index: Int) -> Pose {
  is_bouncing = actions.get(index)?.kind == :squash and actions.get(index + 1)?.kind == :crouch
  if is_bouncing { poses.standing.mix(poses.crouching, 0.45) } else { poses.standing }
}

fn walk(action: Action, step: Int) -> Pose {
  distance = F64(action.distance()) / 10.0
  gone = F64((action.position(step).x - action.from).abs()) / 10.0

  // The legs go by distance and not by time, so that a planted paw doesn't slide.
  stride = 60.0 + 5.0 * distance / F64(action.length)
  phase = gone / stride
  bob = heading(phase * 720.0)
  still = poses.standing
  striding = Pose {
    ..still,
    hip: still.hip + vec(0.0, bob.x * 1.2 - 1.0),
    shoulder: still.shoulder + vec(0.0, -bob.x * 1.2 - 3.0),
    head: still.head + vec(5.0, bob.y * 0.8 - 9.0),
    tail: still.tail - 10.0 + bob.y * 6.0,
    front: stepping(23.0, phase + 0.7, stride),
    hind: stepping(-26.0, phase, stride),
  }

  still.mix(striding, ease(min(gone, distance - gone) / 16.0))
}

fn stepping(x: F64, phase: F64, stride: F64) -> Paws {
  Paws {
    near: vec(x, 0.0) + paw_step(phase, stride),
    far: vec(x, 0.0) + paw_step(phase + 0.5, stride),
  }
}

fn paw_step(phase: F64, stride: F64) -> Vec {
  gone = phase.floor_mod(1.0) * stride
  if gone < paw_travel { return vec(paw_travel / 2.0 - gone, 0.0) }
  swing = (gone - paw_travel) / (stride - paw_travel)
  vec((ease(swing) - 0.5) * paw_travel, heading(swing * 180.0).y * 11.0)
}

fn pause(action: Action, step: Int) -> Pose {
  twitching = Pose {
    ..poses.listening,
    ears: heading(F64(step) * 19.0).y.powi(5) * 20.0,
    curl: heading(F64(step) * 16.0).y * 14.0 - 16.0,
  }

  poses.standing.mix(twitching, ease(F64(min(step + 1, action.length - 1 - step)) / 4.0))
}

// It sinks and holds, and its last frame is already on the way up.
fn crouch(action: Action, step: Int, before: Pose) -> Pose {
  if step == action.length - 1 { return poses.crouching.mix(poses.pushing_off, 0.35) }
  before.mix(poses.crouching, ease(1.25 * F64(step + 1) / F64(action.length - 1)))
}

fn jump(action: Action, step: Int) -> Pose {
  progress = F64(step) / F64(action.length - 1)
  climb = 4.0 * F64(action.peak) * (1.0 - 2.0 * progress)
  tilt = climb.atan2(F64(max(action.distance(), action.peak))).to_degrees() * 0.9
  (rising, diving) = (poses.rising.tilted(tilt), poses.diving.tilted(tilt))

  if progress < 0.15 { return poses.pushing_off.mix(rising, progress / 0.15) }
  if progress < 0.5 {
    return rising.mix(poses.hanging, ease((progress - 0.2) / 0.3))
  }

  if progress < 0.85 {
    return poses.hanging.mix(diving, ease((progress - 0.52) / 0.3))
  }

  diving.mix(poses.touching_down, (progress - 0.85) / 0.15)
}

// It gives way at once, and recovers slowly.
fn squash(action: Action, step: Int, after: Pose) -> Pose {
  lowest = action.length / 5
  if step <= lowest {
    return poses.touching_down.mix(poses.squashed, (F64(step + 1) / F64(lowest + 1)).sqrt())
  }

  poses.squashed.mix(after, ease(F64(step - lowest) / F64(action.length - 1 - lowest)))
}

// Goes from 0 to 1, slowly at both ends, and stays there outside them.
fn ease(progress: F64) -> F64 {
  part = progress.clamp(0.0, 1.0)
  part * part * (3.0 - 2.0 * part)
}
