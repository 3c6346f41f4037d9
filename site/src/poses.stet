// The serval's key poses. Each faces right, with y running up from the spot that it stands on.
import ./shapes { Vec, heading, vec }

pub data Paws { near: Vec, far: Vec }

// Angles are in degrees, counterclockwise.
pub data Pose {
  hip: Vec,
  shoulder: Vec,
  arch: F64 = 0.0,  // How far the middle of the back is raised.
  head: Vec,
  gaze: F64 = 0.0,
  ears: F64 = 0.0,
  tail: F64,
  curl: F64,  // How much the tail turns at each joint.
  front: Paws,
  hind: Paws,
}

fn paws(near_x: F64, near_y: F64, far_x: F64, far_y: F64) -> Paws {
  Paws { near: vec(near_x, near_y), far: vec(far_x, far_y) }
}

pub const standing = Pose {
  hip: vec(-24.0, 53.0),
  shoulder: vec(21.0, 52.0),
  head: vec(41.0, 77.0),
  tail: 235.0,
  curl: -14.0,
  front: paws(19.0, 0.0, 27.0, 0.0),
  hind: paws(-31.0, 0.0, -20.0, 0.0),
}

pub const listening = Pose {
  ..standing,
  head: vec(39.0, 82.0),
  gaze: -14.0,
  ears: -6.0,
  front: paws(29.0, 20.0, 27.0, 0.0),
}

pub const crouching = Pose {
  ..standing,
  hip: vec(-30.0, 28.0),
  shoulder: vec(11.0, 21.0),
  arch: 6.0,
  head: vec(36.0, 31.0),
  gaze: 14.0,
  ears: 8.0,
  tail: 195.0,
}

pub const pushing_off = Pose {
  hip: vec(-10.0, 49.0),
  shoulder: vec(20.0, 88.0),
  arch: -3.0,
  head: vec(38.0, 111.0),
  gaze: 24.0,
  ears: 32.0,
  tail: 235.0,
  curl: -4.0,
  front: paws(41.0, 65.0, 47.0, 73.0),
  hind: paws(-31.0, 0.0, -24.0, 0.0),
}

// The three poses in the air are level here, and get tilted to follow the arc.
pub const rising = Pose {
  hip: vec(-26.0, 56.0),
  shoulder: vec(26.0, 56.0),
  arch: -4.0,
  head: vec(55.0, 62.0),
  gaze: -22.0,
  ears: 40.0,
  tail: 180.0,
  curl: 4.0,
  front: paws(42.0, 33.0, 50.0, 38.0),
  hind: paws(-84.0, 42.0, -79.0, 34.0),
}

pub const hanging = Pose {
  hip: vec(-19.0, 52.0),
  shoulder: vec(19.0, 56.0),
  arch: 11.0,
  head: vec(45.0, 67.0),
  gaze: -24.0,
  ears: 4.0,
  tail: 205.0,
  curl: -20.0,
  front: paws(23.0, 24.0, 31.0, 27.0),
  hind: paws(-12.0, 21.0, -3.0, 23.0),
}

pub const diving = Pose {
  hip: vec(-25.0, 56.0),
  shoulder: vec(25.0, 56.0),
  arch: 4.0,
  head: vec(50.0, 71.0),
  gaze: 6.0,
  ears: 32.0,
  tail: 170.0,
  curl: -8.0,
  front: paws(70.0, 30.0, 73.0, 38.0),
  hind: paws(-72.0, 22.0, -60.0, 14.0),
}

pub const touching_down = Pose {
  hip: vec(-22.0, 82.0),
  shoulder: vec(11.0, 48.0),
  arch: 4.0,
  head: vec(40.0, 53.0),
  gaze: -26.0,
  ears: 30.0,
  tail: 120.0,
  curl: -10.0,
  front: standing.front,
  hind: paws(-52.0, 46.0, -39.0, 41.0),
}

pub const squashed = Pose {
  ..standing,
  hip: vec(-35.0, 26.0),
  shoulder: vec(17.0, 19.0),
  arch: -6.0,
  head: vec(46.0, 18.0),
  gaze: -10.0,
  ears: -16.0,
  tail: 130.0,
}

fn Paws.mix(self, other: Paws, amount: F64) -> Paws {
  Paws { near: @near.mix(other.near, amount), far: @far.mix(other.far, amount) }
}

// Makes an in-between, which is this pose at 0 and the other at 1.
pub fn Pose.mix(self, other: Pose, amount: F64) -> Pose {
  Pose {
    hip: @hip.mix(other.hip, amount),
    shoulder: @shoulder.mix(other.shoulder, amount),
    arch: @arch + (other.arch - @arch) * amount,
    head: @head.mix(other.head, amount),
    gaze: @gaze + (other.gaze - @gaze) * amount,
    ears: @ears + (other.ears - @ears) * amount,
    tail: @tail + (other.tail - @tail) * amount,
    curl: @curl + (other.curl - @curl) * amount,
    front: @front.mix(other.front, amount),
    hind: @hind.mix(other.hind, amount),
  }
}

pub fn Pose.middle(self) -> Vec { @hip.mix(@shoulder, 0.5) }

pub fn Pose.tilted(self, degrees: F64) -> Pose {
  Pose {
    ..self,
    hip: @swing(@hip, degrees),
    shoulder: @swing(@shoulder, degrees),
    head: @swing(@head, degrees),
    gaze: @gaze + degrees,
    tail: @tail + degrees,
    front: Paws { near: @swing(@front.near, degrees), far: @swing(@front.far, degrees) },
    hind: Paws { near: @swing(@hind.near, degrees), far: @swing(@hind.far, degrees) },
  }
}

fn Pose.swing(self, point: Vec, degrees: F64) -> Vec {
  @middle() + (point - @middle()).rotate(heading(degrees))
}
