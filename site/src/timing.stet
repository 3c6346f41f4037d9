// The choices that an animator makes about timing, and the numbers of frames that follow from them.
import bytes { Bytes }
import json { Json }

import ./actions { Length, easing_frames }
import ./line { Height, frames_per_second }

// In millimeters a second, each second.
const earth_gravity = 9810.0

// In fewer frames than this, a walk is a pop, with no room to start or stop gently.
const shortest_walk = 6

// As a percentage of the Earth's.
pub type Gravity = Int where 15 <= it <= 200

// In centimeters a second.
pub type Pace = Int where 60 <= it <= 300
pub type PoseFrames = Int where 3 <= it <= 24

pub data Timing { gravity: Gravity, crouch: PoseFrames, squash: PoseFrames, pace: Pace }
pub Timing is Json
pub Timing is Bytes

pub table Feel | label: Str | timing: Timing {
  lifelike     | "Lifelike" | Timing { gravity: 100, crouch: 9, squash: 7, pace: 150 }
  cartoon      | "Cartoon"  | Timing { gravity: 190, crouch: 20, squash: 5, pace: 260 }
  moon         | "Moon"     | Timing { gravity: 17, crouch: 14, squash: 16, pace: 90 }
}

// A higher jump takes longer, and its distance makes no difference. The count is odd, so that one
// frame is at the very top.
pub fn Timing.jump_length(self, peak: Height) -> Length {
  claim result % 2 == 1

  seconds_to_fall = (2.0 * F64(peak) / (earth_gravity * F64(@gravity) / 100.0)).sqrt()
  2 * (seconds_to_fall * F64(frames_per_second)).round().to_int_clamped(1, 200) + 1
}

// The gravity that would keep a jump up for this long, as a percentage of the Earth's.
pub fn gravity_for(peak: Height, length: Length) -> F64 {
  seconds_to_fall = F64(length - 1) / 2.0 / F64(frames_per_second)
  100.0 * 2.0 * F64(peak) / (seconds_to_fall * seconds_to_fall) / earth_gravity
}

// Starting and stopping add a few frames to the time that the distance takes at a steady pace.
pub fn Timing.walk_length(self, distance: Int) -> Length {
  require 0 <= distance <= line.field_width

  steady = distance * frames_per_second / (@pace * 10)
  max(shortest_walk, steady + min(steady, easing_frames))
}
