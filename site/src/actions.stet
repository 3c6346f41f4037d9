// An action is a run of frames in which the serval does one thing. This file spaces those frames.
import ./line { Height, Spot }
import ./moves { Move }
import ./rules

// A walk takes this many frames to reach its pace, and as many to stop.
pub const easing_frames = 5

// The numbers are the lengths that can be set by hand. A jump's are odd, so that one frame is at
// the very top.
pub table Kind | label: Str | shortest: Length | longest: Length | notch: Int {
  walk         | "Walk"     | 6                | 480             | 1
  pause        | "Pause"    | 2                | 240             | 1
  crouch       | "Crouch"   | 3                | 48              | 1
  jump         | "Jump"     | 7                | 121             | 2
  squash       | "Squash"   | 3                | 48              | 1
}

// An action has a frame for each of its ends. Walks are the longest.
pub type Length = Int where 2 <= it <= 500

// The lengths that were set by hand, each under its action's index.
pub type Lengths = Map<Int, Length>

pub fn Kind.allows(self, frames: Int) -> Bool {
  claim result == rules.is_settable(self, frames)

  @shortest <= frames <= @longest and (frames - @shortest) % @notch == 0
}

pub fn Kind.nearest_length(self, wanted: Int) -> Length {
  claim rules.is_settable(self, result)

  // It's the shortest that's long enough, or else the longest of all.
  claim every other in 0..=500 {
    if rules.is_settable(self, other) {
      if other >= wanted { result <= other } else { other <= result }
    }
  }

  @shortest + (wanted.clamp(@shortest, @longest) - @shortest).ceil_div(@notch) * @notch
}

// Frames count from 0 in the code, and from 1 on the page.
pub data Action {
  kind: Kind,
  start: Int,
  length: Length,
  from: Spot,
  to: Spot,
  peak: Height = 0,
  move: Move,                 // The part of the line that it came from.
  automatic: Length? = none,  // If it's timed by hand, the length that it would otherwise have.
}

// Where the serval is on one frame.
pub data Position { x: Int, height: Int }

pub fn Action.end(self) -> Int { @start + @length }
pub fn Action.has(self, frame: Int) -> Bool { @start <= frame < @end() }
pub fn Action.distance(self) -> Int { (@to - @from).abs() }
pub fn Action.is_hand_timed(self) -> Bool { @automatic is not none }

// `step` counts the frames since the action began.
pub fn Action.position(self, step: Int) -> Position {
  require 0 <= step < @length
  claim if step == 0 { result.x == @from and result.height == 0 }
  claim if step == @length - 1 { result.x == @to and result.height == 0 }
  claim if @kind == :jump and 2 * step == @length - 1 { result.height == @peak }

  // The serval never overshoots, sinks into the ground, or floats when it isn't jumping.
  claim min(@from, @to) <= result.x <= max(@from, @to)
  claim 0 <= result.height <= @peak
  claim @kind == :jump or result.height == 0

  last = @length - 1
  if @kind == :jump {
    Position { x: between(@from, @to, step, last), height: arc_height(@peak, step, last) }
  } else {
    (part, whole) = eased(step, last)
    Position { x: between(@from, @to, part, whole), height: 0 }
  }
}

pub fn Action.positions(self) -> List<Position> { List.filled_by(@length, step => @position(step)) }

// Hang time is the part of a jump that's spent in the top quarter of its height.
pub fn Action.hang_height(self) -> Int { @peak * 3 / 4 }

pub fn Action.is_hanging(self, step: Int) -> Bool {
  @kind == :jump and @position(step).height >= @hang_height()
}

pub fn Action.hang_frames(self) -> Int {
  List.filled_by(@length, i => i).count(i => @is_hanging(i))
}

fn between(from: Spot, to: Spot, part: Int, whole: Int) -> Int {
  require 0 <= part <= whole and whole > 0
  claim min(from, to) <= result <= max(from, to)
  claim if part == 0 { result == from }
  claim if part == whole { result == to }

  from + (to - from) * part / whole
}

// A parabola, which is the path of anything that falls freely.
fn arc_height(peak: Height, step: Int, last: Int) -> Int {
  require 0 <= step <= last and last > 0
  claim 0 <= result <= peak

  4 * peak * step * (last - step) / (last * last)
}

// Returns the fraction of a walk that's done by `step`. Its steps grow, stay even, and then shrink.
fn eased(step: Int, last: Int) -> (Int, Int) {
  require 0 <= step <= last and last > 0
  claim 0 <= result.0 <= result.1 and result.1 > 0
  claim if step == 0 { result.0 == 0 }
  claim if step == last { result.0 == result.1 }

  var part = 0, whole = 0
  for i in 1..=last {
    whole += min(min(i, last + 1 - i), easing_frames)
    if i <= step { part = whole }
  }

  (part, whole)
}

// Gravity is steady: on every frame of a jump, the serval loses the same amount of upward speed,
// which is 8 × peak / last². Rounding to millimeters can change that by less than two.
pub proof fn falls_freely(jump: Action, step: Int) {
  require jump.kind == :jump and 0 < step < jump.length - 1

  spec last = jump.length - 1
  spec rise_before = jump.position(step).height - jump.position(step - 1).height
  spec rise_after = jump.position(step + 1).height - jump.position(step).height
  claim (rise_before - rise_after - 2) * last * last < 8 * jump.peak
  claim (rise_before - rise_after + 2) * last * last > 8 * jump.peak
}

// A jump crosses at an even pace. Each frame is less than a millimeter from its share of the way,
// and so is each gap between two frames.
pub proof fn crosses_evenly(jump: Action, step: Int) {
  require jump.kind == :jump and 0 < step < jump.length

  spec last = jump.length - 1
  spec across = jump.to - jump.from
  claim ((jump.position(step).x - jump.from) * last - across * step).abs() < last
  claim ((jump.position(step).x - jump.position(step - 1).x) * last - across).abs() < last
}
