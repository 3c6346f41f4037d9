// Turns the pointer's movements into a line. Times are in milliseconds.
import ./line { Line, Point, frames_per_second, longest_hold, max_points }

// A shorter stop than this is a hesitation, and not a pause.
const least_hold_time = 400.0

// A stroke that stays this close to where it began is an accident, and shouldn't replace any work.
const least_stroke = 300

data Movement { to: Point, time: F64 }

pub type Pen {
  pub readonly points: List<Point>,
  tremor: Int,
  arrived_at: F64,  // When the last point was added.

  // The latest movements that are all at the same place. A hand seldom stops right on
  // the last point, so these tell whether it's holding still somewhere past it.
  lingering: List<Movement>,
}
  claim 1 <= @points.size <= max_points and @lingering.size >= 1
  claim @lingering[@lingering.size - 1].to.clears_grass()
    == @points[@points.size - 1].clears_grass()

// A movement of less than `tremor`, on one side of the grass's tips, counts as holding still.
pub fn Pen.new(start: Point, now: F64, tremor: Int) -> Pen {
  Pen { points: [start], tremor, arrived_at: now, lingering: [Movement { to: start, time: now }] }
}

pub fn Pen.tip(self) -> Point { @points[@points.size - 1] }
pub fn Pen.is_dry(self) -> Bool { @points.size == max_points }

pub fn Pen.wait_until(edit self, now: F64) {
  claim if old @is_dry() { @points == old @points }

  if @is_dry() { return }
  waited = now - min(@arrived_at, @lingering[0].time)
  frames = (waited * F64(frames_per_second) / 1000.0).round().to_int_clamped(0, longest_hold)
  @points[@points.size - 1].hold = if waited >= least_hold_time { frames } else { 0 }
}

pub fn Pen.move_to(edit self, point: Point, now: F64) {
  // The line ends where the ink does, whatever the hand does after that.
  claim if old @is_dry() { @points == old @points }

  // Until then, its end is on the same side of the grass's tips as the hand.
  claim old @is_dry() or @tip().clears_grass() == point.clears_grass()

  @wait_until(now)
  if @is_dry() { return }
  is_at_tip = is_same_place(@tip(), point, @tremor)

  // Once a hold has begun, it lasts until the hand leaves the place where it stopped.
  if @tip().hold > 0 {
    if is_at_tip or is_same_place(@lingering[@lingering.size - 1].to, point, @tremor) { return }
  }

  if @lingering.find_last_where(it => not is_same_place(it.to, point, @tremor)) is some(left) {
    @lingering.remove_range(0, left + 1)
  }

  @lingering.push(Movement { to: point, time: now })
  if is_at_tip { return }
  @points.push(point)
  @arrived_at = now
}

// Returns none if the stroke is too small to be meant.
pub fn Pen.line(self) -> Line? {
  if @points.all(point => gap(point, @points[0]) < least_stroke) { return none }
  Line.of(@points)
}

// Crossing the tips of the grass is a movement, however small. Otherwise the size of the screen
// would decide what's a jump and what's a pause.
fn is_same_place(a: Point, b: Point, tremor: Int) -> Bool {
  gap(a, b) < tremor and a.clears_grass() == b.clears_grass()
}

fn gap(a: Point, b: Point) -> Int { max((a.x - b.x).abs(), (a.height - b.height).abs()) }
