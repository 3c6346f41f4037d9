// Turns the pointer's movements into a line. Times are in milliseconds.
import ./line { Line, Point, frames_per_second, longest_hold, max_points }
import ./shapes { vec }

// A shorter stop than this is a hesitation, and not a pause.
const least_hold_time = 400.0

// A stroke that stays this close to where it began is an accident, and shouldn't replace any work.
const least_stroke = 300

// A mouse can report a thousand movements a second, so a full pen takes back points that came close
// together. A point's neighbors have to be within this time, which is two of a screen's frames.
const quick_time = 33.0

// They can be within this time if the point is within a tremor of the straight way between them.
const quick_straight_time = 100.0

data Movement { to: Point, time: F64 }

pub type Pen {
  pub readonly points: List<Point>,
  times: List<F64>,  // When each point was added.
  tremor: Int,

  // The latest movements that are all at the same place. A hand seldom stops right on the last
  // point, so these tell whether it's holding still somewhere past it.
  lingering: List<Movement>,
}
  claim 1 <= @points.size <= max_points and @times.size == @points.size and @lingering.size >= 1
  claim @lingering[@lingering.size - 1].to.clears_grass()
    == @points[@points.size - 1].clears_grass()

// A movement of less than `tremor`, on one side of the grass's tips, counts as holding still.
pub fn Pen.new(start: Point, now: F64, tremor: Int) -> Pen {
  Pen { points: [start], times: [now], tremor, lingering: [Movement { to: start, time: now }] }
}

pub fn Pen.tip(self) -> Point { @points[@points.size - 1] }
pub fn Pen.is_dry(self) -> Bool { @points.size == max_points }

pub fn Pen.wait_until(edit self, now: F64) {
  claim if old @is_dry() { @points == old @points }

  if @is_dry() { return }
  waited = now - min(@times[@times.size - 1], @lingering[0].time)
  frames = (waited * F64(frames_per_second) / 1000.0).round().to_int_clamped(0, longest_hold)
  @points[@points.size - 1].hold = if waited >= least_hold_time { frames } else { 0 }
}

pub fn Pen.move_to(edit self, point: Point, now: F64) {
  // The line ends where the ink does, whatever the hand does after that.
  claim if old @is_dry() { @points == old @points }

  // Until then, its end is on the same side of the grass's tips as the hand.
  claim old @is_dry() or @tip().clears_grass() == point.clears_grass()

  @wait_until(now)
  if @is_dry() { return }
  is_at_tip = is_same_place(@tip(), point, @tremor)

  // Once a hold has begun, it lasts until the hand leaves the place where it stopped.
  if @tip().hold > 0 {
    if is_at_tip or is_same_place(@lingering[@lingering.size - 1].to, point, @tremor) { return }
  }

  if @lingering.find_last_where(it => not is_same_place(it.to, point, @tremor)) is some(left) {
    @lingering.remove_range(0, left + 1)
  }

  @lingering.push(Movement { to: point, time: now })
  if is_at_tip { return }
  @points.push(point)
  @times.push(now)
  if @is_dry() and @spare_point() is some(spare) {
    _ = @points.remove(spare)
    _ = @times.remove(spare)
  }
}

// Of the points that came quickly, returns the one that does least for the line's shape.
fn Pen.spare_point(self) -> Size? {
  // It's never an end, a hold, or all that's left of a hump above the grass.
  claim if result is some(i) {
    0 < i < @points.size - 1
      and @points[i].hold == 0
      and (@points[i].height <= 800 or @points[i - 1].height > 800 or @points[i + 1].height > 800)
  }

  var best: Size? = none, least = 0.0
  for i in 1..@points.size - 1 {
    (before, point, after) = (@points[i - 1], @points[i], @points[i + 1])
    time = @times[i + 1] - @times[i - 1]
    is_whole_hump = point.clears_grass() and not before.clears_grass() and not after.clears_grass()
    if time >= quick_straight_time or point.hold > 0 or is_whole_hump { continue }
    stray = distance_from_way(point, before, after)
    if (time < quick_time or stray < F64(@tremor)) and (best is none or stray < least) {
      (best, least) = (i, stray)
    }
  }

  best
}

// Returns none if the stroke is too small to be meant.
pub fn Pen.line(self) -> Line? {
  if @points.all(point => gap(point, @points[0]) < least_stroke) { return none }
  Line.of(@points)
}

// Crossing the tips of the grass is a movement, however small. Otherwise the size of the screen
// would decide what's a jump and what's a pause.
fn is_same_place(a: Point, b: Point, tremor: Int) -> Bool {
  gap(a, b) < tremor and a.clears_grass() == b.clears_grass()
}

fn gap(a: Point, b: Point) -> Int { max((a.x - b.x).abs(), (a.height - b.height).abs()) }

fn distance_from_way(point: Point, from: Point, to: Point) -> F64 {
  way = vec(F64(to.x - from.x), F64(to.height - from.height))
  offset = vec(F64(point.x - from.x), F64(point.height - from.height))
  along = if way.length_squared() > 0.0 { offset.dot(way) / way.length_squared() } else { 0.0 }
  (offset - way * along.clamp(0.0, 1.0)).length()
}
