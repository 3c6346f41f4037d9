// Turns the pointer's movements into a line. Times are in milliseconds.
import ./line { Line, Point, frames_per_second, longest_hold, max_points }
import ./shapes { vec }

// A shorter stop than this is a hesitation, and not a pause.
const least_hold_time = 400.0

// A stroke that stays this close to where it began is an accident, and shouldn't replace any work.
const least_stroke = 300

// A mouse can report a thousand movements a second, so a full pen takes back points that came close
// together. A point's neighbors have to be within this time, which is two of a screen's frames.
const quick_time = 33.0

// They can be within this time if the point is within a tremor of the straight way between them.
const quick_straight_time = 100.0

// Where the hand was, and when it got there.
data Sample { point: Point, time: F64 }

pub type Pen {
  // A sample for each point of the line.
  trail: List<Sample>,

  // The latest samples that are all at the same place. A hand seldom stops right on the last point,
  // so these tell whether it's holding still somewhere past it.
  lingering: List<Sample>,
  tremor: Int,
}
  claim 1 <= @trail.size <= max_points and @lingering.size >= 1
  claim @lingering[@lingering.size - 1].point.clears_grass()
    == @trail[@trail.size - 1].point.clears_grass()

// A movement of less than `tremor`, on one side of the grass's tips, counts as holding still.
pub fn Pen.new(start: Point, now: F64, tremor: Int) -> Pen {
  first = Sample { point: start, time: now }
  Pen { trail: [first], lingering: [first], tremor }
}

pub fn Pen.points(self) -> List<Point> { @trail.map(sample => sample.point) }
pub fn Pen.tip(self) -> Point { @trail[@trail.size - 1].point }
pub fn Pen.is_dry(self) -> Bool { @trail.size == max_points }

pub fn Pen.wait_until(edit self, now: F64) {
  claim if old @is_dry() { @points() == old @points() }

  if @is_dry() { return }
  last = @trail.size - 1
  waited = now - min(@trail[last].time, @lingering[0].time)
  frames = (waited * F64(frames_per_second) / 1000.0).round().to_int_clamped(0, longest_hold)
  @trail[last].point.hold = if waited >= least_hold_time { frames } else { 0 }
}

pub fn Pen.move_to(edit self, point: Point, now: F64) {
  // The line ends where the ink does, whatever the hand does after that.
  claim if old @is_dry() { @points() == old @points() }

  // Until then, its end is on the same side of the grass's tips as the hand.
  claim old @is_dry() or @tip().clears_grass() == point.clears_grass()

  @wait_until(now)
  if @is_dry() or @is_still_holding(point) { return }

  sample = Sample { point, time: now }
  has_moved = not is_same_place(@tip(), point, @tremor)
  linger(edit @lingering, sample, @tremor)
  if has_moved {
    @trail.push(sample)
    @make_room()
  }
}

// Once a hold has begun, it lasts until the hand leaves the place where it stopped.
fn Pen.is_still_holding(self, point: Point) -> Bool {
  @tip().hold > 0
    and (is_same_place(@tip(), point, @tremor)
      or is_same_place(@lingering[@lingering.size - 1].point, point, @tremor))
}

// Adds `latest`, and forgets what came before the hand got to its place.
fn linger(edit lingering: List<Sample>, latest: Sample, tremor: Int) {
  elsewhere = lingering.find_last_where(it => not is_same_place(it.point, latest.point, tremor))
  if elsewhere is some(left) { lingering.remove_range(0, left + 1) }
  lingering.push(latest)
}

// A full pen takes back a point, if it can spare one.
fn Pen.make_room(edit self) {
  if @is_dry() and @spare_point() is some(spare) { _ = @trail.remove(spare) }
}

// Of the points that came quickly, returns the one that does least for the line's shape.
fn Pen.spare_point(self) -> Size? {
  // It's never an end, a hold, or all that's left of a hump above the grass.
  spec points = @points()
  claim if result is some(i) {
    0 < i < points.size - 1
      and points[i].hold == 0
      and (points[i].height <= 800 or points[i - 1].height > 800 or points[i + 1].height > 800)
  }

  var best: Size? = none, least = 0.0
  for i in 1..@trail.size - 1 {
    (before, point, after) = (@trail[i - 1].point, @trail[i].point, @trail[i + 1].point)
    time = @trail[i + 1].time - @trail[i - 1].time
    is_whole_hump = point.clears_grass() and not before.clears_grass() and not after.clears_grass()
    if time >= quick_straight_time or point.hold > 0 or is_whole_hump { continue }
    stray = distance_from_way(point, before, after)
    if (time < quick_time or stray < F64(@tremor)) and (best is none or stray < least) {
      (best, least) = (i, stray)
    }
  }

  best
}

// Returns none if the stroke is too small to be meant.
pub fn Pen.line(self) -> Line? {
  if @trail.all(it => gap(it.point, @trail[0].point) < least_stroke) { return none }
  Line.of(@points())
}

// Crossing the tips of the grass is a movement, however small. Otherwise the size of the screen
// would decide what's a jump and what's a pause.
fn is_same_place(a: Point, b: Point, tremor: Int) -> Bool {
  gap(a, b) < tremor and a.clears_grass() == b.clears_grass()
}

fn gap(a: Point, b: Point) -> Int { max((a.x - b.x).abs(), (a.height - b.height).abs()) }

fn distance_from_way(point: Point, from: Point, to: Point) -> F64 {
  way = vec(F64(to.x - from.x), F64(to.height - from.height))
  offset = vec(F64(point.x - from.x), F64(point.height - from.height))
  along = if way.length_squared() > 0.0 { offset.dot(way) / way.length_squared() } else { 0.0 }
  (offset - way * along.clamp(0.0, 1.0)).length()
}
