// Finds where a hump in a rough line leaves the ground, and where it comes back.
import ./line { Line, Point }
import ./rules

part humps_lemmas

// A smaller rise or fall than this is a wobble of the hand, and not a bounce.
const least_bounce = 250

// A dip into the grass that spreads over more ground than this is a landing, however shallow it is.
const widest_wobble = 1000

// Level line that's longer than this is walked, and isn't a ledge on a hump's side.
const longest_ledge = 1000

// Line that covers more ground than this before it goes on down is a hop, and not a shake.
const longest_shake = 1000

// Line that stays this close before a hump's foot, or after it, is part of the jump. So a rounded
// bounce is one spot, and not a landing, a tiny walk and a takeoff.
const widest_run_up = 200
const widest_run_out = 200

// A slope of one in this many, or less, is level ground, and not the side of a hump.
const level_run = 6

// Returns the first point from `start` on that clears the grass.
pub fn next_clearing(line: Line, start: Size) -> Size? {
  claim if result is some(found) { start <= found < line.size and line[found].clears_grass() }
  claim every i in start..(result else line.size) { not line[i].clears_grass() }

  for i in start..line.size {
    if line[i].clears_grass() { return i }
  }

  none
}

// Returns where the hump that clears the grass at `clearing` begins, which is `start` or later.
pub fn takeoff(line: Line, start: Size, clearing: Size) -> Size {
  require start <= clearing < line.size and line[clearing].clears_grass()
  proved require every i in start..clearing { not line[i].clears_grass() }
  claim result == start or start < result < clearing
  claim every i in result + 1..clearing { not line[i].is_rest() }
  claim rules.skips_no_wide_flat(line, result, clearing)
  claim if result == start {
    rules.takes_off_at_foot(line, start)
  } else {
    line[result].is_rest() or not rules.falls_steeply(line[result], line[result - 1])
  }

  if clearing == start { return start }
  found = clearing - 1 - foot(line[start..clearing].reversed())
  prove every from in found..clearing {
    every to in from..clearing { not rules.is_long_ledge(line, from, to) }
  } by {
    is_ledge_backward(line, start, clearing, from, to)
  }

  prove rules.is_side(line, clearing - 1, found)

  // So no wide flat can lead from a run-up onto the side.
  prove found == clearing - 1 or rules.falls_steeply(line[found + 1], line[found])
  prove every from in found..clearing {
    every to in from..clearing { not rules.is_wide_flat(line, from, to) }
  } by {
    is_flat_backward(line, start, clearing, from, to)
  }

  is_same_spot = line[start + 1..found + 1].all(
    point => across(line[start], point) <= widest_run_up and not point.is_rest()
  )

  if is_same_spot { start } else { found }
}

// Returns where the hump that clears the grass at `clearing` ends. That's at its foot in the grass,
// at a bounce that was drawn above the grass, or else at the end of the line.
pub fn landing(line: Line, clearing: Size) -> Size {
  require clearing < line.size and line[clearing].clears_grass()
  claim clearing < result < line.size or result == line.size - 1
  claim every i in clearing..result { not line[i].is_rest() }
  claim every i in clearing..result { not rules.starts_wide_flat(line, i) }
  claim every i in clearing..=result {
    if rules.starts_wide_dip(line, i) { rules.is_side(line, i, result) }
  }

  claim every i in clearing..=result {
    if rules.starts_deep_dip(line, clearing, i) and not rules.starts_shake(line, i) {
      rules.is_way_down(line, i, result)
    }
  }

  claim rules.skips_no_bounce(line, clearing, result)
  claim rules.is_stop(line, result) or rules.has_come_down(line, clearing, result)

  var top = clearing, bottom = clearing
  for i in clearing + 1..line.size {
    // Each dip that the line has gone into so far is narrow, and so holds no wide flat.
    invariant every passed in clearing..(next_clearing(line, i - 1) else line.size) {
      not rules.starts_wide_dip(line, passed) and not rules.starts_wide_flat(line, passed)
    }

    // None of them is deep, either, unless it's a shake.
    invariant every passed in clearing..i {
      not rules.starts_deep_dip(line, clearing, passed) or rules.starts_shake(line, passed)
    }

    // `top` is the highest point so far, and `bottom` is the lowest since then.
    invariant clearing <= top <= bottom < i
    invariant every passed in clearing..i { line[passed].height <= line[top].height }
    invariant every passed in top..i { line[passed].height >= line[bottom].height }

    point = line[i]
    if is_bounce(line[top], line[bottom], point) { return bottom }
    if point.is_rest() { return i }
    enters_grass = line[i - 1].clears_grass() and not point.clears_grass()
    if enters_grass and landing_in_dip(line, i, line[top]) is some(found) { return found }

    if point.height > line[top].height { (top, bottom) = (i, i) }
    if point.height < line[bottom].height { bottom = i }
  }

  line.size - 1
}

fn is_bounce(before: Point, bottom: Point, after: Point) -> Bool {
  is_well_above(before, bottom) and is_well_above(after, bottom)
}

// The line comes back into the grass at `edge`, after a hump whose highest point is `top`. Returns
// the hump's foot, or none if the jump flies on over this dip.
fn landing_in_dip(line: Line, edge: Size, top: Point) -> Size? {
  require edge < line.size and not line[edge].clears_grass()
  claim if result is some(found) { edge <= found and rules.is_way_down(line, edge, found) }
  claim if rules.starts_wide_dip(line, edge) {
    result is some(found) and rules.is_side(line, edge, found)
  }

  end = next_clearing(line, edge) else line.size
  least_reach = match read_dip(line, edge, end, top) {
    :wobble | :shake => return none
    :wide => 0

    // The line only wobbles until it gets deep, so the search mustn't give up before there.
    :deep(low) => low
  }

  found = edge + foot(line[edge..end], least_reach: least_reach)
  prove every from in edge..=found {
    every to in from..=found { not rules.is_long_ledge(line, from, to) }
  } by {
    is_ledge_in_part(line, edge, end, from, to)
  }

  found
}

// `low` counts from the dip's first point to the first that's well below the hump's top.
type Dip = wide | deep(low: Size) | shake | wobble

// The line is in the grass from `edge` until `end`.
fn read_dip(line: Line, edge: Size, end: Size, top: Point) -> Dip {
  require edge < end <= line.size
  proved require end == line.size or line[end].clears_grass()

  dip = line[edge..end]
  if spread(dip) > widest_wobble { return :wide }
  low = dip.find_where(point => is_well_above(top, point)) else return :wobble
  if is_shake(line, edge, end) { :shake } else { :deep(low) }
}

// Whether the dip from `edge` to `end` is only a shake partway down a hump's side. It is if the
// line soon goes on down, without a pause or a bounce.
fn is_shake(line: Line, edge: Size, end: Size) -> Bool {
  require edge < end <= line.size
  proved require end == line.size or line[end].clears_grass()
  claim if result { rules.starts_shake(line, edge) }

  var bottom = edge, covered = 0
  for i in edge + 1..line.size {
    invariant covered == rules.ground_covered(line, edge, i - 1)

    point = line[i]
    if line[i - 1].is_rest() or is_well_above(point, line[bottom]) or covered > longest_shake {
      return false
    }

    covered += across(line[i - 1], point)
    if point.height >= line[bottom].height { continue }
    if i > end and line[edge..i].all(it => is_steep(it.height - point.height, across(it, point))) {
      return true
    }

    bottom = i
  }

  false
}

// A hand runs on a little as it stops. Returns the next pause or the line's end, if the line stays
// close to `landed` until then, and otherwise `landed`.
pub fn run_out(line: Line, landed: Size) -> Size {
  require landed < line.size
  claim landed <= result < line.size and rules.leaves_no_run_out(line, result)
  claim every i in landed..result { not line[i].is_rest() }
  claim every i in landed..=result { (line[i].x - line[landed].x).abs() <= widest_run_out }
  claim result == landed
    or (rules.is_in_grass(line, landed, result) and rules.is_stop(line, result))

  for i in landed..line.size {
    if line[i].clears_grass() or across(line[landed], line[i]) > widest_run_out { return landed }
    if line[i].is_rest() { return i }
  }

  line.size - 1
}

fn is_well_above(upper: Point, lower: Point) -> Bool { upper.height - lower.height >= least_bounce }
fn is_steep(fall: Int, ground: Int) -> Bool { fall * level_run > ground }
fn across(a: Point, b: Point) -> Int { (a.x - b.x).abs() }

// How much ground lies between the leftmost point and the rightmost.
fn spread(points: [Point]) -> Int {
  spots = points.map(point => point.x)
  (some(left), some(right)) = (spots.min(), spots.max()) else return 0
  right - left
}

// Follows one side of a hump down through the grass, and returns where it levels out. That's the
// lowest point, once each has been marked up for all the ground that the line has covered to get
// there. Going back counts as much as going out, so level line never scores lower. The search gives
// up where the score has risen by a bounce, but not before the point at `least_reach`.
fn foot(side: [Point], least_reach: Size = 0) -> Size {
  require side.size > 0
  proved require every point in side { not point.clears_grass() }
  claim result < side.size
  claim every i in 0..result {
    not side[i].is_rest() and not rules.starts_wide_flat(side, i)
  }

  claim rules.skips_no_long_ledge(side, 0, result)
  claim rules.falls_to(side, 0, result)
  claim side[result].is_rest() or levels_out(side, result)

  // Giving up is what keeps the side near a slope of one in six, so that holds wherever it may.
  claim every i in least_reach..=result { rules.is_near_slope(side[0], side[i]) }

  var best: Size = 0, best_score = side[0].height * level_run, covered = 0
  for i, point in side {
    spec latest = max(0, i - 1)

    // No earlier point scores lower, and the line has covered at least the ground from it to here.
    invariant every earlier in side[..=latest] {
      best_score <= earlier.height * level_run + covered - across(earlier, side[latest])
    }

    // The line falls steeply to `best`, and doesn't from there.
    invariant best <= latest and rules.falls_to(side, 0, best)
    invariant if best == latest {
      best_score == side[best].height * level_run + covered
    } else {
      levels_out(side, best)
    }

    invariant rules.skips_no_long_ledge(side, 0, best)
    invariant every passed in 0..best {
      every to in passed..side.size { not rules.is_long_ledge(side, passed, to) }
    }

    if i > 0 { covered += across(side[i - 1], point) }
    score = point.height * level_run + covered
    if i >= least_reach and (score - best_score) / level_run > least_bounce { break }
    if score < best_score {
      for passed in best..i {
        if runs_level(side, passed) { return best }
      }

      (best, best_score) = (i, score)
    }

    if point.is_rest() { break }
  }

  best
}

// Whether the line runs level from `start` for long enough to be a walk, however it turns. A drop
// after that is no part of the hump. The slope is measured from `start`, so that a shake doesn't
// count as a drop.
fn runs_level(side: [Point], start: Size) -> Bool {
  require start < side.size
  claim if result { levels_out(side, start) } else { not rules.starts_wide_flat(side, start) }
  claim result or every to in start..side.size { not rules.is_long_ledge(side, start, to) }

  var covered = 0
  for i in start + 1..side.size {
    invariant covered == rules.ground_covered(side, start, i - 1)
    invariant covered >= across(side[start], side[i - 1])
    invariant if rules.stays_level(side, start, i - 1) {
      (side[start].height - side[i - 1].height) * level_run <= covered
    }

    stride = across(side[i - 1], side[i])
    covered += stride
    if is_steep(side[start].height - side[i].height, covered) { return false }

    // The top of a drop doesn't make the ledge before it any wider.
    is_dropping = is_steep(side[i - 1].height - side[i].height, stride)
    if covered > longest_ledge and not is_dropping { return true }
  }

  false
}

spec fn levels_out(side: [Point], at: Size) -> Bool {
  at >= side.size - 1 or not rules.falls_steeply(side[at], side[at + 1])
}
