// Finds where a hump in a rough line leaves the ground, and where it comes back.
import ./line { Line, Point }

// A smaller rise or fall than this is a wobble of the hand, and not a bounce.
const least_bounce = 250

// A slope of less than one in this many is level ground, and not the side of a hump.
const level_run = 6

// A rounded bounce is one spot, and not a landing, a tiny walk and a takeoff.
const bounce_width = 200

// Returns the first point from `start` on that clears the grass.
pub fn next_clearing(line: Line, start: Size) -> Size? {
  claim if result is some(found) { start <= found < line.size and line[found].clears_grass() }
  claim every i in start..(result else line.size) { not line[i].clears_grass() }

  for i in start..line.size {
    if line[i].clears_grass() { return i }
  }

  none
}

// Returns where the hump that clears the grass at `clearing` begins, which is `start` or later.
pub fn takeoff(line: Line, start: Size, clearing: Size) -> Size {
  require start <= clearing < line.size
  claim result == start or start < result < clearing

  if clearing == start { return start }
  found = clearing - 1 - foot(line[start..clearing].reversed())
  is_same_spot = line[start + 1..found + 1].all(
    point => (point.x - line[start].x).abs() <= bounce_width and not point.is_rest()
  )

  if is_same_spot { start } else { found }
}

// Returns where the hump that clears the grass at `clearing` ends. That's at its foot in the grass,
// at a bounce that was drawn above the grass, or else at the end of the line.
pub fn landing(line: Line, clearing: Size) -> Size {
  require clearing < line.size
  claim clearing < result < line.size or result == line.size - 1

  var top = clearing, bottom = clearing
  for i in clearing + 1..line.size {
    height = line[i].height
    if is_well_above(line[top], line[bottom]) and is_well_above(line[i], line[bottom]) {
      return bottom
    }

    if line[i].is_rest() { return i }
    if is_well_above(line[top], line[i]) and not line[i].clears_grass() {
      return i + foot(line[i..])
    }

    if height > line[top].height { (top, bottom) = (i, i) }
    if height < line[bottom].height { bottom = i }
  }

  line.size - 1
}

fn is_well_above(upper: Point, lower: Point) -> Bool { upper.height - lower.height >= least_bounce }

// Follows one side of a hump down through the grass, and returns where it levels out. That's the
// lowest point, once each has been marked up for how far out it lies.
fn foot(side: [Point]) -> Size {
  require side.size > 0
  claim result < side.size

  var best: Size = 0, best_score: Int = side[0].height
  for i, point in side {
    score = point.height + (point.x - side[0].x).abs() / level_run
    if point.clears_grass() or score > best_score + least_bounce { break }
    if score < best_score { (best, best_score) = (i, score) }
    if point.is_rest() { break }
  }

  best
}
