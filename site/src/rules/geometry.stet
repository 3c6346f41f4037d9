// The words that the other rules use for a line's shape. Lengths are in millimeters.
part of rules

// ## The grass

pub spec fn is_in_grass(line: [Point], from: Int, to: Int) -> Bool {
  0 <= from <= to < line.size and every i in from..=to { line[i].height <= grass_height }
}

// It stays in the grass, and within 20 cm across of where it began.
pub spec fn stays_near(line: [Point], from: Int, to: Int) -> Bool {
  is_in_grass(line, from, to) and every i in from..=to { (line[i].x - line[from].x).abs() <= 200 }
}

// Some point from `from` to `to` clears the grass, and is 25 cm or more above the one at `dip`.
pub spec fn is_under_hump(line: [Point], dip: Int, from: Int, to: Int) -> Bool {
  0 <= dip < line.size and 0 <= from and to < line.size and any i in from..=to {
    line[i].height > grass_height and line[i].height - line[dip].height >= 250
  }
}

// Going back counts as much as going out.
pub spec fn ground_covered(line: [Point], from: Int, to: Int) -> Int {
  if not 0 <= from < to < line.size { return 0 }
  ground_covered(line, from, to - 1) + (line[to].x - line[to - 1].x).abs()
}

// ## Slopes

// By more than one in six.
pub spec fn falls_steeply(from: Point, to: Point) -> Bool { sixths_above_slope(from, to) < 0 }

// It's no more than 25 cm above a slope of one in six down from `edge`.
pub spec fn is_near_slope(edge: Point, point: Point) -> Bool {
  sixths_above_slope(edge, point) < 6 * 251
}

// In sixths of a millimeter, so that nothing is rounded.
pub spec fn sixths_above_slope(edge: Point, point: Point) -> Int {
  6 * (point.height - edge.height) + (point.x - edge.x).abs()
}

spec fn is_level(a: Point, b: Point) -> Bool {
  (a.height - b.height).abs() * 6 <= (a.x - b.x).abs()
}

// It stays in the grass, and never slopes by over one in six, whichever way it runs.
pub spec fn stays_level(line: [Point], from: Int, to: Int) -> Bool {
  is_in_grass(line, from, to) and every i in from..to { is_level(line[i], line[i + 1]) }
}

// ## A hump's side

// A hump's side goes down through the grass from `edge` to `foot`, in either direction. None of it
// is over 25 cm above a slope of one in six from the edge.
pub spec fn is_side(line: [Point], edge: Int, foot: Int) -> Bool {
  is_way_down(line, edge, foot)
    and every i in min(edge, foot)..=max(edge, foot) { is_near_slope(line[edge], line[i]) }
}

// The line falls to `foot`, and no ledge on the way has over 1 m of line, however it turns.
pub spec fn is_way_down(line: [Point], edge: Int, foot: Int) -> Bool {
  falls_to(line, edge, foot) and skips_no_long_ledge(line, min(edge, foot), max(edge, foot))
}

// From every point on the way there, `foot` is down a slope of over one in six, to the left or to
// the right. So the line doesn't get there by running level.
pub spec fn falls_to(line: [Point], edge: Int, foot: Int) -> Bool {
  is_in_grass(line, min(edge, foot), max(edge, foot))
    and every i in min(edge, foot)..=max(edge, foot) {
      i == foot or falls_steeply(line[i], line[foot])
    }
}
