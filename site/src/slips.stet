// A hand slides a little as it settles into a first pause, or lets go of a last one. That's a slip,
// and no part of the animation.
import ./line { Line, Point }
import ./rules

// Line that gets further than this across from its pause was meant.
const widest_slip = 200

// Returns the point where the animation starts.
pub fn first_meant(line: Line) -> Size {
  claim rules.starts_fairly(line, result)

  pause = line.find_where(point => point.is_rest()) else return 0
  if is_slip(line[..pause], line[pause]) { pause } else { 0 }
}

// Returns the point where the animation ends.
pub fn last_meant(line: Line) -> Size {
  claim rules.ends_fairly(line, result)

  pause = line.find_last_where(point => point.is_rest()) else return line.size - 1
  if is_slip(line[pause + 1..], line[pause]) { pause } else { line.size - 1 }
}

fn is_slip(points: [Point], pause: Point) -> Bool {
  points.all(point => not point.clears_grass() and (point.x - pause.x).abs() <= widest_slip)
}
