// The pieces that every picture is made of. They're plain values, with their colors, so that the
// page and a downloaded file can draw the same ones.
import vectors

pub type Vec = vectors.Vec2<F64>

pub fn vec(x: F64, y: F64) -> Vec { vectors.vec2(x, y) }

// A vector of length 1.
pub fn heading(degrees: F64) -> Vec { vec(degrees.to_radians().cos(), degrees.to_radians().sin()) }

pub table Paint | fill: Literal | stroke: Literal | width: F64 {
  sky           | "url(#sky)"   | "none"          | 0.0
  sun           | "#fff6dc"     | "none"          | 0.0
  cloud         | "#fffaf0a0"   | "none"          | 0.0
  far_hill      | "#efbd96"     | "none"          | 0.0
  near_hill     | "#dfab89"     | "none"          | 0.0
  branch        | "none"        | "#d59f83"       | 2.6
  canopy        | "#d59f83"     | "none"          | 0.0
  far_grass     | "#a9ab6a"     | "none"          | 0.0
  middle_grass  | "#768d58"     | "none"          | 0.0
  near_grass    | "#4b6b4b"     | "none"          | 0.0
  ground        | "#2c4638"     | "none"          | 0.0
  outline       | "#33200f"     | "#33200f"       | 2.4
  coat          | "#f0b445"     | "none"          | 0.0
  shaded_coat   | "#c4862e"     | "none"          | 0.0
  cream         | "#fff3d6"     | "none"          | 0.0
  pink          | "#dd9a86"     | "none"          | 0.0
  black         | "#33200f"     | "none"          | 0.0
  fine_line     | "none"        | "#33200f"       | 0.7
  shadow        | "#0b1a1299"   | "none"          | 0.0
  dust          | "#fff0d2d0"   | "none"          | 0.0
}

pub data Shape { paint: Paint, path: Text }

pub fn Shape.new(paint: Paint, take path: Text) -> Shape { Shape { paint, path } }

// The rest write SVG paths.

pub fn pair(at: Vec) -> Text { "{at.x.to_fixed(1)} {at.y.to_fixed(1)}" }

pub fn polyline(points: [Vec]) -> Text { "M" + points.map(pair).join("L") }

// Each is a line of no length, which a round cap turns into a dot.
pub fn dots(points: [Vec]) -> Text { points.map(point => "M{pair(point)}h0").join("") }

// A closed shape that rounds off each of these corners.
pub fn blob(corners: [Vec]) -> Text {
  var path = "M{pair(corners[corners.size - 1].mix(corners[0], 0.5))}"
  for i, corner in corners {
    path += "Q{pair(corner)} {pair(corner.mix(corners[(i + 1) % corners.size], 0.5))}"
  }

  path + "Z"
}

// `axis` goes from the middle to one end, and `radius` is measured across it.
pub fn oval(middle: Vec, axis: Vec, radius: F64) -> Text {
  tilt = axis.y.atan2(axis.x).to_degrees().to_fixed(0)
  arc = "A{pair(vec(axis.length(), radius) * 0.9)} {tilt} 0 0 "

  // SVG enlarges radii that are too small, so the halves still meet after rounding.
  "M{pair(middle - axis)}{arc}{pair(middle + axis)}{arc}{pair(middle - axis)}Z"
}

// Two circles and all that's between them. It winds the same way as an oval does, so the two can
// overlap in one path and leave no hole.
pub fn taper(start: Vec, start_radius: F64, end: Vec, end_radius: F64) -> Text {
  side = (end - start).normalize_or_zero().perpendicular()
  (near, far) = (side * start_radius, side * end_radius)
  "M{pair(start + near)}L{pair(end + far)}A1 1 0 0 0 {pair(end - far)}"
    + "L{pair(start - near)}A1 1 0 0 0 {pair(start + near)}Z"
}

expect polyline([vec(0.0, 1.0), vec(2.26, 3.0)]) == "M0.0 1.0L2.3 3.0"
