// The picture of the field, whose unit is a centimeter and whose y runs down from the sky.
import random

import ./line { Point, field_height, field_width, grass_height }
import ./shapes { Shape, Vec, oval, pair, vec }

pub const width = F64(field_width) / 10.0
pub const ground = F64(field_height) / 10.0
pub const height = ground + 40.0
pub const grass_tips = place(0, grass_height).y

pub const sky_top: Literal = "#fbf0dc"
pub const sky_bottom: Literal = "#f9c88f"

pub fn place(x: Int, above_ground: Int) -> Vec {
  vec(F64(x) / 10.0, ground - F64(above_ground) / 10.0)
}

// The pointer can leave the field, and then it draws along the edge.
pub fn nearest_point(at: Vec) -> Point {
  Point {
    x: (at.x * 10.0).round().to_int_clamped(0, field_width),
    height: ((ground - at.y) * 10.0).round().to_int_clamped(0, field_height),
  }
}

expect nearest_point(place(1234, 567)) == Point { x: 1234, height: 567 }
expect nearest_point(vec(-5.0, 9999.0)) == Point { x: 0, height: 0 }

// All that's behind the serval. No blade is taller than the grass is in the rules.
pub fn backdrop() -> List<Shape> {
  tallest = ground - grass_tips
  far: List<Shape> = [
    Shape(:sky, "M0 0H{width}V{ground}H0Z"),
    Shape(:sun, oval(vec(735.0, 300.0), vec(92.0, 0.0), 92.0)),
    Shape(:cloud, cloud(vec(90.0, 96.0), 150.0) + cloud(vec(770.0, 62.0), 110.0)),
    Shape(
      :far_hill,
      "M0 352Q90 318 190 334T350 316Q392 288 428 290T510 316Q600 350 740 346T1000 326V440H0Z",
    ),
    Shape(:near_hill, "M0 362Q160 348 340 370T700 368T1000 356V440H0Z"),
  ]

  near: List<Shape> = [
    Shape(:far_grass, blades(1, 420, tallest) + "M0 {ground}v-42H{width}v42Z"),
    Shape(:middle_grass, blades(2, 330, tallest * 0.92) + "M0 {ground}v-24H{width}v24Z"),
    Shape(:near_grass, blades(3, 260, tallest * 0.7)),
    Shape(:ground, "M0 {ground - 3.0}H{width}V{height}H0Z"),
  ]

  far + acacia(vec(128.0, 362.0), 1.0) + acacia(vec(912.0, 360.0), 0.62) + near
}

// The few blades that pass in front of the serval's legs.
pub fn foreground() -> List<Shape> { [Shape(:ground, blades(4, 70, 30.0))] }

fn blades(seed: u64, count: Int, tallest: F64) -> Text {
  var chance = random.new(seed), path = ""
  for i in 0..count {
    root = vec((F64(i) + chance.float() * 2.0 - 0.5) * width / F64(count), ground)
    tip = vec(chance.float() * 26.0 - 9.0, -tallest * (1.0 - 0.4 * chance.float().powi(2)))
    bend = root + vec(0.0, tip.y * 0.6)
    half = vec(1.7, 0.0)
    path += "M{pair(root - half)}Q{pair(bend - half)} {pair(root + tip)}"
    path += "Q{pair(bend + half)} {pair(root + half)}Z"
  }

  path
}

fn cloud(left: Vec, length: F64) -> Text {
  bar = "h{length}a6 6 0 0 1 0 12h{-length}a6 6 0 0 1 0-12Z"
  "M{pair(left)}{bar}M{pair(left + vec(length * 0.4, 11.0))}{bar}"
}

fn acacia(root: Vec, size: F64) -> List<Shape> {
  fork = root + vec(3.0, -30.0) * size
  var branches = "M{pair(root)}L{pair(fork)}L{pair(root + vec(2.5, 0.0))}", leaves = ""
  for reach in [vec(-40.0, -66.0), vec(-8.0, -79.0), vec(22.0, -76.0), vec(46.0, -63.0)] {
    tip = root + reach * size
    branches += "M{pair(fork)}Q{pair(vec(tip.x, fork.y).mix(fork.mix(tip, 0.5), 0.6))} {pair(tip)}"
    leaves += oval(tip, vec(32.0 * size, 0.0), 7.0 * size)
  }

  [Shape(:branch, branches), Shape(:canopy, leaves)]
}
