// The line that someone draws over the field. Every length is in whole millimeters, so that the
// rules can be proved exactly.
import bytes { Bytes }
import json { Json }

pub const field_width = 10_000
pub const field_height = 4400
pub const grass_height = 800

pub const frames_per_second = 24
pub const longest_hold = 3 * frames_per_second

// This is how much ink the pen has. It keeps a scene small enough to play and to put in a link.
pub const max_points = 800

// A place on the ground, measured from the field's left edge.
pub type Spot = Int where 0 <= it <= field_width
pub type Height = Int where 0 <= it <= field_height

// How many frames the pen was held still for.
pub type Hold = Int where 0 <= it <= longest_hold

pub data Point { x: Spot, height: Height, hold: Hold = 0 }
pub Point is Json
pub Point is Bytes

pub type Line = List<Point> where 2 <= it.size <= max_points

// Touching the tips of the grass isn't enough.
pub fn Point.clears_grass(self) -> Bool { @height > grass_height }

// A cat can't wait in the air, so a hold only counts in the grass.
pub fn Point.is_rest(self) -> Bool { @hold > 0 and not @clears_grass() }
