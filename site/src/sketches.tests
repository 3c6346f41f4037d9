// Short ways for tests to write a line.
import ./line { Height, Hold, Line, Point, Spot }

pub fn at(x: Spot, height: Height, hold: Hold = 0) -> Point { Point { x, height, hold } }

// A round hump from 3 m to 6 m, with level ground on both sides, drawn by a hand that shakes.
pub fn shaky_hump(peak: Int, shake: Int) -> Line {
  List.filled_by(161, i => {
    x = 500 + i * 50
    at(x, max(0, peak * (x - 3000) * (6000 - x) / (1500 * 1500)) + (i * 7 % 5) * shake / 4)
  })
}
