// Short ways for tests to write a line, and to read back how it's timed.
import ./actions { Length, Lengths }
import ./examples { Example }
import ./line { Height, Hold, Line, Point, Spot }
import ./moves
import ./scene { Scene }
import ./timing { Feel }
import ./work { Work }

// For tests that look at every frame, which a long line would make slow.
pub type ShortLine = List<Point> where 2 <= it.size <= 6

pub fn at(x: Spot, height: Height, hold: Hold = 0) -> Point { Point { x, height, hold } }

// A round hump from 3 m to 6 m, with level ground on both sides, drawn by a hand that shakes.
pub fn shaky_hump(peak: Int, shake: Int) -> Line {
  List.filled_by(161, i => {
    x = 500 + i * 50
    at(x, max(0, peak * (x - 3000) * (6000 - x) / (1500 * 1500)) + (i * 7 % 5) * shake / 4)
  })
}

pub fn in_centimeters(points: [(Int, Int)]) -> List<Point> {
  points.map(((x, height)) => at(x * 10, height * 10))
}

// The same line, with a point about every 5 cm along it, as a pen would leave it.
pub fn traced(corners: Line) -> Line {
  var points: List<Point> = [corners[0]]
  for i in 1..corners.size {
    (from, to) = (corners[i - 1], corners[i])
    (across, up) = (to.x - from.x, to.height - from.height)
    length = F64(across * across + up * up).sqrt().to_int() else panic("a length is finite")
    steps = length / 50
    for step in 1..steps {
      points.push(at(from.x + across * step / steps, from.height + up * step / steps))
    }

    points.push(to)
  }

  points
}

pub fn work_of(line: Line, lengths: Lengths = Map()) -> Work {
  Work { line, timing: Feel.lifelike.timing, lengths }
}

// Each length comes after its action's index.
pub fn pounce_with(lengths: [(Int, Length)]) -> Work {
  work_of(Example.pounce.line(), lengths: Map.of_pairs(lengths))
}

// Where each move starts and ends, in millimeters.
pub fn reading(line: Line) -> Text {
  moves.divide(line)
    .map(move => "{move.kind.name} {line[move.first].x}-{line[move.last].x}")
    .join(", ")
}

// Where each move ends, in centimeters, and its frames. The total counts crouches and squashes too.
pub fn sheet(line: Line, feel: Feel = :lifelike) -> Text {
  timed = Scene(line, feel.timing)
  rows = timed.actions
    .filter(action => action.kind is :walk | :pause | :jump)
    .map(action => "{action.kind.name} {action.to / 10} ({action.length})")
  "{rows.join(", ")}: {timed.length()}"
}
