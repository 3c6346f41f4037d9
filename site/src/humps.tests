import ./scene { Scene }
import ./sketches { at, in_centimeters, traced }
import ./timing { Feel }

// Where each move ends, in centimeters, and its frames. The total counts crouches and squashes too.
fn sheet(line: Line) -> Text {
  timed = Scene(line, Feel.lifelike.timing)
  rows = timed.actions
    .filter(action => action.kind is :walk | :pause | :jump)
    .map(action => "{action.kind.name} {action.to / 10} ({action.length})")
  "{rows.join(", ")}: {timed.length()}"
}

test "a low hop lands at its foot, and the walk after it is kept" {
  corners = in_centimeters([(50, 70), (300, 70), (350, 90), (400, 70), (950, 70)])
  line = each(corners, traced(corners))
  expect sheet(line) == "walk 300 (45), jump 400 (21), walk 950 (93): 175"
  expect sheet(line.reversed()) == "walk 400 (93), jump 300 (21), walk 50 (45): 175"
}

test "a hop, a walk and a leap stay apart" {
  expect sheet(in_centimeters([
    (50, 65), (200, 65), (250, 88), (300, 65), (700, 65), (780, 250), (860, 10), (950, 10),
  ])) == "walk 200 (29), jump 300 (21), walk 700 (69), jump 860 (35), walk 950 (19): 205"
}

fn dip_until(x: Int) -> Line {
  in_centimeters([(100, 10), (150, 90), (200, 70), (x, 70), (350, 90), (400, 10)])
}

test "a shallow dip is a wobble if it's 1 m wide, and a walk if it's wider" {
  expect sheet(dip_until(300)) == "jump 400 (21): 37"
  expect sheet(dip_until(301)) == "jump 200 (21), walk 301 (21), jump 400 (21): 95"
}
