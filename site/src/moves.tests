import ./line { Point }
import ./sketches { at, reading, shaky_hump, traced }

test "a hump is a jump only if it clears the grass" {
  expect reading([at(0, 0), at(500, 800), at(1000, 0)]) == "walk 0-1000"
  expect reading([at(0, 0), at(500, 801), at(1000, 0)]) == "jump 0-1000"
}

test "a jump runs from one foot of its hump to the other, however low or shaky it is" {
  expect reading(shaky_hump(each(810, 1500, 4000), each(0, 30)))
    == "walk 500-3000, jump 3000-6000, walk 6000-8500"
}

test "a walk that drifts upward isn't part of the jump after it" {
  expect reading([at(0, 0), at(2000, 200), at(4000, 400), at(4500, 2000), at(5000, 0)])
    == "walk 0-4000, jump 4000-5000"
}

test "a low hump beside a high one is walked through" {
  expect reading([at(0, 0), at(400, 600), at(800, 100), at(1500, 2000), at(2200, 0)])
    == "walk 0-800, jump 800-2200"
}

test "a bounce ends one jump and starts the next, even if it's drawn above the grass" {
  expect reading([
    at(0, 0), at(1000, 2000), at(2000, each(0, 700, 1750)), at(3000, 2000), at(4000, 0),
  ]) == "jump 0-2000, jump 2000-4000"
}

test "a rounded bounce has no walk in it" {
  expect reading([at(0, 0), at(1000, 2000), at(2000, 0), at(2150, 0), at(3000, 2000), at(4000, 0)])
    == "jump 0-2000, jump 2000-4000"
}

test "a wobble doesn't split a jump, in the sky or along the tips of the grass" {
  top = each(850, 2000)
  expect reading([at(0, 0), at(1000, top), at(2000, top - 249), at(3000, top), at(4000, 0)])
    == "jump 0-4000"
}

test "a line that starts or ends in the air takes off or lands below that end" {
  expect reading([at(1000, 3000), at(2000, 0), at(3000, 0)]) == "jump 1000-2000, walk 2000-3000"
  expect reading([at(1000, 0), at(2000, 0), at(3000, 3000)]) == "walk 1000-2000, jump 2000-3000"
  expect reading([at(5000, 2000), at(1000, 2000)]) == "jump 5000-1000"
}

test "holding still is a pause in the grass, and nothing in the air" {
  expect reading([at(0, 0), at(900, 300, hold: 12), at(2000, 0)])
    == "walk 0-900, pause 900-900, walk 900-2000"
  expect reading([at(0, 0), at(900, 2000, hold: 12), at(2000, 0)]) == "jump 0-2000"
}

test "a walk turns round where the line doubles back, but not for a slip of the hand" {
  expect reading([at(5000, 0), at(6000, 0), at(1000, 0)]) == "walk 5000-6000, walk 6000-1000"
  expect reading([at(5000, 0), at(6000, 0), at(5900, 0), at(7000, 0)]) == "walk 5000-7000"
}

test "a turn takes 25 cm out and 25 cm back, whichever way the walk goes" {
  (way, out, back) = (each(-1, 1), each(249, 250), each(249, 250))
  (turn, end) = (5000 + way * out, 5000 + way * (out - back))
  expected = if min(out, back) == 250 {
    "walk 5000-{turn}, walk {turn}-{end}"
  } else {
    "walk 5000-{end}"
  }

  expect reading([at(5000, 0), at(turn, 0), at(end, 0)]) == expected
}

test "every hold in the grass is one pause" (line: Line) {
  pauses = divide(line).filter(move => move.kind == :pause)
  expect pauses.map(move => line[move.first])
    == line.filter(point => point.hold > 0 and point.height <= 800)
}

test "a level stretch after a hump is walked, even if it's shaky and the line drops after it" {
  shake = each(0, 20)
  ledge = List.filled_by(23, i => at(3000 + i * 50, 700 + i % 2 * shake))
  expect reading(
    [at(1000, 100), at(2000, each(2000, 900))] + ledge + [at(4200, 100), at(9000, 100)]
  ) == "jump 1000-3000, walk 3000-9000"
}

test "a ledge of just 1 m is part of its hump" {
  expect reading([at(1000, 100), at(2000, 2000), at(3000, 700), at(4000, 700), at(4200, 100)])
    == "jump 1000-4200"
}

test "a walk back under a hump starts at the hump's foot" {
  expect reading(traced([at(3000, 100), at(4000, 1200), at(6000, 100), at(1000, 100)]))
    == "jump 3000-6000, walk 6000-1000"
}

test "a level stretch between two humps is walked, even if the line is lower before it" {
  hump: List<Point> = [at(1000, 100), at(2000, 2000), at(3000, 100)]
  expect reading(hump + [at(3100, 700), at(4101, 700), at(5000, 2000), at(6000, 100)])
    == "jump 1000-3000, walk 3000-4101, jump 4101-6000"
  expect reading(hump + [at(4200, 100), at(3000, 120), at(2500, 2000), at(2000, 100)])
    == "jump 1000-3000, walk 3000-4200, walk 4200-3000, jump 3000-2000"
}

test "a takeoff takes in a ledge of just 1 m, but not a wider one, even if no hump has come before" {
  hump: List<Point> = [at(1000, 100), at(2000, 2000), at(3000, 100)]
  expect reading(hump + [at(3100, 700), at(4100, 700), at(5000, 2000), at(6000, 100)])
    == "jump 1000-3000, jump 3000-6000"
  expect reading([at(3000, 100), at(3100, 700), at(4300, 700), at(5000, 2000), at(6000, 100)])
    == "walk 3000-4300, jump 4300-6000"
}

test "a first takeoff leaves a walk out and back, however far it strays" {
  hump: List<Point> = [at(3000, 100), at(2500, 2000), at(2000, 100)]
  turn = each(4500, 4510)
  expect reading([at(3000, 0), at(turn, 100)] + hump)
    == "walk 3000-{turn}, walk {turn}-3000, jump 3000-2000"
}
