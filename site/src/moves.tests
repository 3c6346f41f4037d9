import ./sketches { at, reading }

test "a hump is a jump only if it clears the grass" {
  expect reading([at(0, 0), at(500, 800), at(1000, 0)]) == "walk 0-1000"
  expect reading([at(0, 0), at(500, 801), at(1000, 0)]) == "jump 0-1000"
}

test "holding still is a pause in the grass, and nothing in the air" {
  expect reading([at(0, 0), at(900, 300, hold: 12), at(2000, 0)])
    == "walk 0-900, pause 900-900, walk 900-2000"
  expect reading([at(0, 0), at(900, 2000, hold: 12), at(2000, 0)]) == "jump 0-2000"
}

test "a walk turns round where the line doubles back, but not for a slip of the hand" {
  expect reading([at(5000, 0), at(6000, 0), at(1000, 0)]) == "walk 5000-6000, walk 6000-1000"
  expect reading([at(5000, 0), at(6000, 0), at(5900, 0), at(7000, 0)]) == "walk 5000-7000"
}

test "a turn takes 25 cm out and 25 cm back, whichever way the walk goes" {
  (way, out, back) = (each(-1, 1), each(249, 250), each(249, 250))
  (turn, end) = (5000 + way * out, 5000 + way * (out - back))
  expected = if min(out, back) == 250 {
    "walk 5000-{turn}, walk {turn}-{end}"
  } else {
    "walk 5000-{end}"
  }

  expect reading([at(5000, 0), at(turn, 0), at(end, 0)]) == expected
}

test "every hold in the grass is one pause" (line: Line) {
  pauses = divide(line).filter(move => move.kind == :pause)
  expect pauses.map(move => line[move.first])
    == line.filter(point => point.hold > 0 and point.height <= 800)
}
