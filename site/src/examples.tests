import ./moves

fn reading(example: Example) -> Text {
  points = example.line()
  moves.divide(points).map(move => "{move.kind.name} {points[move.last].x}").join(", ")
}

test "each example is read as it was meant" {
  expect reading(:pounce) == "walk 2300, pause 2300, jump 5600, jump 7900, walk 9100"
  expect reading(:bounding) == "jump 2700, jump 5400, jump 9000"
  expect reading(:near_miss) == "walk 4300, pause 4300, jump 7300, walk 8900"
  expect reading(:there_and_back)
    == "walk 4200, jump 7400, walk 8700, pause 8700, jump 3000, walk 1200"
}
