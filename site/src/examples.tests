import ./sketches { reading }

test "each example is read as it was meant" {
  expect reading(Example.pounce.line())
    == "walk 900-2300, pause 2300-2300, jump 2300-5600, jump 5600-7900, walk 7900-9100"
  expect reading(Example.bounding.line()) == "jump 900-2700, jump 2700-5400, jump 5400-9000"
  expect reading(Example.near_miss.line())
    == "walk 800-4300, pause 4300-4300, jump 4300-7300, walk 7300-8900"
  expect reading(Example.there_and_back.line())
    == "walk 2200-4200, jump 4200-7400, walk 7400-8700, "
      + "pause 8700-8700, jump 8700-3000, walk 3000-1200"
}
