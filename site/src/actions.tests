fn sample(kind: Kind, length: Length, from: Spot, to: Spot, peak: Height = 0) -> Action {
  Action { kind, start: 0, length, from, to, peak, move: Move { kind: :walk, first: 0, last: 1 } }
}

test "a jump goes across evenly, and falls by 1, 3, 5 and 7 parts" {
  jump = sample(:jump, 9, 1000, 200, peak: 1600)
  expect jump.positions().map(it => it.x) == [1000, 900, 800, 700, 600, 500, 400, 300, 200]
  expect jump.positions().map(it => it.height) == [0, 700, 1200, 1500, 1600, 1500, 1200, 700, 0]
  expect jump.hang_frames() == 5
}

test "a walk starts slowly, keeps an even pace, and slows to a stop" {
  expect sample(:walk, 12, 0, 350).positions().map(it => it.x)
    == [0, 10, 30, 60, 100, 150, 200, 250, 290, 320, 340, 350]
}

test "the shortest walk still starts and stops gently" {
  expect sample(:walk, 6, 100, 10).positions().map(it => it.x) == [100, 90, 70, 40, 20, 10]
}

test "rounding doesn't cost a jump the first and last frames of its hang time" {
  expect sample(:jump, 9, 0, 800, peak: each(1601, 1602, 1603)).hang_frames() == 5
}
