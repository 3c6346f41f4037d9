import ./sketches { at, work_of }

test "Earlier work has the latest ten pieces, and none of them twice" {
  var earlier = EarlierWork {}
  for x in [1, 2, 3, 4, 5, 6, 7, 8, 9, 10, 11, 5] { earlier.put(work_of([at(x, 0), at(1000, 0)])) }

  expect earlier.pieces.map(piece => Int(piece.line[0].x)) == [5, 11, 10, 9, 8, 7, 6, 4, 3, 2]
}
