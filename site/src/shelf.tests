import ./sketches { at, work_of }

test "a shelf has the latest ten pieces, and none of them twice" {
  var shelf = Shelf {}
  for x in [1, 2, 3, 4, 5, 6, 7, 8, 9, 10, 11, 5] { shelf.put(work_of([at(x, 0), at(1000, 0)])) }

  expect shelf.pieces.map(piece => Int(piece.line[0].x)) == [5, 11, 10, 9, 8, 7, 6, 4, 3, 2]
}
