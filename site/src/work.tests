import ./sketches { pounce_with }

test "a link has every length, and is refused however much is cut from its end" {
  // These make codes of all three shapes that base64 can end in.
  work = pounce_with([(2, 18), (5, 4), (0, each(23, 24, 480))])
  code = work.code()
  expect Work.from_code(code) == work
  for size in 0..code.size { expect Work.from_code(code.first_bytes(size)) is none }
}

test "a link is refused if it has a length that its action can't have, or one for no action" {
  (index, frames) =
    each((0, 5), (0, 481), (1, 241), (2, 2), (3, 48), (3, 5), (3, 123), (4, 49), (9, 9), (-1, 9))
  expect Work.from_code(pounce_with([(5, 4), (index, frames)]).code()) is none
}
