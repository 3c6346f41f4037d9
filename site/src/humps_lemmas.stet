// humps.stet looks for a foot in a part of the line, and backward at a takeoff. These lemmas carry
// what it proves there over to the whole line.
part of humps

// A wide flat is still one when the line from `start` to `end` is reversed.
proof fn is_flat_backward(line: Line, start: Size, end: Size, from: Int, to: Int) {
  require start <= from <= to < end <= line.size
  claim if rules.is_wide_flat(line, from, to) {
    rules.is_wide_flat(line[start..end].reversed(), end - 1 - to, end - 1 - from)
  }
}

// So is a ledge, and it covers as much ground.
proof fn is_ledge_backward(line: Line, start: Size, end: Size, from: Int, to: Int) {
  require start <= from <= to < end <= line.size
  claim if rules.is_long_ledge(line, from, to) {
    rules.is_long_ledge(line[start..end].reversed(), end - 1 - to, end - 1 - from)
  }

  covers_as_much_backward(line, line[start..end].reversed(), end - 1, from, to)
}

proof fn covers_as_much_backward(line: [Point], backward: [Point], last: Int, from: Int, to: Int) {
  require 0 <= from <= to <= last < line.size and last - from < backward.size
  require every i in from..=to { backward[last - i] == line[i] }
  claim rules.ground_covered(line, from, to)
    == rules.ground_covered(backward, last - to, last - from)

  if from < to { covers_as_much_backward(line, backward, last, from, to - 1) }
}

// A ledge is still one when the line is cut down to the part from `start` to `end`.
proof fn is_ledge_in_part(line: Line, start: Size, end: Size, from: Int, to: Int) {
  require start <= from <= to < end <= line.size
  claim rules.ground_covered(line, from, to)
    == rules.ground_covered(line[start..end], from - start, to - start)
  claim if rules.is_long_ledge(line, from, to) {
    rules.is_long_ledge(line[start..end], from - start, to - start)
  }

  if from < to { is_ledge_in_part(line, start, end, from, to - 1) }
}
