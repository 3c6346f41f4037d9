// How high a jump goes. actions.stet has the claims about its pace and its gravity.
part of rules

// A jump is as high as its hump, up to 3.2 m.
spec fn is_as_high_as_drawn(line: Line, jump: Action) -> Bool {
  (first, last) = (jump.move.first, jump.move.last)
  last < line.size and any top in first..=last {
    jump.peak == min(line[top].height, 3200)
      and every i in first..=last { line[i].height <= line[top].height }
  }
}
