// Where a walk may end, and what makes a pause.
part of rules

// ## Walks

// A walk gets within 25 cm of every spot on its stretch of the line, so it leaves out no trip there
// and back.
pub spec fn skips_no_turn(line: Line, walk: Move) -> Bool {
  if not walk.first <= walk.last < line.size { return false }
  (from, to) = (line[walk.first].x, line[walk.last].x)
  every i in walk.first..=walk.last { min(from, to) - 250 < line[i].x < max(from, to) + 250 }
}

// A walk doesn't go partway up a hump, and so put off its takeoff, unless the line stops or turns
// there.
pub spec fn climbs_no_hump(line: Line, walk: Move) -> Bool {
  walk.first < walk.last < line.size
    and (is_stop(line, walk.last)
      or turns_back(line, walk.first, walk.last)
      or not falls_steeply(line[walk.last], line[walk.last - 1]))
}

// From `turn`, the line goes 25 cm back the way that it came, before it leaves the grass.
pub spec fn turns_back(line: Line, first: Size, turn: Size) -> Bool {
  first < turn < line.size and any back in turn..line.size {
    onward = line[back].x - line[turn].x
    is_in_grass(line, turn, back)
      and if line[turn].x > line[first].x { onward <= -250 } else { onward >= 250 }
  }
}

// ## Pauses

// A hold in the air makes no pause.
pub spec fn is_held_in_grass(point: Point) -> Bool {
  point.hold > 0 and point.height <= grass_height
}

// The line pauses here, or ends.
pub spec fn is_stop(line: Line, at: Size) -> Bool {
  at < line.size and (at == line.size - 1 or is_held_in_grass(line[at]))
}

// If the pen was held in the grass at this point, there's a pause for it.
pub spec fn keeps_hold(line: Line, point: Int, actions: [Action]) -> Bool {
  if 0 <= point < line.size and is_held_in_grass(line[point]) {
    any action in actions { action.kind == :pause and action.move.first == point }
  } else {
    true
  }
}

// A pause is at a hold in the grass, and lasts as long unless it's timed by hand. No action is
// shorter than two frames.
spec fn is_as_long_as_held(line: Line, pause: Action) -> Bool {
  held = line.get(pause.move.first) else return false
  is_held_in_grass(held)
    and pause.move == Move { kind: :pause, first: pause.move.first, last: pause.move.first }
    and pause.from == held.x
    and (pause.automatic else pause.length) == max(2, held.hold)
}
