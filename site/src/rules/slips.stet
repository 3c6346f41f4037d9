// The serval follows the whole line, but for a slip of the hand at either end.
part of rules

// The actions follow the whole line but for its slips. Beside a slip, they start or end with the
// pause.
pub spec fn leaves_out_just_slips(line: Line, actions: [Action]) -> Bool {
  if actions.size == 0 { return false }
  (opening, closing) = (actions[0], actions[actions.size - 1])
  follows(line, opening.move.first, closing.move.last, actions)
    and starts_fairly(line, opening.move.first)
    and ends_fairly(line, closing.move.last)
    and (opening.move.first == 0 or opening.kind == :pause)
    and (closing.move.last == line.size - 1 or closing.kind == :pause)
}

// The actions go from the line's point at `first` to the one at `last`. They take in nothing
// outside those, and leave out no hump up to there.
pub spec fn follows(line: Line, first: Int, last: Int, actions: [Action]) -> Bool {
  if not (0 <= first <= last < line.size and actions.size > 0) { return false }
  (opening, closing) = (actions[0], actions[actions.size - 1])
  opening.move.first == first
    and opening.from == line[first].x
    and closing.move.last == last
    and closing.to == line[last].x
    and every action in actions { first <= action.move.first and action.move.last <= last }
    and every i in 0..=last { line[i].height <= grass_height or is_jumped(i, actions) }
}

// `first` is the pause that a slip leads into, or else the line's first point.
pub spec fn starts_fairly(line: Line, first: Int) -> Bool {
  (first == 0 or slips_into(line, first))
    and every pause in 0..line.size { pause == first or not slips_into(line, pause) }
}

// `last` is the pause that a slip leads out of, or else the line's last point.
pub spec fn ends_fairly(line: Line, last: Int) -> Bool {
  (last == line.size - 1 or slips_out_of(line, last))
    and every pause in 0..line.size { pause == last or not slips_out_of(line, pause) }
}

// This is the first pause, and all the line before it is a slip.
pub spec fn slips_into(line: Line, pause: Int) -> Bool {
  0 <= pause < line.size
    and is_held_in_grass(line[pause])
    and every i in 0..pause { is_beside(line[i], line[pause]) }
}

// This is the last pause, and all the line after it is a slip.
pub spec fn slips_out_of(line: Line, pause: Int) -> Bool {
  0 <= pause < line.size
    and is_held_in_grass(line[pause])
    and every i in pause + 1..line.size { is_beside(line[i], line[pause]) }
}

// It's in the grass, within 20 cm across of the pause, and no pause itself.
spec fn is_beside(point: Point, pause: Point) -> Bool {
  point.height <= grass_height and (point.x - pause.x).abs() <= 200 and not is_held_in_grass(point)
}

// ## What follows for every scene

// Leaving out a slip loses nothing that was meant. The first and last frames are within 20 cm of
// the line's ends, and right under them if it has no pause. Every point above the grass is jumped.
pub proof fn only_slips_are_lost(scene: Scene) {
  spec leeway = if scene.line.any(point => is_held_in_grass(point)) { 200 } else { 0 }
  spec end = scene.line[scene.line.size - 1]
  claim every frame in 0..scene.length() {
    shown = scene.position(frame)
    (frame != 0 or (shown.x - scene.line[0].x).abs() <= leeway)
      and (frame != scene.length() - 1 or (shown.x - end.x).abs() <= leeway)
  }

  claim every i, point in scene.line { point.height <= grass_height or is_jumped(i, scene.actions) }
}
