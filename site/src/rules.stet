// What has to be true of every scene. These never run, and are only there to be proved.
import ./actions { Action, Kind }
import ./line { Line, Point, grass_height }
import ./moves { Move }

pub spec fn is_well_formed(line: Line, actions: [Action]) -> Bool {
  has_no_gaps(actions)
    and crouches_and_squashes(actions)
    and every action in actions { is_faithful(line, action) }
    and every action in actions {
      match action.kind {
        :jump => has_fair_ends(line, action.move) and is_as_high_as_drawn(line, action)
        :walk => action.length >= 6
          and climbs_no_hump(line, action.move)
          and skips_no_turn(line, action.move)
        :pause => is_as_long_as_held(line, action)
        :crouch | :squash => true
      }
    }
}

// Each action starts on the frame after the one before it, and from the spot where that one ended.
pub spec fn has_no_gaps(actions: [Action]) -> Bool {
  (actions.size == 0 or actions[0].start == 0) and every i in 1..actions.size {
    actions[i].start == actions[i - 1].start + actions[i - 1].length
      and actions[i].from == actions[i - 1].to
  }
}

// Actions of one kind come in the line's order, and none has any of another's stretch.
pub spec fn shares_no_line(actions: [Action]) -> Bool {
  every later in 0..actions.size {
    every earlier in 0..later {
      actions[earlier].kind != actions[later].kind
        or comes_before(actions[earlier].move, actions[later].move)
    }
  }
}

pub spec fn comes_before(earlier: Move, later: Move) -> Bool {
  earlier.last <= later.first and earlier.first < later.last
}

// They're of one kind, and come from the same stretch of the line.
pub spec fn is_read_alike(a: Action, b: Action) -> Bool { a.kind == b.kind and a.move == b.move }

// They're of one kind, and have the same stretch of the line or a part of one in common.
pub spec fn overlaps(a: Action, b: Action) -> Bool {
  a.kind == b.kind
    and (a.move == b.move or max(a.move.first, b.move.first) < min(a.move.last, b.move.last))
}

// Every jump has a crouch before it and a squash after it.
spec fn crouches_and_squashes(actions: [Action]) -> Bool {
  every i in 0..actions.size {
    if actions[i].kind == :jump {
      0 < i < actions.size - 1 and actions[i - 1].kind == :crouch and actions[i + 1].kind == :squash
    }
  }
}

// A jump comes from a hump that clears the grass, clears it too, and keeps the hump's two ends. No
// such hump is walked through, and only walks and jumps go anywhere.
spec fn is_faithful(line: Line, action: Action) -> Bool {
  (first, last) = (action.move.first, action.move.last)
  if not first <= last < line.size { return false }
  clears = any i in first..=last { line[i].height > grass_height }
  keeps_ends = action.from == line[first].x and action.to == line[last].x

  match action.kind {
    :jump => clears and keeps_ends and action.peak > grass_height and action.length % 2 == 1
    :walk => not clears and keeps_ends
    :pause | :crouch | :squash => action.from == action.to
  }
}

// A jump is as high as its hump, up to 3.2 m.
spec fn is_as_high_as_drawn(line: Line, jump: Action) -> Bool {
  (first, last) = (jump.move.first, jump.move.last)
  last < line.size and any top in first..=last {
    jump.peak == min(line[top].height, 3200)
      and every i in first..=last { line[i].height <= line[top].height }
  }
}

// A pause is at a hold in the grass, and lasts as long unless it's timed by hand. No action is
// shorter than two frames.
spec fn is_as_long_as_held(line: Line, pause: Action) -> Bool {
  held = line.get(pause.move.first) else return false
  is_held(held)
    and pause.move == Move { kind: :pause, first: pause.move.first, last: pause.move.first }
    and pause.from == held.x
    and (pause.automatic else pause.length) == max(2, held.hold)
}

// The lengths that an action can be given by hand.
pub spec fn is_settable(kind: Kind, frames: Int) -> Bool {
  match kind {
    :walk => 6 <= frames <= 480
    :pause => 2 <= frames <= 240
    :crouch | :squash => 3 <= frames <= 48
    :jump => 7 <= frames <= 121 and frames % 2 == 1
  }
}

pub spec fn kinds_of(move: Move) -> [Kind] {
  match move.kind {
    :walk => [:walk]
    :pause => [:pause]
    :jump => [:crouch, :jump, :squash]
  }
}

// There's such an action, and it can have that length.
pub spec fn fits(actions: [Action], index: Int, frames: Int) -> Bool {
  0 <= index < actions.size and is_settable(actions[index].kind, frames)
}

// They differ in nothing but their frames.
pub spec fn has_same_path(a: Action, b: Action) -> Bool {
  a.kind == b.kind and a.from == b.from and a.to == b.to and a.peak == b.peak and a.move == b.move
}

// An action lasts just the frames that were set for it, if it can have them, or else as it did.
pub spec fn is_retimed(before: Action, frames: Int?, after: Action) -> Bool {
  has_same_path(before, after)
    and if frames is some(set) and is_settable(before.kind, set) {
      after.length == set and after.automatic == some(before.automatic else before.length)
    } else {
      after.length == before.length and after.automatic == before.automatic
    }
}

pub spec fn is_held(point: Point) -> Bool { point.hold > 0 and point.height <= grass_height }

// A jump takes in no walk or bounce that was drawn, and leaves none behind that wasn't.
pub spec fn has_fair_ends(line: Line, jump: Move) -> Bool {
  jump.last < line.size
    and takes_off_at_foot(line, jump.first)
    and lands_in_wide_dips(line, jump.first, jump.last)
    and lands_in_deep_dips(line, jump.first, jump.last)
    and skips_no_walk(line, jump.first, jump.last)
    and skips_no_bounce(line, jump.first, jump.last)
    and (is_stop(line, jump.last) or has_come_down(line, jump.first, jump.last))
    and leaves_no_run_out(line, jump.last)
}

// A walk doesn't go partway up a hump, and so put off its takeoff, unless the line stops or turns
// there.
pub spec fn climbs_no_hump(line: Line, walk: Move) -> Bool {
  walk.first < walk.last < line.size
    and (is_stop(line, walk.last)
      or turns_back(line, walk.first, walk.last)
      or not falls_steeply(line[walk.last], line[walk.last - 1]))
}

// A walk gets within 25 cm of every spot on its stretch of the line, so it leaves out no trip there
// and back.
pub spec fn skips_no_turn(line: Line, walk: Move) -> Bool {
  if not walk.first <= walk.last < line.size { return false }
  (from, to) = (line[walk.first].x, line[walk.last].x)
  every i in walk.first..=walk.last { min(from, to) - 250 < line[i].x < max(from, to) + 250 }
}

// From `turn`, the line goes 25 cm back the way that it came, before it leaves the grass.
pub spec fn turns_back(line: Line, first: Size, turn: Size) -> Bool {
  first < turn < line.size and any back in turn..line.size {
    onward = line[back].x - line[turn].x
    is_in_grass(line, turn, back)
      and if line[turn].x > line[first].x { onward <= -250 } else { onward >= 250 }
  }
}

// Before it clears the grass, a jump takes in only a run-up and the side of its hump.
pub spec fn takes_off_at_foot(line: Line, takeoff: Size) -> Bool {
  every edge in takeoff..line.size - 1 {
    if is_in_grass(line, takeoff, edge) and line[edge + 1].height > grass_height {
      any foot in takeoff..=edge {
        stays_near(line, takeoff, foot) and is_side(line, edge, foot)
      }
    }
  }
}

// Once a jump comes down into a wide dip, it takes in only the side of its hump and a run-out.
pub spec fn lands_in_wide_dips(line: Line, first: Size, last: Size) -> Bool {
  every edge in first + 1..=last {
    if starts_wide_dip(line, edge) {
      any foot in edge..=last { is_side(line, edge, foot) and stays_near(line, foot, last) }
    }
  }
}

// The line comes back into the grass at `edge`, and spreads over more than 1 m before it leaves.
pub spec fn starts_wide_dip(line: [Point], edge: Int) -> Bool {
  0 < edge < line.size and line[edge - 1].height > grass_height and any far in edge..line.size {
    is_in_grass(line, edge, far)
      and any near in edge..=far { (line[far].x - line[near].x).abs() > 1000 }
  }
}

// In a deep dip too, a jump takes in only its way down and a run-out, unless the dip is a shake.
pub spec fn lands_in_deep_dips(line: Line, first: Size, last: Size) -> Bool {
  every edge in first + 1..=last {
    if starts_deep_dip(line, first, edge) and not starts_shake(line, edge) {
      any foot in edge..=last {
        is_way_down(line, edge, foot) and stays_near(line, foot, last)
      }
    }
  }
}

// The line comes back into the grass at `edge`. Before it leaves, it gets 25 cm or more below its
// highest point since `first`.
pub spec fn starts_deep_dip(line: [Point], first: Int, edge: Int) -> Bool {
  0 < edge < line.size and line[edge - 1].height > grass_height and any low in edge..line.size {
    is_in_grass(line, edge, low) and is_under_hump(line, low, first, edge)
  }
}

// From `edge`, the line comes out of the grass on its way further down. It doesn't pause, or cover
// more than 1 m of ground, before it falls steeply below all of that.
pub spec fn starts_shake(line: [Point], edge: Int) -> Bool {
  0 <= edge and any low in edge + 1..line.size {
    not is_in_grass(line, edge, low)
      and ground_covered(line, edge, low - 1) <= 1000
      and every i in edge..low { not is_held(line[i]) and falls_steeply(line[i], line[low]) }
  }
}

// A hump's side goes down through the grass from `edge` to `foot`, in either direction. None of it
// is over 25 cm above a slope of one in six from the edge.
pub spec fn is_side(line: [Point], edge: Int, foot: Int) -> Bool {
  is_way_down(line, edge, foot) and every i in min(edge, foot)..=max(edge, foot) {
    sixths_above_slope(line[edge], line[i]) < 6 * 251
  }
}

// The line falls to `foot`, and no ledge on the way has over 1 m of line, however it turns.
pub spec fn is_way_down(line: [Point], edge: Int, foot: Int) -> Bool {
  falls_to(line, edge, foot) and skips_no_ledge(line, min(edge, foot), max(edge, foot))
}

pub spec fn skips_no_ledge(line: [Point], first: Int, last: Int) -> Bool {
  every from in first..last {
    every to in from..=last { not is_long_ledge(line, from, to) }
  }
}

pub spec fn is_long_ledge(line: [Point], from: Int, to: Int) -> Bool {
  stays_level(line, from, to) and ground_covered(line, from, to) > 1000
}

// Going back counts as much as going out.
pub spec fn ground_covered(line: [Point], from: Int, to: Int) -> Int {
  if not 0 <= from < to < line.size { return 0 }
  ground_covered(line, from, to - 1) + (line[to].x - line[to - 1].x).abs()
}

// From every point on the way there, `foot` is down a slope of over one in six, to the left or to
// the right. So the line doesn't get there by running level.
pub spec fn falls_to(line: [Point], edge: Int, foot: Int) -> Bool {
  is_in_grass(line, min(edge, foot), max(edge, foot))
    and every i in min(edge, foot)..=max(edge, foot) {
      i == foot or falls_steeply(line[i], line[foot])
    }
}

// In sixths of a millimeter, so that nothing is rounded.
pub spec fn sixths_above_slope(edge: Point, point: Point) -> Int {
  6 * (point.height - edge.height) + (point.x - edge.x).abs()
}

pub spec fn is_in_grass(line: [Point], from: Int, to: Int) -> Bool {
  0 <= from <= to < line.size and every i in from..=to { line[i].height <= grass_height }
}

// It stays in the grass, and within 20 cm across of where it began.
pub spec fn stays_near(line: [Point], from: Int, to: Int) -> Bool {
  is_in_grass(line, from, to) and every i in from..=to { (line[i].x - line[from].x).abs() <= 200 }
}

// No level stretch lies between the points at `first` and `last`.
pub spec fn skips_no_walk(line: Line, first: Size, last: Size) -> Bool {
  every from in first..=last {
    every to in from..=last { not is_level_stretch(line, from, to) }
  }
}

pub spec fn starts_level_stretch(line: [Point], from: Int) -> Bool {
  any to in from..line.size { is_level_stretch(line, from, to) }
}

// It crosses more than 1 m in the grass, and slopes by at most one in six, either from each point
// to the next or as seen from both of its ends.
pub spec fn is_level_stretch(line: [Point], from: Int, to: Int) -> Bool {
  is_in_grass(line, from, to)
    and (line[to].x - line[from].x).abs() > 1000
    and (stays_level(line, from, to) or every i in from..=to {
      is_level(line[from], line[i]) and is_level(line[to], line[i])
    })
}

// It stays in the grass, and never slopes by over one in six, whichever way it runs.
pub spec fn stays_level(line: [Point], from: Int, to: Int) -> Bool {
  is_in_grass(line, from, to) and every i in from..to { is_level(line[i], line[i + 1]) }
}

spec fn is_level(a: Point, b: Point) -> Bool {
  (a.height - b.height).abs() * 6 <= (a.x - b.x).abs()
}

// Between two points above the grass, the line never dips 25 cm below them both.
pub spec fn skips_no_bounce(line: Line, first: Size, last: Size) -> Bool {
  last < line.size and every dip in first..=last {
    not (is_under_hump(line, dip, first, dip) and is_under_hump(line, dip, dip, last))
  }
}

// Some point from `from` to `to` clears the grass, and is 25 cm or more above the one at `dip`.
pub spec fn is_under_hump(line: [Point], dip: Int, from: Int, to: Int) -> Bool {
  0 <= dip < line.size and 0 <= from and to < line.size and any i in from..=to {
    line[i].height > grass_height and line[i].height - line[dip].height >= 250
  }
}

// The line pauses here, or ends.
pub spec fn is_stop(line: Line, at: Size) -> Bool {
  at < line.size and (at == line.size - 1 or is_held(line[at]))
}

// A jump doesn't land at a wobble, or partway down its hump.
pub spec fn has_come_down(line: Line, first: Size, last: Size) -> Bool {
  if last >= line.size - 1 or falls_steeply(line[last], line[last + 1]) { return false }
  has_fallen = is_under_hump(line, last, first, last)
  if line[last].height > grass_height {
    has_fallen and rises_again(line, last)
  } else {
    has_fallen or any edge in first..=last {
      starts_wide_dip(line, edge) or starts_deep_dip(line, first, edge)
    }
  }
}

// The line climbs 25 cm from here before it goes any lower.
spec fn rises_again(line: Line, dip: Size) -> Bool {
  any top in dip..line.size {
    line[top].height - line[dip].height >= 250
      and every i in dip..=top { line[i].height >= line[dip].height }
  }
}

// By more than one in six.
pub spec fn falls_steeply(from: Point, to: Point) -> Bool { sixths_above_slope(from, to) < 0 }

// Unless a jump lands at a pause, the line leaves the grass or gets more than 20 cm away before it
// next pauses or ends.
pub spec fn leaves_no_run_out(line: Line, landing: Size) -> Bool {
  landing < line.size
    and (is_held(line[landing]) or every stop in landing + 1..line.size {
      if line[stop].hold > 0 or stop == line.size - 1 {
        any i in landing..=stop {
          line[i].height > grass_height or (line[i].x - line[landing].x).abs() > 200
        }
      }
    })
}

// The actions go from the line's point at `first` to the one at `last`. They take in nothing
// outside those, and leave out no hump up to there.
pub spec fn follows(line: Line, first: Int, last: Int, actions: [Action]) -> Bool {
  if not (0 <= first <= last < line.size and actions.size > 0) { return false }
  (opening, closing) = (actions[0], actions[actions.size - 1])
  opening.move.first == first
    and opening.from == line[first].x
    and closing.move.last == last
    and closing.to == line[last].x
    and every action in actions { first <= action.move.first and action.move.last <= last }
    and every i in 0..=last { line[i].height <= grass_height or is_jumped(i, actions) }
}

// The actions follow the whole line but for its slips. Beside a slip, they start or end with the
// pause.
pub spec fn leaves_out_just_slips(line: Line, actions: [Action]) -> Bool {
  if actions.size == 0 { return false }
  (opening, closing) = (actions[0], actions[actions.size - 1])
  follows(line, opening.move.first, closing.move.last, actions)
    and starts_fairly(line, opening.move.first)
    and ends_fairly(line, closing.move.last)
    and (opening.move.first == 0 or opening.kind == :pause)
    and (closing.move.last == line.size - 1 or closing.kind == :pause)
}

// `first` is the pause that a slip leads into, or else the line's first point.
pub spec fn starts_fairly(line: Line, first: Int) -> Bool {
  (first == 0 or slips_into(line, first))
    and every pause in 0..line.size { pause == first or not slips_into(line, pause) }
}

// `last` is the pause that a slip leads out of, or else the line's last point.
pub spec fn ends_fairly(line: Line, last: Int) -> Bool {
  (last == line.size - 1 or slips_out_of(line, last))
    and every pause in 0..line.size { pause == last or not slips_out_of(line, pause) }
}

// This is the first pause, and all the line before it is a slip.
pub spec fn slips_into(line: Line, pause: Int) -> Bool {
  0 <= pause < line.size
    and is_held(line[pause])
    and every i in 0..pause { is_beside(line[i], line[pause]) }
}

// This is the last pause, and all the line after it is a slip.
pub spec fn slips_out_of(line: Line, pause: Int) -> Bool {
  0 <= pause < line.size
    and is_held(line[pause])
    and every i in pause + 1..line.size { is_beside(line[i], line[pause]) }
}

// It's in the grass, within 20 cm across of the pause, and no pause itself.
spec fn is_beside(point: Point, pause: Point) -> Bool {
  point.height <= grass_height and (point.x - pause.x).abs() <= 200 and not is_held(point)
}

pub spec fn is_jumped(point: Int, actions: [Action]) -> Bool {
  any action in actions {
    action.kind == :jump and action.move.first <= point <= action.move.last
  }
}

// If the pen was held in the grass at this point, there's a pause for it.
pub spec fn keeps_hold(line: Line, point: Int, actions: [Action]) -> Bool {
  if 0 <= point < line.size and is_held(line[point]) {
    any action in actions { action.kind == :pause and action.move.first == point }
  } else {
    true
  }
}
