// Where a jump takes off and lands.
part of rules

// A jump takes in no walk or bounce that was drawn, and leaves none behind that wasn't.
pub spec fn has_fair_ends(line: Line, jump: Move) -> Bool {
  jump.last < line.size
    and takes_off_at_foot(line, jump.first)
    and lands_in_wide_dips(line, jump.first, jump.last)
    and lands_in_deep_dips(line, jump.first, jump.last)
    and skips_no_wide_flat(line, jump.first, jump.last)
    and skips_no_bounce(line, jump.first, jump.last)
    and (is_stop(line, jump.last) or has_come_down(line, jump.first, jump.last))
    and leaves_no_run_out(line, jump.last)
}

// ## Taking off

// Before it clears the grass, a jump takes in only a run-up and the side of its hump.
pub spec fn takes_off_at_foot(line: Line, takeoff: Size) -> Bool {
  every edge in takeoff..line.size - 1 {
    if is_in_grass(line, takeoff, edge) and line[edge + 1].height > grass_height {
      any foot in takeoff..=edge {
        stays_near(line, takeoff, foot) and is_side(line, edge, foot)
      }
    }
  }
}

// ## Landing

// Once a jump comes down into a wide dip, it takes in only the side of its hump and a run-out.
pub spec fn lands_in_wide_dips(line: Line, first: Size, last: Size) -> Bool {
  every edge in first + 1..=last {
    if starts_wide_dip(line, edge) {
      any foot in edge..=last { is_side(line, edge, foot) and stays_near(line, foot, last) }
    }
  }
}

// The line comes back into the grass at `edge`, and spreads over more than 1 m before it leaves.
pub spec fn starts_wide_dip(line: [Point], edge: Int) -> Bool {
  0 < edge < line.size and line[edge - 1].height > grass_height and any far in edge..line.size {
    is_in_grass(line, edge, far)
      and any near in edge..=far { (line[far].x - line[near].x).abs() > 1000 }
  }
}

// In a deep dip too, a jump takes in only its way down and a run-out, unless the dip is a shake.
pub spec fn lands_in_deep_dips(line: Line, first: Size, last: Size) -> Bool {
  every edge in first + 1..=last {
    if starts_deep_dip(line, first, edge) and not starts_shake(line, edge) {
      any foot in edge..=last {
        is_way_down(line, edge, foot) and stays_near(line, foot, last)
      }
    }
  }
}

// The line comes back into the grass at `edge`. Before it leaves, it gets 25 cm or more below its
// highest point since `first`.
pub spec fn starts_deep_dip(line: [Point], first: Int, edge: Int) -> Bool {
  0 < edge < line.size and line[edge - 1].height > grass_height and any low in edge..line.size {
    is_in_grass(line, edge, low) and is_under_hump(line, low, first, edge)
  }
}

// From `edge`, the line comes out of the grass on its way further down. It doesn't pause, or cover
// more than 1 m of ground, before it falls steeply below all of that.
pub spec fn starts_shake(line: [Point], edge: Int) -> Bool {
  0 <= edge and any low in edge + 1..line.size {
    not is_in_grass(line, edge, low)
      and ground_covered(line, edge, low - 1) <= 1000
      and every i in edge..low {
        not is_held_in_grass(line[i]) and falls_steeply(line[i], line[low])
      }
  }
}

// Between two points above the grass, the line never dips 25 cm below them both.
pub spec fn skips_no_bounce(line: Line, first: Size, last: Size) -> Bool {
  last < line.size and every dip in first..=last {
    not (is_under_hump(line, dip, first, dip) and is_under_hump(line, dip, dip, last))
  }
}

// A jump doesn't land at a wobble, or partway down its hump.
pub spec fn has_come_down(line: Line, first: Size, last: Size) -> Bool {
  if last >= line.size - 1 or falls_steeply(line[last], line[last + 1]) { return false }
  has_fallen = is_under_hump(line, last, first, last)
  if line[last].height > grass_height {
    has_fallen and rises_again(line, last)
  } else {
    has_fallen or any edge in first..=last {
      starts_wide_dip(line, edge) or starts_deep_dip(line, first, edge)
    }
  }
}

// The line climbs 25 cm from here before it goes any lower.
spec fn rises_again(line: Line, dip: Size) -> Bool {
  any top in dip..line.size {
    line[top].height - line[dip].height >= 250
      and every i in dip..=top { line[i].height >= line[dip].height }
  }
}

// Unless a jump lands at a pause, the line leaves the grass or gets more than 20 cm away before it
// next pauses or ends.
pub spec fn leaves_no_run_out(line: Line, landing: Size) -> Bool {
  landing < line.size
    and (is_held_in_grass(line[landing]) or every stop in landing + 1..line.size {
      if line[stop].hold > 0 or stop == line.size - 1 {
        any i in landing..=stop {
          line[i].height > grass_height or (line[i].x - line[landing].x).abs() > 200
        }
      }
    })
}

// ## Level line
//
// Level line is measured in two ways, and neither takes in the other.
// - A wide flat goes by how far apart its ends are. It may be shaky, so it needn't be a ledge. No
//   part of a jump has one.
// - A long ledge goes by all the line in it. It may go to and fro, so it needn't be wide. It's only
//   ruled out on a hump's side, since a wobble, a run-up or a run-out can hold any amount of line.

pub spec fn skips_no_wide_flat(line: Line, first: Size, last: Size) -> Bool {
  every from in first..=last {
    every to in from..=last { not is_wide_flat(line, from, to) }
  }
}

pub spec fn starts_wide_flat(line: [Point], from: Int) -> Bool {
  any to in from..line.size { is_wide_flat(line, from, to) }
}

// It crosses more than 1 m in the grass, and slopes by at most one in six, either from each point
// to the next or as seen from both of its ends.
pub spec fn is_wide_flat(line: [Point], from: Int, to: Int) -> Bool {
  is_in_grass(line, from, to)
    and (line[to].x - line[from].x).abs() > 1000
    and (stays_level(line, from, to) or every i in from..=to {
      is_level(line[from], line[i]) and is_level(line[to], line[i])
    })
}

pub spec fn skips_no_long_ledge(line: [Point], first: Int, last: Int) -> Bool {
  every from in first..last {
    every to in from..=last { not is_long_ledge(line, from, to) }
  }
}

// It has more than 1 m of line, and every step of that is level.
pub spec fn is_long_ledge(line: [Point], from: Int, to: Int) -> Bool {
  stays_level(line, from, to) and ground_covered(line, from, to) > 1000
}

// ## What follows for every scene

// The serval never flies over a walk on its way to a hump. It takes off no further from the last
// point in the grass than a run-up, and six times what the line has climbed from `floor`.
pub proof fn jumps_start_near_their_humps(scene: Scene, index: Size, edge: Size, floor: Height) {
  require index < scene.actions.size and scene.actions[index].kind == :jump
  require is_in_grass(scene.line, scene.actions[index].move.first, edge)
  require edge + 1 < scene.line.size and scene.line[edge + 1].height > grass_height
  require every i in scene.actions[index].move.first..=edge { scene.line[i].height >= floor }

  spec climb = scene.line[edge].height - floor
  claim (scene.actions[index].from - scene.line[edge].x).abs() <= 200 + 6 * climb
}

// A jump never begins by flying over a level walk, whichever way that runs. It's a run-up at most.
pub proof fn takeoffs_leave_level_walks(scene: Scene, index: Size, to: Size) {
  require index < scene.actions.size and scene.actions[index].kind == :jump
  require stays_level(scene.line, scene.actions[index].move.first, to)

  spec first = scene.actions[index].move.first
  claim stays_near(scene.line, first, to)

  // The level line can't go past the foot, since the hump's side is steep there.
  spec edge = (humps.next_clearing(scene.line, first) else 0) - 1
  prove to <= edge and is_in_grass(scene.line, first, edge)
  prove any foot in first..=edge {
    stays_near(scene.line, first, foot)
      and (foot == edge or falls_steeply(scene.line[foot + 1], scene.line[foot]))
  }
}

// Nor does it end with one. Unless its dip is a wobble, any level line there is part of a run-out.
pub proof fn landings_leave_level_walks(scene: Scene, index: Size, edge: Size, from: Size) {
  require index < scene.actions.size and scene.actions[index].kind == :jump
  require scene.actions[index].move.first < edge <= from
  require stays_level(scene.line, from, scene.actions[index].move.last)
  require starts_wide_dip(scene.line, edge)
    or (starts_deep_dip(scene.line, scene.actions[index].move.first, edge)
      and not starts_shake(scene.line, edge))

  spec last = scene.actions[index].move.last
  claim any foot in edge..=from { stays_near(scene.line, foot, last) }

  // The level line can't start before the foot, since the hump's side is steep there.
  prove any foot in edge..=last {
    stays_near(scene.line, foot, last)
      and (foot == edge or falls_steeply(scene.line[foot - 1], scene.line[foot]))
  }
}

// Two humps are never flown as one if there's more than 1 m of line in the grass between them,
// whatever its shape.
pub proof fn wide_dips_split_jumps(scene: Scene, index: Size, from: Size, to: Size) {
  require index < scene.actions.size and scene.actions[index].kind == :jump
  require is_in_grass(scene.line, from, to)
  require (scene.line[to].x - scene.line[from].x).abs() > 1000

  spec move = scene.actions[index].move
  claim if move.first <= from and to <= move.last {
    is_in_grass(scene.line, move.first, from) or is_in_grass(scene.line, to, move.last)
  }

  if move.first <= from { finds_wide_dip(scene.line, move.first, from, from, to) }
}

// Going back from `edge`, the line stays in the grass as far as `first`, or else a wide dip begins.
proof fn finds_wide_dip(line: Line, first: Size, edge: Size, near: Size, far: Size) {
  require first <= edge <= near <= far and is_in_grass(line, edge, far)
  require (line[far].x - line[near].x).abs() > 1000
  claim is_in_grass(line, first, edge) or any i in first + 1..=edge { starts_wide_dip(line, i) }

  if edge > first and line[edge - 1].height <= grass_height {
    finds_wide_dip(line, first, edge - 1, near, far)
  }
}
