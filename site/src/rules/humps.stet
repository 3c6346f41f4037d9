// Where a jump takes off and lands.
part of rules

// A jump takes in no walk or bounce that was drawn, and leaves none behind that wasn't.
pub spec fn has_fair_ends(line: Line, jump: Move) -> Bool {
  jump.last < line.size
    and takes_off_at_foot(line, jump.first)
    and lands_in_wide_dips(line, jump.first, jump.last)
    and lands_in_deep_dips(line, jump.first, jump.last)
    and skips_no_wide_flat(line, jump.first, jump.last)
    and skips_no_bounce(line, jump.first, jump.last)
    and (is_stop(line, jump.last) or has_come_down(line, jump.first, jump.last))
    and leaves_no_run_out(line, jump.last)
}

// ## Taking off

// Before it clears the grass, a jump takes in only a run-up and the side of its hump.
pub spec fn takes_off_at_foot(line: Line, takeoff: Size) -> Bool {
  every edge in takeoff..line.size - 1 {
    if is_in_grass(line, takeoff, edge) and line[edge + 1].height > grass_height {
      any foot in takeoff..=edge {
        stays_near(line, takeoff, foot) and is_side(line, edge, foot)
      }
    }
  }
}

// ## Landing

// Once a jump comes down into a wide dip, it takes in only the side of its hump and a run-out.
pub spec fn lands_in_wide_dips(line: Line, first: Size, last: Size) -> Bool {
  every edge in first + 1..=last {
    if starts_wide_dip(line, edge) {
      any foot in edge..=last { is_side(line, edge, foot) and stays_near(line, foot, last) }
    }
  }
}

// The line comes back into the grass at `edge`, and spreads over more than 1 m before it leaves.
pub spec fn starts_wide_dip(line: [Point], edge: Int) -> Bool {
  0 < edge < line.size and line[edge - 1].height > grass_height and any far in edge..line.size {
    is_in_grass(line, edge, far)
      and any near in edge..=far { (line[far].x - line[near].x).abs() > 1000 }
  }
}

// In a deep dip too, a jump takes in only its way down and a run-out, unless the dip is a shake.
pub spec fn lands_in_deep_dips(line: Line, first: Size, last: Size) -> Bool {
  every edge in first + 1..=last {
    if starts_deep_dip(line, first, edge) and not starts_shake(line, edge) {
      any foot in edge..=last {
        is_way_down(line, edge, foot) and stays_near(line, foot, last)
      }
    }
  }
}

// The line comes back into the grass at `edge`. Before it leaves, it gets 25 cm or more below its
// highest point since `first`.
pub spec fn starts_deep_dip(line: [Point], first: Int, edge: Int) -> Bool {
  0 < edge < line.size and line[edge - 1].height > grass_height and any low in edge..line.size {
    is_in_grass(line, edge, low) and is_under_hump(line, low, first, edge)
  }
}

// From `edge`, the line comes out of the grass on its way further down. It doesn't pause, or cover
// more than 1 m of ground, before it falls steeply below all of that.
pub spec fn starts_shake(line: [Point], edge: Int) -> Bool {
  0 <= edge and any low in edge + 1..line.size {
    not is_in_grass(line, edge, low)
      and ground_covered(line, edge, low - 1) <= 1000
      and every i in edge..low {
        not is_held_in_grass(line[i]) and falls_steeply(line[i], line[low])
      }
  }
}

// Between two points above the grass, the line never dips 25 cm below them both.
pub spec fn skips_no_bounce(line: Line, first: Size, last: Size) -> Bool {
  last < line.size and every dip in first..=last {
    not (is_under_hump(line, dip, first, dip) and is_under_hump(line, dip, dip, last))
  }
}

// A jump doesn't land at a wobble, or partway down its hump.
pub spec fn has_come_down(line: Line, first: Size, last: Size) -> Bool {
  if last >= line.size - 1 or falls_steeply(line[last], line[last + 1]) { return false }
  has_fallen = is_under_hump(line, last, first, last)
  if line[last].height > grass_height {
    has_fallen and rises_again(line, last)
  } else {
    has_fallen or any edge in first..=last {
      starts_wide_dip(line, edge) or starts_deep_dip(line, first, edge)
    }
  }
}

// The line climbs 25 cm from here before it goes any lower.
spec fn rises_again(line: Line, dip: Size) -> Bool {
  any top in dip..line.size {
    line[top].height - line[dip].height >= 250
      and every i in dip..=top { line[i].height >= line[dip].height }
  }
}

// Unless a jump lands at a pause, the line leaves the grass or gets more than 20 cm away before it
// next pauses or ends.
pub spec fn leaves_no_run_out(line: Line, landing: Size) -> Bool {
  landing < line.size
    and (is_held_in_grass(line[landing]) or every stop in landing + 1..line.size {
      if line[stop].hold > 0 or stop == line.size - 1 {
        any i in landing..=stop {
          line[i].height > grass_height or (line[i].x - line[landing].x).abs() > 200
        }
      }
    })
}

// ## Level line
//
// Level line is measured in two ways, and neither takes in the other.
// - A wide flat goes by how far apart its ends are. It may be shaky, so it needn't be a ledge. No
//   part of a jump has one.
// - A long ledge goes by all the line in it. It may go to and fro, so it needn't be wide. It's only
//   ruled out on a hump's side, since a wobble, a run-up or a run-out can hold any amount of line.

pub spec fn skips_no_wide_flat(line: Line, first: Size, last: Size) -> Bool {
  every from in first..=last {
    every to in from..=last { not is_wide_flat(line, from, to) }
  }
}

pub spec fn starts_wide_flat(line: [Point], from: Int) -> Bool {
  any to in from..line.size { is_wide_flat(line, from, to) }
}

// It crosses more than 1 m in the grass, and slopes by at most one in six, either from each point
// to the next or as seen from both of its ends.
pub spec fn is_wide_flat(line: [Point], from: Int, to: Int) -> Bool {
  is_in_grass(line, from, to)
    and (line[to].x - line[from].x).abs() > 1000
    and (stays_level(line, from, to) or every i in from..=to {
      is_level(line[from], line[i]) and is_level(line[to], line[i])
    })
}

pub spec fn skips_no_long_ledge(line: [Point], first: Int, last: Int) -> Bool {
  every from in first..last {
    every to in from..=last { not is_long_ledge(line, from, to) }
  }
}

// It has more than 1 m of line, and every step of that is level.
pub spec fn is_long_ledge(line: [Point], from: Int, to: Int) -> Bool {
  stays_level(line, from, to) and ground_covered(line, from, to) > 1000
}
