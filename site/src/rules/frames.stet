// Every frame belongs to one action, and each action is true to its stretch of the line.
part of rules

// Each action starts on the frame after the one before it, and from the spot where that one ended.
pub spec fn has_no_gaps(actions: [Action]) -> Bool {
  (actions.size == 0 or actions[0].start == 0) and every i in 1..actions.size {
    actions[i].start == actions[i - 1].start + actions[i - 1].length
      and actions[i].from == actions[i - 1].to
  }
}

// Every jump has a crouch before it and a squash after it.
spec fn crouches_and_squashes(actions: [Action]) -> Bool {
  every i in 0..actions.size {
    if actions[i].kind == :jump {
      0 < i < actions.size - 1 and actions[i - 1].kind == :crouch and actions[i + 1].kind == :squash
    }
  }
}

// The actions that a move becomes.
pub spec fn kinds_of(move: Move) -> [Kind] {
  match move.kind {
    :walk => [:walk]
    :pause => [:pause]
    :jump => [:crouch, :jump, :squash]
  }
}

// A jump comes from a hump that clears the grass, clears it too, and keeps the hump's two ends. No
// such hump is walked through, and only walks and jumps go anywhere.
spec fn is_faithful(line: Line, action: Action) -> Bool {
  (first, last) = (action.move.first, action.move.last)
  if not first <= last < line.size { return false }
  clears = any i in first..=last { line[i].height > grass_height }
  keeps_ends = action.from == line[first].x and action.to == line[last].x

  match action.kind {
    :jump => clears and keeps_ends and action.peak > grass_height and action.length % 2 == 1
    :walk => not clears and keeps_ends
    :pause | :crouch | :squash => action.from == action.to
  }
}

pub spec fn is_jumped(point: Int, actions: [Action]) -> Bool {
  any action in actions {
    action.kind == :jump and action.move.first <= point <= action.move.last
  }
}
