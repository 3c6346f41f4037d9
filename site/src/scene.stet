// A scene is a line that has been timed. No code can make one that breaks the page's rules.
import ./actions { Action, Kind, Length, Lengths, Position }
import ./line { Height, Line, grass_height }
import ./moves { Move }
import ./rules { follows, is_well_formed }
import ./timing { Timing }

// A serval can't jump much higher than this, and it would leave the picture if it did.
pub const highest_jump = 3200

pub type Scene { pub readonly line: Line, pub readonly actions: List<Action> }
  claim is_well_formed(@line, @actions)
  claim rules.leaves_out_just_slips(@line, @actions)
  claim rules.shares_no_line(@actions)
  claim every i in 0..@line.size { rules.keeps_hold(@line, i, @actions) }

pub fn Scene.new(take line: Line, timing: Timing) -> Scene {
  claim result.line == line
  claim every action in result.actions { action.automatic is none }

  // So an index means the same action, whatever the sliders say.
  claim result.actions.map(action => action.kind) == moves.divide(line).flat_map(rules.kinds_of)

  // The rules say nothing of a scene that's never made, and a link can hold any line.
  claim never panics
  claim terminates

  divided = moves.divide(line)
  var actions = List<Action>()
  for i, move in divided {
    // The actions so far keep the rules, and reach the end of the previous move.
    invariant is_well_formed(line, actions) and (i == 0) == actions.is_empty()
    invariant i == 0 or follows(line, divided[0].first, divided[i - 1].last, actions)
    invariant every done in divided[..i] {
      if done.kind == :pause { rules.keeps_hold(line, done.first, actions) }
    }

    // A pause at either end of the moves is at that end of the actions.
    invariant if i > 0 and divided[0].kind == :pause { actions[0].kind == :pause }
    invariant if i > 0 and divided[i - 1].kind == :pause {
      actions[actions.size - 1].kind == :pause
    }

    invariant actions.map(action => action.kind) == divided[..i].flat_map(rules.kinds_of)

    // They share no line with each other, or with any move that's still to come.
    invariant rules.shares_no_line(actions)
    invariant every action in actions {
      every later in i..divided.size { rules.comes_before(action.move, divided[later]) }
    }

    // So the count of frames can't overflow.
    invariant if actions.last() is some(latest) { 0 <= latest.start <= 1500 * i }

    add_move(edit actions, line, move, timing)
  }

  Scene { line, actions }
}

fn add_move(edit actions: List<Action>, line: Line, move: Move, timing: Timing) {
  // It only adds actions, which are automatic and come from `move`.
  claim every i, action in actions {
    if i < old actions.size {
      action == (old actions)[i]
    } else {
      action.automatic is none and action.move == move
    }
  }

  (from, to) = (line[move.first].x, line[move.last].x)
  start = actions.last()?.end() else 0

  match move.kind {
    :walk => {
      length = timing.walk_length((to - from).abs())
      actions.push(Action { kind: :walk, start, length, from, to, move })
    }
    :pause => {
      length = max(2, line[move.first].hold)
      actions.push(Action { kind: :pause, start, length, from, to, move })
    }
    :jump => {
      peak = min(drawn_peak(line, move), highest_jump)
      length = timing.jump_length(peak)
      crouch = Action { kind: :crouch, start, length: timing.crouch, from, to: from, move }
      jump = Action { kind: :jump, start: crouch.end(), length, from, to, peak, move }
      squash = Action {
        kind: :squash,
        start: jump.end(),
        length: timing.squash,
        from: to,
        to,
        move,
      }

      actions.extend([crouch, jump, squash])
    }
  }
}

// Gives some of the actions lengths of their own, and moves the later ones along to fit.
pub fn Scene.timed_by_hand(self, lengths: Lengths) -> Scene {
  claim result.line == @line and result.actions.size == @actions.size
  claim every i, action in result.actions { rules.is_retimed(@actions[i], lengths.get(i), action) }
  claim never panics
  claim terminates

  var actions = List<Action>()
  for i, before in @actions {
    invariant actions.size == i and rules.has_no_gaps(actions)
    invariant every done in 0..i {
      rules.is_retimed(@actions[done], lengths.get(done), actions[done])
    }

    invariant if actions.last() is some(latest) { 0 <= latest.start <= 500 * i }

    var action = Action { ..before, start: actions.last()?.end() else 0 }
    if lengths.get(i) is some(length) and before.kind.allows(length) {
      action.length = length
      action.automatic = before.automatic else before.length
    }

    actions.push(action)
  }

  Scene { line: @line, actions }
}

pub fn drawn_peak(line: Line, move: Move) -> Height {
  require move.first <= move.last < line.size
  claim every i in move.first..=move.last { line[i].height <= result }
  claim any i in move.first..=move.last { line[i].height == result }

  var top = move.first
  for i in move.first..=move.last {
    if line[i].height > line[top].height { top = i }
  }

  line[top].height
}

pub fn Scene.length(self) -> Int {
  claim every action in @actions { 0 <= action.start and action.start + action.length <= result }

  @actions[@actions.size - 1].end()
}

// Every frame belongs to exactly one action, and this returns that action's index.
pub fn Scene.index_at(self, frame: Int) -> Size {
  require 0 <= frame < @length()
  claim result < @actions.size
  claim every i, action in @actions {
    (action.start <= frame < action.start + action.length) == (i == result)
  }

  var index: Size = 0
  while index < @actions.size - 1 and @actions[index].end() <= frame { index += 1 }
  index
}

pub fn Scene.position(self, frame: Int) -> Position {
  // So what's proved of an action's positions is true of the frames that are played.
  claim every owner in @actions {
    if owner.has(frame) { result == owner.position(frame - owner.start) }
  }

  action = @actions[@index_at(frame)]
  action.position(frame - action.start)
}
