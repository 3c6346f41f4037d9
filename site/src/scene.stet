// A scene is a line that has been timed. No code can make one that breaks the page's rules.
import ./actions { Action, Kind, Length, Lengths, Position }
import ./humps
import ./line { Height, Line, grass_height }
import ./moves { Move }
import ./rules { follows, is_well_formed }
import ./timing { Timing }

// A serval can't jump much higher than this, and it would leave the picture if it did.
pub const highest_jump = 3200

pub type Scene { pub readonly line: Line, pub readonly actions: List<Action> }
  claim is_well_formed(@line, @actions)
  claim rules.leaves_out_just_slips(@line, @actions)
  claim rules.shares_no_line(@actions)
  claim every i in 0..@line.size { rules.keeps_hold(@line, i, @actions) }

pub fn Scene.new(take line: Line, timing: Timing) -> Scene {
  claim result.line == line
  claim every action in result.actions { action.automatic is none }

  // So an index means the same action, whatever the sliders say.
  claim result.actions.map(action => action.kind) == moves.divide(line).flat_map(rules.kinds_of)

  // The rules say nothing of a scene that's never made, and a link can hold any line.
  claim never panics
  claim terminates

  divided = moves.divide(line)
  var actions = List<Action>()
  for i, move in divided {
    // The actions so far keep the rules, and reach the end of the previous move.
    invariant is_well_formed(line, actions) and (i == 0) == actions.is_empty()
    invariant i == 0 or follows(line, divided[0].first, divided[i - 1].last, actions)
    invariant every done in divided[..i] {
      if done.kind == :pause { rules.keeps_hold(line, done.first, actions) }
    }

    // A pause at either end of the moves is at that end of the actions.
    invariant if i > 0 and divided[0].kind == :pause { actions[0].kind == :pause }
    invariant if i > 0 and divided[i - 1].kind == :pause {
      actions[actions.size - 1].kind == :pause
    }

    invariant actions.map(action => action.kind) == divided[..i].flat_map(rules.kinds_of)

    // They share no line with each other, or with any move that's still to come.
    invariant rules.shares_no_line(actions)
    invariant every action in actions {
      every later in i..divided.size { rules.comes_before(action.move, divided[later]) }
    }

    // So the count of frames can't overflow.
    invariant if actions.last() is some(latest) { 0 <= latest.start <= 1500 * i }

    add_move(edit actions, line, move, timing)
  }

  Scene { line, actions }
}

fn add_move(edit actions: List<Action>, line: Line, move: Move, timing: Timing) {
  proved require is_well_formed(line, actions) and moves.is_read_fairly(line, move)
  proved require if actions.is_empty() {
    rules.starts_fairly(line, move.first)
  } else {
    follows(line, actions[0].move.first, move.first, actions)
  }

  spec first = (old actions).first()?.move.first else move.first
  claim is_well_formed(line, actions) and follows(line, first, move.last, actions)
  claim actions.map(action => action.kind)
    == (old actions).map(action => action.kind) + rules.kinds_of(move)
  claim every i, action in actions {
    if i < old actions.size {
      action == (old actions)[i]
    } else {
      action.automatic is none and action.move == move
    }
  }

  claim every later in old actions.size..actions.size {
    every earlier in old actions.size..later { actions[earlier].kind != actions[later].kind }
  }

  claim if move.kind == :pause { actions[actions.size - 1].kind == :pause }
  claim if (old actions).first() is some(opening) {
    actions[0] == opening
  } else {
    move.kind != :pause or actions[0].kind == :pause
  }

  claim every i in 0..line.size {
    if rules.keeps_hold(line, i, old actions) or (move.kind == :pause and move.first == i) {
      rules.keeps_hold(line, i, actions)
    }
  }

  spec latest_start = (old actions).last()?.start else 0
  claim latest_start <= actions[actions.size - 1].start <= latest_start + 1500

  (from, to) = (line[move.first].x, line[move.last].x)
  start = actions.last()?.end() else 0

  match move.kind {
    :walk => {
      length = timing.walk_length((to - from).abs())
      actions.push(Action { kind: :walk, start, length, from, to, move })
    }
    :pause => {
      length = max(2, line[move.first].hold)
      actions.push(Action { kind: :pause, start, length, from, to, move })
    }
    :jump => {
      peak = min(drawn_peak(line, move), highest_jump)
      length = timing.jump_length(peak)
      crouch = Action { kind: :crouch, start, length: timing.crouch, from, to: from, move }
      jump = Action { kind: :jump, start: crouch.end(), length, from, to, peak, move }
      squash = Action {
        kind: :squash,
        start: jump.end(),
        length: timing.squash,
        from: to,
        to,
        move,
      }

      actions.extend([crouch, jump, squash])
    }
  }
}

// Gives some of the actions lengths of their own, and moves the later ones along to fit.
pub fn Scene.timed_by_hand(self, lengths: Lengths) -> Scene {
  claim result.line == @line and result.actions.size == @actions.size
  claim every i, action in result.actions { rules.is_retimed(@actions[i], lengths.get(i), action) }
  claim never panics
  claim terminates

  var actions = List<Action>()
  for i, before in @actions {
    invariant actions.size == i and rules.has_no_gaps(actions)
    invariant every done in 0..i {
      rules.is_retimed(@actions[done], lengths.get(done), actions[done])
    }

    invariant if actions.last() is some(latest) { 0 <= latest.start <= 500 * i }

    var action = Action { ..before, start: actions.last()?.end() else 0 }
    if lengths.get(i) is some(length) and before.kind.allows(length) {
      action.length = length
      action.automatic = before.automatic else before.length
    }

    actions.push(action)
  }

  Scene { line: @line, actions }
}

pub fn drawn_peak(line: Line, move: Move) -> Height {
  require move.first <= move.last < line.size
  claim every i in move.first..=move.last { line[i].height <= result }
  claim any i in move.first..=move.last { line[i].height == result }

  var top = move.first
  for i in move.first..=move.last {
    if line[i].height > line[top].height { top = i }
  }

  line[top].height
}

pub fn Scene.length(self) -> Int {
  claim every action in @actions { 0 <= action.start and action.start + action.length <= result }

  @actions[@actions.size - 1].end()
}

// Every frame belongs to exactly one action, and this returns that action's index.
pub fn Scene.index_at(self, frame: Int) -> Size {
  require 0 <= frame < @length()
  claim result < @actions.size
  claim every i, action in @actions {
    (action.start <= frame < action.start + action.length) == (i == result)
  }

  var index: Size = 0
  while index < @actions.size - 1 and @actions[index].end() <= frame { index += 1 }
  index
}

pub fn Scene.position(self, frame: Int) -> Position {
  // So what's proved of an action's positions is true of the frames that are played.
  claim every owner in @actions {
    if owner.has(frame) { result == owner.position(frame - owner.start) }
  }

  action = @actions[@index_at(frame)]
  action.position(frame - action.start)
}

// Leaving out a slip loses nothing that was meant. The first and last frames are within 20 cm of
// the line's ends, and right under them if it has no pause. Every point above the grass is jumped.
pub proof fn only_slips_are_lost(scene: Scene) {
  spec leeway = if scene.line.any(point => rules.is_held_in_grass(point)) { 200 } else { 0 }
  spec end = scene.line[scene.line.size - 1]
  claim every frame in 0..scene.length() {
    shown = scene.position(frame)
    (frame != 0 or (shown.x - scene.line[0].x).abs() <= leeway)
      and (frame != scene.length() - 1 or (shown.x - end.x).abs() <= leeway)
  }

  claim every i, point in scene.line {
    point.height <= grass_height or rules.is_jumped(i, scene.actions)
  }
}

// This follows the rules through to the frames that are shown. The serval leaves the ground and
// meets it just where the line did, and is above the grass in between.
pub proof fn jumps_play_as_drawn(scene: Scene, index: Size) {
  require index < scene.actions.size and scene.actions[index].kind == :jump

  spec jump = scene.actions[index]
  claim every frame in 0..scene.length() {
    shown = scene.position(frame)
    step = frame - jump.start
    (step != 0 or (shown.x == scene.line[jump.move.first].x and shown.height == 0))
      and (step != jump.length / 2 or shown.height > grass_height)
      and (step != jump.length - 1
        or (shown.x == scene.line[jump.move.last].x and shown.height == 0))
  }
}

// On a jump's middle frame the serval has reached every point of its hump, or else 3.2 m, and on no
// frame is it higher than the hump or that limit.
pub proof fn jumps_rise_as_drawn(scene: Scene, index: Size, frame: Int) {
  require index < scene.actions.size and scene.actions[index].kind == :jump
  require 0 <= frame < scene.length() and scene.actions[index].has(frame)

  spec jump = scene.actions[index]
  spec shown = scene.position(frame).height
  claim shown <= 3200
    and any i in jump.move.first..=jump.move.last { shown <= scene.line[i].height }
  claim if frame == jump.start + jump.length / 2 {
    every i in jump.move.first..=jump.move.last { shown >= min(scene.line[i].height, 3200) }
  }
}

// The serval never flies over a walk on its way to a hump. It takes off no further from the last
// point in the grass than a run-up, and six times what the line has climbed from `floor`.
pub proof fn jumps_start_near_their_humps(scene: Scene, index: Size, edge: Size, floor: Height) {
  require index < scene.actions.size and scene.actions[index].kind == :jump
  require rules.is_in_grass(scene.line, scene.actions[index].move.first, edge)
  require edge + 1 < scene.line.size and scene.line[edge + 1].height > grass_height
  require every i in scene.actions[index].move.first..=edge { scene.line[i].height >= floor }

  spec climb = scene.line[edge].height - floor
  claim (scene.actions[index].from - scene.line[edge].x).abs() <= 200 + 6 * climb
}

// A jump never begins by flying over a level walk, whichever way that runs. It's a run-up at most.
pub proof fn takeoffs_leave_level_walks(scene: Scene, index: Size, to: Size) {
  require index < scene.actions.size and scene.actions[index].kind == :jump
  require rules.stays_level(scene.line, scene.actions[index].move.first, to)

  spec first = scene.actions[index].move.first
  claim rules.stays_near(scene.line, first, to)

  // The level line can't go past the foot, since the hump's side is steep there.
  spec edge = (humps.next_clearing(scene.line, first) else 0) - 1
  prove to <= edge and rules.is_in_grass(scene.line, first, edge)
  prove any foot in first..=edge {
    rules.stays_near(scene.line, first, foot)
      and (foot == edge or rules.falls_steeply(scene.line[foot + 1], scene.line[foot]))
  }
}

// Nor does it end with one. Unless its dip is a wobble, any level line there is part of a run-out.
pub proof fn landings_leave_level_walks(scene: Scene, index: Size, edge: Size, from: Size) {
  require index < scene.actions.size and scene.actions[index].kind == :jump
  require scene.actions[index].move.first < edge <= from
  require rules.stays_level(scene.line, from, scene.actions[index].move.last)
  require rules.starts_wide_dip(scene.line, edge)
    or (rules.starts_deep_dip(scene.line, scene.actions[index].move.first, edge)
      and not rules.starts_shake(scene.line, edge))

  spec last = scene.actions[index].move.last
  claim any foot in edge..=from { rules.stays_near(scene.line, foot, last) }
}

// Two humps are never flown as one if there's more than 1 m of line in the grass between them,
// whatever its shape.
pub proof fn wide_dips_split_jumps(scene: Scene, index: Size, from: Size, to: Size) {
  require index < scene.actions.size and scene.actions[index].kind == :jump
  require rules.is_in_grass(scene.line, from, to)
  require (scene.line[to].x - scene.line[from].x).abs() > 1000

  spec move = scene.actions[index].move
  claim if move.first <= from and to <= move.last {
    rules.is_in_grass(scene.line, move.first, from) or rules.is_in_grass(scene.line, to, move.last)
  }

  if move.first <= from { finds_wide_dip(scene.line, move.first, from, from, to) }
}

// Going back from `edge`, the line stays in the grass as far as `first`, or else a wide dip begins.
proof fn finds_wide_dip(line: Line, first: Size, edge: Size, near: Size, far: Size) {
  require first <= edge <= near <= far and rules.is_in_grass(line, edge, far)
  require (line[far].x - line[near].x).abs() > 1000
  claim rules.is_in_grass(line, first, edge)
    or any i in first + 1..=edge { rules.starts_wide_dip(line, i) }

  if edge > first and line[edge - 1].height <= grass_height {
    finds_wide_dip(line, first, edge - 1, near, far)
  }
}
