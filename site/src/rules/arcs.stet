// How high a jump goes. actions.stet has the claims about its pace and its gravity.
part of rules

// A jump is as high as its hump, up to 3.2 m.
spec fn is_as_high_as_drawn(line: Line, jump: Action) -> Bool {
  (first, last) = (jump.move.first, jump.move.last)
  last < line.size and any top in first..=last {
    jump.peak == min(line[top].height, 3200)
      and every i in first..=last { line[i].height <= line[top].height }
  }
}

// ## What follows for every scene

// This follows the rules through to the frames that are shown. The serval leaves the ground and
// meets it just where the line did, and is above the grass in between.
pub proof fn jumps_play_as_drawn(scene: Scene, index: Size) {
  require index < scene.actions.size and scene.actions[index].kind == :jump

  spec jump = scene.actions[index]
  claim every frame in 0..scene.length() {
    shown = scene.position(frame)
    step = frame - jump.start
    (step != 0 or (shown.x == scene.line[jump.move.first].x and shown.height == 0))
      and (step != jump.length / 2 or shown.height > grass_height)
      and (step != jump.length - 1
        or (shown.x == scene.line[jump.move.last].x and shown.height == 0))
  }
}

// On a jump's middle frame the serval has reached every point of its hump, or else 3.2 m, and on no
// frame is it higher than the hump or that limit.
pub proof fn jumps_rise_as_drawn(scene: Scene, index: Size, frame: Int) {
  require index < scene.actions.size and scene.actions[index].kind == :jump
  require 0 <= frame < scene.length() and scene.actions[index].has(frame)

  spec jump = scene.actions[index]
  spec shown = scene.position(frame).height
  claim shown <= 3200
    and any i in jump.move.first..=jump.move.last { shown <= scene.line[i].height }
  claim if frame == jump.start + jump.length / 2 {
    every i in jump.move.first..=jump.move.last { shown >= min(scene.line[i].height, 3200) }
  }
}
