// Puts a scene into words, and explains why each action is timed as it is.
import ./actions { Action, Kind }
import ./line { frames_per_second, grass_height }
import ./scene { Scene, drawn_peak }
import ./timing

// The names that animators know these ideas by.
pub table principle(kind: Kind) -> Str {
  :walk   => "Slow in, slow out"
  :pause  => "The moving hold"
  :crouch => "Anticipation"
  :jump   => "Arcs and hang time"
  :squash => "Squash and stretch"
}

pub fn summary(scene: Scene) -> Text {
  "This line has {contents(scene)}."
    + " That takes {scene.length()} frames, or {seconds(scene.length())}."
}

pub fn title(scene: Scene) -> Text { "{contents(scene)}, in {seconds(scene.length())}" }

fn contents(scene: Scene) -> Text {
  "{tally(scene, :walk)}, {tally(scene, :pause)} and {tally(scene, :jump)}"
}

fn tally(scene: Scene, kind: Kind) -> Text {
  scene.actions.count(action => action.kind == kind).with_noun(kind.name, "{kind.name}s")
}

pub fn explain(scene: Scene, action: Action) -> Text {
  drawn = drawn_peak(scene.line, action.move)
  lesson = match action.kind {
    :walk => explain_walk(action, drawn)
    :jump => explain_jump(action, drawn)
    :pause => explain_pause(action)
    :crouch => "To go up, first go down. These {action.length} frames tell the audience that a jump is coming. A longer crouch promises a bigger one."
    :squash => "The paws stop at once, and the body keeps falling. It flattens and recovers in {action.length} frames. A longer squash feels heavier."
  }

  lesson + hand_timing(action)
}

fn hand_timing(action: Action) -> Text {
  automatic = action.automatic else return ""
  note = " It's timed by hand, and would get {automatic} frames automatically."
  if action.kind != :jump { return note }
  gravity = timing.gravity_for(action.peak, action.length)
  note + " Its time in the air stands for {gravity.to_fixed(0)}% of Earth's gravity."
}

fn explain_pause(pause: Action) -> Text {
  opening = if pause.is_hand_timed() { "The" } else { "The pen rested, so the" }
  "{opening} serval listens for {seconds(pause.length)}."
    + " Its ears and tail keep moving, because a frozen drawing looks dead."
}

fn explain_walk(walk: Action, drawn: Int) -> Text {
  // The line is why it walks, but not why it takes a number of frames that was set by hand.
  link = if walk.is_hand_timed() { ". It takes" } else { " in" }
  "The line only rises to {meters(drawn)}, and the grass is {meters(grass_height)} tall."
    + " So the serval walks {meters(walk.distance())}{link} {walk.length} frames, starting and stopping gently."
}

fn explain_jump(jump: Action, drawn: Int) -> Text {
  limit = if drawn > jump.peak { ", which is all that this serval can do" } else { "" }
  "It's {meters(jump.distance())} long and {meters(jump.peak)} high{limit}."
    + " Gravity slows the climb, so {jump.hang_frames()} of its {jump.length} frames hang in the top quarter."
}

pub fn seconds(frames: Int) -> Text { measure(F64(frames) / F64(frames_per_second), 1, "s") }

fn meters(millimeters: Int) -> Text { measure(F64(millimeters) / 1000.0, 2, "m") }

// The space is one that doesn't break, so a number is never on a different line from its unit.
fn measure(amount: F64, places: Int, unit: Str) -> Text { "{amount.to_fixed(places)}\u{a0}{unit}" }
