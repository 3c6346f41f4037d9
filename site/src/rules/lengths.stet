// Timing one action by hand. work.stet claims these of the scene that's played.
part of rules

// The lengths that an action can be given by hand.
pub spec fn is_settable(kind: Kind, frames: Int) -> Bool {
  match kind {
    :walk => 6 <= frames <= 480
    :pause => 2 <= frames <= 240
    :crouch | :squash => 3 <= frames <= 48
    :jump => 7 <= frames <= 121 and frames % 2 == 1
  }
}

// There's such an action, and it can have that length.
pub spec fn fits(actions: [Action], index: Int, frames: Int) -> Bool {
  0 <= index < actions.size and is_settable(actions[index].kind, frames)
}

// An action lasts just the frames that were set for it, if it can have them, or else as it did.
pub spec fn is_retimed(before: Action, frames: Int?, after: Action) -> Bool {
  has_same_path(before, after)
    and if frames is some(set) and is_settable(before.kind, set) {
      after.length == set and after.automatic == some(before.automatic else before.length)
    } else {
      after.length == before.length and after.automatic == before.automatic
    }
}

// They differ in nothing but their frames.
pub spec fn has_same_path(a: Action, b: Action) -> Bool {
  a.kind == b.kind and a.from == b.from and a.to == b.to and a.peak == b.peak and a.move == b.move
}
