// What it takes to match the actions before a pause is taken out with those after. work.stet has
// the claims about a removal.
part of rules

// They're of one kind, and come from the same stretch of the line.
pub spec fn is_read_alike(a: Action, b: Action) -> Bool { a.kind == b.kind and a.move == b.move }

// They're of one kind, and have the same stretch of the line or a part of one in common.
pub spec fn overlaps(a: Action, b: Action) -> Bool {
  a.kind == b.kind
    and (a.move == b.move or max(a.move.first, b.move.first) < min(a.move.last, b.move.last))
}

// Actions of one kind come in the line's order, and none has any of another's stretch.
pub spec fn shares_no_line(actions: [Action]) -> Bool {
  every later in 0..actions.size {
    every earlier in 0..later {
      actions[earlier].kind != actions[later].kind
        or comes_before(actions[earlier].move, actions[later].move)
    }
  }
}

pub spec fn comes_before(earlier: Move, later: Move) -> Bool {
  earlier.last <= later.first and earlier.first < later.last
}
