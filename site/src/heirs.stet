// A length is kept under its action's index, and taking out a pause renumbers the actions. This
// file finds each one's heir, which is the action that it carries on as.
import ./actions { Action, Lengths }
import ./line { Line }
import ./rules
import ./scene { Scene }

// The two scenes' lines differ only in their holds. An heir of several actions is a new one, which
// none of their lengths was chosen for.
pub fn pass_on(lengths: Lengths, before: Scene, after: Scene) -> Lengths {
  claim every heir, length in result {
    0 <= heir < after.actions.size and any i, action in before.actions {
      lengths.get(i) == length and rules.overlaps(action, after.actions[heir])
    }
  }

  claim every i, action in before.actions {
    every heir, other in after.actions {
      if rules.is_read_alike(action, other) { result.get(heir) == lengths.get(i) }
    }
  }

  heirs = before.actions.map(action => heir_of(action, after))

  // An action that's read as it was is its own heir, and no other's.
  prove every i, action in before.actions {
    every heir, other in after.actions {
      if rules.is_read_alike(action, other) {
        every rival in 0..heirs.size { (heirs[rival] == heir) == (rival == i) }
      }
    }
  }

  var passed: Lengths = Map()
  for i, found in heirs {
    invariant every earlier, action in before.actions {
      every heir, other in after.actions {
        if rules.is_read_alike(action, other) {
          passed.get(heir) == if earlier < i { lengths.get(earlier) } else { none }
        }
      }
    }

    if found is some(heir) and lengths.get(i) is some(length) {
      if not heirs[..i].has(found) and not heirs[i + 1..].has(found) { passed[heir] = length }
    }
  }

  passed
}

// Returns the index of the action of the same kind that has the most of this one's line.
fn heir_of(action: Action, after: Scene) -> Size? {
  claim if result is some(found) {
    found < after.actions.size and rules.overlaps(action, after.actions[found])
  }

  claim every i, other in after.actions {
    if rules.is_read_alike(action, other) { result == i }
  }

  var heir: Size? = none, most = 0
  for i, other in after.actions {
    if other.kind != action.kind { continue }
    if other.move == action.move { return i }
    shared = ink(
      after.line,
      max(action.move.first, other.move.first),
      min(action.move.last, other.move.last),
    )

    if shared > most { (heir, most) = (i, shared) }
  }

  heir
}

// How far the pen went, across and up or down. Counting points would favor where it went slowly.
fn ink(line: Line, first: Size, last: Size) -> Int {
  var total = 0
  for i in first..last {
    total += (line[i + 1].x - line[i].x).abs() + (line[i + 1].height - line[i].height).abs()
  }

  total
}
