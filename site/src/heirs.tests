import ./examples { Example }
import ./line { Point }
import ./sketches { at, work_of }
import ./work { Work }

// Every action is timed by hand, and its length tells which it was: 11 frames, then 13, and so on.
fn all_by_hand(line: Line) -> Work {
  count = work_of(line).scene().actions.size
  work_of(line, lengths: Map.of_pairs(List.filled_by(count, i => (i, 11 + i % 19 * 2))))
}

// The actions that are left without the line's first pause, with any lengths that they've kept.
fn after_removal(line: Line) -> Text {
  point = line.find_where(it => it.is_rest()) else panic("the line has no pause")
  all_by_hand(line)
    .without_hold(point)
    .scene().actions
    .map(it => if it.is_hand_timed() { "{it.kind.name} {it.length}" } else { "{it.kind.name}" })
    .join(", ")
}

test "a length stays with its action, even if that gets a new number or a new end" {
  expect after_removal(Example.pounce.line())
    == "walk 11, crouch 15, jump 17, squash 19, crouch 21, jump 23, squash 25, walk 27"
}

test "two walks that become one are automatic, and the next pause doesn't get the first's length" {
  line: Line = [at(1000, 100), at(3000, 100, hold: 24), at(5000, 100, hold: 12), at(2000, 100)]

  expect after_removal(line) == "walk, pause 17, walk 19"
}

test "a walk there and a walk back keep their lengths, even if the hand paused beside the turn" {
  turn: List<Point> = each(
    [at(5000, 100, hold: 24)][..],
    [at(4900, 100, hold: 24), at(4950, 100), at(5000, 100)][..],
    [at(5000, 100), at(4950, 100), at(4900, 100, hold: 24)][..],
  )

  expect after_removal([at(1000, 100)] + turn + [at(2000, 100)]) == "walk 11, walk 15"
}

test "two jumps that become one are automatic, and a later jump keeps its lengths" {
  line: Line = [
    at(1000, 100), at(1500, 900), at(1700, 750, hold: 24), at(1900, 900), at(2400, 100),
    at(3000, 2000), at(4000, 100),
  ]

  expect after_removal(line) == "crouch, jump, squash, crouch 25, jump 27, squash 29"
}

test "a walk that becomes a run-up takes its length with it" {
  line: Line = [
    at(1000, 100),
    at(1300, 600, hold: 24),
    at(2000, 2000),
    at(3000, 100),
    at(5000, 100),
  ]

  expect after_removal(line) == "crouch 15, jump 17, squash 19, walk 21"
}

test "a walk that's made of a run-out and a run-up is automatic" {
  line: Line = [
    at(1000, 100), at(1500, 2000), at(2000, 100), at(2150, 100, hold: 24), at(2300, 100),
    at(3000, 2000), at(4000, 100),
  ]

  expect after_removal(line) == "crouch 11, jump 13, squash 15, walk, crouch 19, jump 21, squash 23"
}

test "a walk that takes a pause's place doesn't take its length" {
  expect after_removal([at(2820, 100), at(3000, 100, hold: 24), at(3180, 100)]) == "walk"
}

// Short steps near the tips of the grass are where a hold makes the most difference.
type Stride = Int where -600 <= it <= 600
type Level = Int where 0 <= it <= 1200
type Scrawl = List<(Stride, Level, Bool)> where 2 <= it.size <= 8

fn scrawled(steps: Scrawl) -> Line {
  var points = List<Point>(), x = 5000
  for (stride, height, is_held) in steps {
    x += stride
    points.push(at(x, height, hold: if is_held { 24 } else { 0 }))
  }

  points
}

// The points of an action's stretch that are above the grass.
fn hump(line: Line, action: Action) -> List<Int> {
  List
    .filled_by(line.size, i => i)
    .filter(i => action.move.first <= i <= action.move.last and line[i].clears_grass())
}

test "whichever pause goes, other pauses and jumps over the same humps keep their lengths" (
  steps: Scrawl,
) {
  work = all_by_hand(scrawled(steps))
  before = work.scene().actions
  for pause in before.filter(it => it.kind == :pause) {
    corrected = work.without_hold(pause.move.first)
    expect Work.from_code(corrected.code()) == corrected
    for action in corrected.scene().actions {
      was = before.first_where(
        it => it.kind == action.kind and match action.kind {
          :walk | :pause => it.move == action.move
          else => hump(work.line, it) == hump(work.line, action)
        }
      )

      if was is some(same) {
        expect action.is_hand_timed() and action.length == same.length
      }
    }
  }
}
