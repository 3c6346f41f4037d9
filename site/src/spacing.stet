// Lays out the spacing chart, which has a row for each action and a mark for each frame.
import ./acting
import ./actions { Action }
import ./poses
import ./scene { Scene }
import ./shapes { Vec, vec }

// These are in the chart's own pixels.
pub const width = 276.0
pub const left = 24.0
const span = 240.0
const headroom = 22.0
const widest_pitch = 10.0
const digit_width = 7.0  // In the widest of the usual fonts.
const number_gap = 8.0

// Heights have a scale of their own, so that several jumps fit in view.
const millimeters_per_pixel_up = 25.0

pub data Row { action: Action, floor: F64, marks: List<Vec> }

pub fn Row.height(self) -> F64 { @floor + 22.0 }
pub fn Row.level(self, height: Int) -> F64 { @floor - F64(height) / millimeters_per_pixel_up }

// Marks are drawn finer in a crowded row, so that they don't run together.
pub fn Row.mark_scale(self) -> F64 {
  gaps = List.filled_by(@marks.size - 1, i => (@marks[i + 1] - @marks[i]).length())
  (gaps.sum() / F64(gaps.size) / 8.0).clamp(0.25, 1.0)
}

// A frame's number, as the page counts them. `at` is the middle of its baseline.
pub data KeyFrame { number: Int, at: Vec }

// Returns a jump's first, middle and last frames. Each number is by its mark, if there's room.
pub fn Row.key_frames(self) -> List<KeyFrame> {
  require @marks.size == @action.length
  claim result.size == 3
  claim result[0].number == @action.start + 1 and result[2].number == @action.end()

  // The first is on the takeoff's side.
  spec is_usual = 0 <= @action.start and @action.end() < 1_000_000
  claim if is_usual and every mark in @marks { 0.0 < mark.x < width } {
    if @action.from <= @action.to {
      can_be_read_apart(result[0], result[2])
    } else {
      can_be_read_apart(result[2], result[0])
    }
  }

  (first, middle, last) = (@marks[0], @marks[@action.length / 2], @marks[@action.length - 1])
  digits = "{@action.end()}".size
  prove if is_usual { "{@action.start + 1}".size <= digits <= 6 }
  (low, high) = spread_out(min(first.x, last.x), max(first.x, last.x), digits)
  (first_x, last_x) = if @action.from <= @action.to { (low, high) } else { (high, low) }
  [
    KeyFrame { number: @action.start + 1, at: vec(first_x, first.y + 16.0) },
    KeyFrame { number: @action.start + @action.length / 2 + 1, at: vec(middle.x, middle.y - 8.0) },
    KeyFrame { number: @action.end(), at: vec(last_x, last.y + 16.0) },
  ]
}

// Moves two numbers of up to that many digits apart, and in from the row's sides.
fn spread_out(low: F64, high: F64, digits: Int) -> (F64, F64) {
  claim if 0.0 < low <= high < width and digits <= 6 {
    every a in 0..=digits {
      every b in 0..=digits { are_clear(result.0, a, result.1, b) }
    }
  }

  half = digit_width / 2.0 * F64(digits)
  (apart, margin) = (2.0 * half + number_gap, half + 1.0)
  moved = max(margin, min(min(low, (low + high - apart) / 2.0), width - margin - apart))
  (moved, min(max(high, moved + apart), width - margin))
}

spec fn can_be_read_apart(a: KeyFrame, b: KeyFrame) -> Bool {
  are_clear(a.at.x, "{a.number}".size, b.at.x, "{b.number}".size)
}

// With digits up to 7 pixels wide, neither number is cut off, and a digit would fit between them.
spec fn are_clear(a: F64, digits_of_a: Int, b: F64, digits_of_b: Int) -> Bool {
  (half_a, half_b) = (3.5 * F64(digits_of_a), 3.5 * F64(digits_of_b))
  0.0 <= a - half_a and a + half_a + 7.0 <= b - half_b and b + half_b <= width
}

pub fn rows(scene: Scene) -> List<Row> {
  claim result.size == scene.actions.size
  claim every i, row in result {
    row.action == scene.actions[i] and row.marks.size == row.action.length
  }

  // All rows share one scale across, so a wider gap always means a faster move.
  claim every row in result {
    match row.action.kind {
      :walk | :jump => shows_positions(row, ground_shown(scene))
      :pause | :crouch | :squash => runs_left_to_right(row)
    }
  }

  widest = ground_shown(scene)
  List.filled_by(scene.actions.size, i => match scene.actions[i].kind {
    :walk | :jump => traveling(scene.actions[i], widest)
    :pause | :crouch | :squash => on_the_spot(scene.actions, i)
  })
}

// How much ground the width of a row stands for.
fn ground_shown(scene: Scene) -> Int {
  claim 2400 <= result <= 10_000 and every action in scene.actions { action.distance() <= result }
  claim result == 2400 or any action in scene.actions { action.distance() == result }

  max(2400, scene.actions.map(action => action.distance()).max() else 0)
}

// Measuring a frame's mark gives back where the serval is on that frame, and no mark is cut off.
spec fn shows_positions(row: Row, widest: Int) -> Bool {
  row.marks.size == row.action.length and every step, mark in row.marks {
    position = row.action.position(step)
    across = position.x - min(row.action.from, row.action.to)
    ((mark.x - 24.0) * F64(widest) / 240.0 - F64(across)).abs() <= 0.001
      and ((row.floor - mark.y) * 25.0 - F64(position.height)).abs() <= 0.001
      and 0.0 < mark.x < width
      and 0.0 < mark.y < row.height()
  }
}

// Each mark is to the right of the one before it, and none runs off the side.
spec fn runs_left_to_right(row: Row) -> Bool {
  every step, mark in row.marks {
    0.0 < mark.x < width and (step == 0 or row.marks[step - 1].x < mark.x)
  }
}

fn traveling(action: Action, widest: Int) -> Row {
  require 2400 <= widest <= 10_000 and action.distance() <= widest
  claim result.action == action and shows_positions(result, widest)

  scale = span / F64(widest)
  var row = Row { action, floor: headroom + F64(action.peak) / millimeters_per_pixel_up, marks: [] }
  row.marks = action.positions().map(
    position => vec(
      left + F64(position.x - min(action.from, action.to)) * scale,
      row.level(position.height),
    )
  )
  row
}

// These frames would all fall on one mark. So they're set side by side, and dip as the body does.
fn on_the_spot(actions: [Action], index: Int) -> Row {
  require 0 <= index < actions.size
  claim result.action == actions[index] and result.marks.size == result.action.length
  claim runs_left_to_right(result)

  action = actions[index]
  pitch = min(widest_pitch, span / F64(action.length - 1))
  marks = List.filled_by(action.length, step => {
    drop = poses.standing.middle().y - acting.pose(actions, index, step).middle().y
    vec(left + F64(step) * pitch, headroom - 5.0 + drop * 0.5)
  })

  Row { action, floor: headroom, marks }
}
