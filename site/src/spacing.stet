// Lays out the spacing chart, which has a row for each action and a mark for each frame.
import ./acting
import ./actions { Action }
import ./poses
import ./scene { Scene }
import ./shapes { Vec, vec }

// These are in the chart's own pixels.
pub const width = 276.0
pub const left = 24.0
const span = 240.0
const headroom = 22.0
const widest_pitch = 10.0

// Heights have a scale of their own, so that several jumps fit in view.
const millimeters_per_pixel_up = 25.0

pub data Row { action: Action, floor: F64, marks: List<Vec> }

pub fn Row.height(self) -> F64 { @floor + 22.0 }
pub fn Row.level(self, height: Int) -> F64 { @floor - F64(height) / millimeters_per_pixel_up }

// Marks are drawn finer in a crowded row, so that they don't run together.
pub fn Row.mark_scale(self) -> F64 {
  gaps = List.filled_by(@marks.size - 1, i => (@marks[i + 1] - @marks[i]).length())
  (gaps.sum() / F64(gaps.size) / 8.0).clamp(0.25, 1.0)
}

// A frame's number, as the page counts them. `at` is the middle of its baseline.
pub data KeyFrame { number: Int, at: Vec }

// Returns a jump's first, middle and last frames.
pub fn Row.key_frames(self) -> List<KeyFrame> {
  require @marks.size == @action.length
  claim result.size == 3
  claim result[0].number == @action.start + 1 and result[2].number == @action.end()

  // Neither of those is cut off, there's a clear gap between them, and the first is on the
  // takeoff's side. This allows 7 pixels for a digit.
  claim if 0 <= @action.start
      and @action.end() < 1_000_000
      and every mark in @marks { 0.0 < mark.x < width } {
    (lefter, righter) = if @action.from <= @action.to {
      (result[0], result[2])
    } else {
      (result[2], result[0])
    }

    (left_half, right_half) = (3.5 * F64(digits(lefter.number)), 3.5 * F64(digits(righter.number)))
    0.0 <= lefter.at.x - left_half
      and lefter.at.x + left_half + 7.0 <= righter.at.x - right_half
      and righter.at.x + right_half <= width
  }

  [(0, 16.0), (@action.length / 2, -8.0), (@action.length - 1, 16.0)].map(
    ((step, offset)) => KeyFrame {
      number: @action.start + step + 1,
      at: @marks[step] + vec(0.0, offset),
    }
  )
}

fn digits(number: Int) -> Int { "{number}".size }

pub fn rows(scene: Scene) -> List<Row> {
  claim result.size == scene.actions.size
  claim every i, row in result {
    row.action == scene.actions[i] and row.marks.size == row.action.length
  }

  // All rows share one scale across, so a wider gap always means a faster move.
  claim every row in result {
    match row.action.kind {
      :walk | :jump => shows_positions(row, ground_shown(scene))
      :pause | :crouch | :squash => runs_left_to_right(row)
    }
  }

  widest = ground_shown(scene)
  List.filled_by(scene.actions.size, i => match scene.actions[i].kind {
    :walk | :jump => traveling(scene.actions[i], widest)
    :pause | :crouch | :squash => on_the_spot(scene.actions, i)
  })
}

// How much ground the width of a row stands for.
fn ground_shown(scene: Scene) -> Int {
  claim 2400 <= result <= 10_000 and every action in scene.actions { action.distance() <= result }
  claim result == 2400 or any action in scene.actions { action.distance() == result }

  max(2400, scene.actions.map(action => action.distance()).max() else 0)
}

// Measuring a frame's mark gives back where the serval is on that frame, and no mark is cut off.
spec fn shows_positions(row: Row, widest: Int) -> Bool {
  row.marks.size == row.action.length and every step, mark in row.marks {
    position = row.action.position(step)
    across = position.x - min(row.action.from, row.action.to)
    ((mark.x - 24.0) * F64(widest) / 240.0 - F64(across)).abs() <= 0.001
      and ((row.floor - mark.y) * 25.0 - F64(position.height)).abs() <= 0.001
      and 0.0 < mark.x < width
      and 0.0 < mark.y < row.height()
  }
}

// Each mark is to the right of the one before it, and none runs off the side.
spec fn runs_left_to_right(row: Row) -> Bool {
  every step, mark in row.marks {
    0.0 < mark.x < width and (step == 0 or row.marks[step - 1].x < mark.x)
  }
}

fn traveling(action: Action, widest: Int) -> Row {
  require 2400 <= widest <= 10_000 and action.distance() <= widest
  claim result.action == action and shows_positions(result, widest)

  scale = span / F64(widest)
  var row = Row { action, floor: headroom + F64(action.peak) / millimeters_per_pixel_up, marks: [] }
  row.marks = action.positions().map(
    position => vec(
      left + F64(position.x - min(action.from, action.to)) * scale,
      row.level(position.height),
    )
  )
  row
}

// These frames would all fall on one mark. So they're set side by side, and dip as the body does.
fn on_the_spot(actions: [Action], index: Int) -> Row {
  require 0 <= index < actions.size
  claim result.action == actions[index] and result.marks.size == result.action.length
  claim runs_left_to_right(result)

  action = actions[index]
  pitch = min(widest_pitch, span / F64(action.length - 1))
  marks = List.filled_by(action.length, step => {
    drop = poses.standing.middle().y - acting.pose(actions, index, step).middle().y
    vec(left + F64(step) * pitch, headroom - 5.0 + drop * 0.5)
  })

  Row { action, floor: headroom, marks }
}
