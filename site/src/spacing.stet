// Lays out the spacing chart, which has a row for each action and a mark for each frame.
import ./acting
import ./actions { Action }
import ./poses
import ./scene { Scene }
import ./shapes { Vec, vec }

// These are in the chart's own pixels.
pub const width = 276.0
pub const left = 24.0
const span = 240.0
const headroom = 22.0
const widest_pitch = 10.0

// Heights have a scale of their own, so that several jumps fit in view.
const millimeters_per_pixel_up = 25.0

pub data Row { action: Action, floor: F64, marks: List<Vec> }

pub fn Row.height(self) -> F64 { @floor + 22.0 }
pub fn Row.level(self, height: Int) -> F64 { @floor - F64(height) / millimeters_per_pixel_up }

// Marks are drawn finer in a crowded row, so that they don't run together.
pub fn Row.mark_scale(self) -> F64 {
  gaps = List.filled_by(@marks.size - 1, i => (@marks[i + 1] - @marks[i]).length())
  (gaps.sum() / F64(gaps.size) / 8.0).clamp(0.25, 1.0)
}

pub fn rows(scene: Scene) -> List<Row> {
  claim result.size == scene.actions.size
  claim every i, row in result {
    row.action == scene.actions[i] and row.marks.size == row.action.length
  }

  // All rows share one scale across, so a wider gap always means a faster move.
  widest = max(2400, scene.actions.map(action => action.distance()).max() else 0)
  List.filled_by(scene.actions.size, i => match scene.actions[i].kind {
    :walk | :jump => traveling(scene.actions[i], span / F64(widest))
    :pause | :crouch | :squash => on_the_spot(scene.actions, i)
  })
}

fn traveling(action: Action, scale: F64) -> Row {
  var row = Row { action, floor: headroom + F64(action.peak) / millimeters_per_pixel_up, marks: [] }
  row.marks = action.positions().map(
    position => vec(
      left + F64(position.x - min(action.from, action.to)) * scale,
      row.level(position.height),
    )
  )
  row
}

// These frames would all fall on one mark. So they're set side by side, and dip as the body does.
fn on_the_spot(actions: [Action], index: Int) -> Row {
  action = actions[index]
  pitch = min(widest_pitch, span / F64(action.length - 1))
  marks = List.filled_by(action.length, step => {
    drop = poses.standing.middle().y - acting.pose(actions, index, step).middle().y
    vec(left + F64(step) * pitch, headroom - 5.0 + drop * 0.5)
  })

  Row { action, floor: headroom, marks }
}
