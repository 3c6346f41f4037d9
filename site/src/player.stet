// Which frame is showing, and how it moves on.
import ./acting
import ./drawing
import ./line { frames_per_second }
import ./studio

// The last frame stays up for this many more, so that the loop has a clear end.
const frames_between_loops = 12

pub table Speed | label: Str      | rate: F64 {
  full          | "Full speed"    | 1.0
  half          | "Half speed"    | 0.5
  quarter       | "Quarter speed" | 0.25
}

pub var is_playing = plays_by_itself()
pub var speed = Speed.full

// This counts frames, with their fractions, since screens run at many rates.
var playhead = 0.0

// How far through its action a stopped playhead was before the sliders moved it. Measuring that
// again at each notch of a drag would add up the rounding.
var kept_progress: F64? = none

pub live frame = @playhead.floor().to_int_clamped(0, studio.scene.length() - 1)
pub live action_index = studio.scene.index_at(@frame)
pub live cel = acting.cel(studio.scene, @frame)

// The animation waits for a hidden tab. It doesn't for a slow page, as when a long line is retimed.
var is_visible = true

task watch_visibility {
  loop {
    @is_visible = Window.is_visible()
    await Window.wait_for(["visibilitychange"])
  }
}

task advance {
  run while @is_playing and @is_visible and not drawing.is_active

  var before = await Window.next_frame()
  loop {
    now = await Window.next_frame()
    frames = (now - before) / 1000.0 * F64(frames_per_second) * @speed.rate
    move_to((@playhead + frames).floor_mod(F64(studio.scene.length() + frames_between_loops)))
    before = now
  }
}

fn move_to(place: F64) {
  @playhead = place
  @kept_progress = none
}

fn plays_by_itself() -> Bool { not Window.matches_media("(prefers-reduced-motion: reduce)") }

pub fn toggle() { @is_playing = not @is_playing }
pub fn set_speed(chosen: Speed) { @speed = chosen }

// Stops on a frame. Going past either end comes round to the other.
pub fn show(wanted: Int) {
  @is_playing = false
  move_to(F64(wanted.floor_mod(studio.scene.length())))
}

pub fn restart() {
  move_to(0.0)
  @is_playing = plays_by_itself()
}

// Stays at the same part of the same action, while `retime` changes the actions' lengths.
pub fn keep_place(retime: fn()) {
  index = @action_index
  before = studio.scene.actions[index]
  step = @frame - before.start
  retime()
  after = studio.scene.actions[index]
  if @is_playing {
    // Notches can come faster than frames, so no fraction of one may be lost. Nor may the time
    // that's been spent between two loops.
    played = min(@playhead - F64(before.start), F64(before.length))
    waited = max(@playhead - F64(before.end()), 0.0)
    move_to(F64(after.start) + played * F64(after.length) / F64(before.length) + waited)
  } else {
    progress = @kept_progress else (F64(step) / F64(before.length - 1))
    @kept_progress = progress
    @playhead = F64(after.start) + (progress * F64(after.length - 1)).round()
  }
}
