// A closer look at the serval's pose, with a note on the action that it's in.
import page

import ./acting { Cel }
import ./action_controls { ActionControls }
import ./field
import ./figures { Serval }
import ./lessons
import ./player
import ./shapes { vec }
import ./studio

pub view CloseUp() {
  live action = studio.scene.actions[player.action_index]
  var frozen_height: F64? = none

  // A new length makes the note longer, which would move what's below it from under the press.
  action freeze_note_height() {
    restart if running

    @frozen_height = page.rect(".lesson")?.height
    await Window.wait_for(["pointerup", "pointercancel"])

    // A finger's click comes a moment after it lifts.
    await sleep(100ms)
    @frozen_height = none
  }

  <figure data-kind={@action.kind.name}>
    // The camera follows the serval, so it's the ground that moves.
    <svg viewBox="-90 -143 180 180" aria-hidden="true">
      <rect x="-200" y={field.ground - player.cel.place.y} width="400" height="1000"/>
      <Serval cel={Cel { ..player.cel, place: vec(0.0, 0.0) }}/>
    </svg>
    <figcaption>
      <b>{@action.kind.label}</b>" {player.frame - @action.start + 1} of {@action.length}"
    </figcaption>
  </figure>
  <div
    class="lesson"
    style.height={if @frozen_height is some(height) { "{height}px" } else { none }}
  >
    // Actions go by too fast to read about, so their notes wait until the animation stops.
    if player.is_playing {
      <h2>"From line to timing"</h2>
      <p>{lessons.summary(studio.scene)}</p>
      <p class="muted">
        "Stop on any frame, or choose a row of the chart, to see why it's timed that way."
      </p>
    } else {
      <h2>{lessons.principle(@action.kind)}</h2>
      <ActionControls on.press_away={freeze_note_height()}/>
      <p>{lessons.explain(studio.scene, @action)}</p>
    }
  </div>
}
