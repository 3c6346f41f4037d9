// The buttons that play the scene, and a timeline to scrub through it.
import icons { Icon }

import ./player { Speed }
import ./studio

pub view Transport() {
  <div class="transport">
    <div class="buttons">
      <button
        class="ghost icon"
        aria-label="Previous frame"
        on.click={player.show(player.frame - 1)}
      >
        <Icon name={icons.step_back}/>
      </button>
      // This says "Stop", since a pause is something that the serval does.
      <button
        class="primary icon play"
        aria-label={if player.is_playing { "Stop" } else { "Play" }}
        on.click={player.toggle()}
      >
        <Icon name={if player.is_playing { icons.pause } else { icons.play }}/>
      </button>
      <button class="ghost icon" aria-label="Next frame" on.click={player.show(player.frame + 1)}>
        <Icon name={icons.step_forward}/>
      </button>
    </div>
    <Timeline/>
    <p class="counter"><b>"{player.frame + 1}"</b>" / {studio.scene.length()}"</p>
    <select aria-label="Playback speed" value={player.speed} on.change={player.set_speed(value)}>
      for speed in Speed.all { <option value={speed.name}>{speed.label}</option> }
    </select>
  </div>
}

view Timeline() {
  <div class="timeline">
    <div class="strip" aria-hidden="true">
      for i, action in studio.scene.actions key i {
        <div
          data-kind={action.kind.name}
          class.by-hand={action.is_hand_timed()}
          style.flex-grow={action.length}
        >
          <span>{action.kind.label}</span>
        </div>
      }
    </div>
    <input
      type="range"
      aria-label="Frame"
      min="1"
      max={studio.scene.length()}
      value={player.frame + 1}
      on.pointerdown={player.show(player.frame)}
      on.input={player.show(value - 1)}
    />
  </div>
}
