// The controls for the scene's timing.
import ./actions { Kind }
import ./studio
import ./timing { Feel, Timing }

pub view Dials() {
  live now = studio.work.timing

  <header>
    <h2>"Timing"</h2>
    <div class="segmented" role="group" aria-label="Presets">
      for feel in Feel.all {
        <button
          class="small"
          aria-pressed={@now == feel.timing}
          on.click={studio.set_timing(feel.timing)}
        >
          {feel.label}
        </button>
      }
    </div>
  </header>
  <Dial
    label="Gravity"
    kind={:jump}
    amount={@now.gravity}
    least={15}
    most={200}
    unit="% of Earth's"
    on.turn={studio.set_timing(Timing { ..@now, gravity: value })}
  />
  <Dial
    label="Crouch length"
    kind={:crouch}
    amount={@now.crouch}
    least={3}
    most={24}
    unit=" frames"
    on.turn={studio.set_timing(Timing { ..@now, crouch: value })}
  />
  <Dial
    label="Squash length"
    kind={:squash}
    amount={@now.squash}
    least={3}
    most={24}
    unit=" frames"
    on.turn={studio.set_timing(Timing { ..@now, squash: value })}
  />
  <Dial
    label="Walking pace"
    kind={:walk}
    amount={@now.pace}
    least={60}
    most={300}
    unit=" cm/s"
    on.turn={studio.set_timing(Timing { ..@now, pace: value })}
  />
  <button
    class="small all-automatic"
    disabled={studio.work.lengths.is_empty()}
    on.click={studio.make_all_automatic()}
  >
    "All automatic"
  </button>
}

// A slider, marked with the color of the action that it changes.
view Dial(label: Str, kind: Kind, amount: Int, least: Int, most: Int, unit: Str, on.turn: Int) {
  <label data-kind={kind.name}>
    <span class="name">{label}</span>
    <input
      type="range"
      aria-label={label}
      aria-valuetext="{amount}{unit}"
      min={least}
      max={most}
      value={amount}
      on.input={on.turn(value)}
    />
    <span class="reading">"{amount}{unit}"</span>
  </label>
}
