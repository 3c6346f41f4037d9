// Says how a line is read, and lists the keys.
import widgets/dialog
import widgets/shortcuts

import ./actions { Kind }
import ./keys

pub view Help(on.close) {
  <dialog.Dialog aria-label="How a line is read" on.close={on.close()}>
    // Otherwise the button at the end would get the focus, and a small screen would open there.
    <h2 tabindex="-1" autofocus>"How a line is read"</h2>
    <ul>
      <Reading kind={:jump} sketch="M14 46C40 0 70-10 82 46">
        "A hump that clears the grass. It becomes a falling arc between the two spots that you drew, with a crouch before it and a squash after."
      </Reading>
      <Reading kind={:walk} sketch="M8 45q10-4 24 0q14-24 30 0q12-4 26-1">
        "Anything that stays in the grass, even a low hump. Double back, and the serval turns round."
      </Reading>
      <Reading kind={:pause} sketch="M8 44q20-5 40-3t40 2M48 34a7 7 0 0 0 0 14a7 7 0 0 0 0-14">
        "Hold still in the grass without letting go. The serval waits as long as you did, for up to three seconds."
      </Reading>
    </ul>
    <h3>"Take out a pause"</h3>
    <p class="removal">
      "Stop on a pause that you didn't mean, and press Remove pause in the close-up. The line is then read as if the pen had never rested there, and Undo brings the pause back. Other actions keep any lengths that you gave them, unless two of them become one."
    </p>
    <h3>"Time one action by hand"</h3>
    <p>
      "Stop on an action, and type its Length in the close-up, or press Shorter or Longer. It gets a hand in the chart and stripes on the timeline, and the sliders leave it alone. Automatic gives it back to them, or a pause to its hold, and All automatic does that for every action."
    </p>
    <p class="ranges">
      "In frames: "
      {Kind.all.map(kind => "{kind.name} {kind.shortest} to {kind.longest}").join(", ")}
      ". A jump's length is always odd, so that one frame is at the very top."
    </p>
    <shortcuts.Sheet commands={keys.commands}/>
    <footer><button class="primary" on.click={on.close()}>"Back to the field"</button></footer>
  </dialog.Dialog>
}

view Reading(kind: Kind, sketch: Str, children: view()) {
  <li>
    <svg viewBox="0 0 96 54" aria-hidden="true">
      <rect y="27" width="96" height="27"/>
      <path d={sketch}/>
    </svg>
    <p><b>"{kind.label}. "</b> children()</p>
  </li>
}
