import icons { Icon }
import widgets/toasts
import widgets/tooltips

import ./chart { Chart }
import ./close_up { CloseUp }
import ./copying { BrowserCopier, Copier }
import ./dials { Dials }
import ./keys
import ./layers { Layers }
import ./stage { Stage }
import ./toolbar { Toolbar }
import ./transport { Transport }

with Copier = BrowserCopier {}

view Page() {
  <div class="page" on.keydown={keys.press(event)}>
    <header>
      <hgroup>
        <h1>"The Pouncing Line"</h1>
        <p>"You draw where the serval goes. It works out when."</p>
      </hgroup>
      <Toolbar/>
    </header>
    <main>
      <section class="panel screen" aria-label="Animation">
        <Hint/>
        <Stage/>
        <Transport/>
        <Layers/>
      </section>
      <section class="panel chart" aria-label="Spacing chart"><Chart/></section>
      <div class="desk">
        <section class="panel close-up" aria-label="Close-up"><CloseUp/></section>
        <section class="panel dials" aria-label="Timing"><Dials/></section>
      </div>
    </main>
    <toasts.ToastList/>
    <tooltips.Tooltips/>
  </div>
}

view Hint() {
  <p class="hint">
    <Icon name={icons.pencil}/>
    <span>
      <b>"Draw a bouncing line across the field. "</b>
      "Rise above the grass to jump, stay in it to walk, and hold still there to pause."
    </span>
  </p>
}
