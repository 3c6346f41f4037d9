import icons { Icon }
import widgets/menus

import ./examples { Example }
import ./studio

pub view Toolbar() {
  <div class="row" style.gap="2px">
    <button
      class="ghost icon"
      aria-label="Undo line"
      disabled={not studio.history.can_undo()}
      on.click={studio.undo_line()}
    >
      <Icon name={icons.undo_2}/>
    </button>
    <button
      class="ghost icon"
      aria-label="Redo line"
      disabled={not studio.history.can_redo()}
      on.click={studio.redo_line()}
    >
      <Icon name={icons.redo_2}/>
    </button>
    <menus.Menu class="ghost">
      view label() { "Examples" <Icon name={icons.chevron_down}/> }
      for example in Example.all {
        <menus.MenuItem on.click={studio.set_line(example.line())}>{example.label}</menus.MenuItem>
      }
    </menus.Menu>
  </div>
}
