import icons { Icon }
import widgets/menus

import ./examples { Example }
import ./studio

pub view Toolbar() {
  <div class="row" style.gap="2px">
    <menus.Menu class="ghost">
      view label() { "Examples" <Icon name={icons.chevron_down}/> }
      for example in Example.all {
        <menus.MenuItem on.click={studio.set_line(example.line())}>{example.label}</menus.MenuItem>
      }
    </menus.Menu>
  </div>
}
