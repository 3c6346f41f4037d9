// The buttons that act on the whole scene.
import browser
import icons { Icon }
import router
import widgets/menus
import widgets/toasts

import ./copying { Copier }
import ./examples { Example }
import ./film
import ./help { Help }
import ./lessons
import ./stored_earlier
import ./studio

pub view Toolbar() {
  var shows_help = false

  <div class="row" style.gap="2px">
    <button
      class="ghost icon"
      aria-label="Undo"
      data-tip="Undo"
      disabled={not studio.history.can_undo()}
      on.click={studio.undo_step()}
    >
      <Icon name={icons.undo_2}/>
    </button>
    <button
      class="ghost icon"
      aria-label="Redo"
      data-tip="Redo"
      disabled={not studio.history.can_redo()}
      on.click={studio.redo_step()}
    >
      <Icon name={icons.redo_2}/>
    </button>
    if not stored_earlier.pieces.is_empty() { <EarlierWorkMenu/> }
    <menus.Menu class="ghost">
      view label() { "Examples" <Icon name={icons.chevron_down}/> }
      for example in Example.all {
        <menus.MenuItem on.click={studio.set_line(example.line())}>{example.label}</menus.MenuItem>
      }
    </menus.Menu>
    <button class="ghost" aria-label="Copy link" on.click={copy_link()}>
      <Icon name={icons.link}/><span class="wide-only">"Copy link"</span>
    </button>
    <button
      class="ghost"
      aria-label="Download"
      data-tip="Save the animation as an SVG that plays by itself"
      on.click={download()}
    >
      <Icon name={icons.download}/><span class="wide-only">"Download"</span>
    </button>
    <button class="ghost icon" aria-label="Help" data-tip="Help" on.click={@shows_help = true}>
      <Icon name={icons.circle_question_mark}/>
    </button>
  </div>
  if @shows_help { <Help on.close={@shows_help = false}/> }
}

view EarlierWorkMenu() {
  <menus.Menu class="ghost icon" aria-label="Earlier work" data-tip="Earlier work">
    view label() { <Icon name={icons.history}/> }
    for i, earlier in stored_earlier.pieces key i {
      <menus.MenuItem on.click={studio.bring_back(earlier)}>
        {lessons.title(earlier.scene())}
      </menus.MenuItem>
    }
  </menus.Menu>
}

action copy_link() {
  skip if running

  link = "{window.location.origin}{window.location.pathname}#{studio.work.code()}"
  if await Copier.write(link) is :copied {
    toasts.show("Copied a link to this animation.", kind: :success)
  } else {
    router.replace("#{studio.work.code()}")
    toasts.show("This browser wouldn't copy the link, so it's in the address bar.")
  }
}

fn download() {
  match film.svg(studio.scene) {
    some(svg) => Files.download(Files.from_bytes("pouncing-line.svg", "image/svg+xml", svg))
    none => toasts.show("Only an animation of up to a minute can be downloaded.", kind: :warning)
  }
}
