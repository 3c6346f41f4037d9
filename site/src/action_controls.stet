// The controls that give the current action a length of its own, or take it out if it's a pause.
import ./actions { Action }
import ./keys
import ./player
import ./studio

// `on.press_away` hears of a press elsewhere, just before it makes a typed number count.
pub view ActionControls(on.press_away) {
  live action = studio.scene.actions[player.action_index]

  fn nudge(notches: Int, click: PointerEvent) {
    studio.set_length(player.action_index, @action.length + notches * @action.kind.notch)
    if @action.length == @action.kind.shortest or @action.length == @action.kind.longest {
      catch_focus(click)
    }
  }

  fn make_automatic(click: PointerEvent) {
    studio.make_automatic(player.action_index)
    catch_focus(click)
  }

  fn remove_pause(click: PointerEvent) {
    studio.remove_pause(player.action_index)
    catch_focus(click)
  }

  <div class="action-controls">
    <LengthBox action={@action} on.press_away={on.press_away()}/>
    <div class="notches">
      <button
        class="small"
        disabled={@action.length == @action.kind.shortest}
        on.click={nudge(-1, event)}
      >
        "Shorter"
      </button>
      <button
        class="small"
        disabled={@action.length == @action.kind.longest}
        on.click={nudge(1, event)}
      >
        "Longer"
      </button>
    </div>
    <button class="small" disabled={not @action.is_hand_timed()} on.click={make_automatic(event)}>
      "Automatic"
    </button>
    if @action.kind == :pause {
      <button class="small" on.click={remove_pause(event)}>"Remove pause"</button>
    }
  </div>
}

// A button that's disabled or removed drops the focus, so someone who pressed it by key goes to
// the box. A finger doesn't, since that would bring up a phone's keyboard.
fn catch_focus(click: PointerEvent) {
  if click.click_count == 0 { Window.focus("length") }
}

// What's in the box before it counts, and the index of the action that it was typed for.
data Draft { text: Text, index: Int }

view LengthBox(action: Action, on.press_away) {
  var draft: Draft? = none

  fn finish_typing() {
    typed = @draft.take() else return
    if whole_number(typed.text) is some(frames) { studio.set_length(typed.index, frames) }
  }

  // A finger can draw, scrub or press a button without taking the focus from the box.
  task leave_at_a_press {
    run while @draft is not none

    await Window.wait_for_press_outside("#length")
    on.press_away()
    finish_typing()
  }

  // Back and Forward can bring another line, which the number wasn't typed for.
  task forget_draft {
    restart on studio.work.line

    @draft = none
  }

  <label>
    "Length"
    <input
      id="length"
      inputmode="numeric"
      enterkeyhint="done"
      autocomplete="off"
      aria-description="In frames, from {action.kind.shortest} to {action.kind.longest}"
      value={@draft?.text else "{action.length}"}
      on.input={@draft = Draft { text: value, index: player.action_index }}
      on.keydown.enter={finish_typing()}
      on.keydown={if @draft is none { keys.press_in_idle_field(event) }}
      on.blur={finish_typing()}
    />
  </label>
}

// A number that's too large for an Int is still past an end of the range.
fn whole_number(typed: Str) -> Int? {
  text = typed.trim()
  text.parse_int() catch e {
    if e is :malformed { return none }
    if text.starts_with("-") { Int.min_value() } else { Int.max_value() }
  }
}
