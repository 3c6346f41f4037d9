// Chooses what the field shows besides the serval.

pub var shows_line = true
pub var shows_marks = true
pub var shows_onion_skin = false
pub var shows_untimed = false

pub view Layers() {
  <div class="layers" role="group" aria-label="Show on the field">
    <Layer label="Drawn line" is_shown={edit @shows_line}/>
    <Layer label="Frame marks" is_shown={edit @shows_marks}/>
    <Layer
      label="Onion skin"
      tip="Shows earlier drawings, as if through thin paper"
      is_shown={edit @shows_onion_skin}
    />
    <Layer
      label="Compare with no timing"
      tip="Adds a gray serval that follows the drawn line at one speed"
      is_shown={edit @shows_untimed}
    />
  </div>
}

// The pointer rests on the label, but it's the checkbox that gets the focus, so both have the tip.
view Layer(label: Str, edit is_shown: Bool, tip: Str? = none) {
  <label data-tip={tip}>
    <input type="checkbox" data-tip={tip} checked={edit @is_shown}/>{label}
  </label>
}
