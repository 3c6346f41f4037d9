// Chooses what the field shows besides the serval.

pub var shows_line = true
pub var shows_marks = true
pub var shows_onion_skin = false
pub var shows_untimed = false

pub view Layers() {
  <div class="layers" role="group" aria-label="Show on the field">
    <label><input type="checkbox" checked={edit @shows_line}/>"Drawn line"</label>
    <label><input type="checkbox" checked={edit @shows_marks}/>"Frame marks"</label>
    <label data-tip="Shows earlier drawings, as if through thin paper">
      <input type="checkbox" checked={edit @shows_onion_skin}/>"Onion skin"
    </label>
    <label data-tip="Adds a gray serval that follows the drawn line at one speed">
      <input type="checkbox" checked={edit @shows_untimed}/>"Compare with no timing"
    </label>
  </div>
}
