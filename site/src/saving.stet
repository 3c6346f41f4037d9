// Decides what a save keeps in Earlier work, and says what became of it.
import widgets/toasts

import ./stored_earlier
import ./stored_work
import ./work { Work }

// Saves `work`, or else returns false and leaves all that's stored as it was. What it replaces goes
// in Earlier work, unless that's `revised`, which `work` is a later version of.
pub fn save(work: Work, revised: Work?) -> Bool {
  is_saved = match stored_work.read() {
    some(replaced) if replaced != work and replaced != revised => keep_and_save(replaced, work)
    else => stored_work.write(work)
  }

  if is_saved { warn.stop() } else { warn() }
  is_saved
}

// Keeps work that another tab saved, or that was here before a link was opened.
fn keep_and_save(replaced: Work, work: Work) -> Bool {
  if not stored_earlier.keep(replaced, () => stored_work.write(work)) { return false }
  toasts.show("What was saved before is now in the menu beside Undo and Redo.")
  true
}

// Only a toast that has a button goes when its action is stopped.
action warn() {
  skip if running

  message = "Your changes couldn't be saved on this device."
  _ = await toasts.show_with_button(message, "OK", kind: :error, duration: 0s)
}
