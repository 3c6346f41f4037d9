// Keeps the saved work and the earlier work in the browser, and says what became of them.
import json
import storage
import widgets/toasts

import ./earlier_work { EarlierWork }
import ./examples { Example }
import ./timing { Feel }
import ./work { Work }

const first_work = Work { line: Example.pounce.line(), timing: Feel.lifelike.timing }

// After a slot fails to save, it shows what it couldn't save, and stops hearing other tabs. So
// these two are never asked what's stored once the page has opened.
live saved = storage.slot("work", first_work, shows_notice: false)
live earlier_slot = storage.slot("earlier", EarlierWork {}, shows_notice: false)

// This one never saves, so it has just what's stored.
live stored_earlier = storage.slot("earlier", EarlierWork {})

pub live earlier_pieces = @stored_earlier.value.pieces

pub fn opening_work() -> Work { @saved.value.fitted() }

// Saves `work`, or else returns false and leaves all that's stored as it was. What it replaces goes
// in Earlier work, unless that's `revised`, which `work` is a later version of.
pub fn save(work: Work, revised: Work?) -> Bool {
  is_saved = match stored_work() {
    some(replaced) if replaced != work and replaced != revised => keep_and_store(replaced, work)
    else => store(work)
  }

  if is_saved { warn.stop() } else { warn() }
  is_saved
}

fn stored_work() -> Work? { json.try_decode<Work>(try Storage.get(:local, "work")) }

fn store(work: Work) -> Bool {
  @saved.set(work)
  not @saved.has_failed
}

// Keeps work that another tab saved, or that was here before a link was opened.
fn keep_and_store(replaced: Work, work: Work) -> Bool {
  before = Storage.get(:local, "earlier")
  @stored_earlier.read_again()
  var earlier = copy @stored_earlier.value
  earlier.put(replaced)
  @earlier_slot.set(earlier)
  if @earlier_slot.has_failed { return false }

  if not store(work) {
    // A full list has dropped its oldest piece for nothing. If this fails, `replaced` is kept
    // twice.
    _ = Storage.set(:local, "earlier", before)
    return false
  }

  toasts.show("What was saved before is now in the menu beside Undo and Redo.")
  true
}

// Only a toast that has a button goes when its action is stopped.
action warn() {
  skip if running

  message = "Your changes couldn't be saved on this device."
  _ = await toasts.show_with_button(message, "OK", kind: :error, duration: 0s)
}
