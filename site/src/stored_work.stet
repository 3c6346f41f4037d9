// The one piece of work that's saved in the browser. No other file knows its key.
import json
import storage

import ./examples { Example }
import ./timing { Feel }
import ./work { Work }

const key = "work"
const first_work = Work { line: Example.pounce.line(), timing: Feel.lifelike.timing }

live slot = storage.slot(key, first_work, shows_notice: false)

pub fn opening() -> Work { @slot.value.fitted() }

// This doesn't ask the slot. One that has failed to save shows what it couldn't save, and stops
// hearing other tabs.
pub fn read() -> Work? { json.try_decode<Work>(try Storage.get(:local, key)) }

// Returns false if there's no room.
pub fn write(work: Work) -> Bool {
  @slot.set(work)
  not @slot.has_failed
}
