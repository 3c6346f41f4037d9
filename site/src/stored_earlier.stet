// The Earlier work that's kept in the browser. No other file knows its key.
import storage

import ./earlier_work { EarlierWork }
import ./work { Work }

const key = "earlier"

// A slot that has failed to save shows what it couldn't save, and stops hearing other tabs. So the
// one that's read never saves.
live reader = storage.slot(key, EarlierWork {})
live writer = storage.slot(key, EarlierWork {}, shows_notice: false)

pub live pieces = @reader.value.pieces

// Keeps `piece`, and only then calls `replace_it`. If there's no room for either, this returns
// false, and leaves the list as it was.
pub fn keep(piece: Work, replace_it: fn() -> Bool) -> Bool {
  text_before = Storage.get(:local, key)
  @reader.read_again()
  var list = copy @reader.value
  list.put(piece)
  @writer.set(list)
  if @writer.has_failed { return false }
  if replace_it() { return true }

  // A full list has dropped its oldest piece for nothing. A slot couldn't put back a missing key,
  // or text that can't be read. If this fails too, `piece` is kept twice.
  _ = Storage.set(:local, key, text_before)
  false
}
