// The work that's on the desk, and where it's kept.
import router
import storage
import extra/undo
import widgets/toasts

import ./examples { Example }
import ./line { Line }
import ./player
import ./scene { Scene }
import ./timing { Feel, Timing }
import ./work { Work }

live saved =
  storage.slot("work", Work { line: Example.pounce.line(), timing: Feel.lifelike.timing })

// Each tab has a copy of its own, so that one doesn't change under someone who's using another.
pub var work = @saved.value

// Each stroke replaces the line, so earlier ones are kept.
pub var history = undo.History<Line>.new(max_steps: 100)

pub live scene = Scene(@work.line, @work.timing)

// Looking at a friend's link doesn't replace what's saved. Only a change does.
task open_link {
  restart on router.fragment()

  if router.fragment().is_empty() { return }
  opened = Work.from_code(router.fragment()) else {
    toasts.show("That link couldn't be read. It may have been cut short.", kind: :error)
    return
  }

  // A link that couldn't be copied is put in the address bar, and that shouldn't move the playhead.
  if opened == @work { return }

  @history.change(edit @work.line, it => it = opened.line)
  @work.timing = opened.timing
  player.restart()
}

fn save() {
  @saved.set(@work)

  // Otherwise a reload would bring back the link's work.
  if not router.fragment().is_empty() { router.replace("./") }
}

pub fn set_line(points: Line) {
  @history.change(edit @work.line, it => it = points)
  save_and_play()
}

pub fn undo_line() {
  if @history.undo(edit @work.line) { save_and_play() }
}

pub fn redo_line() {
  if @history.redo(edit @work.line) { save_and_play() }
}

fn save_and_play() {
  save()
  player.restart()
}

pub fn set_timing(chosen: Timing) {
  player.keep_place(() => @work.timing = chosen)
  save()
}
