// The work that's on the desk, and where it's kept.
import router
import storage
import extra/undo
import widgets/toasts

import ./actions { Lengths }
import ./examples { Example }
import ./line { Line }
import ./player
import ./shelf { Shelf }
import ./timing { Feel, Timing }
import ./work { Work }

live saved =
  storage.slot("work", Work { line: Example.pounce.line(), timing: Feel.lifelike.timing })

live set_aside = storage.slot("earlier", Shelf {})
pub live earlier_work = @set_aside.value.pieces

// Opening a link or earlier work begins another piece of work, which has a timing of its own.
// `stroke` counts the lines that have been drawn or chosen in that piece.
pub data Version { work: Work, piece: Int, stroke: Int = 0 }

// Each tab has a copy of its own, so that one doesn't change under someone who's using another.
var current = Version { work: @saved.value.fitted(), piece: 0 }

// What this tab opened with, or last saved.
var last_saved = Version { work: @saved.value.fitted(), piece: 0 }

// Each stroke replaces the line, so earlier ones are kept, and so are earlier lengths.
pub var history = undo.History<Version>.new(max_steps: 100)

// The action whose length the latest step set. Setting it again is part of that step.
var being_set: Int? = none

pub live work = @current.work
pub live scene = @work.scene()

// Looking at a friend's link doesn't replace what's saved. Only a change does.
task open_link {
  restart on router.fragment()

  // Going back from a link brings back what was here before it.
  if router.fragment().is_empty() {
    switch_to(@last_saved)
    return
  }

  opened = Work.from_code(router.fragment()) else {
    toasts.show("That link couldn't be read. It may have been cut short.", kind: :error)
    return
  }

  open(opened)
}

pub fn bring_back(earlier: Work) {
  open(earlier.fitted())
  save()
}

fn open(opened: Work) {
  switch_to(Version { work: opened, piece: @current.piece + 1 })
}

fn switch_to(version: Version) {
  // A save or a refused copy changes the address too, and that shouldn't move the playhead.
  if version.work == @work { return }

  step_to(version)
  player.restart()
}

fn save() {
  if @saved.found is some(replaced) {
    is_same_piece = @last_saved.work == replaced and @last_saved.piece == @current.piece
    if not is_same_piece and replaced != @work { shelve(replaced) }
  }

  @saved.set(@work)
  @last_saved = @current

  // Otherwise a reload would bring back the link's work.
  if not router.fragment().is_empty() { router.replace("./") }
}

// Keeps work that another tab saved, or that was here before a link was opened.
fn shelve(replaced: Work) {
  @set_aside.change(it => it.put(replaced))
  toasts.show("What was saved before is now in the menu beside Undo and Redo.")
}

pub fn set_line(points: Line) {
  drawn = Work { ..@work, line: points, lengths: Map() }
  if drawn != @work {
    step_to(Version { ..@current, work: drawn, stroke: @current.stroke + 1 })
  }

  save_and_play()
}

pub fn set_length(index: Int, wanted: Int) {
  action = @scene.actions[index]
  length = action.kind.nearest_length(wanted)
  if length == action.length { return }

  if @being_set != index { @history.record(@current) }
  @being_set = index
  player.keep_place(() => @current.work.lengths[index] = length)
  save()
}

pub fn make_automatic(index: Int) { step_to_lengths(@work.lengths.filter((i, _) => i != index)) }
pub fn make_all_automatic() { step_to_lengths(Map()) }

fn step_to_lengths(lengths: Lengths) {
  player.keep_place(() => step_to(Version { ..@current, work: Work { ..@work, lengths } }))
  save()
}

pub fn remove_pause(index: Int) {
  corrected = @work.without_hold(@scene.actions[index].move.first)
  player.stop_at_changed_pause(() => step_to(Version { ..@current, work: corrected }))
  save()
}

fn step_to(version: Version) {
  @history.change(edit @current, it => it = version)
  @being_set = none
}

pub fn undo_step() {
  var reached = @current
  if @history.undo(edit reached) { arrive_at(reached) }
}

pub fn redo_step() {
  var reached = @current
  if @history.redo(edit reached) { arrive_at(reached) }
}

// Within one piece of work, Undo and Redo change just the line and its lengths.
fn arrive_at(take reached: Version) {
  @being_set = none
  is_same_piece = reached.piece == @current.piece
  if is_same_piece { reached.work.timing = @work.timing }
  if is_same_piece and reached.stroke == @current.stroke {
    // Only a pause's removal changes the line without a new stroke.
    if reached.work.line == @work.line {
      player.keep_place(() => @current = reached)
    } else {
      player.stop_at_changed_pause(() => @current = reached)
    }

    save()
  } else {
    @current = reached
    save_and_play()
  }
}

fn save_and_play() {
  save()
  player.restart()
}

pub fn set_timing(chosen: Timing) {
  player.keep_place(() => @current.work.timing = chosen)
  save()
}
