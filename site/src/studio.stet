// The work that's on the desk, and when it's saved.
import router
import extra/undo
import widgets/toasts

import ./actions { Lengths }
import ./line { Line }
import ./player
import ./saving
import ./timing { Timing }
import ./work { Work }

// Opening a link or earlier work begins another piece of work, which has a timing of its own.
// `stroke` counts the lines that have been drawn or chosen in that piece.
pub data Version { work: Work, piece: Int, stroke: Int = 0 }

// Each tab has a copy of its own, so that one doesn't change under someone who's using another.
var current = Version { work: saving.opening_work(), piece: 0 }

// Both start as what this tab opened with. They differ once a change couldn't be saved.
var last_changed = @current
var last_saved = @current

// No two pieces share a number, or one could be saved over the other as a later version of it.
var pieces_opened = 0

// Each stroke replaces the line, so earlier ones are kept, and so are earlier lengths.
pub var history = undo.History<Version>.new(max_steps: 100)

// The action whose length the latest step set. Setting it again is part of that step.
var being_set: Int? = none

pub live work = @current.work
pub live scene = @work.scene()

// Looking at a friend's link doesn't replace what's saved. Only a change does.
task open_link {
  restart on router.fragment()

  // Going back from a link brings back what was here before it.
  if router.fragment().is_empty() {
    switch_to(@last_changed)
    return
  }

  opened = Work.from_code(router.fragment()) else {
    toasts.show("That link couldn't be read. It may have been cut short.", kind: :error)
    return
  }

  open(opened)
}

pub fn bring_back(earlier: Work) {
  open(earlier.fitted())
  save()
}

fn open(opened: Work) {
  @pieces_opened += 1
  switch_to(Version { work: opened, piece: @pieces_opened })
}

fn switch_to(version: Version) {
  // A save or a refused copy changes the address too, and that shouldn't move the playhead.
  if version.work == @work { return }

  step_to(version)
  player.restart()
}

fn save() {
  revised = if @last_saved.piece == @current.piece { some(@last_saved.work) } else { none }
  if saving.save(@work, revised) { @last_saved = @current }
  @last_changed = @current

  // Otherwise a reload would bring back the link's work.
  if not router.fragment().is_empty() { router.replace("./") }
}

pub fn set_line(points: Line) {
  drawn = Work { ..@work, line: points, lengths: Map() }
  if drawn != @work {
    step_to(Version { ..@current, work: drawn, stroke: @current.stroke + 1 })
  }

  save_and_play()
}

pub fn set_length(index: Int, wanted: Int) {
  action = @scene.actions[index]
  length = action.kind.nearest_length(wanted)
  if length == action.length { return }

  if @being_set != index { @history.record(@current) }
  @being_set = index
  player.keep_place(() => @current.work.lengths[index] = length)
  save()
}

pub fn make_automatic(index: Int) { step_to_lengths(@work.lengths.filter((i, _) => i != index)) }
pub fn make_all_automatic() { step_to_lengths(Map()) }

fn step_to_lengths(lengths: Lengths) {
  player.keep_place(() => step_to(Version { ..@current, work: Work { ..@work, lengths } }))
  save()
}

pub fn remove_pause(index: Int) {
  corrected = @work.without_hold(@scene.actions[index].move.first)
  player.stop_at_changed_pause(() => step_to(Version { ..@current, work: corrected }))
  save()
}

fn step_to(version: Version) {
  @history.change(edit @current, it => it = version)
  @being_set = none
}

pub fn undo_step() {
  var reached = @current
  if @history.undo(edit reached) { arrive_at(reached) }
}

pub fn redo_step() {
  var reached = @current
  if @history.redo(edit reached) { arrive_at(reached) }
}

// Within one piece of work, Undo and Redo change just the line and its lengths.
fn arrive_at(take reached: Version) {
  @being_set = none
  is_same_piece = reached.piece == @current.piece
  if is_same_piece { reached.work.timing = @work.timing }
  if is_same_piece and reached.stroke == @current.stroke {
    // Only a pause's removal changes the line without a new stroke.
    if reached.work.line == @work.line {
      player.keep_place(() => @current = reached)
    } else {
      player.stop_at_changed_pause(() => @current = reached)
    }

    save()
  } else {
    @current = reached
    save_and_play()
  }
}

fn save_and_play() {
  save()
  player.restart()
}

pub fn set_timing(chosen: Timing) {
  player.keep_place(() => @current.work.timing = chosen)
  save()
}
