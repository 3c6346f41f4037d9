// The work that's on the desk, the steps that led to it, and when it's saved.
//
// Only `add_step` records a step for Undo, only `put_on_desk` moves the playhead for one, and only
// `save` saves. Each function that the page calls says for itself whether it saves.
import router
import extra/undo
import widgets/toasts

import ./line { Line }
import ./player
import ./saving
import ./stored_work
import ./timing { Timing }
import ./work { Work }

// What Undo can take back. `action` and `pause` are indexes in the scene before the step.
pub type Step =
  | open(piece: Int)
  | replace_line
  | set_length(action: Int)
  | make_automatic
  | remove_pause(pause: Int)

// Opening a link or earlier work begins another piece of work, which has a timing of its own.
pub data Version { work: Work, piece: Int, made_by: Step }

// Each tab has a copy of its own, so that one doesn't change under someone who's using another.
var current = Version { work: stored_work.opening(), piece: 0, made_by: :open(0) }

// Both start as what this tab opened with. They differ once a change couldn't be saved.
var last_changed = @current
var last_saved = @current

var pieces_opened = 0

pub var history = undo.History<Version>.new(max_steps: 100)

// This is none after an Undo or a Redo, since those end a run of settings.
var latest_step: Step? = none

pub live work = @current.work
pub live scene = @work.scene()

// Looking at a friend's link doesn't replace what's saved. Only a change does.
task follow_address {
  restart on router.fragment()

  // Going back from a link brings back what was here before it.
  if router.fragment().is_empty() {
    add_step(:open(@last_changed.piece), @last_changed.work)
    return
  }

  linked = Work.from_code(router.fragment()) else {
    toasts.show("That link couldn't be read. It may have been cut short.", kind: :error)
    return
  }

  add_step(:open(new_piece()), linked)
}

pub fn bring_back(earlier: Work) {
  add_step(:open(new_piece()), earlier.fitted())
  save()
}

// No two pieces share a number, or one could be saved over the other as a later version of it.
fn new_piece() -> Int {
  @pieces_opened += 1
  @pieces_opened
}

pub fn set_line(points: Line) {
  drawn = Work { ..@work, line: points, lengths: Map() }
  if drawn == @work { player.restart() } else { add_step(:replace_line, drawn) }
  save()
}

pub fn set_length(index: Int, wanted: Int) {
  action = @scene.actions[index]
  length = action.kind.nearest_length(wanted)
  if length == action.length { return }

  var retimed = copy @work
  retimed.lengths[index] = length
  add_step(:set_length(index), retimed)
  save()
}

pub fn make_automatic(index: Int) {
  add_step(:make_automatic, Work { ..@work, lengths: @work.lengths.filter((i, _) => i != index) })
  save()
}

pub fn make_all_automatic() {
  add_step(:make_automatic, Work { ..@work, lengths: Map() })
  save()
}

pub fn remove_pause(index: Int) {
  add_step(:remove_pause(index), @work.without_hold(@scene.actions[index].move.first))
  save()
}

// This is the one change that isn't a step.
pub fn set_timing(chosen: Timing) {
  player.keep_place(() => @current.work.timing = chosen)
  save()
}

pub fn undo_step() {
  var earlier = @current
  if not @history.undo(edit earlier) { return }
  @latest_step = none
  put_on_desk(earlier, @current.made_by, is_undone: true)
  save()
}

pub fn redo_step() {
  var later = @current
  if not @history.redo(edit later) { return }
  @latest_step = none
  put_on_desk(later, later.made_by)
  save()
}

fn add_step(step: Step, changed: Work) {
  // A save or a refused copy changes the address too, and that shouldn't move the playhead.
  if changed == @work { return }

  // Setting one action several times running is one step.
  continues_run = step is :set_length(_) and step == @latest_step
  if not continues_run { @history.record(@current) }
  @latest_step = step

  piece = if step is :open(opened) { opened } else { @current.piece }
  put_on_desk(Version { work: changed, piece, made_by: step }, step)
}

// `step` is the one between the current version and `version`.
fn put_on_desk(take version: Version, step: Step, is_undone: Bool = false) {
  // Within one piece of work, Undo and Redo leave the sliders alone.
  if step is not :open(_) { version.work.timing = @work.timing }

  match step {
    :open(_) | :replace_line => {
      @current = version
      player.restart()
    }
    :set_length(_) | :make_automatic => player.keep_place(() => @current = version)
    :remove_pause(pause) => {
      before = @scene
      @current = version
      with_pause = if is_undone { @scene } else { before }
      player.show(min(with_pause.actions[pause].start, @scene.length() - 1))
    }
  }
}

fn save() {
  revised = if @last_saved.piece == @current.piece { some(@last_saved.work) } else { none }
  if saving.save(@work, revised) { @last_saved = @current }
  @last_changed = @current

  // Otherwise a reload would bring back the link's work.
  if not router.fragment().is_empty() { router.replace("./") }
}
