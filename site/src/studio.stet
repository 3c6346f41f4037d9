// The work that's on the desk.
import extra/undo

import ./examples { Example }
import ./line { Line }
import ./player
import ./scene { Scene }
import ./timing { Feel, Timing }

var drawn = Example.pounce.line()
pub var timing = Feel.lifelike.timing

// Each stroke replaces the line, so earlier ones are kept.
pub var history = undo.History<Line>.new(max_steps: 100)

pub live scene = Scene(@drawn, @timing)

pub fn set_line(points: Line) {
  @history.change(edit @drawn, it => it = points)
  player.restart()
}

pub fn undo_line() {
  if @history.undo(edit @drawn) { player.restart() }
}

pub fn redo_line() {
  if @history.redo(edit @drawn) { player.restart() }
}

pub fn set_timing(chosen: Timing) { player.keep_place(() => @timing = chosen) }
