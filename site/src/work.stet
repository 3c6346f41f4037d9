// All that it takes to make a scene again, as it's saved or put in a link.
import bytes { Bytes }
import codec
import json { Json }

import ./actions { Lengths }
import ./heirs
import ./line { Line, Point }
import ./rules
import ./scene { Scene }
import ./timing { Timing }

pub data Work { line: Line, timing: Timing, lengths: Lengths = Map() }
pub Work is Json
pub Work is Bytes

pub fn Work.scene(self) -> Scene {
  spec automatic = Scene(@line, @timing).actions
  claim result.line == @line and result.actions.size == automatic.size
  claim every i, action in result.actions {
    rules.is_retimed(automatic[i], @lengths.get(i), action)
  }

  claim never panics
  claim terminates

  Scene(@line, @timing).timed_by_hand(@lengths)
}

// Leaves out any length that its action can't have, or that's for no action.
pub fn Work.fitted(self) -> Work {
  claim (result == self)
    == every i, length in @lengths { rules.fits(Scene(@line, @timing).actions, i, length) }

  actions = Scene(@line, @timing).actions
  Work {
    ..self,
    lengths: @lengths.filter(
      (i, length) => actions.get(i) is some(action) and action.kind.allows(length)
    ),
  }
}

// Takes the hold out of one of the line's points. The lengths stay with their actions.
pub fn Work.without_hold(self, point: Size) -> Work {
  require point < @line.size
  claim result.timing == @timing and result.line.size == @line.size
  claim every i, was in @line {
    result.line[i] == if i == point { Point { ..was, hold: 0 } } else { was }
  }

  spec before = Scene(@line, @timing).actions
  spec after = Scene(result.line, result.timing).actions

  // No length strays to another kind of action, or to another part of the line.
  claim every heir, length in result.lengths {
    0 <= heir < after.size and any i, action in before {
      @lengths.get(i) == length and rules.overlaps(action, after[heir])
    }
  }

  // An action that's read just as it was is timed just as it was.
  claim every i, action in before {
    every heir, other in after {
      if rules.is_read_alike(action, other) { result.lengths.get(heir) == @lengths.get(i) }
    }
  }

  claim never panics
  claim terminates

  var line = @line
  line[point].hold = 0
  lengths = heirs.pass_on(@lengths, Scene(@line, @timing), Scene(line, @timing))
  Work { ..self, line, lengths }
}

pub fn Work.code(self) -> Text { codec.base64_url(bytes.encode(self)) }

// Returns none if the code was cut short, or has a number that's out of range or a length that
// doesn't fit.
pub fn Work.from_code(code: Str) -> Work? {
  claim if result is some(work) {
    every i, length in work.lengths { rules.fits(Scene(work.line, work.timing).actions, i, length) }
  }

  work = try bytes.try_decode<Work>(try codec.from_base64(code))
  if work.fitted() == work { work } else { none }
}

pub proof fn a_link_keeps_its_work(work: Work) {
  spec actions = Scene(work.line, work.timing).actions
  claim if every i, length in work.lengths { rules.fits(actions, i, length) } {
    Work.from_code(work.code()) == work
  }
}

// Just the one pause goes from what's played, and each of the others lasts as long as it did.
pub proof fn a_removal_loses_no_other_pause(work: Work, point: Size, index: Size) {
  require point < work.line.size
  require index < work.scene().actions.size and work.scene().actions[index].kind == :pause

  spec pause = work.scene().actions[index]
  spec after = work.without_hold(point).scene().actions
  claim every action in after { action.kind != :pause or action.move.first != point }
  claim if pause.move.first != point {
    any kept in after {
      rules.is_read_alike(pause, kept) and kept.from == pause.from and kept.length == pause.length
    }
  }

  if work.without_hold(point) returns corrected
      and Scene(corrected.line, corrected.timing) returns automatic
      and Scene(work.line, work.timing) returns original
      and work.scene() returns _
      and pause.move.first != point {
    spec was = original.actions[index]
    prove rules.is_held_in_grass(corrected.line[was.move.first])
    prove rules.keeps_hold(corrected.line, was.move.first, automatic.actions)
    prove any kept in automatic.actions {
      rules.is_read_alike(was, kept) and kept.length == was.length and kept.from == was.from
    }
  }
}

pub proof fn a_removal_spoils_no_link(work: Work, point: Size) {
  require point < work.line.size and work.fitted() == work

  spec corrected = work.without_hold(point)
  claim Work.from_code(corrected.code()) == corrected
}

pub proof fn a_save_keeps_its_work(work: Work) {
  claim json.try_decode<Work>(json.encode(work)) == work
}

// A length that could be set under one timing is played, to the frame, under any other.
pub proof fn sliders_leave_a_length_alone(work: Work, when_set: Timing, index: Int) {
  spec played = work.scene().actions
  claim if work.lengths.get(index) is some(frames)
      and rules.fits(Scene(work.line, when_set).actions, index, frames) {
    rules.fits(played, index, frames)
      and played[index].length == frames
      and played[index].is_hand_timed()
  }
}
