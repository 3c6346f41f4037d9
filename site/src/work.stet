// All that it takes to make a scene again, as it's saved or put in a link.
import bytes { Bytes }
import codec
import json { Json }

import ./actions { Lengths }
import ./heirs
import ./line { Line }
import ./rules
import ./scene { Scene }
import ./timing { Timing }

pub data Work { line: Line, timing: Timing, lengths: Lengths = Map() }
pub Work is Json
pub Work is Bytes

pub fn Work.scene(self) -> Scene {
  spec automatic = Scene(@line, @timing).actions
  claim result.line == @line and result.actions.size == automatic.size
  claim every i, action in result.actions {
    rules.is_retimed(automatic[i], @lengths.get(i), action)
  }

  claim never panics
  claim terminates

  Scene(@line, @timing).timed_by_hand(@lengths)
}

// Leaves out any length that its action can't have, or that's for no action.
pub fn Work.fitted(self) -> Work {
  claim (result == self)
    == every i, length in @lengths { rules.fits(Scene(@line, @timing).actions, i, length) }

  actions = Scene(@line, @timing).actions
  Work {
    ..self,
    lengths: @lengths.filter(
      (i, length) => actions.get(i) is some(action) and action.kind.allows(length)
    ),
  }
}

// Takes the hold out of one of the line's points. The lengths stay with their actions.
pub fn Work.without_hold(self, point: Size) -> Work {
  require point < @line.size

  var line = @line
  line[point].hold = 0
  lengths = heirs.pass_on(@lengths, Scene(@line, @timing), Scene(line, @timing))
  Work { ..self, line, lengths }
}

pub fn Work.code(self) -> Text { codec.base64_url(bytes.encode(self)) }

// Returns none if the code was cut short, or has a number that's out of range or a length that
// doesn't fit.
pub fn Work.from_code(code: Str) -> Work? {
  claim if result is some(work) {
    every i, length in work.lengths { rules.fits(Scene(work.line, work.timing).actions, i, length) }
  }

  work = try bytes.try_decode<Work>(try codec.from_base64(code))
  if work.fitted() == work { work } else { none }
}

pub proof fn a_link_keeps_its_work(work: Work) {
  spec actions = Scene(work.line, work.timing).actions
  claim if every i, length in work.lengths { rules.fits(actions, i, length) } {
    Work.from_code(work.code()) == work
  }
}

pub proof fn a_save_keeps_its_work(work: Work) {
  claim json.try_decode<Work>(json.encode(work)) == work
}

// A length that could be set under one timing is played, to the frame, under any other.
pub proof fn sliders_leave_a_length_alone(work: Work, when_set: Timing, index: Int) {
  spec played = work.scene().actions
  claim if work.lengths.get(index) is some(frames)
      and rules.fits(Scene(work.line, when_set).actions, index, frames) {
    rules.fits(played, index, frames)
      and played[index].length == frames
      and played[index].is_hand_timed()
  }
}
