// All that it takes to make a scene again, as it's saved or put in a link.
import bytes { Bytes }
import codec
import json { Json }

import ./actions { Lengths }
import ./line { Line }
import ./scene { Scene }
import ./timing { Timing }

pub data Work { line: Line, timing: Timing, lengths: Lengths = Map() }
pub Work is Json
pub Work is Bytes

pub fn Work.scene(self) -> Scene { Scene(@line, @timing).timed_by_hand(@lengths) }

// Leaves out any length that its action can't have, or that's for no action.
pub fn Work.fitted(self) -> Work {
  actions = Scene(@line, @timing).actions
  Work {
    ..self,
    lengths: @lengths.filter(
      (i, length) => actions.get(i) is some(action) and action.kind.allows(length)
    ),
  }
}

pub fn Work.code(self) -> Text { codec.base64_url(bytes.encode(self)) }

// Returns none if the code was cut short, or has a number that's out of range or a length that
// doesn't fit.
pub fn Work.from_code(code: Str) -> Work? {
  work = try bytes.try_decode<Work>(try codec.from_base64(code))
  if work.fitted() == work { work } else { none }
}

pub proof fn a_link_keeps_its_work(work: Work) {
  claim if work.fitted() == work { Work.from_code(work.code()) == work }
}
