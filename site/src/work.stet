// All that it takes to make a scene again, as it's saved or put in a link.
import bytes { Bytes }
import codec
import json { Json }

import ./line { Line }
import ./timing { Timing }

pub data Work { line: Line, timing: Timing }
pub Work is Json
pub Work is Bytes

pub fn Work.code(self) -> Text { codec.base64_url(bytes.encode(self)) }

// Returns none if the code was cut short, or has a number that's out of range.
pub fn Work.from_code(code: Str) -> Work? { bytes.try_decode<Work>(try codec.from_base64(code)) }

pub proof fn a_link_keeps_its_work(work: Work) { claim Work.from_code(work.code()) == work }
