// Saved work that something else has taken the place of.
import json { Json }

import ./work { Work }

// The browser's storage is small, so the oldest piece goes when there are more than this.
const max_pieces = 10

// The latest is first.
pub data EarlierWork { pieces: List<Work> = [] }
pub EarlierWork is Json

pub fn EarlierWork.put(edit self, piece: Work) {
  claim 1 <= @pieces.size <= 10 and @pieces[0] == piece

  // Nothing drops off a list that isn't full.
  claim @pieces.size == 10 or every earlier in old @pieces { @pieces.has(earlier) }

  @pieces = [piece] + @pieces.filter(earlier => earlier != piece)
  @pieces.truncate(max_pieces)
}
