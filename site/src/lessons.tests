import ./actions { Lengths }
import ./sketches { ShortLine }
import ./timing { Timing }

test "in every note, a number stays with its m or s" (line: ShortLine, timing: Timing) {
  lengths: Lengths = if each(false, true) {
    Map.of_pairs(List.filled_by(20, i => (i, 25)))
  } else {
    Map()
  }

  scene = Scene(line, timing).timed_by_hand(lengths)
  for note in [summary(scene), title(scene)] + scene.actions.map(action => explain(scene, action)) {
    // A browser may wrap at any plain space.
    for word in note.split(' ') {
      expect word.replace(".", "").replace(",", "") is not "m" | "s"
    }
  }
}
