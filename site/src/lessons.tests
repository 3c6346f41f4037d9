import ./sketches { ShortLine }
import ./timing { Timing }

test "in every note, a number stays with its m or s" (line: ShortLine, timing: Timing) {
  scene = Scene(line, timing)
  for note in [summary(scene), title(scene)] + scene.actions.map(action => explain(scene, action)) {
    // A browser may wrap at any plain space.
    for word in note.split(' ') {
      expect word.replace(".", "").replace(",", "") is not "m" | "s"
    }
  }
}
