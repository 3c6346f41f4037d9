import ./line { Line }
import ./sketches { at }
import ./timing { Feel }

// The two sides of this hump are 150 cm and 200 cm long, and the scene has 41 frames.
fn one_jump() -> Scene {
  Scene([at(0, 0), at(900, 1200), at(2500, 0)], Feel.lifelike.timing)
}

test "the untimed serval goes along the raw line at one speed" {
  for (frame, place) in [(0, "0.0 440.0"), (20, "110.0 335.0"), (40, "250.0 440.0")] {
    expect shapes.pair(untimed(one_jump(), frame).place) == place
  }
}

test "the untimed serval reaches the end of any line" (line: Line) {
  scene = Scene(line, Feel.cartoon.timing)
  end = line[line.size - 1]
  expect (untimed(scene, scene.length() - 1).place - field.place(end.x, end.height)).length() < 0.01
}

test "there's dust just after the takeoff and the landing" {
  dusty = [8, 9, 18, 19, 33, 34, 40].filter(frame => not dust(one_jump(), frame).path.is_empty())
  expect dusty == [9, 18, 34, 40]
}
