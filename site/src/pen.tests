import ./sketches { at }

test "a stop becomes a hold of the same length, even if the hand trembles" {
  var pen = Pen(at(1000, 0), 0.0, 50)
  pen.move_to(at(2000, 0), 399.0)
  pen.move_to(at(2049, 30), 900.0)
  pen.move_to(at(3000, 0), 1399.0)
  expect pen.points == [at(1000, 0), at(2000, 0, hold: 24), at(3000, 0)]
}

test "a hold stops growing after three seconds" {
  var pen = Pen(at(1000, 0), 0.0, 50)
  pen.wait_until(60_000.0)
  expect pen.tip().hold == 72
}

test "a page that was slow to hear a movement takes back the hold that it showed" {
  var pen = Pen(at(1000, 0), 0.0, 50)
  pen.wait_until(500.0)
  pen.move_to(at(2000, 0), 20.0)
  expect pen.points == [at(1000, 0), at(2000, 0)]
}

test "a click or a slip isn't a line" {
  var pen = Pen(at(1000, 0), 0.0, 50)
  expect pen.line() is none
  pen.move_to(at(1200, 0), 10.0)
  expect pen.line() is none
  pen.move_to(at(1200, 300), 20.0)
  expect pen.line() is not none
}

test "a pen that has run dry keeps what it drew" {
  var pen = Pen(at(0, 0), 0.0, 5)
  for i in 1..1000 { pen.move_to(at(i * 10, 0), F64(i)) }
  expect pen.is_dry() and pen.tip() == at(7990, 0) and pen.line() is not none
}

test "a hand that goes on moving after the ink runs out leaves no pause" {
  var pen = Pen(at(0, 0), 0.0, 5)
  for i in 1..1000 {
    pen.move_to(at(i * 10, 0), F64(i) * 16.0)
    pen.wait_until(F64(i) * 16.0 + 8.0)
  }

  expect pen.tip() == at(7990, 0)
}

test "a tremble doesn't split a hold or lose it, even if the hand stopped past the last point" {
  (half, frames) = each((1000.0, 48), (375.0, 18))
  var pen = Pen(at(1000, 0), 0.0, 50)
  pen.move_to(at(3000, 0), 0.0)
  pen.move_to(at(3040, 0), 0.0)
  pen.move_to(at(3050, 0), half)
  pen.move_to(at(5000, 0), 2.0 * half)
  expect holds(pen) == [frames]
}

fn holds(pen: Pen) -> List<Int> {
  pen.points.map(point => Int(point.hold)).filter(hold => hold > 0)
}

type Overshoot = Int where -60 <= it <= 60
type Tremble = Int where 0 <= it < 50
type Milliseconds = Int where 0 <= it <= 500
type Trembles = List<(Tremble, Tremble, Milliseconds)> where 1 <= it.size <= 12

test "wherever a hand stops and however it trembles, 0.4 s or more is one hold of that length" (
  overshoot: (Overshoot, Overshoot),
  trembles: Trembles,
) {
  var pen = Pen(at(1000, 300), 0.0, 50), elapsed = 0
  pen.move_to(at(3000, 300), 0.0)
  for (across, up, time) in trembles {
    pen.move_to(at(3000 + overshoot.0 + across, 300 + overshoot.1 + up), F64(elapsed))
    elapsed += time
  }

  pen.move_to(at(5000, 300), F64(elapsed))
  expect holds(pen) == if elapsed >= 400 { [min(72, (elapsed * 24 + 500) / 1000)] } else { [] }
}

type Stride = Int where 1 <= it <= 100

test "a hand that covers a tremor in less than 0.4 s is moving, however small its steps" (
  stride: Stride,
) {
  interval = 399.0 / F64(50.ceil_div(stride))
  var pen = Pen(at(0, 0), 0.0, 50)
  for i in 1..=100 { pen.move_to(at(i * stride, 0), F64(i) * interval) }
  expect holds(pen) == [] and pen.tip().x > 100 * stride - 50
}

test "a hand that shakes to both sides of a point is holding still" {
  var pen = Pen(at(1000, 0), 0.0, 50)
  for i in 1..=10 { pen.move_to(at(951 + i % 2 * 98, 0), F64(i) * 100.0) }
  expect pen.points == [at(1000, 0, hold: 24)]
}
