import ./scene { Scene }
import ./sketches { at, sheet }
import ./timing { Feel }

test "a stop becomes a hold of the same length, even if the hand trembles" {
  var pen = Pen(at(1000, 0), 0.0, 50)
  pen.move_to(at(2000, 0), 399.0)
  pen.move_to(at(2049, 30), 900.0)
  pen.move_to(at(3000, 0), 1399.0)
  expect pen.points() == [at(1000, 0), at(2000, 0, hold: 24), at(3000, 0)]
}

test "a hold stops growing after three seconds" {
  var pen = Pen(at(1000, 0), 0.0, 50)
  pen.wait_until(60_000.0)
  expect pen.tip().hold == 72
}

test "a page that was slow to hear a movement takes back the hold that it showed" {
  var pen = Pen(at(1000, 0), 0.0, 50)
  pen.wait_until(500.0)
  pen.move_to(at(2000, 0), 20.0)
  expect pen.points() == [at(1000, 0), at(2000, 0)]
}

test "a click or a slip isn't a line" {
  var pen = Pen(at(1000, 0), 0.0, 50)
  expect pen.line() is none
  pen.move_to(at(1200, 0), 10.0)
  expect pen.line() is none
  pen.move_to(at(1200, 300), 20.0)
  expect pen.line() is not none
}

test "a pen that has run dry keeps what it drew" {
  var pen = Pen(at(0, 0), 0.0, 5)
  for i in 1..1000 { pen.move_to(at(i * 10, 0), F64(i) * 50.0) }
  expect pen.is_dry() and pen.tip() == at(7990, 0) and pen.line() is not none
}

test "a hand that goes on moving after the ink runs out leaves no pause" {
  var pen = Pen(at(0, 0), 0.0, 5)
  for i in 1..1000 {
    pen.move_to(at(i * 10, 0), F64(i) * 50.0)
    pen.wait_until(F64(i) * 50.0 + 8.0)
  }

  expect pen.tip() == at(7990, 0)
}

test "a tremble doesn't split a hold or lose it, even if the hand stopped past the last point" {
  (half, frames) = each((1000.0, 48), (375.0, 18))
  var pen = Pen(at(1000, 0), 0.0, 50)
  pen.move_to(at(3000, 0), 0.0)
  pen.move_to(at(3040, 0), 0.0)
  pen.move_to(at(3050, 0), half)
  pen.move_to(at(5000, 0), 2.0 * half)
  expect holds(pen) == [frames]
}

fn holds(pen: Pen) -> List<Int> {
  pen.points().map(point => Int(point.hold)).filter(hold => hold > 0)
}

type Overshoot = Int where -60 <= it <= 60
type Tremble = Int where 0 <= it < 50
type Milliseconds = Int where 0 <= it <= 500
type Trembles = List<(Tremble, Tremble, Milliseconds)> where 1 <= it.size <= 12

test "wherever a hand stops and however it trembles, 0.4 s or more is one hold of that length" (
  overshoot: (Overshoot, Overshoot),
  trembles: Trembles,
) {
  var pen = Pen(at(1000, 300), 0.0, 50), elapsed = 0
  pen.move_to(at(3000, 300), 0.0)
  for (across, up, time) in trembles {
    pen.move_to(at(3000 + overshoot.0 + across, 300 + overshoot.1 + up), F64(elapsed))
    elapsed += time
  }

  pen.move_to(at(5000, 300), F64(elapsed))
  expect holds(pen) == if elapsed >= 400 { [min(72, (elapsed * 24 + 500) / 1000)] } else { [] }
}

type Stride = Int where 1 <= it <= 100

test "a hand that covers a tremor in less than 0.4 s is moving, however small its steps" (
  stride: Stride,
) {
  interval = 399.0 / F64(50.ceil_div(stride))
  var pen = Pen(at(0, 0), 0.0, 50)
  for i in 1..=100 { pen.move_to(at(i * stride, 0), F64(i) * interval) }
  expect holds(pen) == [] and pen.tip().x > 100 * stride - 50
}

test "a hand that shakes to both sides of a point is holding still" {
  var pen = Pen(at(1000, 0), 0.0, 50)
  for i in 1..=10 { pen.move_to(at(951 + i % 2 * 98, 0), F64(i) * 100.0) }
  expect pen.points() == [at(1000, 0, hold: 24)]
}

// A large screen's tremor is under 30 mm, and a small phone's is over 150.
type Tremor = Int where 20 <= it <= 200
type NearTheTips = List<(Overshoot, Overshoot, Milliseconds)> where 1 <= it.size <= 20

// The time that the hand spent on one side of the tips, in all and at its stillest.
data Stay { is_above: Bool, time: Int = 0, longest_stop: Int = 0 }

test "on any screen, the line crosses the tips whenever the hand did, and holds on its side" (
  tremor: Tremor,
  movements: NearTheTips,
) {
  var pen = Pen(at(1000, 0), 0.0, tremor), elapsed = 0
  var stays: List<Stay> = [Stay { is_above: false }]
  for (across, up, stop) in movements {
    pen.move_to(at(3000 + across, 800 + up), F64(elapsed))
    elapsed += stop
    pen.wait_until(F64(elapsed))
    if stays[stays.size - 1].is_above != (up > 0) { stays.push(Stay { is_above: up > 0 }) }
    edit stay = stays[stays.size - 1]
    stay.time += stop
    stay.longest_stop = max(stay.longest_stop, stop)
  }

  // How many frames are held in each run of points on one side.
  var held: List<Int> = [0]
  for i, point in pen.points() {
    if i > 0 and (point.height > 800) != (pen.points()[i - 1].height > 800) { held.push(0) }
    held[held.size - 1] += point.hold
  }

  expect held.size == stays.size
  for i, stay in stays {
    if stay.longest_stop >= 400 { expect held[i] >= stay.longest_stop * 24 / 1000 }
    if stay.time < 400 { expect held[i] == 0 }
  }
}

test "a finger that trembles across the tips makes a jump, and no pause" {
  var pen = Pen(at(1000, 100), 0.0, 134)
  for i in 0..20 { pen.move_to(at(3000, 790 + i % 2 * 27), F64(i) * 50.0) }
  pen.move_to(at(3100, 100), 1000.0)
  expect holds(pen) == [] and sheet(pen.points()).starts_with("jump 310 ")
}

// Pointed humps 3 m high and 45 cm wide, out across the field and back. `drawn` is in millimeters.
fn bouncing(drawn: Int) -> Point {
  across = drawn * 450 / 6000 % 18_000
  at(500 + min(across, 18_000 - across), 3100 - (drawn % 6000 - 3000).abs())
}

test "a quick stroke has as much ink as if the pen heard just one movement in each frame" {
  set_time_limit(120s)

  // In milliseconds, and in millimeters for each of those.
  (interval, speed) = (each(1, 4, 8, 16), each(2, 3, 15, 30))
  var pen = Pen(bouncing(0), 0.0, 50), once_a_frame: List<Point> = [bouncing(0)], elapsed = 0
  while once_a_frame.size < 799 {
    elapsed += interval
    point = bouncing(elapsed * speed)
    pen.move_to(point, F64(elapsed))
    is_new_frame = elapsed * 60 / 1000 > (elapsed - interval) * 60 / 1000
    if is_new_frame and gap(once_a_frame[once_a_frame.size - 1], point) >= 50 {
      once_a_frame.push(point)
    }
  }

  expect not pen.is_dry() and holds(pen) == []
  jumps = Scene(pen.points(), Feel.lifelike.timing).actions.filter(it => it.kind == :jump)
  expect jumps.size == (elapsed * speed - 701).ceil_div(6000)
  expect jumps[..jumps.size - 1].all(jump => jump.peak >= 3100 - 50 - interval * speed)
}

test "making room for a quick stroke loses no hold, and no hump that just clears the grass" {
  var pen = Pen(at(0, 800), 0.0, 5)
  for i in 1..=1000 {
    pen.move_to(at(i * 10, if i % 200 == 50 { 801 } else { 800 }), F64(i + i / 400 * 1000))
  }

  expect pen.tip().x == 10_000 and holds(pen) == [24, 24]
  expect pen.points().count(point => point.clears_grass()) == 5
}

test "a scribble that turns sharply in every frame still runs out of ink" {
  var pen = Pen(at(0, 0), 0.0, 50)
  for i in 1..1000 { pen.move_to(at(i * 10, i % 2 * 100), F64(i) * 17.0) }
  expect pen.is_dry() and pen.tip() == at(7990, 100)
}
