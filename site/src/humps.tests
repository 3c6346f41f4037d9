// Where a jump takes off and lands. The sections are in the order of README.md's rules.
import ./moves
import ./sketches { at, in_centimeters, reading, shaky_hump, sheet, traced }

// Where each jump takes off and lands.
fn jumps(line: Line) -> List<(Int, Int)> {
  moves.divide(line)
    .filter(move => move.kind == :jump)
    .map(move => (Int(line[move.first].x), Int(line[move.last].x)))
}

// A line with just these points, and the same line as a pointer would give it.
fn drawings(points: [(Int, Int)]) -> List<Line> {
  corners = in_centimeters(points)
  [corners, traced(corners)]
}

type InGrass = Int where 0 <= it <= 800
type AboveGrass = Int where 801 <= it <= 1200

type Across = Int where -1200 <= it <= 1200
type Tilt = Int where -10 <= it <= 10
type Strides = List<(Across, Tilt)> where it.size <= 4

// Level line that goes on from `start`. A tilt of 10 is a slope of one in six.
fn wander(start: Point, strides: Strides) -> List<Point> {
  var points: List<Point> = [start]
  for (across, tilt) in strides {
    tip = points[points.size - 1]
    points.push(at(tip.x + across, (tip.height + across.abs() * tilt / 60).clamp(0, 800)))
  }

  points
}

// ## A hump's foot

test "a jump runs from one foot of its hump to the other, however low or shaky it is" {
  expect reading(shaky_hump(each(810, 1500, 4000), each(0, 30)))
    == "walk 500-3000, jump 3000-6000, walk 6000-8500"
}

test "a walk that drifts upward isn't part of the jump after it" {
  expect reading([at(0, 0), at(2000, 200), at(4000, 400), at(4500, 2000), at(5000, 0)])
    == "walk 0-4000, jump 4000-5000"
}

test "a low hump beside a high one is walked through" {
  expect reading([at(0, 0), at(400, 600), at(800, 100), at(1500, 2000), at(2200, 0)])
    == "walk 0-800, jump 800-2200"
}

test "a line that starts or ends in the air takes off or lands below that end" {
  expect reading([at(1000, 3000), at(2000, 0), at(3000, 0)]) == "jump 1000-2000, walk 2000-3000"
  expect reading([at(1000, 0), at(2000, 0), at(3000, 3000)]) == "walk 1000-2000, jump 2000-3000"
  expect reading([at(5000, 2000), at(1000, 2000)]) == "jump 5000-1000"
}

test "a low hop lands at its foot, and the walk after it is kept" {
  corners = in_centimeters([(50, 70), (300, 70), (350, 90), (400, 70), (950, 70)])
  line = each(corners, traced(corners))
  expect sheet(line) == "walk 300 (45), jump 400 (21), walk 950 (93): 175"
  expect sheet(line.reversed()) == "walk 400 (93), jump 300 (21), walk 50 (45): 175"
}

test "a hop, a walk and a leap stay apart" {
  expect sheet(in_centimeters([
    (50, 65), (200, 65), (250, 88), (300, 65), (700, 65), (780, 250), (860, 10), (950, 10),
  ])) == "walk 200 (29), jump 300 (21), walk 700 (69), jump 860 (35), walk 950 (19): 205"
}

type WalkWidth = Int where 1001 <= it <= 3000
type Sequel = nothing | drop | leap

test "any hump lands where a level stretch of more than 1 m begins" (
  peak: AboveGrass,
  level: InGrass,
  width: WalkWidth,
  turns_back: Bool,
  sequel: Sequel,
) {
  (start, down) = (5000 - (peak - level), 5000 + (peak - level))
  end = if turns_back { down - width } else { down + width }
  var corners: List<Point> = [at(start, level), at(5000, peak), at(down, level), at(end, level)]
  match sequel {
    :nothing => {}
    :drop => corners.push(at(end, 0))
    :leap => corners.extend([at(end, 2500), at(end + 500, 0)])
  }

  expect jumps(corners).first() == (start, down)
  expect jumps(traced(corners)).first() == (start, down)
}

test "a side that's only just steeper than one in six is followed to its foot" {
  line = traced([at(3000, 0), at(4501, 801), at(5000, 711), at(3999, 711)])
  expect jumps(line) == [(3000, 5000)]
}

test "a side that bulges is all part of its hump" {
  for line in drawings([
    (50, 10), (300, 10), (270, 70), (400, 200), (530, 70), (500, 10), (900, 10),
  ]) {
    expect sheet(line) == "walk 300 (45), jump 500 (31), walk 900 (69): 161"
  }
}

test "level line never moves a foot, whichever way it wanders and the hump's side leans" (
  peak: AboveGrass,
  level: InGrass,
  lean: Across,
  strides: Strides,
) {
  walk = wander(at(5000, level), strides)
  widest_lean = 5 * (peak - level)  // Any more, and the side itself could be level.
  corners: Line = [at(3000, 0), at(5000 + lean.clamp(-widest_lean, widest_lean), peak)] + walk
  end = Int(walk[walk.size - 1].x)
  is_run_out = walk.all(point => (point.x - 5000).abs() <= 200)
  is_run_up = walk.all(point => (point.x - end).abs() <= 200)
  for line in [corners, traced(corners)] {
    dip = line[(line.find_last_where(point => point.height > 800) else panic("no hump")) + 1..]
    is_wobble = dip.all(a => peak - a.height < 250 and dip.all(b => a.x - b.x <= 1000))
    expect jumps(line) == [(3000, if is_run_out or is_wobble { end } else { 5000 })]
    expect jumps(line.reversed()) == [(if is_run_up { end } else { 5000 }, 3000)]
  }
}

test "a leap back the way it came takes off where the line turns" {
  for line in drawings([(50, 10), (600, 10), (400, 120), (200, 10)]) {
    expect sheet(line) == "walk 600 (93), jump 200 (25): 134"
  }

  for line in drawings([(950, 10), (400, 10), (600, 120), (800, 10)]) {
    expect sheet(line) == "walk 400 (93), jump 800 (25): 134"
  }
}

test "a short walk back under a hump is kept" {
  for line in drawings([(200, 10), (400, 120), (600, 10), (510, 10)]) {
    expect sheet(line) == "jump 600 (25), walk 510 (19): 60"
    expect sheet(line.reversed()) == "walk 600 (19), jump 200 (25): 60"
  }
}

test "a walk back under a hump starts at the hump's foot" {
  expect reading(traced([at(3000, 100), at(4000, 1200), at(6000, 100), at(1000, 100)]))
    == "jump 3000-6000, walk 6000-1000"
}

test "a short walk between two humps is kept, whichever of them it passes under" {
  for line in drawings([(100, 10), (200, 200), (300, 10), (380, 10), (180, 120), (20, 10)]) {
    expect sheet(line) == "jump 300 (31), walk 380 (17), jump 20 (25): 105"
  }

  for line in drawings([(200, 10), (400, 120), (600, 10), (520, 10), (720, 200), (900, 10)]) {
    expect sheet(line) == "jump 600 (25), walk 520 (17), jump 900 (31): 105"
  }
}

test "a walk out and back is kept, even if it comes back at another height" {
  (turn, frames, total) = each((420, 24, 95), (390, 19, 85))
  walks = "walk {turn} ({frames}), walk 300 ({frames})"
  for line in drawings([(300, 10), (turn, 20), (300, 30), (250, 200), (200, 10)]) {
    expect sheet(line) == "{walks}, jump 200 (31): {total}"
    expect sheet(line.reversed()) == "jump 300 (31), {walks}: {total}"
  }
}

test "a first takeoff leaves a walk out and back, however far it strays" {
  hump: List<Point> = [at(3000, 100), at(2500, 2000), at(2000, 100)]
  turn = each(4500, 9000)
  expect reading([at(3000, 0), at(turn, 100)] + hump)
    == "walk 3000-{turn}, walk {turn}-3000, jump 3000-2000"
}

// ## Ledges

fn ledge_until(x: Int) -> List<Line> {
  drawings([(50, 40), (200, 40), (205, 70), (x, 70), (380, 200), (450, 10), (600, 10)])
}

test "a ledge of over 1 m is walked, even before the line's first jump" {
  for line in ledge_until(310) {
    expect sheet(line) == "walk 310 (46), jump 450 (31), walk 600 (29): 122"
  }
}

test "a ledge of just 1 m is part of its hump, however many points the drop from it has" {
  for line in ledge_until(305) {
    expect sheet(line) == "walk 200 (29), jump 450 (31), walk 600 (29): 105"
    expect sheet(line.reversed()) == "walk 450 (29), jump 200 (31), walk 50 (29): 105"
  }
}

test "a ledge of just 1 m is part of its hump" {
  expect reading([at(1000, 100), at(2000, 2000), at(3000, 700), at(4000, 700), at(4200, 100)])
    == "jump 1000-4200"
}

test "a takeoff takes in a ledge of just 1 m, but not a wider one, even if no hump has come before" {
  hump: List<Point> = [at(1000, 100), at(2000, 2000), at(3000, 100)]
  expect reading(hump + [at(3100, 700), at(4100, 700), at(5000, 2000), at(6000, 100)])
    == "jump 1000-3000, jump 3000-6000"
  expect reading([at(3000, 100), at(3100, 700), at(4300, 700), at(5000, 2000), at(6000, 100)])
    == "walk 3000-4300, jump 4300-6000"
}

test "a level stretch after a hump is walked, even if it's shaky and the line drops after it" {
  shake = each(0, 20)
  ledge = List.filled_by(23, i => at(3000 + i * 50, 700 + i % 2 * shake))
  expect reading(
    [at(1000, 100), at(2000, each(2000, 900))] + ledge + [at(4200, 100), at(9000, 100)]
  ) == "jump 1000-3000, walk 3000-9000"
}

test "a level stretch between two humps is walked, even if the line is lower before it" {
  hump: List<Point> = [at(1000, 100), at(2000, 2000), at(3000, 100)]
  expect reading(hump + [at(3100, 700), at(4101, 700), at(5000, 2000), at(6000, 100)])
    == "jump 1000-3000, walk 3000-4101, jump 4101-6000"
  expect reading(hump + [at(4200, 100), at(3000, 120), at(2500, 2000), at(2000, 100)])
    == "jump 1000-3000, walk 3000-4200, walk 4200-3000, jump 3000-2000"
}

test "a ledge of over 1 m is walked, even if it doubles back as it sinks" {
  for line in drawings([
    (100, 10), (200, 200), (300, 70), (360, 62), (330, 58), (410, 48), (415, 10),
  ]) {
    expect jumps(line) == [(1000, 3000)] and jumps(line.reversed()) == [(3000, 1000)]
  }
}

type Sinking = Int where -10 <= it <= 0

test "a ledge is walked just if it's over 1 m wide, at a landing or at any takeoff" (
  lean: Across,
  ledge: Across,
  tilt: Sinking,
  drop: Across,
  is_first: Bool,
) {
  bottom = 5000 + ledge + drop
  var corners: List<Point> = [at(3000, 0), at(5000 + lean, 2000)]
  corners += wander(at(5000, 700), [(ledge, tilt)]) + [at(bottom, 0)]
  if not is_first { corners.push(at(bottom, 1000)) }

  foot = if ledge.abs() > 1000 { 5000 } else { bottom }

  // Tracing rounds to a millimeter, which can tip the steepest ledges over one in six.
  for line in [corners, if tilt >= -8 { traced(corners) } else { corners }] {
    expect jumps(line).first() == (3000, foot) and jumps(line.reversed()).last() == (foot, 3000)
  }
}

test "a walk to and fro is kept, even if the line drops after it" {
  for line in drawings([(200, 10), (250, 200), (300, 40), (390, 27), (300, 14), (300, 4)]) {
    expect sheet(line) == "jump 300 (31), walk 390 (19), walk 300 (19): 85"
    expect sheet(line.reversed()) == "walk 390 (19), walk 300 (19), jump 200 (31): 85"
  }
}

test "a low hop doesn't fly over a walk to and fro" {
  for line in drawings([
    (100, 10), (280, 90), (300, 75), (390, 75), (300, 75), (390, 75), (300, 75), (305, 0),
  ]) {
    expect jumps(line) == [(1000, 3000)]
  }
}

type Pacing = Int where -500 <= it <= 500
type GentleSinking = Int where -8 <= it <= 0
type Paces = List<(Pacing, GentleSinking)> where it.size <= 4

test "a ledge that goes to and fro is walked just if it adds up to over 1 m" (
  peak: AboveGrass,
  paces: Paces,
) {
  ledge = wander(at(5000, 750), paces.map(((across, tilt)) => (Across(across), Tilt(tilt))))
  bottom = ledge[ledge.size - 1].x + 10
  corners: Line = [at(3000, 0), at(4900, peak)] + ledge + [at(bottom, 0)]
  foot = if paces.sum(((across, _)) => across.abs()) > 1000 { 5000 } else { bottom }
  for line in [corners, traced(corners)] {
    expect jumps(line) == [(3000, foot)] and jumps(line.reversed()) == [(foot, 3000)]
  }
}

// ## Run-ups and run-outs

type Approach = Int where 1 <= it <= 3000

test "a first jump takes off at its hump's foot, unless the line starts within 20 cm of that" (
  peak: AboveGrass,
  level: InGrass,
  approach: Approach,
  goes_left: Bool,
) {
  way = if goes_left { -1 } else { 1 }
  (up, down) = (5000 - way * (peak - level), 5000 + way * (peak - level))
  start = up - way * approach
  corners: Line = [at(start, level), at(up, level), at(5000, peak), at(down, level)]
  for line in [corners, traced(corners)] {
    expect jumps(line) == [(if approach <= 200 { start } else { up }, down)]
  }
}

test "a rounded bounce has no walk in it" {
  expect reading([at(0, 0), at(1000, 2000), at(2000, 0), at(2150, 0), at(3000, 2000), at(4000, 0)])
    == "jump 0-2000, jump 2000-4000"
}

// This hump's foot is at 3 m.
fn hump_then(rest: List<Point>) -> Line {
  in_centimeters([(100, 10), (200, 200), (300, 10)]) + rest
}

test "a run-out of up to 20 cm is part of the jump, as a run-up is" {
  expect sheet(hump_then([at(3060, 100)])) == "jump 306 (31): 47"
  expect sheet(hump_then([at(3060, 100)]).reversed()) == "jump 100 (31): 47"
  expect sheet(hump_then([at(3200, 100)])) == "jump 320 (31): 47"
  expect sheet(hump_then([at(3210, 100)])) == "jump 300 (31), walk 321 (6): 53"
}

test "a walk of 21 cm after a jump takes 6 frames, even at a cartoon's pace" {
  corners = hump_then([at(3210, 100)])
  expect sheet(each(corners, traced(corners)), feel: :cartoon) == "jump 300 (23), walk 321 (6): 54"
}

test "a jump lands at a pause that's just past its foot" {
  expect sheet(hump_then([at(3150, 100, hold: 24), at(4650, 100)]))
    == "jump 315 (31), pause 315 (24), walk 465 (29): 100"
  expect sheet(hump_then([at(3150, 100), at(4650, 100)])) == "jump 300 (31), walk 465 (31): 78"
}

test "a run-out ends at its first pause, even if that's at the foot" {
  (held, x) = each((2, 300), (3, 305))
  var line = hump_then([at(3050, 100), at(3100, 100)])
  line[held].hold = 24
  expect sheet(line) == "jump {x} (31), pause {x} (24): 71"
}

type NearFoot = Int where 2780 <= it <= 3220
type RunOut = List<(NearFoot, InGrass)> where it.size <= 10

test "a jump lands where the line stops just if it stays within 20 cm of the foot" (
  tail: RunOut,
  pauses: Bool,
) {
  var line =
    in_centimeters([(100, 0), (200, 200), (300, 0)]) + tail.map(((x, height)) => at(x, height))
  stop = line.size - 1
  if pauses {
    line[stop].hold = 24
    line.push(at(6000, 0))
  }

  stays_near = tail.all(((x, _)) => 2800 <= x <= 3200)
  expect jumps(line) == [(1000, if stays_near { Int(line[stop].x) } else { 3000 })]
}

test "a run-up or a run-out under a hump is part of the jump, up to 20 cm" {
  for line in drawings([(580, 10), (600, 10), (400, 120), (200, 10)]) {
    expect sheet(line) == "jump 200 (25): 41"
    expect sheet(line.reversed()) == "jump 580 (25): 41"
  }

  for line in drawings([(579, 10), (600, 10), (400, 120), (200, 10)]) {
    expect sheet(line) == "walk 600 (6), jump 200 (25): 47"
    expect sheet(line.reversed()) == "jump 600 (25), walk 579 (6): 47"
  }
}

// ## Bounces, dips and wobbles

test "a bounce ends one jump and starts the next, even if it's drawn above the grass" {
  expect reading([
    at(0, 0), at(1000, 2000), at(2000, each(0, 700, 1750)), at(3000, 2000), at(4000, 0),
  ]) == "jump 0-2000, jump 2000-4000"
}

test "a wobble doesn't split a jump, in the sky or along the tips of the grass" {
  top = each(850, 2000)
  expect reading([at(0, 0), at(1000, top), at(2000, top - 249), at(3000, top), at(4000, 0)])
    == "jump 0-4000"
}

type InSky = Int where 1200 <= it <= 1300

test "a dip above the grass splits a jump just if it's 25 cm below the humps on both sides" (
  before: InSky,
  after: InSky,
) {
  line: Line = [at(0, 0), at(1000, before), at(2000, 1000), at(3000, after), at(4000, 0)]
  if min(before, after) >= 1250 {
    expect jumps(line) == [(0, 2000), (2000, 4000)]
  } else {
    expect jumps(line) == [(0, 4000)]
  }
}

fn dip_until(x: Int) -> Line {
  in_centimeters([(100, 10), (150, 90), (200, 70), (x, 70), (350, 90), (400, 10)])
}

test "a shallow dip is a wobble if it's 1 m wide, and a walk if it's wider" {
  expect sheet(dip_until(300)) == "jump 400 (21): 37"
  expect sheet(dip_until(301)) == "jump 200 (21), walk 301 (21), jump 400 (21): 95"
}

type NearMiddle = Int where 4400 <= it <= 5600
type NearTips = Int where 700 <= it <= 800
type ShallowDip = List<(NearMiddle, NearTips)> where it.size <= 20

test "a shallow dip splits a jump just if two of its points are more than 1 m apart" (
  dip: ShallowDip,
) {
  points = dip.map(((x, height)) => at(x, height))
  is_wide = points.any(a => points.any(b => a.x - b.x > 1000))
  expect jumps([at(4000, 900)] + points + [at(6000, 900)]).size == if is_wide { 2 } else { 1 }
}

test "a walk that sinks gently after a low hop is kept, unless it's only a wobble" {
  for line in drawings([(300, 70), (350, 90), (400, 70), (470, 65)]) {
    expect sheet(line) == "jump 400 (21), walk 470 (16): 53"
  }

  for line in drawings([(300, 70), (350, 90), (400, 70), (470, 66)]) {
    expect sheet(line) == "jump 470 (21): 37"
  }
}

test "a low hop doesn't land at a wobble on its way down" {
  for line in drawings([(300, 10), (350, 82), (370, 60), (420, 79), (440, 10)]) {
    expect sheet(line) == "jump 440 (21): 37"
  }
}

// ## Shakes

test "a shake of 2 cm on the way down isn't a second jump, even at the tips of the grass" {
  low = each(81, 77, 79)
  for line in drawings([(100, 10), (200, 200), (290, low), (300, low + 2), (340, 10), (500, 10)]) {
    expect sheet(line.reversed()) == "walk 340 (30), jump 100 (31): 77"
    expect sheet(line) == "jump 340 (31), walk 500 (30): 77"
  }
}

type AroundTips = Int where 600 <= it <= 900
type Shake = Int where 0 <= it <= 200
type Sway = Int where -250 <= it <= 250
type Shakes = List<(Sway, Shake)> where it.size <= 3

test "a shaky patch on a steep side never moves a foot, whatever its height" (
  level: AroundTips,
  shakes: Shakes,
) {
  var corners: List<Point> = [at(3000, 0), at(4900, 2000), at(5000, level)]
  for (sway, shake) in shakes {
    corners.push(at(corners[corners.size - 1].x + sway / shakes.size, level + shake))
  }

  corners += [at(5400, 0), at(7000, 0)]
  for line in [corners, traced(corners)] {
    expect jumps(line) == [(3000, 5400)] and jumps(line.reversed()) == [(5400, 3000)]
  }
}

test "a hop after a leap is kept if it rises 25 cm, goes over 1 m, gets no lower or follows a hold" {
  leap: List<Point> = [at(3000, 0), at(4000, 2000)]
  for (hold, top, end) in [
    (0, at(5100, 950), at(5200, 0)),
    (0, at(6001, 900), at(6100, 0)),
    (0, at(5300, 900), at(5600, 600)),
    (24, at(5100, 900), at(5200, 0)),
  ] {
    expect jumps(leap + [at(5000, 700, hold: hold), top, end]) == [(3000, 5000), (5000, Int(end.x))]
  }
}
