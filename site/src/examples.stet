// Lines to start from. They're lopsided and shaky on purpose, so that there's something to correct.
import ./line { Hold, Line, Point, field_height, field_width }

// Each piece goes on from where the last one ended. `lean` pushes a hump's top to one side.
type Piece = level(to: Int) | hump(to: Int, peak: Int, lean: Int) | rest(frames: Hold)

pub table Example | label: Str           | start: Int {
  pounce          | "The pounce"         | 900
  bounding        | "Bounding"           | 900
  near_miss       | "Too low, then over" | 800
  there_and_back  | "There and back"     | 2200
}

fn Example.pieces(self) -> List<Piece> {
  match self {
    :pounce => [
      :level(2300), :rest(20), :hump(5600, 2600, 750), :hump(7900, 1400, -380), :level(9100),
    ]
    :bounding => [:hump(2700, 1100, 250), :hump(5400, 1900, -450), :hump(9000, 2900, 600)]
    :near_miss => [
      :level(1500), :hump(3500, 640, 200), :level(4300), :rest(14), :hump(7300, 1150, -500),
      :level(8900),
    ]
    :there_and_back => [
      :level(4200), :hump(7400, 1300, 400), :level(8700), :rest(24), :hump(3000, 3000, 700),
      :level(1200),
    ]
  }
}

pub fn Example.line(self) -> Line {
  var points: List<Point> = [Point { x: @start, height: 100 }]
  for piece in @pieces() {
    from = points[points.size - 1].x
    match piece {
      :level(to) => points.append(scribble(from, to, 0, 0))
      :hump(to, peak, lean) => points.append(scribble(from, to, peak, lean))
      :rest(frames) => points[points.size - 1].hold = frames
    }
  }

  points
}

fn scribble(from: Int, to: Int, peak: Int, lean: Int) -> List<Point> {
  count = ((to - from).abs() + peak) / 110
  List.filled_by(count, i => {
    along = F64(i + 1) / F64(count)
    lift = (along * 180.0).to_radians().sin()
    shake = ((F64(i) * 0.55).sin() * 42.0 + (F64(i) * 1.2).sin() * 12.0) * min(1.0, lift * 3.0)
    x = F64(from) + F64(to - from) * along + F64(lean) * lift + shake * 0.6
    Point {
      x: x.round().to_int_clamped(0, field_width),
      height: (100.0 + F64(max(0, peak - 100)) * lift + shake).round()
        .to_int_clamped(0, field_height),
    }
  })
}
