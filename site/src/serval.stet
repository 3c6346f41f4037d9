// Draws a serval in any pose.
import ./poses { Pose }
import ./shapes { Shape, Vec, blob, heading, oval, polyline, taper, vec }

// A leg or a tail is a chain of joints, each with its own thickness.
data Joint { at: Vec, radius: F64 }

pub fn draw(pose: Pose) -> List<Shape> {
  far_legs =
    limb(front_leg(pose.shoulder, pose.front.far)) + limb(hind_leg(pose.hip, pose.hind.far))
  front = front_leg(pose.shoulder, pose.front.near)
  hind = hind_leg(pose.hip, pose.hind.near)
  tail = tail_joints(pose)
  neck = taper(pose.shoulder, 9.5, pose.head, 6.5)
  coat = limb(tail) + torso(pose) + neck + limb(hind) + limb(front)

  // The coat covers the inner half of its outline, which leaves one line around all of its parts.
  body: List<Shape> = [
    Shape(:outline, far_legs),
    Shape(:shaded_coat, far_legs),
    Shape(:outline, coat),
    Shape(:coat, coat),
    Shape(:cream, belly(pose)),
    Shape(:coat, limb(hind) + limb(front)),
    Shape(:black, spots(pose) + neck_stripes(pose) + bands(front) + bands(hind) + rings(tail)),
  ]

  body + ear(pose, vec(5.5, 6.0), 80.0) + ear(pose, vec(-5.0, 5.0), 104.0) + face(pose)
}

// Finds the joint between two bones. It's to the left, as seen from `start`. If they can't reach,
// they stretch.
fn bend(start: Vec, first_bone: F64, second_bone: F64, end: Vec) -> Vec {
  span = max((end - start).length(), 1.0)
  along = (first_bone * first_bone - second_bone * second_bone + span * span) / (2.0 * span)
  aside = max(first_bone * first_bone - along * along, 0.0).sqrt()
  start + vec(along, aside).rotate((end - start) / span)
}

expect bend(vec(0.0, 0.0), 5.0, 5.0, vec(8.0, 0.0)) == vec(4.0, 3.0)
expect bend(vec(0.0, 0.0), 5.0, 5.0, vec(20.0, 0.0)) == vec(10.0, 0.0)

fn joint(at: Vec, radius: F64) -> Joint { Joint { at, radius } }

fn front_leg(shoulder: Vec, paw: Vec) -> List<Joint> {
  elbow = bend(paw, 31.0, 22.0, shoulder)
  [joint(shoulder, 7.5), joint(elbow, 3.8), joint(paw, 2.3), toes(shoulder, paw)]
}

fn hind_leg(hip: Vec, paw: Vec) -> List<Joint> {
  // The more the leg folds, the further back its heel leans.
  lean = (62.0 - (hip - paw).length()).clamp(0.0, 36.0) * 2.0
  heel = paw + (hip - paw).normalize_or_zero().rotate(heading(lean)) * 18.0
  knee = bend(hip, 21.0, 21.0, heel)
  [joint(hip, 9.5), joint(knee, 5.0), joint(heel, 2.7), joint(paw, 2.3), toes(hip, paw)]
}

fn toes(top: Vec, paw: Vec) -> Joint {
  joint(paw + (paw - top).normalize_or_zero().perpendicular() * 3.2, 2.6)
}

fn tail_joints(pose: Pose) -> List<Joint> {
  var at = on_back(pose, -0.12, 4.0), joints = List<Joint>()
  for i in 0..6 {
    joints.push(joint(at, 2.9))
    at += heading(pose.tail + pose.curl * F64(i - 1)) * 6.0
  }

  joints
}

fn limb(joints: [Joint]) -> Text {
  var path = ""
  for i in 1..joints.size {
    path += taper(joints[i - 1].at, joints[i - 1].radius, joints[i].at, joints[i].radius)
  }

  path
}

// A point that moves with the spine. `along` is 0 at the hip and 1 at the shoulder.
fn on_back(pose: Pose, along: F64, above: F64) -> Vec {
  up = (pose.shoulder - pose.hip).normalize_or_zero().perpendicular()
  pose.hip.mix(pose.shoulder, along)
    + up * (above + pose.arch * max(0.0, 4.0 * along * (1.0 - along)))
}

fn torso(pose: Pose) -> Text {
  back = [(-0.24, 0.0), (-0.1, 11.5), (0.3, 10.0), (0.65, 9.5), (1.05, 12.0), (1.27, 0.0)]
  underside = [(1.1, -15.0), (0.65, -14.5), (0.3, -9.0), (-0.1, -10.0)]
  blob((back[..] + underside).map(((along, above)) => on_back(pose, along, above)))
}

fn belly(pose: Pose) -> Text {
  edge = [(0.1, -7.0), (0.6, -7.0), (1.05, -8.0), (1.05, -15.0), (0.65, -14.5), (0.3, -9.0)]
  blob(edge.map(((along, above)) => on_back(pose, along, above)))
}

fn spots(pose: Pose) -> Text {
  var path = ""
  for row, above in [7.2, 2.6, -2.2, -6.6] {
    for column in 0..7 {
      scatter = F64((row * 3 + column * 5) % 7) / 7.0
      along = -0.09 + F64(column) * 0.175 + F64((row + 1) % 2) * 0.08 + scatter * 0.03
      middle = on_back(pose, along, above + scatter - 0.5)

      // Along the spine, a serval's spots run together into dashes.
      axis =
        on_back(pose, along + if row == 0 { 0.06 } else { 0.038 }, above + scatter - 0.5) - middle
      path += oval(middle, axis, if row == 0 { 0.9 } else { 1.1 + scatter * 0.5 })
    }
  }

  path
}

fn neck_stripes(pose: Pose) -> Text {
  neck = pose.head - pose.shoulder
  up = neck.normalize_or_zero().perpendicular()
  [(0.45, 5.0), (0.5, 1.2), (0.36, -3.0)]
    .map(((along, above)) => oval(pose.shoulder + neck * along + up * above, neck * 0.14, 0.85))
    .join("")
}

fn bands(leg: [Joint]) -> Text {
  var path = ""
  for (bone, along) in [(0, 0.6), (0, 0.9), (1, 0.2), (1, 0.45)] {
    (top, bottom) = (leg[bone], leg[bone + 1])
    across = (bottom.at - top.at).normalize_or_zero().perpendicular() * bottom.radius
    path += oval(top.at.mix(bottom.at, along) + across * (along - 0.6), across * 0.6, 1.0)
  }

  path
}

fn rings(tail: [Joint]) -> Text {
  var path = taper(tail[4].at.mix(tail[5].at, 0.7), 2.9, tail[5].at, 2.9)
  for i in 1..5 {
    path += oval(
      tail[i].at.mix(tail[i - 1].at, 0.25),
      (tail[i].at - tail[i - 1].at).perpendicular() * 0.55,
      1.2,
    )
  }

  path
}

fn on_head(pose: Pose, point: Vec) -> Vec { pose.head + point.rotate(heading(pose.gaze)) }

fn head_blob(pose: Pose, corners: [(F64, F64)]) -> Text {
  blob(corners.map(((x, y)) => on_head(pose, vec(x, y))))
}

fn ear(pose: Pose, root: Vec, degrees: F64) -> List<Shape> {
  base = on_head(pose, root)
  up = heading(degrees + pose.gaze + pose.ears)
  edge = [
    vec(-3.0, 5.0), vec(12.0, 8.0), vec(23.0, 1.5), vec(23.0, -1.5), vec(12.0, -8.0),
    vec(-3.0, -5.0),
  ]
  outside = blob(edge.map(point => base + point.rotate(up) * 0.92))
  [
    Shape(:outline, outside),
    Shape(:coat, blob(edge.map(point => base + point.times(vec(0.82, 0.92)).rotate(up)))),
    Shape(:cream, oval(base + up * 9.5, up * 6.8, 3.9)),
    Shape(:pink, oval(base + up * 7.5, up * 5.0, 2.0)),
  ]
}

fn face(pose: Pose) -> List<Shape> {
  skull = head_blob(pose, [
    (-12.5, -3.0), (-9.0, 10.0), (9.0, 10.5), (12.5, 1.0), (16.0, -5.0), (10.0, -11.5),
    (-4.0, -10.5),
  ])
  muzzle = head_blob(pose, [(0.0, -7.0), (7.0, -2.0), (15.5, -2.5), (11.5, -11.0), (3.0, -11.0)])
  nose = head_blob(pose, [(7.8, -2.4), (14.2, -2.2), (11.4, -6.6)])
  mouth = [vec(6.0, -7.0), vec(8.8, -7.8), vec(11.0, -6.6), vec(11.2, -5.0)]
  eyes = [vec(2.2, 1.6), vec(9.6, 2.0)].map(point => on_head(pose, point))
  freckles = [vec(-6.0, 1.0), vec(-7.0, -3.5), vec(-3.0, -5.0), vec(2.5, 7.0), vec(6.0, 7.0)]
  level = heading(pose.gaze - 8.0)
  [
    Shape(:outline, skull),
    Shape(:coat, skull),
    Shape(:cream, muzzle + oval(eyes[0], level * 3.6, 2.9) + oval(eyes[1], level * 2.2, 2.7)),
    Shape(
      :black,
      nose
        + oval(eyes[0] + level * 0.5, level * 2.0, 2.1)
        + oval(eyes[1] + level * 0.3, level * 1.4, 2.0),
    ),
    Shape(:black, freckles.map(point => oval(on_head(pose, point), level * 0.9, 0.8)).join("")),
    Shape(:fine_line, polyline(mouth.map(point => on_head(pose, point)))),
  ]
}
