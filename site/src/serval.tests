import ./poses { Paws }

test "a serval can be drawn even if its joints all fall on one point" {
  point = vec(0.0, 0.0)
  paws = Paws { near: point, far: point }
  pose = Pose {
    ..poses.standing,
    hip: point,
    shoulder: point,
    head: point,
    front: paws,
    hind: paws,
  }

  expect draw(pose).all(shape => not shape.path.lower_ascii().contains("nan"))
}

test "a leg runs from the body to wherever its paw is put" {
  (top, paw) = (vec(0.0, 50.0), vec(each(-70.0, 0.0, 20.0), each(0.0, 30.0)))
  for leg in [front_leg(top, paw), hind_leg(top, paw)] {
    expect leg[0].at == top and leg[leg.size - 2].at == paw
  }
}
