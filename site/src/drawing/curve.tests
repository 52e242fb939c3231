test "an arrow runs from edge to edge, apart from the one that comes back" {
  left = Frame { center: Point { x: 0.0, y: 0.0 }, width: 100.0, height: 40.0 }
  right = Frame { ..left, center: Point { x: 300.0, y: 0.0 } }
  (there, back) = (Curve.between(left, right), Curve.between(right, left))
  expect there.start.x.is_near(50.0, 0.01) and there.tip.x.is_near(248.0, 0.01)
  expect there.label_point([]).distance_to(back.label_point([])) > 24.0
  expect Curve.between(left, left).label_point([]).x.is_finite()
}

test "a label steps aside from a box that its arrow passes under" {
  left = Frame { center: Point { x: 0.0, y: 0.0 }, width: 100.0, height: 40.0 }
  curve = Curve.between(left, Frame { ..left, center: Point { x: 600.0, y: 0.0 } })
  in_the_way = Frame { ..left, center: curve.label_point([]) }
  expect not in_the_way.contains(curve.label_point([in_the_way]))
}
