fn at(x: Int, y: Int) -> Point { Point { x: F64(x), y: F64(y) } }

test "a loop holds a point whichever way it's drawn, even if it's open or overshoots" {
  square = [at(0, 0), at(100, 0), at(100, 100), at(0, 100)].list()
  for corners in [square, square.reversed(), square + square] {
    expect encloses(corners, at(50, 50))
    expect not encloses(corners, at(150, 50)) and not encloses(corners, at(-50, 50))
  }

  expect not encloses([], at(0, 0)) and not encloses([at(0, 0), at(9, 9)], at(5, 5))
}

test "a boundary holds every corner of its boxes" (first: (u8, u8), rest: List<(u8, u8)>) {
  frames =
    ([first].list() + rest).map(((x, y)) => Frame { center: at(x, y), width: 20.0, height: 10.0 })
  outline = Outline.around(frames)
  expect frames.all(frame => frame.grown(10.0).corners().all(corner => outline.contains(corner)))
  expect not outline.contains(at(400, 100))
}

test "one box gets a rounded rectangle, with its name on top" {
  outline = Outline.around([Frame { center: at(50, 20), width: 100.0, height: 40.0 }])
  expect outline.crown() == at(50, -26)
  expect outline.area().round() == 13404.0  // 152 by 92, less 580 at the corners.
  expect outline.contains(at(125, 20)) and not outline.contains(at(127, 20))
  expect outline.contains(at(127, 20), slack: 5.0)
}
