import ../drawing/geometry { Frame }
import ../rules/samples { add }
import ../rules/sketch { Name, Spot }

// Boxes 1 to 4 stand in a row, 200 apart from x = 0, and the first two are in Shop, which is 5.
fn row() -> Sketch {
  var sketch = Sketch()
  for name in ["Cart", "Tax", "Mail"] { _ = add(edit sketch, name) }
  _ = add(edit sketch, "letters", kind: :table)
  _ = samples.circle(edit sketch, "Shop", [1, 2])
  sketch
}

fn after(take sketch: Sketch, intent: Intent, trail: [(Int, Int)]) -> Sketch {
  points = trail.map(((x, y)) => Point { x: F64(x), y: F64(y) })
  _ = Gesture { intent, trail: points }.apply(edit sketch)
  sketch
}

fn loop_between(left: Int, right: Int) -> List<(Int, Int)> {
  [(left, -50), (right, -50), (right, 50), (left, 50)]
}

test "a box joins the service that it's dropped in, and breaks away if it's pulled far" {
  expect after(row(), :carry_box(3), [(400, 0), (100, 10)]).home(3) == 5
  expect after(row(), :carry_box(2), [(200, 0), (200, 150)]).home(2) == 5
  expect after(row(), :carry_box(2), [(200, 0), (200, 250)]).home(2) == monolith
}

fn add_service_at(edit sketch: Sketch, name: Name, spots: [(Int, Int)]) -> ServiceId {
  ids = spots.map(((x, y)) => sketch.add_box("Box", :module, Spot { x, y }))
  samples.circle(edit sketch, name, ids)
}

test "a box from the monolith joins the inner of two services, whichever is the newer" {
  var sketch = Sketch()
  id = sketch.add_box("Web", :module, Spot { x: 2000, y: 0 })
  for name in each(["Inner", "Outer"], ["Outer", "Inner"]) {
    _ = if name == "Inner" {
      add_service_at(edit sketch, "Inner", [(300, 220), (500, 380)])
    } else {
      add_service_at(edit sketch, "Outer", [(0, 0), (800, 0), (0, 600), (800, 600)])
    }
  }

  dropped = after(sketch, :carry_box(id), [(2000, 0), (400, 300)])
  expect dropped.service_name(dropped.home(id)) == "Inner"
}

test "of two boundaries of one size, a box keeps to its own, and otherwise joins the newer" {
  var sketch = Sketch()
  older = add_service_at(edit sketch, "Older", [(0, 0), (200, 0)])
  newer = add_service_at(edit sketch, "Newer", [(100, 0), (300, 0)])
  id = sketch.add_box("Web", :module, Spot { x: 2000, y: 0 })
  expect after(sketch, :carry_box(1), [(0, 0), (150, 0)]).home(1) == older
  expect after(sketch, :carry_box(id), [(2000, 0), (150, 0)]).home(id) == newer
}

test "a pinned box can be carried about, but keeps its service" {
  var sketch = row()
  sketch.pin(2, true)
  moved = after(sketch, :carry_box(2), [(200, 0), (200, 900)])
  expect moved.home(2) == 5 and moved.boxes[2].spot.y == 900
}

test "a loop makes a service, or grows one that it goes all the way round" {
  fresh = after(row(), :circle, loop_between(300, 700))
  expect fresh.members(6) == [3, 4] and fresh.service_name(6) == "Mail"
  expect fresh.services[6].hue != fresh.services[5].hue
  expect after(row(), :circle, loop_between(-100, 500)).members(5) == [1, 2, 3]
  expect after(row(), :circle, loop_between(100, 500)).members(6) == [2, 3]
  expect after(row(), :circle, loop_between(900, 990)) == row()
}

test "a collapsed service is circled whole or not at all" {
  var sketch = row()
  sketch.collapse(5, true)
  expect after(sketch, :circle, loop_between(150, 500)).members(6) == [3]
  expect after(sketch, :circle, loop_between(50, 500)).members(5) == [1, 2, 3]
}

test "a wire's kind follows its ends" {
  expect after(row(), :wire(1), [(400, 0)]).wires[0].route == Route { from: 1, to: 3, kind: :call }
  expect after(row(), :wire(1), [(600, 0)]).wires[0].route == Route { from: 1, to: 4, kind: :write }
  expect after(row(), :wire(4), [(0, 0)]).wires[0].route == Route { from: 1, to: 4, kind: :read }
  expect after(row(), :wire(1), [(0, 0)]) == row() and after(row(), :wire(1), [(0, 90)]) == row()
}

test "an operation needs two boxes" {
  expect after(row(), :tie, loop_between(300, 500)) == row()
  expect after(row(), :tie, loop_between(300, 700)).operations[6].members.keys() == [3, 4]
}

test "a drop or a loop finds a card where it's drawn, even inside another boundary" (seed: u16) {
  sketch = samples.crowded(seed)
  drawn = scene.Scene.of(sketch)
  for card in drawn.cards {
    around = Gesture { intent: :circle, trail: card.frame.corners() }
    expect around.enclosed(sketch) == sketch.members(card.id)

    for tile in drawn.tiles.filter(tile => not tile.box.is_pinned) {
      var dropped = copy sketch
      trail = [Point.of(tile.box.spot), card.frame.center].list()
      _ = Gesture { intent: :carry_box(tile.id), trail }.apply(edit dropped)
      expect dropped.home(tile.id) == card.id
    }
  }
}

// Counts the points of a grid that are inside a boundary, which is right to within about 1%.
fn measured_area(outline: Outline, frames: [Frame]) -> F64 {
  around = Frame.around(frames.flat_map(frame => frame.corners())) else panic("it has a box")
  frame = around.grown(30.0)
  (across, down) = (frame.width / 100.0, frame.height / 100.0)
  inside = List.filled_by(100 * 100, at => {
    (column, row) = (F64(at % 100) + 0.5, F64(at / 100) + 0.5)
    outline.contains(Point { x: frame.left() + column * across, y: frame.top() + row * down })
  })

  F64(inside.count(it => it)) * across * down
}

test "a box joins the smallest of the boundaries that it's dropped in, unless it's pinned" {
  sketch = samples.crowded(each(0..40))
  drawn = scene.Scene.of(sketch)
  areas = Map.of(drawn.regions, region => {
    (region.id, measured_area(region.outline, scene.frames_of(sketch, sketch.members(region.id))))
  })

  for point in sketch.boxes.values().map(box => Point.of(box.spot)) {
    if drawn.cards.any(card => card.frame.contains(point)) { continue }
    around = drawn.regions.filter(region => region.outline.contains(point)).map(region => region.id)
    least = around.map(id => areas[id]).min() else continue
    for tile in drawn.tiles {
      var dropped = copy sketch
      trail = [Point.of(tile.box.spot), point].list()
      _ = Gesture { intent: :carry_box(tile.id), trail }.apply(edit dropped)
      home = dropped.home(tile.id)
      if tile.box.is_pinned {
        expect home == tile.box.home
      } else {
        expect around.has(home) and areas[home] <= least * 1.02
      }
    }
  }
}

test "a card that's dragged to a free spot stays where it's dropped" (seed: u16) {
  sketch = samples.crowded(seed)
  free = Point { x: 5000.0, y: -3000.0 }
  for at, card in scene.Scene.of(sketch).cards {
    var dragged = copy sketch
    _ = Gesture { intent: :carry_service(card.id), trail: [card.frame.center, free] }.apply(
      edit dragged
    )
    expect scene.Scene.of(dragged).cards[at].frame.center.distance_to(free) < 1.0
  }
}
