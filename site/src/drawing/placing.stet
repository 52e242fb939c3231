// Finds room on the canvas for a box that's new, or that a move has taken to another service.
import ../rules/moves { Move }
import ../rules/sketch { Box, BoxId, Sketch, Spot, monolith }
import ./card_places
import ./geometry { Frame, Point }
import ./outline { Outline }
import ./scene

// The room that's kept round a box for its arrows.
const elbow_room = 44.0

// The spots that are tried, on a sunflower's spiral, which covers the canvas evenly from its
// middle.
pub fn spiral(middle: Point, number: Int) -> Point {
  (radius, angle) = (20.0 * F64(number).sqrt(), 2.39996 * F64(number))
  middle.plus(Point { x: radius * angle.cos(), y: radius * angle.sin() })
}

// The first few free spots round a point, nearest first.
pub fn clear_points(taken: [Frame], middle: Point, count: Int) -> List<Point> {
  var found = List<Point>(), number = 0
  while found.size < count {
    point = spiral(middle, number)
    room = scene.box_frame(point).grown(elbow_room)
    if not taken.any(frame => frame.overlaps(room)) { found.push(point) }
    number += 1
  }

  found
}

fn free_spots(sketch: Sketch, middle: Point, count: Int) -> List<Point> {
  taken = scene.frames_of(sketch, sketch.boxes.keys())
    + card_places.of(sketch).values().map(scene.card_frame)
  clear_points(taken, middle, count)
}

// A free spot near a point. It's outside every service if there's such a spot close by.
pub fn spot_near(sketch: Sketch, point: Point) -> Spot {
  outlines =
    sketch.services.keys().map(id => Outline.around(scene.frames_of(sketch, sketch.members(id))))
  spots = free_spots(sketch, point, 60)
  outside = spots.first_where(spot => not outlines.any(it => it.contains(spot, slack: 50.0)))
  (outside else spots[0]).spot()
}

// A spot beside the other boxes of its service. The best is near both them and where the box was,
// covers no wire, and doesn't stretch the boundary over a stranger.
fn spot_at_home(sketch: Sketch, id: BoxId) -> Spot {
  box = sketch.boxes[id]
  fellows = scene.frames_of(sketch, sketch.members(box.home).filter(other => other != id))
  middle = Frame.around(fellows.map(frame => frame.center))?.center else return box.spot
  if box.home == monolith { return spot_near(sketch, Point.of(box.spot)) }

  strangers = sketch.boxes.values().filter(it => it.home != box.home).map(it => Point.of(it.spot))
  wire_middles = middles_of_other_wires(sketch, id)
  best = free_spots(sketch, middle, 200).min_by(spot => {
    frame = scene.box_frame(spot)
    outline = Outline.around(copy fellows + [frame])
    crowded = strangers.count(stranger => outline.contains(stranger, slack: 45.0))
    covered = wire_middles.count(point => frame.grown(24.0).contains(point))
    distance = spot.distance_to(middle) + 0.9 * spot.distance_to(Point.of(box.spot))
    distance + 300.0 * F64(crowded) + 150.0 * F64(covered)
  })

  (best else panic("there's always a free spot")).spot()
}

fn middles_of_other_wires(sketch: Sketch, id: BoxId) -> List<Point> {
  routes = sketch.wires.map(wire => wire.route).filter(it => it.from != id and it.to != id)
  routes.map(
    it => Point.of(sketch.boxes[it.from].spot).toward(Point.of(sketch.boxes[it.to].spot), 0.5)
  )
}

// Makes a move, and carries its boxes over to their new service. This is what Apply does.
pub fn carried_out(sketch: Sketch, move: Move) -> Sketch {
  claim moves.is_outcome(sketch, move.boxes, move.to, result)
  claim moves.keeps_services(sketch, result)

  // A box that changes service gets a new spot, and nothing else about any box changes.
  claim every id, box in sketch.boxes {
    spec now = result.boxes[id]
    now == if now.home == box.home { box } else { Box { ..box, home: now.home, spot: now.spot } }
  }

  claim moves.shifts_no_pin(sketch, result)
  claim if moves.is_safe(sketch, move) { moves.splits_nothing(sketch, result) }

  var moved = moves.after(sketch, move)
  for id in move.boxes {
    if moved.home(id) != sketch.home(id) { moved.place(id, spot_at_home(moved, id)) }
  }

  moved
}
