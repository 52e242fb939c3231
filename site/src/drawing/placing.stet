// Finds room on the canvas for a box that's new, or that a move has taken to another service.
import ../rules/moves { Move }
import ../rules/sketch { BoxId, Sketch, Spot, monolith }
import ./geometry { Frame, Point }
import ./outline { Outline }
import ./scene

// The room that's kept round a box for its arrows.
const elbow_room = 44.0

// The spots that are tried, on a sunflower's spiral, which covers the canvas evenly from its
// middle.
pub fn spiral(middle: Point, number: Int) -> Point {
  (radius, angle) = (20.0 * F64(number).sqrt(), 2.39996 * F64(number))
  middle.plus(Point { x: radius * angle.cos(), y: radius * angle.sin() })
}

// The first few free spots round a point, nearest first.
pub fn clear_points(taken: [Frame], middle: Point, count: Int) -> List<Point> {
  var found = List<Point>(), number = 0
  while found.size < count {
    point = spiral(middle, number)
    room = scene.box_frame(point).grown(elbow_room)
    if not taken.any(frame => frame.overlaps(room)) { found.push(point) }
    number += 1
  }

  found
}

fn free_spots(sketch: Sketch, middle: Point, count: Int) -> List<Point> {
  clear_points(scene.frames_of(sketch, sketch.boxes.keys()), middle, count)
}

// A free spot near a point. It's outside every service if there's such a spot close by.
pub fn spot_near(sketch: Sketch, point: Point) -> Spot {
  outlines =
    sketch.services.keys().map(id => Outline.around(scene.frames_of(sketch, sketch.members(id))))
  spots = free_spots(sketch, point, 60)
  outside = spots.first_where(spot => not outlines.any(it => it.contains(spot, slack: 50.0)))
  (outside else spots[0]).spot()
}

// A spot beside the other boxes of its service, from which the boundary takes in few strangers.
fn spot_at_home(sketch: Sketch, id: BoxId) -> Spot {
  box = sketch.boxes[id]
  fellows = scene.frames_of(sketch, sketch.members(box.home).filter(other => other != id))
  middle = Frame.around(fellows.map(frame => frame.center))?.center else return box.spot
  if box.home == monolith { return spot_near(sketch, Point.of(box.spot)) }

  strangers = sketch.boxes.values().filter(it => it.home != box.home).map(it => Point.of(it.spot))
  best = free_spots(sketch, middle, 120).min_by(spot => {
    outline = Outline.around(copy fellows + [scene.box_frame(spot)])
    crowding = strangers.count(stranger => outline.contains(stranger, slack: 70.0))
    spot.distance_to(middle) + 0.9 * spot.distance_to(Point.of(box.spot)) + 300.0 * F64(crowding)
  })

  (best else panic("there's always a free spot")).spot()
}

// Makes a move, and carries its boxes over to their new service. This is what Apply does.
pub fn carried_out(sketch: Sketch, move: Move) -> Sketch {
  claim moves.shifts_no_pin(sketch, result)
  claim if moves.is_safe(sketch, move) { moves.splits_nothing(sketch, result) }

  var moved = moves.after(sketch, move)
  for id in move.boxes {
    if moved.home(id) != sketch.home(id) { moved.place(id, spot_at_home(moved, id)) }
  }

  moved
}
