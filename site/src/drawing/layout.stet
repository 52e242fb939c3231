// Arranges boxes by letting them push and pull on each other. Wires and services draw boxes
// together, so the clusters that would make good services come out where they can be circled.
import ../rules/cuts
import ../rules/links
import ../rules/moves
import ../rules/sketch { Box, BoxId, ServiceId, Sketch, Wire, monolith }
import ./card_places
import ./geometry { Point }
import ./placing
import ./scene

const rounds = 200
const spacing = 105.0

// Boxes are wider than they're tall, so the forces work in a space that's squeezed sideways.
const stretch = 1.5

data Body { point: Point, home: ServiceId, is_free: Bool }
data Spring { from: Int, to: Int, strength: F64 }

// Arranges every box that isn't pinned. This is what Tidy does.
pub fn tidy(edit sketch: Sketch) {
  claim moves.shifts_no_pin(old sketch, sketch)
  claim only_spots_differ(old sketch, sketch)

  arrange(edit sketch, sketch.boxes.keys().filter(id => not sketch.is_pinned(id)))
}

pub spec fn only_spots_differ(before: Sketch, now: Sketch) -> Bool {
  identical(now.wires, before.wires)
    and identical(now.operations, before.operations)
    and identical(now.services, before.services)
    and now.boxes.keys() == before.boxes.keys()
    and every id, box in before.boxes { now.boxes[id] == Box { ..box, spot: now.boxes[id].spot } }
}

// Gives these boxes new spots, and leaves the others where they are.
pub fn arrange(edit sketch: Sketch, free: [BoxId]) {
  claim only_spots_differ(old sketch, sketch)
  claim every id, box in old sketch.boxes { free.has(id) or sketch.boxes[id] == box }

  ids = sketch.boxes.keys()
  var bodies = List.filled_by(ids.size, at => body(sketch, at, free.has(ids[at])))
  springs = sketch.wires.map(wire => Spring {
    from: position(sketch, wire.route.from),
    to: position(sketch, wire.route.to),
    strength: strength(sketch, wire),
  })

  for round in 0..rounds {
    step(edit bodies, springs, spacing * F64(rounds - round) / F64(rounds))
  }

  // The forces leave a few boxes too close, so each takes the nearest spot that's still clear.
  // Hidden boxes go first, since they decide where the cards are.
  fixed = ids.filter(id => not free.has(id))
  var taken = scene.frames_of(sketch, fixed)
  for are_hidden in [true, false] {
    invariant every id, box in old sketch.boxes { free.has(id) or sketch.boxes.get(id) == box }

    if not are_hidden {
      taken.extend(card_places.among(sketch, fixed).values().map(scene.card_frame))
    }

    for at, it in bodies {
      invariant every id, box in old sketch.boxes { free.has(id) or sketch.boxes.get(id) == box }

      if not free.has(ids[at]) or links.is_collapsed(sketch, it.home) != are_hidden { continue }
      point = placing.clear_points(taken, Point { x: it.point.x * stretch, y: it.point.y }, 1)[0]
      taken.push(scene.box_frame(point))
      sketch.place(ids[at], point.spot())
    }
  }
}

fn position(sketch: Sketch, id: BoxId) -> Int {
  sketch.boxes.position(id) else panic("a wire's ends are in the sketch")
}

// A busy wire pulls harder, and one that crosses a boundary hardly pulls.
fn strength(sketch: Sketch, wire: Wire) -> F64 {
  if cuts.crosses(sketch, wire) { 0.15 } else { 0.5 + F64(wire.rate + 1).log10() * 0.2 }
}

// Each body starts a little off its spot, so that two on the same spot can tell which way to part.
fn body(sketch: Sketch, at: Int, is_free: Bool) -> Body {
  box = sketch.boxes.value_at(at)
  spot = Point { x: F64(box.spot.x) / stretch, y: F64(box.spot.y) }
  Body { point: if is_free { placing.spiral(spot, at + 1) } else { spot }, home: box.home, is_free }
}

fn step(edit bodies: List<Body>, springs: [Spring], longest: F64) {
  middle = center_of(bodies)
  homes =
    Map.of_pairs(bodies.group_by(it => it.home).map((home, group) => (home, center_of(group))))

  // In a large sketch there's more pushing, so a service has to hold on harder.
  tightness = 1.0 + F64(bodies.size) / 50.0
  var forces = bodies.map(it => {
    gravity = middle.minus(it.point).times(1.2)
    cohesion =
      homes[it.home].minus(it.point).times(if it.home == monolith { 0.0 } else { tightness })
    gravity.plus(cohesion).plus(repulsion(it, bodies))
  })

  for spring in springs {
    offset = bodies[spring.to].point.minus(bodies[spring.from].point)
    pull = offset.times(spring.strength * min(offset.length() / spacing, 3.0))
    forces[spring.from] = forces[spring.from].plus(pull)
    forces[spring.to] = forces[spring.to].minus(pull)
  }

  for at, edit it in bodies {
    share = min(0.1, longest / max(forces[at].length(), 1.0))
    if it.is_free { it.point = it.point.plus(forces[at].times(share)) }
  }
}

// Boxes of different services push harder when they're close, to leave room for the boundaries.
fn repulsion(body: Body, bodies: [Body]) -> Point {
  var x = 0.0, y = 0.0
  for other in bodies {
    (across, down) = (body.point.x - other.point.x, body.point.y - other.point.y)
    push = spacing * spacing / max(across * across + down * down, 1.0)
    size = if other.home == body.home { push } else { push * (1.0 + 3.0 * push) }
    x += across * size
    y += down * size
  }

  Point { x, y }
}

fn center_of(bodies: [Body]) -> Point {
  Point { x: bodies.sum(it => it.point.x), y: bodies.sum(it => it.point.y) }.times(
    1.0 / F64(max(bodies.size, 1))
  )
}
