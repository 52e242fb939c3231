// Where the cards of collapsed services are drawn. That's worked out from the boxes' spots and
// never saved, so collapsing a service moves no box.
import math
import ../rules/cuts
import ../rules/links
import ../rules/sketch { BoxId, ServiceId, Sketch }
import ./geometry { Frame, Point }
import ./scene { box_frame, card_frame }

part proofs/card_places

// How far the plate behind a card, and the mark on its corner, reach past its frame.
const overhang = 7.0

// A card that has to give way leaves this much room for its arrows, unless that's a long way round.
const elbow_room = 32.0
const longest_detour = 150.0

const heading_count = 16
const stride = 8.0

// The middle of each card.
pub type Places = Map<ServiceId, Point>

// A card's usual place is the middle of the boxes that it hides.
pub fn usual(sketch: Sketch, id: ServiceId) -> Point {
  centers = sketch.members(id).map(member => Point.of(sketch.boxes[member].spot))
  Frame.around(centers)?.center else panic("only a service that has boxes is drawn")
}

// No card overlaps another, or any of these boxes that's shown.
pub spec fn are_clear(sketch: Sketch, ids: [BoxId], places: Places) -> Bool {
  every id, place in places {
    (every other, at in places { other == id or are_apart(card_frame(at), card_frame(place)) })
      and every member, box in sketch.boxes {
        if ids.has(member) and not links.is_hidden(sketch, member) {
          are_apart(box_frame(Point.of(box.spot)), card_frame(place))
        }
      }
  }
}

// Either way round gives the same answer, but the prover doesn't know that of floats.
pub spec fn are_apart(a: Frame, b: Frame) -> Bool {
  opaque

  not a.overlaps(b) or not b.overlaps(a)
}

pub fn of(sketch: Sketch) -> Places {
  claim are_clear(sketch, sketch.boxes.keys(), result)

  among(sketch, sketch.boxes.keys())
}

// Where the cards would be if only these boxes could be in their way.
pub fn among(sketch: Sketch, ids: [BoxId]) -> Places {
  claim are_clear(sketch, ids, result)

  homes = Set.of(sketch.boxes.values().map(box => box.home)).keys()
  collapsed = homes.filter(id => links.is_collapsed(sketch, id)).sorted()
  if collapsed.is_empty() { return Places() }

  // Every card that can have its usual place takes it, before any other looks for one.
  var taken = covered_by(sketch, ids), found = Places()
  for may_give_way in [false, true] {
    invariant are_clear(sketch, ids, found) and covers_boxes(taken, sketch, ids)
    invariant every _, place in found { covers(taken, card_frame(place)) }

    for id in collapsed {
      invariant are_clear(sketch, ids, found) and covers_boxes(taken, sketch, ids)
      invariant every _, place in found { covers(taken, card_frame(place)) }

      if found.has(id) { continue }
      start = usual(sketch, id)
      if not may_give_way and obstacle_at(taken, start, 0.0) is not none { continue }
      place = if may_give_way { place_near(taken, start) } else { start }
      found[id] = place
      taken.push(card_frame(place).grown(overhang))
    }
  }

  found
}

// What those of these boxes that are shown cover, with the marks on their corners and their badges.
fn covered_by(sketch: Sketch, ids: [BoxId]) -> List<Frame> {
  claim covers_boxes(result, sketch, ids)

  shared = cuts.shared_tables(sketch)
  tied = Set.of(sketch.operations.values().flat_map(operation => operation.members.keys()))
  shown = ids.filter(id => not links.is_collapsed(sketch, sketch.home(id)))
  frames = shown.map(id => {
    box = sketch.boxes[id]
    reach = if shared.has(id) { 18.0 } else if box.is_pinned or tied.has(id) { 11.0 } else { 3.0 }
    box_frame(Point.of(box.spot)).grown(reach)
  })

  prove every at, id in shown {
    surrounds(frames[at], box_frame(Point.of(sketch.boxes[id].spot)))
  }

  frames
}

fn obstacle_at(taken: [Frame], place: Point, room: F64) -> Frame? {
  claim if result is none and 0.0 <= room <= elbow_room { is_free(taken, place) }

  wanted = card_frame(place).grown(overhang + room)
  proof margins_keep_apart(taken, place, wanted)
  taken.first_where(it => it.overlaps(wanted))
}

fn place_near(taken: [Frame], start: Point) -> Point {
  claim is_free(taken, result)

  (roomy, tight) = (nearest_free(taken, start, elbow_room), nearest_free(taken, start, 0.0))
  if roomy.distance_to(start) <= tight.distance_to(start) + longest_detour { roomy } else { tight }
}

fn nearest_free(taken: [Frame], start: Point, room: F64) -> Point {
  claim obstacle_at(taken, result, room) is none

  ends = List.filled_by(heading_count, at => {
    angle = math.tau * F64(at) / F64(heading_count)
    slide(taken, start, Point { x: angle.cos(), y: angle.sin() }.times(stride), room)
  })

  ends.min_by(end => end.distance_to(start)) else panic("there's a heading")
}

// Steps in a straight line until the card is clear. It never meets an obstacle twice.
fn slide(taken: [Frame], start: Point, step: Point, room: F64) -> Point {
  claim obstacle_at(taken, result, room) is none

  var place = start
  while obstacle_at(taken, place, room) is some(obstacle) {
    while obstacle_at([obstacle], place, room) is not none { place = place.plus(step) }
  }

  place
}
