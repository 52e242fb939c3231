// Single moves that would improve a sketch. A move takes one box to another service, along with any
// boxes beside it that an operation ties it to.
import ./prospects { Prospects }
import ./score { Score }
import ./sketch { Box, BoxId, Operation, ServiceId, Sketch, monolith }

pub data Move { boxes: List<BoxId>, to: ServiceId }
pub data Suggestion { move: Move, from: ServiceId, score: Score }

// The sketch once a move has been made.
pub fn after(sketch: Sketch, move: Move) -> Sketch {
  claim is_outcome(sketch, move.boxes, move.to, result)
  claim every id, box in sketch.boxes { result.boxes[id] == Box { ..box, home: result.home(id) } }
  claim keeps_services(sketch, result)
  claim shifts_no_pin(sketch, result)
  claim if is_safe(sketch, move) { splits_nothing(sketch, result) }

  var moved = copy sketch
  moved.assign(move.boxes, move.to)
  moved
}

// The boxes are in the service that they were sent to, unless they're pinned or it isn't there.
// Every other box is in the service that it was in, and the wires and operations are the same.
pub spec fn is_outcome(before: Sketch, boxes: [BoxId], to: ServiceId, now: Sketch) -> Bool {
  is_there = to == monolith or before.services.has(to)
  identical(now.wires, before.wires)
    and identical(now.operations, before.operations)
    and now.boxes.keys() == before.boxes.keys()
    and every id, box in before.boxes {
      now.home(id) == if boxes.has(id) and not box.is_pinned and is_there { to } else { box.home }
    }
}

// No service is added or changed. One that's left with no box may go.
pub spec fn keeps_services(before: Sketch, now: Sketch) -> Bool {
  every id, service in now.services { before.services.get(id) == service }
}

// Any two boxes of an operation that were in one service still are.
pub spec fn splits_nothing(before: Sketch, now: Sketch) -> Bool {
  every _, operation in before.operations {
    every a in operation.members {
      every b in operation.members {
        if before.home(a) == before.home(b) { now.home(a) == now.home(b) }
      }
    }
  }
}

// Each pinned box has the service and the spot that it had.
pub spec fn shifts_no_pin(before: Sketch, now: Sketch) -> Bool {
  every id, box in before.boxes {
    if box.is_pinned { now.boxes.get(id) == box }
  }
}

// The move names no pinned box, and leaves behind no box that's tied to one that it takes.
pub spec fn is_safe(sketch: Sketch, move: Move) -> Bool {
  (every id in move.boxes { not sketch.is_pinned(id) }) and has_its_ties(sketch, move.boxes)
}

spec fn has_its_ties(sketch: Sketch, group: [BoxId]) -> Bool {
  every _, operation in sketch.operations { holds_together(sketch, operation, group) }
}

spec fn holds_together(sketch: Sketch, operation: Operation, group: [BoxId]) -> Bool {
  every a in operation.members {
    every b in operation.members {
      if group.has(a) and sketch.home(a) == sketch.home(b) { group.has(b) }
    }
  }
}

// The best move for each box that has a helpful one, with the most helpful first.
pub fn suggest(sketch: Sketch) -> List<Suggestion> {
  claim every it in result { is_safe(sketch, it.move) }

  now = Score.of(sketch)
  var found = List<Suggestion>(), tried = Set<BoxId>()
  for id, box in sketch.boxes {
    if tried.has(id) { continue }
    group = tied_to(sketch, id)
    tried.extend(group)
    if group.any(it => sketch.is_pinned(it)) or not can_spare(sketch, box.home, group) { continue }
    best = best_move(sketch, group, box.home, now) else continue
    found.push(best)
  }

  found.sorted_by(it => it.score.rank())
}

fn best_move(sketch: Sketch, group: [BoxId], from: ServiceId, now: Score) -> Suggestion? {
  claim if result is some(best) { best.move.boxes == group }

  prospects = Prospects.of(sketch, group, now)
  var best: Suggestion? = none

  // The job is to take the monolith apart, so nothing is sent back to it.
  for to in sketch.services.keys() {
    to_beat = (best?.score else now).rank()
    if to == from or prospects.at_best(sketch, to).rank() >= to_beat { continue }
    move = Move { boxes: group.list(), to }
    score = Score.of(after(sketch, move))
    if score.improves_on(now) and score.rank() < to_beat { best = Suggestion { move, from, score } }
  }

  best
}

// A box, and the boxes in its service that a chain of operations ties it to.
fn tied_to(sketch: Sketch, id: BoxId) -> List<BoxId> {
  claim has_its_ties(sketch, result)

  var group: List<BoxId> = [id]
  while left_behind(sketch, group) is some(other) { group.push(other) }
  group
}

fn left_behind(sketch: Sketch, group: [BoxId]) -> BoxId? {
  claim if result is none { has_its_ties(sketch, group) }

  operations = sketch.operations.values()
  for done, operation in operations {
    invariant every earlier in operations[..done] { holds_together(sketch, earlier, group) }

    members = operation.members.keys()
    homes = members.filter(id => group.has(id)).map(id => sketch.home(id))
    if members.first_where(id => homes.has(sketch.home(id)) and not group.has(id)) is some(id) {
      return id
    }
  }

  none
}

// One big service would cut nothing, so a move never takes a service's last module or its last box.
fn can_spare(sketch: Sketch, service: ServiceId, group: [BoxId]) -> Bool {
  takes_module = group.any(id => sketch.boxes[id].kind == :module)
  service == monolith
    or sketch.boxes.any(
      (id, box) => box.home == service
        and not group.has(id)
        and (box.kind == :module or not takes_module)
    )
}
