// Single moves that would improve a sketch. A move takes one box to another service, along with any
// boxes beside it that an operation ties it to.
import ./prospects { Prospects }
import ./score { Score }
import ./sketch { Box, BoxId, Operation, ServiceId, Sketch, monolith }

part proofs/moves

pub data Move { boxes: List<BoxId>, to: ServiceId }
pub data Suggestion { move: Move, from: ServiceId, score: Score }

// The sketch once a move has been made.
pub fn after(sketch: Sketch, move: Move) -> Sketch {
  claim is_outcome(sketch, move.boxes, move.to, result)
  claim every id, box in sketch.boxes { result.boxes[id] == Box { ..box, home: result.home(id) } }
  claim keeps_services(sketch, result)
  claim shifts_no_pin(sketch, result)
  claim if is_safe(sketch, move) { splits_nothing(sketch, result) }

  var moved = copy sketch
  moved.assign(move.boxes, move.to)
  moved
}

// The boxes are in the service that they were sent to, unless they're pinned or it isn't there.
// Every other box is in the service that it was in, and the wires and operations are the same.
pub spec fn is_outcome(before: Sketch, boxes: [BoxId], to: ServiceId, now: Sketch) -> Bool {
  is_there = to == monolith or before.services.has(to)
  identical(now.wires, before.wires)
    and identical(now.operations, before.operations)
    and now.boxes.keys() == before.boxes.keys()
    and every id, box in before.boxes {
      now.home(id) == if boxes.has(id) and not box.is_pinned and is_there { to } else { box.home }
    }
}

// No service is added or changed. One that's left with no box may go.
pub spec fn keeps_services(before: Sketch, now: Sketch) -> Bool {
  every id, service in now.services { before.services.get(id) == service }
}

// Any two boxes of an operation that were in one service still are.
pub spec fn splits_nothing(before: Sketch, now: Sketch) -> Bool {
  every _, operation in before.operations {
    every a in operation.members {
      every b in operation.members {
        if before.home(a) == before.home(b) { now.home(a) == now.home(b) }
      }
    }
  }
}

// Each pinned box has the service and the spot that it had.
pub spec fn shifts_no_pin(before: Sketch, now: Sketch) -> Bool {
  every id, box in before.boxes {
    if box.is_pinned { now.boxes.get(id) == box }
  }
}

// The move names no pinned box, and leaves behind no box that's tied to one that it takes.
pub spec fn is_safe(sketch: Sketch, move: Move) -> Bool {
  (every id in move.boxes { not sketch.is_pinned(id) }) and has_its_ties(sketch, move.boxes)
}

spec fn has_its_ties(sketch: Sketch, group: [BoxId]) -> Bool {
  every _, operation in sketch.operations { holds_together(sketch, operation, group) }
}

spec fn holds_together(sketch: Sketch, operation: Operation, group: [BoxId]) -> Bool {
  every a in operation.members {
    every b in operation.members {
      if group.has(a) and sketch.home(a) == sketch.home(b) { group.has(b) }
    }
  }
}

// One box, and all that a chain of operations ties to it within its service, but no others.
pub spec fn is_group(sketch: Sketch, boxes: [BoxId]) -> Bool {
  boxes.size > 0 and has_its_ties(sketch, boxes) and is_chain(sketch, boxes)
}

spec fn is_chain(sketch: Sketch, boxes: [BoxId]) -> Bool {
  (every id in boxes {
    sketch.boxes.has(id) and sketch.home(id) == sketch.home(boxes[0])
  })
    and every at in 1..boxes.size {
      any earlier in 0..at { share_operation(sketch, boxes[earlier], boxes[at]) }
    }
}

spec fn share_operation(sketch: Sketch, a: BoxId, b: BoxId) -> Bool {
  any _, operation in sketch.operations { operation.members.has(a) and operation.members.has(b) }
}

// One big service would cut nothing, so a move never takes a service's last module or its last box.
spec fn can_leave(sketch: Sketch, boxes: [BoxId], from: ServiceId) -> Bool {
  spec stays = any id, box in sketch.boxes { box.home == from and not boxes.has(id) }
  spec module_goes = any id, box in sketch.boxes { box.kind == :module and boxes.has(id) }
  spec module_stays = any id, box in sketch.boxes {
    box.kind == :module and box.home == from and not boxes.has(id)
  }

  (every id in boxes { not sketch.is_pinned(id) })
    and (from == monolith or (stays and (module_stays or not module_goes)))
}

// The monolith is always there, even if it's empty.
pub spec fn is_service(sketch: Sketch, id: ServiceId) -> Bool {
  id == monolith or sketch.services.has(id)
}

// A group goes to another service.
pub spec fn is_single_move(sketch: Sketch, move: Move) -> Bool {
  is_group(sketch, move.boxes)
    and can_leave(sketch, move.boxes, sketch.home(move.boxes[0]))
    and is_service(sketch, move.to)
    and move.to != sketch.home(move.boxes[0])
}

// The move helps. The job is to take the monolith apart, so one that goes back to it also has to
// lower the number of split operations.
pub spec fn is_worth_making(before: Sketch, to: ServiceId, now: Sketch) -> Bool {
  score.helps(before, now)
    and (to != monolith or score.split_count(now) < score.split_count(before))
}

// The move is worth making, and leaves just the figures that it says.
pub spec fn keeps_its_word(sketch: Sketch, suggestion: Suggestion) -> Bool {
  every next: Sketch {
    if is_outcome(sketch, suggestion.move.boxes, suggestion.move.to, next) {
      score.is_score_of(suggestion.score, next)
        and is_worth_making(sketch, suggestion.move.to, next)
    }
  }
}

// If any single move of this box is worth making, one that's at least as good is suggested for it.
pub spec fn misses_nothing(sketch: Sketch, id: BoxId, suggestions: [Suggestion]) -> Bool {
  every move: Move {
    every next: Sketch {
      if is_single_move(sketch, move)
          and move.boxes.has(id)
          and is_outcome(sketch, move.boxes, move.to, next)
          and is_worth_making(sketch, move.to, next) {
        any it in suggestions { it.move.boxes.has(id) and score.is_as_good(it.score, next) }
      }
    }
  }
}

// The best move for each box that has a helpful one, with the most helpful first.
pub fn suggest(sketch: Sketch) -> List<Suggestion> {
  claim every it in result { is_safe(sketch, it.move) }
  claim every it in result {
    is_single_move(sketch, it.move) and it.from == sketch.home(it.move.boxes[0])
  }

  claim every it in result { keeps_its_word(sketch, it) }
  claim every id, _ in sketch.boxes { misses_nothing(sketch, id, result) }
  claim every at in 1..result.size {
    score.ranks(result[at - 1].score) <= score.ranks(result[at].score)
  }

  now = Score.of(sketch)
  var found = List<Suggestion>(), tried = Set<BoxId>()
  ids = sketch.boxes.keys()
  for done, id in ids {
    invariant every it in found { is_sound(sketch, it) }
    invariant every earlier in ids[..done] { tried.has(earlier) }
    invariant every other in tried { misses_nothing(sketch, other, found) }

    if tried.has(id) { continue }
    group = tied_to(sketch, id)
    tried.extend(group)
    best = best_move(sketch, group, now)
    spec before = found
    if best is some(it) { found.push(it) }
    prove every other in tried { misses_nothing(sketch, other, found) } by {
      if group.has(other) {
        covers_group(sketch, group, best, found, other)
      } else {
        covers_with_more(sketch, other, before, found)
      }
    }
  }

  spec unranked = found
  ranked = found.sorted_by(it => it.score.rank())
  prove every id in ids { misses_nothing(sketch, id, ranked) } by {
    covers_with_more(sketch, id, unranked, ranked)
  }

  ranked
}

spec fn is_sound(sketch: Sketch, it: Suggestion) -> Bool {
  is_single_move(sketch, it.move)
    and it.from == sketch.home(it.move.boxes[0])
    and keeps_its_word(sketch, it)
}

spec fn is_best(sketch: Sketch, group: [BoxId], to: ServiceId, best: Suggestion?) -> Bool {
  every next: Sketch {
    if is_outcome(sketch, group, to, next) and is_worth_making(sketch, to, next) {
      best is some(it) and score.is_as_good(it.score, next)
    }
  }
}

fn best_move(sketch: Sketch, group: List<BoxId>, now: Score) -> Suggestion? {
  proved require is_group(sketch, group), score.is_score_of(now, sketch)
  claim if result is some(best) { best.move.boxes == group and is_sound(sketch, best) }
  claim if can_leave(sketch, group, sketch.home(group[0])) {
    every to: ServiceId {
      not is_service(sketch, to)
        or to == sketch.home(group[0])
        or is_best(sketch, group, to, result)
    }
  }

  from = sketch.home(group[0])
  if not may_leave(sketch, group, from) { return none }
  prospects = Prospects.of(sketch, group, now)
  var best: Suggestion? = none

  // The monolith is last, so that a service wins a tie with it.
  services = sketch.services.keys() + [monolith]
  for done, to in services {
    invariant if best is some(it) { it.move.boxes == group and is_sound(sketch, it) }
    invariant every earlier in services[..done] {
      earlier == from or is_best(sketch, group, earlier, best)
    }

    to_beat = (best?.score else now).rank()
    if to == from { continue }
    floor = prospects.at_best(sketch, group, to)
    if floor.rank() >= to_beat or not may_go_to(to, floor, now) { continue }
    move = Move { boxes: group, to }
    next = score_after(sketch, move)
    if next.improves_on(now) and may_go_to(to, next, now) and next.rank() < to_beat {
      best = Suggestion { move, from, score: next }
    }
  }

  best
}

fn may_go_to(to: ServiceId, next: Score, now: Score) -> Bool {
  to != monolith or next.split_operations < now.split_operations
}

fn score_after(sketch: Sketch, move: Move) -> Score {
  claim every next: Sketch {
    if is_outcome(sketch, move.boxes, move.to, next) { score.is_score_of(result, next) }
  }

  moved = after(sketch, move)
  prove every next: Sketch {
    if is_outcome(sketch, move.boxes, move.to, next) { score.figures(moved) == score.figures(next) }
  } by {
    score.figures_follow_homes(moved, next)
  }

  Score.of(moved)
}

// A box, and the boxes in its service that a chain of operations ties it to.
fn tied_to(sketch: Sketch, id: BoxId) -> List<BoxId> {
  proved require sketch.boxes.has(id)
  claim is_group(sketch, result) and result[0] == id

  var group: List<BoxId> = [id]
  while left_behind(sketch, group) is some(other) {
    invariant group.size > 0 and group[0] == id and is_chain(sketch, group)

    group.push(other)
  }

  group
}

fn left_behind(sketch: Sketch, group: [BoxId]) -> BoxId? {
  claim if result is none { has_its_ties(sketch, group) }
  claim if result is some(id) {
    sketch.boxes.has(id) and any tied in group {
      sketch.home(tied) == sketch.home(id) and share_operation(sketch, tied, id)
    }
  }

  operations = sketch.operations.values()
  for done, operation in operations {
    invariant every earlier in operations[..done] { holds_together(sketch, earlier, group) }

    members = operation.members.keys()
    homes = members.filter(id => group.has(id)).map(id => sketch.home(id))
    if members.first_where(id => homes.has(sketch.home(id)) and not group.has(id)) is some(id) {
      prove any tied in members { group.has(tied) and sketch.home(tied) == sketch.home(id) }
      prove every tied in members { share_operation(sketch, tied, id) }
      return id
    }
  }

  none
}

fn may_leave(sketch: Sketch, group: [BoxId], from: ServiceId) -> Bool {
  proved require every id in group { sketch.boxes.has(id) }
  claim result == can_leave(sketch, group, from)

  if group.any(id => sketch.is_pinned(id)) { return false }
  takes_module = group.any(id => sketch.boxes[id].kind == :module)
  from == monolith
    or sketch.boxes.any(
      (id, box) => box.home == from
        and not group.has(id)
        and (box.kind == :module or not takes_module)
    )
}
