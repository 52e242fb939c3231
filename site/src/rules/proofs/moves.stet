part of moves

// Two groups that share a box have all the same boxes.
proof fn groups_agree(sketch: Sketch, these: [BoxId], those: [BoxId], shared: BoxId) {
  require is_group(sketch, these), has_its_ties(sketch, those), these.has(shared), those.has(shared)
  claim every id in these { those.has(id) }

  prove every at in 0..these.size {
    every earlier in 0..=at { those.has(these[earlier]) == those.has(these[0]) }
  }
}

proof fn covers_group(
  sketch: Sketch,
  group: [BoxId],
  best: Suggestion?,
  found: [Suggestion],
  id: BoxId,
) {
  require is_group(sketch, group), group.has(id)
  require if best is some(it) { it.move.boxes == group and found.has(it) }
  require if can_leave(sketch, group, sketch.home(group[0])) {
    every to: ServiceId {
      not is_service(sketch, to) or to == sketch.home(group[0]) or is_best(sketch, group, to, best)
    }
  }

  claim misses_nothing(sketch, id, found)

  prove every move: Move {
    every next: Sketch {
      if is_single_move(sketch, move)
          and move.boxes.has(id)
          and is_outcome(sketch, move.boxes, move.to, next)
          and is_worth_making(sketch, move.to, next) {
        best is some(it) and score.is_as_good(it.score, next)
      }
    }
  } by {
    groups_agree(sketch, group, move.boxes, id)
    groups_agree(sketch, move.boxes, group, id)
    prove can_leave(sketch, group, sketch.home(group[0]))
    prove is_outcome(sketch, group, move.to, next)
  }
}

proof fn covers_with_more(sketch: Sketch, id: BoxId, some_found: [Suggestion], all: [Suggestion]) {
  require misses_nothing(sketch, id, some_found), every it in some_found { all.has(it) }
  claim misses_nothing(sketch, id, all)
}
