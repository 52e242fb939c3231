part of prospects

proof fn mends_none(
  sketch: Sketch,
  group: [BoxId],
  to: ServiceId,
  next: Sketch,
  partners: [ServiceId],
) {
  require can_go_together(sketch, group),
    moves.is_service(sketch, to),
    moves.is_outcome(sketch, group, to, next)
  require has_partners(sketch, group, partners)
  claim partners.has(to) or score.split_count(sketch) <= score.split_count(next)

  if not partners.has(to) {
    prove every _, operation in sketch.operations {
      if cuts.is_split(sketch, operation) { cuts.is_split(next, operation) }
    }
  }
}

proof fn unshares_none(
  sketch: Sketch,
  group: [BoxId],
  to: ServiceId,
  next: Sketch,
  co_writers: [ServiceId],
) {
  require can_go_together(sketch, group),
    moves.is_service(sketch, to),
    moves.is_outcome(sketch, group, to, next)
  require has_co_writers(sketch, group, co_writers)
  claim co_writers.has(to) or score.shared_count(sketch) <= score.shared_count(next)

  if not co_writers.has(to) {
    prove every id: BoxId {
      if cuts.is_shared(sketch, id) { cuts.is_shared(next, id) }
    }
  }
}

proof fn lasts(sketch: Sketch, group: [BoxId], to: ServiceId, next: Sketch, edges: [Dependency]) {
  require moves.is_outcome(sketch, group, to, next), are_lasting(sketch, group, edges)
  claim reach.are_among(edges, reach.wiring(next))
}

proof fn adds_traffic(sketch: Sketch, group: [BoxId], to: ServiceId, next: Sketch) {
  require can_go_together(sketch, group),
    moves.is_service(sketch, to),
    moves.is_outcome(sketch, group, to, next)
  claim score.traffic(next)
    == score.traffic(sketch) + sketch.wires
      .filter(wire => touches(wire, group))
      .sum(wire => added_traffic(sketch, wire, group, to))

  // It's true of each wire, and so of their sum.
  prove every wire in sketch.wires {
    (if next.home(wire.route.from) != next.home(wire.route.to) { Int(wire.rate) } else { 0 })
      == (if sketch.home(wire.route.from) != sketch.home(wire.route.to) {
        Int(wire.rate)
      } else {
        0
      }) + (if touches(wire, group) { added_traffic(sketch, wire, group, to) } else { 0 })
  }
}
