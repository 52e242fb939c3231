// The most that moving some boxes could achieve. Scoring every box in every service would be too
// slow, so a move is scored only if it could beat the best so far.
import ./cuts
import ./moves
import ./reach { Dependency }
import ./score { Score }
import ./sketch { BoxId, ServiceId, Sketch, Wire }

part proofs/prospects

pub type Prospects {
  now: Score,
  wires: List<Wire>,  // Those that touch the boxes.
  partners: List<ServiceId>,
  co_writers: List<ServiceId>,
  lasting: List<Dependency>?,
}

// The boxes are all in one service, and none is pinned.
pub spec fn can_go_together(sketch: Sketch, group: [BoxId]) -> Bool {
  every a in group {
    sketch.boxes.has(a)
      and not sketch.is_pinned(a)
      and every b in group { sketch.home(a) == sketch.home(b) }
  }
}

pub spec fn Prospects.are_for(self, sketch: Sketch, group: [BoxId]) -> Bool {
  score.is_score_of(@now, sketch)
    and @wires == sketch.wires.filter(wire => touches(wire, group))
    and has_partners(sketch, group, @partners)
    and has_co_writers(sketch, group, @co_writers)
    and match @lasting {
      some(edges) => are_lasting(sketch, group, edges)
      none => frees_none(sketch, group)
    }
}

pub fn Prospects.of(sketch: Sketch, group: [BoxId], now: Score) -> Prospects {
  proved require score.is_score_of(now, sketch)
  claim result.are_for(sketch, group)

  Prospects {
    now,
    wires: sketch.wires.filter(wire => touches(wire, group)),
    partners: partners_of(sketch, group),
    co_writers: co_writers_of(sketch, group),
    lasting: lasting_dependencies(sketch, group, now.in_circles),
  }
}

// No figure would be lower than this, if the boxes were moved to that service.
pub fn Prospects.at_best(self, sketch: Sketch, group: [BoxId], to: ServiceId) -> Score {
  proved require @are_for(sketch, group),
    can_go_together(sketch, group),
    moves.is_service(sketch, to)
  claim every next: Sketch {
    if moves.is_outcome(sketch, group, to, next) { is_at_most(result, next) }
  }

  floor = Score {
    split_operations: if @partners.has(to) { 0 } else { @now.split_operations },
    in_circles: match @lasting {
      some(edges) => in_circles_after(sketch, group, to, edges, @wires)
      none => @now.in_circles
    },
    shared_tables: if @co_writers.has(to) { 0 } else { @now.shared_tables },
    traffic: @now.traffic + @wires.sum(wire => added_traffic(sketch, wire, group, to)),
  }

  prove every next: Sketch {
    if moves.is_outcome(sketch, group, to, next) { is_at_most(floor, next) }
  } by {
    mends_none(sketch, group, to, next, @partners)
    unshares_none(sketch, group, to, next, @co_writers)
    adds_traffic(sketch, group, to, next)
  }

  floor
}

pub spec fn is_at_most(floor: Score, sketch: Sketch) -> Bool {
  floor.split_operations <= score.split_count(sketch)
    and floor.in_circles <= score.circle_count(sketch)
    and floor.shared_tables <= score.shared_count(sketch)
    and floor.traffic <= score.traffic(sketch)
}

fn touches(wire: Wire, group: [BoxId]) -> Bool {
  group.has(wire.route.from) or group.has(wire.route.to)
}

spec fn has_partners(sketch: Sketch, group: [BoxId], services: [ServiceId]) -> Bool {
  every _, operation in sketch.operations {
    every a in operation.members {
      every b in operation.members {
        if group.has(a) { services.has(sketch.home(b)) }
      }
    }
  }
}

// The services that share an operation with these boxes.
fn partners_of(sketch: Sketch, group: [BoxId]) -> List<ServiceId> {
  claim has_partners(sketch, group, result)

  operations = sketch.operations.values().filter(it => it.members.any(id => group.has(id)))
  operations.flat_map(it => it.members.map(id => sketch.home(id)))
}

spec fn has_co_writers(sketch: Sketch, group: [BoxId], services: [ServiceId]) -> Bool {
  every a in sketch.wires {
    every b in sketch.wires {
      if a.route.kind == :write
          and b.route.kind == :write
          and a.route.to == b.route.to
          and group.has(cuts.writer(a)) {
        services.has(sketch.home(cuts.writer(b)))
      }
    }
  }
}

// The services that write a table that these boxes write.
fn co_writers_of(sketch: Sketch, group: [BoxId]) -> List<ServiceId> {
  claim has_co_writers(sketch, group, result)

  own = sketch.wires.filter(wire => group.has(cuts.writer(wire)) and wire.route.kind == :write)
  tables = own.map(wire => wire.route.to)
  writes = sketch.wires.filter(wire => tables.has(wire.route.to) and wire.route.kind == :write)
  writes.map(wire => sketch.home(cuts.writer(wire)))
}

// Each of these comes from a direct wire that doesn't touch the boxes.
spec fn are_lasting(sketch: Sketch, group: [BoxId], edges: [Dependency]) -> Bool {
  every edge in edges {
    any wire in sketch.wires {
      wire.is_direct()
        and not touches(wire, group)
        and edge.from == sketch.home(wire.route.from)
        and edge.to == sketch.home(wire.route.to)
    }
  }
}

// Wherever the boxes go, as many services will be in circles.
spec fn frees_none(sketch: Sketch, group: [BoxId]) -> Bool {
  every to: ServiceId {
    every next: Sketch {
      if moves.is_outcome(sketch, group, to, next) {
        score.circle_count(sketch) <= score.circle_count(next)
      }
    }
  }
}

// The dependencies that stay wherever these boxes go. It's none if they keep every circle alive.
fn lasting_dependencies(sketch: Sketch, group: [BoxId], in_circles: Int) -> List<Dependency>? {
  proved require in_circles == score.circle_count(sketch)
  claim match result {
    some(edges) => are_lasting(sketch, group, edges)
    none => frees_none(sketch, group)
  }

  if in_circles == 0 { return none }
  if not sketch.wires.any(wire => touches(wire, group) and cuts.crosses(sketch, wire)) {
    prove every to: ServiceId {
      every next: Sketch {
        if moves.is_outcome(sketch, group, to, next) {
          score.circle_count(sketch) <= score.circle_count(next)
        }
      }
    } by {
      score.keeps_circles(sketch, next)
    }

    return none
  }

  others = sketch.wires.filter(
    wire => wire.is_direct() and not touches(wire, group) and cuts.crosses(sketch, wire)
  )
  edges =
    others.map(it => Dependency { from: sketch.home(it.route.from), to: sketch.home(it.route.to) })
  found = reach.in_circles(edges)
  if found.size < in_circles { return edges }
  prove every to: ServiceId {
    every next: Sketch {
      if moves.is_outcome(sketch, group, to, next) { found.size <= score.circle_count(next) }
    }
  } by {
    lasts(sketch, group, to, next, edges)
    score.counts_circles(next, edges, found)
  }

  none
}

fn in_circles_after(
  sketch: Sketch,
  group: [BoxId],
  to: ServiceId,
  lasting: [Dependency],
  wires: [Wire],
) -> Int {
  proved require can_go_together(sketch, group), moves.is_service(sketch, to)
  proved require are_lasting(sketch, group, lasting), every wire in wires { sketch.wires.has(wire) }
  claim every next: Sketch {
    if moves.is_outcome(sketch, group, to, next) { result <= score.circle_count(next) }
  }

  direct = wires.filter(wire => wire.is_direct())
  edges = lasting + direct.map(wire => moved(sketch, wire, group, to))
  found = reach.in_circles(edges)
  prove every next: Sketch {
    if moves.is_outcome(sketch, group, to, next) { found.size <= score.circle_count(next) }
  } by {
    lasts(sketch, group, to, next, lasting)
    prove every wire in direct { reach.wiring(next).has(moved(sketch, wire, group, to)) } by {
      reach.is_wired(next, wire)
    }

    score.counts_circles(next, edges, found)
  }

  found.size
}

// The services that a wire would join once the boxes had moved.
fn moved(sketch: Sketch, wire: Wire, group: [BoxId], to: ServiceId) -> Dependency {
  Dependency {
    from: if group.has(wire.route.from) { to } else { sketch.home(wire.route.from) },
    to: if group.has(wire.route.to) { to } else { sketch.home(wire.route.to) },
  }
}

fn added_traffic(sketch: Sketch, wire: Wire, group: [BoxId], to: ServiceId) -> Int {
  ends = moved(sketch, wire, group, to)
  match (cuts.crosses(sketch, wire), ends.from != ends.to) {
    (false, true) => wire.rate
    (true, false) => -wire.rate
    else => 0
  }
}
