// The most that moving some boxes could achieve. Scoring every box in every service would be too
// slow, so a move is scored only if it could beat the best so far.
import ./cuts
import ./reach { Dependency }
import ./score { Score }
import ./sketch { BoxId, ServiceId, Sketch, Wire }

pub type Prospects {
  now: Score,
  group: List<BoxId>,
  wires: List<Wire>,  // Those that touch the boxes.
  partners: List<ServiceId>,
  co_writers: List<ServiceId>,
  lasting: List<Dependency>?,
}

pub fn Prospects.of(sketch: Sketch, group: [BoxId], now: Score) -> Prospects {
  wires = sketch.wires.filter(wire => touches(wire, group))
  may_free_some = now.in_circles > 0 and wires.any(wire => cuts.crosses(sketch, wire))
  Prospects {
    now,
    group,
    partners: partners_of(sketch, group),
    co_writers: co_writers_of(sketch, group),
    lasting: if may_free_some { lasting_dependencies(sketch, group, now) } else { none },
    wires,
  }
}

// No figure would be lower than this, if the boxes were moved to that service.
pub fn Prospects.at_best(self, sketch: Sketch, to: ServiceId) -> Score {
  Score {
    split_operations: if @partners.has(to) { 0 } else { @now.split_operations },
    in_circles: match @lasting {
      some(edges) => reach.in_circles(edges + @wires.map(it => moved(sketch, it, @group, to))).size
      none => @now.in_circles
    },
    shared_tables: if @co_writers.has(to) { 0 } else { @now.shared_tables },
    traffic: @now.traffic + @wires.sum(wire => added_traffic(sketch, wire, @group, to)),
  }
}

fn touches(wire: Wire, group: [BoxId]) -> Bool {
  group.has(wire.route.from) or group.has(wire.route.to)
}

// The services that share an operation with these boxes.
fn partners_of(sketch: Sketch, group: [BoxId]) -> List<ServiceId> {
  operations = sketch.operations.values().filter(it => it.members.any(id => group.has(id)))
  operations.flat_map(it => it.members.map(id => sketch.home(id)))
}

// The services that write a table that these boxes write.
fn co_writers_of(sketch: Sketch, group: [BoxId]) -> List<ServiceId> {
  own = sketch.wires.filter(wire => group.has(wire.route.from) and wire.route.kind == :write)
  tables = own.map(wire => wire.route.to)
  writes = sketch.wires.filter(wire => tables.has(wire.route.to) and wire.route.kind == :write)
  writes.map(wire => sketch.home(wire.route.from))
}

// The dependencies that stay wherever these boxes go. It's none if they keep every circle alive.
fn lasting_dependencies(sketch: Sketch, group: [BoxId], now: Score) -> List<Dependency>? {
  others = sketch.wires.filter(wire => not touches(wire, group) and cuts.crosses(sketch, wire))
  edges =
    others.map(it => Dependency { from: sketch.home(it.route.from), to: sketch.home(it.route.to) })
  if reach.in_circles(edges).size < now.in_circles { edges } else { none }
}

// The services that a wire would join once the boxes had moved.
fn moved(sketch: Sketch, wire: Wire, group: [BoxId], to: ServiceId) -> Dependency {
  Dependency {
    from: if group.has(wire.route.from) { to } else { sketch.home(wire.route.from) },
    to: if group.has(wire.route.to) { to } else { sketch.home(wire.route.to) },
  }
}

fn added_traffic(sketch: Sketch, wire: Wire, group: [BoxId], to: ServiceId) -> Int {
  ends = moved(sketch, wire, group, to)
  match (cuts.crosses(sketch, wire), ends.from != ends.to) {
    (false, true) => wire.rate
    (true, false) => -wire.rate
    else => 0
  }
}
