// What the boundaries in a sketch would cut.
import ./sketch { BoxId, Operation, OperationId, ServiceId, Sketch, Wire }

pub fn crosses(sketch: Sketch, wire: Wire) -> Bool {
  sketch.home(wire.route.from) != sketch.home(wire.route.to)
}

// The wires that would go over the network, with the busiest first.
pub fn crossing_wires(sketch: Sketch) -> List<Wire> {
  claim is_permutation(result, sketch.wires.filter(wire => crosses(sketch, wire)))
  claim every at in 1..result.size { result[at - 1].rate >= result[at].rate }

  sketch.wires.filter(wire => crosses(sketch, wire)).sorted_by(wire => -wire.rate)
}

pub fn total_rate(wires: [Wire]) -> Int { wires.sum(wire => Int(wire.rate)) }

// The wires that cross one service's boundary, in either direction.
pub fn boundary_wires(sketch: Sketch, service: ServiceId) -> List<Wire> {
  sketch.wires.filter(wire => {
    (sketch.home(wire.route.from) == service) != (sketch.home(wire.route.to) == service)
  })
}

// The tables that more than one service writes, each with those services. Two modules of one
// service count as one writer, since they can still share a transaction.
pub fn shared_tables(sketch: Sketch) -> Map<BoxId, Set<ServiceId>> {
  var writers = Map<BoxId, Set<ServiceId>>()
  for wire in sketch.wires {
    if wire.route.kind == :write {
      writers.get_or_insert(wire.route.to, Set()).add(sketch.home(wire.route.from))
    }
  }

  writers.filter((_, services) => services.size > 1)
}

pub fn services_of(sketch: Sketch, operation: Operation) -> Set<ServiceId> {
  Set.of(operation.members.map(id => sketch.home(id)))
}

// The operations that would need a transaction across services.
pub fn split_operations(sketch: Sketch) -> List<OperationId> {
  sketch.operations.keys().filter(id => services_of(sketch, sketch.operations[id]).size > 1)
}
