// What the boundaries in a sketch would cut.
import ./sketch { BoxId, Operation, OperationId, ServiceId, Sketch, Wire }

pub fn crosses(sketch: Sketch, wire: Wire) -> Bool {
  sketch.home(wire.route.from) != sketch.home(wire.route.to)
}

// The wires that would go over the network, with the busiest first.
pub fn crossing_wires(sketch: Sketch) -> List<Wire> {
  claim is_permutation(
    result,
    sketch.wires.filter(wire => sketch.home(wire.route.from) != sketch.home(wire.route.to)),
  )
  claim every at in 1..result.size { result[at - 1].rate >= result[at].rate }

  sketch.wires.filter(wire => crosses(sketch, wire)).sorted_by(wire => -wire.rate)
}

pub fn total_rate(wires: [Wire]) -> Int { wires.sum(wire => Int(wire.rate)) }

// The traffic across the boundary of each service that has a box, counting both directions.
pub fn boundary_traffic(sketch: Sketch) -> Map<ServiceId, Int> {
  var traffic = Map.of_pairs(sketch.boxes.map((_, box) => (box.home, 0)))
  for wire in sketch.wires.filter(it => crosses(sketch, it)) {
    for end in [wire.route.from, wire.route.to] { traffic[sketch.home(end)] += wire.rate }
  }

  traffic
}

// The box whose service does a wire's writing. An event is written by the table's own service.
pub fn writer(wire: Wire) -> BoxId {
  // The claims about shared tables are written in terms of this, so it has one of its own.
  claim result == if wire.plan == :decoupled { wire.route.to } else { wire.route.from }

  if wire.is_direct() { wire.route.from } else { wire.route.to }
}

pub spec fn writes(sketch: Sketch, service: ServiceId, id: BoxId) -> Bool {
  any wire in sketch.wires {
    wire.route.kind == :write and wire.route.to == id and sketch.home(writer(wire)) == service
  }
}

// Two different services write this table.
pub spec fn is_shared(sketch: Sketch, id: BoxId) -> Bool {
  any a in sketch.wires {
    any b in sketch.wires {
      a.route.kind == :write
        and a.route.to == id
        and b.route.kind == :write
        and b.route.to == id
        and sketch.home(writer(a)) != sketch.home(writer(b))
    }
  }
}

// The tables that more than one service writes, each with those services. Two modules of one
// service count as one writer, since they can still share a transaction.
pub fn shared_tables(sketch: Sketch) -> Map<BoxId, Set<ServiceId>> {
  claim every id: BoxId { result.has(id) == is_shared(sketch, id) }
  claim every id, services in result {
    every service: ServiceId { services.has(service) == writes(sketch, service, id) }
  }

  var writers = Map<BoxId, Set<ServiceId>>()
  for done, wire in sketch.wires {
    invariant every it in sketch.wires[..done] {
      if it.route.kind == :write {
        writers.has(it.route.to) and writers[it.route.to].has(sketch.home(writer(it)))
      }
    }

    invariant every id, services in writers {
      every service in services { writes(sketch, service, id) }
    }

    if wire.route.kind == :write {
      writers.get_or_insert(wire.route.to, Set()).add(sketch.home(writer(wire)))
    }
  }

  prove every id, services in writers { (services.size > 1) == is_shared(sketch, id) } by {
    has_two(services)
  }

  writers.filter((_, services) => services.size > 1)
}

// Two of the operation's boxes are in different services.
pub spec fn is_split(sketch: Sketch, operation: Operation) -> Bool {
  any a in operation.members {
    any b in operation.members { sketch.home(a) != sketch.home(b) }
  }
}

pub fn services_of(sketch: Sketch, operation: Operation) -> Set<ServiceId> {
  claim every service: ServiceId {
    result.has(service) == any id in operation.members { sketch.home(id) == service }
  }

  claim (result.size > 1) == is_split(sketch, operation)

  Set.of(operation.members.map(id => sketch.home(id)))
}

// The operations that would need a transaction across services.
pub fn split_operations(sketch: Sketch) -> List<OperationId> {
  claim result == sketch.operations.keys().filter(id => is_split(sketch, sketch.operations[id]))

  sketch.operations.keys().filter(id => services_of(sketch, sketch.operations[id]).size > 1)
}

proof fn has_two(services: Set<ServiceId>) {
  claim (services.size > 1) == any a in services {
    any b in services { a != b }
  }
}
