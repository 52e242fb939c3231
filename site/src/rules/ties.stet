// A transaction can't wait for an event or a copy, so one becomes direct when its ends are tied,
// whether by a change to an operation or by a merge.
import ./merging { Merge }
import ./sketch { Operation, OperationId, Route, Sketch, Wire }

pub fn make_direct(edit wires: List<Wire>, operations: Map<OperationId, Operation>) {
  claim wires.size == (old wires).size
  claim every at, wire in old wires {
    spec is_tied = any _, operation in operations {
      operation.members.has(wire.route.from) and operation.members.has(wire.route.to)
    }

    wires[at]
      == if wire.plan == :decoupled and is_tied { Wire { ..wire, plan: :direct } } else { wire }
  }

  for edit wire in wires {
    if wire.plan == :decoupled and operations.any((_, operation) => operation.ties(wire.route)) {
      wire.plan = :direct
    }
  }
}

// The events and copies that an edit has made direct. If it was a merge, they may have new ends,
// and two may have become one.
pub fn made_direct(before: Sketch, now: Sketch, merge: Merge?) -> List<Route> {
  decoupled = before.wires.filter(wire => not wire.is_direct())
  routes = Set.of(decoupled.map(wire => merge?.route_after(wire.route) else wire.route))
  routes.keys().filter(route => route.from != route.to and now.is_tied(route))
}
