// Which services depend on which, directly or through others.
import ./sketch { ServiceId, Sketch }

// A service depends on another if it calls one of its modules, or uses one of its tables.
pub data Dependency { from: ServiceId, to: ServiceId }

// The services at the two ends of each wire, even where they're the same.
pub spec fn wiring(sketch: Sketch) -> [Dependency] {
  sketch.wires.map(wire => Dependency {
    from: sketch.home(wire.route.from),
    to: sketch.home(wire.route.to),
  })
}

// A chain of dependencies leads from one service to the other. That is, any group that has the
// first, and needs nothing outside itself, has the second.
pub spec fn reaches(edges: [Dependency], from: ServiceId, to: ServiceId) -> Bool {
  opaque

  every group: Set<ServiceId> {
    if group.has(from) and needs_no_other(edges, group) { group.has(to) }
  }
}

pub spec fn needs_no_other(edges: [Dependency], group: Set<ServiceId>) -> Bool {
  every edge in edges {
    if group.has(edge.from) { group.has(edge.to) }
  }
}

// Each of these dependencies between two services is one of those.
pub spec fn are_among(these: [Dependency], those: [Dependency]) -> Bool {
  every edge in these { edge.from == edge.to or those.has(edge) }
}

pub fn dependencies(sketch: Sketch) -> List<Dependency> {
  claim every wire in sketch.wires {
    spec (from, to) = (sketch.home(wire.route.from), sketch.home(wire.route.to))
    from == to or result.has(Dependency { from, to })
  }

  claim every edge in result { edge.from != edge.to and wiring(sketch).has(edge) }

  var found = List<Dependency>()
  for wire in sketch.wires {
    (from, to) = (sketch.home(wire.route.from), sketch.home(wire.route.to))
    if from != to and not found.has(Dependency { from, to }) { found.push(Dependency { from, to }) }
  }

  found
}

// A service and all that it depends on, however indirectly.
pub fn needs(start: ServiceId, edges: [Dependency]) -> Set<ServiceId> {
  claim result.has(start) and needs_no_other(edges, result)
  claim every id: ServiceId { result.has(id) == reaches(edges, start, id) }

  var found = Set.of([start])
  loop {
    invariant found.has(start) and every id in found { reaches(edges, start, id) }

    var has_grown = false
    for done, edge in edges {
      invariant found.has(start) and every id in found { reaches(edges, start, id) }
      invariant has_grown or needs_no_other(edges[..done], found)

      if found.has(edge.from) and found.add(edge.to) { has_grown = true }
    }

    if not has_grown { return found }
  }
}

pub proof fn reaches_with_more(
  these: [Dependency],
  those: [Dependency],
  from: ServiceId,
  to: ServiceId,
) {
  require are_among(these, those), reaches(these, from, to)
  claim reaches(those, from, to)
}
