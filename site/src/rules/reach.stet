// Which services depend on which, directly or through others.
import ./sketch { ServiceId, Sketch, Wire }

part proofs/reach

// A service depends on another if it calls one of its modules, or uses one of its tables, by a wire
// that's direct.
pub data Dependency { from: ServiceId, to: ServiceId }

// Two or more services that all depend on each other.
pub type Circle = List<ServiceId>

// The services at the two ends of each direct wire, even where they're the same.
pub spec fn wiring(sketch: Sketch) -> [Dependency] {
  sketch.wires
    .filter(wire => wire.is_direct())
    .map(wire => Dependency { from: sketch.home(wire.route.from), to: sketch.home(wire.route.to) })
}

// A chain of dependencies leads from one service to the other. That is, any group that has the
// first, and needs nothing outside itself, has the second.
pub spec fn reaches(edges: [Dependency], from: ServiceId, to: ServiceId) -> Bool {
  opaque

  every group: List<ServiceId> {
    if group.has(from) and needs_no_other(edges, group) { group.has(to) }
  }
}

pub spec fn needs_no_other(edges: [Dependency], group: [ServiceId]) -> Bool {
  every edge in edges {
    if group.has(edge.from) { group.has(edge.to) }
  }
}

// The service depends on another that depends on it.
pub spec fn is_in_circle(edges: [Dependency], id: ServiceId) -> Bool {
  any other: ServiceId {
    other != id and reaches(edges, id, other) and reaches(edges, other, id)
  }
}

// Each of the two depends on the other, or they're the same.
pub spec fn are_in_one_circle(edges: [Dependency], a: ServiceId, b: ServiceId) -> Bool {
  reaches(edges, a, b) and reaches(edges, b, a)
}

// Each of these dependencies between two services is one of those.
pub spec fn are_among(these: [Dependency], those: [Dependency]) -> Bool {
  every edge in these { edge.from == edge.to or those.has(edge) }
}

pub fn dependencies(sketch: Sketch) -> List<Dependency> {
  claim every wire in sketch.wires {
    spec (from, to) = (sketch.home(wire.route.from), sketch.home(wire.route.to))
    from == to or not wire.is_direct() or result.has(Dependency { from, to })
  }

  claim every edge in result { edge.from != edge.to and wiring(sketch).has(edge) }

  var found = Set<Dependency>()
  for done, wire in sketch.wires {
    invariant every it in sketch.wires[..done] {
      spec (start, end) = (sketch.home(it.route.from), sketch.home(it.route.to))
      start == end or not it.is_direct() or found.has(Dependency { from: start, to: end })
    }

    invariant every edge in found { edge.from != edge.to and wiring(sketch).has(edge) }

    if not wire.is_direct() { continue }
    (from, to) = (sketch.home(wire.route.from), sketch.home(wire.route.to))
    if from != to { found.add(Dependency { from, to }) }
  }

  found.keys()
}

// Dependencies that can be looked up by the service that has them.
pub type Network { pub readonly edges: List<Dependency>, targets: Map<ServiceId, List<ServiceId>> }
  claim every edge in @edges { @targets.has(edge.from) and @targets[edge.from].has(edge.to) }
  claim every from, ids in @targets {
    every to in ids { @edges.has(Dependency { from, to }) }
  }

pub fn Network.of(take edges: List<Dependency>) -> Network {
  claim result.edges == edges

  var targets = Map<ServiceId, List<ServiceId>>()
  for done, edge in edges {
    invariant every it in edges[..done] { targets.has(it.from) and targets[it.from].has(it.to) }
    invariant every from, ids in targets {
      every to in ids { edges.has(Dependency { from, to }) }
    }

    targets.get_or_insert(edge.from, []).push(edge.to)
  }

  Network { edges, targets }
}

pub fn Network.add(edit self, edge: Dependency) {
  claim @edges == old @edges + [edge]

  @edges.push(edge)
  @targets.get_or_insert(edge.from, []).push(edge.to)
}

// A service, and any that are in a circle with it.
pub fn Network.circle_of(self, start: ServiceId) -> Set<ServiceId> {
  claim every id: ServiceId { result.has(id) == are_in_one_circle(@edges, start, id) }

  circle_through(start, self, Network.of(@edges.map(it => Dependency { from: it.to, to: it.from })))
}

// A service and all that it depends on, however indirectly.
pub fn Network.needs(self, start: ServiceId) -> Set<ServiceId> {
  claim result.has(start) and needs_no_other(@edges, result.keys())
  claim every id: ServiceId { result.has(id) == reaches(@edges, start, id) }

  var found = Set.of([start]), searched = 0
  while searched < found.size {
    invariant found.has(start) and every id in found { reaches(@edges, start, id) }
    invariant 0 <= searched <= found.size
    invariant every edge in @edges {
      if found.keys()[..searched].has(edge.from) { found.has(edge.to) }
    }

    spec before = found.keys()
    if @targets.get(found.key_at(searched)) is some(ids) { found.extend(ids) }
    prove found.keys()[..before.size] == before
    searched += 1
  }

  found
}

// For each of these services, itself and all that it depends on, however indirectly.
pub fn Network.reached_from(self, starts: [ServiceId]) -> Map<ServiceId, Set<ServiceId>> {
  claim every start in starts {
    result.has(start)
      and every id: ServiceId { result[start].has(id) == reaches(@edges, start, id) }
  }

  var reached = Map<ServiceId, Set<ServiceId>>()
  for start in starts { reached[start] = @needs(start) }

  reached
}

// The services that are in any circle.
pub fn in_circles(edges: [Dependency]) -> Set<ServiceId> {
  claim every id: ServiceId { result.has(id) == is_in_circle(edges, id) }

  forward = Network.of(edges)
  backward = Network.of(edges.map(edge => Dependency { from: edge.to, to: edge.from }))
  var found = Set<ServiceId>()
  starts = forward.targets.keys()
  for done, start in starts {
    invariant every id in found { is_in_circle(edges, id) }
    invariant every id in starts[..done] { found.has(id) or not is_in_circle(edges, id) }

    if found.has(start) { continue }
    circle = circle_through(start, forward, backward)
    if circle.any(id => id != start) { found.add_all(circle) }
  }

  prove every id: ServiceId {
    if is_in_circle(edges, id) { found.has(id) }
  } by {
    depends_on_another(edges, id)
  }

  found
}

// A service, and those that it needs and that need it.
fn circle_through(start: ServiceId, forward: Network, backward: Network) -> Set<ServiceId> {
  proved require are_opposite(forward.edges, backward.edges)
  claim every id: ServiceId {
    result.has(id) == (reaches(forward.edges, start, id) and reaches(forward.edges, id, start))
  }

  (ahead, behind) = (forward.needs(start), backward.needs(start))

  // A chain leads back to the start just when the opposite chain leads out from it.
  prove every id in ahead { behind.has(id) == reaches(forward.edges, id, start) } by {
    reaches_back(forward.edges, backward.edges, ahead.keys(), id, start)

    // The same lemma gives the other direction.
    reaches_back(backward.edges, forward.edges, behind.keys(), start, id)
  }

  ahead.intersection(behind)
}

spec fn are_opposite(these: [Dependency], those: [Dependency]) -> Bool {
  these.size == those.size and every at in 0..these.size {
    these[at].from == those[at].to and these[at].to == those[at].from
  }
}
