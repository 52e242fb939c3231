// The wires to decouple so that a circle's services can leave one at a time.
import ./lineup { Cost }
import ./reach { Dependency, Network, are_in_one_circle, reaches, wiring }
import ./sketch { ServiceId, Sketch, Wire }

part proofs/opening

// The smallest set is searched for in a circle of up to this many services.
const most_searched = 10

pub data Opening {
  wires: List<Wire>,  // Those to decouple.
  after: Sketch,      // The sketch once they have been.
  fixed: List<Wire>,  // Those between services that fixed wires alone put in a circle.
  is_smallest: Bool,  // No set has fewer wires, or as few and less traffic.
}

// The wire is kept direct, or has both ends in one operation.
pub fn is_fixed(sketch: Sketch, wire: Wire) -> Bool {
  // The claims below are written in terms of this, so it has one of its own.
  claim result
    == (wire.plan == :keep_direct or any _, operation in sketch.operations {
      operation.members.has(wire.route.from) and operation.members.has(wire.route.to)
    })

  wire.plan == :keep_direct or sketch.is_tied(wire.route)
}

fn ends(sketch: Sketch, wire: Wire) -> Dependency {
  Dependency { from: sketch.home(wire.route.from), to: sketch.home(wire.route.to) }
}

spec fn fixed_wiring(sketch: Sketch) -> [Dependency] {
  sketch.wires
    .filter(wire => is_fixed(sketch, wire))
    .map(wire => Dependency { from: sketch.home(wire.route.from), to: sketch.home(wire.route.to) })
}

// The wire is direct, and runs between two of the services in this one's circle.
spec fn is_inside(sketch: Sketch, service: ServiceId, wire: Wire) -> Bool {
  (from, to) = (sketch.home(wire.route.from), sketch.home(wire.route.to))
  sketch.wires.has(wire)
    and wire.plan != :decoupled
    and from != to
    and are_in_one_circle(wiring(sketch), service, from)
    and are_in_one_circle(wiring(sketch), service, to)
}

// These wires have been decoupled, and nothing else has changed.
spec fn is_outcome(before: Sketch, wires: [Wire], now: Sketch) -> Bool {
  identical(now.boxes, before.boxes)
    and identical(now.operations, before.operations)
    and identical(now.services, before.services)
    and now.wires.size == before.wires.size
    and every at, wire in before.wires {
      now.wires[at] == if wires.has(wire) { Wire { ..wire, plan: :decoupled } } else { wire }
    }
}

// The services of this one's circle are now in a circle only where fixed wires alone make one.
spec fn is_opened(before: Sketch, service: ServiceId, now: Sketch) -> Bool {
  every a: ServiceId {
    every b: ServiceId {
      if are_in_one_circle(wiring(before), service, a) and are_in_one_circle(wiring(now), a, b) {
        are_in_one_circle(fixed_wiring(before), a, b)
      }
    }
  }
}

// If this one wire were direct again, it would close a circle that fixed wires don't.
spec fn is_needed(before: Sketch, wire: Wire, now: Sketch) -> Bool {
  (from, to) = (before.home(wire.route.from), before.home(wire.route.to))
  reaches(wiring(now), to, from) and not are_in_one_circle(fixed_wiring(before), from, to)
}

// What to do about the circle that this service is in.
pub fn Opening.of(sketch: Sketch, service: ServiceId) -> Opening {
  claim every wire in result.wires {
    is_inside(sketch, service, wire) and not is_fixed(sketch, wire)
  }

  claim is_outcome(sketch, result.wires, result.after)
  claim is_opened(sketch, service, result.after)
  claim every wire in result.wires { is_needed(sketch, wire, result.after) }
  claim every wire: Wire {
    result.fixed.has(wire)
      == (is_inside(sketch, service, wire)
        and is_fixed(sketch, wire)
        and reaches(fixed_wiring(sketch), sketch.home(wire.route.to), sketch.home(wire.route.from)))
  }

  (circle, fixed) = (circle_of(sketch, service), fixed_network(sketch))
  inside = wires_among(sketch, circle)
  is_smallest = circle.size <= most_searched
  turns = turns_of(sketch, inside, knots(circle.keys(), fixed), is_smallest)
  prove every wire: Wire { inside.has(wire) == is_inside(sketch, service, wire) }
  loose = inside.filter(wire => not is_fixed(sketch, wire))
  kept = keep_open(sketch, fixed, loose, turns)
  wires = loose.filter(wire => not kept.has(ends(sketch, wire)))
  after = decoupled(sketch, wires)

  // No fixed wire was decoupled before, and none is now, so all that was kept is still there.
  prove every wire in sketch.wires {
    if is_fixed(sketch, wire) { wire.is_direct() and not wires.has(wire) }
  }

  proof opens_the_circle(sketch, service, kept, wires, after)
  proof needs_each_wire(sketch, kept, wires, after)
  Opening { wires, after, fixed: knotted(sketch, inside, fixed), is_smallest }
}

fn circle_of(sketch: Sketch, service: ServiceId) -> Set<ServiceId> {
  claim every id: ServiceId {
    result.has(id) == are_in_one_circle(wiring(sketch), service, id)
  }

  edges = reach.dependencies(sketch)
  proof reach.reaches_all(edges, wiring(sketch))
  proof reach.reaches_all(wiring(sketch), edges)
  Network.of(edges).circle_of(service)
}

fn fixed_network(sketch: Sketch) -> Network {
  claim result.edges == fixed_wiring(sketch)

  Network.of(sketch.wires.filter(wire => is_fixed(sketch, wire)).map(wire => ends(sketch, wire)))
}

// The direct wires from one of these services to another.
fn wires_among(sketch: Sketch, services: Set<ServiceId>) -> List<Wire> {
  claim every wire: Wire {
    spec (from, to) = (sketch.home(wire.route.from), sketch.home(wire.route.to))
    result.has(wire)
      == (sketch.wires.has(wire)
        and wire.is_direct()
        and from != to
        and services.has(from)
        and services.has(to))
  }

  sketch.wires.filter(wire => {
    edge = ends(sketch, wire)
    wire.is_direct() and edge.from != edge.to and services.has(edge.from) and services.has(edge.to)
  })
}

// Those of these wires that are in a circle of fixed wires.
fn knotted(sketch: Sketch, wires: [Wire], fixed: Network) -> List<Wire> {
  claim every wire: Wire {
    result.has(wire)
      == (wires.has(wire)
        and is_fixed(sketch, wire)
        and reaches(fixed.edges, sketch.home(wire.route.to), sketch.home(wire.route.from)))
  }

  wires.filter(wire => {
    edge = ends(sketch, wire)
    is_fixed(sketch, wire) and fixed.needs(edge.to).has(edge.from)
  })
}

fn decoupled(sketch: Sketch, wires: [Wire]) -> Sketch {
  proved require every wire in wires { sketch.wires.has(wire) and not is_fixed(sketch, wire) }
  claim is_outcome(sketch, wires, result)

  var after = copy sketch
  routes = wires.map(wire => wire.route)
  after.set_plan(routes, :decoupled)
  after
}

// The dependencies that these wires make, sorted by their turns.
fn in_turn(sketch: Sketch, wires: [Wire], turns: Turns) -> List<Dependency> {
  claim every wire in wires { result.has(ends(sketch, wire)) }
  claim every edge in result {
    any wire in wires { ends(sketch, wire) == edge }
  }

  Set.of(wires.map(wire => ends(sketch, wire))).keys().sorted_by(edge => turns[edge])
}

spec fn has_no_new_circle(fixed: [Dependency], kept: [Dependency]) -> Bool {
  every a: ServiceId {
    every b: ServiceId {
      if are_in_one_circle(kept, a, b) { are_in_one_circle(fixed, a, b) }
    }
  }
}

spec fn would_close(fixed: [Dependency], kept: [Dependency], edge: Dependency) -> Bool {
  reaches(kept, edge.to, edge.from) and not reaches(fixed, edge.from, edge.to)
}

// Adds the loose wires' dependencies to the fixed ones, but none that would make a circle or
// enlarge one. Their order decides only how many are left out, so it needs no proof.
fn keep_open(sketch: Sketch, fixed: Network, loose: [Wire], turns: Turns) -> List<Dependency> {
  proved require fixed.edges == fixed_wiring(sketch), every wire in loose { sketch.wires.has(wire) }
  claim every wire in sketch.wires {
    if is_fixed(sketch, wire) { result.has(ends(sketch, wire)) }
  }

  claim every edge in result {
    any wire in sketch.wires {
      ends(sketch, wire) == edge and (is_fixed(sketch, wire) or loose.has(wire))
    }
  }

  claim has_no_new_circle(fixed.edges, result)
  claim every wire in loose {
    result.has(ends(sketch, wire)) or would_close(fixed.edges, result, ends(sketch, wire))
  }

  wanted = in_turn(sketch, loose, turns)
  spec homes = sketch.boxes.values().map(box => box.home)
  prove every wire in sketch.wires {
    homes.has(sketch.home(wire.route.from)) and homes.has(sketch.home(wire.route.to))
  }

  prove reach.are_within(wanted, homes)
  var kept = copy fixed
  for done, edge in wanted {
    invariant every it in fixed.edges { kept.edges.has(it) }
    invariant every it in kept.edges { fixed.edges.has(it) or wanted.has(it) }
    invariant has_no_new_circle(fixed.edges, kept.edges)
    invariant every it in wanted[..done] {
      kept.edges.has(it) or would_close(fixed.edges, kept.edges, it)
    }

    spec before = kept.edges
    proof reach.reaches_all(fixed.edges, before)
    if kept.needs(edge.to).has(edge.from) and not kept.needs(edge.from).has(edge.to) { continue }
    kept.add(edge)
    proof reach.reaches_all(before, kept.edges)
    prove every a: ServiceId {
      every b: ServiceId {
        if are_in_one_circle(kept.edges, a, b) { are_in_one_circle(before, a, b) }
      }
    } by {
      reach.makes_no_circle(homes, before, edge, kept.edges, a, b)
    }
  }

  kept.edges
}

// Numbers the services from 0. Those that fixed wires alone put in a circle share a number.
fn knots(services: [ServiceId], fixed: Network) -> Map<ServiceId, Int> {
  var numbers = Map<ServiceId, Int>(), count = 0
  for id in services.sorted() {
    if numbers.has(id) { continue }
    for member in fixed.circle_of(id) { numbers[member] = count }
    count += 1
  }

  numbers
}

type Turns = Map<Dependency, (Bool, Int, Int)>

// Says which dependencies to try to keep first: those that run forward once the knots are lined up,
// and then those that would cost the most to cut.
fn turns_of(sketch: Sketch, wires: [Wire], knots: Map<ServiceId, Int>, is_searched: Bool) -> Turns {
  count = Set.of(knots.values()).size
  var costs = List.filled(count, List.filled(count, Cost {}))
  for wire in wires {
    edge = ends(sketch, wire)
    (from, to) = (knots[edge.from], knots[edge.to])
    cost = Cost { fixed: if is_fixed(sketch, wire) { 1 } else { 0 }, wires: 1, traffic: wire.rate }
    if from != to { costs[from][to] = costs[from][to].plus(cost) }
  }

  line = if is_searched { lineup.best(costs) } else { lineup.quick(costs) }
  places = Map.of(List.filled_by(count, at => at), at => (line[at], at))
  Map.of(wires.map(wire => ends(sketch, wire)), edge => {
    (from, to) = (knots[edge.from], knots[edge.to])
    is_backward = places[from] > places[to]
    (edge, (is_backward, -costs[from][to].wires, -costs[from][to].traffic))
  })
}
