// The wires to decouple so that a circle's services can leave one at a time.
import ./lineup { Cost }
import ./reach { Dependency, Network }
import ./sketch { ServiceId, Sketch, Wire }

// The smallest set is searched for in a circle of up to this many services.
const most_searched = 10

pub data Opening {
  wires: List<Wire>,  // Those to decouple.
  after: Sketch,      // The sketch once they have been.
  fixed: List<Wire>,  // Those between services that fixed wires alone put in a circle.
  is_smallest: Bool,  // No set has fewer wires, or as few and less traffic.
}

// The wire is kept direct, or has both ends in one operation.
pub fn is_fixed(sketch: Sketch, wire: Wire) -> Bool {
  // The claims below are written in terms of this, so it has one of its own.
  claim result
    == (wire.plan == :keep_direct or any _, operation in sketch.operations {
      operation.members.has(wire.route.from) and operation.members.has(wire.route.to)
    })

  wire.plan == :keep_direct or sketch.is_tied(wire.route)
}

fn ends(sketch: Sketch, wire: Wire) -> Dependency {
  Dependency { from: sketch.home(wire.route.from), to: sketch.home(wire.route.to) }
}

// What to do about the circle that this service is in.
pub fn Opening.of(sketch: Sketch, service: ServiceId) -> Opening {
  circle = Network.of(reach.dependencies(sketch)).circle_of(service)
  inner = sketch.wires.filter(wire => {
    edge = ends(sketch, wire)
    wire.is_direct() and edge.from != edge.to and circle.has(edge.from) and circle.has(edge.to)
  })

  fixed = Network.of(sketch.wires.filter(it => is_fixed(sketch, it)).map(it => ends(sketch, it)))
  loose = inner.filter(wire => not is_fixed(sketch, wire))
  is_smallest = circle.size <= most_searched
  turns = turns_of(sketch, inner, knots(circle.keys(), fixed), is_smallest)
  wanted = Set.of(loose.map(wire => ends(sketch, wire))).keys().sorted_by(edge => turns[edge])
  refused = refuse_circles(fixed, wanted)
  wires = loose.filter(wire => refused.has(ends(sketch, wire)))

  var after = copy sketch
  after.set_plan(wires.map(wire => wire.route), :decoupled)
  Opening {
    wires,
    after,
    fixed: inner.filter(wire => {
      edge = ends(sketch, wire)
      is_fixed(sketch, wire) and fixed.needs(edge.to).has(edge.from)
    }),
    is_smallest,
  }
}

// Numbers the services from 0. Those that fixed wires alone put in a circle share a number.
fn knots(services: [ServiceId], fixed: Network) -> Map<ServiceId, Int> {
  var numbers = Map<ServiceId, Int>(), count = 0
  for id in services.sorted() {
    if numbers.has(id) { continue }
    for member in fixed.circle_of(id) { numbers[member] = count }
    count += 1
  }

  numbers
}

// Says which dependencies to try to keep first: those that run forward once the knots are lined up,
// and then those that would cost the most to cut.
fn turns_of(
  sketch: Sketch,
  wires: [Wire],
  knots: Map<ServiceId, Int>,
  is_searched: Bool,
) -> Map<Dependency, (Bool, Int, Int)> {
  count = Set.of(knots.values()).size
  var costs = List.filled(count, List.filled(count, Cost {}))
  for wire in wires {
    edge = ends(sketch, wire)
    (from, to) = (knots[edge.from], knots[edge.to])
    cost = Cost { fixed: if is_fixed(sketch, wire) { 1 } else { 0 }, wires: 1, traffic: wire.rate }
    if from != to { costs[from][to] = costs[from][to].plus(cost) }
  }

  line = if is_searched { lineup.best(costs) } else { lineup.quick(costs) }
  places = Map.of(List.filled_by(count, at => at), at => (line[at], at))
  Map.of(wires.map(wire => ends(sketch, wire)), edge => {
    (from, to) = (knots[edge.from], knots[edge.to])
    is_backward = places[from] > places[to]
    (edge, (is_backward, -costs[from][to].wires, -costs[from][to].traffic))
  })
}

// Adds the dependencies in turn, and returns those that were left out because they'd have made a
// circle or enlarged one.
fn refuse_circles(fixed: Network, wanted: [Dependency]) -> Set<Dependency> {
  var kept = copy fixed, refused = Set<Dependency>()
  for edge in wanted {
    if kept.needs(edge.to).has(edge.from) and not kept.needs(edge.from).has(edge.to) {
      refused.add(edge)
    } else {
      kept.add(edge)
    }
  }

  refused
}
