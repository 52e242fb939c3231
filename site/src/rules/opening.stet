// The wires to decouple so that a circle's services can leave one at a time.
import ./reach { Dependency, Network }
import ./sketch { ServiceId, Sketch, Wire }

pub data Opening {
  wires: List<Wire>,  // Those to decouple.
  after: Sketch,      // The sketch once they have been.
  fixed: List<Wire>,  // Those between services that fixed wires alone put in a circle.
}

// The wire is kept direct, or has both ends in one operation.
pub fn is_fixed(sketch: Sketch, wire: Wire) -> Bool {
  // The claims below are written in terms of this, so it has one of its own.
  claim result
    == (wire.plan == :keep_direct or any _, operation in sketch.operations {
      operation.members.has(wire.route.from) and operation.members.has(wire.route.to)
    })

  wire.plan == :keep_direct or sketch.is_tied(wire.route)
}

fn ends(sketch: Sketch, wire: Wire) -> Dependency {
  Dependency { from: sketch.home(wire.route.from), to: sketch.home(wire.route.to) }
}

// What to do about the circle that this service is in.
pub fn Opening.of(sketch: Sketch, service: ServiceId) -> Opening {
  circle = Network.of(reach.dependencies(sketch)).circle_of(service)
  inner = sketch.wires.filter(wire => {
    edge = ends(sketch, wire)
    wire.is_direct() and edge.from != edge.to and circle.has(edge.from) and circle.has(edge.to)
  })

  fixed = Network.of(sketch.wires.filter(it => is_fixed(sketch, it)).map(it => ends(sketch, it)))
  loose = inner.filter(wire => not is_fixed(sketch, wire))
  refused = refuse_circles(fixed, Set.of(loose.map(wire => ends(sketch, wire))).keys())
  wires = loose.filter(wire => refused.has(ends(sketch, wire)))

  var after = copy sketch
  after.set_plan(wires.map(wire => wire.route), :decoupled)
  Opening {
    wires,
    after,
    fixed: inner.filter(wire => {
      edge = ends(sketch, wire)
      is_fixed(sketch, wire) and fixed.needs(edge.to).has(edge.from)
    }),
  }
}

// Adds the dependencies in turn, and returns those that were left out because they'd have made a
// circle or enlarged one.
fn refuse_circles(fixed: Network, wanted: [Dependency]) -> Set<Dependency> {
  var kept = copy fixed, refused = Set<Dependency>()
  for edge in wanted {
    if kept.needs(edge.to).has(edge.from) and not kept.needs(edge.from).has(edge.to) {
      refused.add(edge)
    } else {
      kept.add(edge)
    }
  }

  refused
}
