// The extraction order, with what a team would want to know about each of its steps.
import ./cuts
import ./order
import ./reach { Dependency }
import ./sketch { ServiceId, Sketch, Wire, monolith }

pub data Strand { dependency: Dependency, rate: Int }

pub data Stage {
  services: List<ServiceId>,
  needs: List<ServiceId>,  // The services of earlier steps that it depends on directly.
  newly_cut: List<Wire>,   // The wires that start to cross the network at this step.
  strands: List<Strand>,   // The dependencies that make it a circle, with the lightest first.
}

pub fn stages(sketch: Sketch) -> List<Stage> {
  edges = reach.dependencies(sketch)
  var uncut = cuts.crossing_wires(sketch), found = List<Stage>()
  for services in order.extraction_order(sketch) {
    outgoing = edges.filter(edge => services.has(edge.from))
    needs = Set.of(outgoing.map(edge => edge.to).filter(id => not services.has(id))).keys()
    strands = outgoing.filter(edge => services.has(edge.to)).map(edge => strand(sketch, edge))

    // The monolith never leaves, so a wire is cut when a service at either of its ends does.
    leaving = services.filter(id => id != monolith)
    newly_cut = uncut.filter(wire => touches(sketch, wire, leaving))
    uncut.retain(wire => not touches(sketch, wire, leaving))
    found.push(Stage { services, needs, newly_cut, strands: strands.sorted_by(it => it.rate) })
  }

  found
}

fn touches(sketch: Sketch, wire: Wire, services: [ServiceId]) -> Bool {
  services.has(sketch.home(wire.route.from)) or services.has(sketch.home(wire.route.to))
}

fn strand(sketch: Sketch, dependency: Dependency) -> Strand {
  wires = sketch.wires.filter(wire => {
    sketch.home(wire.route.from) == dependency.from and sketch.home(wire.route.to) == dependency.to
  })

  Strand { dependency, rate: cuts.total_rate(wires) }
}
