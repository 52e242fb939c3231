// The extraction order, with what a team would want to know about each of its steps.
import ./cuts
import ./order
import ./reach { Dependency }
import ./sketch { ServiceId, Sketch, Wire, monolith }

part proofs/plan

pub data Strand { dependency: Dependency, rate: Int }

pub data Stage {
  services: List<ServiceId>,
  needs: List<ServiceId>,  // The services of earlier steps that it depends on directly.
  newly_cut: List<Wire>,   // The wires that start to cross the network at this step.
  strands: List<Strand>,   // The dependencies that make it a circle, with the lightest first.
}

// The events and copies that have to be in place before this stage.
pub fn Stage.work(self) -> List<Wire> {
  claim result == @newly_cut.filter(wire => wire.plan == :decoupled)

  @newly_cut.filter(wire => not wire.is_direct())
}

pub spec fn steps_of(stages: [Stage]) -> [order.Step] { stages.map(stage => stage.services) }

spec fn is_cut_by(sketch: Sketch, stage: Stage, wire: Wire) -> Bool {
  sketch.wires.has(wire) and order.is_cut_by(sketch, stage.services, wire)
}

spec fn are_needs_of(sketch: Sketch, services: [ServiceId], needs: [ServiceId]) -> Bool {
  every id: ServiceId {
    needs.has(id)
      == (not services.has(id) and any wire in sketch.wires {
        wire.is_direct()
          and services.has(sketch.home(wire.route.from))
          and sketch.home(wire.route.to) == id
      })
  }
}

// This is what the Order tab and the Markdown plan show.
pub fn stages(sketch: Sketch) -> List<Stage> {
  claim order.keeps_circles_together(sketch, steps_of(result))
  claim order.groups_only_circles(sketch, steps_of(result))
  claim order.lists_each_once(sketch, steps_of(result))
  claim order.puts_needs_first(sketch, steps_of(result))
  claim order.puts_monolith_late(sketch, steps_of(result))
  claim order.puts_easiest_first(sketch, steps_of(result))

  // The rate that a stage prints is the one that it was chosen by.
  claim every at, stage in result {
    stage.newly_cut.sum(wire => Int(wire.rate))
      == order.rate_after(sketch, steps_of(result)[..at], stage.services)
  }

  // A crossing wire is cut at the first stage in which one of its ends leaves, and at no other.
  claim every at, stage in result {
    every wire: Wire {
      stage.newly_cut.has(wire)
        == (is_cut_by(sketch, stage, wire)
          and every earlier in result[..at] { not is_cut_by(sketch, earlier, wire) })
    }
  }

  // A stage says that it depends on just the services outside it that it has a direct wire to.
  claim every stage in result { are_needs_of(sketch, stage.services, stage.needs) }

  edges = reach.dependencies(sketch)
  var uncut = cuts.crossing_wires(sketch), found = List<Stage>()
  spec crossing = uncut
  steps = order.extraction_order(sketch)
  for done, services in steps {
    invariant found.size == done and every at in 0..done { found[at].services == steps[at] }
    invariant every wire: Wire {
      uncut.has(wire)
        == (sketch.wires.has(wire)
          and sketch.home(wire.route.from) != sketch.home(wire.route.to)
          and every earlier in found { not is_cut_by(sketch, earlier, wire) })
    }

    invariant every at, stage in found {
      every wire: Wire {
        stage.newly_cut.has(wire)
          == (is_cut_by(sketch, stage, wire)
            and every earlier in found[..at] { not is_cut_by(sketch, earlier, wire) })
      }
    }

    invariant every at, stage in found {
      stage.newly_cut.sum(wire => Int(wire.rate))
        == order.rate_after(sketch, steps[..at], stage.services)
    }

    invariant identical(uncut, crossing.filter(wire => is_spared(sketch, steps[..done], wire)))

    invariant every stage in found { are_needs_of(sketch, stage.services, stage.needs) }

    needs = needs_of(sketch, services)
    inner = edges.filter(edge => services.has(edge.from) and services.has(edge.to))
    strands = inner.map(edge => strand(sketch, edge))

    // The monolith never leaves, so a wire is cut when a service at either of its ends does.
    leaving = services.filter(id => id != monolith)
    newly_cut = uncut.filter(wire => touches(sketch, wire, leaving))
    proof cuts_at_its_rate(sketch, crossing, steps[..done], services, leaving)
    prove identical(
      newly_cut,
      crossing
        .filter(wire => is_spared(sketch, steps[..done], wire))
        .filter(wire => touches(sketch, wire, leaving)),
    )
    prove newly_cut.sum(wire => Int(wire.rate)) == order.rate_after(sketch, steps[..done], services)
    uncut.retain(wire => not touches(sketch, wire, leaving))
    proof leaves_the_rest(sketch, crossing, steps[..done], steps[..done + 1], leaving)
    prove identical(uncut, crossing.filter(wire => is_spared(sketch, steps[..done + 1], wire)))
    found.push(Stage { services, needs, newly_cut, strands: strands.sorted_by(it => it.rate) })
  }

  prove steps_of(found) == steps
  prove identical(steps_of(found), steps[..])
  found
}

fn needs_of(sketch: Sketch, services: [ServiceId]) -> List<ServiceId> {
  claim are_needs_of(sketch, services, result)

  outgoing =
    sketch.wires.filter(wire => wire.is_direct() and services.has(sketch.home(wire.route.from)))
  Set.of(outgoing.map(wire => sketch.home(wire.route.to)).filter(id => not services.has(id))).keys()
}

fn touches(sketch: Sketch, wire: Wire, services: [ServiceId]) -> Bool {
  services.has(sketch.home(wire.route.from)) or services.has(sketch.home(wire.route.to))
}

fn strand(sketch: Sketch, dependency: Dependency) -> Strand {
  wires = sketch.wires.filter(wire => {
    wire.is_direct()
      and sketch.home(wire.route.from) == dependency.from
      and sketch.home(wire.route.to) == dependency.to
  })

  Strand { dependency, rate: cuts.total_rate(wires) }
}
