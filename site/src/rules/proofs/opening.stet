part of opening

// What's left are the dependencies of the direct wires that weren't listed.
proof fn wiring_after(sketch: Sketch, wires: [Wire], after: Sketch) {
  require is_outcome(sketch, wires, after)
  claim every wire in sketch.wires {
    if wire.is_direct() and not wires.has(wire) { wiring(after).has(ends(sketch, wire)) }
  }

  claim every edge in wiring(after) {
    any wire in sketch.wires {
      wire.is_direct() and not wires.has(wire) and ends(sketch, wire) == edge
    }
  }
}

proof fn opens_the_circle(
  sketch: Sketch,
  service: ServiceId,
  kept: List<Dependency>,
  wires: [Wire],
  after: Sketch,
) {
  require Int.min_value() <= service <= Int.max_value()
  require is_outcome(sketch, wires, after), has_no_new_circle(fixed_wiring(sketch), kept)
  require every wire in sketch.wires {
    if is_inside(sketch, service, wire) { wires.has(wire) or kept.has(ends(sketch, wire)) }
  }

  claim is_opened(sketch, service, after)

  spec (was, now) = (wiring(sketch), wiring(after))
  spec homes = sketch.boxes.values().map(box => box.home)
  wiring_after(sketch, wires, after)
  prove every wire in sketch.wires {
    homes.has(sketch.home(wire.route.from)) and homes.has(sketch.home(wire.route.to))
  }

  prove every a: ServiceId {
    every b: ServiceId {
      if are_in_one_circle(was, service, a) and are_in_one_circle(now, a, b) {
        are_in_one_circle(kept, a, b)
      }
    }
  } by {
    reach.circle_stays_inside(homes, was, now, kept, service, a, b)
  }
}

proof fn needs_each_wire(sketch: Sketch, kept: [Dependency], wires: [Wire], after: Sketch) {
  require is_outcome(sketch, wires, after)
  require every edge in kept {
    any wire in sketch.wires {
      wire.is_direct() and not wires.has(wire) and ends(sketch, wire) == edge
    }
  }

  require every wire in wires { would_close(fixed_wiring(sketch), kept, ends(sketch, wire)) }
  claim every wire in wires { is_needed(sketch, wire, after) }

  reach.reaches_all(kept, wiring(after))
}
