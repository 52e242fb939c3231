// What `extraction_order` promises, said apart from how it works that out.
part of order

// Each of these services has a direct wire to the next, and the last has one to the first.
spec fn is_circle(sketch: Sketch, circle: [ServiceId]) -> Bool {
  circle.size > 1
    and (every at in 1..circle.size { depends_on(sketch, circle[at - 1], circle[at]) })
    and depends_on(sketch, circle[circle.size - 1], circle[0])
}

spec fn depends_on(sketch: Sketch, from: ServiceId, to: ServiceId) -> Bool {
  any wire in sketch.wires {
    wire.is_direct() and sketch.home(wire.route.from) == from and sketch.home(wire.route.to) == to
  }
}

// Services in a dependency circle are always listed together.
spec fn keeps_circles_together(sketch: Sketch, steps: [Step]) -> Bool {
  every circle: List<ServiceId> {
    if is_circle(sketch, circle) {
      every step in steps {
        every at in 0..circle.size {
          step.services.has(circle[at]) == step.services.has(circle[0])
        }
      }
    }
  }
}

// Services share a step only if each of them depends on all the others.
spec fn groups_only_circles(sketch: Sketch, steps: [Step]) -> Bool {
  every step in steps {
    every a in step.services {
      every b in step.services { reach.reaches(reach.wiring(sketch), a, b) }
    }
  }
}

// Every service that holds a box is listed once, nothing else is, and no step is empty.
spec fn lists_each_once(sketch: Sketch, steps: [Step]) -> Bool {
  (every _, box in sketch.boxes {
    any step in steps { step.services.has(box.home) }
  })
    and (every step in steps {
      every id in step.services {
        any _, box in sketch.boxes { box.home == id }
      }
    })
    and (every step in steps {
      not step.services.is_empty() and step.services.all_distinct(id => id)
    })
    and every later in 0..steps.size {
      every earlier in 0..later {
        every id in steps[earlier].services { not steps[later].services.has(id) }
      }
    }
}

// No service comes before one that it depends on.
spec fn puts_needs_first(sketch: Sketch, steps: [Step]) -> Bool {
  every wire in sketch.wires {
    every later in 0..steps.size {
      every earlier in 0..later {
        not (wire.is_direct()
          and steps[earlier].services.has(sketch.home(wire.route.from))
          and steps[later].services.has(sketch.home(wire.route.to)))
      }
    }
  }
}

// Only services that depend on the monolith, directly or through others, come after it.
spec fn puts_monolith_late(sketch: Sketch, steps: [Step]) -> Bool {
  every later in 0..steps.size {
    every earlier in 0..later {
      if steps[earlier].services.has(monolith) {
        every id in steps[later].services { reach.reaches(reach.wiring(sketch), id, monolith) }
      }
    }
  }
}

// The wire crosses a boundary, and a service at one of its ends leaves the monolith in this step.
spec fn is_cut_by(sketch: Sketch, step: [ServiceId], wire: Wire) -> Bool {
  (from, to) = (sketch.home(wire.route.from), sketch.home(wire.route.to))
  from != to and ((from != monolith and step.has(from)) or (to != monolith and step.has(to)))
}

// A step would be the first to cut the wire, if it came straight after these.
spec fn is_first_cut(sketch: Sketch, earlier: [Step], step: [ServiceId], wire: Wire) -> Bool {
  is_cut_by(sketch, step, wire) and every it in earlier { not is_cut_by(sketch, it.services, wire) }
}

spec fn rate_after(sketch: Sketch, earlier: [Step], step: [ServiceId]) -> Int {
  sketch.wires.filter(wire => is_first_cut(sketch, earlier, step, wire)).sum(wire => Int(wire.rate))
}

// These steps have all that this one depends on, and it isn't the monolith's, which has to wait.
spec fn could_follow(sketch: Sketch, earlier: [Step], step: [ServiceId]) -> Bool {
  not step.has(monolith) and every wire in sketch.wires {
    spec (from, to) = (sketch.home(wire.route.from), sketch.home(wire.route.to))
    if wire.is_direct() and step.has(from) {
      step.has(to) or any it in earlier { it.services.has(to) }
    }
  }
}

spec fn is_no_harder(
  sketch: Sketch,
  earlier: [Step],
  step: [ServiceId],
  other: [ServiceId],
) -> Bool {
  step.size < other.size
    or (step.size == other.size
      and rate_after(sketch, earlier, step) <= rate_after(sketch, earlier, other))
}

// No step goes ahead of a smaller one that could have gone instead, or a quieter one of its size.
spec fn puts_easiest_first(sketch: Sketch, steps: [Step]) -> Bool {
  every later in 0..steps.size {
    every at in 0..later {
      if could_follow(sketch, steps[..at], steps[later].services) {
        is_no_harder(sketch, steps[..at], steps[at].services, steps[later].services)
      }
    }
  }
}

// The rate that a step prints is the one that it was chosen by.
spec fn prints_its_rates(sketch: Sketch, steps: [Step]) -> Bool {
  every at, step in steps {
    step.newly_cut.sum(wire => Int(wire.rate)) == rate_after(sketch, steps[..at], step.services)
  }
}

// A crossing wire is cut at the first step in which one of its ends leaves, and at no other.
spec fn cuts_each_wire_once(sketch: Sketch, steps: [Step]) -> Bool {
  every at, step in steps {
    every wire: Wire {
      step.newly_cut.has(wire)
        == (sketch.wires.has(wire) and is_first_cut(sketch, steps[..at], step.services, wire))
    }
  }
}

// A step says that it depends on just the services outside it that it has a direct wire to.
spec fn are_needs_of(sketch: Sketch, services: [ServiceId], needs: [ServiceId]) -> Bool {
  every id: ServiceId {
    needs.has(id)
      == (not services.has(id) and any wire in sketch.wires {
        wire.is_direct()
          and services.has(sketch.home(wire.route.from))
          and sketch.home(wire.route.to) == id
      })
  }
}
