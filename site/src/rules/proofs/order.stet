part of order

// What the functions that make the order know of each other's answers.

spec fn are_crossing(sketch: Sketch, wires: [Wire]) -> Bool {
  is_permutation(wires, sketch.wires.filter(wire => cuts.crosses(sketch, wire)))
}

spec fn are_the_services(sketch: Sketch, services: [ServiceId]) -> Bool {
  services.all_distinct(id => id)
    and (every _, box in sketch.boxes { services.has(box.home) })
    and every id in services {
      any _, box in sketch.boxes { box.home == id }
    }
}

spec fn are_dependencies(sketch: Sketch, edges: [Dependency]) -> Bool {
  (every wire in sketch.wires {
    spec (from, to) = (sketch.home(wire.route.from), sketch.home(wire.route.to))
    from == to or not wire.is_direct() or edges.has(Dependency { from, to })
  }) and every edge in edges { reach.wiring(sketch).has(edge) }
}

spec fn lead_out_to(edges: [Dependency], services: [ServiceId], needs: [ServiceId]) -> Bool {
  every id: ServiceId {
    needs.has(id)
      == (not services.has(id) and any edge in edges { services.has(edge.from) and edge.to == id })
  }
}

// Each group is all the services of one circle, or one that's in none. Those that are done are in
// a group, and none is in two.
spec fn are_grouped(
  services: [ServiceId],
  edges: [Dependency],
  done: [ServiceId],
  groups: [List<ServiceId>],
) -> Bool {
  (every id in done {
    any group in groups { group.has(id) }
  })
    and (every group in groups { not group.is_empty() and group.all_distinct(id => id) })
    and (every group in groups {
      every a in group {
        every b: ServiceId {
          group.has(b) == (services.has(b) and reach.are_in_one_circle(edges, a, b))
        }
      }
    })
    and every later in 0..groups.size {
      every earlier in 0..later {
        every id in groups[earlier] { not groups[later].has(id) }
      }
    }
}

// No step leaves out a service that's in a circle with one of its own.
spec fn have_whole_circles(sketch: Sketch, steps: [Step]) -> Bool {
  every step in steps {
    every a in step.services {
      every _, box in sketch.boxes {
        if reach.are_in_one_circle(reach.wiring(sketch), a, box.home) {
          step.services.has(box.home)
        }
      }
    }
  }
}

spec fn are_unordered_steps(sketch: Sketch, steps: [Step]) -> Bool {
  lists_each_once(sketch, steps)
    and groups_only_circles(sketch, steps)
    and have_whole_circles(sketch, steps)
    and (every step in steps { are_needs_of(sketch, step.services, step.needs) })
    and every step in steps {
      is_permutation(
        step.newly_cut,
        sketch.wires.filter(it => is_cut_by(sketch, step.services, it)),
      )
    }
}

spec fn has_gone(earlier: [Step], id: ServiceId) -> Bool {
  any step in earlier { step.services.has(id) }
}

spec fn is_ready(earlier: [Step], step: Step) -> Bool {
  not step.services.is_empty()
    and not has_gone(earlier, step.services[0])
    and every id in step.needs { has_gone(earlier, id) }
}

// The step has just the wires that it would be the first to cut after these, and so their rate.
spec fn has_first_cuts(sketch: Sketch, earlier: [Step], step: Step) -> Bool {
  step.newly_cut.sum(wire => Int(wire.rate)) == rate_after(sketch, earlier, step.services)
    and every wire: Wire {
      step.newly_cut.has(wire)
        == (sketch.wires.has(wire) and is_first_cut(sketch, earlier, step.services, wire))
    }
}

spec fn is_one_of(steps: [Step], step: Step) -> Bool {
  any it in steps {
    identical(it.services, step.services) and identical(it.needs, step.needs)
  }
}

spec fn are_ready_steps(sketch: Sketch, steps: [Step], earlier: [Step], ready: [Step]) -> Bool {
  (every step in ready {
    is_one_of(steps, step) and is_ready(earlier, step) and has_first_cuts(sketch, earlier, step)
  })
    and every step in steps {
      if is_ready(earlier, step) { is_one_of(ready, step) }
    }
}

spec fn goes_next(sketch: Sketch, steps: [Step], earlier: [Step], next: Step) -> Bool {
  is_one_of(steps, next)
    and is_ready(earlier, next)
    and has_first_cuts(sketch, earlier, next)
    and every other in steps {
      if is_ready(earlier, other) and not other.services.has(monolith) {
        not next.services.has(monolith)
          and is_no_harder(sketch, earlier, next.services, other.services)
      }
    }
}

spec fn is_chosen_from(sketch: Sketch, steps: [Step], order: [Step]) -> Bool {
  every at in 0..order.size { goes_next(sketch, steps, order[..at], order[at]) }
}

// The services are grouped into steps.

proof fn adds_a_group(
  services: [ServiceId],
  edges: [Dependency],
  done: Int,
  groups: [List<ServiceId>],
  group: List<ServiceId>,
) {
  require 0 <= done < services.size, are_grouped(services, edges, services[..done], groups)
  require every it in groups { not it.has(services[done]) }
  require group.all_distinct(id => id)
  require every id: ServiceId {
    group.has(id) == (services.has(id) and reach.are_in_one_circle(edges, services[done], id))
  }

  claim are_grouped(services, edges, services[..done + 1], groups + [group])

  reach.reaches_is_a_chain(edges)
}

proof fn needs_follow_the_wires(sketch: Sketch, edges: [Dependency], step: Step) {
  require are_dependencies(sketch, edges), lead_out_to(edges, step.services, step.needs)
  claim are_needs_of(sketch, step.services, step.needs)
}

proof fn makes_a_step_of_each(
  sketch: Sketch,
  services: [ServiceId],
  edges: [Dependency],
  groups: [List<ServiceId>],
  steps: [Step],
) {
  require are_the_services(sketch, services), are_dependencies(sketch, edges)
  require are_grouped(services, edges, services, groups), steps.size == groups.size
  require every at, step in steps {
    identical(step.services, groups[at]) and lead_out_to(edges, step.services, step.needs)
  }

  claim lists_each_once(sketch, steps)
  claim groups_only_circles(sketch, steps) and have_whole_circles(sketch, steps)
  claim every step in steps { are_needs_of(sketch, step.services, step.needs) }

  prove every step in steps {
    every id in step.services { services.has(id) }
  }

  reach.reaches_all(edges, reach.wiring(sketch))
  reach.reaches_all(reach.wiring(sketch), edges)
  prove every step in steps { are_needs_of(sketch, step.services, step.needs) } by {
    needs_follow_the_wires(sketch, edges, step)
  }
}

// A step's rate doesn't depend on the order of its wires, or on how many filters they came through.

proof fn narrows(
  wires: [Wire],
  some_wires: [Wire],
  first: fn(Wire) -> Bool,
  second: fn(Wire) -> Bool,
  both: fn(Wire) -> Bool,
) {
  require is_permutation(some_wires, wires.filter(first))
  require every it in wires { both(it) == (first(it) and second(it)) }
  claim is_permutation(some_wires.filter(second), wires.filter(both))

  permutation_filter(some_wires, wires.filter(first), second)
}

proof fn keeps_its_cuts(
  sketch: Sketch,
  crossing: [Wire],
  services: [ServiceId],
  own: Set<ServiceId>,
) {
  require are_crossing(sketch, crossing), every id: ServiceId { own.has(id) == services.has(id) }
  claim is_permutation(
    crossing.filter(wire => is_cut(sketch, own, wire)),
    sketch.wires.filter(wire => is_cut_by(sketch, services, wire)),
  )

  narrows(
    sketch.wires,
    crossing,
    wire => cuts.crosses(sketch, wire),
    wire => is_cut(sketch, own, wire),
    wire => is_cut_by(sketch, services, wire),
  )
}

proof fn keeps_first_cuts(sketch: Sketch, earlier: [Step], gone: Set<ServiceId>, step: Step) {
  require every id: ServiceId { gone.has(id) == has_gone(earlier, id) }
  require is_permutation(
    step.newly_cut,
    sketch.wires.filter(it => is_cut_by(sketch, step.services, it)),
  )
  claim has_first_cuts(sketch, earlier, step.once_gone(sketch, gone))

  narrows(
    sketch.wires,
    step.newly_cut,
    it => is_cut_by(sketch, step.services, it),
    it => not is_cut(sketch, gone, it),
    it => is_first_cut(sketch, earlier, step.services, it),
  )
  permutation_sum(
    step.newly_cut.filter(it => not is_cut(sketch, gone, it)),
    sketch.wires.filter(it => is_first_cut(sketch, earlier, step.services, it)),
    it => Int(it.rate),
  )
}

proof fn has_those_gone(earlier: [Step], gone: Set<ServiceId>) {
  require every id: ServiceId {
    gone.has(id) == earlier.flat_map(step => step.services).has(id)
  }

  claim every id: ServiceId { gone.has(id) == has_gone(earlier, id) }
}

proof fn keeps_ready_steps(
  sketch: Sketch,
  steps: [Step],
  earlier: [Step],
  gone: Set<ServiceId>,
  ready: [Step],
) {
  require are_unordered_steps(sketch, steps)
  require every id: ServiceId { gone.has(id) == has_gone(earlier, id) }
  require every step: Step {
    ready.has(step) == (steps.has(step) and is_ready(earlier, step))
  }

  claim are_ready_steps(sketch, steps, earlier, ready.map(step => step.once_gone(sketch, gone)))

  prove every step in ready {
    has_first_cuts(sketch, earlier, step.once_gone(sketch, gone))
  } by {
    keeps_first_cuts(sketch, earlier, gone, step)
  }
}

// Some step is always ready, since a step needs only those that reach fewer services.

spec fn reach_of(sketch: Sketch, id: ServiceId) -> Int {
  sketch.boxes.values().count(box => reach.reaches(reach.wiring(sketch), id, box.home))
}

proof fn need_reaches_fewer(
  sketch: Sketch,
  steps: [Step],
  step: Step,
  id: ServiceId,
  need: ServiceId,
) {
  require are_unordered_steps(sketch, steps),
    steps.has(step),
    step.services.has(id),
    step.needs.has(need)
  claim reach.reaches(reach.wiring(sketch), id, need)
  claim reach_of(sketch, need) < reach_of(sketch, id)
  claim any other in steps { other.services.has(need) }

  spec wiring = reach.wiring(sketch)
  reach.reaches_is_a_chain(wiring)
  prove every wire in sketch.wires {
    if wire.is_direct() {
      reach.reaches(wiring, sketch.home(wire.route.from), sketch.home(wire.route.to))
    }
  }

  prove reach.reaches(wiring, id, need)
  prove any _, box in sketch.boxes { box.home == need }
  prove not reach.reaches(wiring, need, id)
  prove any box in sketch.boxes.values() { box.home == id }
}

// A service that hasn't gone is in a step that's ready, or depends on one.
proof fn leads_to_ready(sketch: Sketch, steps: [Step], earlier: [Step], id: ServiceId) {
  require are_unordered_steps(sketch, steps), every it in earlier { is_one_of(steps, it) }
  require not has_gone(earlier, id), any step in steps { step.services.has(id) }
  claim any step in steps {
    is_ready(earlier, step)
      and every it in step.services { reach.reaches(reach.wiring(sketch), id, it) }
  }

  decreases reach_of(sketch, id)

  spec step = steps[steps.find_where(it => it.services.has(id)) else 0]
  if step.needs.first_where(it => not has_gone(earlier, it)) is some(need) {
    need_reaches_fewer(sketch, steps, step, id, need)
    leads_to_ready(sketch, steps, earlier, need)
    reach.reaches_is_a_chain(reach.wiring(sketch))
  }
}

// Choosing so, until no step is ready, keeps each of the order's rules.

proof fn takes_ready_steps(sketch: Sketch, steps: [Step], order: [Step]) {
  require is_chosen_from(sketch, steps, order)
  claim every step in order { is_one_of(steps, step) }
  claim every at in 0..order.size { is_ready(order[..at], order[at]) }
  claim prints_its_rates(sketch, order) and cuts_each_wire_once(sketch, order)
}

proof fn takes_each_once(sketch: Sketch, steps: [Step], order: [Step]) {
  require are_unordered_steps(sketch, steps), every step in order { is_one_of(steps, step) }
  require every at in 0..order.size { is_ready(order[..at], order[at]) }
  require every step in steps { not is_ready(order, step) }
  claim lists_each_once(sketch, order)

  prove every _, box in sketch.boxes { has_gone(order, box.home) } by {
    if not has_gone(order, box.home) { leads_to_ready(sketch, steps, order, box.home) }
  }
}

proof fn takes_needs_first(sketch: Sketch, order: [Step]) {
  require lists_each_once(sketch, order)
  require every step in order { are_needs_of(sketch, step.services, step.needs) }
  require every at in 0..order.size { is_ready(order[..at], order[at]) }
  claim puts_needs_first(sketch, order)

  prove every later in 0..order.size {
    every at in 0..later {
      every id in order[later].services {
        not has_gone(order[..at], id) and not order[at].needs.has(id)
      }
    }
  }
}

proof fn goes_round(sketch: Sketch, circle: [ServiceId]) {
  require is_circle(sketch, circle)
  claim every at in 0..circle.size {
    reach.are_in_one_circle(reach.wiring(sketch), circle[0], circle[at])
  }

  spec wiring = reach.wiring(sketch)
  reach.reaches_is_a_chain(wiring)
  prove every wire in sketch.wires {
    if wire.is_direct() {
      reach.reaches(wiring, sketch.home(wire.route.from), sketch.home(wire.route.to))
    }
  }

  prove every at in 0..circle.size {
    every earlier in 0..=at { reach.reaches(wiring, circle[earlier], circle[at]) }
  }
}

proof fn takes_whole_circles(sketch: Sketch, order: [Step]) {
  require have_whole_circles(sketch, order)
  claim keeps_circles_together(sketch, order)

  prove every circle: List<ServiceId> {
    if is_circle(sketch, circle) {
      every at in 0..circle.size {
        reach.are_in_one_circle(reach.wiring(sketch), circle[0], circle[at])
          and any _, box in sketch.boxes { box.home == circle[at] }
      }
    }
  } by {
    goes_round(sketch, circle)
  }
}

proof fn monolith_waited(
  sketch: Sketch,
  steps: [Step],
  earlier: [Step],
  next: Step,
  id: ServiceId,
) {
  require are_unordered_steps(sketch, steps), every it in earlier { is_one_of(steps, it) }
  require goes_next(sketch, steps, earlier, next), next.services.has(monolith)
  require not has_gone(earlier, id), any step in steps { step.services.has(id) }
  claim reach.reaches(reach.wiring(sketch), id, monolith)

  leads_to_ready(sketch, steps, earlier, id)
}

proof fn easiest_went_first(
  sketch: Sketch,
  steps: [Step],
  earlier: [Step],
  next: Step,
  other: Step,
) {
  require goes_next(sketch, steps, earlier, next)
  require is_one_of(steps, other), are_needs_of(sketch, other.services, other.needs)
  require not other.services.is_empty(), not has_gone(earlier, other.services[0])
  require could_follow(sketch, earlier, other.services)
  claim is_no_harder(sketch, earlier, next.services, other.services)

  prove is_ready(earlier, other)
}

proof fn keeps_every_rule(sketch: Sketch, steps: [Step], order: [Step]) {
  require are_unordered_steps(sketch, steps), is_chosen_from(sketch, steps, order)
  require every step in steps { not is_ready(order, step) }
  claim keeps_circles_together(sketch, order) and groups_only_circles(sketch, order)
  claim lists_each_once(sketch, order) and puts_needs_first(sketch, order)
  claim puts_monolith_late(sketch, order) and puts_easiest_first(sketch, order)
  claim prints_its_rates(sketch, order) and cuts_each_wire_once(sketch, order)
  claim every step in order { are_needs_of(sketch, step.services, step.needs) }

  takes_ready_steps(sketch, steps, order)
  takes_each_once(sketch, steps, order)
  takes_needs_first(sketch, order)
  takes_whole_circles(sketch, order)
  prove every later in 0..order.size {
    every at in 0..later {
      every id in order[later].services {
        if order[at].services.has(monolith) { reach.reaches(reach.wiring(sketch), id, monolith) }
      }
    }
  } by {
    monolith_waited(sketch, steps, order[..at], order[at], id)
  }

  prove every later in 0..order.size {
    every at in 0..later {
      if could_follow(sketch, order[..at], order[later].services) {
        is_no_harder(sketch, order[..at], order[at].services, order[later].services)
      }
    }
  } by {
    easiest_went_first(sketch, steps, order[..at], order[at], order[later])
  }
}
