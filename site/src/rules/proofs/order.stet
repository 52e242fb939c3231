part of order

proof fn fewer_if_one_is_missing(ids: [ServiceId], part: Set<ServiceId>, whole: Set<ServiceId>) {
  require every id in part { whole.has(id) }
  claim ids.count(id => part.has(id)) <= ids.count(id => whole.has(id))
  claim if any id in ids { whole.has(id) and not part.has(id) } {
    ids.count(id => part.has(id)) < ids.count(id => whole.has(id))
  }
}

// The numbers never rise on the way round a circle, and end where they began, so they're all equal.
proof fn circle_is_level(sketch: Sketch, numbers: Map<ServiceId, Int>, circle: [ServiceId]) {
  require is_circle(sketch, circle)
  require every wire in sketch.wires {
    spec (from, to) = (sketch.home(wire.route.from), sketch.home(wire.route.to))
    if wire.is_direct() {
      numbers.has(from) and numbers.has(to) and numbers[to] <= numbers[from]
    }
  }

  claim every at in 0..circle.size {
    numbers.has(circle[at]) and numbers[circle[at]] == numbers[circle[0]]
  }

  prove every at in 0..circle.size {
    every earlier in 0..=at { numbers[circle[at]] <= numbers[circle[earlier]] }
  }
}

// The rest shows that choosing by `easiest` puts the smallest and quietest step first.

spec fn does_need(needs: Needs, id: ServiceId, other: ServiceId) -> Bool {
  needs.has(id) and needs[id].has(other)
}

spec fn step_of(services: [ServiceId], needs: Needs, id: ServiceId) -> [ServiceId] {
  services.filter(it => does_need(needs, id, it) and does_need(needs, it, id))
}

spec fn are_borders(sketch: Sketch, services: [ServiceId], needs: Needs, borders: Borders) -> Bool {
  every id in services {
    borders.has(id)
      and borders[id]
        == sketch.wires.filter(it => is_cut_by(sketch, step_of(services, needs, id), it))
  }
}

spec fn is_uncut(sketch: Sketch, waiting: [ServiceId], wire: Wire) -> Bool {
  (from, to) = (sketch.home(wire.route.from), sketch.home(wire.route.to))
  (from == monolith or waiting.has(from)) and (to == monolith or waiting.has(to))
}

spec fn rate_left(sketch: Sketch, border: [Wire], waiting: [ServiceId]) -> Int {
  border.filter(wire => is_uncut(sketch, waiting, wire)).sum(wire => Int(wire.rate))
}

spec fn waits_for(waiting: [ServiceId], needs: Needs, id: ServiceId) -> Int {
  waiting.count(it => does_need(needs, id, it))
}

spec fn is_easiest(
  sketch: Sketch,
  waiting: [ServiceId],
  needs: Needs,
  borders: Borders,
  id: ServiceId,
) -> Bool {
  every other in waiting {
    spec (size, other_size) = (waits_for(waiting, needs, id), waits_for(waiting, needs, other))
    if does_need(needs, id, monolith) != does_need(needs, other, monolith) {
      does_need(needs, other, monolith)
    } else {
      size < other_size
        or (size == other_size
          and borders.has(id)
          and borders.has(other)
          and rate_left(sketch, borders[id], waiting) <= rate_left(sketch, borders[other], waiting))
    }
  }
}

spec fn is_waiting(numbers: Map<ServiceId, Int>, at: Int, id: ServiceId) -> Bool {
  not numbers.has(id) or numbers[id] >= at
}

// The services that were still waiting when the step with this number was chosen.
spec fn waiting_at(services: [ServiceId], numbers: Map<ServiceId, Int>, at: Int) -> [ServiceId] {
  services.filter(id => is_waiting(numbers, at, id))
}

proof fn waits_the_same(
  services: [ServiceId],
  these: Map<ServiceId, Int>,
  those: Map<ServiceId, Int>,
  at: Int,
) {
  require every id in services { is_waiting(these, at, id) == is_waiting(those, at, id) }
  claim identical(waiting_at(services, these, at), waiting_at(services, those, at))
}

pub proof fn filter_twice<T: Exact>(
  items: [T],
  first: fn(T) -> Bool,
  second: fn(T) -> Bool,
  both: fn(T) -> Bool,
) {
  require every it in items { both(it) == (first(it) and second(it)) }
  claim identical(items.filter(first).filter(second), items.filter(both))
}

spec fn took_easiest(
  sketch: Sketch,
  services: [ServiceId],
  needs: Needs,
  borders: Borders,
  numbers: Map<ServiceId, Int>,
  at: Int,
) -> Bool {
  any id in services {
    numbers.get(id) == at
      and is_easiest(sketch, waiting_at(services, numbers, at), needs, borders, id)
  }
}

// The steps list the sketch's services by their numbers, which follow what each needs.
spec fn is_numbered(
  sketch: Sketch,
  services: [ServiceId],
  needs: Needs,
  numbers: Map<ServiceId, Int>,
  steps: [Step],
) -> Bool {
  (every _, box in sketch.boxes { services.has(box.home) })
    and (every id in services {
      needs.has(id) and numbers.has(id) and 0 <= numbers[id] < steps.size
    })
    and (every number, step in steps { step == services.filter(id => numbers[id] == number) })
    and every a in services {
      every b in services {
        if needs[a].has(b) { numbers[b] <= numbers[a] } else { numbers[b] != numbers[a] }
      }
    }
}

// What's left of a service's border has the rate that its step would print, if it went next.
proof fn border_is_printed(
  sketch: Sketch,
  services: [ServiceId],
  needs: Needs,
  borders: Borders,
  numbers: Map<ServiceId, Int>,
  steps: [Step],
  at: Int,
  id: ServiceId,
) {
  require is_numbered(sketch, services, needs, numbers, steps),
    are_borders(sketch, services, needs, borders)
  require services.has(id), 0 <= at <= numbers[id]
  claim rate_left(sketch, borders[id], waiting_at(services, numbers, at))
    == rate_after(sketch, steps[..at], steps[numbers[id]])

  spec waiting = waiting_at(services, numbers, at)
  prove every it in services { steps[numbers[it]].has(it) }
  prove every it in services {
    if numbers[it] < at { steps[..at][numbers[it]].has(it) }
  }

  prove step_of(services, needs, id) == steps[numbers[id]]
  prove every it in services {
    waiting.has(it) == every step in steps[..at] { not step.has(it) }
  }

  prove every wire in sketch.wires {
    if is_cut_by(sketch, steps[numbers[id]], wire) {
      is_uncut(sketch, waiting, wire)
        == every step in steps[..at] { not is_cut_by(sketch, step, wire) }
    }
  }
}

// If a service's step could go next, all that it needs is in that step, or has gone.
proof fn is_ready(
  sketch: Sketch,
  services: List<ServiceId>,
  edges: List<Dependency>,
  needs: Needs,
  numbers: Map<ServiceId, Int>,
  steps: [Step],
  at: Int,
  id: ServiceId,
) {
  require is_numbered(sketch, services, needs, numbers, steps),
    services.has(id),
    0 <= at <= numbers[id]
  require could_follow(sketch, steps[..at], steps[numbers[id]]), puts_needs_first(sketch, steps)
  require every edge in edges { reach.wiring(sketch).has(edge) }
  require every it in needs[id] { reach.reaches(edges, id, it) }
  claim every it in needs[id] {
    services.has(it) and (numbers[it] < at or numbers[it] == numbers[id])
  }

  spec group = services.filter(it => numbers[it] < at or numbers[it] == numbers[id])
  prove every it in services { steps[numbers[it]].has(it) }
  prove every wire in sketch.wires {
    if wire.is_direct() and group.has(sketch.home(wire.route.from)) {
      group.has(sketch.home(wire.route.to))
    }
  }

  prove reach.needs_no_other(edges, group)
  proof reach.stays_within(edges, group)
}

proof fn waits_for_its_step(
  sketch: Sketch,
  services: [ServiceId],
  needs: Needs,
  numbers: Map<ServiceId, Int>,
  steps: [Step],
  at: Int,
  id: ServiceId,
) {
  require is_numbered(sketch, services, needs, numbers, steps),
    services.has(id),
    0 <= at <= numbers[id]
  require every it in services {
    if needs[id].has(it) { numbers[it] < at or numbers[it] == numbers[id] }
  }

  claim waits_for(waiting_at(services, numbers, at), needs, id) == steps[numbers[id]].size

  spec number = numbers[id]
  proof filter_twice(
    services,
    it => is_waiting(numbers, at, it),
    it => does_need(needs, id, it),
    it => numbers.get(it) == number,
  )
  proof filter_is(waiting_at(services, numbers, at), it => does_need(needs, id, it))
}

proof fn easiest_goes_first(
  sketch: Sketch,
  services: List<ServiceId>,
  edges: List<Dependency>,
  needs: Needs,
  borders: Borders,
  numbers: Map<ServiceId, Int>,
  steps: List<Step>,
  at: Int,
  later: Int,
) {
  require is_numbered(sketch, services, needs, numbers, steps),
    are_borders(sketch, services, needs, borders)
  require 0 <= at < later < steps.size, not steps[later].is_empty()
  require took_easiest(sketch, services, needs, borders, numbers, at)
  require could_follow(sketch, steps[..at], steps[later]), puts_needs_first(sketch, steps)
  require every edge in edges { reach.wiring(sketch).has(edge) }
  require every id in services {
    (every it in needs[id] { reach.reaches(edges, id, it) })
      and if services.has(monolith) and numbers[id] >= numbers[monolith] { needs[id].has(monolith) }
  }

  claim is_no_harder(sketch, steps[..at], steps[at], steps[later])

  spec waiting = waiting_at(services, numbers, at)
  spec id = services.first_where(
    it => numbers[it] == at and is_easiest(sketch, waiting, needs, borders, it)
  ) else 0
  spec other = steps[later][0]
  prove services.has(id) and numbers[id] == at and is_easiest(sketch, waiting, needs, borders, id)
  prove services.has(other) and numbers[other] == later and waiting.has(other)
  proof is_ready(sketch, services, edges, needs, numbers, steps, at, other)
  prove needs[id].has(monolith) or not needs[other].has(monolith)
  proof waits_for_its_step(sketch, services, needs, numbers, steps, at, id)
  proof waits_for_its_step(sketch, services, needs, numbers, steps, at, other)
  proof border_is_printed(sketch, services, needs, borders, numbers, steps, at, id)
  proof border_is_printed(sketch, services, needs, borders, numbers, steps, at, other)
}
