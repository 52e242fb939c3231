// The order in which to extract the services. Each comes after those that it depends on, so
// services that depend on each other in a circle have to share a step.
import ./cuts
import ./reach { Dependency }
import ./sketch { ServiceId, Sketch, Wire, monolith }

part proofs/order

pub type Step = List<ServiceId>

// For each service, itself and all that it depends on, however indirectly.
type Needs = Map<ServiceId, Set<ServiceId>>

spec fn are_complete(needs: Needs, services: [ServiceId]) -> Bool {
  (every a in services { needs.has(a) and needs[a].has(a) }) and every a in services {
    every b in services {
      if needs[a].has(b) {
        every c in needs[b] { needs[a].has(c) }
      }
    }
  }
}

fn needs_of(services: [ServiceId], edges: [Dependency]) -> Needs {
  claim are_complete(result, services)
  claim every edge in edges {
    if services.has(edge.from) { result[edge.from].has(edge.to) }
  }

  claim every a in services {
    every b in result[a] { reach.reaches(edges, a, b) }
  }

  network = reach.Network.of(edges)
  var needs = Needs()
  for id in services {
    invariant every a, all in needs {
      all.has(a)
        and reach.needs_no_other(edges, all.keys())
        and every b: ServiceId { all.has(b) == reach.reaches(edges, a, b) }
    }

    needs[id] = network.needs(id)
  }

  needs
}

// For each service, the wires that its step cuts, unless an earlier step has.
type Borders = Map<ServiceId, List<Wire>>

fn borders_of(sketch: Sketch, services: [ServiceId], needs: Needs) -> Borders {
  proved require are_complete(needs, services)
  claim are_borders(sketch, services, needs, result)

  Map.of(services, id => (id, border_of(sketch, services, needs, id)))
}

fn border_of(sketch: Sketch, services: [ServiceId], needs: Needs, id: ServiceId) -> List<Wire> {
  proved require are_complete(needs, services), services.has(id)
  claim result == sketch.wires.filter(it => is_cut_by(sketch, step_of(services, needs, id), it))

  leaving =
    Set.of(services.filter(it => it != monolith and needs[id].has(it) and needs[it].has(id)))
  prove every it: ServiceId {
    leaving.has(it) == (it != monolith and step_of(services, needs, id).has(it))
  }

  sketch.wires.filter(wire => {
    (from, to) = (sketch.home(wire.route.from), sketch.home(wire.route.to))
    from != to and (leaving.has(from) or leaving.has(to))
  })
}

// The rate of the wires that are still uncut. The monolith never leaves, even once its step is
// past.
fn uncut_rate(sketch: Sketch, border: [Wire], waiting: [ServiceId]) -> Int {
  claim result == rate_left(sketch, border, waiting)

  staying = Set.of(waiting + [monolith])
  cuts.total_rate(border.filter(wire => {
    staying.has(sketch.home(wire.route.from)) and staying.has(sketch.home(wire.route.to))
  }))
}

// Numbers the services' steps from 0. The monolith's is as late as it can be. Where there's still a
// choice, the smallest goes first, then the quietest, and then the earlier in `services`.
fn number_steps(
  sketch: Sketch,
  services: [ServiceId],
  needs: Needs,
  borders: Borders,
) -> Map<ServiceId, Int> {
  proved require are_complete(needs, services), every id in services { borders.has(id) }
  claim every service in services { result.has(service) and result[service] >= 0 }
  claim every a in services {
    every b in services {
      if needs[a].has(b) { result[b] <= result[a] } else { result[b] != result[a] }
    }
  }

  claim every service in services {
    every number in 0..result[service] {
      any other in services { result[other] == number }
    }
  }

  claim every id in services {
    if services.has(monolith) and result[id] >= result[monolith] { needs[id].has(monolith) }
  }

  claim every id in services {
    took_easiest(sketch, services, needs, borders, result, result[id])
  }

  var numbers = Map<ServiceId, Int>(), number = 0
  loop {
    // Each number is new, so a step doesn't change who was waiting at an earlier one.
    invariant every _, earlier in numbers { 0 <= earlier < number }
    invariant every a in services {
      every b in services {
        if numbers.has(a) {
          if needs[a].has(b) {
            numbers.has(b) and numbers[b] <= numbers[a]
          } else {
            numbers.get(b) != numbers[a]
          }
        }
      }
    }

    invariant every earlier in 0..number {
      took_easiest(sketch, services, needs, borders, numbers, earlier)
    }

    invariant every id in services {
      if numbers.has(monolith) and not needs[id].has(monolith) {
        numbers.has(id) and numbers[id] < numbers[monolith]
      }
    }

    waiting = services.filter(id => not numbers.has(id))
    group = first_group(sketch, waiting, needs, borders)
    if group.is_empty() { return numbers }
    spec before = numbers
    for done, id in group {
      invariant every other: ServiceId {
        numbers.get(other)
          == if group[..done].has(other) { some(number) } else { before.get(other) }
      }

      numbers[id] = number
    }

    prove every at in 0..=number {
      identical(waiting_at(services, numbers, at), waiting_at(services, before, at))
    } by {
      waits_the_same(services, numbers, before, at)
    }

    proof filter_same(services, id => not before.has(id), id => is_waiting(before, number, id))
    prove identical(waiting_at(services, before, number), waiting)
    prove took_easiest(sketch, services, needs, borders, numbers, number)
    number += 1
  }
}

// The services that can go next. One that's waiting for the fewest others is waiting only for those
// in its own circle. Those that can do without the monolith all go before it.
fn first_group(
  sketch: Sketch,
  waiting: [ServiceId],
  needs: Needs,
  borders: Borders,
) -> List<ServiceId> {
  proved require are_complete(needs, waiting), every id in waiting { borders.has(id) }
  claim result.is_empty() == waiting.is_empty()
  claim every id in result { waiting.has(id) }
  claim every a in result {
    every b in waiting { needs[a].has(b) == result.has(b) }
  }

  claim every id in waiting {
    if result.has(monolith) { needs[id].has(monolith) }
  }

  claim result.is_empty() or any id in result { is_easiest(sketch, waiting, needs, borders, id) }

  next = easiest(sketch, waiting, needs, borders) else return []
  prove every id in waiting {
    if needs[next].has(id) { needs[id].has(next) }
  } by {
    fewer_if_one_is_missing(waiting, needs[id], needs[next])
  }

  waiting.filter(id => needs[next].has(id))
}

// A service of the smallest step that's ready, and of those the quietest.
fn easiest(sketch: Sketch, waiting: [ServiceId], needs: Needs, borders: Borders) -> ServiceId? {
  proved require every id in waiting { needs.has(id) and borders.has(id) }
  claim (result is none) == waiting.is_empty()
  claim if result is some(id) {
    waiting.has(id) and is_easiest(sketch, waiting, needs, borders, id)
  }

  burdens = Map.of(waiting, id => (id, burden(waiting, needs, id)))
  prove every id in waiting {
    burdens[id] == (does_need(needs, id, monolith), waits_for(waiting, needs, id))
  }

  least = burdens[try waiting.min_by(id => burdens[id])]
  prove every id in waiting { least <= burdens[id] }
  waiting.filter(id => burdens[id] == least).min_by(id => uncut_rate(sketch, borders[id], waiting))
}

// Whether a service needs the monolith, and how many of those that it needs are waiting. If its
// step is ready, that's the step's size.
fn burden(waiting: [ServiceId], needs: Needs, id: ServiceId) -> (Bool, Int) {
  proved require needs.has(id)
  claim result == (does_need(needs, id, monolith), waits_for(waiting, needs, id))

  needed = needs[id]
  (needed.has(monolith), waiting.count(it => needed.has(it)))
}

// Each of these services has a direct wire to the next, and the last has one to the first.
pub spec fn is_circle(sketch: Sketch, circle: [ServiceId]) -> Bool {
  circle.size > 1
    and (every at in 1..circle.size { depends_on(sketch, circle[at - 1], circle[at]) })
    and depends_on(sketch, circle[circle.size - 1], circle[0])
}

pub spec fn depends_on(sketch: Sketch, from: ServiceId, to: ServiceId) -> Bool {
  any wire in sketch.wires {
    wire.is_direct() and sketch.home(wire.route.from) == from and sketch.home(wire.route.to) == to
  }
}

// The services that hold a box, with the least traffic on their boundary first, and the monolith
// last.
fn easiest_first(sketch: Sketch) -> List<ServiceId> {
  claim every _, box in sketch.boxes { result.has(box.home) }
  claim result.all_distinct(id => id)
  claim every id in result {
    any _, box in sketch.boxes { box.home == id }
  }

  homes = Set.of(sketch.boxes.values().map(box => box.home)).keys()
  traffic = Map.of(homes, id => (id, cuts.total_rate(cuts.boundary_wires(sketch, id))))
  homes.sorted_by(id => (id == monolith, traffic[id]))
}

// Services in a dependency circle are always listed together.
pub spec fn keeps_circles_together(sketch: Sketch, steps: [Step]) -> Bool {
  every circle: List<ServiceId> {
    if is_circle(sketch, circle) {
      every step in steps {
        every at in 0..circle.size { step.has(circle[at]) == step.has(circle[0]) }
      }
    }
  }
}

// Services share a step only if each of them depends on all the others.
pub spec fn groups_only_circles(sketch: Sketch, steps: [Step]) -> Bool {
  every step in steps {
    every a in step {
      every b in step { reach.reaches(reach.wiring(sketch), a, b) }
    }
  }
}

// Every service that holds a box is listed once, nothing else is, and no step is empty.
pub spec fn lists_each_once(sketch: Sketch, steps: [Step]) -> Bool {
  (every _, box in sketch.boxes {
    any step in steps { step.has(box.home) }
  })
    and (every step in steps {
      every id in step {
        any _, box in sketch.boxes { box.home == id }
      }
    })
    and (every step in steps { not step.is_empty() and step.all_distinct(id => id) })
    and every later in 0..steps.size {
      every earlier in 0..later {
        every id in steps[earlier] { not steps[later].has(id) }
      }
    }
}

// No service comes before one that it depends on.
pub spec fn puts_needs_first(sketch: Sketch, steps: [Step]) -> Bool {
  every wire in sketch.wires {
    every later in 0..steps.size {
      every earlier in 0..later {
        not (wire.is_direct()
          and steps[earlier].has(sketch.home(wire.route.from))
          and steps[later].has(sketch.home(wire.route.to)))
      }
    }
  }
}

// Only services that depend on the monolith, directly or through others, come after it.
pub spec fn puts_monolith_late(sketch: Sketch, steps: [Step]) -> Bool {
  every later in 0..steps.size {
    every earlier in 0..later {
      if steps[earlier].has(monolith) {
        every id in steps[later] { reach.reaches(reach.wiring(sketch), id, monolith) }
      }
    }
  }
}

// The wire crosses a boundary, and a service at one of its ends leaves the monolith in this step.
pub spec fn is_cut_by(sketch: Sketch, step: [ServiceId], wire: Wire) -> Bool {
  (from, to) = (sketch.home(wire.route.from), sketch.home(wire.route.to))
  from != to and ((from != monolith and step.has(from)) or (to != monolith and step.has(to)))
}

// The rate of the wires that a step would be the first to cut, if it came straight after these.
pub spec fn rate_after(sketch: Sketch, earlier: [Step], step: Step) -> Int {
  sketch.wires
    .filter(wire => {
      is_cut_by(sketch, step, wire) and every it in earlier { not is_cut_by(sketch, it, wire) }
    })
    .sum(wire => Int(wire.rate))
}

// These steps have all that this one depends on, and it isn't the monolith's, which has to wait.
spec fn could_follow(sketch: Sketch, earlier: [Step], step: Step) -> Bool {
  not step.has(monolith) and every wire in sketch.wires {
    spec (from, to) = (sketch.home(wire.route.from), sketch.home(wire.route.to))
    if wire.is_direct() and step.has(from) {
      step.has(to) or any it in earlier { it.has(to) }
    }
  }
}

spec fn is_no_harder(sketch: Sketch, earlier: [Step], step: Step, other: Step) -> Bool {
  step.size < other.size
    or (step.size == other.size
      and rate_after(sketch, earlier, step) <= rate_after(sketch, earlier, other))
}

// No step goes ahead of a smaller one that could have gone instead, or a quieter one of its size.
pub spec fn puts_easiest_first(sketch: Sketch, steps: [Step]) -> Bool {
  every later in 0..steps.size {
    every at in 0..later {
      if could_follow(sketch, steps[..at], steps[later]) {
        is_no_harder(sketch, steps[..at], steps[at], steps[later])
      }
    }
  }
}

pub fn extraction_order(sketch: Sketch) -> List<Step> {
  claim keeps_circles_together(sketch, result)
  claim groups_only_circles(sketch, result)
  claim lists_each_once(sketch, result)
  claim puts_needs_first(sketch, result)
  claim puts_monolith_late(sketch, result)
  claim puts_easiest_first(sketch, result)

  services = easiest_first(sketch)
  edges = reach.dependencies(sketch)
  needs = needs_of(services, edges)
  borders = borders_of(sketch, services, needs)
  numbers = number_steps(sketch, services, needs, borders)
  steps = by_number(services, numbers)

  prove every wire in sketch.wires {
    services.has(sketch.home(wire.route.from)) and services.has(sketch.home(wire.route.to))
  }

  prove every wire in sketch.wires {
    if wire.is_direct() {
      needs[sketch.home(wire.route.from)].has(sketch.home(wire.route.to))
    }
  }

  prove every wire in sketch.wires {
    spec (from, to) = (sketch.home(wire.route.from), sketch.home(wire.route.to))
    if wire.is_direct() {
      numbers.has(from) and numbers.has(to) and numbers[to] <= numbers[from]
    }
  }

  prove every circle: List<ServiceId> {
    if is_circle(sketch, circle) {
      every at in 0..circle.size {
        services.has(circle[at]) and numbers[circle[at]] == numbers[circle[0]]
      }
    }
  } by {
    circle_is_level(sketch, numbers, circle)
  }

  prove every a in services {
    every b in services {
      if numbers[a] == numbers[b] { reach.reaches(reach.wiring(sketch), a, b) }
    }
  } by {
    reach.reaches_with_more(edges, reach.wiring(sketch), a, b)
  }

  prove every id in services {
    if services.has(monolith) and numbers[id] > numbers[monolith] {
      reach.reaches(reach.wiring(sketch), id, monolith)
    }
  } by {
    reach.reaches_with_more(edges, reach.wiring(sketch), id, monolith)
  }

  prove every number in 0..steps.size { not steps[number].is_empty() }
  prove is_numbered(sketch, services, needs, numbers, steps) and puts_needs_first(sketch, steps)
  prove every later in 0..steps.size {
    every at in 0..later {
      if could_follow(sketch, steps[..at], steps[later]) {
        is_no_harder(sketch, steps[..at], steps[at], steps[later])
      }
    }
  } by {
    easiest_goes_first(sketch, services, edges, needs, borders, numbers, steps, at, later)
  }

  steps
}

fn by_number(services: [ServiceId], numbers: Map<ServiceId, Int>) -> List<Step> {
  proved require every id in services { numbers.has(id) and numbers[id] >= 0 }
  claim every id in services { numbers[id] < result.size and result[numbers[id]].has(id) }
  claim every number, step in result {
    every id in step { services.has(id) and numbers[id] == number }
  }

  claim every number, step in result { step == services.filter(id => numbers[id] == number) }
  claim result.is_empty() or any id in services { numbers[id] == result.size - 1 }
  claim if services.all_distinct(id => id) {
    every step in result { step.all_distinct(id => id) }
  }

  count = (services.map(id => numbers[id]).max() else -1) + 1
  List.filled_by(count, number => services.filter(id => numbers[id] == number))
}

pub fn circles(order: [Step]) -> List<Step> { order.filter(step => step.size > 1) }
