// The order in which to extract the services. Each comes after those that it depends on, so
// services that depend on each other in a circle have to share a step.
import ./cuts
import ./sketch { ServiceId, Sketch, monolith }

// A service depends on another if it calls one of its modules, or uses one of its tables.
pub data Dependency { from: ServiceId, to: ServiceId }

pub type Step = List<ServiceId>

pub fn dependencies(sketch: Sketch) -> List<Dependency> {
  claim every wire in sketch.wires {
    spec (from, to) = (sketch.home(wire.route.from), sketch.home(wire.route.to))
    from == to or result.has(Dependency { from, to })
  }

  var found = List<Dependency>()
  for wire in sketch.wires {
    (from, to) = (sketch.home(wire.route.from), sketch.home(wire.route.to))
    if from != to and not found.has(Dependency { from, to }) { found.push(Dependency { from, to }) }
  }

  found
}

// A service and all that it depends on, however indirectly.
fn needs(start: ServiceId, edges: [Dependency]) -> Set<ServiceId> {
  claim result.has(start)
  claim every edge in edges {
    if result.has(edge.from) { result.has(edge.to) }
  }

  var found = Set.of([start])
  while edges.first_where(it => found.has(it.from) and not found.has(it.to)) is some(edge) {
    found.add(edge.to)
  }

  found
}

// Numbers the services' steps from 0. Where there's a choice, the earlier in `services` goes first.
fn number_steps(services: [ServiceId], edges: [Dependency]) -> Map<ServiceId, Int> {
  claim every service in services { result.has(service) and result[service] >= 0 }
  claim every edge in edges {
    if result.has(edge.from) { result.has(edge.to) and result[edge.to] <= result[edge.from] }
  }

  var numbers = Map<ServiceId, Int>(), number = 0
  loop {
    invariant every _, earlier in numbers { 0 <= earlier < number }
    invariant every edge in edges {
      if numbers.has(edge.from) {
        numbers.has(edge.to) and numbers[edge.to] <= numbers[edge.from]
      }
    }

    waiting = services.filter(id => not numbers.has(id))

    // A service that's waiting for the fewest others is waiting only for those in its own circle.
    next =
      waiting.min_by(id => needs(id, edges).count(it => not numbers.has(it))) else return numbers
    spec before = numbers
    group = needs(next, edges).keys()
    for done, id in group {
      invariant every other: ServiceId {
        numbers.get(other)
          == if not before.has(other) and group[..done].has(other) {
            some(number)
          } else {
            before.get(other)
          }
      }

      if not numbers.has(id) { numbers[id] = number }
    }

    number += 1
  }
}

// Each of these services has a wire to the next, and the last has one to the first.
pub spec fn is_circle(sketch: Sketch, circle: [ServiceId]) -> Bool {
  circle.size > 1
    and (every at in 1..circle.size { depends_on(sketch, circle[at - 1], circle[at]) })
    and depends_on(sketch, circle[circle.size - 1], circle[0])
}

pub spec fn depends_on(sketch: Sketch, from: ServiceId, to: ServiceId) -> Bool {
  any wire in sketch.wires {
    sketch.home(wire.route.from) == from and sketch.home(wire.route.to) == to
  }
}

// The services that hold a box, with the least traffic on their boundary first, and the monolith
// last.
fn easiest_first(sketch: Sketch) -> List<ServiceId> {
  claim every _, box in sketch.boxes { result.has(box.home) }

  homes = Set.of(sketch.boxes.values().map(box => box.home)).keys()
  traffic = Map.of(homes, id => (id, cuts.total_rate(cuts.boundary_wires(sketch, id))))
  homes.sorted_by(id => (id == monolith, traffic[id]))
}

pub fn extraction_order(sketch: Sketch) -> List<Step> {
  // Services in a dependency circle are always listed together.
  claim every circle: List<ServiceId> {
    if is_circle(sketch, circle) {
      every step in result {
        every at in 0..circle.size { step.has(circle[at]) == step.has(circle[0]) }
      }
    }
  }

  // Every service that holds a box is listed, and none comes before one that it depends on.
  claim every _, box in sketch.boxes {
    any step in result { step.has(box.home) }
  }

  claim every wire in sketch.wires {
    every later in 0..result.size {
      every earlier in 0..later {
        not (result[earlier].has(sketch.home(wire.route.from))
          and result[later].has(sketch.home(wire.route.to)))
      }
    }
  }

  services = easiest_first(sketch)
  numbers = number_steps(services, dependencies(sketch))
  count = (services.map(id => numbers[id]).max() else -1) + 1
  steps = List.filled_by(count, number => services.filter(id => numbers[id] == number))

  prove every id in services { numbers[id] < count and steps[numbers[id]].has(id) }
  prove every circle: List<ServiceId> {
    if is_circle(sketch, circle) {
      every at in 0..circle.size {
        services.has(circle[at]) and numbers[circle[at]] == numbers[circle[0]]
      }
    }
  } by {
    circle_is_level(sketch, numbers, circle)
  }

  steps
}

// The numbers never rise on the way round a circle, and end where they began, so they're all equal.
proof fn circle_is_level(sketch: Sketch, numbers: Map<ServiceId, Int>, circle: [ServiceId]) {
  require is_circle(sketch, circle)
  require every wire in sketch.wires {
    spec (from, to) = (sketch.home(wire.route.from), sketch.home(wire.route.to))
    numbers.has(from) and numbers.has(to) and numbers[to] <= numbers[from]
  }

  claim every at in 0..circle.size {
    numbers.has(circle[at]) and numbers[circle[at]] == numbers[circle[0]]
  }

  prove every at in 0..circle.size {
    every earlier in 0..=at { numbers[circle[at]] <= numbers[circle[earlier]] }
  }
}

pub fn circles(order: [Step]) -> List<Step> { order.filter(step => step.size > 1) }
