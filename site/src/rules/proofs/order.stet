part of order

proof fn fewer_if_one_is_missing(ids: [ServiceId], part: Set<ServiceId>, whole: Set<ServiceId>) {
  require every id in part { whole.has(id) }
  claim ids.count(id => part.has(id)) <= ids.count(id => whole.has(id))
  claim if any id in ids { whole.has(id) and not part.has(id) } {
    ids.count(id => part.has(id)) < ids.count(id => whole.has(id))
  }
}

// The numbers never rise on the way round a circle, and end where they began, so they're all equal.
proof fn circle_is_level(sketch: Sketch, numbers: Map<ServiceId, Int>, circle: [ServiceId]) {
  require is_circle(sketch, circle)
  require every wire in sketch.wires {
    spec (from, to) = (sketch.home(wire.route.from), sketch.home(wire.route.to))
    if wire.is_direct() {
      numbers.has(from) and numbers.has(to) and numbers[to] <= numbers[from]
    }
  }

  claim every at in 0..circle.size {
    numbers.has(circle[at]) and numbers[circle[at]] == numbers[circle[0]]
  }

  prove every at in 0..circle.size {
    every earlier in 0..=at { numbers[circle[at]] <= numbers[circle[earlier]] }
  }
}
