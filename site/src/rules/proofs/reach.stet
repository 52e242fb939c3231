part of reach

proof fn reaches_back(
  these: List<Dependency>,
  those: List<Dependency>,
  ahead: List<ServiceId>,
  from: ServiceId,
  to: ServiceId,
) {
  require are_opposite(these, those), ahead.has(from), needs_no_other(these, ahead)
  claim if reaches(these, from, to) { reaches(those, to, from) }

  prove every group: List<ServiceId> {
    if group.has(to) and needs_no_other(those, group) and not group.has(from) {
      not reaches(these, from, to)
    }
  } by {
    stays_within(these, ahead.filter(id => not group.has(id)))
  }
}

pub proof fn depends_on_another(edges: [Dependency], id: ServiceId) {
  require is_in_circle(edges, id)
  claim any edge in edges { edge.from == id }

  if every edge in edges { edge.from != id } { stays_within(edges, [id]) }
}

pub proof fn stays_within(edges: [Dependency], group: List<ServiceId>) {
  require needs_no_other(edges, group)
  claim every from in group {
    every to: ServiceId {
      if reaches(edges, from, to) { group.has(to) }
    }
  }
}

pub proof fn stays_in_circle(these: [Dependency], those: [Dependency], id: ServiceId) {
  require are_among(these, those), is_in_circle(these, id)
  claim is_in_circle(those, id)
}

pub proof fn reaches_with_more(
  these: [Dependency],
  those: [Dependency],
  from: ServiceId,
  to: ServiceId,
) {
  require are_among(these, those), reaches(these, from, to)
  claim reaches(those, from, to)
}

// `reaches` speaks of lists, whose size has a limit. So the lemmas that make up a group cut it out
// of one list that has every service.
pub spec fn are_within(edges: [Dependency], ids: [ServiceId]) -> Bool {
  every edge in edges { ids.has(edge.from) and ids.has(edge.to) }
}

// What's true of a service, and passes along every dependency, is true of all that it reaches.
proof fn passes_along(
  ids: List<ServiceId>,
  edges: [Dependency],
  from: ServiceId,
  to: ServiceId,
  holds: fn(ServiceId) -> Bool,
) {
  require are_within(edges, ids)
  require reaches(edges, from, to), holds(from)
  require every edge in edges {
    if holds(edge.from) { holds(edge.to) }
  }

  claim holds(to)

  if ids.has(from) { stays_within(edges, ids.filter(holds)) } else { stays_within(edges, [from]) }
}

pub proof fn reaches_is_a_chain(edges: [Dependency]) {
  claim every id: ServiceId { reaches(edges, id, id) }
  claim every edge in edges { reaches(edges, edge.from, edge.to) }
  claim every a: ServiceId {
    every b: ServiceId {
      every c: ServiceId {
        if reaches(edges, a, b) and reaches(edges, b, c) { reaches(edges, a, c) }
      }
    }
  }
}

// A chain either does without the newest dependency, or leads to its start and on from its end.
proof fn reaches_with_one_more(
  ids: List<ServiceId>,
  before: [Dependency],
  added: Dependency,
  now: [Dependency],
  from: ServiceId,
  to: ServiceId,
) {
  require are_within(now, ids), now == before + [added], reaches(now, from, to)
  claim reaches(before, from, to)
    or (reaches(before, from, added.from) and reaches(before, added.to, to))

  passes_along(ids, now, from, to, id => {
    reaches(before, from, id)
      or (reaches(before, from, added.from) and reaches(before, added.to, id))
  })
}

// A dependency joins no services in a circle if no chain leads back, or if one led there already.
pub proof fn makes_no_circle(
  ids: List<ServiceId>,
  before: [Dependency],
  added: Dependency,
  now: [Dependency],
  a: ServiceId,
  b: ServiceId,
) {
  require are_within(now, ids), now == before + [added], are_in_one_circle(now, a, b)
  require not reaches(before, added.to, added.from) or reaches(before, added.from, added.to)
  claim are_in_one_circle(before, a, b)

  reaches_with_one_more(ids, before, added, now, a, b)
  reaches_with_one_more(ids, before, added, now, b, a)
}

// A chain between two services of a circle uses only the dependencies inside that circle.
proof fn reaches_inside(
  ids: List<ServiceId>,
  edges: [Dependency],
  inside: [Dependency],
  from: ServiceId,
  to: ServiceId,
) {
  require are_within(edges, ids), are_in_one_circle(edges, from, to)
  require every edge in edges {
    if are_in_one_circle(edges, from, edge.from) and are_in_one_circle(edges, from, edge.to) {
      edge.from == edge.to or inside.has(edge)
    }
  }

  claim reaches(inside, from, to)

  passes_along(ids, edges, from, to, id => {
    reaches(edges, from, id) and (reaches(inside, from, id) or not reaches(edges, id, from))
  })
}

// Once some dependencies have gone, what's left of a circle rests only on those inside it.
pub proof fn circle_stays_inside(
  ids: List<ServiceId>,
  before: [Dependency],
  now: [Dependency],
  inside: [Dependency],
  start: ServiceId,
  a: ServiceId,
  b: ServiceId,
) {
  require are_within(now, ids), are_among(now, before)
  require are_in_one_circle(before, start, a), are_in_one_circle(now, a, b)
  require every edge in now {
    if are_in_one_circle(before, start, edge.from) and are_in_one_circle(before, start, edge.to) {
      edge.from == edge.to or inside.has(edge)
    }
  }

  claim are_in_one_circle(inside, a, b)

  reaches_all(now, before)
  reaches_is_a_chain(before)
  reaches_inside(ids, now, inside, a, b)
  reaches_inside(ids, now, inside, b, a)
}

pub proof fn reaches_all(these: [Dependency], those: [Dependency]) {
  require are_among(these, those)
  claim every from: ServiceId {
    every to: ServiceId {
      if reaches(these, from, to) { reaches(those, from, to) }
    }
  }
}

pub proof fn is_wired(sketch: Sketch, wire: Wire) {
  require sketch.wires.has(wire), wire.is_direct()
  claim wiring(sketch)
    .has(Dependency { from: sketch.home(wire.route.from), to: sketch.home(wire.route.to) })
}
