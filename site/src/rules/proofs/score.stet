part of score

// Dependencies that the sketch has give at most its count, and all of them give just that.
pub proof fn counts_circles(sketch: Sketch, edges: [reach.Dependency], found: Set<Int>) {
  require reach.are_among(edges, reach.wiring(sketch))
  require every id: Int { found.has(id) == reach.is_in_circle(edges, id) }
  claim found.size <= circle_count(sketch)
  claim if reach.are_among(reach.wiring(sketch), edges) { found.size == circle_count(sketch) }

  spec (wiring, services) = (reach.wiring(sketch), sketch.services.keys() + [monolith])
  prove every id in found { reach.is_in_circle(wiring, id) and services.has(id) } by {
    reach.stays_in_circle(edges, wiring, id)
    is_known(sketch, id)
  }

  pigeonhole(found.keys(), id => id, services.filter(id => reach.is_in_circle(wiring, id)))
  if reach.are_among(wiring, edges) {
    prove every id in services {
      if reach.is_in_circle(wiring, id) { found.has(id) }
    } by {
      reach.stays_in_circle(wiring, edges, id)
    }

    services_differ(sketch)
    is_count(found.keys(), services, id => reach.is_in_circle(wiring, id))
  }
}

// A sketch that has all of another's dependencies has at least as many services in circles.
pub proof fn keeps_circles(before: Sketch, now: Sketch) {
  require reach.are_among(reach.wiring(before), reach.wiring(now))
  claim circle_count(before) <= circle_count(now)

  spec (these, those) = (reach.wiring(before), reach.wiring(now))
  spec were = (before.services.keys() + [monolith]).filter(id => reach.is_in_circle(these, id))
  spec are = (now.services.keys() + [monolith]).filter(id => reach.is_in_circle(those, id))
  prove every id in were { are.has(id) } by {
    prove reach.is_in_circle(these, id)
    reach.stays_in_circle(these, those, id)
    is_known(now, id)
  }

  services_differ(before)
  pigeonhole(were, id => id, are)
}

// Names, spots and pins don't change the figures.
pub proof fn figures_follow_homes(a: Sketch, b: Sketch) {
  require identical(a.wires, b.wires),
    identical(a.operations, b.operations),
    a.boxes.keys() == b.boxes.keys()
  require every id, _ in a.boxes { a.home(id) == b.home(id) }
  claim figures(a) == figures(b)

  prove reach.wiring(a) == reach.wiring(b)

  keeps_circles(a, b)
  keeps_circles(b, a)
  prove every _, operation in a.operations {
    cuts.is_split(a, operation) == cuts.is_split(b, operation)
  }

  prove split_count(a) == split_count(b)
  prove every id: Int { cuts.is_shared(a, id) == cuts.is_shared(b, id) }
  prove traffic(a) == traffic(b)
}

proof fn services_differ(sketch: Sketch) {
  claim (sketch.services.keys() + [monolith]).all_distinct(id => id)
}

proof fn is_known(sketch: Sketch, id: Int) {
  require reach.is_in_circle(reach.wiring(sketch), id)
  claim (sketch.services.keys() + [monolith]).has(id)

  reach.depends_on_another(reach.wiring(sketch), id)
}

proof fn is_count(found: [Int], ids: [Int], passes: fn(Int) -> Bool) {
  require found.all_distinct(id => id), ids.all_distinct(id => id)
  require every id in found { ids.has(id) and passes(id) }
  require every id in ids {
    if passes(id) { found.has(id) }
  }

  claim found.size == ids.count(passes)

  pigeonhole(found, id => id, ids.filter(passes))
  pigeonhole(ids.filter(passes), id => id, found)
}
