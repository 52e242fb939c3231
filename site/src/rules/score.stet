// The four figures by which one set of boundaries is compared with another.
import ./cuts
import ./reach
import ./sketch { Sketch, monolith }

pub data Score { split_operations: Int, in_circles: Int, shared_tables: Int, traffic: Int }

pub spec fn split_count(sketch: Sketch) -> Int {
  opaque

  claim result >= 0

  sketch.operations.keys().count(id => cuts.is_split(sketch, sketch.operations[id]))
}

// This counts services and not circles, or joining two circles into one would look like progress.
pub spec fn circle_count(sketch: Sketch) -> Int {
  opaque

  claim result >= 0

  (sketch.services.keys() + [monolith]).count(id => reach.is_in_circle(reach.wiring(sketch), id))
}

pub spec fn shared_count(sketch: Sketch) -> Int {
  opaque

  claim result >= 0

  sketch.boxes.keys().count(id => cuts.is_shared(sketch, id))
}

pub spec fn traffic(sketch: Sketch) -> Int {
  opaque

  claim result >= 0

  sketch.wires.sum(wire => if sketch.home(wire.route.from) != sketch.home(wire.route.to) {
    Int(wire.rate)
  } else {
    0
  })
}

pub spec fn is_score_of(score: Score, sketch: Sketch) -> Bool {
  score.split_operations == split_count(sketch)
    and score.in_circles == circle_count(sketch)
    and score.shared_tables == shared_count(sketch)
    and score.traffic == traffic(sketch)
}

// None of the three counts of problems rises, and one of them falls, or else the traffic does.
pub spec fn helps(before: Sketch, now: Sketch) -> Bool {
  split_count(now) <= split_count(before)
    and circle_count(now) <= circle_count(before)
    and shared_count(now) <= shared_count(before)
    and (split_count(now) < split_count(before)
      or circle_count(now) < circle_count(before)
      or shared_count(now) < shared_count(before)
      or traffic(now) < traffic(before))
}

// Split operations rank first, then services in circles, shared tables and traffic.
pub spec fn ranks(score: Score) -> (Int, Int, Int, Int) {
  (score.split_operations, score.in_circles, score.shared_tables, score.traffic)
}

pub spec fn figures(sketch: Sketch) -> (Int, Int, Int, Int) {
  (split_count(sketch), circle_count(sketch), shared_count(sketch), traffic(sketch))
}

pub spec fn is_as_good(score: Score, sketch: Sketch) -> Bool { ranks(score) <= figures(sketch) }

pub fn Score.of(sketch: Sketch) -> Score {
  claim result.split_operations == split_count(sketch)
  claim result.in_circles == circle_count(sketch)
  claim result.shared_tables == shared_count(sketch)
  claim result.traffic == traffic(sketch)

  edges = reach.dependencies(sketch)
  (in_circles, shared) = (reach.in_circles(edges), cuts.shared_tables(sketch))
  prove reach.are_among(reach.wiring(sketch), edges)
  proof counts_circles(sketch, edges, in_circles)
  proof is_count(shared.keys(), sketch.boxes.keys(), id => cuts.is_shared(sketch, id))
  Score {
    split_operations: cuts.split_operations(sketch).size,
    in_circles: in_circles.size,
    shared_tables: shared.size,
    traffic: sketch.wires.sum(wire => if cuts.crosses(sketch, wire) { Int(wire.rate) } else { 0 }),
  }
}

// Dependencies that the sketch has give at most its count, and all of them give just that.
pub proof fn counts_circles(sketch: Sketch, edges: [reach.Dependency], found: Set<Int>) {
  require reach.are_among(edges, reach.wiring(sketch))
  require every id: Int { found.has(id) == reach.is_in_circle(edges, id) }
  claim found.size <= circle_count(sketch)
  claim if reach.are_among(reach.wiring(sketch), edges) { found.size == circle_count(sketch) }

  spec (wiring, services) = (reach.wiring(sketch), sketch.services.keys() + [monolith])
  prove every id in found { reach.is_in_circle(wiring, id) and services.has(id) } by {
    reach.stays_in_circle(edges, wiring, id)
    is_known(sketch, id)
  }

  pigeonhole(found.keys(), id => id, services.filter(id => reach.is_in_circle(wiring, id)))
  if reach.are_among(wiring, edges) {
    prove every id in services {
      if reach.is_in_circle(wiring, id) { found.has(id) }
    } by {
      reach.stays_in_circle(wiring, edges, id)
    }

    services_differ(sketch)
    is_count(found.keys(), services, id => reach.is_in_circle(wiring, id))
  }
}

// A sketch that has all of another's dependencies has at least as many services in circles.
pub proof fn keeps_circles(before: Sketch, now: Sketch) {
  require reach.are_among(reach.wiring(before), reach.wiring(now))
  claim circle_count(before) <= circle_count(now)

  spec (these, those) = (reach.wiring(before), reach.wiring(now))
  spec were = (before.services.keys() + [monolith]).filter(id => reach.is_in_circle(these, id))
  spec are = (now.services.keys() + [monolith]).filter(id => reach.is_in_circle(those, id))
  prove every id in were { are.has(id) } by {
    prove reach.is_in_circle(these, id)
    reach.stays_in_circle(these, those, id)
    is_known(now, id)
  }

  services_differ(before)
  pigeonhole(were, id => id, are)
}

// Names, spots and pins don't change the figures.
pub proof fn figures_follow_homes(a: Sketch, b: Sketch) {
  require identical(a.wires, b.wires),
    identical(a.operations, b.operations),
    a.boxes.keys() == b.boxes.keys()
  require every id, _ in a.boxes { a.home(id) == b.home(id) }
  claim figures(a) == figures(b)

  prove reach.wiring(a) == reach.wiring(b)

  keeps_circles(a, b)
  keeps_circles(b, a)
  prove every _, operation in a.operations {
    cuts.is_split(a, operation) == cuts.is_split(b, operation)
  }

  prove split_count(a) == split_count(b)
  prove every id: Int { cuts.is_shared(a, id) == cuts.is_shared(b, id) }
  prove traffic(a) == traffic(b)
}

proof fn services_differ(sketch: Sketch) {
  claim (sketch.services.keys() + [monolith]).all_distinct(id => id)
}

proof fn is_known(sketch: Sketch, id: Int) {
  require reach.is_in_circle(reach.wiring(sketch), id)
  claim (sketch.services.keys() + [monolith]).has(id)

  reach.depends_on_another(reach.wiring(sketch), id)
}

proof fn is_count(found: [Int], ids: [Int], passes: fn(Int) -> Bool) {
  require found.all_distinct(id => id), ids.all_distinct(id => id)
  require every id in found { ids.has(id) and passes(id) }
  require every id in ids {
    if passes(id) { found.has(id) }
  }

  claim found.size == ids.count(passes)

  pigeonhole(found, id => id, ids.filter(passes))
  pigeonhole(ids.filter(passes), id => id, found)
}

// Sorts scores from the best. A broken transaction costs the most to live with, and traffic the
// least.
pub fn Score.rank(self) -> (Int, Int, Int, Int) {
  (@split_operations, @in_circles, @shared_tables, @traffic)
}

// No count of problems may rise. Traffic may, but only as the price of removing a problem.
pub fn Score.improves_on(self, before: Score) -> Bool {
  @split_operations <= before.split_operations
    and @in_circles <= before.in_circles
    and @shared_tables <= before.shared_tables
    and @rank() < before.rank()
}
