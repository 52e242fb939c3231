// The four figures by which one set of boundaries is compared with another.
import ./cuts
import ./reach
import ./sketch { Sketch, monolith }

pub data Score { split_operations: Int, in_circles: Int, shared_tables: Int, traffic: Int }

pub spec fn split_count(sketch: Sketch) -> Int {
  sketch.operations.keys().count(id => cuts.is_split(sketch, sketch.operations[id]))
}

// This counts services and not circles, or joining two circles into one would look like progress.
pub spec fn circle_count(sketch: Sketch) -> Int {
  (sketch.services.keys() + [monolith]).count(id => reach.is_in_circle(reach.wiring(sketch), id))
}

pub spec fn shared_count(sketch: Sketch) -> Int {
  sketch.boxes.keys().count(id => cuts.is_shared(sketch, id))
}

pub spec fn traffic(sketch: Sketch) -> Int {
  sketch.wires.sum(wire => if sketch.home(wire.route.from) != sketch.home(wire.route.to) {
    Int(wire.rate)
  } else {
    0
  })
}

pub spec fn is_score_of(score: Score, sketch: Sketch) -> Bool {
  score.split_operations == split_count(sketch)
    and score.in_circles == circle_count(sketch)
    and score.shared_tables == shared_count(sketch)
    and score.traffic == traffic(sketch)
}

pub fn Score.of(sketch: Sketch) -> Score {
  claim is_score_of(result, sketch)

  edges = reach.dependencies(sketch)
  (in_circles, shared) = (reach.in_circles(edges), cuts.shared_tables(sketch))
  proof counts_circles(sketch, edges, in_circles)
  proof is_count(shared.keys(), sketch.boxes.keys(), id => cuts.is_shared(sketch, id))
  Score {
    split_operations: cuts.split_operations(sketch).size,
    in_circles: in_circles.size,
    shared_tables: shared.size,
    traffic: sketch.wires.sum(wire => if cuts.crosses(sketch, wire) { Int(wire.rate) } else { 0 }),
  }
}

// Dependencies that the sketch has give at most its count, and all of them give just that.
pub proof fn counts_circles(sketch: Sketch, edges: [reach.Dependency], found: Set<Int>) {
  require reach.are_among(edges, reach.wiring(sketch))
  require every id: Int { found.has(id) == reach.is_in_circle(edges, id) }
  claim found.size <= circle_count(sketch)
  claim if reach.are_among(reach.wiring(sketch), edges) { found.size == circle_count(sketch) }

  spec (wiring, services) = (reach.wiring(sketch), sketch.services.keys() + [monolith])
  prove every id in found { reach.is_in_circle(wiring, id) and services.has(id) } by {
    reach.stays_in_circle(edges, wiring, id)
    reach.depends_on_another(wiring, id)
  }

  pigeonhole(found.keys(), id => id, services.filter(id => reach.is_in_circle(wiring, id)))
  if reach.are_among(wiring, edges) {
    prove every id in services {
      if reach.is_in_circle(wiring, id) { found.has(id) }
    } by {
      reach.stays_in_circle(wiring, edges, id)
    }

    is_count(found.keys(), services, id => reach.is_in_circle(wiring, id))
  }
}

proof fn is_count(found: [Int], ids: [Int], passes: fn(Int) -> Bool) {
  require found.all_distinct(id => id), ids.all_distinct(id => id)
  require every id in found { ids.has(id) and passes(id) }
  require every id in ids {
    if passes(id) { found.has(id) }
  }

  claim found.size == ids.count(passes)

  pigeonhole(found, id => id, ids.filter(passes))
  pigeonhole(ids.filter(passes), id => id, found)
}

// Sorts scores from the best. A broken transaction costs the most to live with, and traffic the
// least.
pub fn Score.rank(self) -> (Int, Int, Int, Int) {
  (@split_operations, @in_circles, @shared_tables, @traffic)
}

// No count of problems may rise. Traffic may, but only as the price of removing a problem.
pub fn Score.improves_on(self, before: Score) -> Bool {
  @split_operations <= before.split_operations
    and @in_circles <= before.in_circles
    and @shared_tables <= before.shared_tables
    and @rank() < before.rank()
}
