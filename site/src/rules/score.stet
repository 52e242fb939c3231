// The four figures by which one set of boundaries is compared with another.
import ./cuts
import ./reach
import ./sketch { Sketch, monolith }

part proofs/score

pub data Score { split_operations: Int, in_circles: Int, shared_tables: Int, traffic: Int }

pub spec fn split_count(sketch: Sketch) -> Int {
  opaque

  claim result >= 0

  sketch.operations.keys().count(id => cuts.is_split(sketch, sketch.operations[id]))
}

// This counts services and not circles, or joining two circles into one would look like progress.
pub spec fn circle_count(sketch: Sketch) -> Int {
  opaque

  claim result >= 0

  (sketch.services.keys() + [monolith]).count(id => reach.is_in_circle(reach.wiring(sketch), id))
}

pub spec fn shared_count(sketch: Sketch) -> Int {
  opaque

  claim result >= 0

  sketch.boxes.keys().count(id => cuts.is_shared(sketch, id))
}

pub spec fn traffic(sketch: Sketch) -> Int {
  opaque

  claim result >= 0

  sketch.wires.sum(wire => if sketch.home(wire.route.from) != sketch.home(wire.route.to) {
    Int(wire.rate)
  } else {
    0
  })
}

pub spec fn is_score_of(score: Score, sketch: Sketch) -> Bool {
  score.split_operations == split_count(sketch)
    and score.in_circles == circle_count(sketch)
    and score.shared_tables == shared_count(sketch)
    and score.traffic == traffic(sketch)
}

// None of the three counts of problems rises, and one of them falls, or else the traffic does.
pub spec fn helps(before: Sketch, now: Sketch) -> Bool {
  split_count(now) <= split_count(before)
    and circle_count(now) <= circle_count(before)
    and shared_count(now) <= shared_count(before)
    and (split_count(now) < split_count(before)
      or circle_count(now) < circle_count(before)
      or shared_count(now) < shared_count(before)
      or traffic(now) < traffic(before))
}

// Split operations rank first, then services in circles, shared tables and traffic.
pub spec fn ranks(score: Score) -> (Int, Int, Int, Int) {
  (score.split_operations, score.in_circles, score.shared_tables, score.traffic)
}

pub spec fn figures(sketch: Sketch) -> (Int, Int, Int, Int) {
  (split_count(sketch), circle_count(sketch), shared_count(sketch), traffic(sketch))
}

pub spec fn is_as_good(score: Score, sketch: Sketch) -> Bool { ranks(score) <= figures(sketch) }

pub fn Score.of(sketch: Sketch) -> Score {
  claim result.split_operations == split_count(sketch)
  claim result.in_circles == circle_count(sketch)
  claim result.shared_tables == shared_count(sketch)
  claim result.traffic == traffic(sketch)

  edges = reach.dependencies(sketch)
  (in_circles, shared) = (reach.in_circles(edges), cuts.shared_tables(sketch))
  prove reach.are_among(reach.wiring(sketch), edges)
  proof counts_circles(sketch, edges, in_circles)
  proof is_count(shared.keys(), sketch.boxes.keys(), id => cuts.is_shared(sketch, id))
  Score {
    split_operations: cuts.split_operations(sketch).size,
    in_circles: in_circles.size,
    shared_tables: shared.size,
    traffic: sketch.wires.sum(wire => if cuts.crosses(sketch, wire) { Int(wire.rate) } else { 0 }),
  }
}

// Sorts scores from the best. A broken transaction costs the most to live with, and traffic the
// least.
pub fn Score.rank(self) -> (Int, Int, Int, Int) {
  (@split_operations, @in_circles, @shared_tables, @traffic)
}

// No count of problems may rise. Traffic may, but only as the price of removing a problem.
pub fn Score.improves_on(self, before: Score) -> Bool {
  @split_operations <= before.split_operations
    and @in_circles <= before.in_circles
    and @shared_tables <= before.shared_tables
    and @rank() < before.rank()
}
