// The four figures by which one set of boundaries is compared with another.
import graph
import ./cuts
import ./reach { Dependency }
import ./sketch { Sketch }

pub data Score { split_operations: Int, in_circles: Int, shared_tables: Int, traffic: Int }

pub fn Score.of(sketch: Sketch) -> Score {
  Score {
    split_operations: cuts.split_operations(sketch).size,
    in_circles: count_in_circles(reach.dependencies(sketch)),
    shared_tables: cuts.shared_tables(sketch).size,
    traffic: sketch.wires.sum(wire => if cuts.crosses(sketch, wire) { Int(wire.rate) } else { 0 }),
  }
}

// This counts services and not circles, or joining two circles into one would look like progress.
// Every possible move is scored, so it uses the library's search, which is quicker than the
// order's.
pub fn count_in_circles(dependencies: [Dependency]) -> Int {
  edges = dependencies.map(edge => (edge.from, edge.to))
  services = Set.of(edges.flat_map(((from, to)) => [from, to])).keys()
  groups = graph.strongly_connected_components(services, edges)
  groups.sum(group => if group.size > 1 { group.size } else { 0 })
}

// Sorts scores from the best. A broken transaction costs the most to live with, and traffic the
// least.
pub fn Score.rank(self) -> (Int, Int, Int, Int) {
  (@split_operations, @in_circles, @shared_tables, @traffic)
}

// No count of problems may rise. Traffic may, but only as the price of removing a problem.
pub fn Score.improves_on(self, before: Score) -> Bool {
  @split_operations <= before.split_operations
    and @in_circles <= before.in_circles
    and @shared_tables <= before.shared_tables
    and @rank() < before.rank()
}
