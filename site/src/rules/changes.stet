// What gets better and what gets worse between two sets of boundaries. The four figures can't tell,
// since one problem may take the place of another.
import ./cuts
import ./moves { Move }
import ./reach { Circle, Network }
import ./sketch { BoxId, OperationId, ServiceId, Sketch }

// All that one set of boundaries cuts.
pub type Problems {
  split: List<OperationId>,
  circles: List<Circle>,
  writers: Map<BoxId, Set<ServiceId>>,
  traffic: Int,
}

pub fn Problems.of(sketch: Sketch) -> Problems {
  Problems {
    split: cuts.split_operations(sketch),
    circles: circles_in(sketch),
    writers: cuts.shared_tables(sketch),
    traffic: cuts.total_rate(cuts.crossing_wires(sketch)),
  }
}

// This is asked for each suggested move, so it doesn't spend time putting the circles in order.
fn circles_in(sketch: Sketch) -> List<Circle> {
  network = Network.of(reach.dependencies(sketch))
  var found = List<Circle>()
  for id in reach.in_circles(network.edges) {
    if not found.any(circle => circle.has(id)) { found.push(network.circle_of(id).keys()) }
  }

  found
}

pub data Changes {
  mended: List<OperationId>,
  freed: List<ServiceId>,
  unshared: List<BoxId>,
  new_circles: List<Circle>,  // Each has two services that didn't share a circle before.
  more_writers: List<BoxId>,  // These tables become shared, or more so.
  traffic_saved: Int,
}

// What a move would change, from the problems that the sketch has before it.
pub fn Changes.of_move(sketch: Sketch, before: Problems, move: Move) -> Changes {
  after = Problems.of(moves.after(sketch, move))
  Changes {
    mended: before.split.filter(id => not after.split.has(id)),
    freed: before.circles.flatten().filter(id => not after.circles.any(it => it.has(id))),
    unshared: before.writers.keys().filter(id => not after.writers.has(id)),
    new_circles: after.circles.filter(circle => {
      not before.circles.any(earlier => circle.all(id => earlier.has(id)))
    }),
    more_writers: after.writers.keys().filter(id => {
      after.writers[id].size > (before.writers.get(id)?.size else 1)
    }),
    traffic_saved: before.traffic - after.traffic,
  }
}
