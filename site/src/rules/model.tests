// The figures, the moves, the order and what opens a circle, worked out slowly from README.md's
// words. It reads only a sketch's fields, so that it shares no mistake with the rules that it
// checks.
import ./sketch { BoxId, ServiceId, Sketch, Wire, monolith }

pub type Homes = Map<BoxId, ServiceId>

// Split operations, services in circles, shared tables and traffic, as they rank.
pub type Figures = (Int, Int, Int, Int)

pub data Outcome { boxes: List<BoxId>, to: ServiceId, figures: Figures }

pub fn homes_in(sketch: Sketch) -> Homes {
  Map.of_pairs(sketch.boxes.map((id, box) => (id, box.home)))
}

// Every pair of services such that a chain of direct wires leads from the first to the second.
pub fn chains(sketch: Sketch, homes: Homes) -> Set<(ServiceId, ServiceId)> {
  chains_of(sketch.wires.filter(wire => wire.plan != :decoupled), homes)
}

fn chains_of(wires: [Wire], homes: Homes) -> Set<(ServiceId, ServiceId)> {
  var pairs = Set.of(wires.map(wire => (homes[wire.route.from], homes[wire.route.to])))
  services = Set.of(homes.values())
  for through in services {
    for from in services {
      for to in services {
        if pairs.has((from, through)) and pairs.has((through, to)) { pairs.add((from, to)) }
      }
    }
  }

  pairs
}

pub fn writers(sketch: Sketch, homes: Homes, id: BoxId) -> Set<ServiceId> {
  writes = sketch.wires.filter(wire => wire.route.to == id and wire.route.kind == :write)
  Set.of(writes.map(wire => if wire.plan == :decoupled {
    homes[id]
  } else {
    homes[wire.route.from]
  }))
}

pub fn figures(sketch: Sketch, homes: Homes) -> Figures {
  (services, pairs) = (Set.of(homes.values()), chains(sketch, homes))
  crossing = sketch.wires.filter(wire => homes[wire.route.from] != homes[wire.route.to])
  (
    sketch.operations.count((_, it) => Set.of(it.members.map(id => homes[id])).size > 1),
    services.count(a => services.any(b => a != b and pairs.has((a, b)) and pairs.has((b, a)))),
    sketch.boxes.count((id, _) => writers(sketch, homes, id).size > 1),
    crossing.sum(wire => Int(wire.rate)),
  )
}

// A box and all that moves with it, in order of their ids.
fn group_of(sketch: Sketch, id: BoxId) -> List<BoxId> {
  var group = Set.of([id])
  for _ in 0..sketch.operations.size {
    for _, operation in sketch.operations {
      beside = operation.members.filter(it => sketch.boxes[it].home == sketch.boxes[id].home)
      if beside.has_any(group) { group.add_all(beside) }
    }
  }

  group.keys().sorted()
}

fn may_leave(sketch: Sketch, group: [BoxId]) -> Bool {
  home = sketch.boxes[group[0]].home
  (going, staying) = (
    sketch.boxes.filter((id, _) => group.has(id)).values(),
    sketch.boxes.filter((id, box) => box.home == home and not group.has(id)).values(),
  )
  takes_last_module = going.any(it => it.kind == :module) and staying.all(it => it.kind == :table)
  not going.any(it => it.is_pinned)
    and (home == monolith or not (staying.is_empty() or takes_last_module))
}

// Tries every box in every service, and in the monolith.
pub fn helpful_moves(sketch: Sketch) -> List<Outcome> {
  now = figures(sketch, homes_in(sketch))
  var found = List<Outcome>()
  for id, _ in sketch.boxes {
    boxes = group_of(sketch, id)
    if boxes[0] != id or not may_leave(sketch, boxes) { continue }
    for to in [monolith] + sketch.services.keys() {
      var homes = homes_in(sketch)
      for moved in boxes { homes[moved] = to }
      next = figures(sketch, homes)
      raises_none = next.0 <= now.0 and next.1 <= now.1 and next.2 <= now.2
      lowers_one = next.0 < now.0 or next.1 < now.1 or next.2 < now.2 or next.3 < now.3
      if to == monolith and next.0 >= now.0 { continue }
      if raises_none and lowers_one { found.push(Outcome { boxes, to, figures: next }) }
    }
  }

  found
}

// The steps that could follow these services, each with the rate that it would print.
pub fn next_steps(sketch: Sketch, gone: [ServiceId]) -> Map<List<ServiceId>, Int> {
  homes = homes_in(sketch)
  (waiting, pairs) = (Set.of(homes.values()).filter(id => not gone.has(id)), chains(sketch, homes))
  ready = waiting.filter(a => waiting.all(b => not pairs.has((a, b)) or pairs.has((b, a))))
  steps = ready.map(a => ready.keys().filter(b => a == b or pairs.has((a, b))).sorted())
  others = steps.filter(step => not step.has(monolith))
  Map.of(if others.is_empty() { steps } else { others }, step => {
    cut = sketch.wires.filter(wire => {
      ends = [homes[wire.route.from], homes[wire.route.to]]
      leavers = ends.filter(id => id != monolith)
      ends[0] != ends[1] and leavers.any(id => step.has(id)) and not leavers.any(id => gone.has(id))
    })

    (step, cut.sum(wire => Int(wire.rate)))
  })
}

fn cannot_change(sketch: Sketch, wire: Wire) -> Bool {
  wire.plan == :keep_direct
    or sketch.operations.any(
      (_, it) => [wire.route.from, wire.route.to].all(id => it.members.has(id))
    )
}

fn wires_among(sketch: Sketch, services: [ServiceId]) -> List<Wire> {
  sketch.wires.filter(wire => {
    (from, to) = (sketch.boxes[wire.route.from].home, sketch.boxes[wire.route.to].home)
    from != to and services.has(from) and services.has(to)
  })
}

// The wires between these services that a suggestion may list.
pub fn loose_wires(sketch: Sketch, services: [ServiceId]) -> List<Wire> {
  wires_among(sketch, services).filter(it => it.plan == :direct and not cannot_change(sketch, it))
}

// The fixed wires between those of these services that fixed wires alone put in a circle.
pub fn knotted_wires(sketch: Sketch, services: [ServiceId]) -> List<Wire> {
  homes = homes_in(sketch)
  fixed = chains_of(sketch.wires.filter(it => cannot_change(sketch, it)), homes)
  wires_among(sketch, services).filter(wire => {
    cannot_change(sketch, wire) and fixed.has((homes[wire.route.to], homes[wire.route.from]))
  })
}

// With these wires decoupled, the services are in a circle only where fixed wires alone make one.
pub fn opens(sketch: Sketch, services: [ServiceId], wires: [Wire]) -> Bool {
  homes = homes_in(sketch)
  fixed = chains_of(sketch.wires.filter(it => cannot_change(sketch, it)), homes)
  left = chains_of(sketch.wires.filter(it => it.plan != :decoupled and not wires.has(it)), homes)
  left.all(((a, b)) => {
    a == b
      or not services.has(a)
      or not left.has((b, a))
      or (fixed.has((a, b)) and fixed.has((b, a)))
  })
}

// Every set of just so many of these wires.
fn sets_of(wires: [Wire], size: Int) -> List<List<Wire>> {
  if size == 0 { return [[]] }
  if wires.size < size { return [] }
  sets_of(wires[1..], size - 1).map(rest => rest + [wires[0]]) + sets_of(wires[1..], size)
}

// The fewest wires that open a circle, and the least traffic that so few can have.
pub fn least_to_open(sketch: Sketch, services: [ServiceId]) -> (Int, Int) {
  loose = loose_wires(sketch, services)
  for size in 0..=loose.size {
    sets = sets_of(loose, size).sorted_by(wires => wires.sum(wire => Int(wire.rate)))
    best = sets.first_where(wires => opens(sketch, services, wires)) else continue
    return (size, best.sum(wire => Int(wire.rate)))
  }

  panic("decoupling them all would open it")
}
