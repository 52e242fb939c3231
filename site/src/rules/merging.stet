// What becomes of wires and operations when one box is merged into another, for `Sketch.merge`.
import ./sketch { BoxId, Rate, Route, Wire, WirePlan, max_rate }

pub data Merge { gone: BoxId, kept: BoxId }

pub type Refusal =
  | not_a_pair  // The sketch doesn't have these as two boxes of one kind.
  | pinned
  | rate_too_high(Route)

pub fn Merge.box_after(self, id: BoxId) -> BoxId {
  if id == @gone { @kept } else { id }
}

pub fn Merge.route_after(self, route: Route) -> Route {
  // The claims about a merge are written in terms of this, so it has its own.
  claim result.from == if route.from == @gone { @kept } else { route.from }
  claim result.to == if route.to == @gone { @kept } else { route.to }
  claim result.kind == route.kind

  Route { ..route, from: @box_after(route.from), to: @box_after(route.to) }
}

pub fn Merge.members_after(self, members: Set<BoxId>) -> Set<BoxId> {
  claim every id: BoxId {
    result.has(id) == ((id != @gone and members.has(id)) or (id == @kept and members.has(@gone)))
  }

  var after = Set<BoxId>()
  for member in members {
    invariant every id: BoxId {
      after.has(id)
        == ((id != @gone and members.has(id) and not _rest.has(id))
          or (id == @kept and members.has(@gone) and not _rest.has(@gone)))
    }

    after.add(@box_after(member))
  }

  after
}

// The total rate of the wires that end up on a route.
pub spec fn rate_onto(merge: Merge, wires: [Wire], route: Route) -> Int {
  wires.sum(wire => if merge.route_after(wire.route) == route { Int(wire.rate) } else { 0 })
}

// Whether any wire that ends up on a route has this plan.
pub spec fn has_plan_onto(merge: Merge, wires: [Wire], route: Route, plan: WirePlan) -> Bool {
  any wire in wires { merge.route_after(wire.route) == route and wire.plan == plan }
}

// The plan that the wires which end up on a route have together.
pub spec fn plan_onto(merge: Merge, wires: [Wire], route: Route) -> WirePlan {
  if has_plan_onto(merge, wires, route, :keep_direct) { return :keep_direct }
  if has_plan_onto(merge, wires, route, :direct) { :direct } else { :decoupled }
}

// The total rate of the calls between the two boxes, in either direction.
pub spec fn rate_between(merge: Merge, wires: [Wire]) -> Int {
  wires.sum(wire => {
    ends = (wire.route.from, wire.route.to)
    is_between = ends == (merge.gone, merge.kept) or ends == (merge.kept, merge.gone)
    if is_between { Int(wire.rate) } else { 0 }
  })
}

pub spec fn rate_of_all(wires: [Wire]) -> Int { wires.sum(wire => Int(wire.rate)) }

pub fn Merge.wires_after(self, wires: [Wire]) -> List<Wire> {
  proved require every wire in wires { wire.route.from != wire.route.to }
  claim if succeeds {
    rate_of_all(result) == rate_of_all(wires) - rate_between(self, wires)
  }

  claim if succeeds { result.all_distinct(wire => wire.route) }
  claim if succeeds {
    every made in result {
      made.route.from != made.route.to
        and made.rate == rate_onto(self, wires, made.route)
        and made.plan == plan_onto(self, wires, made.route)
        and any wire in wires { @route_after(wire.route) == made.route }
    }
  }

  claim if succeeds {
    every wire in wires {
      spec route = @route_after(wire.route)
      route.from == route.to or any made in result { made.route == route }
    }
  }

  claim if fails {
    any route: Route {
      route.from != route.to and rate_onto(self, wires, route) > max_rate
    }
  }

  var passed = List<Wire>()
  for at, wire in wires {
    invariant rate_of_all(passed) == rate_of_all(wires[..at]) - rate_between(self, wires[..at])
    invariant passed.all_distinct(made => made.route)
    invariant every made in passed { made.route.from != made.route.to }
    invariant every made in passed { made.rate == rate_onto(self, wires[..at], made.route) }
    invariant every made in passed { made.plan == plan_onto(self, wires[..at], made.route) }

    invariant every done in wires[..at] {
      spec onto = @route_after(done.route)
      onto.from == onto.to or any made in passed { made.route == onto }
    }

    route = @route_after(wire.route)
    if route.from == route.to { continue }

    // A sum that's too high already can only grow.
    prove rate_onto(self, wires[..at + 1], route) <= rate_onto(self, wires, route)
    match passed.find_where(other => other.route == route) {
      some(twin) => passed[twin] = Wire {
        route,
        rate: Rate.of(passed[twin].rate + wire.rate) else fail Refusal.rate_too_high(route),
        plan: joint_plan(passed[twin].plan, wire.plan),
      }
      none => passed.push(Wire { ..wire, route })
    }
  }

  passed
}

table joint_plan(first: WirePlan, second: WirePlan) -> WirePlan {
  :keep_direct | _            => :keep_direct
  _            | :keep_direct => :keep_direct
  :decoupled   | :decoupled   => :decoupled
  _            | _            => :direct
}
