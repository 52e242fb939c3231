// What becomes of the wires when one box is merged into another. `Sketch.merge` does the rest.
import ./sketch { BoxId, Rate, Route, Wire, WirePlan }

pub data Merge { gone: BoxId, kept: BoxId }

pub type Refusal =
  | not_a_pair  // The sketch doesn't have these as two boxes of one kind.
  | pinned
  | rate_too_high(Route)

pub fn Merge.box_after(self, id: BoxId) -> BoxId {
  if id == @gone { @kept } else { id }
}

pub fn Merge.route_after(self, route: Route) -> Route {
  Route { ..route, from: @box_after(route.from), to: @box_after(route.to) }
}

pub fn Merge.wires_after(self, wires: [Wire]) -> List<Wire> {
  var passed = List<Wire>()
  for wire in wires {
    route = @route_after(wire.route)
    if route.from == route.to { continue }
    match passed.find_where(other => other.route == route) {
      some(twin) => passed[twin] = Wire {
        route,
        rate: Rate.of(passed[twin].rate + wire.rate) else fail Refusal.rate_too_high(route),
        plan: joint_plan(passed[twin].plan, wire.plan),
      }
      none => passed.push(Wire { ..wire, route })
    }
  }

  passed
}

table joint_plan(first: WirePlan, second: WirePlan) -> WirePlan {
  :keep_direct | _            => :keep_direct
  _            | :keep_direct => :keep_direct
  :decoupled   | :decoupled   => :decoupled
  _            | _            => :direct
}
