// A sketch of one application: its boxes, the wires between them, the operations that must succeed
// together, and the services that have been drawn round the boxes.
import json { Json }
import ./merging { Merge, Refusal }
import ./ties

pub const max_name_bytes = 120
pub const max_rate = 1_000_000_000
pub const max_coordinate = 1_000_000

pub type BoxId = Int
pub type ServiceId = Int
pub type OperationId = Int

// A box that hasn't been circled is still in the monolith. The rules treat that as one more
// service.
pub const monolith: ServiceId = 0

pub type Name = Text where 1 <= it.size <= max_name_bytes, "must be 1 to 120 bytes"

// How many times a minute something happens. A nightly job rounds to 0, and is still a dependency.
pub type Rate = Int where 0 <= it <= max_rate

pub type Coordinate = Int where -max_coordinate <= it <= max_coordinate
pub data Spot { x: Coordinate, y: Coordinate }

pub type BoxKind = module | table

pub data Box {
  name: Name,
  kind: BoxKind,
  spot: Spot,
  home: ServiceId = monolith,
  is_pinned: Bool = false,
}

pub table WireKind | verb: Str | target: BoxKind {
  call             | "calls"   | :module
  read             | "reads"   | :table
  write            | "writes"  | :table
}

// A decoupled wire is to become an event or a copy. One that's kept direct is never suggested.
pub type WirePlan = direct | decoupled | keep_direct

pub data Route { from: BoxId, to: BoxId, kind: WireKind }
pub data Wire { route: Route, rate: Rate, plan: WirePlan = :direct }
pub data Operation { name: Name, members: Set<BoxId> }
pub data Service { name: Name, hue: Int, is_collapsed: Bool = false }

pub type Sketch {
  pub readonly boxes: Map<BoxId, Box> = Map(),
  pub readonly wires: List<Wire> = [],
  pub readonly operations: Map<OperationId, Operation> = Map(),
  pub readonly services: Map<ServiceId, Service> = Map(),
  next_id: Int = 1,
}
  // Nothing refers to a box or a service that isn't there. A file is tested for this as it's read.
  claim every wire in @wires { can_wire(@boxes, wire.route) },
    "has a wire that can't join its boxes"
  claim every _, operation in @operations {
    every id in operation.members { @boxes.has(id) }
  },
    "has an operation on a box that isn't there"
  claim every _, box in @boxes { box.home == monolith or @services.has(box.home) },
    "has a box in a service that isn't there"
  // allow(slow-guard): A sketch that a person can read has at most a few thousand wires.
  claim every later in 0..@wires.size {
    every earlier in 0..later { @wires[earlier].route != @wires[later].route }
  },
    "has the same wire twice"

  // A transaction can't wait for an event or a copy.
  // allow(slow-guard): A sketch has far fewer operations than wires.
  claim every wire in @wires {
    if wire.plan == :decoupled {
      every _, operation in @operations {
        not (operation.members.has(wire.route.from) and operation.members.has(wire.route.to))
      }
    }
  },
    "has an event or a copy with both ends in one operation"

  // A new id has never been used, and is never the monolith's.
  claim @next_id > monolith
  claim every id, _ in @boxes { id < @next_id }
  claim every id, _ in @operations { id < @next_id }
  claim every id, _ in @services { monolith < id < @next_id }

pub Sketch is Json

pub fn Sketch.new() -> Sketch { Sketch {} }

// A wire starts at a module. A call ends at another module, and a read or a write at a table.
pub fn can_wire(boxes: Map<BoxId, Box>, route: Route) -> Bool {
  // A sketch's claim about its wires is written in terms of this, so it has one of its own.
  claim result
    == (boxes.has(route.from)
      and boxes.has(route.to)
      and route.from != route.to
      and boxes[route.from].kind == :module
      and (boxes[route.to].kind == :module) == (route.kind == :call))

  from = boxes.get(route.from) else return false
  to = boxes.get(route.to) else return false
  route.from != route.to and from.kind == :module and to.kind == route.kind.target
}

pub fn Sketch.home(self, id: BoxId) -> ServiceId {
  // The other rules' claims are written in terms of this, so it has one of its own.
  claim if @boxes.has(id) { result == @boxes[id].home }

  @boxes.get(id)?.home else monolith
}

pub fn Sketch.is_pinned(self, id: BoxId) -> Bool {
  claim result == (@boxes.has(id) and @boxes[id].is_pinned)

  @boxes.get(id)?.is_pinned else false
}

pub fn Sketch.members(self, service: ServiceId) -> List<BoxId> {
  claim every id: BoxId {
    result.has(id) == (@boxes.has(id) and @boxes[id].home == service)
  }

  @boxes.keys().filter(id => @home(id) == service)
}

// A wire that's kept direct is direct too. Only a direct wire is a dependency.
pub fn Wire.is_direct(self) -> Bool {
  // The other rules' claims are written in terms of this, so it has one of its own.
  claim result == (@plan == :direct or @plan == :keep_direct)

  @plan != :decoupled
}

pub fn Operation.ties(self, route: Route) -> Bool {
  @members.has(route.from) and @members.has(route.to)
}

// Whether one operation has both ends of a wire.
pub fn Sketch.is_tied(self, route: Route) -> Bool {
  claim result == any _, operation in @operations {
    operation.members.has(route.from) and operation.members.has(route.to)
  }

  @operations.any((_, operation) => operation.ties(route))
}

pub fn Sketch.box_name(self, id: BoxId) -> Text { @boxes.get(id)?.name else "A removed box" }

pub fn Sketch.service_name(self, id: ServiceId) -> Text { @services.get(id)?.name else "Monolith" }

// The methods that change a sketch do nothing if they're given something that has been removed.

pub fn Sketch.add_box(edit self, name: Name, kind: BoxKind, spot: Spot) -> BoxId {
  @boxes[@next_id] = Box { name, kind, spot }
  @next_id += 1
  @next_id - 1
}

pub fn Sketch.rename_box(edit self, id: BoxId, name: Name) {
  if edit @boxes.get(id) is some(box) { box.name = name }
}

pub fn Sketch.place(edit self, id: BoxId, spot: Spot) {
  if edit @boxes.get(id) is some(box) { box.spot = spot }
}

pub fn Sketch.pin(edit self, id: BoxId, is_pinned: Bool) {
  if edit @boxes.get(id) is some(box) { box.is_pinned = is_pinned }
}

pub fn Sketch.remove_box(edit self, id: BoxId) {
  @wires.retain(wire => wire.route.from != id and wire.route.to != id)
  for _, edit operation in @operations { operation.members.retain(member => member != id) }
  @boxes.retain((other, _) => other != id)
  @drop_empty_services()
}

// Makes two boxes one, or fails with the reason why it can't.
pub fn Sketch.merge(edit self, merge: Merge) {
  spec before = old self
  spec is_pair = merge.gone != merge.kept
    and before.boxes.has(merge.gone)
    and before.boxes.get(merge.gone)?.kind == before.boxes.get(merge.kept)?.kind
  spec breaks_pin =
    before.is_pinned(merge.gone) and before.home(merge.gone) != before.home(merge.kept)
  spec is_too_busy = any route: Route {
    route.from != route.to and merging.rate_onto(merge, before.wires, route) > 1_000_000_000
  }

  claim fails == (not is_pair or breaks_pin or is_too_busy)
  claim if fails { identical(self, before) }

  // No traffic is lost.
  claim if succeeds {
    merging.rate_of_all(@wires)
      == merging.rate_of_all(before.wires) - merging.rate_between(merge, before.wires)
  }

  // One box goes, the other may gain a pin, and no other changes.
  claim if succeeds {
    every id: BoxId {
      @boxes.has(id) == (before.boxes.has(id) and id != merge.gone)
    }
  }

  claim every id, box in before.boxes {
    spec is_pinned = box.is_pinned or (id == merge.kept and before.is_pinned(merge.gone))
    if succeeds and id != merge.gone { @boxes.get(id) == Box { ..box, is_pinned } }
  }

  // Whatever was pinned is still pinned to the same service.
  claim every id, box in before.boxes {
    spec now = merge.box_after(id)
    if succeeds and box.is_pinned { @is_pinned(now) and @home(now) == box.home }
  }

  // Every wire is passed on, even one at 0, and each that's left is made of those on its route.
  claim every wire in before.wires {
    spec route = merge.route_after(wire.route)
    if succeeds and route.from != route.to {
      any made in @wires { made.route == route }
    }
  }

  claim if succeeds {
    every made in @wires {
      spec plan = merging.plan_onto(merge, before.wires, made.route)
      made.rate == merging.rate_onto(merge, before.wires, made.route)
        and made.plan == (if plan == :decoupled and @is_tied(made.route) { :direct } else { plan })
        and any wire in before.wires { merge.route_after(wire.route) == made.route }
    }
  }

  // The box that stays takes the other's place in each operation.
  claim @operations.keys() == before.operations.keys()
  claim every id, operation in before.operations {
    spec had = operation.members
    if succeeds {
      @operations[id].name == operation.name and every member: BoxId {
        @operations[id].members.has(member)
          == (member != merge.gone
            and (had.has(member) or (member == merge.kept and had.has(merge.gone))))
      }
    }
  }

  // A service stays as it was, unless it's left empty.
  claim every id: ServiceId {
    spec has_box = any _, box in @boxes { box.home == id }
    if succeeds {
      @services.get(id) == if has_box { before.services.get(id) } else { none }
    }
  }

  gone = @boxes.get(merge.gone) else fail Refusal.not_a_pair
  kept = @boxes.get(merge.kept) else fail Refusal.not_a_pair
  if merge.gone == merge.kept or gone.kind != kept.kind { fail Refusal.not_a_pair }
  if gone.is_pinned and gone.home != kept.home { fail Refusal.pinned }

  @wires = merge.wires_after(@wires)
  for _, edit operation in @operations {
    operation.members = merge.members_after(operation.members)
  }

  ties.make_direct(edit @wires, @operations)
  @boxes[merge.kept].is_pinned = gone.is_pinned or kept.is_pinned
  @boxes.retain((id, _) => id != merge.gone)
  @drop_empty_services()
}

// Adds the wire, or changes its rate if it's there already.
pub fn Sketch.set_wire(edit self, route: Route, rate: Rate) {
  if not can_wire(@boxes, route) { return }
  match @wires.find_where(wire => wire.route == route) {
    some(at) => @wires[at].rate = rate
    none => @wires.push(Wire { route, rate })
  }
}

// A wire that's tied can't be decoupled, and keeps the plan that it has.
pub fn Sketch.set_plan(edit self, routes: [Route], plan: WirePlan) {
  claim identical(self, Sketch { ..old self, wires: @wires })
  claim @wires.size == (old @wires).size
  claim every at, wire in old @wires {
    spec is_refused = plan == :decoupled and @is_tied(wire.route)
    @wires[at]
      == if routes.has(wire.route) and not is_refused { Wire { ..wire, plan } } else { wire }
  }

  allowed = routes.filter(route => plan != :decoupled or not @is_tied(route))
  for edit wire in @wires {
    if allowed.has(wire.route) { wire.plan = plan }
  }
}

pub fn Sketch.remove_wire(edit self, route: Route) { @wires.retain(wire => wire.route != route) }

pub fn Sketch.add_operation(edit self, name: Name, members: [BoxId]) -> OperationId {
  @operations[@next_id] = Operation { name, members: Set.of(members.filter(id => @boxes.has(id))) }
  ties.make_direct(edit @wires, @operations)
  @next_id += 1
  @next_id - 1
}

pub fn Sketch.rename_operation(edit self, id: OperationId, name: Name) {
  if edit @operations.get(id) is some(operation) { operation.name = name }
}

pub fn Sketch.set_operation_members(edit self, id: OperationId, members: [BoxId]) {
  if not @operations.has(id) { return }
  @operations[id].members = Set.of(members.filter(member => @boxes.has(member)))
  ties.make_direct(edit @wires, @operations)
}

pub fn Sketch.remove_operation(edit self, id: OperationId) {
  @operations.retain((other, _) => other != id)
}

// Draws a new service round these boxes. It returns none if every one of them is pinned.
pub fn Sketch.add_service(edit self, name: Name, hue: Int, members: [BoxId]) -> ServiceId? {
  id = @next_id
  @services[id] = Service { name, hue }
  @next_id += 1
  @assign(members, id)
  if @services.has(id) { id } else { none }
}

// Puts boxes in a service. A pinned box stays where it is, and a service that's left empty goes.
pub fn Sketch.assign(edit self, ids: [BoxId], to: ServiceId) {
  claim identical(@wires, old @wires) and identical(@operations, old @operations)
  claim @boxes.keys() == (old @boxes).keys()
  claim every id, service in @services { (old @services).get(id) == service }
  claim every id, box in old @boxes {
    spec moves = ids.has(id) and not box.is_pinned and (to == monolith or (old @services).has(to))
    @boxes.get(id) == if moves { Box { ..box, home: to } } else { box }
  }

  if to != monolith and not @services.has(to) { return }
  for id, edit box in @boxes {
    if ids.has(id) and not box.is_pinned { box.home = to }
  }

  @drop_empty_services()
}

pub fn Sketch.rename_service(edit self, id: ServiceId, name: Name) {
  if edit @services.get(id) is some(service) { service.name = name }
}

pub fn Sketch.collapse(edit self, id: ServiceId, is_collapsed: Bool) {
  if edit @services.get(id) is some(service) { service.is_collapsed = is_collapsed }
}

pub fn Sketch.pinned_in(self, service: ServiceId) -> List<BoxId> {
  @members(service).filter(id => @is_pinned(id))
}

// Rubs out a boundary, so that all of its boxes are back in the monolith, unless one is pinned.
pub fn Sketch.dissolve(edit self, id: ServiceId) {
  spec has_pin = any _, box in old @boxes { box.home == id and box.is_pinned }
  claim if has_pin { identical(self, old self) } else { not @services.has(id) }
  claim every member, box in old @boxes {
    @boxes.get(member)
      == if box.home == id and not has_pin { Box { ..box, home: monolith } } else { box }
  }

  if not @pinned_in(id).is_empty() { return }
  for _, edit box in @boxes {
    if box.home == id { box.home = monolith }
  }

  @drop_empty_services()
}

fn Sketch.drop_empty_services(edit self) {
  homes = Set.of(@boxes.values().map(box => box.home))
  @services.retain((id, _) => homes.has(id))
}
