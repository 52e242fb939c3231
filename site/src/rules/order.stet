// The order in which to extract the services. Each comes after those that it depends on, so
// services that depend on each other in a circle have to share a step.
import ./cuts
import ./reach { Circle, Dependency, Network }
import ./sketch { ServiceId, Sketch, Wire, monolith }

part order_claims, proofs/order

pub data Step {
  services: List<ServiceId>,
  needs: List<ServiceId>,  // The services of other steps that it depends on directly.
  newly_cut: List<Wire>,   // The wires that start to cross the network here, busiest first.
}

// The events and copies that have to be in place before this step.
pub fn Step.work(self) -> List<Wire> {
  claim result == @newly_cut.filter(wire => wire.plan == :decoupled)

  @newly_cut.filter(wire => not wire.is_direct())
}

// This is what the Order tab and the Markdown show.
pub fn extraction_order(sketch: Sketch) -> List<Step> {
  claim keeps_circles_together(sketch, result)
  claim groups_only_circles(sketch, result)
  claim lists_each_once(sketch, result)
  claim puts_needs_first(sketch, result)
  claim puts_monolith_late(sketch, result)
  claim puts_easiest_first(sketch, result)
  claim prints_its_rates(sketch, result)
  claim cuts_each_wire_once(sketch, result)
  claim every step in result { are_needs_of(sketch, step.services, step.needs) }

  steps = unordered_steps(sketch)
  var order = List<Step>()
  while next_step(sketch, steps, order) is some(next) {
    // Each step so far was the right one to follow those before it.
    invariant is_chosen_from(sketch, steps, order)

    order.push(next)
  }

  proof keeps_every_rule(sketch, steps, order)
  order
}

// Of the steps that are ready, the monolith's waits for as long as it can. Otherwise the smallest
// goes next, then the quietest, and then the first in `steps`.
fn next_step(sketch: Sketch, steps: [Step], earlier: [Step]) -> Step? {
  proved require are_unordered_steps(sketch, steps)
  claim match result {
    some(next) => goes_next(sketch, steps, earlier, next)
    none => every step in steps { not is_ready(earlier, step) }
  }

  ready_steps(sketch, steps, earlier).min_by(step => {
    (step.services.has(monolith), step.services.size, cuts.total_rate(step.newly_cut))
  })
}

// The steps that haven't gone, though all that they need has, each with the wires that are left
// for it to cut.
fn ready_steps(sketch: Sketch, steps: [Step], earlier: [Step]) -> List<Step> {
  proved require are_unordered_steps(sketch, steps)
  claim are_ready_steps(sketch, steps, earlier, result)

  gone = Set.of(earlier.flat_map(step => step.services))
  proof has_those_gone(earlier, gone)
  ready = steps.filter(it => not gone.has(it.services[0]) and it.needs.all(id => gone.has(id)))
  proof keeps_ready_steps(sketch, steps, earlier, gone, ready)
  ready.map(step => step.once_gone(sketch, gone))
}

fn Step.once_gone(self, sketch: Sketch, gone: Set<ServiceId>) -> Step {
  newly_cut = @newly_cut.filter(wire => not is_cut(sketch, gone, wire))
  Step { services: @services, needs: @needs, newly_cut }
}

// Whether a crossing wire is cut once these services have had their steps. The monolith never
// leaves, even once its step is past.
fn is_cut(sketch: Sketch, gone: Set<ServiceId>, wire: Wire) -> Bool {
  (from, to) = (sketch.home(wire.route.from), sketch.home(wire.route.to))
  (from != monolith and gone.has(from)) or (to != monolith and gone.has(to))
}

// Each step as it would be if it went first, in the order that settles ties.
fn unordered_steps(sketch: Sketch) -> List<Step> {
  claim are_unordered_steps(sketch, result)

  (edges, crossing) = (reach.dependencies(sketch), cuts.crossing_wires(sketch))
  all = services_in_tie_order(sketch)
  groups = group_by_circle(all, edges)
  steps = groups.map(services => Step {
    services,
    needs: needs_of(edges, services),
    newly_cut: wires_cut_by(sketch, crossing, services),
  })

  proof makes_a_step_of_each(sketch, all, edges, groups, steps)
  steps
}

fn needs_of(edges: [Dependency], services: [ServiceId]) -> List<ServiceId> {
  claim lead_out_to(edges, services, result)

  own = Set.of(services)
  Set.of(edges.filter(it => own.has(it.from) and not own.has(it.to)).map(it => it.to)).keys()
}

fn wires_cut_by(sketch: Sketch, crossing: [Wire], services: [ServiceId]) -> List<Wire> {
  proved require are_crossing(sketch, crossing)
  claim is_permutation(result, sketch.wires.filter(wire => is_cut_by(sketch, services, wire)))

  own = Set.of(services)
  proof keeps_its_cuts(sketch, crossing, services, own)
  crossing.filter(wire => is_cut(sketch, own, wire))
}

// The services that hold a box, with the least traffic on their boundary first, then the one with
// the oldest box, and the monolith last.
fn services_in_tie_order(sketch: Sketch) -> List<ServiceId> {
  claim are_the_services(sketch, result)

  homes = Set.of(sketch.boxes.values().map(box => box.home)).keys()
  traffic = cuts.boundary_traffic(sketch)
  homes.sorted_by(id => (id == monolith, traffic[id]))
}

// Puts each service with any that are in a circle with it, and otherwise keeps their order.
fn group_by_circle(services: [ServiceId], edges: [Dependency]) -> List<List<ServiceId>> {
  proved require services.all_distinct(id => id)
  claim are_grouped(services, edges, services, result)

  reached = Network.of(edges).reached_from(services)
  var groups = List<List<ServiceId>>()
  for done, id in services {
    invariant are_grouped(services, edges, services[..done], groups)

    if groups.any(group => group.has(id)) { continue }
    group = services.filter(other => reached[id].has(other) and reached[other].has(id))
    proof adds_a_group(services, edges, done, groups, group)
    groups.push(group)
  }

  groups
}

pub fn circles(order: [Step]) -> List<Circle> {
  order.map(step => step.services).filter(services => services.size > 1)
}
