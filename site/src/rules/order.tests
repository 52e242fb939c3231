import random
import ./model
import ./samples { Recipe, add, circle, plan_wire, wire }
import ./strands

fn services_by_step(sketch: Sketch) -> List<List<ServiceId>> {
  extraction_order(sketch).map(step => step.services)
}

// Puts each module in a service of its own, wires them by position, and names the steps.
fn steps_for(names: [Text], calls: [(Int, Int, Int)]) -> List<Text> {
  var sketch = Sketch()
  ids = names.map(name => add(edit sketch, name))
  for at, name in names {
    if name != "Monolith" { _ = circle(edit sketch, name, [ids[at]]) }
  }

  for (from, to, rate) in calls { wire(edit sketch, ids[from], :call, ids[to], rate) }
  services_by_step(sketch).map(step => step.map(id => sketch.service_name(id)).sorted().join("+"))
}

test "a service comes after those that it calls" {
  expect steps_for([], []).is_empty()
  expect steps_for(["A", "B", "C"], [(0, 1, 5), (1, 2, 5)]) == ["C", "B", "A"]
}

test "of two services that are ready, the quieter goes first" {
  expect steps_for(["A", "B", "C"], [(0, 1, 900), (0, 2, 5)]) == ["C", "B", "A"]
  expect steps_for(["A", "B", "C"], [(0, 1, 5), (0, 2, 900)]) == ["B", "C", "A"]
}

test "a tie goes to the service with the quieter boundary, and then the older box" {
  expect steps_for(["A", "B", "C"], [(0, 2, 9), (1, 2, 5)]) == ["C", "B", "A"]
  expect steps_for(["A", "B", "C"], [(1, 2, 5), (0, 2, 5)]) == ["C", "A", "B"]
}

test "two circles that touch one way stay two steps" {
  calls = [(0, 1, 1), (1, 0, 1), (1, 2, 1), (2, 3, 1), (3, 4, 1), (4, 2, 0)]
  expect steps_for(["A", "B", "C", "D", "E"], calls) == ["C+D+E", "A+B"]
}

test "a decoupled wire is no dependency, and one that's kept direct is" {
  var sketch = Sketch()
  ids = ["A", "B"].map(name => add(edit sketch, name))
  homes = ids.map(id => circle(edit sketch, "Service", [id]))
  wire(edit sketch, ids[0], :call, ids[1], 5)
  wire(edit sketch, ids[1], :call, ids[0], 5)
  plan_wire(edit sketch, "B calls A", :keep_direct)
  expect services_by_step(sketch).size == 1
  plan_wire(edit sketch, "B calls A", :decoupled)
  expect services_by_step(sketch).flatten() == [homes[1], homes[0]]
  expect services_by_step(sketch).size == 2
}

test "a circle can run through the monolith" {
  calls = [(0, 1, 1), (1, 2, 1), (2, 0, 1)]
  expect steps_for(["A", "Monolith", "B"], calls) == ["A+B+Monolith"]
}

test "the monolith waits for every step that doesn't depend on it, even if it's in a circle" {
  names: List<Text> = ["Monolith", "A", "B", "C", "D", "E"]
  calls: List<(Int, Int, Int)> = [(1, 0, 1), (2, 1, 1), (3, 4, 9), (4, 5, 9), (5, 3, 9)]
  expect steps_for(names, calls) == ["C+D+E", "Monolith", "A", "B"]
  expect steps_for(names, calls + [(0, 1, 1)]) == ["C+D+E", "A+Monolith", "B"]
  expect steps_for(names, calls + [(5, 2, 0)]) == ["Monolith", "A", "B", "C+D+E"]
}

// A slow and plain search, which shares no code with the order.
fn reaches(sketch: Sketch, from: ServiceId, to: ServiceId, hops: Int = 4) -> Bool {
  if from == to { return true }
  hops > 0 and sketch.wires.any(it => {
    (start, end) = (sketch.boxes[it.route.from].home, sketch.boxes[it.route.to].home)
    it.plan != :decoupled
      and start == from
      and end != from
      and reaches(sketch, end, to, hops: hops - 1)
  })
}

test "services share a step only if each can reach the other" (recipe: Recipe, size: u8) {
  var sketch = recipe.build()
  for it in copy sketch.wires {
    if sketch.wires.size > size { sketch.remove_wire(it.route) }
  }

  order = services_by_step(sketch)
  listed = order.flatten()
  expect Set.of(listed).size == listed.size and order.all(step => not step.is_empty())
  for a in listed {
    for b in listed {
      are_together = order.any(step => step.has(a) and step.has(b))
      expect are_together == (reaches(sketch, a, b) and reaches(sketch, b, a))
    }
  }
}

test "the steps cut each crossing wire once, and only a circle has strands" (recipe: Recipe) {
  sketch = recipe.build()
  all = extraction_order(sketch)
  cut = all.flat_map(step => step.newly_cut)
  crossing = cuts.crossing_wires(sketch)
  expect cut.size == crossing.size and crossing.all(wire => cut.has(wire))
  expect all.all(step => strands.of(sketch, step.services).is_empty() == (step.services.size == 1))
}

// Twelve services, counting the monolith, with few enough wires to leave a choice. Some call each
// other, so that there are several circles.
fn loosely_wired(seed: Int) -> Sketch {
  var sketch = Sketch(), rng = random.new(seed)
  ids = List.filled_by(12, at => add(edit sketch, "B{at}"))
  for id in ids[1..] { _ = circle(edit sketch, "S{id}", [id]) }
  for _ in 0..rng.below(16) {
    (from, to) = (ids[rng.below(12)], ids[rng.below(12)])
    wire(edit sketch, from, :call, to, rng.below(9))
    if rng.below(2) == 0 { wire(edit sketch, to, :call, from, rng.below(9)) }
  }

  for it in copy sketch.wires {
    if rng.below(5) == 0 { sketch.set_plan([it.route], :decoupled) }
  }

  sketch
}

test "each step is the smallest that could go next, and then prints the lowest rate" (seed: u16) {
  sketch = each(loosely_wired(seed), samples.scattered(seed))
  var gone = List<ServiceId>()
  for step in extraction_order(sketch) {
    choices = model.next_steps(sketch, gone)
    rate = cuts.total_rate(step.newly_cut)
    expect choices.get(step.services.sorted()) == rate
    expect choices.map((ids, other) => (ids.size, other)).min() == (step.services.size, rate)
    gone += step.services
  }
}

test "ties are settled the same way, whichever wire was drawn first" (seed: u16) {
  sketch = loosely_wired(seed)
  var redrawn = copy sketch
  for it in sketch.wires.reversed() {
    redrawn.remove_wire(it.route)
    redrawn.set_wire(it.route, it.rate)
    redrawn.set_plan([it.route], it.plan)
  }

  expect services_by_step(redrawn) == services_by_step(sketch)
}
