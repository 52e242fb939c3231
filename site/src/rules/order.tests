import ./samples { Recipe, add, circle, plan_wire, wire }

// Puts each module in a service of its own, wires them by position, and names the steps.
fn steps_for(names: [Text], calls: [(Int, Int, Int)]) -> List<Text> {
  var sketch = Sketch()
  ids = names.map(name => add(edit sketch, name))
  for at, name in names {
    if name != "Monolith" { _ = circle(edit sketch, name, [ids[at]]) }
  }

  for (from, to, rate) in calls { wire(edit sketch, ids[from], :call, ids[to], rate) }
  extraction_order(sketch).map(step => step.map(id => sketch.service_name(id)).sorted().join("+"))
}

test "a service comes after those that it calls" {
  expect steps_for([], []).is_empty()
  expect steps_for(["A", "B", "C"], [(0, 1, 5), (1, 2, 5)]) == ["C", "B", "A"]
}

test "of two services that are ready, the quieter goes first" {
  expect steps_for(["A", "B", "C"], [(0, 1, 900), (0, 2, 5)]) == ["C", "B", "A"]
  expect steps_for(["A", "B", "C"], [(0, 1, 5), (0, 2, 900)]) == ["B", "C", "A"]
}

test "a tie goes to the service with the quieter boundary, and then the older box" {
  expect steps_for(["A", "B", "C"], [(0, 2, 9), (1, 2, 5)]) == ["C", "B", "A"]
  expect steps_for(["A", "B", "C"], [(1, 2, 5), (0, 2, 5)]) == ["C", "A", "B"]
}

test "two circles that touch one way stay two steps" {
  calls = [(0, 1, 1), (1, 0, 1), (1, 2, 1), (2, 3, 1), (3, 4, 1), (4, 2, 0)]
  expect steps_for(["A", "B", "C", "D", "E"], calls) == ["C+D+E", "A+B"]
}

test "a decoupled wire is no dependency, and one that's kept direct is" {
  var sketch = Sketch()
  ids = ["A", "B"].map(name => add(edit sketch, name))
  homes = ids.map(id => circle(edit sketch, "Service", [id]))
  wire(edit sketch, ids[0], :call, ids[1], 5)
  wire(edit sketch, ids[1], :call, ids[0], 5)
  plan_wire(edit sketch, "B calls A", :keep_direct)
  expect extraction_order(sketch).size == 1
  plan_wire(edit sketch, "B calls A", :decoupled)
  expect extraction_order(sketch).flatten() == [homes[1], homes[0]]
  expect extraction_order(sketch).size == 2
}

test "a circle can run through the monolith" {
  calls = [(0, 1, 1), (1, 2, 1), (2, 0, 1)]
  expect steps_for(["A", "Monolith", "B"], calls) == ["A+B+Monolith"]
}

test "the monolith waits for every step that doesn't depend on it, even if it's in a circle" {
  names: List<Text> = ["Monolith", "A", "B", "C", "D", "E"]
  calls: List<(Int, Int, Int)> = [(1, 0, 1), (2, 1, 1), (3, 4, 9), (4, 5, 9), (5, 3, 9)]
  expect steps_for(names, calls) == ["C+D+E", "Monolith", "A", "B"]
  expect steps_for(names, calls + [(0, 1, 1)]) == ["C+D+E", "A+Monolith", "B"]
  expect steps_for(names, calls + [(5, 2, 0)]) == ["Monolith", "A", "B", "C+D+E"]
}

// A slow and plain search, which shares no code with the order.
fn reaches(sketch: Sketch, from: ServiceId, to: ServiceId, hops: Int = 4) -> Bool {
  if from == to { return true }
  hops > 0 and sketch.wires.any(it => {
    (start, end) = (sketch.boxes[it.route.from].home, sketch.boxes[it.route.to].home)
    it.plan != :decoupled
      and start == from
      and end != from
      and reaches(sketch, end, to, hops: hops - 1)
  })
}

test "services share a step only if each can reach the other" (recipe: Recipe, size: u8) {
  var sketch = recipe.build()
  for it in copy sketch.wires {
    if sketch.wires.size > size { sketch.remove_wire(it.route) }
  }

  order = extraction_order(sketch)
  listed = order.flatten()
  expect Set.of(listed).size == listed.size and order.all(step => not step.is_empty())
  for a in listed {
    for b in listed {
      are_together = order.any(step => step.has(a) and step.has(b))
      expect are_together == (reaches(sketch, a, b) and reaches(sketch, b, a))
    }
  }
}
