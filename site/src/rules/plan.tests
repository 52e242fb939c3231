import random
import ./model
import ./samples { Recipe }

test "the stages follow the order, and cut each crossing wire once" (recipe: Recipe) {
  sketch = recipe.build()
  all = stages(sketch)
  expect all.map(stage => stage.services) == order.extraction_order(sketch)

  cut = all.flat_map(stage => stage.newly_cut)
  crossing = cuts.crossing_wires(sketch)
  expect cut.size == crossing.size and crossing.all(wire => cut.has(wire))
  expect all.all(stage => stage.strands.is_empty() == (stage.services.size == 1))
}

// Twelve services, counting the monolith, with few enough wires to leave a choice. Some call each
// other, so that there are several circles.
fn loosely_wired(seed: Int) -> Sketch {
  var sketch = Sketch(), rng = random.new(seed)
  ids = List.filled_by(12, at => samples.add(edit sketch, "B{at}"))
  for id in ids[1..] { _ = samples.circle(edit sketch, "S{id}", [id]) }
  for _ in 0..rng.below(16) {
    (from, to) = (ids[rng.below(12)], ids[rng.below(12)])
    samples.wire(edit sketch, from, :call, to, rng.below(9))
    if rng.below(2) == 0 { samples.wire(edit sketch, to, :call, from, rng.below(9)) }
  }

  for it in copy sketch.wires {
    if rng.below(5) == 0 { sketch.set_plan([it.route], :decoupled) }
  }

  sketch
}

test "each stage is the smallest that could go next, and then prints the lowest rate" (seed: u16) {
  sketch = each(loosely_wired(seed), samples.scattered(seed))
  var gone = List<ServiceId>()
  for stage in stages(sketch) {
    choices = model.next_steps(sketch, gone)
    rate = cuts.total_rate(stage.newly_cut)
    expect choices.get(stage.services.sorted()) == rate
    expect choices.map((step, other) => (step.size, other)).min() == (stage.services.size, rate)
    gone += stage.services
  }
}

test "ties are settled the same way, whichever wire was drawn first" (seed: u16) {
  sketch = loosely_wired(seed)
  var redrawn = copy sketch
  for it in sketch.wires.reversed() {
    redrawn.remove_wire(it.route)
    redrawn.set_wire(it.route, it.rate)
    redrawn.set_plan([it.route], it.plan)
  }

  expect order.extraction_order(redrawn) == order.extraction_order(sketch)
}
