import ./samples { Recipe }
import ./model
import ./order

test "the score agrees with the lists that explain it" (recipe: Recipe) {
  sketch = recipe.build()
  score = Score.of(sketch)
  expect score.in_circles == order.circles(order.extraction_order(sketch)).flatten().size
  expect score.traffic == cuts.total_rate(cuts.crossing_wires(sketch))
}

test "the score agrees with the plain model" (recipe: Recipe, wires: samples.WireCount) {
  sketch = recipe.build(wires: wires)
  expect Score.of(sketch).rank() == model.figures(sketch, model.homes_in(sketch))
}

test "traffic can pay for removing a problem, but no problem can pay for another" {
  before = Score { split_operations: 1, in_circles: 2, shared_tables: 1, traffic: 100 }
  expect not before.improves_on(before)
  expect Score { ..before, traffic: 99 }.improves_on(before)
  expect Score { ..before, shared_tables: 0, traffic: 900 }.improves_on(before)
  expect not Score { ..before, split_operations: 0, shared_tables: 2 }.improves_on(before)
}
